// The demo's fern, and how it's painted and curled. The programs that time it share this.
#include <math.h>
#include <stdio.h>
#include <stdlib.h>
#include <string.h>
#include "sunprint.h"

// Makes a call that can be refused, and ends the program if it is. Every such result has `kind` 0
// for success.
#define MUST(call)                                                   \
  ({                                                                 \
    __auto_type result = (call);                                     \
    if (result.kind != 0) refused(#call, result.failed);             \
    result;                                                          \
  })

static void refused(const char *call, sunprint_Problem problem) {
  sunprint_Str why = sunprint_describe(problem);
  fprintf(stderr, "%s: %.*s\n", call, (int)why.size, why.data);
  exit(1);
}

static void die(const char *what) {
  perror(what);
  exit(1);
}

// The sheet is A4.
enum { WIDTH_MM = 210, HEIGHT_MM = 297 };

static double pixels_per_mm = 4;

typedef struct {
  int width, height;
  sunprint_U8List levels;
} Painting;

// Asks `level` for a value from 0 to 1 at each pixel, by its millimeters from the center.
static Painting paint(double width_mm, double height_mm, double (*level)(double x, double y)) {
  int width = lround(width_mm * pixels_per_mm), height = lround(height_mm * pixels_per_mm);
  size_t size = (size_t)width * height;
  uint8_t *data = malloc(size);
  if (!data) die("malloc");
  for (size_t i = 0; i < size; i++) {
    double x = (i % width + 0.5 - width / 2.0) / pixels_per_mm;
    double y = (i / width + 0.5 - height / 2.0) / pixels_per_mm;
    data[i] = lround(255 * fmin(fmax(level(x, y), 0), 1));
  }
  return (Painting){width, height, {data, size, 0}};
}

// Turns a distance inside an outline, in millimeters, into a smooth edge.
static double inside(double mm) { return fmin(fmax(mm * pixels_per_mm + 0.5, 0), 1); }

// The frond curves.
static double stem(double y) { return 0.0009 * y * y - 5; }

static double fern(double x, double y) {
  x -= stem(y);
  double level = inside(fmin(0.25 + (y + 100) * 0.004 - fabs(x), 99 - fabs(y)));
  for (int pair = 0; pair < 24; pair++) {
    double t = (pair + (x > 0) * 0.45) / 24;
    double root = 72 - 168 * t * (1.45 - 0.45 * t), length = 37 * sin(2.25 * (1 - t)) + 1;
    double along = fabs(x) / length, across = fabs(y - root + fabs(x) * (0.2 + 0.7 * along * t));
    if (along > 1 || across > 6) continue;
    double lobes = 0.45 + 0.55 * fabs(sin(fabs(x) * 0.95 - across * 0.5));
    double half_width = (0.9 + length * 0.1) * pow(1 - along, 0.6) * lobes;
    level = fmax(level, inside(half_width - across) * (across < 0.3 ? 1 : 0.96));
  }
  return level;
}

// It's flat along the stem, and 20 mm up at the tips of the longest leaflets.
static double fern_height(double x, double y) {
  double out = fmin(fmax((fabs(x - stem(y)) - 1.5) / 36, 0), 1);
  return 20 * out * out;
}

static sunprint_Shape shape(Painting painting) {
  return (sunprint_Shape){
      .width = painting.width,
      .height = painting.height,
      .cell_mm = 1 / pixels_per_mm,
      .opacity = painting.levels,
  };
}

// Asks `height` for the millimeters at each corner of a cutout's cells, by its place from the center.
static void curl(sunprint_Print *print, int64_t id, const sunprint_Shape *shape, double (*height)(double x, double y)) {
  size_t across = shape->width + 1, size = across * (shape->height + 1);
  double *heights = malloc(size * sizeof *heights);
  if (!heights) die("malloc");
  for (size_t i = 0; i < size; i++) {
    double x = (i % across - shape->width / 2.0) * shape->cell_mm;
    double y = (i / across - shape->height / 2.0) * shape->cell_mm;
    heights[i] = height(x, y);
  }
  MUST(sunprint_Print_curl_cutout(print, id, (sunprint_F64Slice){heights, size}));
  free(heights);
}

static inline double full_coat(double x, double y) { return (void)x, (void)y, 1; }

static inline sunprint_Print new_sheet(sunprint_Site site) {
  Painting coat = paint(WIDTH_MM, HEIGHT_MM, full_coat);
  sunprint_Paper paper = {.width = coat.width, .height = coat.height, .pixel_mm = 1 / pixels_per_mm, .coating = coat.levels};
  sunprint_Patch patch = {.dose = 1, .depth = 1};
  sunprint_Print print = MUST(sunprint_Print_new(&paper, (sunprint_PatchSlice){&patch, 1}, &site)).ok;
  free(coat.levels.data);
  return print;
}

// Puts a fern in the middle of the sheet.
static inline void add_fern(sunprint_Print *print, double angle, double lift_mm, bool is_curled) {
  sunprint_Shape frond = shape(paint(90, 200, fern));
  sunprint_Pose pose = {.x_mm = 105, .y_mm = 150, .angle = angle, .lift_mm = lift_mm};
  int64_t id = MUST(sunprint_Print_add_cutout(print, &frond, &pose)).ok;
  if (is_curled) curl(print, id, &frond, fern_height);
  free(frond.opacity.data);
}

static inline bool have_same_doses(const sunprint_Print *a, const sunprint_Print *b) {
  sunprint_IntSlice doses = sunprint_Print_doses(a);
  return memcmp(doses.data, sunprint_Print_doses(b).data, doses.size * sizeof *doses.data) == 0;
}

// Marks the pixels where `area` isn't 0. It's asked as `paint` asks.
static inline void mark(sunprint_Print *print, double (*area)(double x, double y), int64_t sun_seconds) {
  Painting flags = paint(WIDTH_MM, HEIGHT_MM, area);
  MUST(sunprint_Print_mark(print, (sunprint_Bytes){flags.levels.data, flags.levels.size}, sun_seconds * sunprint_sun_second));
  free(flags.levels.data);
}

// Squares of 5 mm.
static inline double corners(double x, double y) { return fabs(x) > WIDTH_MM / 2.0 - 5 && fabs(y) > HEIGHT_MM / 2.0 - 5; }
static inline double left_corners(double x, double y) { return corners(x, y) && x < 0; }
static inline double opposite_corners(double x, double y) { return corners(x, y) && x * y > 0; }

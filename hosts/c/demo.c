// Prints three ferns, one of which curls, and two ginkgo leaves, and saves each stage as a picture.
//
//     demo FOLDER [PIXELS_PER_MM [no-curl]]
//
// With no-curl, that fern lies flat, which is far quicker.
#include <math.h>
#include <stdio.h>
#include <stdlib.h>
#include <string.h>
#include "fern.h"
#include "must.h"
#include "painting.h"
#include "sunprint.h"

// ---- Painting ----

// Brushed from side to side, with ragged ends and a bare border.
static double coating(double x, double y) {
  double bristles = sin(y * 2.9) * sin(y * 0.83 + 1) + 0.5 * sin(y * 7.1 + x * 0.02);
  double ends = 93 + 3 * sin(y * 0.19 + (x > 0)) + 2.2 * bristles - fabs(x);
  double sides = 135 + 1.2 * sin(x * 0.05 + y) + 0.4 * sin(x * 0.31) - fabs(y);
  return fmin(fmin(ends / 3, sides), 0.95 + 0.02 * bristles + 0.02 * sin(y * 0.11 + x * 0.02));
}

// A thin blade, which lets some light through between its veins.
static double ginkgo(double x, double y) {
  double radius = hypot(x, y - 6), angle = atan2(x, 6 - y);
  double rim = 27 + 0.6 * sin(angle * 17) - 9 * exp(-fabs(angle) * 14);
  double blade = inside(fmin(rim - radius, (0.65 + radius * 0.018 - fabs(angle)) * radius));
  double stalk = inside(fmin(0.6 - fabs(x - 0.006 * (y - 6) * (y - 6)), 12 - fabs(y - 16)));
  return fmax(stalk, blade * (0.92 + 0.06 * cos(angle * 75)));
}

static double watched_corner(double x, double y) { return hypot(x - 75, y - 120) < 6; }

// ---- Display ----

static void save(const char *folder, const char *name, const sunprint_Paper *paper, sunprint_MutableColorSlice image) {
  char path[4096];
  snprintf(path, sizeof path, "%s/%s.ppm", folder, name);
  FILE *file = fopen(path, "wb");
  if (!file) die(path);
  fprintf(file, "P6\n%d %d\n255\n", (int)paper->width, (int)paper->height);
  if (fwrite(image.data, sizeof *image.data, image.size, file) != image.size || fclose(file)) die(path);
}

// ---- The print ----

static void report_forecast(const sunprint_Print *print) {
  sunprint_IntOrNone stop = MUST(sunprint_Print_forecast_stop(print, 3600)).ok;
  printf("At %d s, ", (int)sunprint_Print_exposed_seconds(print));
  if (stop.is_some) printf("the forecast is to stop at %d s.\n", (int)stop.value);
  else puts("the mark won't be ready within the hour.");
}

int main(int argc, char **argv) {
  if (argc >= 3) pixels_per_mm = atof(argv[2]);
  bool is_curled = !(argc == 4 && strcmp(argv[3], "no-curl") == 0);
  if (argc < 2 || (argc > 3 && is_curled) || !(pixels_per_mm >= 1 && pixels_per_mm <= 100)) {
    fputs("usage: demo FOLDER [PIXELS_PER_MM, from 1 to 100 [no-curl]]\n", stderr);
    return 2;
  }

  const int64_t sun = sunprint_sun_second;
  const sunprint_Patch strip[] = {
      {.dose = 20 * sun, .depth = 0.04},  {.dose = 60 * sun, .depth = 0.2},   {.dose = 120 * sun, .depth = 0.42},
      {.dose = 240 * sun, .depth = 0.7},  {.dose = 480 * sun, .depth = 0.94}, {.dose = 720 * sun, .depth = 1},
  };
  Painting coat = paint(WIDTH_MM, HEIGHT_MM, coating);
  sunprint_Paper paper = {
      .width = coat.width,
      .height = coat.height,
      .pixel_mm = 1 / pixels_per_mm,
      .coating = coat.levels,
      .white = {.red = 250, .green = 247, .blue = 238},
  };
  sunprint_Site site = {.latitude = 51.5, .day = 172, .start_time = 10 * 3600, .bearing = 0};
  sunprint_Print print = MUST(sunprint_Print_new(&paper, (sunprint_PatchSlice){strip, 6}, &site)).ok;

  sunprint_Shape frond = shape(paint(90, 200, fern)), leaf = shape(paint(56, 60, ginkgo));
  const sunprint_Pose resting = {.x_mm = 103, .y_mm = 168, .angle = 4, .lift_mm = 0};
  const sunprint_Pose low = {.x_mm = 58, .y_mm = 135, .angle = -17, .lift_mm = 4};
  const sunprint_Pose high = {.x_mm = 172, .y_mm = 150, .angle = 16, .lift_mm = 30};
  int64_t middle = MUST(sunprint_Print_add_cutout(&print, &frond, &resting)).ok;
  if (is_curled) curl(&print, middle, &frond, fern_height);
  MUST(sunprint_Print_add_cutout(&print, &frond, &low));
  MUST(sunprint_Print_add_cutout(&print, &frond, &high));

  // One leaf stays, and the other is shifted partway through.
  const sunprint_Pose staying = {.x_mm = 47, .y_mm = 247, .angle = -35, .lift_mm = 0};
  const sunprint_Pose first = {.x_mm = 105, .y_mm = 43, .angle = -20, .lift_mm = 0};
  const sunprint_Pose second = {.x_mm = 124, .y_mm = 45, .angle = 25, .lift_mm = 0};
  MUST(sunprint_Print_add_cutout(&print, &leaf, &staying));
  int64_t shifted = MUST(sunprint_Print_add_cutout(&print, &leaf, &first)).ok;

  Painting area = paint(WIDTH_MM, HEIGHT_MM, watched_corner);
  MUST(sunprint_Print_mark(&print, (sunprint_Bytes){area.levels.data, area.levels.size}, 500 * sun));

  sunprint_MutableColorSlice image = {calloc(coat.levels.size, sizeof(sunprint_Color)), coat.levels.size};
  if (!image.data) die("calloc");
  MUST(sunprint_Print_draw(&print, image));
  save(argv[1], "1-coated", &paper, image);

  report_forecast(&print);
  MUST(sunprint_Print_expose(&print, 300));
  MUST(sunprint_Print_move_cutout(&print, shifted, &second));
  MUST(sunprint_Print_add_cloud(&print, &(sunprint_Cloud){.start = 400, .end = 640, .cover = 0.8}));
  report_forecast(&print);

  while (!sunprint_Print_suggested_stop(&print).is_some) MUST(sunprint_Print_expose(&print, 10));
  printf("The mark had its dose at %d s.\n", (int)sunprint_Print_suggested_stop(&print).value);
  MUST(sunprint_Print_draw(&print, image));
  save(argv[1], "2-exposed", &paper, image);

  MUST(sunprint_Print_wash(&print, 10 * 60));
  MUST(sunprint_Print_draw(&print, image));
  save(argv[1], "3-washed", &paper, image);

  MUST(sunprint_Print_dry(&print, 24 * 3600));
  MUST(sunprint_Print_draw(&print, image));
  save(argv[1], "4-dry", &paper, image);

  MUST(sunprint_Print_preview(&print, 60, 24 * 3600, image));
  save(argv[1], "5-if-barely-rinsed", &paper, image);

  MUST(sunprint_Print_tone(&print, 1));
  MUST(sunprint_Print_draw(&print, image));
  save(argv[1], "6-toned", &paper, image);

  sunprint_drop_Print(&print);
  free(image.data);
  free(area.levels.data);
  free(leaf.opacity.data);
  free(frond.opacity.data);
  free(coat.levels.data);
}

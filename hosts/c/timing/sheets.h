// The A4 sheets, ferns and marks that are timed.
#pragma once
#include <math.h>
#include <stdlib.h>
#include <string.h>
#include "../fern.h"
#include "../must.h"
#include "../painting.h"

static inline double full_coat(double x, double y) { return (void)x, (void)y, 1; }

static inline sunprint_Print new_sheet(sunprint_Site site) {
  Painting coat = paint(WIDTH_MM, HEIGHT_MM, full_coat);
  sunprint_Paper paper = {.width = coat.width, .height = coat.height, .pixel_mm = 1 / pixels_per_mm, .coating = coat.levels};
  sunprint_Patch patch = {.dose = 1, .depth = 1};
  sunprint_Print print = MUST(sunprint_Print_new(&paper, (sunprint_PatchSlice){&patch, 1}, &site)).ok;
  free(coat.levels.data);
  return print;
}

// Puts a fern in the middle of the sheet.
static inline void add_fern(sunprint_Print *print, double angle, double lift_mm, bool is_curled) {
  sunprint_Shape frond = shape(paint(90, 200, fern));
  sunprint_Pose pose = {.x_mm = 105, .y_mm = 150, .angle = angle, .lift_mm = lift_mm};
  int64_t id = MUST(sunprint_Print_add_cutout(print, &frond, &pose)).ok;
  if (is_curled) curl(print, id, &frond, fern_height);
  free(frond.opacity.data);
}

static inline bool have_same_doses(const sunprint_Print *a, const sunprint_Print *b) {
  sunprint_IntSlice doses = sunprint_Print_doses(a);
  return memcmp(doses.data, sunprint_Print_doses(b).data, doses.size * sizeof *doses.data) == 0;
}

// Marks the pixels where `area` isn't 0. It's asked as `paint` asks.
static inline void mark(sunprint_Print *print, double (*area)(double x, double y), int64_t sun_seconds) {
  Painting flags = paint(WIDTH_MM, HEIGHT_MM, area);
  MUST(sunprint_Print_mark(print, (sunprint_Bytes){flags.levels.data, flags.levels.size}, sun_seconds * sunprint_sun_second));
  free(flags.levels.data);
}

// Squares of 5 mm.
static inline double corners(double x, double y) { return fabs(x) > WIDTH_MM / 2.0 - 5 && fabs(y) > HEIGHT_MM / 2.0 - 5; }
static inline double left_corners(double x, double y) { return corners(x, y) && x < 0; }
static inline double opposite_corners(double x, double y) { return corners(x, y) && x * y > 0; }

// Checks that a sheet that's crowded with cutouts takes no longer than it should. It compares
// times on one machine, so it doesn't matter how fast that is.
#include <math.h>
#include <stdlib.h>
#include <string.h>
#include "../must.h"
#include "stopwatch.h"
#include "sunprint.h"

// Pixels are 1 mm wide, and there's a square seed at every 15th.
enum { SPACING = 15 };

typedef struct {
  const char *name;
  // At an offset of 0, the rim of a seed whose side is odd runs through pixels' centers.
  double side, offset, lift;
  // Whether a checkered stencil covers the sheet, with a border on every pixel's center.
  bool has_stencil;
  // How much higher each seed is than the one before.
  double rise;
} Crowd;

// The processor's time for one step of the sun, on a sheet of `count` by `count` seeds.
static double time_once(Crowd crowd, int count) {
  int side = count * SPACING;
  size_t size = (size_t)side * side;
  sunprint_U8List levels = {memset(malloc(size), 255, size), size, 0};
  sunprint_Paper paper = {.width = side, .height = side, .pixel_mm = 1, .coating = levels};
  sunprint_Patch patch = {.dose = 1, .depth = 1};
  sunprint_Site site = {.latitude = 0, .day = 80, .start_time = 43200, .bearing = 0};
  sunprint_Print print = MUST(sunprint_Print_new(&paper, (sunprint_PatchSlice){&patch, 1}, &site)).ok;

  if (crowd.has_stencil) {
    for (size_t i = 0; i < size; i++) levels.data[i] = (i % side + i / side) % 2 ? 0 : 255;
    sunprint_Shape stencil = {.width = side, .height = side, .cell_mm = 1, .opacity = levels};
    MUST(sunprint_Print_add_cutout(&print, &stencil, &(sunprint_Pose){.x_mm = (side + 1) / 2.0, .y_mm = side / 2.0}));
  }

  sunprint_Shape seed = {.width = 1, .height = 1, .cell_mm = crowd.side, .opacity = {levels.data, 1, 0}};
  for (int i = 0; i < count * count; i++) {
    sunprint_Pose pose = {
        .x_mm = i % count * SPACING + crowd.offset,
        .y_mm = i / count * SPACING + crowd.offset,
        .lift_mm = crowd.lift + i * crowd.rise,
    };
    MUST(sunprint_Print_add_cutout(&print, &seed, &pose));
  }

  double seconds = time_exposing(PROCESSOR, &print, 1, 30);
  sunprint_drop_Print(&print);
  free(levels.data);
  return seconds;
}

static double best_time(Crowd crowd, int count) {
  return fmin(time_once(crowd, count), fmin(time_once(crowd, count), time_once(crowd, count)));
}

// The time for `count` seeds that are strewn on a raised pane, over one small sheet.
static double time_strewn(int count) {
  enum { SIDE = 100 };
  static uint8_t levels[SIDE * SIDE] = {255};
  sunprint_Paper paper = {.width = SIDE, .height = SIDE, .pixel_mm = 1, .coating = {levels, sizeof levels, 0}};
  sunprint_Patch patch = {.dose = 1, .depth = 1};
  sunprint_Site site = {.latitude = 0, .day = 80, .start_time = 43200, .bearing = 0};
  sunprint_Print print = MUST(sunprint_Print_new(&paper, (sunprint_PatchSlice){&patch, 1}, &site)).ok;

  sunprint_Shape seed = {.width = 1, .height = 1, .cell_mm = 1, .opacity = {levels, 1, 0}};
  for (int i = 0; i < count; i++) {
    sunprint_Pose pose = {.x_mm = SIDE * drand48(), .y_mm = SIDE * drand48(), .angle = i, .lift_mm = 5};
    MUST(sunprint_Print_add_cutout(&print, &seed, &pose));
  }

  double seconds = time_exposing(PROCESSOR, &print, 1, 300);
  sunprint_drop_Print(&print);
  return seconds;
}

int main(void) {
  const Crowd crowds[] = {
      {.name = "seeds with rims on centers", .side = 11},
      {.name = "seeds with rims off centers", .side = 11, .offset = 0.3},
      {.name = "tiles that touch", .side = SPACING},
      {.name = "seeds on a stencil", .side = 11, .offset = 0.3, .has_stencil = true},
      {.name = "lifted seeds", .side = 11, .lift = 0.5},
      {.name = "lifted tiles that overlap", .side = SPACING + 1, .lift = 12},
      {.name = "seeds that are all at different heights", .side = 11, .lift = 30, .rise = 0.001},
  };
  bool is_fast = is_ratio_within("rims on centers", best_time(crowds[0], 60) / best_time(crowds[1], 60), 10);

  // With 25 times the pixels and the seeds, work that grew as their square would take 625 times as long.
  for (size_t i = 0; i < sizeof crowds / sizeof *crowds; i++) {
    is_fast &= is_ratio_within(crowds[i].name, best_time(crowds[i], 40) / best_time(crowds[i], 8), 125);
  }

  // With 8 times the seeds, there are 64 times as many pairs whose shadows meet.
  is_fast &= is_ratio_within("seeds on one sheet", time_strewn(8000) / time_strewn(1000), 24);
  return !is_fast;
}

// Checks that no call traces shadows that it has no use for, under any kind of raised cutout. It
// compares times on one core of one machine, so it doesn't matter how fast that is.
#include "sheets.h"
#include "stopwatch.h"

typedef struct {
  const char *name;
  // The ferns cross, and only the first is ever curled.
  int count;
  double lift_mm;
  bool is_curled;
} Scene;

static sunprint_Print put_out(Scene scene) {
  sunprint_Print print = new_sheet((sunprint_Site){.latitude = 51.5, .day = 172, .start_time = 16 * 3600});
  for (int i = 0; i < scene.count; i++) add_fern(&print, 20 - 40 * i, scene.lift_mm, scene.is_curled && i == 0);
  return print;
}

// Single seconds cost what they do under flat ferns, and what one call for all of them does.
static bool check_single_seconds(Scene scene) {
  sunprint_Print print = put_out(scene), flat = put_out((Scene){.count = scene.count});
  MUST(sunprint_Print_expose(&print, 30));
  double needed = time_exposing(PROCESSOR, &print, 1, 120) + time_exposing(PROCESSOR, &flat, 120, 1);
  bool is_fast = is_ratio_within("single seconds", time_exposing(PROCESSOR, &print, 120, 1) / needed, 2.5);
  sunprint_drop_Print(&print);
  sunprint_drop_Print(&flat);
  return is_fast;
}

// Once the sky is traced, time with no direct sun costs what it does under flat ferns. Each of the
// sun's steps is under two clouds, one after the other.
static double time_overcast(Scene scene) {
  sunprint_Print print = put_out(scene);
  for (int start = 0; start < 1200; start += 20) {
    MUST(sunprint_Print_add_cloud(&print, &(sunprint_Cloud){.start = start, .end = start + 20, .cover = 1}));
  }

  MUST(sunprint_Print_expose(&print, 30));
  double seconds = time_exposing(PROCESSOR, &print, 1, 600) + time_exposing(PROCESSOR, &print, 50, 11);
  sunprint_drop_Print(&print);
  return seconds;
}

static bool check_overcast(Scene scene) {
  return is_ratio_within("overcast", time_overcast(scene) / time_overcast((Scene){.count = scene.count}), 2.5);
}

static double time_forecast(sunprint_Print *print, double (*area)(double x, double y)) {
  mark(print, area, 9000);
  double start = now(PROCESSOR);
  MUST(sunprint_Print_forecast_stop(print, 180));
  return now(PROCESSOR) - start;
}

static double sides(double x, double y) { return (void)y, fabs(x) > WIDTH_MM / 2.0 - 1; }
static double ends(double x, double y) { return (void)x, fabs(y) > HEIGHT_MM / 2.0 - 1; }

// A forecast for a little of the sheet costs a little of one for all of it, wherever its parts are.
static bool check_forecasts(Scene scene) {
  sunprint_Print print = put_out(scene);
  double whole = time_forecast(&print, full_coat);
  bool is_fast = is_ratio_within("left corners", time_forecast(&print, left_corners) / whole, 0.3);
  is_fast &= is_ratio_within("opposite corners", time_forecast(&print, opposite_corners) / whole, 0.3);
  is_fast &= is_ratio_within("both sides", time_forecast(&print, sides) / whole, 0.3);
  is_fast &= is_ratio_within("both ends", time_forecast(&print, ends) / whole, 0.3);
  sunprint_drop_Print(&print);
  return is_fast;
}

int main(void) {
  const Scene scenes[] = {
      {.name = "a lifted fern", .count = 1, .lift_mm = 30},
      {.name = "two lifted ferns", .count = 2, .lift_mm = 30},
      {.name = "a curled fern", .count = 1, .lift_mm = 10, .is_curled = true},
      {.name = "a curled fern and a lifted one", .count = 2, .lift_mm = 10, .is_curled = true},
  };
  pixels_per_mm = 2;
  bool is_fast = true;
  for (size_t i = 0; i < sizeof scenes / sizeof *scenes; i++) {
    printf("Under %s:\n", scenes[i].name);
    is_fast &= check_single_seconds(scenes[i]);
    is_fast &= check_overcast(scenes[i]);
    is_fast &= check_forecasts(scenes[i]);
  }
  return !is_fast;
}

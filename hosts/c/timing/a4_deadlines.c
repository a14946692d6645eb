// Checks that ordinary jobs on an A4 sheet are in time, on four cores that have nothing else to do.
#include "sheets.h"
#include "stopwatch.h"

static const sunprint_Site noon = {.latitude = 51.5, .day = 172, .start_time = 12 * 3600};

static bool is_true(const char *name, bool is_so) {
  if (!is_so) printf("It isn't true that %s.\n", name);
  return is_so;
}

static sunprint_Print crossed_ferns(double lift_mm) {
  sunprint_Print print = new_sheet(noon);
  add_fern(&print, 20, lift_mm, false);
  add_fern(&print, -20, lift_mm, false);
  return print;
}

static bool check_clock(double resolution) {
  pixels_per_mm = resolution;
  sunprint_Print flat = crossed_ferns(0), lifted = crossed_ferns(30), whole = crossed_ferns(30);
  double flat_time = time_exposing(WALL, &flat, 600, 1);
  bool is_right = is_within("600 single seconds under lifted ferns", time_exposing(WALL, &lifted, 600, 1), "s", 2 * flat_time);
  MUST(sunprint_Print_expose(&whole, 600));
  is_right &= is_true("they give the doses of one call", have_same_doses(&lifted, &whole));
  sunprint_drop_Print(&flat);
  sunprint_drop_Print(&lifted);
  sunprint_drop_Print(&whole);
  return is_right;
}

// It's midwinter, and one cloud hides the sun from the start until the second `end`.
static sunprint_Print overcast_fern(int64_t end) {
  sunprint_Print print = new_sheet((sunprint_Site){.latitude = 51.5, .day = 355, .start_time = 11 * 3600, .bearing = 90});
  add_fern(&print, 4, 0, true);
  MUST(sunprint_Print_add_cloud(&print, &(sunprint_Cloud){.start = 0, .end = end, .cover = 1}));
  return print;
}

static bool check_overcast(void) {
  pixels_per_mm = 4;
  sunprint_Print print = overcast_fern(24 * 3600);
  MUST(sunprint_Print_expose(&print, 30));
  bool is_right = is_within("the rest of an overcast hour", time_exposing(WALL, &print, 1, 3570), "s", 3);
  double corner = (double)sunprint_Print_doses(&print).data[0] / sunprint_sun_second;
  is_right &= is_true("open paper has 156.3 seconds of full sun", fabs(corner - 156.3) < 0.2);
  sunprint_drop_Print(&print);
  return is_right;
}

static bool check_forecast(double (*area)(double x, double y)) {
  pixels_per_mm = 11.811;
  sunprint_Print print = new_sheet((sunprint_Site){.latitude = 51.5, .day = 172, .start_time = 17 * 3600});
  add_fern(&print, 4, 0, true);
  mark(&print, area, 480);
  double start = now(WALL);
  sunprint_IntOrNone stop = MUST(sunprint_Print_forecast_stop(&print, 3600)).ok;
  bool is_right = is_within("a forecast for two open corners", now(WALL) - start, "s", 1);
  is_right &= is_true("it says 1344 s", stop.is_some && stop.value == 1344);
  sunprint_drop_Print(&print);
  return is_right;
}

int main(void) {
  bool is_right = check_clock(4);
  is_right &= check_clock(11.811);
  is_right &= check_overcast();
  is_right &= check_forecast(left_corners);
  is_right &= check_forecast(opposite_corners);
  return !is_right;
}

// Times calls, and judges the times.
#pragma once
#include <stdio.h>
#include <time.h>
#include "../must.h"

// A processor's time counts only this program's work, so it's steady on a busy machine. The wall's
// is how long the artist waits.
typedef enum { PROCESSOR = CLOCK_PROCESS_CPUTIME_ID, WALL = CLOCK_MONOTONIC } Clock;

// In seconds.
static inline double now(Clock clock) {
  struct timespec time;
  if (clock_gettime((clockid_t)clock, &time) != 0) die("clock_gettime");
  return time.tv_sec + time.tv_nsec / 1e9;
}

// The seconds that it takes to make `count` exposures.
static inline double time_exposing(Clock clock, sunprint_Print *print, int count, int seconds) {
  double start = now(clock);
  for (int i = 0; i < count; i++) MUST(sunprint_Print_expose(print, seconds));
  return now(clock) - start;
}

// Prints a measurement beside its limit, and returns whether it's within that.
static inline bool is_within(const char *job, double measured, const char *unit, double limit) {
  printf("%s: %.2f %s, and the limit is %.2f\n", job, measured, unit, limit);
  return measured <= limit;
}

// The same, for one time over another.
static inline bool is_ratio_within(const char *job, double ratio, double limit) {
  return is_within(job, ratio, "times as long", limit);
}

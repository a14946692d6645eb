// The demo's fern, which is painted 90 mm wide and 200 mm tall, and the heights that curl it.
#pragma once
#include <math.h>
#include "painting.h"

// The frond curves.
static inline double stem(double y) { return 0.0009 * y * y - 5; }

static inline double fern(double x, double y) {
  x -= stem(y);
  double level = inside(fmin(0.25 + (y + 100) * 0.004 - fabs(x), 99 - fabs(y)));
  for (int pair = 0; pair < 24; pair++) {
    double t = (pair + (x > 0) * 0.45) / 24;
    double root = 72 - 168 * t * (1.45 - 0.45 * t), length = 37 * sin(2.25 * (1 - t)) + 1;
    double along = fabs(x) / length, across = fabs(y - root + fabs(x) * (0.2 + 0.7 * along * t));
    if (along > 1 || across > 6) continue;
    double lobes = 0.45 + 0.55 * fabs(sin(fabs(x) * 0.95 - across * 0.5));
    double half_width = (0.9 + length * 0.1) * pow(1 - along, 0.6) * lobes;
    level = fmax(level, inside(half_width - across) * (across < 0.3 ? 1 : 0.96));
  }
  return level;
}

// It's flat along the stem, and 20 mm up at the tips of the longest leaflets.
static inline double fern_height(double x, double y) {
  double out = fmin(fmax((fabs(x - stem(y)) - 1.5) / 36, 0), 1);
  return 20 * out * out;
}

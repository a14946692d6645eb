// Gives every call extreme and senseless arguments, in any order. A call may be refused, but it has
// to return. The proofs can't show that, since an argument that isn't of its type stops the program
// at the entry from C, before any proved code.
#include <float.h>
#include <math.h>
#include <stdio.h>
#include <stdlib.h>
#include "sunprint.h"

enum { SESSIONS = 20000, CALLS = 40, MAX_SIDE = 3, MAX_SIZE = MAX_SIDE * MAX_SIDE + 1 };

#define PICK(choices) choices[rand() % (sizeof choices / sizeof *choices)]

// Most values make sense, so that calls get past their first check.
static bool is_odd(void) { return rand() % 8 == 0; }

static int64_t integer(int64_t usual) {
  static const int64_t odd[] = {INT64_MIN, -1, 0, 1, 367, (1LL << 32) + 1, 1LL << 62, INT64_MAX};
  return is_odd() ? PICK(odd) : usual;
}

static double real(double usual) {
  static const double odd[] = {NAN, -INFINITY, -DBL_MAX, -1e6, -0.0, 5e-324, 0.001, 90, 1e6, DBL_MAX, INFINITY};
  return is_odd() ? PICK(odd) : usual;
}

static size_t size(size_t usual) { return is_odd() ? (size_t)rand() % (MAX_SIZE + 1) : usual; }

static sunprint_U8List bytes(size_t usual_size) {
  static uint8_t data[MAX_SIZE];
  for (int i = 0; i < MAX_SIZE; i++) data[i] = rand() % 2 ? 255 : rand();
  size_t count = size(usual_size);
  return (sunprint_U8List){count ? data : NULL, count, 0};
}

static sunprint_Pose pose(void) {
  return (sunprint_Pose){
      .x_mm = real(rand() % 6 / 2.0),
      .y_mm = real(rand() % 6 / 2.0),
      .angle = real(rand() % 8 * 45),
      .lift_mm = real(rand() % 3 * 20),
  };
}

static sunprint_PrintOrProblem new_print(int width, int height) {
  sunprint_Paper paper = {
      .width = integer(width),
      .height = integer(height),
      .pixel_mm = real(1),
      .coating = bytes(width * height),
      .white = {.red = rand(), .green = rand(), .blue = rand()},
  };
  sunprint_Patch strip[] = {
      {.dose = integer(sunprint_sun_second), .depth = real(0.5)},
      {.dose = integer(90 * sunprint_sun_second), .depth = real(1)},
  };
  sunprint_Site site = {
      .latitude = real(rand() % 90),
      .day = integer(80),
      .start_time = integer(rand() % 86400),
      .bearing = real(rand() % 360),
  };
  return sunprint_Print_new(&paper, (sunprint_PatchSlice){strip, rand() % 3}, &site);
}

static void call(sunprint_Print *print, size_t pixels) {
  sunprint_Color colors[MAX_SIZE];
  sunprint_MutableColorSlice image = {colors, size(pixels)};
  sunprint_U8List area = bytes(pixels);
  sunprint_Shape shape = {.width = integer(2), .height = integer(2), .cell_mm = real(1), .opacity = bytes(4)};
  sunprint_Cloud cloud = {.start = integer(10), .end = integer(99), .cover = real(0.5)};
  sunprint_Pose place = pose();
  int64_t id = integer(rand() % 3), seconds = integer(rand() % 70);
  double heights[MAX_SIZE];
  for (int i = 0; i < MAX_SIZE; i++) heights[i] = rand() % 2 ? 0 : real(rand() % 30);
  switch (rand() % 14) {
    case 0: (void)sunprint_Print_add_cloud(print, &cloud); break;
    case 1: (void)sunprint_Print_add_cutout(print, &shape, &place); break;
    case 2: (void)sunprint_Print_move_cutout(print, id, &place); break;
    case 3: (void)sunprint_Print_remove_cutout(print, id); break;
    case 4: (void)sunprint_Print_mark(print, (sunprint_Bytes){area.data, area.size}, integer(1LL << 36)); break;
    case 5: (void)sunprint_Print_forecast_stop(print, seconds); break;
    case 6: (void)sunprint_Print_expose(print, seconds); break;
    case 7: (void)sunprint_Print_wash(print, integer(is_odd())); break;
    case 8: (void)sunprint_Print_dry(print, seconds); break;
    case 9: (void)sunprint_Print_draw(print, image); break;
    case 10: (void)sunprint_Print_preview(print, seconds, integer(600), image); break;
    case 11: (void)sunprint_describe(rand()); break;
    case 12: (void)sunprint_Print_curl_cutout(print, id, (sunprint_F64Slice){heights, size(9)}); break;
    case 13: (void)sunprint_Print_tone(print, real(0.5)); break;
  }
}

int main(void) {
  int prints = 0;
  for (int session = 0; session < SESSIONS; session++) {
    int width = 1 + rand() % MAX_SIDE, height = 1 + rand() % MAX_SIDE;
    sunprint_PrintOrProblem made = new_print(width, height);
    if (made.kind != sunprint_PrintOrProblem_ok) continue;
    for (int i = 0; i < CALLS; i++) call(&made.ok, width * height);
    sunprint_drop_Print(&made.ok);
    prints++;
  }

  printf("Every call returned, on %d prints.\n", prints);
  return prints < SESSIONS / 10;
}

// Tests the library as a C program sees it.
#include <math.h>
#include <stdio.h>
#include <stdlib.h>
#include <string.h>
#include "sunprint.h"

#define EXPECT(condition)                                            \
  do {                                                               \
    if (!(condition)) {                                              \
      printf("%s:%d: failed: %s\n", __FILE__, __LINE__, #condition); \
      exit(1);                                                       \
    }                                                                \
  } while (0)
#define EXPECT_OK(call) EXPECT((call).kind == sunprint_NothingOrProblem_ok)
#define EXPECT_REFUSED(call, problem)                                \
  do {                                                               \
    __auto_type result = (call);                                     \
    EXPECT(result.kind == sunprint_NothingOrProblem_failed);         \
    EXPECT(result.failed == sunprint_Problem_##problem);             \
  } while (0)

enum { WIDTH = 40, HEIGHT = 30, PIXELS = WIDTH * HEIGHT };

static const sunprint_Site EQUATOR_AT_NOON = {.latitude = 0, .day = 80, .start_time = 43200, .bearing = 0};
static const sunprint_Color WHITE = {.red = 250, .green = 247, .blue = 238};
static const sunprint_Patch PATCHES[] = {{.dose = 300 * sunprint_sun_second, .depth = 1}};
static const sunprint_PatchSlice STRIP = {PATCHES, 1};

// A sheet with pixels of 1 mm, which is coated except for its top row.
static sunprint_Print new_print(void) {
  uint8_t coating[PIXELS];
  memset(coating, 255, PIXELS);
  memset(coating, 0, WIDTH);
  sunprint_Paper paper = {
      .width = WIDTH,
      .height = HEIGHT,
      .pixel_mm = 1,
      .coating = {coating, PIXELS, 0},
      .white = WHITE,
  };
  sunprint_PrintOrProblem made = sunprint_Print_new(&paper, STRIP, &EQUATOR_AT_NOON);
  EXPECT(made.kind == sunprint_PrintOrProblem_ok);
  memset(coating, 7, PIXELS);  // The print has its own copy.
  return made.ok;
}

static double sun_seconds(const sunprint_Print *print, int x, int y) {
  return (double)sunprint_Print_doses(print).data[y * WIDTH + x] / sunprint_sun_second;
}

static void test_open_paper(void) {
  sunprint_Print print = new_print();
  EXPECT_OK(sunprint_Print_expose(&print, 60));
  EXPECT(sunprint_Print_exposed_seconds(&print) == 60);
  EXPECT(sunprint_Print_doses(&print).size == PIXELS);
  EXPECT(fabs(sun_seconds(&print, 5, 5) - 60) < 0.01);
  sunprint_drop_Print(&print);
}

static bool is_white(sunprint_Color color) { return memcmp(&color, &WHITE, sizeof color) == 0; }

static void test_flat_card_from_sun_to_dry(void) {
  sunprint_Print print = new_print();
  uint8_t opaque = 255;
  sunprint_Shape card = {.width = 1, .height = 1, .cell_mm = 10, .opacity = {&opaque, 1, 0}};
  sunprint_Pose pose = {.x_mm = 20, .y_mm = 15, .angle = 30, .lift_mm = 0};
  EXPECT(sunprint_Print_add_cutout(&print, &card, &pose).kind == sunprint_IntOrProblem_ok);
  EXPECT_OK(sunprint_Print_expose(&print, 400));
  EXPECT(sun_seconds(&print, 20, 15) == 0);

  sunprint_Color image[PIXELS];
  sunprint_MutableColorSlice canvas = {image, PIXELS};
  int bare = 5, open = 5 * WIDTH + 5, covered = 15 * WIDTH + 20;
  EXPECT_OK(sunprint_Print_draw(&print, canvas));
  EXPECT(is_white(image[bare]) && !is_white(image[covered]));

  EXPECT_OK(sunprint_Print_wash(&print, 1200));
  EXPECT_OK(sunprint_Print_dry(&print, 86400));
  EXPECT_OK(sunprint_Print_draw(&print, canvas));
  EXPECT(is_white(image[bare]) && is_white(image[covered]));
  EXPECT(image[open].red < 20 && image[open].blue > 90);
  EXPECT_REFUSED(sunprint_Print_expose(&print, 1), already_washed);
  sunprint_drop_Print(&print);
}

static void test_curled_card_keeps_its_own_heights(void) {
  sunprint_Print print = new_print();
  uint8_t opaque[] = {255, 255};
  double heights[] = {0, 0, 10, 0, 0, 10};
  sunprint_Shape card = {.width = 2, .height = 1, .cell_mm = 10, .opacity = {opaque, 2, 0}};
  int64_t id = sunprint_Print_add_cutout(&print, &card, &(sunprint_Pose){.x_mm = 20, .y_mm = 15}).ok;
  EXPECT_OK(sunprint_Print_curl_cutout(&print, id, (sunprint_F64Slice){heights, 6}));
  heights[0] = NAN;
  EXPECT_REFUSED(sunprint_Print_curl_cutout(&print, id + 1, (sunprint_F64Slice){heights, 5}), no_such_cutout);
  EXPECT_REFUSED(sunprint_Print_curl_cutout(&print, id, (sunprint_F64Slice){NULL, 0}), bad_curl_size);
  EXPECT_REFUSED(sunprint_Print_curl_cutout(&print, id, (sunprint_F64Slice){heights, 6}), bad_height);

  // The raised half hides the sun, but not all of the sky.
  EXPECT_OK(sunprint_Print_expose(&print, 100));
  EXPECT(sun_seconds(&print, 15, 15) == 0);
  EXPECT(sun_seconds(&print, 28, 15) > 10 && sun_seconds(&print, 28, 15) < 30);
  sunprint_drop_Print(&print);
}

static void test_tea_stains_all_but_bare_paper(void) {
  sunprint_Print print = new_print();
  EXPECT_OK(sunprint_Print_tone(&print, 1));
  EXPECT_REFUSED(sunprint_Print_tone(&print, NAN), bad_strength);
  EXPECT_OK(sunprint_Print_wash(&print, 900));

  sunprint_Color image[PIXELS];
  EXPECT_OK(sunprint_Print_draw(&print, (sunprint_MutableColorSlice){image, PIXELS}));
  EXPECT(is_white(image[0]));
  EXPECT(image[WIDTH].red == 238 && image[WIDTH].green == 219 && image[WIDTH].blue == 180);
  sunprint_drop_Print(&print);
}

static void test_stop_comes_as_forecast(void) {
  sunprint_Print print = new_print();
  uint8_t area[PIXELS] = {[100] = 1, [900] = 1};
  sunprint_Cloud cloud = {.start = 20, .end = 60, .cover = 1};
  EXPECT_OK(sunprint_Print_add_cloud(&print, &cloud));
  EXPECT_OK(sunprint_Print_mark(&print, (sunprint_Bytes){area, PIXELS}, 49.5 * sunprint_sun_second));

  sunprint_IntOrNoneOrProblem forecast = sunprint_Print_forecast_stop(&print, 3600);
  EXPECT(forecast.kind == sunprint_IntOrNoneOrProblem_ok);
  EXPECT(forecast.ok.is_some && forecast.ok.value == 80);
  while (!sunprint_Print_suggested_stop(&print).is_some) EXPECT_OK(sunprint_Print_expose(&print, 1));
  EXPECT(sunprint_Print_exposed_seconds(&print) == 80);
  sunprint_drop_Print(&print);
}

static void test_target_from_an_int_of_seconds(void) {
  for (int seconds = 1; seconds <= 600; seconds++) {
    sunprint_Print print = new_print();
    uint8_t area[PIXELS] = {[100] = 1};
    EXPECT_OK(sunprint_Print_mark(&print, (sunprint_Bytes){area, PIXELS}, seconds * sunprint_sun_second));

    // The sun is a hair off the zenith, so the dose takes a moment longer.
    EXPECT(sunprint_Print_forecast_stop(&print, 3600).ok.value == seconds + 1);
    sunprint_drop_Print(&print);
  }
}

// This is README.md's print of three pixels.
static void test_one_call_inside_try_with_no_heap(void) {
  const int64_t sun = sunprint_sun_second;
  uint8_t coating[] = {0, 255, 255}, opaque[] = {255}, area[] = {0, 0, 1};
  sunprint_Paper paper = {.width = 3, .height = 1, .pixel_mm = 1, .coating = {coating, 3, 0}, .white = WHITE};
  sunprint_Patch strip[] = {{.dose = 120 * sun, .depth = 0.5}, {.dose = 480 * sun, .depth = 1}};
  sunprint_Site site = {.latitude = 51.5, .day = 172, .start_time = 12 * 3600, .bearing = 0};
  sunprint_PrintOrProblem made = sunprint_Print_new(&paper, (sunprint_PatchSlice){strip, 2}, &site);
  EXPECT(made.kind == sunprint_PrintOrProblem_ok);
  sunprint_Print print = made.ok;

  sunprint_Shape seed = {.width = 1, .height = 1, .cell_mm = 1, .opacity = {opaque, 1, 0}};
  sunprint_Pose flat = {.x_mm = 1.5, .y_mm = 0.5};
  EXPECT(sunprint_Print_add_cutout(&print, &seed, &flat).kind == sunprint_IntOrProblem_ok);
  EXPECT_OK(sunprint_Print_mark(&print, (sunprint_Bytes){area, 3}, 480 * sun));
  sunprint_IntOrNone stop = sunprint_Print_forecast_stop(&print, 3600).ok;
  EXPECT(stop.is_some);

  // It's static because sunprint_TRY uses setjmp, which may clobber a local that's set inside it.
  static sunprint_NothingOrProblem exposed = {.kind = sunprint_NothingOrProblem_failed};
  EXPECT(sunprint_TRY(NULL, exposed = sunprint_Print_expose(&print, stop.value)) == 0);
  EXPECT_OK(exposed);

  sunprint_Color image[3];
  EXPECT_OK(sunprint_Print_wash(&print, 15 * 60));
  EXPECT_OK(sunprint_Print_dry(&print, 24 * 3600));
  EXPECT_OK(sunprint_Print_draw(&print, (sunprint_MutableColorSlice){image, 3}));
  EXPECT(is_white(image[0]) && is_white(image[1]));
  EXPECT(image[2].red == 12 && image[2].green == 45 && image[2].blue == 100);
  sunprint_drop_Print(&print);
}

static void test_bad_input_is_refused(void) {
  sunprint_Paper no_paper = {0};
  EXPECT_REFUSED(sunprint_Print_new(&no_paper, STRIP, &EQUATOR_AT_NOON), bad_size);
  sunprint_Str why = sunprint_describe(sunprint_Problem_bad_size);
  EXPECT(why.size > 8 && memcmp(why.data, "an array", 8) == 0);

  sunprint_Print print = new_print();
  EXPECT_REFUSED(sunprint_Print_expose(&print, -1), bad_duration);
  EXPECT_REFUSED(sunprint_Print_expose(&print, INT64_MAX), bad_duration);
  sunprint_drop_Print(&print);
}

static void test_vast_shape_is_refused_with_its_limit(void) {
  sunprint_Print print = new_print();
  uint8_t cells[11] = {0};
  sunprint_Shape row = {.width = 11, .height = 1, .cell_mm = 1e6, .opacity = {cells, 11, 0}};
  EXPECT_REFUSED(sunprint_Print_add_cutout(&print, &row, &(sunprint_Pose){0}), bad_length);
  sunprint_drop_Print(&print);

  char words[200];
  sunprint_Str why = sunprint_describe(sunprint_Problem_bad_length);
  snprintf(words, sizeof words, "%.*s", (int)why.size, why.data);
  EXPECT(strstr(words, "10,000,000 mm"));
}

static void test_code_that_is_no_problem_is_described(void) {
  EXPECT(sunprint_describe(sunprint_Problem_bad_strength + 1).size > 0);
}

int main(void) {
  test_open_paper();
  test_flat_card_from_sun_to_dry();
  test_curled_card_keeps_its_own_heights();
  test_tea_stains_all_but_bare_paper();
  test_stop_comes_as_forecast();
  test_target_from_an_int_of_seconds();
  test_one_call_inside_try_with_no_heap();
  test_bad_input_is_refused();
  test_vast_shape_is_refused_with_its_limit();
  test_code_that_is_no_problem_is_described();
  puts("The C tests passed.");
}

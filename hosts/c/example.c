// Prints three pixels: one is bare, one is under a seed, and one is in the open.
#include <stdio.h>
#include <stdlib.h>
#include "sunprint.h"

// A result's kind is 0 if the call succeeded. If not, its `failed` says why.
#define MUST(call) ({ __auto_type result = (call); if (result.kind != 0) exit(1); result; })

int main(void) {
  // Coat the paper, and put it out in London at noon in midsummer.
  const int64_t sun = sunprint_sun_second;  // The dose from a second of overhead sun.
  uint8_t coating[] = {0, 255, 255};
  sunprint_Paper paper = {.width = 3, .height = 1, .pixel_mm = 1, .coating = {coating, 3, 0}, .white = {250, 247, 238}};
  sunprint_Patch strip[] = {{.dose = 120 * sun, .depth = 0.5}, {.dose = 480 * sun, .depth = 1}};
  sunprint_Site site = {.latitude = 51.5, .day = 172, .start_time = 12 * 3600, .bearing = 0};
  sunprint_Print print = MUST(sunprint_Print_new(&paper, (sunprint_PatchSlice){strip, 2}, &site)).ok;

  // Lay an opaque seed on the middle pixel.
  uint8_t opaque[] = {255};
  sunprint_Shape seed = {.width = 1, .height = 1, .cell_mm = 1, .opacity = {opaque, 1, 0}};
  sunprint_Pose flat = {.x_mm = 1.5, .y_mm = 0.5, .angle = 0, .lift_mm = 0};
  MUST(sunprint_Print_add_cutout(&print, &seed, &flat));

  // Expose it until the last pixel has the dose of the strip's deepest blue.
  uint8_t area[] = {0, 0, 1};
  MUST(sunprint_Print_mark(&print, (sunprint_Bytes){area, 3}, 480 * sun));
  sunprint_IntOrNone stop = MUST(sunprint_Print_forecast_stop(&print, 3600)).ok;
  MUST(sunprint_Print_expose(&print, stop.is_some ? stop.value : 3600));

  // Wash it, dry it and look at it.
  MUST(sunprint_Print_wash(&print, 15 * 60));
  MUST(sunprint_Print_dry(&print, 24 * 3600));
  sunprint_Color image[3];
  MUST(sunprint_Print_draw(&print, (sunprint_MutableColorSlice){image, 3}));
  for (int i = 0; i < 3; i++) printf("%d %d %d\n", image[i].red, image[i].green, image[i].blue);
  sunprint_drop_Print(&print);
}

# A Blueprint in the Sun

A library for C programs that exposes a virtual cyanotype under a moving sun, and then washes and dries it. You supply the coating, cutouts at any height, clouds and the response curve from your test strips. It adds up the light, tells you when to stop, and draws the print at any stage.

A cutout that lies flat leaves a crisp outline. A lifted one casts a shadow that drifts with the sun and softens with height, while light from the sky creeps in beneath it. A short rinse leaves a yellow stain, and drying deepens the blue.

## Build it, and run the demo

    stet build --lib c sunprint.stet -o dist/c
    cc -O2 -iquote dist/c hosts/c/demo.c dist/c/libsunprint.a -pthread -lm -o dist/demo
    dist/demo dist

That prints ferns on an A4 sheet, and writes five pictures, from `dist/1-coated.ppm` to `dist/5-if-barely-rinsed.ppm`. At 300 dpi (`dist/demo dist 11.811`) it takes about 5 seconds on four cores, and 280 MB.

## Call it

```c
#include <stdio.h>
#include <stdlib.h>
#include "sunprint.h"

// A result's kind is 0 if the call succeeded. If not, its `failed` says why.
#define MUST(call) ({ __auto_type result = (call); if (result.kind != 0) exit(1); result; })

int main(void) {
  const int64_t sun = sunprint_sun_second;  // The dose from a second of overhead sun.
  uint8_t coating[] = {0, 255, 255}, opaque[] = {255}, area[] = {0, 0, 1};
  sunprint_Paper paper = {.width = 3, .height = 1, .pixel_mm = 1, .coating = {coating, 3, 0}, .white = {250, 247, 238}};
  sunprint_Patch strip[] = {{.dose = 120 * sun, .depth = 0.5}, {.dose = 480 * sun, .depth = 1}};
  sunprint_Site site = {.latitude = 51.5, .day = 172, .start_time = 12 * 3600, .bearing = 0};
  sunprint_Print print = MUST(sunprint_Print_new(&paper, (sunprint_PatchSlice){strip, 2}, &site)).ok;

  sunprint_Shape seed = {.width = 1, .height = 1, .cell_mm = 1, .opacity = {opaque, 1, 0}};
  sunprint_Pose flat = {.x_mm = 1.5, .y_mm = 0.5, .angle = 0, .lift_mm = 0};
  MUST(sunprint_Print_add_cutout(&print, &seed, &flat));
  MUST(sunprint_Print_mark(&print, (sunprint_Bytes){area, 3}, 480 * sun));

  sunprint_IntOrNone stop = MUST(sunprint_Print_forecast_stop(&print, 3600)).ok;
  MUST(sunprint_Print_expose(&print, stop.is_some ? stop.value : 3600));
  MUST(sunprint_Print_wash(&print, 15 * 60));
  MUST(sunprint_Print_dry(&print, 24 * 3600));

  sunprint_Color image[3];  // Two white pixels and a deep blue one.
  MUST(sunprint_Print_draw(&print, (sunprint_MutableColorSlice){image, 3}));
  for (int i = 0; i < 3; i++) printf("%d %d %d\n", image[i].red, image[i].green, image[i].blue);
  sunprint_drop_Print(&print);
}
```

Each call's name begins with `sunprint_Print_`, and `dist/c/sunprint.h` documents every call and field.

| To | Call |
|-|-|
| Set the scene | `new`, `add_cloud`, `add_cutout`, `move_cutout`, `remove_cutout` |
| Let time pass, in this order | `expose`, `wash`, `dry` |
| Know when to stop | `mark` an area, and then ask `forecast_stop` beforehand or `suggested_stop` as you go |
| Look | `draw`, `preview` (with any other wash and drying), `doses`, `exposed_seconds`, `stage` |

Times are whole seconds, and lengths are millimeters. The work of `expose` and `forecast_stop` grows with the time that they cover. Bad input comes back as a problem, which `sunprint_describe` puts into words. Don't use a print on one thread while another changes it. Running out of memory ends the process, unless you make the call inside `sunprint_TRY`.

## Borders of flat cutouts

Each pixel gets the one cell of a flat cutout that's over its center, with no blending. A center that lies on a border between cells, or on the rim, counts as lying just to the right of that border on the paper, or just below it if the border runs from left to right. That's so however the cutout is turned.

A center counts as on a border if it's within 0.0000001 mm of it, which is about a millionth of a pixel at 300 dpi. (If pixels are over a meter wide, it's a ten-billionth of a pixel.) A border runs from left to right if its slope is at most one in 10^12.

So a flat stencil at the paper's pitch, turned by any number of right angles, prints each cell that's over the sheet on exactly one pixel, wherever it's put. And no light gets between flat opaque cutouts that touch: a center at the edge of an opaque cell is dark, whichever side it counts as on, if there are opaque cells on all four sides of it, about 0.0000002 mm away.

## What's proved

- No call lowers any pixel's dose, and only `expose` changes one.
- In every image from `draw` or `preview`, uncoated pixels are exactly the paper's white.
- A pixel's dose doesn't change while the library finds an opaque cell of a flat cutout over it. Placing cutouts, and finding which cell is over which pixel, are only tested.
- There's a stop suggestion exactly when the marked pixels' mean dose is at least the target. It's a second within the `expose` call that reached the target, and it stays until you mark again. In each of the sun's 30-second steps, the second that's chosen is the first that gives enough light.
- A refused call leaves the print as it was.
- No call overflows or reads out of range, as long as C passes true sizes and values that the library made.

## What's only tested

- The rule for borders, that a stencil at the paper's pitch prints each cell once, and that no light gets between flat opaque cutouts that touch. The tests include positions at the very limit of how near counts as on.
- The sun's position (against almanac heights), clouds, and the shadows of lifted cutouts against traced rays: one leaf's is within 4% of the light along a straight edge, and within 9% at a corner. Two lifted leaves, and a lifted and a flat one, are traced too.
- That dividing the time among calls differently gives the same doses and the same stop, and that a forecast comes true.
- The response curve and the colors, and that washing and drying never add stain or weaken the blue.
- The C interface, and that the pictures are the same on one core as on several.

The constants for air, water and pigment are plausible, but weren't measured from real prints. NOTES.md has the choices that the brief left open.

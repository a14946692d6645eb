# A Blueprint in the Sun

This library lets a C program make a virtual cyanotype, which is a blue print that's made by laying leaves on coated paper in the sun. Your program supplies the coating, the leaves, the clouds and the results of your test strips. The library adds up the light as the sun moves, tells you when to stop, washes and dries the print, and draws it at any stage.

A leaf, or any other thin object, is called a cutout. One that lies flat leaves a crisp outline. A lifted one casts a shadow that drifts with the sun and softens with height, while light from the sky creeps in beneath it. A curled one runs from crisp white where it lies flat to a soft glow at its tips. A short rinse leaves a yellow stain, drying deepens the blue, and tea turns it to sepia.

## Make a print

This program is hosts/c/example.c.

```c
// Prints three pixels: one is bare, one is under a seed, and one is in the open.
#include <stdio.h>
#include <stdlib.h>
#include "sunprint.h"

// A result's kind is 0 if the call succeeded. If not, its `failed` says why.
#define MUST(call) ({ __auto_type result = (call); if (result.kind != 0) exit(1); result; })

int main(void) {
  // Coat the paper, and put it out in London at noon in midsummer.
  const int64_t sun = sunprint_sun_second;  // The dose from a second of overhead sun.
  uint8_t coating[] = {0, 255, 255};
  sunprint_Paper paper = {.width = 3, .height = 1, .pixel_mm = 1, .coating = {coating, 3, 0}, .white = {250, 247, 238}};
  sunprint_Patch strip[] = {{.dose = 120 * sun, .depth = 0.5}, {.dose = 480 * sun, .depth = 1}};
  sunprint_Site site = {.latitude = 51.5, .day = 172, .start_time = 12 * 3600, .bearing = 0};
  sunprint_Print print = MUST(sunprint_Print_new(&paper, (sunprint_PatchSlice){strip, 2}, &site)).ok;

  // Lay an opaque seed on the middle pixel.
  uint8_t opaque[] = {255};
  sunprint_Shape seed = {.width = 1, .height = 1, .cell_mm = 1, .opacity = {opaque, 1, 0}};
  sunprint_Pose flat = {.x_mm = 1.5, .y_mm = 0.5, .angle = 0, .lift_mm = 0};
  MUST(sunprint_Print_add_cutout(&print, &seed, &flat));

  // Expose it until the last pixel has the dose of the strip's deepest blue.
  uint8_t area[] = {0, 0, 1};
  MUST(sunprint_Print_mark(&print, (sunprint_Bytes){area, 3}, 480 * sun));
  sunprint_IntOrNone stop = MUST(sunprint_Print_forecast_stop(&print, 3600)).ok;
  MUST(sunprint_Print_expose(&print, stop.is_some ? stop.value : 3600));

  // Wash it, dry it and look at it.
  MUST(sunprint_Print_wash(&print, 15 * 60));
  MUST(sunprint_Print_dry(&print, 24 * 3600));
  sunprint_Color image[3];
  MUST(sunprint_Print_draw(&print, (sunprint_MutableColorSlice){image, 3}));
  for (int i = 0; i < 3; i++) printf("%d %d %d\n", image[i].red, image[i].green, image[i].blue);
  sunprint_drop_Print(&print);
}
```

To build the library and run the program, give these commands in this folder.

```sh
stet build --lib c sunprint.stet -o dist/c
cc -O2 -iquote dist/c hosts/c/example.c dist/c/libsunprint.a -pthread -lm -o dist/example
dist/example
```

After the build's own messages, it prints each pixel's red, green and blue. The bare pixel and the covered one are paper white, and the open one is deep blue.

```text
250 247 238
250 247 238
12 45 100
```

For a real picture, run the demo next.

```sh
cc -O2 -iquote dist/c hosts/c/demo.c dist/c/libsunprint.a -pthread -lm -o dist/demo
dist/demo dist
```

It prints ferns on an A4 sheet, and writes six pictures, from `dist/1-coated.ppm` to `dist/6-toned.ppm`, which is the dry print in the strongest tea. The middle fern is flat along its stem, and rises to 20 mm at its tips.

## The calls

Each call's name begins with `sunprint_Print_`, and `dist/c/sunprint.h` documents every call and field.

| To | Call |
|-|-|
| Set the scene | `new`, `add_cloud`, `add_cutout`, `move_cutout`, `curl_cutout`, `remove_cutout` |
| Let time pass, in this order | `expose`, `wash`, `dry` |
| Tone it in tea, at any stage | `tone` |
| Know when to stop | `mark` an area, and then ask `forecast_stop` beforehand or `suggested_stop` as you go |
| Look | `draw`, `preview` (with any other wash and drying), `doses`, `exposed_seconds`, `stage` |

Times are whole seconds, and lengths are millimeters. A dose is the light that a pixel has received. A call that's given bad input is refused, and `sunprint_describe` puts its problem into words. Don't use a print on one thread while another changes it.

### Lift or curl a leaf

To lift a whole cutout, give its pose a `lift_mm` above 0. Lifted cutouts may touch or overlap, and then they shade together. Give them the same lift if their edges have to meet.

To curl a cutout, give it a height in millimeters for each corner of its cells, row by row from the shape's top left. You can add these lines to the example, before it's exposed. This leaf has 2 by 1 cells, and so 3 by 2 heights. Its left half lies flat, and its right half rises to 10 mm.

```c
uint8_t halves[] = {255, 255};
sunprint_Shape leaf = {.width = 2, .height = 1, .cell_mm = 20, .opacity = {halves, 2, 0}};
int64_t id = MUST(sunprint_Print_add_cutout(&print, &leaf, &flat)).ok;

double heights[] = {0, 0, 10,
                    0, 0, 10};
MUST(sunprint_Print_curl_cutout(&print, id, (sunprint_F64Slice){heights, 6}));
```

Within a cell, the height is blended linearly across and then down. The pose's lift is added to every height, and the curl stays with the cutout when you move it. A new curl replaces the old one from the next second, and a curl of all zeros is no curl. A cell lies flat when the lift and its four corners are all 0. Keep a curled leaf in one piece, along with its flat part, since light can get between separate pieces.

### Tone it in tea

The tea's strength goes from 0 to 1, and a new print's is 0. You can set it at any stage, and a new strength replaces the old one, so you can try several. You can add these lines to the example, just before it prints the pixels.

```c
MUST(sunprint_Print_tone(&print, 0.8));
MUST(sunprint_Print_preview(&print, 15 * 60, 24 * 3600, (sunprint_MutableColorSlice){image, 3}));
```

The tea shows in every image of a washed print, wet or dry, and in every preview that has a wash. Every coated pixel gets the same stain, whatever its dose and however thin its coat. Bare paper gets none, and stays exactly white.

## What's proved

A proof covers every case, where a test tries only some. These rules are proved for every sheet and every series of calls.

- **Light is never taken back.** No call lowers any pixel's dose, and only `expose` changes one.
- **Bare paper stays white.** In every image from `draw` or `preview`, uncoated pixels are exactly the paper's white, at any strength of tea.
- **Valid input is accepted.** `new`, `mark`, `tone` and `preview` refuse only bad input. That's an argument of the wrong size or out of range, an empty strip or mark, a strip whose doses don't rise, or a preview that dries without washing.
- **The scene is the one that you set.** Every valid cutout, move, curl and cloud is accepted, and is kept just as you gave it. A move keeps the curl, and a curl of all zeros leaves none. A curl with a wrong count or a bad height is refused. A shape that's over 10 km a side is refused. No other call changes it.
- **Each second counts once.** `expose` gives each pixel the sum of each second's light, as shaded by the cutouts that are out then. Where the sun is, how bright it is and how much a cutout shades are only tested, apart from the four rules for flat cells below.
- **The stop is neither early nor late.** There's a suggestion exactly when the marked pixels' mean dose is at least the target. It's the first second at which that was so, or the second of marking if it already was, and it stays until you mark again.
- **A forecast comes true if you change nothing.** `forecast_stop(n)` gives what `suggested_stop` will say after `expose(n)`, wherever the marked pixels are.
- **How you divide the time doesn't change the print.** Any series of waits in the sun, the water or the air leaves the same print, with the same stop, as one call for their total.
- **The curve goes through your patches.** A dose that's a patch's gives that patch's depth, and one beyond the last patch gives the last depth.
- **The tea changes only colors.** `tone` keeps the strength that you gave, in place of the old one, and no other call changes it. It changes no dose, stop or forecast.
- **The tea can be taken back.** At a strength of 0, or with no wash, you get exactly the untoned image, whatever strengths came before. That the colors are the right ones, toned or not, is only tested.
- **A preview comes true.** It's exactly what `draw` gives once you've washed and dried for those times, with the same exposure and strength.
- **A refused call changes nothing,** in the print or in your image.
- **No call overflows or reads out of range,** as long as C passes true sizes and prints that the library made.

The next four rules are for cells that lie flat. They're proved for sheets and shapes of up to 10 m a side, with pixels of up to 1 m. The first three suppose that the squares of an angle's sine and cosine add up to 1, which is only tested.

- **No light gets under an opaque cell that lies flat,** whatever the rest of its leaf does, and whatever else is out. This goes by the pixel's center and the [rule for borders](#borders-of-flat-cutouts), except that a center from 0.00000005 to 0.00000015 mm short of a border may count as on either side.
- **No light gets between flat, opaque cutouts that touch,** at whatever angles. A pixel is dark if they leave no gap within 0.0000006 mm of its center.
- **Open paper gets all the light.** A pixel is open if every cell within 0.0000003 mm of its center is clear. This is proved when no cutout is lifted or curled.
- **A stencil at the paper's pitch prints each cell once,** at any number of right angles and any position. Neighboring pixels get the light through neighboring cells, so that none is lost or doubled. This is proved when the stencil has no curl, and is the only cutout that's out. That a cell lands in the right place is proved only for opaque and clear cells, by the rules above.

**Washing and drying never add unfixed color or weaken the blue.** This is proved of the amounts of pigment, and not of the colors, which the tea changes. It supposes that the computer's `exp` never rises as a decay goes on, which is tested at every second until nothing remains. That washing does clear the yellow, and that drying does deepen the blue, are only tested.

laws.stet states the rules that span several calls. scene.stet and shade/geometry.stet define their terms.

## What's only tested

- **Flat cutouts beyond those limits are only tested.** That means sizes of up to 10 km, a stencil among other cutouts, and the share of light through a translucent cell that isn't a stencil's. The tests include positions at the very limit of how near counts as on a border.
- **The sun and the sky are only tested.** The sun's position is compared with almanac heights, and other tests check how much light comes from the sun, the sky and clouds.
- **The shadows of lifted cutouts are only tested,** and so is every limit in [How true the shadows are](#how-true-the-shadows-are). Single leaves and piles of them are tested against traced rays, shapes are tested whole and in pieces, and faint shadows are tested to add up.
- **The light under a curled leaf's raised cells and its translucent flat ones is only tested,** including that an opaque leaf passes at most 1% of the sun. Leaves, pleats, lace and daisies are tested against rays that are solved for cell by cell, and each shortcut is tested against tracing every ray.
- **The colors are only tested,** and so is the response curve between its patches. Tests also check that washing and drying never give an untoned image more stain or less blue, and that drying never lightens a pixel at any one strength of tea.
- **Which problem a refused call gives is only tested.**
- **The C interface and the times are only tested.** The tests check that every call returns whatever numbers it's given, that the pictures are the same on one core as on several, and that an A4 sheet with flat and lifted leaves has the same stop at 300 dpi as at 4 pixels a millimeter. They also check that thousands of cutouts stay quick, and that single seconds, full cloud and scattered marks cost no needless tracing.

The constants for air, water and pigment are plausible, but weren't measured from real prints. NOTES.md has the choices that the brief left open.

## Errors, prices and other details

You can skip the rest of this page until a call is refused, a shadow looks wrong or a print is slow.

### Refused calls, and running out of memory

- A shape's width and height, as its cells times their size, may each be up to 10,000,000 mm (10 km). A larger one is refused as `bad_length`.
- A curl is refused as `no_such_cutout`, then as `bad_curl_size` for a wrong number of heights, and then as `bad_height` for one that isn't a number from 0 to 1,000,000.
- A strength of tea that isn't a number from 0 to 1 is refused as `bad_strength`.

Running out of memory ends the process, unless you make the call inside `sunprint_TRY`. That's safe around a single call if its heap is `NULL`, as in `sunprint_TRY(NULL, sunprint_Print_expose(&print, 60))`. With a heap for just that call, later calls can abort. `dist/c/sunprint_rt.h` says what's lost when a call does run out.

### How true the shadows are

The right light under a lifted or curled cutout is that of straight rays, averaged over the pixel. A ray is dimmed each time that it passes through a cutout, from either side, and by nothing else. A point here is a percentage point of a pixel's share of the sun or of the sky.

**One lifted cutout** casts a sun shadow that's within 4% of all the light along a straight edge, and within 8% on a thin stalk, under any sun. It hides the right share of a high sun to within 9 points, and of the sky to within 6. That holds even at a corner, under a fine mesh, or if it's a speck or a hole about as large as its shadow's blur. On 10,000 such shapes, the sun's share was within 6.7.

**Several lifted cutouts** leave a pixel a share of the sky that's within 6 points of the rays', at any heights and angles. On random scenes it was within 1.5 under plain shapes, and within 4.5 under fine meshes, which leave a faint mottle. Cutouts whose lifts are equal cast the sun shadow of the one shape that they make together, as truly as one cutout does. On random scenes they were within 7 points of the rays. Where they hide the whole sun from a whole pixel, at most 1% of it gets through.

**A curled leaf** leaves a pixel a share of the sky that's within 6 points of the rays', however it's folded, and among any other cutouts too. On random scenes it was within 4.1, and under folds that all aim at one pixel it was within 4.7. One curled leaf's sun shadow is within 4% of all the light along a straight edge under any sun, and within 9 points of the sun's share under a high one. On random scenes those were 2.4% and 4.2 points. Where an opaque leaf hides the whole sun from a pixel, at most 1% gets through, however it bends.

A curled leaf's flat cells follow the rules for flat cutouts, and it prints no line where it leaves the paper. There, a pixel that's partly under a raised cell that stops light is shaded by rays through the leaf's flat cells too. A center under a flat opaque cell still gets nothing.

Four things are rougher than those limits.

- **Soft edges of sun shadows from different heights multiply** where they fall on one pixel, even if the lifts differ only slightly. A seam between two cards passed 25% of the sun, and a roof of small tiles was up to 37 points too bright. Two edges that fell together were up to 27 points too dark, and five were up to 57.
- **Fine patterns at different heights are averaged,** and aren't lined up. Two meshes that lined up in perspective were off by up to 23 points of the sky. They were within 6 if the lower one's bars were at least half as wide as its lift. In the sun, two meshes were off by up to 36 points.
- **A curled leaf's soft sun edges multiply with another cutout's.** A seam between two curled leaves, or between a curled leaf and one that's only lifted, passed up to 26% of the sun. Two edges that fell together were up to 27 points too dark. A separate flat cutout goes by the pixel's center, so it can leave a line with up to half the light beside a raised one.
- **Wrinkles and patterns that are finer than a pixel, or than their shadow's blur, are averaged,** which leaves a faint mottle. Under fine meshes, a pixel was off by up to 4.8 points of the sky and 15 of the sun. Under fine wrinkles and pleats, it was off by up to 3.7 and 3.3.

### Borders of flat cutouts

Each pixel gets the one cell of a flat cutout that's over its center, with no blending. A center that lies on a border between cells, or on the rim, counts as lying just to the right of that border on the paper, or just below it if the border runs from left to right. That's so however the cutout is turned.

A center counts as on a border if it's within 0.0000001 mm of it, which is about a millionth of a pixel at 300 dpi. (If pixels are over a meter wide, it's a ten-billionth of a pixel.) A border runs from left to right if its slope is at most one in 10^12.

So a flat stencil at the paper's pitch, turned by any number of right angles, prints each cell that's over the sheet on exactly one pixel, wherever it's put. And no light gets between flat opaque cutouts that touch: a center at the edge of an opaque cell is dark, whichever side it counts as on, if there are opaque cells on all four sides of it, about 0.0000002 mm away.

On a sheet that's over 100 m wide, printing each of a stencil's cells once comes before the rule for borders. Cells that differ from the paper's pitch by less than one part in 10^12 count as at that pitch, so a kilometer from the first pixel, a center can be up to 0.000001 mm on the wrong side of a border.

### The tea's colors

The tea changes how much of each color the blue absorbs, and adds a stain of its own.

| Absorbance | Red | Green | Blue |
|-|-|-|-|
| A unit of fixed blue, with no tea | 3.0 | 1.7 | 0.87 |
| A unit of fixed blue, at full strength | 1.9 | 2.3 | 2.6 |
| The tea's stain, at full strength | 0.05 | 0.12 | 0.28 |

In between, both the blue and the stain go linearly with the strength. Unfixed yellow isn't changed.

### How long it takes

On four cores the demo takes 12 to 16 seconds, and it's allowed 20. At 300 dpi (`dist/demo dist 11.811`) it takes about 70 seconds and 460 MB, and it's allowed 5 minutes. `slow/demo.sh` checks both. With its curled fern laid flat (`dist/demo dist 11.811 no-curl`), 300 dpi is quick enough that the usual tests run it.

The work of `expose` and `forecast_stop` grows with the time that they cover. Three things cost more than you might expect.

- **The night takes time to expose,** though it adds no light.
- **A forecast for a mark in lasting shade under a lifted card looks through all the time that it's given,** so `max_seconds` can take hours. Under a flat opaque card, it answers at once.
- **Moving even a small flat cutout retraces the sky under every raised one,** which is any that's lifted or curled. So does any other change to a cutout. Each forecast traces the sky around the mark too.

Three others are cheap. These times are for A4 on four cores, and `slow/a4_deadlines.sh` checks such jobs.

- **You can expose a second at a time.** The sun moves every 30 seconds, and its shadows are traced once for each step, unless a cutout changes. At 300 dpi, 600 single seconds take 15 to 30 seconds, whether two ferns are flat or lifted.
- **Full cloud needs no sun shadows.** Once the sky is traced, an overcast hour under the demo's curled fern takes under a second at 4 pixels a millimeter.
- **A forecast traces only the shadows around the marked pixels,** however far apart they are. For two open corners at 300 dpi, it takes under a tenth of a second. A part that's under a leaf costs its share of that leaf.

Under a lifted cutout, the sky takes longest for low leaves on fine pixels. At 300 dpi, the demo's fern takes about 1 second of one core at a lift of 30 mm, 5 at 1 mm, and 15 at 0.3 mm.

The sun takes longest where a cutout's cells differ within its shadow's blur, and when it's low. At 300 dpi and a lift of 30 mm, a step takes 0.4 seconds of one core under that fern, and 3 under a grainy A4 negative. Rays are traced wherever edges at one height meet. For two crossed ferns at 30 mm that's 2 seconds of one core a step, and for two fine meshes of 100 mm it's 13.

A curled leaf takes far longer than one that's only lifted, and longest where it's close to the paper. Steep wrinkles take longer still, since rays are traced through each fold. These are seconds of one core, at 4 pixels a millimeter.

| Under | The sky, whenever a cutout has changed | Each step of a high sun |
|-|-|-|
| The demo's fern | 16, or 80 at 300 dpi | 0.3 |
| That fern, rippled by 0.6 mm | 70 | 0.5 |
| That fern, crumpled | 120 | 4 |

The sky under a whole A4 sheet of pleated tissue takes 8 seconds if it's lifted 50 mm, and 120 at 5 mm. Cells that are finer than the pixels take four times the rays, and the hub of a daisy takes up to twenty times. A low sun is slow too. Under the demo's fern in midsummer, a step takes 1.2 seconds at 17:00, 5 at 18:00 and 40 at 19:00, when the sun is 9 degrees up.

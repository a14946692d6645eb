# Notes

## Open questions about the spec
None.

## Rules that must always hold
A spot is the center of a pixel.

1. Light that a spot has received is never taken back.
2. Paper that I didn't coat is exactly paper white, at every stage and at any strength of tea.
3. A spot gets no light while an opaque cell lies flat on it, whatever the rest of its leaf does. No light gets between flat opaque cutouts that touch.
4. I'm told to stop at the first second when my marked area has its target dose, no sooner and no later. A forecast of that comes true if I change nothing, wherever the parts of my mark lie.
5. The print is exactly the same however my program divides the time among its calls, and whatever I move, curl or cloud over between them.
6. Washing and drying never add unfixed color, and never weaken the blue that the light fixed, however long they go on.
7. A call that's refused changes nothing, and bad input never crashes my program.
8. Under any shape that's accepted, a spot on a border or a rim counts as lying just to the right of it, or just below it if it runs from left to right. A flat stencil at the paper's pitch, turned by any number of right angles, prints each cell that's over the sheet on exactly one pixel, wherever I put it. If those two clash, on a sheet that's over 100 m wide, printing each cell once wins.
9. A cutout that's wholly hidden behind an opaque one takes no more light, and cutting a lifted shape into pieces lets no more in, within the limits that README.md gives.
10. A curled leaf is one unbroken sheet. Where an opaque one hides the whole sun from a pixel, at most 1% gets through, however it bends.
11. Under one lifted or curled cutout, a pixel's share of the sky is within 6 points of the rays', however it's folded.
12. The tea changes no dose, stop or forecast. A strength of 0 gives exactly the untoned images, whatever strengths came before, and so does any strength in an image with no wash.
13. A preview is exactly the image that I later get from the same exposure, wash, drying and strength.

## Other rules
- A shape that's over 10 km a side is refused as such only if nothing else is wrong with it or its pose.
- Light is counted on bare paper too, so bare pixels can be part of a mark.
- Clouds come and go on any second. Full cloud leaves a quarter of the light, all of it from the sky. There's no twilight.
- Cutouts hide the whole sun from a pixel only when they hide it from every point of that pixel.
- Two lifts are equal only if they're the very same number. A cutout with any height above 0 in its curl counts as curled, even if all its heights are equal.
- The lift and a height may each be up to 1 km, and so 2 km together.
- A leaf just ends where its raised cells are clear, so a flat cell beside them keeps its crisp outline.
- Skylight from within 3 degrees of the horizon, which is 0.25% of it, is counted as coming from higher up.
- A pixel's shares of the sun and of the sky are rounded to the nearest thousandth, once, after all the shadows have been multiplied.
- The blue is in proportion to the coating's thickness. The paper's white is the caller's, and the hues of the blue and of the unfixed yellow are the library's.
- The tea shows in full from the first second of washing. It changes the hue of the fixed blue and not its amount, and its stain isn't unfixed color, so it never rinses out.
- Ten minutes of washing clears an untoned full coat to within one level of white. A thin coat clears sooner. Drying is all but done in half a day.
- Washing or drying for 0 seconds doesn't begin that stage.
- Cutouts, their curls, clouds and the mark can still be changed after washing. Exposing and forecasting are refused.

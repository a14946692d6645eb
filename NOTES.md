# Notes

## Open questions about the spec
None.

## Rules that must always hold
1. Light that a spot has received is never taken back.
2. Paper that I didn't coat is exactly paper white, at every stage and at any strength of tea.
3. A spot gets no light while an opaque cutout lies flat on it. A spot on a border or a rim counts as lying just to the right of it, or just below it if it runs from left to right.
4. I'm told to stop at the first second when my marked area has its target dose, no sooner and no later.
5. The print is exactly the same however my program divides the time among its calls, and whatever I move, curl or cloud over between them.
6. Washing and drying never add unfixed color, and never weaken the blue that the light fixed.
7. A call that's refused changes nothing, and bad input never crashes my program.
8. A flat stencil at the paper's pitch, turned by any number of right angles, prints each cell that's over the sheet on exactly one pixel, wherever I put it.
9. No light gets between flat opaque cutouts that touch.
10. A cutout that's wholly hidden behind an opaque one takes no more light, and cutting a lifted shape into pieces lets no more in, within the limits that README.md gives.
11. A shape that's accepted obeys the rule for borders. For a stencil on a sheet that's over 100 m wide, rule 8 wins.
12. A curled leaf is one unbroken sheet. Where an opaque one hides the whole sun from a pixel, at most 1% gets through, however it bends.
13. A spot under an opaque cell that lies flat gets no light, whatever the rest of the leaf does.
14. All of these rules hold with curls too, and a forecast comes true if I change nothing, wherever the parts of my mark lie.
15. A strength of 0 gives exactly the untoned images, whatever strengths came before. So does any strength in an image with no wash.
16. The tea changes no dose, stop or forecast.
17. A preview is exactly the image that I later get from the same exposure, wash, drying and strength.
18. Under one lifted or curled cutout, a pixel's share of the sky is within 6 points of the rays', however it's folded.

## Other rules
- A spot is the center of a pixel. A flat cutout's edge is as smooth as the shape that was painted, since nothing is blended across it.
- A shape that's over 10 km a side is refused as such only if nothing else is wrong with it or its pose.
- A marked area has reached its dose when the mean of its pixels has.
- Light is counted on bare paper too, so bare pixels can be part of a mark.
- The sun moves every 30 seconds, and clouds come and go on any second. Full cloud leaves a quarter of the light, all of it from the sky. There's no twilight.
- A lifted cutout's shadow is averaged over the whole pixel. So cutouts hide the whole sun from a pixel when they hide it from every point of that pixel.
- Two lifts are equal only if they're the very same number. A cutout with any height above 0 in its curl counts as curled, even if all its heights are equal.
- A cell with a corner above 0 is raised, however slightly. The lift and a height may each be up to 1 km, and so 2 km together.
- A leaf just ends where its raised cells are clear, so a flat cell beside them keeps its crisp outline. Only a pixel that's partly under a raised cell that stops some light is on the line where the leaf leaves the paper.
- On the line where a leaf leaves the paper, its own flat cells are averaged over the pixel too, unless the center is under an opaque one. Other cutouts' flat cells still go by the center.
- A flat cutout that touches another cutout's raised part still goes by the pixel's center, so some light can get between them.
- Skylight from within 3 degrees of the horizon, which is 0.25% of it, is counted as coming from higher up.
- A pixel's shares of the sun and of the sky are rounded to the nearest thousandth, once, after all the shadows have been multiplied.
- The blue is in proportion to the coating's thickness. The paper's white is the caller's, and the hues of the blue and of the unfixed yellow are the library's.
- The tea stains every coat from 1 to 255 alike, and bare paper not at all, so a toned print has a white border with a crisp edge.
- The tea shows in full from the first second of washing. It changes the hue of the fixed blue and not its amount, and its stain isn't unfixed color, so it never rinses out.
- Ten minutes of washing clears an untoned full coat to within one level of white. A thin coat clears sooner. Drying is all but done in half a day.
- Rinsing never fades fixed blue, however long it goes on.
- Washing or drying for 0 seconds doesn't begin that stage.
- Cutouts, their curls, clouds and the mark can still be changed after washing. Exposing and forecasting are refused.

# Notes

## Open questions about the spec
- **When has an area "reached" its dose?** We take the mean dose of its pixels, so that one marked pixel under a leaf doesn't put the suggestion off for good. It could also mean the least exposed pixel.
- **Can a long rinse fade the print?** Real ones do. The spec says that washing takes the unfixed color and deepens the rest, so here fixed blue never fades.

## Rules that must always hold
1. Light that a spot has received is never taken back.
2. Paper that I didn't coat is exactly paper white, at every stage.
3. A spot gets no light while an opaque cutout lies flat on it.
4. I'm told to stop at the first second when my marked area has its target dose, no sooner and no later.
5. The print is the same however my program divides the time among its calls.
6. Washing and drying never add unfixed color, and never weaken the blue that the light fixed.
7. A call that's refused changes nothing, and bad input never crashes my program.

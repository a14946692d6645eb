# Reviews

## 2027-01-09, at 5ca3fd3

Three bugs: two cost minutes where seconds would do, and one is a small error in the light. I found no crash, and no wrong stop, forecast or color.

Everything was called from C, and times are on four cores. Unless it says otherwise, the site is latitude 51.5, day 172, noon, bearing 0, under a clear sky. "A4" is 2480 by 3508 pixels at 11.811 a millimeter.

### What I tried
- About 56,000 random scenes of level and curled cutouts, against a ray tracer of my own. They had ramps, domes, folds, steps and meshes, heights from 10^-18 mm to 100 m, and high and low suns. Apart from shapes about a pixel wide (bug 3), I saw nothing that breaks README.md's limits.
- 3,000 random prints with every coat from 0 to 255, against the tea ticket's formula. Every level matched, and every preview was the later image, also after a replaced and a refused strength.
- Six prints on six threads, six forecasts of one print at once, a coating that's freed after `new`, and a full-sheet negative with one corner curled. All were right.
- README.md's first example, and the demo, which took 11 s.
- Changing one argument at a time, and comparing doses and times.

### Bugs

**1. Exposing a second at a time under lifted cutouts takes 25 times as long as one call.**
- Input: A4, with two of the demo's ferns centered at (105, 150), at angles of 20 and -20, both lifted 30 mm and not curled. Call `expose(1)` 600 times, as a program that shows a clock or polls `suggested_stop` would.
- Right: well under a minute. README.md says that the work of `expose` "grows with the time that they cover", and prices these two ferns by the sun's step. There are 20 steps here however the time is divided.
- Seen: **207 s, against 8.3 s** for one `expose(600)`, with the same doses. Adding a clear, curled 1 mm cell 5 m off the sheet brings the 600 calls down to 36 s, again with the same doses. One fern alone takes 58 s against 2.5. At 4 pixels a millimeter, the two take 19 s against 0.7.

**2. Two plain films take ten times as long if their lifts are equal.**
- Input: A4 at 16:00. Two films each have 4960 by 7016 cells at the paper's pitch, all of opacity 60. Both are centered at (-285, 150) and lifted 300 mm, so that they shade the whole sheet. Call `expose(900)`.
- Right: about as long as with slightly different lifts. README.md warns of extra time only "wherever edges at one height meet", and no edge's sun shadow falls on this sheet. It also advises giving cutouts the same lift.
- Seen: **115 s, against 11 s** with one film at 300.001 mm. The middle pixel's dose is the same. The gap grows with the lift: at noon it's six times at 300 mm, and slight at 30 mm.

**3. A lifted speck that's turned hides too much of the sun.** This one is small.
- Input: one pixel of 1 mm, at latitude 0, day 80, start time 43185. One opaque cell of 1 mm is centered over it, at an angle of 45 and a lift of 0.01 mm. Call `expose(30)`.
- Right: 17.2% of open paper's dose, since the pixel's four corners are uncovered. README.md promises a leaf's share of a high sun to within 9%, "even at a corner".
- Seen: 5.2%, which is just the skylight, so the sun's share is 17 points too low. The same cell at a lift of 0, with a curl of 0.01 at each corner, gets 16.7%.

### For the owner to decide
README.md or NOTES.md names each of these, so they aren't bugs, but each could hurt.
- **Should a forecast with no limit come back quickly when the mark is in lasting shade?** On A4 at 4 pixels a millimeter, I marked 10 mm under the middle of an opaque 100 mm card. With the card flat, a forecast over 74 years says "no stop" at once. Lifted 1 mm, 30 days take 25 s, so `forecast_stop(max_seconds)` would take some 11 hours.
- **Should shifting a flat cutout cost a whole new tracing of the sky?** On that sheet with the demo's curled fern, 20 exposures of 30 s take 4 s. Nudging a flat 5 mm seed in a far corner before each makes it 64 s.
- **Should lifts that differ only by rounding count as equal?** At 300 dpi, two opaque cards that touch let through 0.2% of the light at lifts of 3.3 and 3.3. At 3.3 and `1.1 + 2.2`, they print a line with 10%. With level curls of 3.3 instead, the line has 9%.
- **Should the tea stain bare paper?** This is NOTES.md's open question. At full strength, an unexposed coat of 1 is 238, 219, 180, and the bare pixel beside it is 250, 247, 238.
- **Should the tea show in full after one second of washing?** At full strength, an exposed pixel goes from 45, 92, 99 to 78, 59, 29 in that second.

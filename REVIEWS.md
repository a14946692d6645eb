# Reviews

## 2027-01-09, at 5ca3fd3

Three bugs: two cost minutes where seconds would do, and one is a small error in the light. I found no crash, and no wrong stop, forecast or color.

Everything was called from C, and times are on four cores. Unless it says otherwise, the site is latitude 51.5, day 172, noon, bearing 0, under a clear sky. "A4" is 2480 by 3508 pixels at 11.811 a millimeter.

### What I tried
- About 56,000 random scenes of level and curled cutouts, against a ray tracer of my own. They had ramps, domes, folds, steps and meshes, heights from 10^-18 mm to 100 m, and high and low suns. Apart from shapes about a pixel wide (bug 3), I saw nothing that breaks README.md's limits.
- 3,000 random prints with every coat from 0 to 255, against the tea ticket's formula. Every level matched, and every preview was the later image, also after a replaced and a refused strength.
- Six prints on six threads, six forecasts of one print at once, a coating that's freed after `new`, and a full-sheet negative with one corner curled. All were right.
- README.md's first example, and the demo, which took 11 s.
- Changing one argument at a time, and comparing doses and times.

### Bugs

**1. Exposing a second at a time under lifted cutouts takes 25 times as long as one call.**
- Input: A4, with two of the demo's ferns centered at (105, 150), at angles of 20 and -20, both lifted 30 mm and not curled. Call `expose(1)` 600 times, as a program that shows a clock or polls `suggested_stop` would.
- Right: well under a minute. README.md says that the work of `expose` "grows with the time that they cover", and prices these two ferns by the sun's step. There are 20 steps here however the time is divided.
- Seen: **207 s, against 8.3 s** for one `expose(600)`, with the same doses. Adding a clear, curled 1 mm cell 5 m off the sheet brings the 600 calls down to 36 s, again with the same doses. One fern alone takes 58 s against 2.5. At 4 pixels a millimeter, the two take 19 s against 0.7.

**2. Two plain films take ten times as long if their lifts are equal.**
- Input: A4 at 16:00. Two films each have 4960 by 7016 cells at the paper's pitch, all of opacity 60. Both are centered at (-285, 150) and lifted 300 mm, so that they shade the whole sheet. Call `expose(900)`.
- Right: about as long as with slightly different lifts. README.md warns of extra time only "wherever edges at one height meet", and no edge's sun shadow falls on this sheet. It also advises giving cutouts the same lift.
- Seen: **115 s, against 11 s** with one film at 300.001 mm. The middle pixel's dose is the same. The gap grows with the lift: at noon it's six times at 300 mm, and slight at 30 mm.

**3. A lifted speck that's turned hides too much of the sun.** This one is small.
- Input: one pixel of 1 mm, at latitude 0, day 80, start time 43185. One opaque cell of 1 mm is centered over it, at an angle of 45 and a lift of 0.01 mm. Call `expose(30)`.
- Right: 17.2% of open paper's dose, since the pixel's four corners are uncovered. README.md promises a leaf's share of a high sun to within 9%, "even at a corner".
- Seen: 5.2%, which is just the skylight, so the sun's share is 17 points too low. The same cell at a lift of 0, with a curl of 0.01 at each corner, gets 16.7%.

### For the owner to decide
README.md or NOTES.md names each of these, so they aren't bugs, but each could hurt.
- **Should a forecast with no limit come back quickly when the mark is in lasting shade?** On A4 at 4 pixels a millimeter, I marked 10 mm under the middle of an opaque 100 mm card. With the card flat, a forecast over 74 years says "no stop" at once. Lifted 1 mm, 30 days take 25 s, so `forecast_stop(max_seconds)` would take some 11 hours.
- **Should shifting a flat cutout cost a whole new tracing of the sky?** On that sheet with the demo's curled fern, 20 exposures of 30 s take 4 s. Nudging a flat 5 mm seed in a far corner before each makes it 64 s.
- **Should lifts that differ only by rounding count as equal?** At 300 dpi, two opaque cards that touch let through 0.2% of the light at lifts of 3.3 and 3.3. At 3.3 and `1.1 + 2.2`, they print a line with 10%. With level curls of 3.3 instead, the line has 9%.
- **Should the tea stain bare paper?** This is NOTES.md's open question. At full strength, an unexposed coat of 1 is 238, 219, 180, and the bare pixel beside it is 250, 247, 238.
- **Should the tea show in full after one second of washing?** At full strength, an exposed pixel goes from 45, 92, 99 to 78, 59, 29 in that second.

## 2027-01-09, second review, at 4572282

Five more bugs: one large error in the skylight, two that cost minutes where seconds would do, and two small errors in the light. The code is the same as at the first review, so its three bugs still stand.

That review checked the light on random scenes, so this one used regular patterns, long exposures and bad weather. Everything was called from C, and times are on four cores. Unless it says otherwise, pixels are 0.25 mm, and the site is latitude 51.5, day 172, noon, bearing 0. A share of the sky is a pixel's dose over open paper's, under a cloud of cover 1. "The curled fern" is the demo's, centered at (105, 150) on A4, at an angle of 4.

### What I tried
- Pleats, lace, crumpled tissue, spokes, and square seeds and holes, against a ray tracer of my own. The sun through pleats was within README.md's limits, from noon to evening.
- 300 exposures of up to 12 hours, with overlapping clouds and shifted cutouts, in both hemispheres, at the poles, over the new year and at any bearing. Every dose differed from my tracer's by at most 1.6% of open paper's.
- Times for overcast, sunset and night, for scattered marks, for 400 curled petals (13 s), and for a cockled full-sheet negative (13 s).
- A `fork` after exposing, a host that traps floating-point faults and rounds upward, 200 prints made and dropped, and a failed `malloc` at each large block of an `expose` inside `sunprint_TRY(NULL, …)`. The doses were the same, and memory didn't grow.

### Bugs

**1. A lifted, pleated sheet lets through as much skylight as if it had no pleats.**
- Input: a sheet of 80 by 80 pixels. Tissue of 300 by 300 cells of 1 mm, all of opacity 60, is centered at (10, 10) and lifted 50 mm. Its curl is 0 in the even columns of corners, and 3 mm in the odd ones. Expose for 30 s under full cloud.
- Right: 63% of the sky at pixel (40, 40), since slanting rays cross several folds. README.md says that a ray is dimmed each time that it passes through, and that a pixel's share is within 6 points, or 3.1 under fine pleats. The library itself gives 63% if the same surface is added as 300 strips, one for each slope.
- Seen: **78.5%**, which is just what level tissue gets. Every pixel of the sheet has that to within 0.1, so it's no mottle.
- Cells of 0.5 mm with pleats of 2 mm, lifted 30 mm, get **77% for a right 53%**. The first input as opaque lace (every fourth row and column 255, and the rest 0) gets **60.5% for 42%**. The first input is 10 points off at a lift of 20 mm, and only 1 at 3 mm.

**2. An overcast hour under a curled leaf takes three minutes, though no shadow moves.**
- Input: the curled fern on day 355 at 11:00, with a bearing of 90, and one cloud of cover 1 throughout. Call `expose(30)`, and then `expose(3570)`. The hour gives open paper only 156 seconds of full sun, so it's a short exposure for that weather.
- Right: a few seconds for the second call. NOTES.md says that under full cloud all the light is from the sky, and the first call has traced that.
- Seen: 5 s, and then **190 s**. Every pixel's dose was exactly its share from the first call times open paper's dose.

**3. A forecast for two open corners takes two minutes, and for either alone a hundredth of a second.**
- Input: the curled fern at 300 dpi, at 17:00 under a clear sky. Mark a 5 mm square in the top left corner and another in the bottom left, with a target of 480 seconds of full sun. Call `forecast_stop(3600)`.
- Right: about as long as the two squares take separately. They're only 7,000 of the sheet's 8.7 million pixels, and both are in the open.
- Seen: **126 s, against 0.01 s** for each square alone. All three forecasts are 1344 s. At 4 pixels a millimeter it takes 16 s.

**4. A lifted square that's nearly the size of the sun's disc hides too much of it.** This one is small.
- Input: 41 by 41 pixels, at latitude 0, day 80, start time 43185. One opaque cell of 4 mm is centered at (5.125, 5.125), and lifted 500 mm. Call `expose(30)`.
- Right: 12.4% of the sun at pixel (20, 17), which is the middle of the shadow. The disc is 4.65 mm wide at that height, so it shows past all four sides. README.md promises a share within 9 points.
- Seen: 1.7%. A square hole of 4 mm in a card is as far off the other way, at 98% for 88%. Unlike the first review's speck, this shape is 16 pixels wide.

**5. The sky under the hub of a curled daisy is just outside its limit.** This one is smaller still.
- Input: 80 by 80 pixels, under full cloud. A disc of radius 50 mm, in cells of 0.25 mm, is centered at (10, 10) and lifted 15 mm. It has 48 opaque wedges, each 3 degrees wide, with one centered on the x axis. Its curl is 5 mm times (r / 50 mm)².
- Right: 65.6% of the sky at pixel (40, 40), to within 6 points.
- Seen: 58.9%.

### For the owner to decide
- **Should README.md say what `sunprint_TRY` costs?** It offers that as the way to survive running out of memory, and gives no conditions. They're in Stet's manual for C. I made a print as the README does, and put one `expose` inside `sunprint_TRY(&heap, …)`. It returned, and the plain calls after it aborted with "double free or corruption", with no shortage of memory. With every call on one heap, a shape that was too large for the heap's limit lost the whole print. With `NULL` for the heap, the print survived.
- **Should the night cost anything?** On A4 at 300 dpi with one flat fern, 14 hours from 17:00 on day 355 took 79 s, and added no light. README.md does say that the work grows with the time.
- **Is README.md's price for an evening sun enough warning?** It gives the curled fern 3.5 seconds a step, and "5 or more" at sunset. At 19:00, with the sun still 9 degrees up, a step took 8.7 s on four cores, which is a hundred times noon's 0.08. At that rate, half an hour takes 9 minutes.

// Checks the stop, the forecast and the division of time on sheets of many shapes, anywhere on
// earth, at any hour, and over waits of hours or days. It uses only what a caller can see.

import ../light/sky { Cloud }
import ../light/sun { Site }
import ../shade/cutout { Shape }
import ../sunprint { Print }
import ../units { sun_second }
import ./sheet { Leaf, Sheet, at, card, fine_mm, image, patch }

const hour = 3600

type Side = Int where 1 <= it <= 7
type Latitude = Int where -90 <= it <= 90
type Day = Int where 1 <= it <= 366
type Degrees = Int where -360 <= it <= 360
type Wait = Int where 0 <= it <= 3 * hour

// Drawn numbers lean toward 0, so this counts from noon, and most sessions see some sun.
type FromNoon = Int where -12 * hour <= it < 12 * hour

table Pitch | mm: F64 {
  whole     | 1.0
  dpi_300   | fine_mm
  coarse    | 12.5
}

table Lift | pixels: F64 {
  flat     | 0.0
  low      | 0.4
  middle   | 3.0
  high     | 40.0
}

type DrawnSheet { width: Side, height: Side, pitch: Pitch }
type Place { latitude: Latitude, day: Day, time: FromNoon, bearing: Degrees }

// Two by two cells, each as wide as a pixel and a half.
type DrawnLeaf { opacity: [u8; 4], x: Side, y: Side, angle: Degrees, lift: Lift }
type DrawnCloud { delay: Wait, length: Wait, cover: u8 }

// What's added to the scene, and how long it's then left.
type Spell { leaves: Few<DrawnLeaf>, clouds: Few<DrawnCloud>, wait: Wait }
type Few<T> = List<T> where it.size <= 3

fn DrawnSheet.pixels(self) -> Size { @width * @height }

fn DrawnSheet.put_out(self, place: Place) -> Print {
  Sheet {
    width: @width,
    height: @height,
    pixel_mm: @pitch.mm,
    coating: List.filled_by(@pixels(), i => u8.wrap(255 + 37 * i)),
    strip: [patch(60, 0.3), patch(9000, 1.0)],
    site: Site {
      latitude: F64(place.latitude),
      day: place.day,
      start_time: 12 * hour + place.time,
      bearing: F64(place.bearing),
    },
  }.under([])
}

fn DrawnSheet.arrange(self, edit print: Print, spell: Spell) {
  mm = @pitch.mm
  for leaf in spell.leaves {
    shape = Shape { width: 2, height: 2, cell_mm: 1.5 * mm, opacity: leaf.opacity.map(o => ~o) }
    pose = at(F64(leaf.x) * mm, F64(leaf.y) * mm, F64(leaf.angle), leaf.lift.pixels * mm)
    _ = print.add_cutout(shape, pose)
  }

  for cloud in spell.clouds {
    start = print.exposed_seconds() + cloud.delay
    print.add_cloud(Cloud { start, end: start + cloud.length, cover: F64(cloud.cover) / 255.0 })
  }
}

// Marks up to a few pixels, in any rows.
fn DrawnSheet.area(self, first: u8, others: [u8]) -> List<u8> {
  var area = List.filled(@pixels(), u8(0))
  area[Int(first) % area.size] = 1
  for other in others { area[Int(other) % area.size] = 255 }
  area
}

fn mean_dose(print: Print, area: [u8]) -> Int {
  var total = 0
  for i, dose in print.doses() {
    if area[i] != 0 { total += dose }
  }

  total / area.count(flag => flag != 0)
}

fn after(print: Print, seconds: Int) -> Print {
  var later = copy print
  later.expose(seconds)
  later
}

// Cuts a wait into pieces, each of which is some 255ths of what's left.
fn pieces(wait: Int, cuts: [u8]) -> List<Int> {
  var left = wait, lengths = List<Int>()
  for cut in cuts {
    length = left * cut / 255
    lengths.push(length)
    left -= length
  }

  lengths + [left]
}

// Marks the area, and checks the forecast and the stop against the doses on each side of it.
fn check_stop(unmarked: Print, area: [u8], target: Int, wait: Int) {
  var print = copy unmarked
  print.mark(area, target)
  (start, forecast) = (print.exposed_seconds(), print.forecast_stop(wait))
  print.expose(wait)
  expect print.suggested_stop() == forecast
  expect (forecast is not none) == (mean_dose(print, area) >= target)

  stop = forecast else return
  expect start <= stop <= start + wait
  expect mean_dose(after(unmarked, stop - start), area) >= target
  expect stop == start or mean_dose(after(unmarked, stop - start - 1), area) < target
}

test "the stop and its forecast are the first second of the target, hours ahead" (
  sheet: DrawnSheet,
  place: Place,
  earlier: Spell,
  spell: Spell,
  first: u8,
  others: Few<u8>,
  part: u8,
  extra: Bool,
) {
  set_time_limit(120s)

  var print = sheet.put_out(place)
  sheet.arrange(edit print, earlier)
  print.expose(earlier.wait)
  sheet.arrange(edit print, spell)

  // The target is just what the area has at some second of the wait, or the least bit more.
  area = sheet.area(first, others)
  dose = mean_dose(after(print, spell.wait - spell.wait * part / 255), area)
  check_stop(print, area, if extra { dose + 1 } else { dose }, spell.wait)
}

test "the print is the same however hours of sun, water and air are divided" (
  sheet: DrawnSheet,
  place: Place,
  spells: Few<Spell>,
  cuts: List<u8>,
  spot: u8,
  target: u16,
  rinse: u8,
  airing: Wait,
) {
  set_time_limit(120s)

  var whole = sheet.put_out(place)
  whole.mark(sheet.area(spot, []), Int(target) * sun_second / 16)
  var divided = copy whole
  for spell in spells {
    sheet.arrange(edit whole, spell)
    sheet.arrange(edit divided, spell)
    whole.expose(spell.wait)
    for seconds in pieces(spell.wait, cuts) { divided.expose(seconds) }
    expect divided.doses() == whole.doses() and divided.suggested_stop() == whole.suggested_stop()
  }

  whole.wash(Int(rinse) + 1)
  for seconds in pieces(Int(rinse) + 1, cuts) { divided.wash(seconds) }
  expect image(divided) == image(whole)

  whole.dry(airing)
  for seconds in pieces(airing, cuts) { divided.dry(seconds) }
  expect image(divided) == image(whole) and divided.stage() == whole.stage()
}

test "a stop that's days away is found, through nights, clouds and a passing shadow" {
  set_time_limit(120s)

  // These are a temperate evening, the midnight sun, and the last days of a polar night.
  place = each(
    Place { latitude: 52, day: 366, time: 3 * hour + 7, bearing: 70 },
    Place { latitude: -80, day: 355, time: 11 * hour + 59, bearing: -200 },
    Place { latitude: 70, day: 21, time: -12 * hour, bearing: 0 },
  )

  sheet = DrawnSheet { width: 2, height: 5, pitch: :whole }
  leaf = DrawnLeaf { opacity: [0, 0, 90, 0], x: 1, y: 4, angle: 30, lift: :low }
  cloud = DrawnCloud { delay: 3 * hour, length: 3 * hour, cover: 200 }
  var print = sheet.put_out(place)
  sheet.arrange(edit print, Spell { leaves: [leaf], clouds: [cloud], wait: 0 })

  area = sheet.area(5, [8])
  target = mean_dose(after(print, 70 * hour), area) + 1
  check_stop(print, area, target, 96 * hour)
  print.mark(area, target)
  expect print.forecast_stop(96 * hour) is some(stop) and stop > 70 * hour
}

type Across = Int where 0 <= it < 110
type Parts = List<(Across, Across)> where 1 <= it.size <= 5

test "a forecast comes true wherever the parts of the mark lie, on a sheet of many tiles" (
  parts: Parts,
  hours: Side,
  clouds: Few<u8>,
  seconds: u8,
  extra: Bool,
) {
  set_time_limit(120s)

  // The card's shadows are over the whole sheet, and the leaf's are on one corner.
  side = 110
  opacity = List.filled_by(81, i => u8.wrap(97 * i))
  shape = Shape { width: 9, height: 9, cell_mm: 2.0, opacity }
  site = Site { latitude: 45.0, day: 150, start_time: (8 + hours) * hour, bearing: 0.0 }
  var print = Sheet { width: side, height: side, pixel_mm: 0.1, site }.under([
    Leaf { shape, pose: at(5.0, 7.0, angle: 20.0, lift_mm: 6.0) },
    Leaf { shape, pose: at(-4.0, 3.0, angle: 50.0) },
    Leaf {
      ..card(2.0, at(9.5, 11.0, angle: 10.0, lift_mm: 4.0), 200),
      heights: [0.0, 1.0, 0.0, 2.0],
    },
  ])

  for start in clouds {
    print.add_cloud(Cloud { start, end: Int(start) + 40, cover: 1.0 })
  }

  var area = List.filled(side * side, u8(0))
  for k, (x, y) in parts { area[(y + 47 * k) % side * side + (x + 61 * k) % side] = 1 }

  // The target is just what the area will have at some second, or the least bit more.
  wait = Int(seconds) % 90 + 1
  dose = mean_dose(after(print, wait), area)
  print.mark(area, if extra { dose + 1 } else { dose })
  forecast = print.forecast_stop(wait)
  expect (forecast is none) == extra and (extra or dose == 0 or forecast == wait)
}

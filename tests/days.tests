// Checks the stop, the forecast and the division of time on sheets of many shapes, anywhere on
// earth, at any hour, and over waits of hours or days. It uses only what a caller can see.

import ../color/curve { Patch }
import ../color/pigment { Color }
import ../light/sky { Cloud }
import ../light/sun { Site }
import ../shade/cutout { Pose, Shape }
import ../sunprint { Paper, Print }
import ../units { sun_second }

const hour = 3600
const white = Color { red: 251, green: 240, blue: 229 }

type Side = Int where 1 <= it <= 7
type Latitude = Int where -90 <= it <= 90
type Day = Int where 1 <= it <= 366
type Degrees = Int where -360 <= it <= 360
type Wait = Int where 0 <= it <= 3 * hour

// Drawn numbers lean toward 0, so this counts from noon, and most sessions see some sun.
type FromNoon = Int where -12 * hour <= it < 12 * hour

table Pitch | mm: F64 {
  whole     | 1.0
  dpi_300   | 25.4 / 300.0
  coarse    | 12.5
}

table Lift | pixels: F64 {
  flat     | 0.0
  low      | 0.4
  middle   | 3.0
  high     | 40.0
}

type Sheet { width: Side, height: Side, pitch: Pitch }
type Place { latitude: Latitude, day: Day, time: FromNoon, bearing: Degrees }

// Two by two cells, each as wide as a pixel and a half.
type Leaf { opacity: [u8; 4], x: Side, y: Side, angle: Degrees, lift: Lift }
type Weather { delay: Wait, length: Wait, cover: u8 }

// What's added to the scene, and how long it's then left.
type Spell { leaves: Few<Leaf>, clouds: Few<Weather>, wait: Wait }
type Few<T> = List<T> where it.size <= 3

fn Sheet.pixels(self) -> Size { @width * @height }

fn Sheet.put_out(self, place: Place) -> Print {
  coating = List.filled_by(@pixels(), i => u8.wrap(255 + 37 * i))
  Print.new(
    Paper { width: @width, height: @height, pixel_mm: @pitch.mm, coating, white },
    [Patch { dose: 60 * sun_second, depth: 0.3 }, Patch { dose: 9000 * sun_second, depth: 1.0 }],
    Site {
      latitude: F64(place.latitude),
      day: place.day,
      start_time: 12 * hour + place.time,
      bearing: F64(place.bearing),
    },
  )
}

fn Sheet.arrange(self, edit print: Print, spell: Spell) {
  mm = @pitch.mm
  for leaf in spell.leaves {
    shape = Shape { width: 2, height: 2, cell_mm: 1.5 * mm, opacity: leaf.opacity.map(o => ~o) }
    (x_mm, y_mm) = (F64(leaf.x) * mm, F64(leaf.y) * mm)
    pose = Pose { x_mm, y_mm, angle: F64(leaf.angle), lift_mm: leaf.lift.pixels * mm }
    _ = print.add_cutout(shape, pose)
  }

  for cloud in spell.clouds {
    start = print.exposed_seconds() + cloud.delay
    print.add_cloud(Cloud { start, end: start + cloud.length, cover: F64(cloud.cover) / 255.0 })
  }
}

// Marks up to a few pixels, in any rows.
fn Sheet.area(self, first: u8, others: [u8]) -> List<u8> {
  var area = List.filled(@pixels(), u8(0))
  area[Int(first) % area.size] = 1
  for other in others { area[Int(other) % area.size] = 255 }
  area
}

fn mean_dose(print: Print, area: [u8]) -> Int {
  var total = 0
  for i, dose in print.doses() {
    if area[i] != 0 { total += dose }
  }

  total / area.count(flag => flag != 0)
}

fn after(print: Print, seconds: Int) -> Print {
  var later = copy print
  later.expose(seconds)
  later
}

fn image(print: Print) -> List<Color> {
  var colors = List.filled(print.doses().size, white)
  print.draw(edit colors)
  colors
}

// Cuts a wait into pieces, each of which is some 255ths of what's left.
fn pieces(wait: Int, cuts: [u8]) -> List<Int> {
  var left = wait, lengths = List<Int>()
  for cut in cuts {
    length = left * cut / 255
    lengths.push(length)
    left -= length
  }

  lengths + [left]
}

// Marks the area, and checks the forecast and the stop against the doses on each side of it.
fn check_stop(unmarked: Print, area: [u8], target: Int, wait: Int) {
  var print = copy unmarked
  print.mark(area, target)
  (start, forecast) = (print.exposed_seconds(), print.forecast_stop(wait))
  print.expose(wait)
  expect print.suggested_stop() == forecast
  expect (forecast is not none) == (mean_dose(print, area) >= target)

  stop = forecast else return
  expect start <= stop <= start + wait
  expect mean_dose(after(unmarked, stop - start), area) >= target
  expect stop == start or mean_dose(after(unmarked, stop - start - 1), area) < target
}

test "the stop and its forecast are the first second of the target, hours ahead" (
  sheet: Sheet,
  place: Place,
  earlier: Spell,
  spell: Spell,
  first: u8,
  others: Few<u8>,
  part: u8,
  extra: Bool,
) {
  set_time_limit(120s)

  var print = sheet.put_out(place)
  sheet.arrange(edit print, earlier)
  print.expose(earlier.wait)
  sheet.arrange(edit print, spell)

  // The target is just what the area has at some second of the wait, or the least bit more.
  area = sheet.area(first, others)
  dose = mean_dose(after(print, spell.wait - spell.wait * part / 255), area)
  check_stop(print, area, if extra { dose + 1 } else { dose }, spell.wait)
}

test "the print is the same however hours of sun, water and air are divided" (
  sheet: Sheet,
  place: Place,
  spells: Few<Spell>,
  cuts: List<u8>,
  spot: u8,
  target: u16,
  rinse: u8,
  airing: Wait,
) {
  set_time_limit(120s)

  var whole = sheet.put_out(place)
  whole.mark(sheet.area(spot, []), Int(target) * sun_second / 16)
  var divided = copy whole
  for spell in spells {
    sheet.arrange(edit whole, spell)
    sheet.arrange(edit divided, spell)
    whole.expose(spell.wait)
    for seconds in pieces(spell.wait, cuts) { divided.expose(seconds) }
    expect divided.doses() == whole.doses() and divided.suggested_stop() == whole.suggested_stop()
  }

  whole.wash(Int(rinse) + 1)
  for seconds in pieces(Int(rinse) + 1, cuts) { divided.wash(seconds) }
  expect image(divided) == image(whole)

  whole.dry(airing)
  for seconds in pieces(airing, cuts) { divided.dry(seconds) }
  expect image(divided) == image(whole) and divided.stage() == whole.stage()
}

test "a stop that's days away is found, through nights, clouds and a passing shadow" {
  set_time_limit(120s)

  // These are a temperate evening, the midnight sun, and the last days of a polar night.
  place = each(
    Place { latitude: 52, day: 366, time: 3 * hour + 7, bearing: 70 },
    Place { latitude: -80, day: 355, time: 11 * hour + 59, bearing: -200 },
    Place { latitude: 70, day: 21, time: -12 * hour, bearing: 0 },
  )

  sheet = Sheet { width: 2, height: 5, pitch: :whole }
  leaf = Leaf { opacity: [0, 0, 90, 0], x: 1, y: 4, angle: 30, lift: :low }
  cloud = Weather { delay: 3 * hour, length: 3 * hour, cover: 200 }
  var print = sheet.put_out(place)
  sheet.arrange(edit print, Spell { leaves: [leaf], clouds: [cloud], wait: 0 })

  area = sheet.area(5, [8])
  target = mean_dose(after(print, 70 * hour), area) + 1
  check_stop(print, area, target, 96 * hour)
  print.mark(area, target)
  expect print.forecast_stop(96 * hour) is some(stop) and stop > 70 * hour
}

type Across = Int where 0 <= it < 110
type Parts = List<(Across, Across)> where 1 <= it.size <= 5

test "a forecast comes true wherever the parts of the mark lie, on a sheet of many tiles" (
  parts: Parts,
  hours: Side,
  clouds: Few<u8>,
  seconds: u8,
  extra: Bool,
) {
  set_time_limit(120s)

  // The card's shadows are over the whole sheet, and the leaf's are on one corner.
  (side, mm) = (110, 0.1)
  var print = Print.new(
    Paper {
      width: side,
      height: side,
      pixel_mm: mm,
      coating: List.filled(side * side, 255),
      white,
    },
    [Patch { dose: 1, depth: 1.0 }],
    Site { latitude: 45.0, day: 150, start_time: (8 + hours) * hour, bearing: 0.0 },
  )

  opacity = List.filled_by(81, i => u8.wrap(97 * i))
  card = Shape { width: 9, height: 9, cell_mm: 2.0, opacity }
  _ = print.add_cutout(card, Pose { x_mm: 5.0, y_mm: 7.0, angle: 20.0, lift_mm: 6.0 })
  _ = print.add_cutout(card, Pose { x_mm: -4.0, y_mm: 3.0, angle: 50.0, lift_mm: 0.0 })
  leaf = Shape { width: 1, height: 1, cell_mm: 2.0, opacity: [200] }
  id = print.add_cutout(leaf, Pose { x_mm: 9.5, y_mm: 11.0, angle: 10.0, lift_mm: 4.0 })
  print.curl_cutout(id, [0.0, 1.0, 0.0, 2.0])
  for start in clouds {
    print.add_cloud(Cloud { start, end: Int(start) + 40, cover: 1.0 })
  }

  var area = List.filled(side * side, u8(0))
  for k, (x, y) in parts { area[(y + 47 * k) % side * side + (x + 61 * k) % side] = 1 }

  // The target is just what the area will have at some second, or the least bit more.
  wait = Int(seconds) % 90 + 1
  dose = mean_dose(after(print, wait), area)
  print.mark(area, if extra { dose + 1 } else { dose })
  forecast = print.forecast_stop(wait)
  expect (forecast is none) == extra and (extra or dose == 0 or forecast == wait)
}

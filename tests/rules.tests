// Checks the rules in NOTES.md over generated sessions, using only what a caller can see.

import ../color/curve { Patch }
import ../color/pigment { Color }
import ../light/sky { Cloud }
import ../light/sun { Site }
import ../shade/cutout { Pose, Shape }
import ../sunprint { Print }
import ../units { sun_second }
import ./sheet { Sheet, cells, equator_at_noon, image, patch, rgb }

const width = 4
const pixels = 16
const white = rgb(251, 240, 229)
const coating: [u8; 16] = [0, 9, 255, 0, 128, 255, 255, 1, 255, 0, 70, 255, 0, 255, 255, 200]

type Small = Int where 0 <= it <= 3
type Wait = Int where 0 <= it <= 70
type Spot { x: Small, y: Small, angle: u8, lift: Small }

type Action =
  | add(Spot, [Bool; 2])
  | move(Small, Spot)
  | curl(Small, [Small; 6])
  | remove(Small)
  | cloud(Wait, Wait, u8)
  | mark(u16, Wait)
  | expose(Wait)
  | tone(u8)

fn Spot.pose(self) -> Pose {
  Pose {
    x_mm: F64(@x) * 1.3,
    y_mm: F64(@y) * 1.3,
    angle: F64(@angle) * 1.5,
    lift_mm: [0.0, 0.0, 0.7, 12.0][@lift],
  }
}

// Two cells of 2 mm, side by side, which are each opaque or nearly so.
fn domino(is_opaque: [Bool; 2]) -> Shape {
  opacity = is_opaque.map(flag => if flag { u8(255) } else { u8(250) })
  Shape { width: 2, height: 1, cell_mm: 2.0, opacity }
}

// The heights of a domino's corners.
fn heights(corners: [Small; 6]) -> List<F64> { corners.map(corner => [0.0, 0.0, 0.3, 5.0][corner]) }

fn area(bits: u16) -> List<u8> { List.filled_by(pixels, i => u8((bits >> i) & 1)) }

fn new_print() -> Print {
  Sheet {
    width,
    height: width,
    coating: copy coating[..],
    white,
    strip: [patch(0, 0.1), patch(99, 1.0)],
    site: Site { latitude: 35.0, day: 150, start_time: 40_000, bearing: 20.0 },
  }.under([])
}

fn perform(edit print: Print, action: Action) {
  now = print.exposed_seconds()
  match action {
    :add(spot, is_opaque) => { _ = print.add_cutout(domino(is_opaque), spot.pose()) }
    :move(id, spot) => print.move_cutout(id, spot.pose())
    :curl(id, corners) => print.curl_cutout(id, heights(corners))
    :remove(id) => print.remove_cutout(id)
    :cloud(delay, length, cover) => {
      print.add_cloud(Cloud {
        start: now + delay,
        end: now + delay + length,
        cover: F64(cover) / 255.0,
      })
    }
    :mark(bits, seconds) => print.mark(area(bits), seconds * sun_second)
    :expose(seconds) => print.expose(seconds)
    :tone(level) => print.tone(F64(level) / 255.0)
  }
}

// Returns whether the action was accepted.
fn attempt(edit print: Print, action: Action) -> Bool {
  perform(edit print, action) catch _ { return false }
  true
}

test "doses never fall, and bare paper stays white to the end" (actions: List<Action>, rinse: u8) {
  var print = new_print(), images = List<List<Color>>()
  for action in actions {
    before = copy print.doses()
    _ = attempt(edit print, action)
    for i, dose in print.doses() { expect dose >= before[i] }
    images.push(image(print))
  }

  print.wash(1 + Int(rinse))
  images.push(image(print))
  print.dry(5000)
  images.push(image(print))
  for colors in images {
    for i in 0..pixels { expect coating[i] != 0 or colors[i] == white }
  }
}

// Whether a pixel's center is inside an opaque cell of a domino, found from the cell's own center.
fn is_under(pose: Pose, is_opaque: [Bool; 2], pixel: Int) -> Bool {
  (sin, cos) = (pose.angle.to_radians().sin(), pose.angle.to_radians().cos())
  [0, 1].any(cell => {
    side = F64(2 * cell - 1)
    dx = F64(pixel % width) + 0.5 - (pose.x_mm + side * cos)
    dy = F64(pixel / width) + 0.5 - (pose.y_mm + side * sin)
    is_opaque[cell] and max((dx * cos + dy * sin).abs(), (dy * cos - dx * sin).abs()) < 1.0 - 1e-9
  })
}

test "no light gets under a flat opaque cell, whatever else goes on" (actions: List<Action>) {
  var print = new_print(), placed = Map<Int, (Pose, [Bool; 2])>(), next_id = 0
  var opaque_cells = Map<Int, [Bool; 2]>()
  for action in actions {
    if not attempt(edit print, action) { continue }
    match action {
      :add(spot, is_opaque) => {
        placed[next_id] = (spot.pose(), is_opaque)
        opaque_cells[next_id] = is_opaque
        next_id += 1
      }
      :move(id, spot) => placed[id].0 = spot.pose()
      // Only the cells that it leaves flat still count.
      :curl(id, corners) => {
        for cell in 0..2 {
          placed[id].1[cell] =
            opaque_cells[id][cell] and [0, 1, 3, 4].all(k => heights(corners)[cell + k] == 0.0)
        }
      }
      :remove(id) => { _ = placed.swap_remove(id) }
      else => {}
    }

    before = copy print.doses()
    print.expose(3)
    for i, dose in print.doses() {
      if placed.any((_, cutout) => cutout.0.lift_mm == 0.0 and is_under(cutout.0, cutout.1, i)) {
        expect dose == before[i]
      }
    }
  }
}

fn has_reached(print: Print, bits: u16, target: Int) -> Bool {
  marked = area(bits)
  var total = 0, count = 0
  for i, dose in print.doses() {
    if marked[i] != 0 { (total, count) = (total + dose, count + 1) }
  }

  total >= target * count
}

test "whole waits give the same doses as single seconds, and stop when those show the target" (
  actions: List<Action>,
) {
  set_time_limit(120s)

  var print = new_print(), watched = new_print()
  var bits: u16 = 0x0660, target = 20 * sun_second, stop: Int? = none
  print.mark(area(bits), target)
  for action in actions {
    if not attempt(edit print, action) { continue }
    match action {
      :mark(new_bits, seconds) => {
        (bits, target) = (new_bits, seconds * sun_second)
        stop = if has_reached(watched, bits, target) { watched.exposed_seconds() } else { none }
      }
      :expose(seconds) => {
        for _ in 0..seconds {
          watched.expose(1)
          if stop is none and has_reached(watched, bits, target) {
            stop = watched.exposed_seconds()
          }
        }
      }
      else => perform(edit watched, action)
    }

    expect print.doses() == watched.doses()
    expect print.suggested_stop() == stop
  }
}

test "a forecast comes true" (actions: List<Action>, bits: u16, extra: Wait, within: u8) {
  var print = new_print()
  for action in actions { _ = attempt(edit print, action) }
  print.mark(area(max(bits, 1)), (print.exposed_seconds() / 2 + extra) * sun_second)
  forecast = print.forecast_stop(within)
  print.expose(within)
  expect print.suggested_stop() == forecast
}

test "tea changes no light, and no image that has no wash or a strength of 0" (
  actions: List<Action>,
  rinse: u8,
) {
  set_time_limit(120s)

  var print = new_print(), untoned = new_print()
  print.tone(1.0)
  for action in [Action.mark(0x0660, 20)] + actions {
    if attempt(edit print, action) and action is not :tone(_) { perform(edit untoned, action) }
    expect print.doses() == untoned.doses() and image(print) == image(untoned)
    expect print.suggested_stop() == untoned.suggested_stop()
  }

  expect print.forecast_stop(40) == untoned.forecast_stop(40)
  print.wash(1 + Int(rinse))
  untoned.wash(1 + Int(rinse))
  print.tone(0.0)
  expect image(print) == image(untoned)
}

test "a preview comes true, whenever its strength is set" (
  actions: List<Action>,
  level: u8,
  rinse: u8,
  airing: u16,
) {
  var print = new_print(), preview = List.filled(pixels, white)
  for action in actions { _ = attempt(edit print, action) }
  var toned_first = copy print
  perform(edit toned_first, :tone(level))
  toned_first.preview(1 + Int(rinse), airing, edit preview)

  print.wash(1 + Int(rinse))
  print.dry(airing)
  perform(edit print, :tone(level))
  expect image(print) == preview
}

test "a refused call changes nothing" (actions: List<Action>) {
  var print = new_print(), untroubled = new_print()
  for action in actions {
    if attempt(edit print, action) { perform(edit untroubled, action) }
    expect print.move_cutout(0, Pose {
      x_mm: 1.0,
      y_mm: 1.0,
      angle: 0.0,
      lift_mm: -1.0,
    }) fails :bad_pose

    expect print.add_cloud(Cloud { start: 0, end: 9999, cover: 2.0 }) fails :bad_cloud
    expect print.curl_cutout(0, [9.0, 9.0, 9.0, 9.0, 9.0, -1.0]) fails _
    expect print.mark(area(1), -1) fails :bad_target
    expect print.wash(-1) fails :bad_duration
    expect print.tone(1.5) fails :bad_strength
  }

  print.expose(40)
  untroubled.expose(40)
  expect print.doses() == untroubled.doses() and image(print) == image(untroubled)
  expect print.suggested_stop() == untroubled.suggested_stop()

  print.wash(60)
  untroubled.wash(60)
  expect image(print) == image(untroubled)
}

test "extreme sizes and poses under a low sun give sane doses" {
  var print = Sheet {
    width: 2,
    height: 2,
    pixel_mm: each(0.001, 1e6),
    coating: [9, 9, 9, 9],
    strip: [Patch { dose: Int.max_value(), depth: 1.0 }],
    site: Site { latitude: each(0.0, 90.0), day: 80, start_time: 6 * 3600 - 15, bearing: 0.0 },
  }.under([])

  var open = copy print
  _ = print.add_cutout(
    Shape { ..domino([true, false]), cell_mm: each(0.001, 1e6) },
    Pose {
      x_mm: each(0.0, -1e6),
      y_mm: 0.0,
      angle: each(0.0, 1e308),
      lift_mm: each(0.0, 5e-324, 1e6),
    },
  )

  print.expose(90)
  open.expose(90)
  for i, dose in print.doses() { expect 0 <= dose <= open.doses()[i] }
}

test "extreme curls give sane doses, and a vast opaque leaf lets in nothing however low it is" {
  set_time_limit(120s)

  var print = Sheet {
    width: 2,
    pixel_mm: each(0.001, 1.0, 1e6),
    coating: [9, 9],
    strip: [Patch { dose: Int.max_value(), depth: 1.0 }],
    site: Site { ..equator_at_noon, start_time: each(6 * 3600 - 15, 7 * 3600, 43_185) },
  }.under([])

  var open = copy print, roofed = copy print
  (mm, angle) = (each(5e-324, 1e-9, 1e6), each(0.0, 1e308))
  pose = Pose { x_mm: 0.0, y_mm: 0.0, angle, lift_mm: each(0.0, 1e6) }
  id = print.add_cutout(Shape { ..domino([true, false]), cell_mm: each(0.001, 1e6) }, pose)
  print.curl_cutout(id, [0.0, mm, 0.0, 0.0, 0.0, mm])

  // Its rim is on the paper all the way around.
  tent = cells(8, 8, 1e6)
  _ = roofed.add_cutout(tent, Pose { ..pose, lift_mm: 0.0 })
  roofed.curl_cutout(0, List.filled_by(81, i => if i % 9 % 8 == 0 or i / 9 % 8 == 0 {
    0.0
  } else {
    mm
  }))

  print.expose(60)
  roofed.expose(60)
  open.expose(60)
  for i, dose in print.doses() {
    expect 0 <= dose <= open.doses()[i] and roofed.doses()[i] == 0
  }
}

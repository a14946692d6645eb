// Checks what's printed where a pixel's center is on or near a border of a flat cutout's cells.

import ../color/curve { Patch }
import ../color/pigment { Color }
import ../light/sun { Site }
import ../shade/cutout { Pose, Shape }
import ../sunprint { Paper, Print }

// The width of a pixel at 300 dpi.
const p = 25.4 / 300.0

type Sheet { width: Size, height: Size, pixel_mm: F64 = p }

// The doses after 30 seconds at the equator, at noon.
fn Sheet.doses(self, cutouts: [(Shape, Pose)]) -> List<Int> {
  coating = List.filled(@width * @height, u8(255))
  white = Color { red: 255, green: 255, blue: 255 }
  var print = Print.new(
    Paper { width: @width, height: @height, pixel_mm: @pixel_mm, coating, white },
    [Patch { dose: 1, depth: 1.0 }],
    Site { latitude: 0.0, day: 80, start_time: 43_200, bearing: 0.0 },
  )

  for (shape, pose) in cutouts { _ = print.add_cutout(shape, pose) }
  print.expose(30)
  print.doses().map(dose => Int(dose))
}

fn open_dose() -> Int { Sheet { width: 1, height: 1 }.doses([])[0] }

// The indexes of the pixels that got no light. All the others must have the dose of open paper.
fn Sheet.dark_pixels(self, cutouts: [(Shape, Pose)]) -> List<Int> {
  (doses, open) = (@doses(cutouts), open_dose())
  expect doses.all(dose => dose == 0 or dose == open)
  series(0, doses.size - 1, 1).filter(i => doses[i] == 0)
}

// A flat pose, from a position in pixels.
fn Sheet.at(self, x: F64, y: F64, angle: F64 = 0.0) -> Pose {
  Pose { x_mm: x * @pixel_mm, y_mm: y * @pixel_mm, angle, lift_mm: 0.0 }
}

// One row of cells, of which `first` and every `period`th after it are opaque.
fn hairlines(width: Size, first: Int, period: Int, cell_mm: F64 = p) -> Shape {
  opacity = List.filled_by(width, i => if i % period == first { u8(255) } else { u8(0) })
  Shape { width, height: 1, cell_mm, opacity }
}

fn series(first: Int, last: Int, step: Int) -> List<Int> {
  List.filled_by((last - first) / step + 1, i => first + i * step)
}

const a4_row = Sheet { width: 2480, height: 1 }

test "a centered stencil prints each hairline once" {
  stencil = hairlines(1181, 0, 2)
  expect a4_row.dark_pixels([(stencil, a4_row.at(1240.0, 0.5))]) == series(649, 1829, 2)
}

test "a centered stencil prints each hairline once when it's turned around" {
  (angle, first) = each((0.0, 650), (180.0, 652))
  dark = a4_row.dark_pixels([(hairlines(1181, 1, 4), a4_row.at(1240.0, 0.5, angle))])
  expect dark == series(first, first + 1176, 4)
}

test "a centered stencil prints each hairline once when it runs down the sheet" {
  (angle, first) = each((90.0, 650), (270.0, 652))
  sheet = Sheet { width: 1, height: 2480 }
  dark = sheet.dark_pixels([(hairlines(1181, 1, 4), sheet.at(0.5, 1240.0, angle))])
  expect dark == series(first, first + 1176, 4)
}

test "a centered checkered tint is even" {
  sheet = Sheet { width: 400, height: 400 }
  opacity = List.filled_by(301 * 301, i => u8((i % 301 + i / 301) % 2 * 255))
  tint = Shape { width: 301, height: 301, cell_mm: p, opacity }
  dark = sheet.dark_pixels([(tint, sheet.at(200.0, 200.0, each(0.0, 90.0, 180.0, 270.0)))])
  expect dark.size == 45_300
  expect dark.all(i => {
    (x, y) = (i % 400, i / 400)
    49 <= x <= 349 and 49 <= y <= 349 and (x + y) % 2 == 1
  })
}

test "two cards that touch at a pixel's center print as one" {
  (sheet, card) = (Sheet { width: 400, height: 1 }, hairlines(10, 0, 1))
  (left_angle, right_angle) = (each(0.0, 180.0), each(0.0, 180.0))
  for k in 20..=379 {
    left = sheet.at(F64(k) - 4.5, 0.5, left_angle)
    right = sheet.at(F64(k) + 5.5, 0.5, right_angle)
    expect sheet.dark_pixels([(card, left), (card, right)]) == series(k - 10, k + 9, 1)
  }
}

test "a stencil at twice the paper's resolution prints evenly" {
  stencil = hairlines(1200, 1, 4, cell_mm: p / 2.0)
  expect a4_row.dark_pixels([(stencil, a4_row.at(1240.0, 0.5))]) == series(940, 1538, 2)
}

test "a stencil that's a hundredth of a pixel off center prints where it lies" {
  (x, first) = each((1240.01, 650), (1239.99, 649))
  dark = a4_row.dark_pixels([(hairlines(1181, 0, 2), a4_row.at(x, 0.5))])
  expect dark == series(first, first + 1180, 2)
}

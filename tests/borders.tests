// Checks what's printed where a pixel's center is on or near a border of a flat cutout's cells.

import ../shade/cutout { Pose, Shape }
import ./sheet { Leaf, Sheet, at, equator_at_noon, fine_mm }

fn sunlit(width: Size, height: Size, pixel_mm: F64 = fine_mm) -> Sheet {
  Sheet { width, height, pixel_mm, site: equator_at_noon }
}

fn open_dose() -> Int { sunlit(1, 1).doses([])[0] }

// The indexes of the pixels that got no light. All the others must have the dose of open paper.
fn Sheet.dark_pixels(self, cutouts: [Leaf]) -> List<Int> {
  (doses, open) = (@doses(cutouts), open_dose())
  expect doses.all(dose => dose == 0 or dose == open)
  series(0, doses.size - 1, 1).filter(i => doses[i] == 0)
}

// A flat pose, from a position in pixels.
fn Sheet.flat_at(self, x: F64, y: F64, angle: F64 = 0.0) -> Pose {
  at(x * @pixel_mm, y * @pixel_mm, angle)
}

// One row of cells, of which `first` and every `period`th after it are opaque.
fn hairlines(width: Size, first: Int, period: Int, cell_mm: F64 = fine_mm) -> Shape {
  opacity = List.filled_by(width, i => if i % period == first { u8(255) } else { u8(0) })
  Shape { width, height: 1, cell_mm, opacity }
}

fn series(first: Int, last: Int, step: Int) -> List<Int> {
  List.filled_by((last - first) / step + 1, i => first + i * step)
}

const a4_row = sunlit(2480, 1)

test "a centered stencil prints each hairline once" {
  stencil = hairlines(1181, 0, 2)
  expect a4_row.dark_pixels([Leaf { shape: stencil, pose: a4_row.flat_at(1240.0, 0.5) }])
    == series(649, 1829, 2)
}

test "a centered stencil prints each hairline once when it's turned around" {
  (angle, first) = each((0.0, 650), (180.0, 652))
  dark = a4_row.dark_pixels([
    Leaf { shape: hairlines(1181, 1, 4), pose: a4_row.flat_at(1240.0, 0.5, angle) },
  ])
  expect dark == series(first, first + 1176, 4)
}

test "a centered stencil prints each hairline once when it runs down the sheet" {
  (angle, first) = each((90.0, 650), (270.0, 652))
  sheet = sunlit(1, 2480)
  dark = sheet.dark_pixels([
    Leaf { shape: hairlines(1181, 1, 4), pose: sheet.flat_at(0.5, 1240.0, angle) },
  ])
  expect dark == series(first, first + 1176, 4)
}

test "a centered checkered tint is even" {
  sheet = sunlit(400, 400)
  opacity = List.filled_by(301 * 301, i => u8((i % 301 + i / 301) % 2 * 255))
  tint = Shape { width: 301, height: 301, cell_mm: fine_mm, opacity }
  dark = sheet.dark_pixels([
    Leaf { shape: tint, pose: sheet.flat_at(200.0, 200.0, each(0.0, 90.0, 180.0, 270.0)) },
  ])
  expect dark.size == 45_300
  expect dark.all(i => {
    (x, y) = (i % 400, i / 400)
    49 <= x <= 349 and 49 <= y <= 349 and (x + y) % 2 == 1
  })
}

test "two cards that touch at a pixel's center print as one" {
  (sheet, card) = (sunlit(400, 1), hairlines(10, 0, 1))
  (left_angle, right_angle) = (each(0.0, 180.0), each(0.0, 180.0))
  for k in 20..=379 {
    left = sheet.flat_at(F64(k) - 4.5, 0.5, left_angle)
    right = sheet.flat_at(F64(k) + 5.5, 0.5, right_angle)
    expect sheet.dark_pixels([Leaf { shape: card, pose: left }, Leaf { shape: card, pose: right }])
      == series(k - 10, k + 9, 1)
  }
}

test "a stencil at twice the paper's resolution prints evenly" {
  stencil = hairlines(1200, 1, 4, cell_mm: fine_mm / 2.0)
  expect a4_row.dark_pixels([Leaf { shape: stencil, pose: a4_row.flat_at(1240.0, 0.5) }])
    == series(940, 1538, 2)
}

test "a stencil that's a hundredth of a pixel off center prints where it lies" {
  (x, first) = each((1240.01, 650), (1239.99, 649))
  dark = a4_row.dark_pixels([Leaf { shape: hairlines(1181, 0, 2), pose: a4_row.flat_at(x, 0.5) }])
  expect dark == series(first, first + 1180, 2)
}

// The widths of a pixel that generated cases choose from. Most of them can't be held exactly in a
// double.
table Pitch | mm: F64 {
  dpi_300   | fine_mm
  dpi_72    | 25.4 / 72.0
  tenth     | 0.1
  whole     | 1.0
  fine      | 0.007
  meters    | 1e4 / 3.0
}

type Turns = Int where -4 <= it <= 7
type Count = Int where 1 <= it <= 15

// A shape whose cells all differ, so that a pixel's dose shows which cell was over it. Their
// opacities count up from 1.
fn numbered(width: Count, height: Count, cell_mm: F64) -> Shape {
  Shape { width, height, cell_mm, opacity: List.filled_by(width * height, i => u8(i + 1)) }
}

// The opacity of a numbered shape's cell, or 0 if it has no such cell.
fn number_of(shape: Shape, column: Int, row: Int) -> Int {
  if 0 <= column < shape.width and 0 <= row < shape.height {
    row * shape.width + column + 1
  } else {
    0
  }
}

// The opacity that was over each pixel, going by its dose.
fn Sheet.opacities(self, shape: Shape, pose: Pose) -> List<Int> {
  open = open_dose()
  @doses([Leaf { shape, pose }]).map(dose => (510 * (open - dose) + open) / (2 * open))
}

// Turns a step on the paper into one along the rows and columns of a shape that's been turned.
fn unturned(x: Int, y: Int, turns: Int) -> (Int, Int) {
  [(x, y), (y, -x), (-x, -y), (-y, x)][turns.floor_mod(4)]
}

// A position in halves of a pixel, and a cell's width in sixths of one.
type Halves = Int where 0 <= it <= 40
type Sixths = Int where 1 <= it <= 18

test "at right angles, every pixel gets the cell that's just right of and below its center" (
  pitch: Pitch,
  width: Count,
  height: Count,
  cell: Sixths,
  x: Halves,
  y: Halves,
  turns: Turns,
) {
  sheet = sunlit(20, 20, pitch.mm)
  shape = numbered(width, height, pitch.mm * F64(cell) / 6.0)
  pose = sheet.flat_at(F64(x) / 2.0, F64(y) / 2.0, 90.0 * F64(turns))

  // In 24ths of a pixel, centers and borders are all at even numbers, so a step of 1 crosses none.
  for i, opacity in sheet.opacities(shape, pose) {
    (u, v) = unturned(24 * (i % 20) + 12 + 1 - 12 * x, 24 * (i / 20) + 12 + 1 - 12 * y, turns)
    column = (u + 2 * cell * width).floor_div(4 * cell)
    row = (v + 2 * cell * height).floor_div(4 * cell)
    expect opacity == number_of(shape, column, row)
  }
}

type Degrees = Int where -360 <= it <= 720

// Turns a step clockwise.
fn turned(x: F64, y: F64, angle: F64) -> (F64, F64) {
  (sin, cos) = (angle.to_radians().sin(), angle.to_radians().cos())
  (x * cos - y * sin, x * sin + y * cos)
}

// The pose that puts a shape's point (u, v), in cells from its middle, at (x_mm, y_mm).
fn pinned(shape: Shape, u: F64, v: F64, x_mm: F64, y_mm: F64, angle: F64) -> Pose {
  (dx, dy) = turned(u * shape.cell_mm, v * shape.cell_mm, angle)
  at(x_mm - dx, y_mm - dy, angle)
}

test "at any angle, a center on a border counts as to its right, and one that's off it doesn't" (
  pitch: Pitch,
  cell: Sixths,
  pixel: Halves,
  degrees: Degrees,
) {
  sheet = sunlit(pixel + 1, 1, pitch.mm)
  shape = numbered(2, 2, pitch.mm * F64(cell) / 6.0)
  (x_mm, y_mm) = ((F64(pixel) + 0.5) * pitch.mm, 0.5 * pitch.mm)
  off = 0.001 * pitch.mm / shape.cell_mm
  places = [-1.0 - off, -1.0, -0.5, -off, 0.0, off, 1.0 - off, 1.0]
  for angle in [F64(degrees), 90.0 * F64(degrees / 90)] {
    // This step is too short to reach a border, and too shallow to cross one that isn't level.
    (du, dv) = turned(1e-5, 1e-8, -angle)
    for u in places {
      for v in places {
        column = (u + du + 1.0).floor().to_int_clamped()
        row = (v + dv + 1.0).floor().to_int_clamped()
        opacities = sheet.opacities(shape, pinned(shape, u, v, x_mm, y_mm, angle))
        expect opacities[pixel] == number_of(shape, column, row)
      }
    }
  }
}

// A square, opaque card, which may be painted with a margin of clear cells around it.
type Tile { side: Count, cell: Sixths, turns: Turns, has_margin: Bool }

fn square(side: Size, margin: Size, cell_mm: F64) -> Shape {
  width = side + 2 * margin
  opacity = List.filled_by(width * width, i => {
    is_inside = margin <= i % width < margin + side and margin <= i / width < margin + side
    if is_inside { u8(255) } else { u8(0) }
  })

  Shape { width, height: width, cell_mm, opacity }
}

// Lays four cards so that their corners meet at (x_mm, y_mm). Each is over 4 pixels wide.
fn Sheet.tiled(self, tiles: [Tile; 4], x_mm: F64, y_mm: F64, angle: F64) -> List<Leaf> {
  List.filled_by(4, i => {
    (side, cell_mm) = (tiles[i].side + 4, @pixel_mm * F64(tiles[i].cell + 5) / 6.0)
    card = square(side, if tiles[i].has_margin { 1 } else { 0 }, cell_mm)
    pose = pinned(card, F64(side) / 2.0, F64(side) / 2.0, x_mm, y_mm, angle + 90.0 * F64(i))
    Leaf { shape: card, pose: Pose { ..pose, angle: angle + 90.0 * F64(tiles[i].turns) } }
  })
}

test "no light gets between four cards that meet at a pixel's center" (
  pitch: Pitch,
  tiles: [Tile; 4],
  degrees: Degrees,
) {
  sheet = sunlit(5, 5, pitch.mm)
  for angle in [0.0, 45.0, F64(degrees) / 10.0] {
    cards = sheet.tiled(tiles, 2.5 * pitch.mm, 2.5 * pitch.mm, angle)
    expect sheet.dark_pixels(cards).size == 25
  }
}

test "a center is on a border when it's as near as the README says, and no farther" {
  (pixel_mm, near_mm) =
    each((0.001, 1e-7), (fine_mm, 1e-7), (1000.0, 1e-7), (1e6 / 3.0, 1e-4 / 3.0))
  sheet = sunlit(1, 1, pixel_mm)
  shape = numbered(2, 2, each(0.001, fine_mm, 1e5))
  for (miss, number) in [(0.9 * near_mm, 4), (1.1 * near_mm, 1)] {
    mm = pixel_mm / 2.0 + miss
    expect sheet.opacities(shape, at(mm, mm)) == [number]
  }
}

test "a border that slopes at all has a right side, unless its angle was only rounded" {
  (angle, number) = each((1e-9, 2), (-1e-9, 4), (1e-13, 4), (-1e-13, 4), (180.00000000000003, 1))
  sheet = sunlit(1, 1)
  expect sheet.opacities(numbered(2, 2, fine_mm), sheet.flat_at(0.5, 0.5, angle)) == [number]
}

// However near counts as on, there's a limit to it, where rounding could again pick the side. This
// closes in on the limit between `low` and `high`, and gives the doubles around it.
fn around_limit(low: F64, high: F64, is_past: fn(F64) -> Bool) -> List<F64> {
  expect not is_past(low) and is_past(high)
  var before = low.ordered_bits(), after = high.ordered_bits()
  while after - before > 1 {
    middle = before + (after - before) / 2
    if is_past(F64.from_ordered_bits(middle)) { after = middle } else { before = middle }
  }

  List.filled_by(8, i => F64.from_ordered_bits(before - 3 + u64(i)))
}

fn Sheet.slid(self, to: F64, is_down: Bool, angle: F64) -> Pose {
  if is_down { @flat_at(9.25, to, angle) } else { @flat_at(to, 9.25, angle) }
}

// A pitch that's worked out another way can differ in its last digits.
type Digits = Int where -2 <= it <= 2

test "a stencil at the paper's pitch prints each cell once, even just where it jumps by a pixel" (
  pitch: Pitch,
  digits: Digits,
  width: Count,
  height: Count,
  turns: Turns,
) {
  sheet = sunlit(20, 20, pitch.mm)
  shape = numbered(width, height, pitch.mm * (1.0 + F64(digits) * F64.epsilon()))
  angle = 90.0 * F64(turns)
  start = sheet.opacities(shape, sheet.flat_at(9.25, 9.25, angle))
  expect start.filter(opacity => opacity != 0).sorted() == series(1, width * height, 1)

  for is_down in [false, true] {
    end = sheet.opacities(shape, sheet.slid(10.25, is_down, angle))
    places = around_limit(9.25, 10.25, to => {
      sheet.opacities(shape, sheet.slid(to, is_down, angle)) != start
    })

    for to in places {
      printed = sheet.opacities(shape, sheet.slid(to, is_down, angle))
      expect printed == start or printed == end
    }
  }
}

test "a long stencil keeps its hairlines at the limit of how near counts as on" {
  pose = Pose { ..a4_row.flat_at(1240.0, 0.5), x_mm: 1240.0 * fine_mm + 1e-7 }
  dark = a4_row.dark_pixels([Leaf { shape: hairlines(1181, 0, 2), pose }])
  expect dark == series(649, 1829, 2) or dark == series(650, 1830, 2)
}

test "no light gets between four cards that meet at the limit of how near counts as on" (
  pitch: Pitch,
  tiles: [Tile; 4],
  degrees: Degrees,
) {
  sheet = sunlit(5, 5, pitch.mm)
  limit_mm = max(1e-7, 1e-10 * pitch.mm)
  misses = [-1.0, 0.0, 0.5, 0.75, 1.0, 1.25, 1.5]
  for angle in [0.0, 45.0, F64(degrees) / 10.0] {
    for u in misses {
      for v in misses {
        (dx, dy) = turned(u * limit_mm, v * limit_mm, angle)
        cards = sheet.tiled(tiles, 2.5 * pitch.mm + dx, 2.5 * pitch.mm + dy, angle)
        expect sheet.dark_pixels(cards).size == 25
      }
    }
  }
}

test "two cards touch wherever they meet, even at the limit of how near counts as on" {
  (sheet, card) = (sunlit(400, 1), hairlines(10, 0, 1))
  for k in 20..=379 {
    left = sheet.flat_at(F64(k) - 4.5 + 1e-7 / fine_mm, 0.5)
    right = sheet.flat_at(F64(k) + 5.5 + 1e-7 / fine_mm, 0.5)
    dark = sheet.dark_pixels([Leaf { shape: card, pose: left }, Leaf { shape: card, pose: right }])
    expect series(k - 9, k + 9, 1).all(pixel => dark.has(pixel))
  }
}

test "light still gets past a card whose neighbor is apart from it, lifted or translucent" {
  (sheet, card) = (sunlit(1, 1), hairlines(1, 0, 1))
  (left, right) = (sheet.flat_at(0.9e-7 / fine_mm, 0.5), sheet.flat_at(1.0 + 0.9e-7 / fine_mm, 0.5))
  neighbor = each(
    Leaf { shape: card, pose: sheet.flat_at(1.001, 0.5) },
    Leaf { shape: card, pose: Pose { ..right, lift_mm: 1.0 } },
    Leaf { shape: Shape { ..card, opacity: [254] }, pose: right },
  )

  expect sheet.doses([Leaf { shape: card, pose: left }, neighbor])[0] > 0
}

// A card that's 10 pixels square, with the middle of its top edge at (x_mm, y_mm).
fn Sheet.hung(self, x_mm: F64, y_mm: F64, angle: F64) -> Leaf {
  card = square(1, 0, 10.0 * @pixel_mm)
  Leaf { shape: card, pose: pinned(card, 0.0, -0.5, x_mm, y_mm, angle) }
}

test "no light gets between cards that overlap by a hair, when one is very slightly tilted" {
  sheet = sunlit(5, 1)
  upper = sheet.hung(2.5 * fine_mm, 0.5 * fine_mm, 180.0)
  lower = sheet.hung(2.5 * fine_mm, 0.5 * fine_mm - 5e-8, each(-1e-6, -1e-9, 0.0, 1e-9, 1e-6))
  expect sheet.dark_pixels([upper, lower]).size == 5
}

type Spread = Int where 91 <= it <= 179

test "no light gets between three cards whose edges cross near a pixel's center" (
  pitch: Pitch,
  degrees: Degrees,
  spread: Spread,
) {
  sheet = sunlit(1, 1, pitch.mm)
  limit_mm = max(1e-7, 1e-10 * pitch.mm)
  misses = [-2.0, -1.5, -1.0, -0.5, 0.0, 0.5, 1.0, 1.5, 2.0]
  for u in misses {
    for v in misses {
      (x_mm, y_mm) = (0.5 * pitch.mm + u * limit_mm, 0.5 * pitch.mm + v * limit_mm)
      cards = [-spread, 0, spread].map(turn => sheet.hung(x_mm, y_mm, F64(degrees + turn)))
      expect sheet.dark_pixels(cards) == [0]
    }
  }
}

test "a second cutout that adds nothing changes nothing, on a border or at its limit" (
  pitch: Pitch,
  is_opaque: [Bool; 4],
  degrees: Degrees,
  is_stacked: Bool,
) {
  sheet = sunlit(1, 1, pitch.mm)
  opacity = is_opaque.map(flag => if flag { u8(255) } else { u8(0) })
  shape = Shape { width: 2, height: 2, cell_mm: pitch.mm, opacity }
  limit_mm = max(1e-7, 1e-10 * pitch.mm)
  misses = [-1.5, -1.0, -0.9, -0.2, 0.0, 0.2, 0.9, 1.0, 1.5]
  for angle in [F64(degrees), 90.0 * F64(degrees / 90)] {
    for u in misses {
      for v in misses {
        (dx, dy) = turned(u * limit_mm, v * limit_mm, angle)
        pose = pinned(shape, 0.0, 0.0, 0.5 * pitch.mm + dx, 0.5 * pitch.mm + dy, angle)
        second = if is_stacked { pose } else { sheet.flat_at(9.5, 0.5) }
        expect sheet.doses([Leaf { shape, pose }, Leaf { shape, pose: second }])
          == sheet.doses([Leaf { shape, pose }])
      }
    }
  }
}

test "a gap of four times the nearness lets light through, and one of half of it doesn't" {
  (gap_mm, dark) = each((4e-7, 0), (0.5e-7, 1))
  sheet = sunlit(1, 1)
  left = sheet.hung(0.5 * fine_mm - gap_mm / 2.0, 0.5 * fine_mm, 90.0)
  right = sheet.hung(0.5 * fine_mm + gap_mm / 2.0, 0.5 * fine_mm, 270.0)
  expect sheet.dark_pixels([left, right]).size == dark
}

type DrawnCard { side: Count, x: Halves, y: Halves, turns: Turns }
type Cards = List<DrawnCard> where it.size <= 6

test "a stencil among opaque cards prints as it does alone, wherever they don't cover it" (
  pitch: Pitch,
  is_clear: [Bool; 25],
  x: Halves,
  y: Halves,
  turns: Turns,
  cards: Cards,
) {
  sheet = sunlit(20, 20, pitch.mm)
  opacity = is_clear.map(flag => if flag { u8(0) } else { u8(255) })
  var cutouts = cards.map(card => {
    pose = sheet.flat_at(F64(card.x) / 2.0, F64(card.y) / 2.0, 90.0 * F64(card.turns))
    Leaf { shape: square(card.side, 0, pitch.mm), pose }
  })

  stencil = Shape { width: 5, height: 5, cell_mm: pitch.mm, opacity }
  cutouts.push(Leaf {
    shape: stencil,
    pose: sheet.flat_at(F64(x) / 2.0, F64(y) / 2.0, 90.0 * F64(turns)),
  })

  var expected = cutouts.flat_map(cutout => sheet.dark_pixels([cutout])).sorted()
  expected.dedup()
  expect sheet.dark_pixels(cutouts) == expected
}

test "the rule for borders holds for the widest cells, as far off as they can be put" {
  sheet = sunlit(1, 1, each(0.001, fine_mm, 1e6))
  (shape, mm) = (numbered(4, 4, 1e6), sheet.pixel_mm / 2.0)
  (angle, number) = each((0.0, 16), (90.0, 4), (180.0, 1), (270.0, 13))
  expect sheet.opacities(shape, at(mm - 1e6, mm - 1e6, angle)) == [number]
}

// One row of cells of 1 km, of which the first half are opaque.
fn half_opaque(cells: Size) -> Shape {
  opacity = List.filled_by(cells, i => if i < cells / 2 { u8(255) } else { u8(0) })
  Shape { width: cells, height: 1, cell_mm: 1e6, opacity }
}

test "a shape that's 10 km long obeys the rule for borders, and a longer one is refused" {
  sheet = sunlit(5, 1, 1.0)
  pose = sheet.flat_at(2.5, 0.5, 180.0)
  expect sheet.dark_pixels([Leaf { shape: half_opaque(10), pose }]) == [2, 3, 4]
  expect sheet.dark_pixels([Leaf { shape: half_opaque(each(4096, 11)), pose }]) fails :bad_length
}

type Doublings = Int where 0 <= it <= 13

test "a shape of any length is refused or obeys the rule for borders, as far off as it can be put" (
  pitch: Pitch,
  doublings: Doublings,
  extra: Count,
  cell: Sixths,
  degrees: Degrees,
  is_column: Bool,
) {
  sheet = sunlit(1, 1, pitch.mm)
  (cells, cell_mm) = (2 * ((1 << doublings) + extra), 1e6 / F64(cell * cell))
  (width, height) = if is_column { (1, cells) } else { (cells, 1) }
  shape = Shape { width, height, cell_mm, opacity: List.filled_by(cells, i => u8(i % 250 + 1)) }
  if F64(cells) * cell_mm > 1e7 {
    expect sheet.doses([Leaf { shape, pose: sheet.flat_at(0.5, 0.5) }]) fails :bad_length
    return
  }

  // These borders are in the middle, and nearly a kilometer to each side of it.
  farthest = min(cells / 2, cell * cell) - 1
  for angle in [F64(degrees), 0.0, 90.0, 180.0, 270.0] {
    (du, dv) = turned(1e-5, 1e-8, -angle)
    for border in [-farthest, 0, farthest] {
      (u, v, step) = if is_column { (0.0, F64(border), dv) } else { (F64(border), 0.0, du) }
      pose = pinned(shape, u, v, 0.5 * pitch.mm, 0.5 * pitch.mm, angle)
      found = cells / 2 + border - if step < 0.0 { 1 } else { 0 }
      expect sheet.opacities(shape, pose) == [Int(shape.opacity[found])]
    }
  }
}

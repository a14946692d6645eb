// Checks the skylight under one large leaf that has many folds, as a caller sees it.

import math { tau }
import ../shade/cutout { Pose, Shape }
import ./sheet { Leaf, Sheet, sky_limit }

const pixel_mm = 0.25

// A square of `count` cells a side. The functions are given a column and a row.
fn folded(
  count: Size,
  cell_mm: F64,
  pose: Pose,
  height_mm: fn(Int, Int) -> F64,
  opacity: fn(Int, Int) -> u8,
) -> Leaf {
  cells = List.filled_by(count * count, i => opacity(i % count, i / count))
  heights =
    List.filled_by((count + 1) * (count + 1), i => height_mm(i % (count + 1), i / (count + 1)))
  Leaf { shape: Shape { width: count, height: count, cell_mm, opacity: cells }, heights, pose }
}

// The share of the sky that the middle pixel of a square of paper gets.
fn Leaf.printed(self, side: Size) -> F64 {
  Sheet { width: side, height: side, pixel_mm, cover: 1.0 }.shares([self])[side / 2 * side
    + side / 2]
}

// It's over the middle of 80 by 80 pixels.
fn lifted(lift_mm: F64, angle: F64 = 0.0) -> Pose {
  Pose { x_mm: 10.0, y_mm: 10.0, angle, lift_mm }
}

fn pleated_tissue(count: Size, pleat_mm: F64, pose: Pose) -> Leaf {
  folded(count, 300.0 / F64(count), pose, (x, _) => F64(x % 2) * pleat_mm, (_, _) => 60)
}

test "slanting rays cross several pleats of a lifted tissue, however it's turned" {
  set_time_limit(120s)

  tissue = pleated_tissue(300, 3.0, lifted(50.0, each(0.0, 30.0, 90.0)))
  expect tissue.printed(80).is_near(0.631, sky_limit)
}

test "pleats that are lower or finer dim the sky too, and level tissue dims it once" {
  set_time_limit(120s)

  expect pleated_tissue(300, 3.0, lifted(20.0)).printed(80).is_near(0.576, sky_limit)
  expect pleated_tissue(600, 2.0, lifted(30.0)).printed(80).is_near(0.53, sky_limit)
  expect pleated_tissue(300, 0.0, lifted(50.0)).printed(80).is_near(0.784, 0.0015)
}

fn lace(x: Int, y: Int) -> u8 {
  if x % 4 == 0 or y % 4 == 0 { 255 } else { 0 }
}

test "a ray that gets through a hole in pleated lace can be stopped by the next pleat" {
  set_time_limit(120s)

  pleated = folded(300, 1.0, lifted(50.0), (x, _) => F64(x % 2) * 3.0, lace)
  expect pleated.printed(80).is_near(0.416, sky_limit)
}

// The fraction of a ray's light that gets through. Its start and its run for each millimeter of
// height are in cells. This solves for the heights at which it meets each cell that it's over, and
// shares none of the library's geometry.
fn Leaf.passes(self, start: (F64, F64), run: (F64, F64)) -> F64 {
  (count, (du, dv)) = (@shape.width, run)
  var z = @pose.lift_mm, light = 1.0
  var x = (start.0 + du * z).floor().to_int_clamped()
  var y = (start.1 + dv * z).floor().to_int_clamped()
  while 0 <= x < count and 0 <= y < count and light > 0.0 {
    (u, v) = (start.0 - F64(x), start.1 - F64(y))
    (side_z, end_z) = ((F64(Int(du > 0.0)) - u) / du, (F64(Int(dv > 0.0)) - v) / dv)
    (above, below) = (@heights[y * (count + 1) + x..], @heights[(y + 1) * (count + 1) + x..])
    (across, down) = (above[1] - above[0], below[0] - above[0])
    twist = below[1] - below[0] - across
    (a, b) = (twist * du * dv, across * du + down * dv + twist * (u * dv + v * du) - 1.0)
    c = @pose.lift_mm + above[0] + across * u + down * v + twist * u * v
    q = -(b + (b * b - 4.0 * a * c).sqrt().copysign(b)) / 2.0
    for root in [c / q, q / a] {
      if z - 1e-9 <= root < min(side_z, end_z) {
        light *= 1.0 - F64(@shape.opacity[y * count + x]) / 255.0
      }
    }

    z = min(side_z, end_z)
    if side_z < end_z {
      x += if du > 0.0 { 1 } else { -1 }
    } else {
      y += if dv > 0.0 { 1 } else { -1 }
    }
  }

  light
}

// The share of the sky that rays bring to a pixel that's under the leaf's very middle.
fn Leaf.traced(self) -> F64 {
  (count, middle) = (3000, F64(@shape.width) / 2.0)
  var total = 0.0
  for k in 0..count {
    n = F64(k) + 0.5
    (run, way) = ((n / (F64(count) - n)).sqrt() / @shape.cell_mm, n * tau * 0.618033988749895)
    (dx, dy) =
      ((n * 0.7548776662466927).floor_mod(1.0) - 0.5, (n * 0.5698402909980532).floor_mod(1.0) - 0.5)
    (turn, pixel) = (@pose.angle.to_radians(), pixel_mm / @shape.cell_mm)
    start = (
      middle + pixel * (dx * turn.cos() + dy * turn.sin()),
      middle + pixel * (dy * turn.cos() - dx * turn.sin()),
    )

    total += @passes(start, (run * way.cos(), run * way.sin()))
  }

  total / F64(count)
}

// It's over the center of the middle pixel.
fn over_middle(side: Size, lift_mm: F64, angle: F64) -> Pose {
  mm = (F64(side / 2) + 0.5) * pixel_mm
  Pose { x_mm: mm, y_mm: mm, angle, lift_mm }
}

type Fold = pleats | sawteeth | egg_crate | rings | terraces | crumples | patch
type Weave = tissue | lace | slats | mirrored_slats

// It's from 0 to 1, and repeats every `period` cells. The corner is counted from the middle.
fn Fold.height(self, x: Int, y: Int, period: Int) -> F64 {
  match self {
    :pleats => zigzag(F64(x), period)
    :sawteeth => F64(x.floor_mod(period)) / F64(period - 1)
    :egg_crate => zigzag(F64(x), period) * zigzag(F64(y), period)
    :rings => zigzag(F64(x).hypot(F64(y)), period)
    :terraces => F64(Int(x.floor_mod(period) < period / 2))
    :crumples => F64((x * x * 7 + y * y * 3 + x * y * 5 + x).floor_mod(11)) / 10.0
    :patch => if max(x.abs(), y.abs()) < 24 { zigzag(F64(x), period) } else { 0.0 }
  }
}

fn zigzag(cells: F64, period: Int) -> F64 {
  1.0 - (2.0 * (cells / F64(period)).floor_mod(1.0) - 1.0).abs()
}

// Slats are on one side of each pleat.
fn Weave.opacity(self, x: Int, y: Int, period: Int) -> u8 {
  is_rising = x.floor_mod(period) < period / 2
  match self {
    :tissue => 60
    :lace => lace(x, y)
    :slats => if is_rising { 255 } else { 0 }
    :mirrored_slats => if is_rising != (x < 0) { 255 } else { 0 }
  }
}

table Steepness | slope: F64 {
  steep         | 2.0
  sheer         | 6.0
  mild          | 0.5
  gentle        | 0.15
  faint         | 0.035
}

table Lift | cells: F64 {
  high     | 30.0
  middle   | 12.0
  low      | 2.0
}

type HalfPeriod = Int where 1 <= it <= 3

test "under a sheet that's folded in any way, at any height, a pixel gets the sky that rays do" (
  fold: Fold,
  weave: Weave,
  half: HalfPeriod,
  steepness: Steepness,
  lift: Lift,
  is_fine: Bool,
  angle: u8,
) {
  set_time_limit(120s)

  cell_mm = if is_fine { pixel_mm } else { 1.0 }
  depth_mm = steepness.slope * F64(half) * cell_mm
  leaf = folded(
    128,
    cell_mm,
    over_middle(2, lift.cells * cell_mm, F64(angle)),
    (x, y) => 0.001 + depth_mm * fold.height(x - 64, y - 64, 2 * half),
    (x, y) => weave.opacity(x - 64, y - 64, 2 * half),
  )

  expect leaf.printed(2).is_near(leaf.traced(), sky_limit)
}

// How far around a wheel of `count` spokes a place is from the start of the last one, from 0 to 1.
fn past_spoke(x: F64, y: F64, count: Int) -> F64 {
  (y.atan2(x) / tau * F64(count) + 0.2).floor_mod(1.0)
}

// Whether a cell, counted from the middle, is in a petal. They cover two fifths of a disc.
fn petal(x: Int, y: Int, count: Int, radius: F64) -> u8 {
  (across, down) = (F64(x) + 0.5, F64(y) + 0.5)
  if across.hypot(down) < radius and past_spoke(across, down, count) < 0.4 { 255 } else { 0 }
}

test "the hub of a curled daisy gets the sky between its petals" {
  set_time_limit(120s)

  daisy = folded(
    400,
    0.25,
    lifted(15.0),
    (x, y) => 5.0 * (F64(x - 200).hypot(F64(y - 200)) / 200.0).powi(2),
    (x, y) => petal(x - 200, y - 200, 48, 200.0),
  )

  expect daisy.printed(80).is_near(0.656, sky_limit)
}

// Each of these looks very different from the spot under its middle than from anywhere else.
type Aim = daisy | rosette | blinds | funnels

table Petals | count: Int {
  most       | 128
  many       | 64
  several    | 43
  few        | 16
}

// Its places are in cells from the middle, and so are its lift and its heights.
type Aimed { aim: Aim, petals: Petals, lift: F64 }

const slat_cells = 6.0

fn Aimed.outward(self, x: F64, y: F64) -> F64 {
  if @aim is :blinds { x.abs() } else { x.hypot(y) }
}

fn Aimed.height(self, x: F64, y: F64) -> F64 {
  out = @outward(x, y)
  match @aim {
    :daisy => out * out / 2000.0
    :rosette => out * (past_spoke(x, y, @petals.count) - 0.5).abs()
    // Each slat is edge on to the spot.
    :blinds | :funnels => if out < slat_cells {
      0.0
    } else {
      @lift * (out % slat_cells) / (out - out % slat_cells)
    }
  }
}

fn Aimed.opacity(self, x: Int, y: Int) -> u8 {
  if @aim is :daisy | :rosette { return petal(x, y, @petals.count, 150.0) }

  out = @outward(F64(x) + 0.5, F64(y) + 0.5)
  if out > slat_cells and 0.4 < out % slat_cells < slat_cells - 1.0 { 255 } else { 0 }
}

type Side = Int where 1 <= it <= 12

test "under petals or folds that all aim at one pixel, it gets the sky that rays do" (
  aim: Aim,
  petals: Petals,
  is_low: Bool,
  side: Side,
  angle: u8,
) {
  set_time_limit(120s)

  aimed = Aimed { aim, petals, lift: if is_low { 28.0 } else { 56.0 } }
  leaf = folded(
    300,
    pixel_mm,
    over_middle(side, aimed.lift * pixel_mm, F64(angle)),
    (x, y) => pixel_mm * aimed.height(F64(x - 150), F64(y - 150)),
    (x, y) => aimed.opacity(x - 150, y - 150),
  )

  expect leaf.printed(side).is_near(leaf.traced(), sky_limit)
}

// Bounds on rounding along one of a cutout's axes. `cell` is a cell's width, and lengths are in
// millimeters.

import ../geometry { fits, is_by, is_unit }

// The cell that a place is in, if the place is measured in cells.
pub spec fn index(place: F64) -> Int { place.floor().to_int() else 0 }

pub proof fn index_is_floor(place: F64) {
  require place.abs() <= 1e10

  claim index(place).abs() <= 10_000_000_001
  claim F64(index(place)) == place.floor()
  claim F64(index(place)) <= place <= F64(index(place) + 1)

  prove place.floor().to_int() is some(k) and F64(k) == place.floor()
  prove F64(index(place) + 1) == F64(index(place)) + 1.0
  prove place <= place.floor() + 1.0
}

pub proof fn index_in_range(place: F64, last: Size) {
  require place.abs() <= 1e10

  claim place.floor().to_int(0, last) == if 0 <= index(place) <= last { index(place) } else { none }
}

// Whether `cells` cells come to `mm`, to within `error`.
pub spec fn comes_to(cells: F64, cell: F64, mm: F64, error: F64) -> Bool {
  cells.abs() <= 4e9
    and mm.abs() <= 3e6
    and 0.001 <= cell <= 1e4
    and (cells * cell - mm).abs() <= error
}

pub proof fn in_cells_is_close(own: F64, count: Int, cell: F64) {
  require own.abs() <= 2.1e6 and 0.001 <= cell <= 1e4 and fits(count, cell)

  claim comes_to(own / cell + F64(count) / 2.0, cell, own + F64(count) * cell / 2.0, 2e-9)
}

pub proof fn index_is_close(place: F64, step: F64, cell: F64, mm: F64, step_mm: F64) {
  require comes_to(place, cell, mm, 2e-9) and comes_to(step, cell, step_mm, 4e-12)
  require step.abs() <= 0.001 and step_mm.abs() <= 1e-6

  claim is_by(mm + step_mm, index(place + step), cell, 8e-9)

  index_is_floor(place + step)
  prove (place * cell).abs() <= 3.1e6
  prove ((place + step) * cell - (place * cell + step * cell)).abs() <= 2e-9
  spec k = F64(index(place + step))
  prove ((place + step) * cell - (mm + step_mm)).abs() <= 6e-9
  scaling_keeps_order(k, place + step, cell)
  scaling_keeps_order(place + step, F64(index(place + step) + 1), cell)
}

// If one place is plainly before another, then so is its cell, unless they're in the same one.
pub proof fn cells_are_in_order(first: Int, second: Int, cell: F64) {
  require 0.001 <= cell <= 1e4 and first.abs() <= 20_000_000_000 and second.abs() <= 20_000_000_000
  require F64(first) * cell < F64(second + 1) * cell

  claim first <= second

  if first > second { scaling_keeps_order(F64(second + 1), F64(first), cell) }
}

pub proof fn scaling_keeps_order(low: F64, high: F64, cell: F64) {
  require -1e11 <= low <= high <= 1e11 and 0.001 <= cell <= 1e4

  claim low * cell <= high * cell
}

// The whole number that a sine or a cosine of a right angle stands for.
pub spec fn whole(part: F64) -> Int {
  if part > 0.5 { 1 } else if part < -0.5 { -1 } else { 0 }
}

pub proof fn right_angle_is_whole(a: F64, b: F64) {
  require is_unit(a, b) and min(a.abs(), b.abs()) <= 1e-12

  claim (a - F64(whole(a))).abs() <= 1e-12 and (b - F64(whole(b))).abs() <= 1e-12
  claim whole(a).abs() + whole(b).abs() == 1
}

// Moving by (x, y) pixels moves a whole number of cells along an axis that points (a, b).
pub proof fn pixels_are_cells(
  a: F64,
  b: F64,
  x: Size,
  y: Size,
  pixel: F64,
  cell: F64,
  from_mm: F64,
  to_mm: F64,
) {
  spec right = F64(x) * pixel
  spec down = F64(y) * pixel

  require is_unit(a, b) and min(a.abs(), b.abs()) <= 1e-12
  require 0.001 <= pixel <= 1000.0 and 0.001 <= cell <= 1e4 and (cell / pixel - 1.0).abs() <= 1e-12
  require x <= 10_000_000 and y <= 10_000_000 and right <= 10_000.0 and down <= 10_000.0
  require from_mm.abs() <= 3e6
    and to_mm.abs() <= 3e6
    and (to_mm - from_mm - (a * right + b * down)).abs() <= 4e-9

  spec cells = whole(a) * x + whole(b) * y

  claim (F64(cells) * cell).abs() <= 2e4
  claim cells.abs() <= 10_000_000 and (to_mm - from_mm - F64(cells) * cell).abs() <= 3.3e-8

  right_angle_is_whole(a, b)
  prove (cell - pixel).abs() <= 1.01e-12 * pixel
  prove (F64(x) * cell - right).abs() <= 1.05e-8
  prove (F64(y) * cell - down).abs() <= 1.05e-8
  prove (a * right + b * down - F64(cells) * cell).abs() <= 3.1e-8 by { cases whole(a) == 0 }
}

// The nudge that takes the first pixel to the middle of its cell does the same for any other.
pub proof fn first_decides(
  first: F64,
  here: F64,
  step: F64,
  cell: F64,
  first_mm: F64,
  here_mm: F64,
  step_mm: F64,
  cells: Int,
) {
  require comes_to(first, cell, first_mm, 2e-9) and comes_to(here, cell, here_mm, 2e-9)
  require comes_to(step, cell, step_mm, 1e-12) and step.abs() <= 0.001 and step_mm.abs() <= 1e-6
  require (F64(cells) * cell).abs() <= 2e4
  require cells.abs() <= 10_000_000 and (here_mm - first_mm - F64(cells) * cell).abs() <= 3.3e-8

  spec nudge = (first + step).floor() + 0.5 - first

  claim nudge.abs() <= 2.0 and index(here + nudge) == index(first + step) + cells
  claim is_by(here_mm + step_mm, index(here + nudge), cell, 5e-8)

  spec k = index(first + step)
  index_is_floor(first + step)
  index_is_close(first, step, cell, first_mm, step_mm)
  millimeters_to_cells(first, here, F64(cells), cell, first_mm, here_mm)
  lands_midway(first, here, (first + step).floor(), F64(cells))
  middle_has_index(here + nudge, k, cells)
  moves_along(first_mm, here_mm, step_mm, k, cells, cell)
}

proof fn millimeters_to_cells(
  first: F64,
  here: F64,
  cells: F64,
  cell: F64,
  first_mm: F64,
  here_mm: F64,
) {
  require comes_to(first, cell, first_mm, 2e-9) and comes_to(here, cell, here_mm, 2e-9)
  require cells.abs() <= 1e7 and (here_mm - first_mm - cells * cell).abs() <= 3.3e-8

  claim (here - first - cells).abs() <= 0.01

  gap_in_cells(here, first, cells, cell)
}

proof fn gap_in_cells(here: F64, first: F64, cells: F64, cell: F64) {
  require here.abs() <= 4e9 and first.abs() <= 4e9 and cells.abs() <= 1e7 and 0.001 <= cell <= 1e4
  require (here * cell - first * cell - cells * cell).abs() <= 1e-6

  claim (here - first - cells).abs() <= 0.01

  prove ((here * cell - first * cell - cells * cell) / cell - (here - first - cells)).abs() <= 0.001
}

proof fn lands_midway(first: F64, here: F64, floor: F64, cells: F64) {
  require here.abs() <= 4e9
    and first.abs() <= 4e9
    and cells.abs() <= 1e7
    and (floor - first).abs() <= 1.1
  require (here - first - cells).abs() <= 0.01

  claim (floor + 0.5 - first).abs() <= 2.0
  claim (here + (floor + 0.5 - first) - (floor + cells + 0.5)).abs() <= 0.1
}

proof fn middle_has_index(place: F64, first: Int, cells: Int) {
  require first.abs() <= 5_000_000_000 and cells.abs() <= 10_000_000
  require (place - (F64(first) + F64(cells) + 0.5)).abs() <= 0.1

  claim index(place) == first + cells

  index_is_floor(place)
}

proof fn moves_along(from_mm: F64, to_mm: F64, step_mm: F64, from: Int, cells: Int, cell: F64) {
  require from_mm.abs() <= 3e6 and to_mm.abs() <= 3e6 and step_mm.abs() <= 1e-6
  require from.abs() <= 5_000_000_000 and cells.abs() <= 10_000_000 and 0.001 <= cell <= 1e4
  require is_by(from_mm + step_mm, from, cell, 8e-9) and (F64(cells) * cell).abs() <= 2e4
  require (to_mm - from_mm - F64(cells) * cell).abs() <= 3.3e-8

  claim is_by(to_mm + step_mm, from + cells, cell, 5e-8)

  prove (F64(from) * cell).abs() <= 3.2e6

  products_add(from, cells, cell)
  products_add(from + 1, cells, cell)
}

proof fn products_add(from: Int, cells: Int, cell: F64) {
  require from.abs() <= 6_000_000_000 and cells.abs() <= 10_000_000 and 0.001 <= cell <= 1e4
  require (F64(from) * cell).abs() <= 3.3e6 and (F64(cells) * cell).abs() <= 2e4

  claim (F64(from + cells) * cell - (F64(from) * cell + F64(cells) * cell)).abs() <= 3e-9 by {
    cases from >= 0
    cases cells >= 0
    cases from + cells >= 0
  }
}

pub proof fn quarter_turn_is_unit(cos: F64, sin: F64) {
  require is_unit(cos, sin)

  claim is_unit(-sin, cos)

  prove -sin * -sin == sin * sin
}

// How much farther along an axis that points (a, b) one pixel's center is than the first's.
pub proof fn centers_differ(
  a: F64,
  b: F64,
  x: F64,
  y: F64,
  pixel: F64,
  x_mm: F64,
  y_mm: F64,
  half: F64,
) {
  require a.abs() <= 1.0 and b.abs() <= 1.0 and x_mm.abs() <= 1e6 and y_mm.abs() <= 1e6
  require 0.001 <= pixel <= 1000.0 and 0.0 <= half <= 1e4
  require 0.0 <= x <= 1e7 and 0.0 <= y <= 1e7 and x * pixel <= 10_000.0 and y * pixel <= 10_000.0

  spec first = (a * (0.5 * pixel - x_mm) + b * (0.5 * pixel - y_mm)) + half
  spec here = (a * ((x + 0.5) * pixel - x_mm) + b * ((y + 0.5) * pixel - y_mm)) + half

  claim (here - first - (a * (x * pixel) + b * (y * pixel))).abs() <= 4e-9
}

pub proof fn margin_widens(mm: F64, at: Int, cell: F64, margin: F64, wider: F64) {
  require 0.001 <= cell <= 1e4 and 0.0 <= margin <= wider <= 1.0 and is_by(mm, at, cell, margin)

  claim is_by(mm, at, cell, wider)
}

pub proof fn terms_swap(cos: F64, sin: F64, dx: F64, dy: F64) {
  require cos.abs() <= 1.0 and sin.abs() <= 1.0 and dx.abs() <= 1.1e6 and dy.abs() <= 1.1e6

  claim identical(cos * dy - sin * dx, -sin * dx + cos * dy)
}

pub proof fn nudge_is_small(place: F64, nudge: F64) {
  require place.abs() <= 4e9 and nudge.abs() <= 2.0

  claim (place + nudge).abs() <= 1e10
}

pub proof fn step_is_short(mm: F64, step_mm: F64, at: Int, cell: F64) {
  require mm.abs() <= 3e6 and step_mm.abs() <= 1e-7 and 0.001 <= cell <= 1e4
  require is_by(mm + step_mm, at, cell, 5e-8)

  claim is_by(mm, at, cell, 1.6e-7)
}

// A place that's `own` from the shape's middle, and by one of its cells, is within its rim.
pub proof fn is_within_rim(own: F64, at: Int, count: Int, cell: F64) {
  spec half = F64(count) * cell / 2.0

  require own.abs() <= 2.1e6 and 0.001 <= cell <= 1e4 and fits(count, cell) and 0 <= at < count
  require is_by(own + half, at, cell, 2e-7)

  claim own.abs() <= half + 0.0 + 1e-6 and 0.0 <= half + 0.0 <= 1e4
}

// What's within a turned rectangle is within the upright one around it.
pub proof fn is_within_reach(
  cos: F64,
  sin: F64,
  dx: F64,
  dy: F64,
  half_width: F64,
  half_height: F64,
) {
  spec along = cos * dx + sin * dy
  spec across = cos * dy - sin * dx

  require is_unit(cos, sin) and dx.abs() <= 1.1e6 and dy.abs() <= 1.1e6
  require 0.0 <= half_width <= 1e4 and along.abs() <= half_width + 1e-6
  require 0.0 <= half_height <= 1e4 and across.abs() <= half_height + 1e-6

  claim dx.abs() <= cos.abs() * half_width + sin.abs() * half_height + 1e-5
  claim dy.abs() <= sin.abs() * half_width + cos.abs() * half_height + 1e-5

  prove (cos * along - sin * across - dx).abs() <= 1e-7
  prove (sin * along + cos * across - dy).abs() <= 1e-7
}

pub proof fn stays_within_reach(center: F64, point: F64, middle: F64, reach: F64) {
  require point.abs() <= 2e4 and middle.abs() <= 1e6 and 0.0 <= reach <= 3e4
  require (point - center).abs() <= 4e-7 and (point - middle).abs() <= reach + 1e-5

  claim (center - middle).abs() <= reach + 2e-5
}

// The pixel `x` is in the window around `middle` if its center is within `reach` of there.
pub proof fn window_has(x: Size, count: Size, pixel: F64, middle: F64, reach: F64) {
  spec center = (F64(x) + 0.5) * pixel
  spec low = (middle - 0.0 - reach) / pixel
  spec high = (middle - 0.0 + reach) / pixel

  require x < count <= 10_000_000 and 0.001 <= pixel <= 1000.0 and center <= 10_001.0
  require middle.abs() <= 1e6 and 0.0 <= reach <= 3e4 and (center - middle).abs() <= reach + 2e-5

  claim low.floor().to_int_clamped(0, count) <= x < high.ceil().to_int_clamped(0, count)

  rounds_outward(low, high, x, count)
}

proof fn rounds_outward(low: F64, high: F64, x: Size, count: Size) {
  require x < count <= 10_000_000 and -1e10 <= low <= F64(x) + 0.6 and F64(x) + 0.4 <= high <= 1e10

  claim low.floor().to_int_clamped(0, count) <= x
  claim x < high.ceil().to_int_clamped(0, count)
}

pub proof fn quarter_is_close(nearness: F64, cell: F64) {
  require 1e-7 <= nearness <= 1.000001e-7 and 0.001 <= cell <= 1e4

  spec reach = nearness / 4.0 / cell

  claim 0.0 <= reach <= 0.001
  claim comes_to(reach, cell, 2.5e-8, 1e-12) and comes_to(-reach, cell, -2.5e-8, 1e-12)
}

pub proof fn corner_is_by(place: F64, nudge: F64, cell: F64, mm: F64) {
  require comes_to(place, cell, mm, 2e-9) and nudge.abs() <= 0.001
  require comes_to(nudge, cell, 2.5e-8, 1e-12) or comes_to(nudge, cell, -2.5e-8, 1e-12)

  claim is_by(mm, index(place + nudge), cell, 2e-7) and (place + nudge).abs() <= 1e10

  spec nudge_mm = if comes_to(nudge, cell, 2.5e-8, 1e-12) { 2.5e-8 } else { -2.5e-8 }
  index_is_close(place, nudge, cell, mm, nudge_mm)
}

// Looking `reach` each way finds the cell `at` between the two, if the place is plainly within
// that reach of it.
pub proof fn reach_brackets(
  place: F64,
  reach: F64,
  cell: F64,
  mm: F64,
  reach_mm: F64,
  at: Int,
  margin: F64,
) {
  require comes_to(place, cell, mm, 2e-9) and is_by(mm, at, cell, margin)
  require comes_to(reach, cell, reach_mm, 3e-12) and 0.0 <= reach <= 0.001
  require 0.0 <= margin <= 1e-6 and margin + 1.4e-8 <= reach_mm <= 1e-6

  spec low = index(place - reach)
  spec high = index(place + reach)

  claim low <= at <= high <= low + 1
  claim (place - reach).abs() <= 1e10 and (place + reach).abs() <= 1e10

  index_is_floor(place - reach)
  index_is_floor(place + reach)
  index_is_close(place, -reach, cell, mm, -reach_mm)
  index_is_close(place, reach, cell, mm, reach_mm)
  edges_cross(F64(low) * cell, F64(at + 1) * cell, mm, reach_mm, margin)
  edges_cross_back(F64(at) * cell, F64(high + 1) * cell, mm, reach_mm, margin)
  cells_are_in_order(low, at, cell)
  cells_are_in_order(at, high, cell)
  short_reach_spans_two(place, reach)
}

proof fn short_reach_spans_two(place: F64, reach: F64) {
  require place.abs() <= 4e9 and 0.0 <= reach <= 0.001

  claim index(place + reach) <= index(place - reach) + 1

  index_is_floor(place - reach)
  index_is_floor(place + reach)
  prove F64(index(place + reach)) <= F64(index(place - reach) + 1) + 0.5
}

proof fn edges_cross(start: F64, end: F64, mm: F64, reach_mm: F64, margin: F64) {
  require start.abs() <= 1e15 and end.abs() <= 1e15 and mm.abs() <= 3e6
  require 0.0 <= margin <= 1e-6 and margin + 1.4e-8 <= reach_mm <= 1e-6
  require start - 8e-9 <= mm + -reach_mm and mm <= end + margin

  claim start < end
}

proof fn edges_cross_back(start: F64, end: F64, mm: F64, reach_mm: F64, margin: F64) {
  require start.abs() <= 1e15 and end.abs() <= 1e15 and mm.abs() <= 3e6
  require 0.0 <= margin <= 1e-6 and margin + 1.4e-8 <= reach_mm <= 1e-6
  require start - margin <= mm and mm + reach_mm <= end + 8e-9

  claim start < end
}

// If a place is by two different cells, a border is within two steps of it.
pub proof fn border_is_between(
  place: F64,
  step: F64,
  cell: F64,
  mm: F64,
  step_mm: F64,
  found: Int,
  other: Int,
) {
  require comes_to(place, cell, mm, 2e-9) and comes_to(step, cell, step_mm, 1e-12)
  require step_mm.abs() == 1e-7 and step.abs() <= 2e-4
  require is_by(mm, found, cell, 1.6e-7) and is_by(mm, other, cell, 1e-8) and found != other

  spec reach = 2.0 * step.abs()

  claim (place - reach).floor() < (place + reach).floor()

  prove comes_to(reach, cell, 2e-7, 3e-12) by { cases step >= 0.0 }
  reach_brackets(place, reach, cell, mm, 2e-7, found, 1.6e-7)
  reach_brackets(place, reach, cell, mm, 2e-7, other, 1e-8)
  index_is_floor(place - reach)
  index_is_floor(place + reach)
}

// Pictures that are made of square cells, as the paper and the cutouts are.

import ../problem { Problem }

// Limits on lengths keep infinities out of the geometry.
const min_pitch_mm = 0.001
pub const max_length_mm = 1e6

pub type Side = Int where 1 <= it <= 1 << 56

// Each cell is `pitch_mm` wide.
pub data Grid { width: Side, height: Side, pitch_mm: F64 } where width * height <= 1 << 56

pub spec fn is_valid(width: Int, height: Int, pitch_mm: F64, count: Int) -> Bool {
  width >= 1 and height >= 1 and width * height == count and 0.001 <= pitch_mm <= 1e6
}

// Checks the measurements that were given for an array of `count` cells.
pub fn Grid.new(width: Int, height: Int, pitch_mm: F64, count: Size) -> Grid fails Problem {
  claim succeeds == is_valid(width, height, pitch_mm, count)
  claim if succeeds { result.width * result.height == count }
  claim if succeeds {
    result.width == width and result.height == height and identical(result.pitch_mm, pitch_mm)
  }

  if not (1 <= width <= count and 1 <= height <= count) { fail :bad_size }
  if width.checked_mul(height) != count { fail :bad_size }
  if not min_pitch_mm <= pitch_mm <= max_length_mm { fail :bad_length }
  Grid { width, height, pitch_mm }
}

// A place or a displacement, with x to the right and y downward.
pub data Point { x: F64, y: F64 }

pub fn Point.plus(self, other: Point) -> Point { Point { x: @x + other.x, y: @y + other.y } }

pub fn Point.minus(self, other: Point) -> Point { Point { x: @x - other.x, y: @y - other.y } }

pub fn Point.midway_to(self, other: Point) -> Point { @plus(other).times(0.5) }

pub fn Point.abs(self) -> Point { Point { x: @x.abs(), y: @y.abs() } }

pub fn Point.dot(self, other: Point) -> F64 { @x * other.x + @y * other.y }

pub fn Point.squared(self) -> F64 { @x * @x + @y * @y }

pub fn Point.length(self) -> F64 { @squared().sqrt() }

pub fn Point.times(self, factor: F64) -> Point { Point { x: @x * factor, y: @y * factor } }

// The center of a cell, in millimeters from the top left corner.
pub fn Grid.center(self, x: Int, y: Int) -> Point {
  Point { x: (F64(x) + 0.5) * @pitch_mm, y: (F64(y) + 0.5) * @pitch_mm }
}

// The cells in the columns `left..right` of the rows `top..bottom`.
pub data Window { left: Size, right: Size, top: Size, bottom: Size }

pub fn Window.has_row(self, y: Int) -> Bool { @top <= y < @bottom }

pub fn Window.has(self, x: Int, y: Int) -> Bool { @has_row(y) and @left <= x < @right }

pub fn Window.is_empty(self) -> Bool { @left >= @right or @top >= @bottom }

pub fn Window.shares_rows_with(self, other: Window) -> Bool {
  @top < other.bottom and other.top < @bottom
}

pub fn Window.contains(self, other: Window) -> Bool {
  @left <= other.left and other.right <= @right and @top <= other.top and other.bottom <= @bottom
}

// The cells that are in both.
pub fn Window.within(self, other: Window) -> Window {
  Window {
    left: max(@left, other.left),
    right: min(@right, other.right),
    top: max(@top, other.top),
    bottom: min(@bottom, other.bottom),
  }
}

// The cells that touch the rectangle that extends `reach` millimeters each way from `center`.
pub fn Grid.window(self, center: Point, reach: Point) -> Window {
  claim result.left <= @width and result.right <= @width and result.bottom <= @height

  Window {
    left: ((center.x - reach.x) / @pitch_mm).floor().to_int_clamped(0, @width),
    right: ((center.x + reach.x) / @pitch_mm).ceil().to_int_clamped(0, @width),
    top: ((center.y - reach.y) / @pitch_mm).floor().to_int_clamped(0, @height),
    bottom: ((center.y + reach.y) / @pitch_mm).ceil().to_int_clamped(0, @height),
  }
}

// The same, for a rectangle that's measured in cells. On a grid whose cells are 1 mm wide, cells
// and millimeters are the same thing.
pub inline fn Grid.window_in_cells(self, center: Point, reach: Point) -> Window {
  Grid { ..self, pitch_mm: 1.0 }.window(center, reach)
}

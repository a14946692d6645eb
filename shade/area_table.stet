// A summed-area table, which adds up a picture over any rectangle in constant time. That makes a
// wide blur as cheap as a narrow one.

import ./grid { Grid, Point, Side, Window }

type Sum = Int where 0 <= it <= 1 << 60

pub type AreaTable {
  pub readonly width: Side,
  pub readonly height: Side,
  // The sum at each cell corner is that of all the cells above it and to its left.
  sums: List<Sum>,
  // For each cell, the side of the largest square of equal cells that has it at its bottom right.
  even_sides: List<u8>,
} where sums.size == (width + 1) * (height + 1) and even_sides.size == width * height

pub fn AreaTable.new(grid: Grid, cells: [u8]) -> AreaTable {
  require cells.size == grid.width * grid.height

  stride = grid.width + 1
  var sums = List<Sum>.filled(stride * (grid.height + 1), 0)
  for y in 0..grid.height {
    invariant every k, sum in sums { sum <= 255 * k }

    var row_sum = 0
    for x in 0..grid.width {
      invariant 0 <= row_sum <= 255 * x and every k, sum in sums { sum <= 255 * k }

      row_sum += cells[y * grid.width + x]
      sums[(y + 1) * stride + x + 1] = sums[y * stride + x + 1] + row_sum
    }
  }

  AreaTable { width: grid.width, height: grid.height, sums, even_sides: even_sides(grid, cells) }
}

// Sides stop growing at 255.
fn even_sides(grid: Grid, cells: [u8]) -> List<u8> {
  require cells.size == grid.width * grid.height

  claim result.size == cells.size

  var sides = List.filled(cells.size, u8(1))
  for y in 1..grid.height {
    for i in y * grid.width + 1..(y + 1) * grid.width {
      above = i - grid.width
      if cells[i] == cells[i - 1] and cells[i] == cells[above] and cells[i] == cells[above - 1] {
        sides[i] = min(min(sides[i - 1], sides[above]), min(sides[above - 1], 254)) + 1
      }
    }
  }

  sides
}

// Whether the cells are known to be all equal. They may be anyway.
pub inline fn AreaTable.is_even(self, cells: Window) -> Bool {
  require cells.left < cells.right <= @width and cells.top < cells.bottom <= @height

  side = max(cells.right - cells.left, cells.bottom - cells.top)
  @even_sides[(cells.bottom - 1) * @width + cells.right - 1] >= side
}

// Adds up the rectangle that extends `reach` cells each way from `center`. A cell that's partly
// inside counts in part, and what's outside the picture counts as 0.
pub fn AreaTable.sum(self, center: Point, reach: Point) -> F64 {
  columns = span(center.x, reach.x, @width) else return 0.0
  rows = span(center.y, reach.y, @height) else return 0.0

  // Each block is summed in integers before it's weighted, since a small difference between large
  // floats would be mostly rounding error.
  var total = 0.0
  for j in 0..3 {
    for i in 0..3 {
      block = @block(columns.cuts[i], columns.cuts[i + 1], rows.cuts[j], rows.cuts[j + 1])
      total += F64(block) * columns.weights[i] * rows.weights[j]
    }
  }

  total
}

// Adds up whole cells.
pub fn AreaTable.total(self, cells: Window) -> Int {
  require cells.left <= cells.right <= @width and cells.top <= cells.bottom <= @height

  @block(cells.left, cells.right, cells.top, cells.bottom)
}

inline fn AreaTable.block(self, left: Size, right: Size, top: Size, bottom: Size) -> Int {
  (above, below) = (top * (@width + 1), bottom * (@width + 1))
  (@sums[below + right] - @sums[below + left]) - (@sums[above + right] - @sums[above + left])
}

// An interval that's cut into its first cell, the whole cells after that, and its last cell. The
// weights say how much of each of those is inside it.
type Span { cuts: [Size; 4], weights: [F64; 3] }

inline fn span(center: F64, reach: F64, size: Side) -> Span? {
  (low, high) = (max(center - reach, 0.0), min(center + reach, F64(size)))
  if not low < high { return none }

  (first, last) = (low.to_int_clamped(0, size - 1), high.to_int_clamped(0, size - 1))
  if first == last {
    return Span { cuts: [first, first + 1, first + 1, first + 1], weights: [high - low, 0.0, 0.0] }
  }

  Span {
    cuts: [first, first + 1, last, last + 1],
    weights: [F64(first + 1) - low, 1.0, high - F64(last)],
  }
}

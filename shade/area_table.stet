// A summed-area table, which adds up a cutout's opacity over any rectangle in constant time. That
// lets a wide blur take the cells in blocks, and tells at once when a rectangle is wholly clear.

import ./grid { Grid, Side, Window }
import ./opacity { opaque }

type Sum = Int where 0 <= it <= 1 << 60

pub type AreaTable {
  pub readonly width: Side,
  pub readonly height: Side,
  // The sum at each cell corner is that of all the cells above it and to its left.
  sums: List<Sum>,
  // For each cell, the side of the largest square of equal cells that has it at its bottom right.
  even_sides: List<u8>,
} where sums.size == (width + 1) * (height + 1) and even_sides.size == width * height

pub fn AreaTable.new(grid: Grid, cells: [u8]) -> AreaTable {
  require cells.size == grid.width * grid.height

  stride = grid.width + 1
  var sums = List<Sum>.filled(stride * (grid.height + 1), 0)
  for y in 0..grid.height {
    invariant every k, sum in sums { sum <= opaque * k }

    var row_sum = 0
    for x in 0..grid.width {
      invariant 0 <= row_sum <= opaque * x and every k, sum in sums { sum <= opaque * k }

      row_sum += cells[y * grid.width + x]
      sums[(y + 1) * stride + x + 1] = sums[y * stride + x + 1] + row_sum
    }
  }

  AreaTable { width: grid.width, height: grid.height, sums, even_sides: even_sides(grid, cells) }
}

// Sides stop growing at the most that a byte can hold.
const max_even_side = 255

fn even_sides(grid: Grid, cells: [u8]) -> List<u8> {
  require cells.size == grid.width * grid.height

  claim result.size == cells.size

  var sides = List.filled(cells.size, u8(1))
  for y in 1..grid.height {
    for i in y * grid.width + 1..(y + 1) * grid.width {
      above = i - grid.width
      if cells[i] == cells[i - 1] and cells[i] == cells[above] and cells[i] == cells[above - 1] {
        sides[i] =
          min(min(sides[i - 1], sides[above]), min(sides[above - 1], max_even_side - 1)) + 1
      }
    }
  }

  sides
}

// Whether the cells are known to be all equal. They may be anyway.
pub inline fn AreaTable.is_even(self, cells: Window) -> Bool {
  require cells.left < cells.right <= @width and cells.top < cells.bottom <= @height

  side = max(cells.right - cells.left, cells.bottom - cells.top)
  @even_sides[(cells.bottom - 1) * @width + cells.right - 1] >= side
}

pub inline fn AreaTable.total(self, cells: Window) -> Int {
  require cells.left <= cells.right <= @width and cells.top <= cells.bottom <= @height

  (above, below) = (cells.top * (@width + 1), cells.bottom * (@width + 1))
  (@sums[below + cells.right] - @sums[below + cells.left])
    - (@sums[above + cells.right] - @sums[above + cells.left])
}

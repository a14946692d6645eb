// How much of the cell that begins at `cell` is within `reach` of `center`.
fn overlap(cell: Int, center: F64, reach: F64) -> F64 {
  max(0.0, min(F64(cell + 1), center + reach) - max(F64(cell), center - reach))
}

test "a sum matches one that visits every cell" (cells: [u8; 20], x: i8, y: i8, dx: u8, dy: u8) {
  center = Point { x: 2.5 + F64(x) / 20.0, y: 2.0 + F64(y) / 20.0 }
  reach = Point { x: F64(dx) / 40.0, y: F64(dy) / 40.0 }
  var expected = 0.0
  for i, cell in cells {
    expected += F64(cell) * overlap(i % 5, center.x, reach.x) * overlap(i / 5, center.y, reach.y)
  }

  sums = AreaTable.new(Grid.new(5, 4, 1.0, 20), cells)
  expect sums.sum(center, reach).is_near(expected, 1e-9)
}

test "a speck in the far corner of a large picture isn't lost to rounding" {
  sums = AreaTable.new(Grid.new(300, 300, 1.0, 90_000), List.filled(90_000, u8(255)))
  speck = sums.sum(Point { x: 299.5, y: 299.5 }, Point { x: 1e-6, y: 1e-6 })
  expect (speck / 4e-12).is_near(255.0, 1e-3)
}

test "cells are even only if they're all equal, and a square of equal ones always is" (
  is_marked: [u8; 20],
) {
  cells = is_marked.map(mark => u8(if mark % 8 == 1 { 9 } else { 7 }))
  sums = AreaTable.new(Grid.new(5, 4, 1.0, 20), cells)
  for first in 0..20 {
    for last in first..20 {
      window = Window { left: first % 5, right: last % 5 + 1, top: first / 5, bottom: last / 5 + 1 }
      if window.left >= window.right { continue }
      are_equal = List
        .filled_by(20, i => i)
        .all(i => not window.has(i % 5, i / 5) or cells[i] == cells[first])
      is_square = window.right - window.left == window.bottom - window.top
      expect sums.is_even(window) == are_equal or (are_equal and not is_square)
    }
  }
}

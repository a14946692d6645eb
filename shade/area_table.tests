test "cells are even only if they're all equal, and a square of equal ones always is" (
  is_marked: [u8; 20],
) {
  cells = is_marked.map(mark => u8(if mark % 8 == 1 { 9 } else { 7 }))
  sums = AreaTable.new(Grid.new(5, 4, 1.0, 20), cells)
  for first in 0..20 {
    for last in first..20 {
      window = Window { left: first % 5, right: last % 5 + 1, top: first / 5, bottom: last / 5 + 1 }
      if window.left >= window.right { continue }
      are_equal = List
        .filled_by(20, i => i)
        .all(i => not window.has(i % 5, i / 5) or cells[i] == cells[first])
      is_square = window.right - window.left == window.bottom - window.top
      expect sums.is_even(window) == are_equal or (are_equal and not is_square)
    }
  }
}

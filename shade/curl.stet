// How a cutout bends away from the level of its pose.

import ../problem { Problem }
import ./grid { Grid, max_length_mm }

// A height in millimeters for each corner of the cells, row by row.
pub type Curl { pub readonly cells: Grid, pub readonly heights: List<F64> }
  where heights.size == (cells.width + 1) * (cells.height + 1)

// Returns none if the heights are all 0, so that such a curl is just like no curl.
pub fn Curl.of(cells: Grid, heights: [F64]) -> Curl? fails Problem {
  if heights.size != (cells.width + 1) * (cells.height + 1) { fail :bad_curl_size }
  if not heights.all(mm => 0.0 <= mm <= max_length_mm) { fail :bad_height }
  if heights.all(mm => mm == 0.0) { return none }

  Curl { cells, heights }
}

inline fn Curl.corner(self, x: Size, y: Size) -> F64 {
  require x <= @cells.width, y <= @cells.height

  @heights[y * (@cells.width + 1) + x]
}

// Whether any corner of the cell (x, y) is above 0.
pub fn Curl.raises(self, x: Size, y: Size) -> Bool {
  require x < @cells.width, y < @cells.height

  @corner(x, y) != 0.0
    or @corner(x + 1, y) != 0.0
    or @corner(x, y + 1) != 0.0
    or @corner(x + 1, y + 1) != 0.0
}

// The pixels whose light is being worked out: all of the paper's, or just those of a mark. They go
// row by row, and every list of views has an item for each. Only this file tells the two apart.

import ./grid { Grid, Window }
import ./tiles { TileSet, all_tiles, is_for, is_in, tiles_around }

pub type Pixels {
  pub readonly paper: Grid,
  // Their indexes in the paper, unless they're all of it.
  spots: [Size]?,
  // The tiles that have any of them.
  pub readonly tiles: TileSet,
}
  claim if @spots is some(spots) {
    not spots.is_empty()
      and spots.is_sorted()
      and every spot in spots { spot < @paper.width * @paper.height }
  }
  claim is_for(@tiles, @paper)
  claim every i in 0..@size() { is_in(@tiles, @x(i), @y(i)) }

pub fn Pixels.all(paper: Grid) -> Pixels {
  claim identical(result.paper, paper) and result.spots is none

  Pixels { paper, spots: none, tiles: all_tiles(paper) }
}

pub fn Pixels.only(paper: Grid, spots: [Size]) -> Pixels {
  proved require not spots.is_empty() and spots.is_sorted()
  proved require every spot in spots { spot < paper.width * paper.height }

  claim identical(result.paper, paper) and result.spots == spots

  Pixels { paper, spots, tiles: tiles_around(paper, spots) }
}

pub fn Pixels.size(self) -> Size {
  if @spots is some(spots) { spots.size } else { @paper.width * @paper.height }
}

// The index in the paper of the pixel that's `i` from the first of these, and its column and row.
pub inline fn Pixels.index(self, i: Size) -> Size {
  require i < @size()

  if @spots is some(spots) { spots[i] } else { i }
}

pub inline fn Pixels.x(self, i: Size) -> Size {
  require i < @size()

  @index(i) % @paper.width
}

pub inline fn Pixels.y(self, i: Size) -> Size {
  require i < @size()

  @index(i) / @paper.width
}

// The whole rows of the paper that have the pixels `first..end` of these.
pub inline fn Pixels.rows(self, first: Size, end: Size) -> Window {
  require first < end <= @size()

  claim result.top < result.bottom <= @paper.height
  claim every i in first..end { result.has_row(@y(i)) }

  Window { left: 0, right: @paper.width, top: @y(first), bottom: @y(end - 1) + 1 }
}

// How many of these come before the column `x` of the row `y`.
pub inline fn Pixels.count_before(self, x: Size, y: Size) -> Size {
  require x <= @paper.width, y <= @paper.height

  claim result <= @size()
  claim every i in 0..@size() { (i < result) == (@y(i) < y or (@y(i) == y and @x(i) < x)) }

  index = y * @paper.width + x
  if @spots is some(spots) {
    spots.partition_point(spot => spot < index)
  } else {
    min(index, @size())
  }
}

// Changes the items of some of these that are all in the row `y`, beginning with the pixel `first`.
// `change` is given each one's column and row. One loop that asked for each `index`, or one that
// was inlined, was 3% slower.
pub fn Pixels.change_row<T: Plain>(
  self,
  edit items: [T],
  first: Size,
  y: Size,
  change: pure fn(Int, Int, T) -> T,
) {
  proved require first + items.size <= @size() and y < @paper.height
  proved require every i in first..first + items.size { @y(i) == y }

  claim every k, item in items {
    identical(item, change(@x(first + k), @y(first + k), (old items)[k]))
  }

  row_start = y * @paper.width
  if @spots is some(spots) {
    for k, edit item in items { item = change(spots[first + k] - row_start, y, item) }
  } else {
    left = first - row_start
    prove every k in 0..items.size { @x(first + k) == left + k }
    for k, edit item in items { item = change(left + k, y, item) }
  }
}

// The pixels whose light is being worked out: all of the paper's, or just those of a mark.

import ./grid { Band, Grid, Window }

// Raised cutouts' shadows are traced in square tiles, which make up strips across the paper. A tile
// is always traced the same way, so a pixel's light doesn't depend on which others are wanted.
pub const tile_side = 48

// The pixels of the tile that's `column` tiles from the left and `strip` from the top.
pub fn tile_at(paper: Grid, column: Size, strip: Size) -> Window {
  require column <= paper.width / tile_side, strip <= paper.height / tile_side

  (left, top) = (column * tile_side, strip * tile_side)
  Window {
    left,
    right: min(left + tile_side, paper.width),
    top,
    bottom: min(top + tile_side, paper.height),
  }
}

pub type Pixels {
  // The rows of the paper that they're in.
  pub readonly band: Band,
  // Their indexes in the paper, unless they're all of it.
  pub readonly spots: [Size]?,
  // For each strip, whether each of its tiles has any of them.
  pub readonly tiles: List<List<Bool>>,
}
  claim if @spots is none { @band.top == 0 and @band.bottom == @paper().height }
  claim if @spots is some(spots) {
    every spot in spots { @band.start() <= spot < @band.start() + @band.size() }
  }
  claim fit(@tiles, @paper())
  claim every i in 0..@size() { is_in(@tiles, @x(i), @y(i)) }

spec fn fit(tiles: [List<Bool>], paper: Grid) -> Bool {
  tiles.size == paper.height.ceil_div(tile_side)
    and every strip in tiles { strip.size == paper.width.ceil_div(tile_side) }
}

pub spec fn is_in(tiles: [List<Bool>], x: Int, y: Int) -> Bool {
  tiles.get(y / tile_side) is some(strip) and strip.get(x / tile_side) == true
}

pub fn Pixels.all(paper: Grid) -> Pixels {
  claim identical(result.paper(), paper) and result.spots is none

  Pixels { band: Band.whole(paper), spots: none, tiles: tiles_of(paper, true) }
}

pub fn Pixels.only(paper: Grid, spots: [Size]) -> Pixels {
  proved require not spots.is_empty() and spots.is_sorted()
  proved require every spot in spots { spot < paper.width * paper.height }

  claim identical(result.paper(), paper) and result.spots == spots

  var tiles = tiles_of(paper, false)
  for spot in spots {
    tiles[spot / paper.width / tile_side][spot % paper.width / tile_side] = true
  }

  Pixels { band: Band.around(paper, spots[0], spots[spots.size - 1]), spots, tiles }
}

fn tiles_of(paper: Grid, flag: Bool) -> List<List<Bool>> {
  List.filled(paper.height.ceil_div(tile_side), List.filled(paper.width.ceil_div(tile_side), flag))
}

pub inline fn Pixels.paper(self) -> Grid { @band.grid }

pub fn Pixels.size(self) -> Size {
  if @spots is some(spots) { spots.size } else { @paper().width * @paper().height }
}

// The index in the paper of the pixel that's `i` from the first of these, and its column and row.
pub inline fn Pixels.index(self, i: Size) -> Size {
  require i < @size()

  if @spots is some(spots) { spots[i] } else { i }
}

pub inline fn Pixels.x(self, i: Size) -> Size {
  require i < @size()

  @index(i) % @paper().width
}

pub inline fn Pixels.y(self, i: Size) -> Size {
  require i < @size()

  @index(i) / @paper().width
}

// The pixels whose light is being worked out: all of the paper's, or just those of a mark.

import ./grid { Band, Grid }
import ./tiles { TileSet, all_tiles, is_for, is_in, tiles_around }

pub type Pixels {
  // The rows of the paper that they're in.
  pub readonly band: Band,
  // Their indexes in the paper, unless they're all of it.
  pub readonly spots: [Size]?,
  // The tiles that have any of them.
  pub readonly tiles: TileSet,
}
  claim if @spots is none { @band.top == 0 and @band.bottom == @paper().height }
  claim if @spots is some(spots) {
    every spot in spots { @band.start() <= spot < @band.start() + @band.size() }
  }
  claim is_for(@tiles, @paper())
  claim every i in 0..@size() { is_in(@tiles, @x(i), @y(i)) }

pub fn Pixels.all(paper: Grid) -> Pixels {
  claim identical(result.paper(), paper) and result.spots is none

  Pixels { band: Band.whole(paper), spots: none, tiles: all_tiles(paper) }
}

pub fn Pixels.only(paper: Grid, spots: [Size]) -> Pixels {
  proved require not spots.is_empty() and spots.is_sorted()
  proved require every spot in spots { spot < paper.width * paper.height }

  claim identical(result.paper(), paper) and result.spots == spots

  Pixels {
    band: Band.around(paper, spots[0], spots[spots.size - 1]),
    spots,
    tiles: tiles_around(paper, spots),
  }
}

pub inline fn Pixels.paper(self) -> Grid { @band.grid }

pub fn Pixels.size(self) -> Size {
  if @spots is some(spots) { spots.size } else { @paper().width * @paper().height }
}

// The index in the paper of the pixel that's `i` from the first of these, and its column and row.
pub inline fn Pixels.index(self, i: Size) -> Size {
  require i < @size()

  if @spots is some(spots) { spots[i] } else { i }
}

pub inline fn Pixels.x(self, i: Size) -> Size {
  require i < @size()

  @index(i) % @paper().width
}

pub inline fn Pixels.y(self, i: Size) -> Size {
  require i < @size()

  @index(i) / @paper().width
}

// Raised cutouts' shadows are traced in square tiles, which make up strips across the paper. A tile
// is always traced the same way, so a pixel's light doesn't depend on which others are wanted.
//
// A tile is known by its `strip`, counted from the top, and its `column`, counted from the left.

import ./grid { Grid, Window }

pub const tile_side = 48

// Which tile has the pixel (x, y).
pub inline fn column_of(x: Size) -> Size { x / tile_side }

pub inline fn strip_of(y: Size) -> Size { y / tile_side }

// Where that pixel is in its row of the tile, and in the whole tile, which goes row by row.
pub inline fn index_in_row(x: Size) -> Size { x % tile_side }

pub inline fn index_in_tile(x: Size, y: Size) -> Size { y % tile_side * tile_side + x % tile_side }

// A tile's pixels. The paper's edge cuts it short, and beyond the edge it has none.
pub fn tile_at(paper: Grid, column: Size, strip: Size) -> Window {
  (left, top) = (min(column * tile_side, paper.width), min(strip * tile_side, paper.height))
  Window {
    left,
    right: min(left + tile_side, paper.width),
    top,
    bottom: min(top + tile_side, paper.height),
  }
}

// A whole strip's pixels.
pub fn strip_at(paper: Grid, strip: Size) -> Window {
  Window { ..tile_at(paper, 0, strip), right: paper.width }
}

// The pixels of the paper's row `y` that are in one tile.
pub fn row_at(paper: Grid, column: Size, y: Size) -> Window {
  Window { ..tile_at(paper, column, 0), top: y, bottom: min(y + 1, paper.height) }
}

pub fn fits_tile(part: Window) -> Bool {
  0 <= part.right - part.left <= tile_side and 0 <= part.bottom - part.top <= tile_side
}

// Some of the paper's tiles. For each strip, it has a flag for each column.
pub type TileSet = List<List<Bool>>

pub spec fn is_for(tiles: TileSet, paper: Grid) -> Bool {
  tiles.size == paper.height.ceil_div(tile_side)
    and every strip in tiles { strip.size == paper.width.ceil_div(tile_side) }
}

// Whether the pixel (x, y) is in one of the tiles.
pub spec fn is_in(tiles: TileSet, x: Int, y: Int) -> Bool {
  tiles.get(y / tile_side) is some(strip) and strip.get(x / tile_side) == true
}

pub fn all_tiles(paper: Grid) -> TileSet { filled(paper, true) }

// The tiles that have any of the pixels with these indexes.
pub fn tiles_around(paper: Grid, spots: [Size]) -> TileSet {
  proved require every spot in spots { spot < paper.width * paper.height }

  claim is_for(result, paper)
  claim every spot in spots { is_in(result, spot % paper.width, spot / paper.width) }

  var tiles = filled(paper, false)
  for spot in spots {
    tiles[strip_of(spot / paper.width)][column_of(spot % paper.width)] = true
  }

  tiles
}

fn filled(paper: Grid, flag: Bool) -> TileSet {
  List.filled(paper.height.ceil_div(tile_side), List.filled(paper.width.ceil_div(tile_side), flag))
}

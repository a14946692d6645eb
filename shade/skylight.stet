// How much of an evenly bright sky the raised cutouts hide from each pixel. Rays are traced through
// all of them at once, since each can only hide what the others leave.

import ./cutout { Cutout }
import ./floats { blend }
import ./grid { Grid, Point, Window }
import ./pixels { tile_at, tile_side }
import ./skylight/canopy { Canopy }
import ./skylight/directions { max_slope }
import ./skylight/fans
import ./skylight/lattice { Lattice }
import ./skylight/single_rays
import ./skylight/spacing { Steps, step_mm, steps_for }

// The cutouts that are in sight of one strip of the paper, and the pixels that may see each. Each
// tile then looks only at those in its own sight.
pub type Strip { paper: Grid, index: Size, shading: List<(read Cutout, Window)> }
  where index <= paper.height / tile_side

pub fn Strip.new(cutouts: [Cutout?], paper: Grid, index: Size) -> Strip {
  require index <= paper.height / tile_side

  claim terminates

  rows = tile_at(paper, 0, index)
  var shading = List<(read Cutout, Window)>()
  for slot in cutouts {
    cutout = slot else continue
    if cutout.is_flat() { continue }
    mm = max_slope * cutout.top_mm()
    window = cutout.window(paper, Point { x: 0.0, y: 0.0 }, Point { x: mm, y: mm })
    if window.shares_rows_with(rows) { shading.push((cutout, window)) }
  }

  Strip { paper, index, shading }
}

// The fraction of the sky that's hidden from each pixel of a tile, row by row. It's empty if the
// tile sees no cutout.
pub fn Strip.hidden_in_tile(self, column: Size) -> List<F32> {
  claim terminates

  if column > @paper.width / tile_side { return [] }

  tile = tile_at(@paper, column, @index)
  var in_sight = List<read Cutout>()
  for (cutout, window) in @shading {
    if window.left < tile.right and tile.left < window.right { in_sight.push(cutout) }
  }

  if in_sight.is_empty() { [] } else { trace_tile(tile, Canopy.new(in_sight, @paper)) }
}

// Picks the paper's pixel (x, y) out of its tile.
pub inline fn hidden_at(tile: [F32], x: Size, y: Size) -> F64 {
  F64(tile.get(y % tile_side * tile_side + x % tile_side) else 0.0)
}

// Samples cost far more near a curled cutout, and the need for them falls quickly as it rises. So a
// tile that needs at least this many steps is traced in parts, which are each this many pixels
// wide.
const min_divided_steps = 15
const part_side = 16

fn trace_tile(tile: Window, canopy: Canopy) -> List<F32> {
  require fits_tile(tile)

  is_divided = canopy.has_curls() and steps_for(tile, canopy) >= min_divided_steps
  side = if is_divided { part_side } else { tile_side }
  var pixels = List.filled(tile_side * tile_side, F32(0))
  for top in tile.top..tile.bottom by side {
    for left in tile.left..tile.right by side {
      part = Window {
        left,
        right: min(left + side, tile.right),
        top,
        bottom: min(top + side, tile.bottom),
      }

      samples = Samples.trace(part, steps_for(part, canopy), canopy)
      samples.blend_into(edit pixels, tile)
      if not canopy.has_curls() or samples.steps == tile_side { continue }

      // Folds that aim at one spot light it far more than its neighbors, however high they are.
      for kink in samples.kinks() {
        Samples.trace(kink, min(3 * samples.steps, tile_side), canopy).blend_into(edit pixels, tile)
      }
    }
  }

  pixels
}

// The fraction of the sky that's hidden at each step from the first pixel of some part of a tile.
type Samples { part: Window, steps: Steps, grid: Grid, hidden: List<F32> }
  where hidden.size == grid.width * grid.height
    and fits_tile(part)
    and grid.width >= samples_along(part.right - part.left, steps)
    and grid.height >= samples_along(part.bottom - part.top, steps)

fn fits_tile(part: Window) -> Bool {
  0 <= part.right - part.left <= tile_side and 0 <= part.bottom - part.top <= tile_side
}

// How many samples it takes to have one on each side of so many pixels in a line.
inline fn samples_along(pixels: Size, steps: Steps) -> Size {
  require pixels <= tile_side

  max(pixels - 1, 0) * steps / tile_side + 2
}

fn Samples.trace(part: Window, steps: Steps, canopy: Canopy) -> Samples {
  require fits_tile(part)

  claim result.part == part

  // It takes three in a line to show a kink.
  fewest = if not canopy.has_curls() or steps == tile_side { 2 } else { 3 }
  grid = Grid {
    width: max(samples_along(part.right - part.left, steps), fewest),
    height: max(samples_along(part.bottom - part.top, steps), fewest),
    pitch_mm: step_mm(steps, canopy.paper),
  }

  // If each pixel has a sample, nothing is blended in from the last column and row.
  unneeded_lines = if steps == tile_side { 1 } else { 0 }
  lattice = Lattice {
    grid,
    corner: canopy.paper.center(part.left, part.top).minus(grid.center(0, 0)),
    needed_columns: grid.width - unneeded_lines,
    needed_rows: grid.height - unneeded_lines,
  }

  hidden = if canopy.has_curls() {
    fans.trace(lattice, canopy)
  } else {
    single_rays.trace(lattice, canopy.level)
  }

  Samples { part, steps, grid, hidden }
}

inline fn Samples.at(self, i: Size, j: Size) -> F32 {
  require i < @grid.width, j < @grid.height

  @hidden[j * @grid.width + i]
}

// Fills in the part's pixels, among those of its tile.
fn Samples.blend_into(self, edit pixels: [F32], tile: Window) {
  require pixels.size == tile_side * tile_side, fits_tile(tile), tile.contains(@part)

  for y in @part.top..@part.bottom {
    for x in @part.left..@part.right {
      ((i, across), (j, down)) = (split(x - @part.left, @steps), split(y - @part.top, @steps))
      pixels[(y - tile.top) * tile_side + x - tile.left] = blend(
        blend(@at(i, j), @at(i + 1, j), across),
        blend(@at(i, j + 1), @at(i + 1, j + 1), across),
        down,
      )
    }
  }
}

// Blending can be off by about as much as the change from one step to the next itself changes.
const max_kink = 0.04

// The pixels between any four samples that can't be blended.
fn Samples.kinks(self) -> List<Window> {
  claim every kink in result { not kink.is_empty() and @part.contains(kink) }

  var kinks = List<Window>()
  for j in 0..@grid.height - 1 {
    for i in 0..@grid.width - 1 {
      between = Window {
        left: @pixel_at(i, @part.left, @part.right),
        right: @pixel_at(i + 1, @part.left, @part.right),
        top: @pixel_at(j, @part.top, @part.bottom),
        bottom: @pixel_at(j + 1, @part.top, @part.bottom),
      }

      is_kinked =
        @has_kink(i, j) or @has_kink(i + 1, j) or @has_kink(i, j + 1) or @has_kink(i + 1, j + 1)
      if is_kinked and not between.is_empty() { kinks.push(between) }
    }
  }

  kinks
}

// The first of the pixels `first..end` that's at or after a sample, or `end` if none is.
fn Samples.pixel_at(self, sample: Size, first: Size, end: Size) -> Size {
  min(first + (sample * tile_side).ceil_div(@steps), end)
}

fn Samples.has_kink(self, i: Size, j: Size) -> Bool {
  require i < @grid.width, j < @grid.height

  (0 < i < @grid.width - 1 and (@at(i - 1, j) - 2.0 * @at(i, j) + @at(i + 1, j)).abs() > max_kink)
    or (0 < j < @grid.height - 1
      and (@at(i, j - 1) - 2.0 * @at(i, j) + @at(i, j + 1)).abs() > max_kink)
}

// The sample that's at or before a pixel, and how far the pixel is toward the next.
inline fn split(pixels: Size, steps: Steps) -> (Size, F32) {
  require pixels < tile_side

  (pixels * steps / tile_side, F32(pixels * steps % tile_side) / F32(tile_side))
}

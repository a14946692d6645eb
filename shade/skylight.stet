// How much of an evenly bright sky the raised cutouts hide from each pixel. Rays are traced through
// all of them at once, since each can only hide what the others leave.
//
// This file divides the work into tiles and their parts. In skylight/, spacing.stet chooses how
// many samples a part needs, samples.stet blends them, and single_rays.stet and fans.stet trace
// them.

import ./cutout { Cutout }
import ./grid { Grid, Point, Window }
import ./skylight/canopy { Canopy }
import ./skylight/directions { max_slope }
import ./skylight/samples { Samples }
import ./skylight/spacing { steps_for }
import ./tiles { fits_tile, index_in_tile, strip_at, tile_at, tile_side }

// The shadows of all the raised cutouts on one strip of the paper.
pub type SkyShadows {
  paper: Grid,
  strip: Size,
  // The cutouts that are in its sight, and the pixels that may see each. A tile then looks only at
  // those in its own sight.
  shading: List<(read Cutout, Window)>,
}

pub fn SkyShadows.new(cutouts: [Cutout?], paper: Grid, strip: Size) -> SkyShadows {
  claim terminates

  rows = strip_at(paper, strip)
  var shading = List<(read Cutout, Window)>()
  for slot in cutouts {
    cutout = slot else continue
    if cutout.is_flat() { continue }
    mm = max_slope * cutout.top_mm()
    window = cutout.window(paper, Point { x: 0.0, y: 0.0 }, Point { x: mm, y: mm })
    if window.shares_rows_with(rows) { shading.push((cutout, window)) }
  }

  SkyShadows { paper, strip, shading }
}

// The fraction of the sky that's hidden from each pixel of a tile, row by row. It's empty if the
// tile sees no cutout.
pub fn SkyShadows.hidden_in_tile(self, column: Size) -> List<F32> {
  claim terminates

  tile = tile_at(@paper, column, @strip)
  var in_sight = List<read Cutout>()
  for (cutout, window) in @shading {
    if window.left < tile.right and tile.left < window.right { in_sight.push(cutout) }
  }

  if in_sight.is_empty() { [] } else { trace_tile(tile, Canopy.new(in_sight, @paper)) }
}

// Picks the paper's pixel (x, y) out of its tile.
pub inline fn hidden_at(tile: [F32], x: Size, y: Size) -> F64 {
  F64(tile.get(index_in_tile(x, y)) else 0.0)
}

// Samples cost far more near a curled cutout, and the need for them falls quickly as it rises. So a
// tile that needs at least this many steps is traced in parts, which are each this many pixels
// wide.
const min_divided_steps = 15
const part_side = 16

fn trace_tile(tile: Window, canopy: Canopy) -> List<F32> {
  require fits_tile(tile)

  is_divided = canopy.has_curls() and steps_for(tile, canopy) >= min_divided_steps
  side = if is_divided { part_side } else { tile_side }
  var pixels = List.filled(tile_side * tile_side, F32(0))
  for top in tile.top..tile.bottom by side {
    for left in tile.left..tile.right by side {
      part = Window {
        left,
        right: min(left + side, tile.right),
        top,
        bottom: min(top + side, tile.bottom),
      }

      steps = steps_for(part, canopy)
      samples = Samples.trace(part, steps, canopy)
      samples.blend_into(edit pixels)
      if not canopy.has_curls() or steps == tile_side { continue }

      // Folds that aim at one spot light it far more than its neighbors, however high they are.
      for kink in samples.kinks() {
        Samples.trace(kink, min(3 * steps, tile_side), canopy).blend_into(edit pixels)
      }
    }
  }

  pixels
}

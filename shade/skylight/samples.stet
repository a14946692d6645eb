// Samples of the skylight, and how the pixels between them are blended.

import ../floats { blend }
import ../grid { Grid, Window }
import ../tiles { fits_tile, index_in_tile, tile_side }
import ./canopy { Canopy }
import ./fans
import ./lattice { Lattice }
import ./single_rays
import ./spacing { Steps, step_mm }

// The fraction of the sky that's hidden at each step from the first pixel of some part of a tile.
pub type Samples { pub readonly part: Window, steps: Steps, grid: Grid, hidden: List<F32> }
  where hidden.size == grid.width * grid.height
    and fits_tile(part)
    and grid.width >= samples_along(part.right - part.left, steps)
    and grid.height >= samples_along(part.bottom - part.top, steps)

// How many samples it takes to have one on each side of so many pixels in a line.
inline fn samples_along(pixels: Size, steps: Steps) -> Size {
  require pixels <= tile_side

  max(pixels - 1, 0) * steps / tile_side + 2
}

pub fn Samples.trace(part: Window, steps: Steps, canopy: Canopy) -> Samples {
  require fits_tile(part)

  claim result.part == part

  // It takes three in a line to show a kink.
  fewest = if not canopy.has_curls() or steps == tile_side { 2 } else { 3 }
  grid = Grid {
    width: max(samples_along(part.right - part.left, steps), fewest),
    height: max(samples_along(part.bottom - part.top, steps), fewest),
    pitch_mm: step_mm(steps, canopy.paper),
  }

  // If each pixel has a sample, nothing is blended in from the last column and row.
  unneeded_lines = if steps == tile_side { 1 } else { 0 }
  lattice = Lattice {
    grid,
    corner: canopy.paper.center(part.left, part.top).minus(grid.center(0, 0)),
    needed_columns: grid.width - unneeded_lines,
    needed_rows: grid.height - unneeded_lines,
  }

  hidden = if canopy.has_curls() {
    fans.trace(lattice, canopy)
  } else {
    single_rays.trace(lattice, canopy.level)
  }

  Samples { part, steps, grid, hidden }
}

inline fn Samples.at(self, i: Size, j: Size) -> F32 {
  require i < @grid.width, j < @grid.height

  @hidden[j * @grid.width + i]
}

// Fills in the part's pixels, among those of its tile.
pub fn Samples.blend_into(self, edit pixels: [F32]) {
  require pixels.size == tile_side * tile_side

  for y in @part.top..@part.bottom {
    for x in @part.left..@part.right {
      ((i, across), (j, down)) = (split(x - @part.left, @steps), split(y - @part.top, @steps))
      pixels[index_in_tile(x, y)] = blend(
        blend(@at(i, j), @at(i + 1, j), across),
        blend(@at(i, j + 1), @at(i + 1, j + 1), across),
        down,
      )
    }
  }
}

// Blending can be off by about as much as the change from one step to the next itself changes.
const max_kink = 0.04

// The pixels between any four samples that can't be blended.
pub fn Samples.kinks(self) -> List<Window> {
  claim every kink in result { not kink.is_empty() and @part.contains(kink) }

  var kinks = List<Window>()
  for j in 0..@grid.height - 1 {
    for i in 0..@grid.width - 1 {
      between = Window {
        left: @pixel_at(i, @part.left, @part.right),
        right: @pixel_at(i + 1, @part.left, @part.right),
        top: @pixel_at(j, @part.top, @part.bottom),
        bottom: @pixel_at(j + 1, @part.top, @part.bottom),
      }

      is_kinked =
        @has_kink(i, j) or @has_kink(i + 1, j) or @has_kink(i, j + 1) or @has_kink(i + 1, j + 1)
      if is_kinked and not between.is_empty() { kinks.push(between) }
    }
  }

  kinks
}

// The first of the pixels `first..end` that's at or after a sample, or `end` if none is.
fn Samples.pixel_at(self, sample: Size, first: Size, end: Size) -> Size {
  min(first + (sample * tile_side).ceil_div(@steps), end)
}

fn Samples.has_kink(self, i: Size, j: Size) -> Bool {
  require i < @grid.width, j < @grid.height

  (0 < i < @grid.width - 1 and (@at(i - 1, j) - 2.0 * @at(i, j) + @at(i + 1, j)).abs() > max_kink)
    or (0 < j < @grid.height - 1
      and (@at(i, j - 1) - 2.0 * @at(i, j) + @at(i, j + 1)).abs() > max_kink)
}

// The sample that's at or before a pixel, and how far the pixel is toward the next.
inline fn split(pixels: Size, steps: Steps) -> (Size, F32) {
  require pixels < tile_side

  (pixels * steps / tile_side, F32(pixels * steps % tile_side) / F32(tile_side))
}

// How much of an evenly bright sky a lifted cutout hides from each pixel.

import math { pi }
import parallel
import ./cutout { Cutout }
import ./grid { Grid, Point, Side, Window }

// A pixel sees the sky through the whole plane of a cutout, but mostly through the part above it.
// We weight that plane with a stack of squares, whose reaches are these multiples of the lift.
const reaches: [F64; 7] = [0.3, 0.6, 1.0, 1.6, 2.6, 4.5, 10.0]
const weights = square_weights()

// The fraction of a level surface's skylight that comes through a square that's centered above it.
fn form_factor(reach: F64) -> F64 {
  t = reach / (1.0 + reach * reach).sqrt()
  4.0 / pi * t * t.atan()
}

// The light for each unit of area in the ring between one square and the one before it.
fn ring_brightness(ring: Int) -> F64 {
  outer = reaches.get(ring) else return 0.0
  inner = if ring == 0 { 0.0 } else { reaches[ring - 1] }
  (form_factor(outer) - form_factor(inner)) / (outer * outer - inner * inner)
}

// The weights add up to 1, so the 1% of light from beyond the largest square is shared among them.
fn square_weights() -> [F64; 7] {
  var shares = [0.0; 7]
  for k, reach in reaches {
    shares[k] = (ring_brightness(k) - ring_brightness(k + 1)) * reach * reach
      / form_factor(reaches[reaches.size - 1])
  }

  shares
}

// A square is never smaller than a pixel, however low the cutout is.
fn square(reach: F64, cutout: Cutout, paper: Grid) -> Point {
  mm = max(reach * cutout.placement.pose.lift_mm, paper.pitch_mm / 2.0)
  Point { x: mm, y: mm }
}

fn hidden_from(point: Point, cutout: Cutout, paper: Grid) -> F64 {
  var hidden = 0.0
  for k, reach in reaches {
    hidden += weights[k] * cutout.mean_opacity(point, square(reach, cutout, paper))
  }

  hidden
}

// The hidden fraction changes little over an eighth of the lift. So it's only worked out that
// often, at every `spacing` pixels from the window's corner, and is interpolated in between.
pub type HiddenSky { pub readonly window: Window, spacing: Int, rows: List<List<F32>> }

pub fn HiddenSky.new(cutout: Cutout, paper: Grid) -> HiddenSky {
  claim result.window.right <= paper.width
  claim result.is_sampled_from(cutout, paper)

  (window, spacing) = (sky_window(cutout, paper), sample_spacing(cutout, paper))
  rows = parallel.filled_by(max(window.bottom - window.top, 0) / spacing + 2, j => {
    List.filled_by(max(window.right - window.left, 0) / spacing + 2, i => {
      sample(cutout, paper, window.left + i * spacing, window.top + j * spacing)
    })
  })

  HiddenSky { window, spacing, rows }
}

fn sky_window(cutout: Cutout, paper: Grid) -> Window {
  margin = square(reaches[reaches.size - 1], cutout, paper)
  cutout.window(paper, Point { x: 0.0, y: 0.0 }, margin)
}

fn sample_spacing(cutout: Cutout, paper: Grid) -> Side {
  pixels = cutout.placement.pose.lift_mm / 8.0 / paper.pitch_mm
  pixels.to_int_clamped(1, max(paper.width, paper.height))
}

fn sample(cutout: Cutout, paper: Grid, x: Int, y: Int) -> F32 {
  F32(hidden_from(paper.center(x, y), cutout, paper))
}

pub spec fn HiddenSky.is_sampled_from(self, cutout: Cutout, paper: Grid) -> Bool {
  @window == sky_window(cutout, paper)
    and @spacing == sample_spacing(cutout, paper)
    and @rows.size == max(@window.bottom - @window.top, 0) / @spacing + 2
    and every j, row in @rows {
      row.size == max(@window.right - @window.left, 0) / @spacing + 2 and every i, hidden in row {
        identical(
          hidden,
          sample(cutout, paper, @window.left + i * @spacing, @window.top + j * @spacing),
        )
      }
    }
}

// What a HiddenSky gives for one pixel, or none outside its window. It builds no lists, so a proof
// can see that it returns.
pub spec fn hidden_at(cutout: Cutout, paper: Grid, x: Int, y: Int) -> F64? {
  (window, spacing) = (sky_window(cutout, paper), sample_spacing(cutout, paper))
  if not window.has(x, y) { return none }

  (i, j) = ((x - window.left) / spacing, (y - window.top) / spacing)
  across = F64((x - window.left) % spacing) / F64(spacing)
  down = F64((y - window.top) % spacing) / F64(spacing)
  (left, right) = (window.left + i * spacing, window.left + (i + 1) * spacing)
  (top, bottom) = (window.top + j * spacing, window.top + (j + 1) * spacing)
  above = blend(sample(cutout, paper, left, top), sample(cutout, paper, right, top), across)
  below = blend(sample(cutout, paper, left, bottom), sample(cutout, paper, right, bottom), across)
  blend(above, below, down)
}

// The fraction of the sky that's hidden from a pixel of the window.
pub inline fn HiddenSky.at(self, x: Int, y: Int) -> F64 {
  require @window.has(x, y)

  (i, across) = split(x - @window.left, @spacing)
  (j, down) = split(y - @window.top, @spacing)
  above = blend(@rows[j][i], @rows[j][i + 1], across)
  below = blend(@rows[j + 1][i], @rows[j + 1][i + 1], across)
  blend(above, below, down)
}

// The sample that's at or before a pixel, and how far the pixel is toward the next.
inline fn split(pixels: Int, spacing: Int) -> (Int, F64) {
  (pixels / spacing, F64(pixels % spacing) / F64(spacing))
}

inline fn blend(from: F64, to: F64, fraction: F64) -> F64 { from + (to - from) * fraction }

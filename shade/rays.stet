// Rays of light that stand for all that a pixel gets.

import math { tau }
import ./grid { Point }

// A straight line up from a pixel. It starts `start` pixels from the center, and goes `slope` to
// the side for each unit of height.
pub data Ray { start: Point, slope: Point }

// This many rays are traced side by side.
pub const bundle_size = 16
pub type Bundle = [Ray; bundle_size]

// The fraction of its light that each of them still has.
pub type Lights = [F32; bundle_size]

// How far from the pixel's center the ray is at some height, in the same units as the arguments.
pub inline fn Ray.offset(self, pixel_width: F64, height: F64) -> Point {
  @start.times(pixel_width).plus(@slope.times(height))
}

// Rays whose starts are spread evenly over the pixel, and whose slopes are spread evenly over a
// disc of radius 1, from its middle outward. The steps are irrational, so no mesh lines up with
// them.
pub fn spread(count: Size) -> List<Ray> {
  spread_by(count, 0.381966011250105, Point { x: 0.754877666246693, y: 0.569840290998053 })
}

// The same, where each ray is `turn` of the way around the disc from the last, and starts `step`
// from it.
pub fn spread_by(count: Size, turn: F64, step: Point) -> List<Ray> {
  List.filled_by(count, k => {
    n = F64(k) + 0.5
    (radius, angle) = ((n / F64(count)).sqrt(), n * tau * turn)
    Ray {
      start: Point { x: around_zero(n * step.x), y: around_zero(n * step.y) },
      slope: Point { x: radius * angle.cos(), y: radius * angle.sin() },
    }
  })
}

// Moves the start of the ray `k` at random, within a square that's `width` wide. Otherwise a mesh
// that's far finer than a pixel can line up with the starts.
pub fn jittered(start: Point, k: Size, width: F64) -> Point {
  n = F64(k) * F64(k)
  Point {
    x: around_zero(start.x + 0.5 + width * around_zero(n * 0.754877666246693)),
    y: around_zero(start.y + 0.5 + width * around_zero(n * 0.569840290998053)),
  }
}

// Rays that are spread in `count` bundles, each of whose rays have one start and lean the same way.
// The steps make the most even lattice for 128 or 512 of them. Each leans a random way within its
// own sector, or the spokes of a wheel could line up with them.
pub fn spread_in_fans(count: Size, jitter: F64) -> List<Bundle> {
  List.filled_by(count, i => {
    (n, turn) = (F64(i), 1.0 / F64(count))
    angle = tau * (n + 0.5 + around_zero(n * n * 0.618033988749895)) * turn
    shift = around_zero((173.0 * n + 0.5) * turn) + 0.5
    even = Point {
      x: around_zero((79.0 * n + 0.5) * turn),
      y: around_zero((141.0 * n + 0.5) * turn),
    }

    var bundle = [Ray { start: jittered(even, i, jitter), slope: even }; bundle_size]
    for k in 0..bundle_size {
      radius = ((F64(k) + shift) / F64(bundle_size)).sqrt()
      bundle[k].slope = Point { x: radius * angle.cos(), y: radius * angle.sin() }
    }

    bundle
  })
}

fn around_zero(turns: F64) -> F64 { turns - turns.floor() - 0.5 }

// How much of the sun's disc the lifted cutouts hide from each pixel.

import ../light/sun { Sun }
import ./cutout { Cutout }
import ./grid { Grid, Point, Window }

// The angle from the center of the sun's disc to its rim, in radians.
const sun_radius = 0.00465

// Seen from a pixel, the sun's disc covers an ellipse of the cutout, which a slanting sun
// stretches. We can only average rectangles that are square to the cutout's own axes, so an ellipse
// that's aslant to those becomes a row of them.
pub type HiddenSun {
  // The pixels that may be shaded.
  pub readonly window: Window,
  // From a pixel's center to the middle of the row, and from one rectangle to the next, on the
  // paper.
  offset: Point,
  stride: Point,
  count: Rectangles,
  // How far each rectangle extends along the cutout's own axes, and how far the whole row does.
  blur: Point,
  reach: Point,
}

// A sun that's low enough to need more gives little of the light.
const max_rectangles = 8
type Rectangles = Int where 1 <= it <= max_rectangles

// The most covariance that a rectangle may leave out, as a fraction of the blur's least variance.
const tolerated_skew = 0.25

pub fn HiddenSun.new(cutout: Cutout, sun: Sun, paper: Grid) -> HiddenSun {
  lift = cutout.placement.pose.lift_mm
  slope = Point { x: sun.x / sun.z, y: sun.y / sun.z }
  own_slope = cutout.placement.to_own_axes(slope)
  radius = lift * sun_radius / sun.z

  // The ellipse is a round blur, which includes the pixel's own, that's drawn out along a line of
  // `length` times the slope. Each rectangle has the variance of that blur and of its own piece of
  // the line.
  round_variance = radius * radius / 4.0 + paper.pitch_mm * paper.pitch_mm / 12.0
  length = (3.0).sqrt() * radius
  skew = length * length / 12.0 * (own_slope.x * own_slope.y).abs() / round_variance
  count = (skew / tolerated_skew).sqrt().ceil().to_int_clamped(1, max_rectangles)
  piece = length / F64(count)
  blur = Point {
    x: blur_reach(round_variance, piece * own_slope.x),
    y: blur_reach(round_variance, piece * own_slope.y),
  }

  to_end = (length - piece) / 2.0
  reach = Point { x: blur.x + to_end * own_slope.x.abs(), y: blur.y + to_end * own_slope.y.abs() }
  offset = slope.times(lift)
  window = cutout.window(paper, offset, reach)
  HiddenSun { window, offset, stride: slope.times(piece), count, blur, reach }
}

// The fraction of the sun that the cutout hides from a pixel's center.
pub inline fn HiddenSun.at(self, cutout: Cutout, center: Point) -> F64 {
  // One look is enough where there's just one rectangle, or nothing near them.
  middle = center.plus(@offset)
  overall = cutout.mean_opacity(middle, @reach)
  if @count == 1 or overall == 0.0 { return overall }

  var total = 0.0
  for k in 0..@count {
    total += cutout.mean_opacity(middle.plus(@stride.times(F64(k) - F64(@count - 1) / 2.0)), @blur)
  }

  total / F64(@count)
}

fn blur_reach(round_variance: F64, line_mm: F64) -> F64 {
  (3.0 * round_variance + line_mm * line_mm / 4.0).sqrt()
}

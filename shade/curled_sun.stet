// How much of the sun's disc a curled cutout hides from each pixel. Rays are traced through it, so
// each part's shadow falls and softens by its own height.

import ../light/sun { Sun }
import ./beam { Beam, Search, Span }
import ./curled { Curled }
import ./grid { Grid, Point, Window }
import ./rays { Bundle }
import ./sunlight { sun_radius }
import ./surface { Fan, Surface }

pub type CurledShadow {
  curled: Curled,
  paper: Grid,
  // The pixels that may be shaded.
  pub readonly window: Window,
  // The beam from a pixel, apart from where it starts.
  beam: Beam,
}

pub fn CurledShadow.new(curled: Curled, sun: Sun, paper: Grid) -> CurledShadow {
  cutout = curled.cutout
  (slope, radius) = (Point { x: sun.x / sun.z, y: sun.y / sun.z }, sun_radius / sun.z)
  own_slope = cutout.placement.to_own_axes(slope)
  spread = Point { x: own_slope.x.hypot(1.0), y: own_slope.y.hypot(1.0) }.times(radius)
  (middle_mm, half_mm) =
    ((cutout.top_mm() + cutout.lift_mm()) / 2.0, (cutout.top_mm() - cutout.lift_mm()) / 2.0)
  margin = Point { x: own_slope.x.abs(), y: own_slope.y.abs() }.times(half_mm)
    .plus(spread.times(cutout.top_mm()))
  half_pixel = curled.reach_in_cells(paper.pitch_mm / 2.0)
  beam = Beam {
    start: Point { x: 0.0, y: 0.0 },
    slope: curled.in_cells(slope),
    reach: Point { x: half_pixel, y: half_pixel },
    spread: spread.times(cutout.in_cells(1.0)),
  }

  CurledShadow { curled, paper, window: cutout.window(paper, slope.times(middle_mm), margin), beam }
}

// This many pixels of a row share the start of a search.
const run_length = 16

// Adds the shadow to the fractions of the sun that are hidden from the row `y`.
pub fn CurledShadow.add_to_row(self, edit hidden: [F64], y: Int, rays: [Bundle]) {
  require @window.right <= hidden.size

  whole = @curled.surface(is_on_line: true)
  everything = Search.new(whole)
  var in_run = copy everything, in_pixel = copy everything
  for left in @window.left..@window.right by run_length {
    right = min(left + run_length, @window.right)
    in_run.narrow(everything, @beam_from(left, right - 1, y), whole)
    if in_run.meetings.is_empty() { continue }
    for x in left..right {
      center = @paper.center(x, y)
      surface = @curled.surface(@curled.is_on_line(center, @paper))
      in_pixel.narrow(in_run, @beam_from(x, x, y), surface)
      span = in_pixel.span() else continue
      hidden[x] += (1.0 - hidden[x]) * (1.0 - @traced(rays, center, surface, span))
    }
  }
}

// The beam from the pixels of a row that are from `first` to `last`.
inline fn CurledShadow.beam_from(self, first: Int, last: Int, y: Int) -> Beam {
  middle = @paper.center(first, y).midway_to(@paper.center(last, y))
  to_end = @curled.in_cells(Point { x: F64(last - first) * @paper.pitch_mm / 2.0, y: 0.0 })
  Beam {
    ..@beam,
    start: @curled.cutout.locate(middle),
    reach: @beam.reach.plus(Point { x: to_end.x.abs(), y: to_end.y.abs() }),
  }
}

// The fraction of the rays' light that gets to the pixel around `center`. They can only be dimmed
// within the span.
simd fn CurledShadow.traced(
  self,
  rays: [Bundle],
  center: Point,
  surface: Surface,
  span: Span,
) -> F64 {
  start = @curled.cutout.locate(center)
  var total = 0.0
  for bundle in rays {
    for ray in bundle {
      // The walk goes by the ray's own heading, and so its slope is 1. It starts a little early,
      // or rounding could put it past a crossing at the very bottom of the span.
      fan = Fan {
        start: start.plus(@curled.in_cells(ray.start.times(@paper.pitch_mm))),
        heading: @curled.in_cells(ray.slope),
        slopes: [1.0],
      }

      var light = [F32(1)]
      surface.filter(edit light, fan, 0.999 * span.low_mm, span.high_mm, tolerance: 0.0)
      total += F64(light[0])
    }
  }

  total / (16.0 * F64(rays.size))
}

// How much of the sun's disc a curled cutout hides from each pixel. Rays are traced through it, so
// each part's shadow falls and softens by its own height.

import ../light/sun { Sun }
import ./beam { Beam, Search, Span }
import ./curled { Curled }
import ./facet { Facet }
import ./grid { Grid, Point, Window }
import ./opacity { dim_bundle, opaque }
import ./rays { Bundle, Lights, Ray, bundle_size }
import ./sun_disc { Ellipse, aimed }
import ./surface { Fan, Surface }

// A plane stands in for the surface only if that moves its shadow by less than this fraction of the
// shadow's blur.
const max_shift = 0.005

const few_in_disc = rays.spread(32)

// A search found these steps, which put any straight edge's share within 4 points.
const plain_in_disc = rays.spread_by(256, 0.61191, Point { x: 0.18571, y: 0.68059 })

const many_in_disc = shaken(rays.spread(1024))

fn shaken(even: [Ray]) -> List<Ray> {
  List.filled_by(even.size, k => Ray { ..even[k], start: rays.jittered(even[k].start, k, 0.03) })
}

// Rays from a pixel to the sun, for a beam that's a few cells wide and for one that's wider.
pub type SunRays { narrow: List<Bundle>, wide: List<Bundle> }

const max_narrow_cells = 8.0

// A low sun takes longer to trace, and matters less. It gives under a tenth of the light at a
// height of 0.1, and under two thirds at 0.5.
pub fn SunRays.new(sun: Sun) -> SunRays {
  narrow = if sun.z < 0.1 { few_in_disc[..] } else { plain_in_disc[..] }
  wide = if sun.z < 0.5 { narrow } else { many_in_disc[..] }
  SunRays { narrow: aimed_within(narrow, sun), wide: aimed_within(wide, sun) }
}

// The rays keep far enough inside the pixel and the sun that no shift by a plane, and no bending of
// a low sun's ellipse, lets one past an edge that hides the whole sun.
fn aimed_within(in_disc: [Ray], sun: Sun) -> List<Bundle> {
  inside = 1.0 - 2.0 * max_shift
  in_ellipse = max(inside - Ellipse.new(sun, height_mm: 1.0).radius_mm, 0.0)
  aimed(
    in_disc.map(ray => Ray { start: ray.start.times(inside), slope: ray.slope.times(in_ellipse) }),
    sun,
  )
}

pub type CurledShadow {
  curled: Curled,
  paper: Grid,
  // The pixels that may be shaded.
  pub readonly window: Window,
  // The beam from a pixel, apart from where it starts.
  beam: Beam,
  // How far a shadow moves for each millimeter of height, and how much its blur grows that way.
  drift: F64,
  softening: F64,
}

pub fn CurledShadow.new(curled: Curled, sun: Sun, paper: Grid) -> CurledShadow {
  (cutout, per_mm) = (curled.cutout, Ellipse.new(sun, height_mm: 1.0))
  (slope, spread) = (per_mm.slope, per_mm.reach(cutout.placement))
  (middle_mm, half_mm) =
    ((cutout.top_mm() + cutout.lift_mm()) / 2.0, (cutout.top_mm() - cutout.lift_mm()) / 2.0)
  margin =
    cutout.placement.to_own_axes(slope).abs().times(half_mm).plus(spread.times(cutout.top_mm()))
  half_pixel = curled.reach_in_cells(paper.pitch_mm / 2.0)
  beam = Beam {
    start: Point { x: 0.0, y: 0.0 },
    slope: curled.step_in_cells(slope),
    reach: Point { x: half_pixel, y: half_pixel },
    spread: spread.times(cutout.length_in_cells(1.0)),
  }

  CurledShadow {
    curled,
    paper,
    window: cutout.window(paper, slope.times(middle_mm), margin),
    beam,
    drift: slope.length() + per_mm.radius_mm,
    softening: 2.0 * per_mm.radius_mm / sun.z,
  }
}

// The change in height that would move the shadow from `height_mm` by the whole width of its blur.
inline fn CurledShadow.thickness_mm(self, height_mm: F64) -> F64 {
  (@paper.pitch_mm + @softening * height_mm) / @drift
}

// This many pixels of a row share the start of a search.
const run_length = 16

// Adds the shadow to the fractions of the sun that are hidden from the row `y`, which begin at the
// column `first`.
pub fn CurledShadow.add_to_row(self, edit hidden: [F64], first: Size, y: Int, all_rays: SunRays) {
  whole = @curled.surface(is_on_line: true)
  everything = Search.new(whole)
  var in_run = copy everything, in_pixel = copy everything
  var spans = List<Span>(), lights = List<Lights>()
  for left in first..first + hidden.size by run_length {
    right = min(left + run_length, first + hidden.size)
    in_run.narrow(everything, @beam_from(left, right - 1, y), whole)
    if in_run.meetings.is_empty() { continue }
    for x in left..right {
      center = @paper.center(x, y)
      surface = @curled.surface(@curled.is_on_line(center, @paper))
      beam = @beam_from(x, x, y)
      in_pixel.narrow(in_run, beam, surface)
      span = in_pixel.span() else continue
      rays = if beam.width_at(span.high_mm) <= max_narrow_cells {
        all_rays.narrow[..]
      } else {
        all_rays.wide[..]
      }

      in_pixel.list_spans(edit spans, @thickness_mm(span.high_mm))
      passed = @traced_through_planes(edit lights, rays, beam, surface, spans)
        else @traced(rays, center, surface, span)
      hidden[x - first] += (1.0 - hidden[x - first]) * (1.0 - passed)
    }
  }
}

// The beam from the pixels of a row that are from `first` to `last`.
inline fn CurledShadow.beam_from(self, first: Int, last: Int, y: Int) -> Beam {
  middle = @paper.center(first, y).midway_to(@paper.center(last, y))
  to_end = @curled.step_in_cells(Point { x: F64(last - first) * @paper.pitch_mm / 2.0, y: 0.0 })
  Beam {
    ..@beam,
    start: @curled.cutout.locate(middle),
    reach: @beam.reach.plus(Point { x: to_end.x.abs(), y: to_end.y.abs() }),
  }
}

// What a beam meets within a span.
type Crossing = even(u8) | smooth(Plane) | rough

// A ray meets the surface only if it's found to cross it within `heights`.
type Plane { facet: Facet, corrections: Int, heights: Span }

inline fn CurledShadow.crossing(self, beam: Beam, surface: Surface, first_guess: Span) -> Crossing {
  // Each plane narrows the span, and the next fits better. The cells can be far wider than the
  // beam.
  var span = first_guess
  for _ in 0..8 {
    facet = Facet.fit(surface, beam, span) else return :rough
    crossing = facet.crossing(beam)
    narrower = span.within(crossing)
    if narrower.is_empty() or facet.opacity == 0 { return :even(0) }

    is_narrowing = narrower.high_mm - narrower.low_mm < 0.6 * (span.high_mm - span.low_mm)
    if facet.effort(beam, max_shift * @thickness_mm(narrower.low_mm)) is some(effort) {
      heights = span.widened(2.0 * effort.doubt_mm)
      if facet.opacity is some(opacity) and heights.within(crossing) == crossing {
        return :even(opacity)
      }

      if effort.corrections == 0 or not is_narrowing {
        return :smooth(Plane { facet, corrections: effort.corrections, heights })
      }
    }

    if not is_narrowing { break }
    span = narrower
  }

  :rough
}

// The fraction of the rays' light that gets past the surface, or none if it's too rough for planes
// to tell. `lights` is only room to work in.
simd fn CurledShadow.traced_through_planes(
  self,
  edit lights: List<Lights>,
  rays: [Bundle],
  beam: Beam,
  surface: Surface,
  spans: [Span],
) -> F64? {
  var even_share = 1.0, is_rough = false
  lights.clear()
  for span in spans {
    match @crossing(beam, surface, span) {
      :even(opacity) if opacity == opaque => return 0.0
      :even(opacity) => even_share *= 1.0 - F64(opacity) / F64(opaque)
      :smooth(plane) => {
        lights.grow_to(rays.size, [F32(1); bundle_size])
        for i, bundle in rays { @filter_bundle(edit lights[i], bundle, beam, surface, plane) }
      }
      :rough => is_rough = true
    }
  }

  if is_rough { return none }
  if lights.is_empty() { return even_share }

  var totals = [F32(0); bundle_size]
  for bundle in lights {
    for k in 0..bundle_size { totals[k] += bundle[k] }
  }

  even_share * F64(totals.sum()) / (F64(bundle_size) * F64(lights.size))
}

// Dims each ray by the cell where it crosses the surface near a plane. They're traced side by side.
inline fn CurledShadow.filter_bundle(
  self,
  edit lights: Lights,
  rays: Bundle,
  beam: Beam,
  surface: Surface,
  plane: Plane,
) {
  (facet, heights) = (plane.facet, plane.heights)
  var xs = [0.0; bundle_size]
  var ys = [0.0; bundle_size]
  var mms = [0.0; bundle_size]
  var gaps_mm = [0.0; bundle_size]
  for round in 0..=plane.corrections {
    if round > 0 {
      for k in 0..bundle_size {
        gaps_mm[k] = facet.gap_mm(surface, beam, Point { x: xs[k], y: ys[k] })
      }
    }

    for k in 0..bundle_size {
      start = @curled.step_in_cells(rays[k].start.times(@paper.pitch_mm))
      slope = @curled.step_in_cells(rays[k].slope)
      mms[k] = (facet.base_mm + gaps_mm[k] + facet.tilt.dot(start)) / (1.0 - facet.tilt.dot(slope))
      place = beam.start.plus(start).plus(slope.times(mms[k]))
      (xs[k], ys[k]) = (place.x, place.y)
    }
  }

  dim_bundle(edit lights, surface.curl.cells(), surface.opacity, k => {
    (Point { x: xs[k], y: ys[k] }, (heights.low_mm <= mms[k]) & (mms[k] <= heights.high_mm))
  })
}

// The same fraction, for any surface and the pixel around `center`. The rays can only be dimmed
// within the span.
simd fn CurledShadow.traced(
  self,
  rays: [Bundle],
  center: Point,
  surface: Surface,
  span: Span,
) -> F64 {
  start = @curled.cutout.locate(center)
  var total = 0.0
  for bundle in rays {
    for ray in bundle {
      // The walk goes by the ray's own heading, and so its slope is 1. It starts a little early,
      // or rounding could put it past a crossing at the very bottom of the span.
      fan = Fan {
        start: start.plus(@curled.step_in_cells(ray.start.times(@paper.pitch_mm))),
        heading: @curled.step_in_cells(ray.slope),
        slopes: [1.0],
      }

      var light = [F32(1)]
      surface.filter(edit light, fan, 0.999 * span.low_mm, span.high_mm, may_smooth: false)
      total += F64(light[0])
    }
  }

  total / (F64(bundle_size) * F64(rays.size))
}

// How much of the sun's disc the raised cutouts hide from each pixel.
//
// Each cutout's shadow is blurred alone, and the shadows are multiplied. That's wrong where the
// soft edges of several meet. If they're at the same height, rays are traced through them there
// instead. A curled cutout's shadow is traced alone, and is multiplied with the rest.

import ../light/sun { Sun }
import ./blur { Blur }
import ./curled { Curled }
import ./curled_sun { CurledShadow, SunRays }
import ./cutout { Cutout }
import ./grid { Grid, Point, Window }
import ./rays { Bundle, bundle_size }
import ./sun_disc { Ellipse, aimed }
import ./tiles { row_at, strip_at }

// The rays from any pixel to the sun, while it's in one place above the horizon.
pub type Aim {
  sun: Sun,
  few_rays: List<Bundle>,
  many_rays: List<Bundle>,
  // There are none unless a cutout is curled.
  curled_rays: SunRays?,
}

const few_in_disc = rays.spread(256)
const many_in_disc = rays.spread(1024)

pub fn Aim.new(cutouts: [Cutout?], sun: Sun) -> Aim {
  claim terminates

  is_curled = cutouts.any(slot => slot is some(cutout) and cutout.curl is not none)
  Aim {
    sun,
    few_rays: aimed(few_in_disc, sun),
    many_rays: aimed(many_in_disc, sun),
    curled_rays: if is_curled { SunRays.new(sun) } else { none },
  }
}

// The shadows of all the raised cutouts on one strip of the paper.
pub type SunShadows {
  paper: Grid,
  aim: read Aim,
  // They're in order of height, and then of their left edges.
  shadows: List<Shadow>,
  curled: List<CurledShadow>,
}

pub fn SunShadows.new(cutouts: [Cutout?], aim: Aim, paper: Grid, strip: Size) -> SunShadows {
  claim terminates

  rows = strip_at(paper, strip)
  var shadows = List<Shadow>(), curled = List<CurledShadow>()
  for slot in cutouts {
    cutout = slot else continue
    if cutout.is_level() and Shadow.on(rows, cutout, aim, paper) is some(shadow) {
      shadows.push(shadow)
    }

    if Curled.of(cutout) is some(leaf) {
      shadow = CurledShadow.new(leaf, aim.sun, paper)
      if shadow.window.shares_rows_with(rows) { curled.push(shadow) }
    }
  }

  shadows.sort_by(shadow => (shadow.cutout.lift_mm(), shadow.window.left))
  SunShadows { paper, aim, shadows, curled }
}

// The fraction of the sun that's hidden from each pixel of the row `y` that's in one of the strip's
// tiles. It's empty if none is shaded.
pub fn SunShadows.hidden_in_row(self, column: Size, y: Size) -> List<F64> {
  claim terminates

  row = row_at(@paper, column, y)

  // This sweeps from left to right once for each height, and `near` has the shadows that it's in.
  var hidden = List<F64>(), near = List<read Shadow>(), from: Size = 0
  for shadow in @shadows {
    shaded = shadow.window.within(row)
    if shaded.is_empty() { continue }
    hidden.grow_to(row.right - row.left, 0.0)
    is_higher = near.first() is some(other) and other.cutout.lift_mm() < shadow.cutout.lift_mm()
    end = if is_higher { hidden.size } else { shaded.left - row.left }
    @sweep(edit hidden[..end], edit near, from, row)
    if is_higher { near.clear() }
    near.push(shadow)
    from = shaded.left - row.left
  }

  @sweep(edit hidden, edit near, from, row)
  curled_rays = @aim.curled_rays else return hidden
  for shadow in @curled {
    shaded = shadow.window.within(row)
    if shaded.is_empty() { continue }
    hidden.grow_to(row.right - row.left, 0.0)
    shadow.add_to_row(
      edit hidden[shaded.left - row.left..shaded.right - row.left],
      shaded.left,
      y,
      curled_rays,
    )
  }

  hidden
}

// Adds the shadows that are `near` to the row's pixels, starting `from` so many along it, and drops
// each one as it ends.
fn SunShadows.sweep(
  self,
  edit hidden: [F64],
  edit near: List<read Shadow>,
  from: Size,
  row: Window,
) {
  for i in from..hidden.size {
    x = row.left + i
    near.retain(shadow => x < shadow.window.right)
    if near.is_empty() { return }
    hidden[i] += (1.0 - hidden[i]) * (1.0 - @passed(near, @paper.center(x, row.top)))
  }
}

// An error in a pixel's share of the sun that's not worth tracing rays for.
const slight = 0.005

// The fraction of the sun that gets past some cutouts at one height, to the pixel around `center`.
fn SunShadows.passed(self, near: [read Shadow], center: Point) -> F64 {
  var product = 1.0, dimming = 0
  for shadow in near {
    share = 1.0 - shadow.at(center)
    if share <= slight { return product * share }
    product *= share
    if share < 1.0 { dimming += 1 }
  }

  if dimming == 0 { return 1.0 }
  if dimming > 1 and @passed_where_edges_meet(near, center) is some(share) { return share }

  // A blur's bins can reach past an edge that hides the whole sun.
  for bundle in reverse @aim.many_rays {
    for ray in bundle {
      if not near.any(shadow => shadow.cutout.stops(ray, center, @paper.pitch_mm)) {
        return product
      }
    }
  }

  0.0
}

// Traces rays, or returns none if multiplying the shadows is near enough.
fn SunShadows.passed_where_edges_meet(self, near: [read Shadow], center: Point) -> F64? {
  // Two shadows' product is off by their covariance, which is at most a quarter of the product of
  // their contrasts.
  var uneven = List<read Shadow>(), even_share = 1.0, contrasts = 0.0, error = 0.0
  for shadow in near {
    contrast = shadow.cutout.contrast(center.plus(shadow.offset), shadow.span)
    if contrast > 0.0 { uneven.push(shadow) } else { even_share *= 1.0 - shadow.at(center) }
    error += contrasts * contrast / 4.0
    contrasts += contrast
  }

  if error <= slight { return none }

  is_coarse =
    uneven.all(shadow => shadow.cutout.length_in_cells(max(shadow.span.x, shadow.span.y)) <= 2.0)
  bundles = if is_coarse { @aim.few_rays[..] } else { @aim.many_rays[..] }
  even_share * traced(bundles, uneven, center, @paper)
}

simd fn traced(bundles: [Bundle], shadows: [read Shadow], center: Point, paper: Grid) -> F64 {
  var totals = [F32(0); bundle_size]
  for bundle in bundles {
    var lights = [F32(1); bundle_size]
    for shadow in shadows {
      shadow.cutout.filter_bundle(edit lights, bundle, center, paper.pitch_mm)
    }

    for k in 0..bundle_size { totals[k] += lights[k] }
  }

  F64(totals.sum()) / (F64(bundle_size) * F64(bundles.size))
}

// A level cutout's shadow. Seen from a pixel, the sun's disc covers an ellipse of the cutout.
type Shadow {
  cutout: read Cutout,
  // The pixels that may be shaded.
  window: Window,
  // From a pixel's center to the middle of the ellipse, on the paper.
  offset: Point,
  // How far any ray from the pixel extends from there, along the cutout's own axes.
  span: Point,
  blur: Box<Blur>,
}

// Returns none if the shadow misses these rows of the paper.
simd fn Shadow.on(rows: Window, cutout: Cutout, aim: Aim, paper: Grid) -> Shadow? {
  lift = cutout.lift_mm()
  ellipse = Ellipse.new(aim.sun, lift)
  side = cutout.placement.to_own_axes(Point { x: paper.pitch_mm, y: 0.0 })
  half_pixel = (side.x.abs() + side.y.abs()) / 2.0
  span = ellipse.reach(cutout.placement).plus(Point { x: half_pixel, y: half_pixel })
  (offset, cells_per_mm) = (ellipse.slope.times(lift), cutout.length_in_cells(1.0))
  window = cutout.window(paper, offset, span)
  if not window.shares_rows_with(rows) { return none }

  blur = Blur.new(span.times(cells_per_mm), aim.many_rays, ray => {
    cutout.placement.to_own_axes(ray.offset(paper.pitch_mm, lift).minus(offset)).times(cells_per_mm)
  })

  Shadow { cutout, window, offset, span, blur: Box.of(blur) }
}

// The fraction of the sun that the cutout hides from the pixel around `center`.
inline fn Shadow.at(self, center: Point) -> F64 {
  @cutout.mean_opacity(center.plus(@offset), @blur)
}

// The cutouts that are out now, and how much light they let through to each pixel.

import ../light/exposure { View }
import ../light/sun { Sun }
import ../problem { Problem }
import ../units { whole_share }
import ./cutout { Cutout, Placement, Pose, Shape }
import ./grid { Band, Grid }
import ./shadows

// A cutout's id is its position in `cutouts`. One that's removed leaves a gap, so that its id never
// comes to mean another.
pub type Layout {
  pub readonly paper: Grid,
  pub readonly cutouts: List<Cutout?> = [],
  // The result of `still_views`, unless a cutout has changed since it was worked out.
  still: List<View>? = none,
}
  claim if @still is some(still) { is_dark_where_covered(still, @cutouts, Band.whole(@paper)) }

// Whether an opaque part of some flat cutout is on the pixel whose index is `i`.
pub spec fn Layout.covers(self, i: Int) -> Bool { is_covered(@cutouts, Band.whole(@paper), i) }

spec fn is_covered(cutouts: [Cutout?], band: Band, i: Int) -> Bool {
  any slot in cutouts {
    slot is some(cutout) and cutout.is_flat() and shadows.covers(cutout, band, i)
  }
}

spec fn is_dark_where_covered(views: [View], cutouts: [Cutout?], band: Band) -> Bool {
  views.size == band.size() and every i, view in views {
    if is_covered(cutouts, band, i) { view.is_dark() }
  }
}

pub fn Layout.new(paper: Grid) -> Layout { Layout { paper } }

pub fn Layout.add(edit self, shape: Shape, pose: Pose) -> Size fails Problem {
  @cutouts.push(Cutout.new(shape, pose))
  @still = none
  @cutouts.size - 1
}

pub fn Layout.move(edit self, id: Int, pose: Pose) fails Problem {
  placement = Placement.new(pose)
  if not @has(id) { fail :no_such_cutout }
  if edit @cutouts[id] is some(cutout) { cutout.placement = placement }
  @still = none
}

pub fn Layout.remove(edit self, id: Int) fails Problem {
  if not @has(id) { fail :no_such_cutout }
  @cutouts[id] = none
  @still = none
}

pub fn Layout.has(self, id: Int) -> Bool { 0 <= id < @cutouts.size and @cutouts[id] is not none }

// How much of the light reaches each pixel while the sun is at `sun`.
pub fn Layout.views(edit self, sun: Sun) -> List<View> {
  claim result.size == @paper.width * @paper.height
  claim every i, view in result {
    if @covers(i) { view.is_dark() }
  }

  claim identical(@cutouts, old @cutouts) and identical(@paper, old @paper)

  band = Band.whole(@paper)
  if @still is some(still) { return @add_sun_shadows(still, band, sun) }

  still = @still_views(band)
  @still = still
  @add_sun_shadows(still, band, sun)
}

// The views with just the shadows that don't depend on where the sun is.
pub fn Layout.still_views(self, band: Band) -> List<View> {
  claim is_dark_where_covered(result, @cutouts, band)

  var views = List.filled(band.size(), View { sun: whole_share, sky: whole_share })
  for slot in @cutouts {
    cutout = slot else continue
    if cutout.is_flat() {
      shadows.cast_contact_shadow(cutout, @cutouts, band, edit views)
    } else {
      shadows.cast_sky_shadow(cutout, band, edit views)
    }
  }

  views
}

pub fn Layout.add_sun_shadows(self, still: [View], band: Band, sun: Sun) -> List<View> {
  require still.size == band.size()

  claim shadows.is_no_brighter(result, still)

  var views = copy still
  for slot in @cutouts {
    cutout = slot else continue
    if not cutout.is_flat() { shadows.cast_sun_shadow(cutout, sun, band, edit views) }
  }

  views
}

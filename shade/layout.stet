// The cutouts that are out now, and how much light they let through to each pixel.

part proofs/layout

import ../light/exposure { View }
import ../light/sun { Sun }
import ../problem { Problem }
import ../units { whole_fraction }
import ./cutout { Cutout, Placement, Pose, Shape }
import ./geometry { Turns }
import ./grid { Grid }
import ./pixels { Pixels }
import ./seams { Neighbors }
import ./shadows

// A cutout's id is its position in `cutouts`. One that's removed leaves a gap, so that its id never
// comes to mean another.
pub type Layout {
  pub readonly paper: Grid,
  pub readonly cutouts: List<Cutout?> = [],
  // The result of `still_views`, unless a cutout has changed since it was worked out.
  still: List<View>? = none,
  // The last result of `views` too, if a cutout is lifted or curled. Its shadow is slow to trace,
  // and a program may make many calls before the sun moves.
  last: Lit? = none,
}
  claim if @still is some(still) { is_dark_where_covered(still, @cutouts, Pixels.all(@paper)) }
  // The saved views are never out of date.
  claim if @still is some(still) { are_still_views(still, @cutouts, Pixels.all(@paper)) }
  claim if @last is some(last) { last.is_under(@cutouts, @paper) }

type Lit { sun: Sun?, views: Frozen<List<View>> }

spec fn Lit.is_under(self, cutouts: [Cutout?], paper: Grid) -> Bool {
  are_views(@views, cutouts, @sun, paper) and every i, view in @views.value {
    if is_covered(cutouts, paper, i % paper.width, i / paper.width) { view.is_dark() }
  }
}

spec fn are_views(views: [View], cutouts: [Cutout?], sun: Sun?, paper: Grid) -> Bool {
  views.size == paper.width * paper.height and every i, view in views {
    is_view(view, cutouts, sun, paper, i % paper.width, i / paper.width)
  }
}

// Whether it's the view from the pixel (x, y). With no sun, only its share of the sky has to be.
pub spec fn is_view(
  view: View,
  cutouts: [Cutout?],
  sun: Sun?,
  paper: Grid,
  x: Size,
  y: Size,
) -> Bool {
  view.sky == still_view(cutouts, paper, x, y).sky
    and if sun is some(visible) { view == view_from(cutouts, visible, paper, x, y) }
}

// The view from the pixel (x, y), which depends only on the cutouts and the sun.
pub spec fn view_from(cutouts: [Cutout?], sun: Sun, paper: Grid, x: Int, y: Int) -> View {
  shadows.after_sun_shadows(still_view(cutouts, paper, x, y), cutouts, sun, paper, x, y)
}

// The view with just the shadows that don't depend on where the sun is.
pub spec fn still_view(cutouts: [Cutout?], paper: Grid, x: Int, y: Int) -> View {
  shadows.after_sky_shadows(flat_view(cutouts, cutouts.size, paper, x, y), cutouts, paper, x, y)
}

// The view past the flat ones among the first `count` cutouts.
spec fn flat_view(cutouts: [Cutout?], count: Int, paper: Grid, x: Int, y: Int) -> View {
  if not 0 < count <= cutouts.size { return View { sun: whole_fraction, sky: whole_fraction } }

  view = flat_view(cutouts, count - 1, paper, x, y)
  cutout = cutouts[count - 1] else return view
  if cutout.is_on_paper() {
    shadows.after_contact_shadow(view, cutout, cutouts, paper, x, y)
  } else {
    view
  }
}

// Whether all the cutouts are flat, and the center of the pixel (x, y) is clear of them.
pub spec fn are_clear_of(cutouts: [Cutout?], paper: Grid, x: Size, y: Size) -> Bool {
  every slot in cutouts {
    if slot is some(cutout) {
      cutout.pose().lift_mm == 0.0
        and cutout.curl is none
        and cutout.is_in_scope(paper)
        and geometry.is_clear_of(cutout.shape(), cutout.pose(), geometry.spot(paper, x, y))
    }
  }
}

// Whether the only cutout that's out is this one, whose id is `id`.
pub spec fn is_alone(stencil: Cutout, id: Int, cutouts: [Cutout?]) -> Bool {
  0 <= id < cutouts.size and every other, slot in cutouts {
    if other == id { identical(slot, stencil) } else { slot is none }
  }
}

// The thousandths of the light that get through a cell.
pub spec fn share_through(opacity: u8) -> Int { (1000 * (255 - Int(opacity)) + 127) / 255 }

pub spec fn are_still_views(views: [View], cutouts: [Cutout?], pixels: Pixels) -> Bool {
  views.size == pixels.size() and every i, view in views {
    view == still_view(cutouts, pixels.paper, pixels.x(i), pixels.y(i))
  }
}

// Whether an opaque part of some flat cutout is on the pixel whose index is `i`.
pub spec fn Layout.covers(self, i: Int) -> Bool {
  0 <= i < @paper.width * @paper.height
    and is_covered(@cutouts, @paper, i % @paper.width, i / @paper.width)
}

spec fn is_covered(cutouts: [Cutout?], paper: Grid, x: Int, y: Int) -> Bool {
  any slot in cutouts {
    slot is some(cutout) and cutout.is_on_paper() and shadows.covers(cutout, paper, x, y)
  }
}

spec fn is_dark_where_covered(views: [View], cutouts: [Cutout?], pixels: Pixels) -> Bool {
  views.size == pixels.size() and every i, view in views {
    if is_covered(cutouts, pixels.paper, pixels.x(i), pixels.y(i)) { view.is_dark() }
  }
}

pub fn Layout.new(paper: Grid) -> Layout { Layout { paper } }

pub fn Layout.add(edit self, shape: Shape, pose: Pose) -> Size fails Problem {
  @change((edit cutouts) => cutouts.push(Cutout.new(shape, pose)))
  @cutouts.size - 1
}

pub fn Layout.move(edit self, id: Int, pose: Pose) fails Problem {
  placement = Placement.new(pose)
  if not @has(id) { fail :no_such_cutout }
  @change((edit cutouts) => {
    if edit cutouts[id] is some(cutout) { cutout.placement = placement }
  })
}

pub fn Layout.curl(edit self, id: Int, heights: [F64]) fails Problem {
  if not @has(id) { fail :no_such_cutout }
  @change((edit cutouts) => {
    if edit cutouts[id] is some(cutout) { cutout.set_curl(heights) }
  })
}

pub fn Layout.remove(edit self, id: Int) fails Problem {
  if not @has(id) { fail :no_such_cutout }
  @change((edit cutouts) => { cutouts[id] = none })
}

// Every change to the cutouts goes through here, since it puts the saved views out of date. One
// that fails has to leave the cutouts as they were.
inline fn Layout.change(edit self, change: fn(edit List<Cutout?>) fails Problem) fails Problem {
  change(edit @cutouts)
  (@still, @last) = (none, none)
}

pub fn Layout.has(self, id: Int) -> Bool { 0 <= id < @cutouts.size and @cutouts[id] is not none }

// How much of the light reaches each pixel while the sun is at `sun`, or is hidden.
pub fn Layout.views(edit self, sun: Sun?) -> Frozen<List<View>> {
  claim are_views(result, @cutouts, sun, @paper)
  claim every i, view in result.value {
    if @covers(i) { view.is_dark() }
  }

  claim identical(@cutouts, old @cutouts) and identical(@paper, old @paper)

  if @last is some(last) and last.serves(sun) { return last.views }

  // The old views are dropped first, so that there's never a third set in memory.
  @last = none
  views = Frozen.of(@trace_views(sun))
  if shadows.any_is_raised(@cutouts) { @last = Lit { sun, views } }
  views
}

// The sky's shadows are the same wherever the sun is, so any views will do while it's hidden.
fn Lit.serves(self, sun: Sun?) -> Bool {
  claim if result { sun is none or identical(@sun, sun) }

  (wanted, kept) = (sun else return true, @sun else return false)
  wanted.x.bits() == kept.x.bits()
    and wanted.y.bits() == kept.y.bits()
    and wanted.z.bits() == kept.z.bits()
}

fn Layout.trace_views(edit self, sun: Sun?) -> List<View> {
  claim is_dark_where_covered(result, @cutouts, Pixels.all(@paper))
  claim are_views(result, @cutouts, sun, @paper)
  claim identical(@cutouts, old @cutouts) and identical(@paper, old @paper)

  pixels = Pixels.all(@paper)
  if @still is some(still) { return @add_sun_shadows(still, pixels, sun) }

  still = @still_views(pixels)
  views = @add_sun_shadows(still, pixels, sun)
  @still = still
  views
}

// The views with just the shadows that don't depend on where the sun is.
pub fn Layout.still_views(self, pixels: Pixels) -> List<View> {
  claim is_dark_where_covered(result, @cutouts, pixels)
  claim are_still_views(result, @cutouts, pixels)

  var views = @flat_views(pixels)
  shadows.cast_sky_shadows(@cutouts, pixels, edit views)
  views
}

// The views with just the shadows of cells that lie flat.
fn Layout.flat_views(self, pixels: Pixels) -> List<View> {
  claim is_dark_where_covered(result, @cutouts, pixels)
  claim every i, view in result {
    view == flat_view(@cutouts, @cutouts.size, pixels.paper, pixels.x(i), pixels.y(i))
  }

  neighbors = Neighbors.new(@cutouts, pixels)
  var views = List.filled(pixels.size(), View { sun: whole_fraction, sky: whole_fraction })
  for done, slot in @cutouts {
    invariant views.size == pixels.size() and every i, view in views {
      view == flat_view(@cutouts, done, pixels.paper, pixels.x(i), pixels.y(i))
    }

    cutout = slot else continue
    if cutout.is_on_paper() {
      shadows.cast_contact_shadow(cutout, neighbors, pixels, edit views)
    }
  }

  views
}

pub fn Layout.add_sun_shadows(self, still: [View], pixels: Pixels, sun: Sun?) -> List<View> {
  require still.size == pixels.size()

  claim shadows.is_no_brighter(result, still)
  claim every i, view in result { view.sky == still[i].sky }
  claim if sun is some(visible) {
    every i, view in result {
      view == shadows.after_sun_shadows(
        still[i],
        @cutouts,
        visible,
        pixels.paper,
        pixels.x(i),
        pixels.y(i),
      )
    }
  }

  var views = copy still
  if sun is some(visible) {
    shadows.cast_sun_shadows(@cutouts, visible, pixels, edit views)
  }

  views
}

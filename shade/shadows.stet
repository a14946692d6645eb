// The shadows that one cutout casts. Each function dims `views`, which has an item for each pixel
// of a band of the paper.

import ../light/exposure { View }
import ../light/sun { Sun }
import ../units { Share }
import ./cutout { Cutout, opaque }
import ./grid { Band, Point, Window }
import ./seams { is_in_seam }
import ./skylight { HiddenSky }

pub spec fn is_no_brighter(views: [View], before: [View]) -> Bool {
  views.size == before.size
    and every i, view in views { view.sun <= before[i].sun and view.sky <= before[i].sky }
}

// Whether an opaque cell of the cutout is over the center of the band's pixel `i`.
pub spec fn covers(cutout: Cutout, band: Band, i: Int) -> Bool {
  if not 0 <= i < band.size() { return false }

  paper = band.grid
  (x, y) = (i % paper.width, band.top + i / paper.width)
  cutout.footprint(paper).has(x, y)
    and cutout.opacity_over(paper.center(x, y), cutout.nudge(paper)) == opaque
}

// A cutout that touches the paper stops light from every direction alike. `cutouts` are all that
// are out, since it may touch some of them.
pub fn cast_contact_shadow(cutout: Cutout, cutouts: [Cutout?], band: Band, edit views: [View]) {
  require views.size == band.size()

  claim is_no_brighter(views, old views)
  claim every i, view in views {
    if covers(cutout, band, i) { view.is_dark() }
  }

  paper = band.grid
  window = cutout.footprint(paper)
  (nudge, step) = (cutout.nudge(paper), cutout.step_off_border(paper))
  change_each(edit views, band, window, (x, y, view) => {
    center = paper.center(x, y)
    opacity = cutout.opacity_over(center, nudge)
    if opacity != opaque and is_in_seam(center, cutout, step, cutouts, paper) {
      return View { sun: 0, sky: 0 }
    }

    View { sun: filtered(view.sun, opacity), sky: filtered(view.sky, opacity) }
  })
}

fn filtered(share: Share, opacity: u8) -> Share {
  Share((Int(share) * (opaque - Int(opacity)) + opaque / 2) / opaque)
}

// A lifted cutout hides part of the sky, which makes a wide, faint shadow straight below it.
pub fn cast_sky_shadow(cutout: Cutout, band: Band, edit views: [View]) {
  require views.size == band.size()

  claim is_no_brighter(views, old views)

  hidden = HiddenSky.new(cutout, band.grid)
  change_each(edit views, band, hidden.window, (x, y, view) => {
    View { ..view, sky: dimmed(view.sky, hidden.at(x, y)) }
  })
}

// The angle from the center of the sun's disc to its rim, in radians.
const sun_radius = 0.00465

// A lifted cutout's shadow falls away from the sun, and is blurred by the width of the sun's disc.
pub fn cast_sun_shadow(cutout: Cutout, sun: Sun, band: Band, edit views: [View]) {
  require views.size == band.size()

  claim is_no_brighter(views, old views)

  if sun.z <= 0.0 { return }

  paper = band.grid
  lift = cutout.placement.pose.lift_mm
  slope = Point { x: sun.x / sun.z, y: sun.y / sun.z }
  offset = Point { x: lift * slope.x, y: lift * slope.y }

  own_slope = cutout.placement.to_own_axes(slope)
  radius = lift * sun_radius / sun.z
  blur = Point {
    x: blur_reach(radius, own_slope.x, paper.pitch_mm),
    y: blur_reach(radius, own_slope.y, paper.pitch_mm),
  }

  window = cutout.window(paper, offset, blur)
  change_each(edit views, band, window, (x, y, view) => {
    pixel = paper.center(x, y)
    toward_sun = Point { x: pixel.x + offset.x, y: pixel.y + offset.y }
    View { ..view, sun: dimmed(view.sun, cutout.mean_opacity(toward_sun, blur)) }
  })
}

// Seen from a pixel, the sun's disc covers an ellipse of the cutout, which a slanting sun
// stretches. We use the rectangle that has the same variance along each axis, with the pixel's own
// added.
fn blur_reach(radius: F64, slope: F64, pixel_mm: F64) -> F64 {
  variance = radius * radius * (1.0 + slope * slope) / 4.0 + pixel_mm * pixel_mm / 12.0
  (3.0 * variance).sqrt()
}

fn dimmed(share: Share, stopped: F64) -> Share {
  Share((F64(share) * (1.0 - stopped) + 0.5).to_int_clamped(0, share))
}

inline fn change_each(
  edit views: [View],
  band: Band,
  window: Window,
  change: pure fn(Int, Int, View) -> View,
) {
  require views.size == band.size(), window.right <= band.grid.width

  views.parallel_chunks(band.grid.width, (start, edit row) => {
    y = band.top + start / band.grid.width
    if window.has_row(y) {
      for x in window.left..window.right { row[x] = change(x, y, row[x]) }
    }
  })
}

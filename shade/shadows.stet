// The shadows that cutouts cast. Each function dims `views`, which has an item for each pixel
// that it's given.

import parallel
import ../light/exposure { View }
import ../light/sun { Sun }
import ../units { Fraction }
import ./curled { Curled }
import ./cutout { Cutout }
import ./grid { Grid, Point, Window }
import ./opacity { opaque }
import ./pixels { Pixels }
import ./seams { Neighbors, is_in_seam }
import ./skylight { SkyShadows, hidden_at }
import ./sunlight { Aim, SunShadows }
import ./tiles { column_of, index_in_row, strip_of, tile_side }

pub spec fn is_no_brighter(views: [View], before: [View]) -> Bool {
  views.size == before.size
    and every i, view in views { view.sun <= before[i].sun and view.sky <= before[i].sky }
}

// Whether an opaque cell of the cutout is over the center of the pixel (x, y).
pub spec fn covers(cutout: Cutout, paper: Grid, x: Int, y: Int) -> Bool {
  cutout.footprint(paper).has(x, y)
    and cutout.opacity_over(paper.center(x, y), cutout.nudge(paper)) == opaque
}

// What's left of the view from the pixel (x, y) after each kind of shadow. None of these depends on
// which other pixels are being worked out.
pub spec fn after_contact_shadow(
  view: View,
  cutout: Cutout,
  cutouts: [Cutout?],
  paper: Grid,
  x: Int,
  y: Int,
) -> View {
  if not cutout.footprint(paper).has(x, y) { return view }

  center = paper.center(x, y)
  opacity = cutout.opacity_over(center, cutout.nudge(paper))
  if seams.can_meet(cutouts) and opacity != opaque and is_in_seam(cutout, cutouts, paper, x, y) {
    return View { sun: 0, sky: 0 }
  }

  if is_left_to_rays(cutout, opacity, center, paper) { return view }
  View { sun: filtered(view.sun, opacity), sky: filtered(view.sky, opacity) }
}

pub spec fn after_sky_shadows(
  view: View,
  cutouts: [Cutout?],
  paper: Grid,
  x: Size,
  y: Size,
) -> View {
  if y >= paper.height or not any_is_raised(cutouts) { return view }

  strip = SkyShadows.new(cutouts, paper, y / tile_side)
  with_less_sky(view, strip.hidden_in_tile(x / tile_side), x, y)
}

pub spec fn after_sun_shadows(
  view: View,
  cutouts: [Cutout?],
  sun: Sun,
  paper: Grid,
  x: Size,
  y: Size,
) -> View {
  if y >= paper.height or sun.z <= 0.0 or not any_is_raised(cutouts) { return view }

  aim = Aim.new(cutouts, sun)
  strip = SunShadows.new(cutouts, aim, paper, y / tile_side)
  with_less_sun(view, strip.hidden_in_row(x / tile_side, y), x)
}

inline fn with_less_sky(view: View, tile: [F32], x: Size, y: Size) -> View {
  View { ..view, sky: dimmed(view.sky, hidden_at(tile, x, y)) }
}

inline fn with_less_sun(view: View, row: [F64], x: Size) -> View {
  stopped = row.get(index_in_row(x)) else return view
  View { ..view, sun: dimmed(view.sun, stopped) }
}

// A cutout that touches the paper stops light from every direction alike. `neighbors` has all that
// are out, since it may touch some of them.
pub fn cast_contact_shadow(
  cutout: Cutout,
  neighbors: Neighbors,
  pixels: Pixels,
  edit views: [View],
) {
  require views.size == pixels.size()
  proved require neighbors.are_for(pixels)

  claim is_no_brighter(views, old views)
  claim every i, view in views {
    if covers(cutout, pixels.paper, pixels.x(i), pixels.y(i)) { view.is_dark() }
  }

  claim every i, view in views {
    view == after_contact_shadow(
      (old views)[i],
      cutout,
      neighbors.cutouts,
      pixels.paper,
      pixels.x(i),
      pixels.y(i),
    )
  }

  paper = pixels.paper
  window = cutout.footprint(paper)
  (nudge, step) = (cutout.nudge(paper), cutout.step_off_border(paper))
  change_each(edit views, pixels, window, (x, y, view) => {
    opacity = cutout.opacity_over(paper.center(x, y), nudge)
    if neighbors.can_meet and opacity != opaque and neighbors.find_seam(cutout, step, x, y) {
      return View { sun: 0, sky: 0 }
    }

    if is_left_to_rays(cutout, opacity, paper.center(x, y), paper) { return view }
    View { sun: filtered(view.sun, opacity), sky: filtered(view.sky, opacity) }
  })
}

// Whether a translucent flat cell that's over a pixel's center is traced with the raised ones.
inline fn is_left_to_rays(cutout: Cutout, opacity: u8, center: Point, paper: Grid) -> Bool {
  Curled.of(cutout) is some(curled) and 0 < opacity < opaque and curled.is_on_line(center, paper)
}

fn filtered(light: Fraction, opacity: u8) -> Fraction {
  Fraction((Int(light) * (opaque - Int(opacity)) + opaque / 2) / opaque)
}

// Whether any is lifted or curled.
pub fn any_is_raised(cutouts: [Cutout?]) -> Bool {
  cutouts.any(slot => slot is some(cutout) and not cutout.is_flat())
}

// The raised cutouts hide part of the sky, which makes wide, faint shadows straight below them.
pub fn cast_sky_shadows(cutouts: [Cutout?], pixels: Pixels, edit views: [View]) {
  require views.size == pixels.size()

  claim is_no_brighter(views, old views)
  claim every i, view in views {
    view == after_sky_shadows((old views)[i], cutouts, pixels.paper, pixels.x(i), pixels.y(i))
  }

  if not any_is_raised(cutouts) { return }

  (paper, wanted) = (pixels.paper, pixels.tiles)
  traced = parallel.filled_by(wanted.size, j => sky_tiles(cutouts, paper, j, wanted[j]))
  views.parallel_each((i, edit view) => {
    (x, y) = (pixels.x(i), pixels.y(i))
    view = with_less_sky(view, traced[strip_of(y)][column_of(x)], x, y)
  })
}

// Traces the tiles of a strip that are wanted, and leaves the rest empty.
fn sky_tiles(cutouts: [Cutout?], paper: Grid, strip: Size, is_wanted: [Bool]) -> List<List<F32>> {
  claim result.size == is_wanted.size
  claim every i, tile in result {
    if is_wanted[i] {
      identical(tile, SkyShadows.new(cutouts, paper, strip).hidden_in_tile(i))
    }
  }

  shadows = SkyShadows.new(cutouts, paper, strip)
  parallel.filled_by(is_wanted.size, i => if is_wanted[i] { shadows.hidden_in_tile(i) } else { [] })
}

// A raised cutout's shadow falls away from the sun, and is blurred by the width of the sun's disc.
pub fn cast_sun_shadows(cutouts: [Cutout?], sun: Sun, pixels: Pixels, edit views: [View]) {
  require views.size == pixels.size()

  claim is_no_brighter(views, old views)
  claim every i, view in views { view.sky == (old views)[i].sky }
  claim every i, view in views {
    view == after_sun_shadows((old views)[i], cutouts, sun, pixels.paper, pixels.x(i), pixels.y(i))
  }

  if sun.z <= 0.0 or not any_is_raised(cutouts) { return }

  aim = Aim.new(cutouts, sun)
  strips: List<SunShadows?> = parallel.filled_by(pixels.tiles.size, j => {
    if pixels.tiles[j].has(true) { SunShadows.new(cutouts, aim, pixels.paper, j) } else { none }
  })

  // A thread takes a row of the paper at a time, or less of a small mark.
  chunk_size = min(pixels.paper.width, views.size / 64 + tile_side)
  views.parallel_chunks(
    chunk_size,
    (start, edit chunk) => dim_sun(edit chunk, start, pixels, strips),
  )
}

// The first of the views is that of the pixel that's `start` from the first of all.
fn dim_sun(edit views: [View], start: Size, pixels: Pixels, strips: [SunShadows?]) {
  require start + views.size <= pixels.size()

  claim every k, view in views {
    is_dimmed(view, (old views)[k], strips, pixels.x(start + k), pixels.y(start + k))
  }

  // Neighboring pixels share one tracing of their tile's row.
  var row = List<F64>(), column: Size = 0, row_y: Size? = none
  for k in 0..views.size {
    invariant if row_y is some(y) { identical(row, hidden_in_row(strips, column, y)) }

    (x, y) = (pixels.x(start + k), pixels.y(start + k))
    if row_y != y or column != column_of(x) {
      (column, row_y) = (column_of(x), y)
      row = hidden_in_row(strips, column, y)
    }

    views[k] = with_less_sun(views[k], row, x)
  }
}

spec fn is_dimmed(view: View, before: View, strips: [SunShadows?], x: Size, y: Size) -> Bool {
  view == with_less_sun(before, hidden_in_row(strips, x / tile_side, y), x)
}

fn hidden_in_row(strips: [SunShadows?], column: Size, y: Size) -> List<F64> {
  if strips.get(strip_of(y)) is some(some(shadows)) { shadows.hidden_in_row(column, y) } else { [] }
}

fn dimmed(light: Fraction, stopped: F64) -> Fraction {
  Fraction((F64(light) * (1.0 - stopped) + 0.5).to_int_clamped(0, light))
}

// Changes the views of the pixels that are in a window, and takes no time over any others.
inline fn change_each(
  edit views: [View],
  pixels: Pixels,
  window: Window,
  change: pure fn(Int, Int, View) -> View,
) {
  require views.size == pixels.size()
  require window.left <= pixels.paper.width, window.right <= pixels.paper.width
  require window.bottom <= pixels.paper.height

  claim every i, view in views {
    (x, y) = (pixels.x(i), pixels.y(i))
    if window.has(x, y) { view == change(x, y, (old views)[i]) } else { view == (old views)[i] }
  }

  if window.is_empty() { return }

  (first, end) = (pixels.count_before(0, window.top), pixels.count_before(0, window.bottom))
  prove every i in 0..views.size { (first <= i < end) == window.has_row(pixels.y(i)) }
  if first >= end { return }

  // A thread takes as many pixels at a time as the paper has in a row.
  views[first..end].parallel_chunks(pixels.paper.width, (offset, edit chunk) => {
    change_chunk(edit chunk, first + offset, pixels, window, change)
  })

  prove every i in first..end {
    (x, y) = (pixels.x(i), pixels.y(i))
    if window.has(x, y) {
      views[i] == change(x, y, (old views)[i])
    } else {
      views[i] == (old views)[i]
    }
  }
}

// The first of the views is that of the pixel that's `start` from the first of all.
inline fn change_chunk(
  edit views: [View],
  start: Size,
  pixels: Pixels,
  window: Window,
  change: pure fn(Int, Int, View) -> View,
) {
  proved require not views.is_empty(), start + views.size <= pixels.size()
  proved require window.left <= window.right <= pixels.paper.width

  claim every k, view in views {
    (x, y) = (pixels.x(start + k), pixels.y(start + k))
    if window.has(x, y) { view == change(x, y, (old views)[k]) } else { view == (old views)[k] }
  }

  rows = pixels.rows(start, start + views.size).within(window)
  for y in rows.top..rows.bottom {
    invariant every k, view in views {
      (column, row) = (pixels.x(start + k), pixels.y(start + k))
      if row < y and window.has(column, row) {
        view == change(column, row, (old views)[k])
      } else {
        view == (old views)[k]
      }
    }

    first = max(pixels.count_before(window.left, y), start)
    end = min(pixels.count_before(window.right, y), start + views.size)
    prove every k in 0..views.size {
      (column, row) = (pixels.x(start + k), pixels.y(start + k))
      (first <= start + k < end) == (row == y and window.has(column, row))
    }

    if first < end {
      prove views[first - start..end - start] == (old views)[first - start..end - start]
      pixels.change_row(edit views[first - start..end - start], first, y, change)
      prove every k in first - start..end - start {
        views[k] == change(pixels.x(start + k), pixels.y(start + k), (old views)[k])
      }
    }
  }
}

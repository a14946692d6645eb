// The plane that's nearest to a curled cutout where a beam meets it. Most leaves are all but plane
// over so small an area, and rays are far quicker to trace through a plane.

import ./beam { Beam, Span }
import ./floats { greater, lesser }
import ./grid { Point }
import ./surface { Surface }

pub data Facet {
  // The top left and bottom right corners of the area that it fits.
  low: Point,
  high: Point,
  // The plane's height above the paper over the beam's start, and its rise for each cell.
  base_mm: F64,
  tilt: Point,
  // How far the surface's height and its tilt can be from the plane's.
  error_mm: F64,
  wobble: Point,
  // The opacity of the whole area, if it has just one, and is within the rim.
  opacity: u8?,
}

// Looking through more cells than this would take longer than tracing rays through them.
const max_cells = 1 << 12

// Fits the cells that the beam is over within a span, unless there are none or too many.
pub inline fn Facet.fit(surface: Surface, beam: Beam, span: Span) -> Facet? {
  (relief, grid) = (surface.curl.relief, surface.curl.cells())
  (near, far) = beam.bounds(span)
  low = Point { x: greater(near.x, 0.0), y: greater(near.y, 0.0) }
  high = Point { x: lesser(far.x, F64(grid.width)), y: lesser(far.y, F64(grid.height)) }
  (middle, size) = (low.midway_to(high), high.minus(low))
  cells = grid.window_in_cells(middle, size.times(0.5))
  if cells.left >= cells.right or cells.top >= cells.bottom or not (size.x > 0.0 and size.y > 0.0) {
    return none
  }

  if cells.right - cells.left > max_cells / (cells.bottom - cells.top) { return none }

  (falling, rising) = (
    relief.height_at(high) - relief.height_at(low),
    relief.height_at(Point { x: high.x, y: low.y })
      - relief.height_at(Point { x: low.x, y: high.y }),
  )
  tilt = Point { x: (falling + rising) / (2.0 * size.x), y: (falling - rising) / (2.0 * size.y) }

  // Within each cell, the surface is furthest from the plane at a corner of the area's part of it.
  var least_mm = F64.infinity(), most_mm = -F64.infinity(), wobble = Point { x: 0.0, y: 0.0 }
  var is_even = low == near and high == far
  opacity = surface.opacity_of(cells.left, cells.top)
  for y in cells.top..cells.bottom {
    downs = [greater(low.y - F64(y), 0.0), lesser(high.y - F64(y), 1.0)]
    for x in cells.left..cells.right {
      acrosses = [greater(low.x - F64(x), 0.0), lesser(high.x - F64(x), 1.0)]
      corners = relief.cell(x, y)
      for corner in 0..4 {
        (across, down) = (acrosses[corner % 2], downs[corner / 2])
        from_middle = Point { x: F64(x) + across, y: F64(y) + down }.minus(middle)
        (mm, skew) = (
          corners.height_at(across, down) - tilt.dot(from_middle),
          corners.tilt_at(across, down).minus(tilt),
        )
        (least_mm, most_mm) = (lesser(least_mm, mm), greater(most_mm, mm))
        wobble = Point { x: greater(wobble.x, skew.x.abs()), y: greater(wobble.y, skew.y.abs()) }
      }

      is_even = is_even and surface.opacity_of(x, y) == opacity
    }
  }

  rounding_mm = 1e-14 * (span.high_mm + tilt.abs().dot(high.plus(beam.start.abs())))
  Facet {
    low,
    high,
    base_mm: surface.lift_mm + (least_mm + most_mm) / 2.0 + tilt.dot(beam.start.minus(middle)),
    tilt,
    error_mm: (most_mm - least_mm) / 2.0 + rounding_mm,
    wobble,
    opacity: if is_even { opacity } else { none },
  }
}

// The heights at which some of the beam is within the error of the plane. They can be below the
// paper, for rays that would only meet it if they went backward.
pub inline fn Facet.crossing(self, beam: Beam) -> Span {
  (rise, widening) = (@tilt.dot(beam.slope), @tilt.abs().dot(beam.spread))
  margin_mm = @tilt.abs().dot(beam.reach) + @error_mm
  Span { low_mm: -F64.infinity(), high_mm: F64.infinity() }
    .cut(1.0 - rise - widening, margin_mm + @base_mm)
    .cut(rise - widening - 1.0, margin_mm - @base_mm)
}

// How far the surface is above the plane, at the area's nearest place to this one.
pub inline fn Facet.gap_mm(self, surface: Surface, beam: Beam, place: Point) -> F64 {
  nearest = Point {
    x: lesser(greater(place.x, @low.x), @high.x),
    y: lesser(greater(place.y, @low.y), @high.y),
  }

  surface.height_at(nearest) - @base_mm - @tilt.dot(nearest.minus(beam.start))
}

// A ray's crossing is found on the plane, and is then corrected this many times by the gap there.
// It's then at most `doubt_mm` too high or too low.
pub data Effort { corrections: Int, doubt_mm: F64 }

// What it takes to bring the error in the surface's height within `allowed_mm`. It's none if the
// surface is so wrinkled, or so nearly edge on, that a ray might cross it more than once.
pub inline fn Facet.effort(self, beam: Beam, allowed_mm: F64) -> Effort? {
  gain = (1.0 - @tilt.dot(beam.slope)).abs() - @tilt.abs().dot(beam.spread)

  // Each correction leaves at most this much of the doubt.
  ratio = @wobble.dot(beam.slope.abs().plus(beam.spread)) / gain
  if not (gain > 0.0 and ratio <= 0.7) { return none }

  var error_mm = @error_mm
  for corrections in 0..16 {
    if error_mm <= allowed_mm { return Effort { corrections, doubt_mm: error_mm / gain } }
    error_mm *= ratio
  }

  none
}

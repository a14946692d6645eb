// Keeps light from getting between flat, opaque cutouts that touch.
//
// Each cutout judges a pixel's center by its own borders, so each can find that the center is on
// another's side. That happens by rounding at the limit of how near counts as on, and where edges
// that aren't parallel disagree about which side is the right. No choice of limit prevents it, and
// so such a center is judged by the points around it.

part proofs/seams

import ./cutout { Cutout, nearness_mm }
import ./geometry
import ./grid { Grid, Point, Window }
import ./opacity { opaque }
import ./pixels { Pixels }

// Whether opaque parts of flat cutouts leave no gap within 0.0000004 mm each way of a point.
pub spec fn is_sealed(cutouts: [Cutout?], paper: Grid, center: Point) -> Bool {
  every point: Point {
    if (point.x - center.x).abs() <= 4e-7 and (point.y - center.y).abs() <= 4e-7 {
      any slot in cutouts { slot is some(cutout) and lies_on(cutout, paper, point) }
    }
  }
}

pub spec fn lies_on(cutout: Cutout, paper: Grid, point: Point) -> Bool {
  cutout.pose().lift_mm == 0.0
    and cutout.is_in_scope(paper)
    and geometry.is_on(cutout.shape(), cutout.heights(), cutout.pose(), point)
}

// A seam takes two cutouts on the paper. Here a flat cutout includes the flat cells of a curled
// one.
pub fn can_meet(cutouts: [Cutout?]) -> Bool {
  cutouts.count(slot => slot is some(cutout) and cutout.is_on_paper()) >= 2
}

// Whether the center of the pixel (x, y) is at the edge of an opaque cell of this cutout, and has
// opaque cells of flat cutouts on every side.
pub spec fn is_in_seam(cutout: Cutout, cutouts: [Cutout?], paper: Grid, x: Int, y: Int) -> Bool {
  center = paper.center(x, y)
  is_at_edge(center, cutout, cutout.step_off_border(paper), paper)
    and around(center, cutout, paper).all(point => is_covered(point, cutouts, paper, x, y))
}

// Whether a flat cutout that's over the pixel (x, y) covers this point beside its center.
spec fn is_covered(point: Point, cutouts: [Cutout?], paper: Grid, x: Int, y: Int) -> Bool {
  any slot in cutouts {
    slot is some(cutout)
      and flat_footprint(slot, paper).has(x, y)
      and is_touched(point, cutout, paper)
  }
}

// It's empty for a cutout that's lifted or removed.
fn flat_footprint(slot: Cutout?, paper: Grid) -> Window {
  if slot is some(cutout) and cutout.is_on_paper() { return cutout.footprint(paper) }
  Window { left: 0, right: 0, top: 0, bottom: 0 }
}

// The flat cutouts in each of some rows, so that a pixel at an edge needn't try all that are out.
pub type Neighbors {
  pub readonly cutouts: [Cutout?],
  pub readonly paper: Grid,
  pub readonly rows: Window,
  pub readonly can_meet: Bool,
  // Each cutout's flat footprint, by its id.
  footprints: List<Window>,
  // For each row, the ids of the footprints that cross it.
  crossings: List<List<Size>>,
}
  claim @can_meet == can_meet(@cutouts)
  claim @footprints.size == @cutouts.size and @crossings.size == @rows.bottom - @rows.top
  claim every id, footprint in @footprints { footprint == flat_footprint(@cutouts[id], @paper) }
  claim every j, ids in @crossings { are_crossing(ids, @footprints, @rows.top + j) }

pub spec fn Neighbors.are_for(self, pixels: Pixels) -> Bool {
  identical(@paper, pixels.paper) and every i in 0..pixels.size() { @rows.has_row(pixels.y(i)) }
}

spec fn are_crossing(ids: [Size], footprints: [Window], y: Int) -> Bool {
  (every id in ids { id < footprints.size }) and every id, footprint in footprints {
    if footprint.has_row(y) { ids.has(id) }
  }
}

pub fn Neighbors.new(cutouts: [Cutout?], pixels: Pixels) -> Neighbors {
  claim identical(result.cutouts, cutouts) and result.are_for(pixels)

  (paper, rows) = (pixels.paper, pixels.rows(0, pixels.size()))
  footprints = cutouts.map(slot => flat_footprint(slot, paper))
  crossings = List.filled_by(rows.bottom - rows.top, j => crossing(footprints, rows.top + j))
  Neighbors { cutouts, paper, rows, can_meet: can_meet(cutouts), footprints, crossings }
}

fn crossing(footprints: [Window], y: Int) -> List<Size> {
  claim are_crossing(result, footprints, y)

  var ids = List<Size>()
  for id, footprint in footprints {
    if footprint.has_row(y) { ids.push(id) }
  }

  ids
}

// `step` is the cutout's step off a border.
pub inline fn Neighbors.find_seam(self, cutout: Cutout, step: Point, x: Int, y: Int) -> Bool {
  require @rows.has_row(y)

  claim if identical(step, cutout.step_off_border(@paper)) {
    result == is_in_seam(cutout, @cutouts, @paper, x, y)
  }

  center = @paper.center(x, y)
  is_at_edge(center, cutout, step, @paper)
    and around(center, cutout, @paper).all(point => @find_cover(point, x, y))
}

fn Neighbors.find_cover(self, point: Point, x: Int, y: Int) -> Bool {
  require @rows.has_row(y)

  claim result == is_covered(point, @cutouts, @paper, x, y)

  @crossings[y - @rows.top].any(id => {
    @footprints[id].has(x, y) and @cutouts[id] is some(cutout) and is_touched(point, cutout, @paper)
  })
}

inline fn is_at_edge(center: Point, cutout: Cutout, step: Point, paper: Grid) -> Bool {
  place = cutout.locate(center)
  (is_near_border(place.x, step.x) or is_near_border(place.y, step.y))
    and is_touched(center, cutout, paper)
}

inline fn is_near_border(place: F64, step: F64) -> Bool {
  reach = 2.0 * step.abs()
  (place - reach).floor() < (place + reach).floor()
}

// A step and a half is far enough that, if the center counts as in a clear cell, one of these
// points is plainly in that cell too. So only another cutout can close it in.
fn around(center: Point, cutout: Cutout, paper: Grid) -> [Point; 4] {
  owns = corners(1.5 * nearness_mm(paper))
  [
    beside(center, owns[0], cutout),
    beside(center, owns[1], cutout),
    beside(center, owns[2], cutout),
    beside(center, owns[3], cutout),
  ]
}

fn beside(center: Point, own: Point, cutout: Cutout) -> Point {
  center.plus(cutout.placement.to_paper_axes(own))
}

// Whether a point is in an opaque cell or on its edge, whichever side that is. It may miss by a
// quarter of a step, which allows for rounding.
fn is_touched(point: Point, cutout: Cutout, paper: Grid) -> Bool {
  corners(cutout.length_in_cells(nearness_mm(paper) / 4.0))
    .any(nudge => { cutout.opacity_over(point, nudge) == opaque })
}

inline fn corners(reach: F64) -> [Point; 4] {
  [
    Point { x: reach, y: reach },
    Point { x: -reach, y: reach },
    Point { x: reach, y: -reach },
    Point { x: -reach, y: -reach },
  ]
}

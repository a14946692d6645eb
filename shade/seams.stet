// Keeps light from getting between flat, opaque cutouts that touch.
//
// Each cutout judges a pixel's center by its own borders, so each can find that the center is on
// another's side. That happens by rounding at the limit of how near counts as on, and where edges
// that aren't parallel disagree about which side is the right. No choice of limit prevents it, and
// so such a center is judged by the points around it.

part proofs/seams

import ./cutout { Cutout, nearness_mm, opaque }
import ./geometry
import ./grid { Grid, Point }

// Whether opaque parts of flat cutouts leave no gap within 0.0000004 mm each way of a point.
pub spec fn is_sealed(cutouts: [Cutout?], paper: Grid, center: Point) -> Bool {
  every point: Point {
    if (point.x - center.x).abs() <= 4e-7 and (point.y - center.y).abs() <= 4e-7 {
      any slot in cutouts { slot is some(cutout) and lies_on(cutout, paper, point) }
    }
  }
}

pub spec fn lies_on(cutout: Cutout, paper: Grid, point: Point) -> Bool {
  cutout.pose().lift_mm == 0.0
    and cutout.is_in_scope(paper)
    and geometry.is_on(cutout.shape(), cutout.pose(), point)
}

// A seam takes two flat cutouts.
pub fn can_meet(cutouts: [Cutout?]) -> Bool {
  cutouts.count(slot => slot is some(cutout) and cutout.is_flat()) >= 2
}

// Whether a center is at the edge of an opaque cell of this cutout, and has opaque cells of flat
// cutouts on every side. `step` is the cutout's step off a border.
pub inline fn is_in_seam(
  center: Point,
  cutout: Cutout,
  step: Point,
  cutouts: [Cutout?],
  paper: Grid,
) -> Bool {
  place = cutout.locate(center)
  (is_near_border(place.x, step.x) or is_near_border(place.y, step.y))
    and is_touched(center, cutout, paper)
    and is_surrounded(center, cutout, cutouts, paper)
}

inline fn is_near_border(place: F64, step: F64) -> Bool {
  reach = 2.0 * step.abs()
  (place - reach).floor() < (place + reach).floor()
}

// A step and a half is far enough that, if the center counts as in a clear cell, one of these
// points is plainly in that cell too. So only another cutout can close it in.
fn is_surrounded(center: Point, cutout: Cutout, cutouts: [Cutout?], paper: Grid) -> Bool {
  corners(1.5 * nearness_mm(paper)).all(own => {
    offset = cutout.placement.to_paper_axes(own)
    is_covered(Point { x: center.x + offset.x, y: center.y + offset.y }, cutouts, paper)
  })
}

fn is_covered(point: Point, cutouts: [Cutout?], paper: Grid) -> Bool {
  cutouts.any(
    slot => slot is some(cutout) and cutout.is_flat() and is_touched(point, cutout, paper)
  )
}

// Whether a point is in an opaque cell or on its edge, whichever side that is. It may miss by a
// quarter of a step, which allows for rounding.
fn is_touched(point: Point, cutout: Cutout, paper: Grid) -> Bool {
  corners(cutout.in_cells(nearness_mm(paper) / 4.0))
    .any(nudge => { cutout.opacity_over(point, nudge) == opaque })
}

inline fn corners(reach: F64) -> [Point; 4] {
  [
    Point { x: reach, y: reach },
    Point { x: -reach, y: reach },
    Point { x: reach, y: -reach },
    Point { x: -reach, y: -reach },
  ]
}

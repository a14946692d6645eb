// Keeps light from getting between flat, opaque cutouts that touch.
//
// Their edges differ by rounding. So if a seam is right at the limit of how near a pixel's center
// has to be to count as on it, each cutout can find that the center is on the other's side. No
// choice of limit prevents that, and so such a center is judged by the points around it.

import ./cutout { Cutout, nearness_mm, opaque }
import ./grid { Grid, Point }

// Whether a center is at that limit for one of this cutout's borders, and has opaque cells of flat
// cutouts on every side. `step` is the cutout's step off a border.
pub inline fn is_in_seam(
  center: Point,
  cutout: Cutout,
  step: Point,
  cutouts: [Cutout?],
  paper: Grid,
) -> Bool {
  place = cutout.locate(center)
  (across, down) = (is_at_limit(place.x, step.x), is_at_limit(place.y, step.y))
  (across or down) and is_surrounded(center, cutout, across, down, cutouts, paper)
}

// Whether the step ends within a quarter of its length from a border.
inline fn is_at_limit(place: F64, step: F64) -> Bool {
  end = place + step
  (end - end.round_half_even()).abs() < step.abs() / 4.0
}

// Half a step each way is well clear of the limit. Along an axis where the center is already clear
// of it, we stay put, since moving could bring us to it.
fn is_surrounded(
  center: Point,
  cutout: Cutout,
  across: Bool,
  down: Bool,
  cutouts: [Cutout?],
  paper: Grid,
) -> Bool {
  half = nearness_mm(paper) / 2.0
  (x, y) = (if across { half } else { 0.0 }, if down { half } else { 0.0 })
  [Point { x, y }, Point { x: -x, y }, Point { x, y: -y }, Point { x: -x, y: -y }].all(own => {
    offset = cutout.placement.to_paper_axes(own)
    is_covered(Point { x: center.x + offset.x, y: center.y + offset.y }, cutouts, paper)
  })
}

fn is_covered(point: Point, cutouts: [Cutout?], paper: Grid) -> Bool {
  cutouts.any(slot => {
    slot is some(cutout)
      and cutout.is_flat()
      and cutout.opacity_over(point, cutout.step_off_border(paper)) == opaque
  })
}

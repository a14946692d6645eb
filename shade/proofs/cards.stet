// The terms of geometry.stet, tried on plain square cards. A slip that made one of them hold of
// nothing would leave the laws true and empty, but would break these.

import ../cutout { Cutout, Shape, right_angle_is_square }
import ../geometry
import ../grid { Grid, Point }
import ../seams

// An opaque card that's 10 mm square, and lies flat and unturned with its center at (x_mm, 5).
spec fn is_card(cutout: Cutout, x_mm: F64) -> Bool {
  (shape, pose) = (cutout.shape(), cutout.pose())
  shape.width == 1
    and shape.height == 1
    and identical(shape.cell_mm, 10.0)
    and shape.opacity[0] == 255
    and identical(pose.x_mm, x_mm)
    and identical(pose.y_mm, 5.0)
    and geometry.is_turned(pose, 0)
    and pose.lift_mm == 0.0
    and cutout.curl is none
}

const paper = Grid { width: 40, height: 10, pitch_mm: 1.0 }

proof fn card_is_measured(card: Cutout, x_mm: F64, point: Point) {
  require is_card(card, x_mm)
    and x_mm.abs() <= 100.0
    and point.x.abs() <= 100.0
    and point.y.abs() <= 100.0

  claim card.is_in_scope(paper)
  claim (card.measure(point).x - (point.x - x_mm + 5.0)).abs() <= 1e-12
  claim (card.measure(point).y - point.y).abs() <= 1e-12
  claim geometry.off_border(card.pose().cos(), card.pose().sin()) == 1e-7
  claim geometry.off_border(-card.pose().sin(), card.pose().cos()) == 1e-7

  right_angle_is_square(card.pose(), 0)
  prove card.pose().cos() == 1.0 and card.pose().sin().abs() <= 1e-15
}

pub proof fn card_covers_its_top_and_left_edges(card: Cutout, point: Point) {
  require is_card(card, 5.0) and 0.0 <= point.x <= 9.999999 and 0.0 <= point.y <= 9.999999

  claim card.is_in_scope(paper)
    and geometry.is_under(card.shape(), card.heights(), card.pose(), point)

  card_is_measured(card, 5.0, point)
  spec place = geometry.counted(card.shape(), card.pose(), point)
  prove 9e-8 <= place.x <= 9.9999992 and 9e-8 <= place.y <= 9.9999992
  prove every at: Int {
    if geometry.is_by(place.x, at, 10.0, 5e-8) { at == 0 }
  }

  prove every at: Int {
    if geometry.is_by(place.y, at, 10.0, 5e-8) { at == 0 }
  }
}

pub proof fn paper_beside_card_is_clear(card: Cutout, point: Point) {
  require is_card(card, 5.0) and 10.000001 <= point.x <= 40.0 and 0.0 <= point.y <= 10.0

  claim geometry.is_clear_of(card.shape(), card.pose(), point)

  card_is_measured(card, 5.0, point)
  prove not geometry.is_by(card.measure(point).x, 0, 10.0, 2e-7)
}

pub proof fn cards_side_by_side_are_sealed(
  left: Cutout,
  right: Cutout,
  cutouts: [Cutout?],
  center: Point,
) {
  require is_card(left, 5.0) and is_card(right, 15.0)
  require cutouts.size == 2 and identical(cutouts[0], left) and identical(cutouts[1], right)
  require 1.0 <= center.x <= 19.0 and 1.0 <= center.y <= 9.0

  claim seams.can_meet(cutouts) and seams.is_sealed(cutouts, paper, center)

  prove every point: Point {
    if (point.x - center.x).abs() <= 4e-7 and (point.y - center.y).abs() <= 4e-7 {
      seams.lies_on(left, paper, point) or seams.lies_on(right, paper, point)
    }
  } by {
    if point.x <= 10.0 { card_lies_on(left, 5.0, point) } else { card_lies_on(right, 15.0, point) }
  }
}

proof fn card_lies_on(card: Cutout, x_mm: F64, point: Point) {
  require is_card(card, x_mm) and x_mm.abs() <= 50.0
  require x_mm - 5.0 <= point.x <= x_mm + 5.0 and 0.0 <= point.y <= 10.0

  claim seams.lies_on(card, paper, point)

  card_is_measured(card, x_mm, point)
  prove geometry.is_by_cell(card.shape(), card.measure(point), 0, 0, 1e-8)
  prove card.flat_opacity(0, 0) == 255
}

// A shape of two cells whose right edge is raised has a flat left cell, and a raised right one.
pub proof fn hinge_is_half_flat(shape: Shape, heights: [F64]) {
  require shape.width == 2 and shape.height == 1 and shape.opacity == [255, 255]
  require heights.size == 6 and every i, mm in heights { (mm == 0.0) == (i % 3 < 2) }

  claim geometry.flat_opacity(shape, heights, 0, 0) == 255
  claim geometry.flat_opacity(shape, heights, 1, 0) == 0
}

// Why the seam check leaves open paper alone, and closes every seam.

part of seams

import ../cutout {
  finds_the_cell, footprint_has, is_beside, found_cell_is_near, is_by_paper, locate_is_close,
  lookup_is_right, offset_is_short, spot_is_center, step_is_close,
}
import ../geometry { is_by_cell }
import ./axis { index }

// A place that's nudged by no more than a quarter of a step is still by the cell that it finds.
proof fn corner_finds_cell(cutout: Cutout, paper: Grid, point: Point, nudge: Point) {
  spec reach = cutout.length_in_cells(nearness_mm(paper) / 4.0)
  spec place = cutout.locate(point)
  spec column = index(place.x + nudge.x)
  spec row = index(place.y + nudge.y)

  require cutout.is_in_scope(paper) and is_by_paper(point)
  require identical(nudge.x, reach) or identical(nudge.x, -reach)
  require identical(nudge.y, reach) or identical(nudge.y, -reach)

  claim is_by_cell(cutout.shape(), cutout.measure(point), column, row, 2e-7)
  claim cutout.opacity_over(point, nudge) == cutout.flat_opacity(column, row)

  spec cell = cutout.shape().cell_mm
  locate_is_close(cutout, paper, point)
  axis.quarter_is_close(nearness_mm(paper), cell)
  axis.corner_is_by(place.x, nudge.x, cell, cutout.measure(point).x)
  axis.corner_is_by(place.y, nudge.y, cell, cutout.measure(point).y)
  lookup_is_right(cutout, point, nudge)
}

// A center that's clear of a cutout is in none of its seams.
pub proof fn clear_is_no_seam(cutout: Cutout, cutouts: [Cutout?], paper: Grid, x: Size, y: Size) {
  spec center = paper.center(x, y)

  require cutout.is_in_scope(paper) and is_by_paper(center)
  require geometry.is_clear_of(cutout.shape(), cutout.pose(), center)

  claim not is_in_seam(cutout, cutouts, paper, x, y)

  spec reach = cutout.length_in_cells(nearness_mm(paper) / 4.0)
  prove every nudge in corners(reach) { cutout.opacity_over(center, nudge) == 0 } by {
    corner_finds_cell(cutout, paper, center, nudge)
  }
}

proof fn cell_is_touched(cutout: Cutout, paper: Grid, point: Point, column: Int, row: Int) {
  require cutout.is_in_scope(paper) and is_by_paper(point)
  require is_by_cell(cutout.shape(), cutout.measure(point), column, row, 1e-8)
  require cutout.flat_opacity(column, row) == 255

  claim is_touched(point, cutout, paper)

  spec cell = cutout.shape().cell_mm
  spec reach = cutout.length_in_cells(nearness_mm(paper) / 4.0)
  spec place = cutout.locate(point)
  locate_is_close(cutout, paper, point)
  axis.quarter_is_close(nearness_mm(paper), cell)
  axis.reach_brackets(place.x, reach, cell, cutout.measure(point).x, 2.5e-8, column, 1e-8)
  axis.reach_brackets(place.y, reach, cell, cutout.measure(point).y, 2.5e-8, row, 1e-8)

  prove every nudge in corners(reach) {
    cutout.opacity_over(point, nudge)
      == cutout.flat_opacity(index(place.x + nudge.x), index(place.y + nudge.y))
  } by {
    corner_finds_cell(cutout, paper, point, nudge)
  }
}

proof fn what_lies_on_is_touched(cutout: Cutout, paper: Grid, point: Point, x: Size, y: Size) {
  require lies_on(cutout, paper, point) and x < paper.width and y < paper.height
  require is_by_paper(point) and is_beside(point, geometry.spot(paper, x, y))

  claim is_touched(point, cutout, paper) and cutout.footprint(paper).has(x, y)

  prove every column: Int {
    every row: Int {
      if is_by_cell(cutout.shape(), cutout.measure(point), column, row, 1e-8)
          and cutout.flat_opacity(column, row) == 255 {
        is_touched(point, cutout, paper) and cutout.footprint(paper).has(x, y)
      }
    }
  } by {
    cell_is_touched(cutout, paper, point, column, row)

    // The footprint allows a wider margin than lying on does, along both axes.
    axis.margin_widens(cutout.measure(point).x, column, cutout.shape().cell_mm, 1e-8, 2e-7)
    axis.margin_widens(cutout.measure(point).y, row, cutout.shape().cell_mm, 1e-8, 2e-7)
    footprint_has(cutout, paper, point, x, y, column, row)
  }
}

proof fn sealed_is_covered(cutouts: [Cutout?], paper: Grid, point: Point, x: Size, y: Size) {
  spec center = geometry.spot(paper, x, y)

  require is_sealed(cutouts, paper, center) and x < paper.width and y < paper.height
  require is_by_paper(point) and is_beside(point, center)

  claim is_covered(point, cutouts, paper, x, y)

  prove every slot in cutouts {
    if slot is some(cutout) and lies_on(cutout, paper, point) {
      is_touched(point, cutout, paper) and flat_footprint(slot, paper).has(x, y)
    }
  } by {
    if slot is some(found) { what_lies_on_is_touched(found, paper, point, x, y) }
  }
}

proof fn sealed_is_surrounded(cutout: Cutout, cutouts: [Cutout?], paper: Grid, x: Size, y: Size) {
  spec center = geometry.spot(paper, x, y)

  require cutout.is_in_scope(paper) and is_sealed(cutouts, paper, center)
  require x < paper.width and y < paper.height

  claim around(center, cutout, paper).all(point => is_covered(point, cutouts, paper, x, y))

  spot_is_center(cutout, paper, x, y)
  step_is_close(cutout, paper)
  prove every own in corners(1.5 * nearness_mm(paper)) {
    offset = cutout.placement.to_paper_axes(own)
    is_covered(Point { x: center.x + offset.x, y: center.y + offset.y }, cutouts, paper, x, y)
  } by {
    spec offset = cutout.placement.to_paper_axes(own)
    spec point = Point { x: center.x + offset.x, y: center.y + offset.y }
    prove own.x.abs() <= 1.6e-7 and own.y.abs() <= 1.6e-7
    offset_is_short(cutout, paper, center, own)
    sealed_is_covered(cutouts, paper, point, x, y)
  }
}

// A cutout that lies on a sealed center either finds an opaque cell there, or finds a seam.
pub spec fn darkens(cutout: Cutout, cutouts: [Cutout?], paper: Grid, x: Size, y: Size) -> Bool {
  center = paper.center(x, y)
  cutout.footprint(paper).has(x, y)
    and (cutout.opacity_over(center, cutout.nudge(paper)) == opaque
      or is_in_seam(cutout, cutouts, paper, x, y))
}

proof fn cell_darkens(
  cutout: Cutout,
  cutouts: [Cutout?],
  paper: Grid,
  x: Size,
  y: Size,
  column: Int,
  row: Int,
) {
  spec center = geometry.spot(paper, x, y)

  require cutout.is_in_scope(paper) and x < paper.width and y < paper.height
  require is_sealed(cutouts, paper, center)
  require is_by_cell(cutout.shape(), cutout.measure(center), column, row, 1e-8)
  require cutout.flat_opacity(column, row) == 255

  claim darkens(cutout, cutouts, paper, x, y)

  spec cell = cutout.shape().cell_mm
  spec pose = cutout.pose()
  spec place = cutout.locate(center)
  spec place_mm = cutout.measure(center)
  spec step = cutout.step_off_border(paper)
  spot_is_center(cutout, paper, x, y)
  locate_is_close(cutout, paper, center)
  step_is_close(cutout, paper)
  axis.margin_widens(place_mm.x, column, cell, 1e-8, 2e-7)
  footprint_has(cutout, paper, center, x, y, column, row)
  finds_the_cell(cutout, paper, x, y)
  found_cell_is_near(cutout, paper, x, y)
  cell_is_touched(cutout, paper, center, column, row)
  sealed_is_surrounded(cutout, cutouts, paper, x, y)
  if cutout.column_over(paper, x, y) != column {
    axis.border_is_between(
      place.x,
      step.x,
      cell,
      place_mm.x,
      geometry.off_border(pose.cos(), pose.sin()),
      cutout.column_over(paper, x, y),
      column,
    )
  } else if cutout.row_over(paper, x, y) != row {
    axis.border_is_between(
      place.y,
      step.y,
      cell,
      place_mm.y,
      geometry.off_border(-pose.sin(), pose.cos()),
      cutout.row_over(paper, x, y),
      row,
    )
  }
}

pub proof fn sealed_is_darkened(cutouts: [Cutout?], paper: Grid, x: Size, y: Size) {
  spec center = geometry.spot(paper, x, y)

  require x < paper.width and y < paper.height and is_sealed(cutouts, paper, center)
  require 0.001 <= paper.pitch_mm <= 1e6

  claim any slot in cutouts {
    slot is some(cutout) and cutout.is_on_paper() and darkens(cutout, cutouts, paper, x, y)
  }

  prove every slot in cutouts {
    if slot is some(cutout) and lies_on(cutout, paper, center) {
      darkens(cutout, cutouts, paper, x, y)
    }
  } by {
    if slot is some(found) {
      prove every column: Int {
        every row: Int {
          if is_by_cell(found.shape(), found.measure(center), column, row, 1e-8)
              and found.flat_opacity(column, row) == 255 {
            darkens(found, cutouts, paper, x, y)
          }
        }
      } by {
        cell_darkens(found, cutouts, paper, x, y, column, row)
      }
    }
  }
}

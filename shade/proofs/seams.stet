// Why the seam check leaves open paper alone.

part of seams

// A place that's nudged by no more than a quarter of a step is still by the cell that it finds.
proof fn corner_finds_cell(cutout: Cutout, paper: Grid, point: Point, nudge: Point) {
  spec reach = cutout.in_cells(nearness_mm(paper) / 4.0)
  spec place = cutout.locate(point)
  spec column = index(place.x + nudge.x)
  spec row = index(place.y + nudge.y)

  require cutout.is_in_scope(paper) and is_by_paper(point)
  require identical(nudge.x, reach) or identical(nudge.x, -reach)
  require identical(nudge.y, reach) or identical(nudge.y, -reach)

  claim is_by_cell(cutout.shape(), cutout.measure(point), column, row, 2e-7)
  claim cutout.opacity_over(point, nudge) == opacity_of(cutout.shape(), column, row)

  spec cell = cutout.shape().cell_mm
  locate_is_close(cutout, paper, point)
  step_is_close(cutout, paper)
  axis.quarter_is_close(nearness_mm(paper), cell)
  axis.corner_is_by(place.x, nudge.x, cell, cutout.measure(point).x)
  axis.corner_is_by(place.y, nudge.y, cell, cutout.measure(point).y)
  lookup_is_right(cutout, point, nudge)
}

// A center that's clear of a cutout is in none of its seams.
pub proof fn clear_is_no_seam(cutout: Cutout, cutouts: [Cutout?], paper: Grid, center: Point) {
  require cutout.is_in_scope(paper) and is_by_paper(center)
  require geometry.is_clear_of(cutout.shape(), cutout.pose(), center)

  claim not is_in_seam(center, cutout, cutout.step_off_border(paper), cutouts, paper)

  spec reach = cutout.in_cells(nearness_mm(paper) / 4.0)
  prove every nudge in corners(reach) { cutout.opacity_over(center, nudge) == 0 } by {
    corner_finds_cell(cutout, paper, center, nudge)
  }

  prove not is_touched(center, cutout, paper)
}

// Why the cell that a flat cutout finds over a pixel is the one that geometry.stet puts there.

part of cutout

import ../geometry { Turns, doubt_mm, is_by_cell, off_border }
import ./axis { comes_to, index, whole }

// The cell that's found over the pixel (x, y), which may be beyond the rim.
pub spec fn Cutout.column_over(self, paper: Grid, x: Size, y: Size) -> Int {
  index(@locate(paper.center(x, y)).x + @nudge(paper).x)
}

pub spec fn Cutout.row_over(self, paper: Grid, x: Size, y: Size) -> Int {
  index(@locate(paper.center(x, y)).y + @nudge(paper).y)
}

pub spec fn Cutout.is_in_scope(self, paper: Grid) -> Bool {
  geometry.is_in_scope(@shape(), @pose(), paper)
}

pub spec fn Cutout.measure(self, point: Point) -> Point {
  geometry.measure(@shape(), @pose(), point)
}

pub spec fn Cutout.flat_opacity(self, column: Int, row: Int) -> u8 {
  geometry.flat_opacity(@shape(), @heights(), column, row)
}

pub spec fn is_by_paper(point: Point) -> Bool { point.x.abs() <= 2e4 and point.y.abs() <= 2e4 }

pub proof fn spot_is_center(cutout: Cutout, paper: Grid, x: Size, y: Size) {
  require cutout.is_in_scope(paper) and x < paper.width and y < paper.height

  spec center = paper.center(x, y)

  claim identical(center, geometry.spot(paper, x, y))
  claim 0.0 <= center.x <= 10_001.0 and 0.0 <= center.y <= 10_001.0
  claim F64(x) * paper.pitch_mm <= 10_000.0 and F64(y) * paper.pitch_mm <= 10_000.0
}

pub proof fn locate_is_close(cutout: Cutout, paper: Grid, point: Point) {
  require cutout.is_in_scope(paper) and is_by_paper(point)

  spec cell = cutout.cells.pitch_mm

  claim comes_to(cutout.locate(point).x, cell, cutout.measure(point).x, 2e-9)
  claim comes_to(cutout.locate(point).y, cell, cutout.measure(point).y, 2e-9)

  spec pose = cutout.pose()
  spec own = cutout.placement.to_own_axes(Point { x: point.x - pose.x_mm, y: point.y - pose.y_mm })
  prove cell <= 1e4
  axis.in_cells_is_close(own.x, cutout.cells.width, cell)
  axis.in_cells_is_close(own.y, cutout.cells.height, cell)
}

pub proof fn step_is_close(cutout: Cutout, paper: Grid) {
  require cutout.is_in_scope(paper)

  spec cell = cutout.cells.pitch_mm
  spec step = cutout.step_off_border(paper)
  spec pose = cutout.pose()

  claim 1e-7 <= nearness_mm(paper) <= 1.000001e-7
  claim comes_to(step.x, cell, off_border(pose.cos(), pose.sin()), 1e-12) and step.x.abs() <= 2e-4
  claim comes_to(step.y, cell, off_border(-pose.sin(), pose.cos()), 1e-12) and step.y.abs() <= 2e-4

  prove cell <= 1e4
  side_is_close(pose.cos(), pose.sin(), nearness_mm(paper), cell)
  axis.quarter_turn_is_unit(pose.cos(), pose.sin())
  side_is_close(-pose.sin(), pose.cos(), nearness_mm(paper), cell)
}

proof fn side_is_close(right: F64, down: F64, nearness: F64, cell: F64) {
  require geometry.is_unit(right, down) and 1e-7 <= nearness <= 1.000001e-7 and 0.001 <= cell <= 1e4

  spec step = nearness / cell * rightward(right, down)

  claim comes_to(step, cell, off_border(right, down), 1e-12) and step.abs() <= 2e-4

  prove if right.abs() <= 1e-12 { down.abs() >= 0.5 }
}

pub proof fn lookup_is_right(cutout: Cutout, point: Point, nudge: Point) {
  spec place = cutout.locate(point)

  require (place.x + nudge.x).abs() <= 1e10 and (place.y + nudge.y).abs() <= 1e10

  claim cutout.opacity_over(point, nudge)
    == cutout.flat_opacity(index(place.x + nudge.x), index(place.y + nudge.y))

  axis.index_in_range(place.x + nudge.x, cutout.cells.width - 1)
  axis.index_in_range(place.y + nudge.y, cutout.cells.height - 1)
}

// How far a stencil's cells have moved along an axis that points (a, b), from the first pixel.
pub spec fn moved(a: F64, b: F64, x: Int, y: Int) -> Int { whole(a) * x + whole(b) * y }

// For a stencil at the paper's pitch, each pixel is a whole number of cells from the first.
pub proof fn stencil_moves_whole(cutout: Cutout, paper: Grid, x: Size, y: Size) {
  require cutout.is_in_scope(paper) and x < paper.width and y < paper.height
  require cutout.matches(paper)

  spec pose = cutout.pose()
  spec first = cutout.locate(paper.center(0, 0))
  spec step = cutout.step_off_border(paper)
  spec place = geometry.counted(cutout.shape(), pose, paper.center(x, y))
  spec column = cutout.column_over(paper, x, y)
  spec row = cutout.row_over(paper, x, y)

  claim column == index(first.x + step.x) + moved(pose.cos(), pose.sin(), x, y)
  claim row == index(first.y + step.y) + moved(-pose.sin(), pose.cos(), x, y)
  claim is_by_cell(cutout.shape(), place, column, row, doubt_mm)
  claim cutout.nudge(paper).x.abs() <= 2.0 and cutout.nudge(paper).y.abs() <= 2.0

  spec cell = cutout.cells.pitch_mm
  spec here = cutout.locate(paper.center(x, y))
  spec first_mm = cutout.measure(paper.center(0, 0))
  spec here_mm = cutout.measure(paper.center(x, y))
  spot_is_center(cutout, paper, 0, 0)
  spot_is_center(cutout, paper, x, y)
  locate_is_close(cutout, paper, paper.center(0, 0))
  locate_is_close(cutout, paper, paper.center(x, y))
  step_is_close(cutout, paper)
  axis.quarter_turn_is_unit(pose.cos(), pose.sin())
  measures_differ(cutout.shape(), pose, paper, x, y)
  axis.pixels_are_cells(pose.cos(), pose.sin(), x, y, paper.pitch_mm, cell, first_mm.x, here_mm.x)
  axis.pixels_are_cells(-pose.sin(), pose.cos(), x, y, paper.pitch_mm, cell, first_mm.y, here_mm.y)
  axis.first_decides(
    first.x,
    here.x,
    step.x,
    cell,
    first_mm.x,
    here_mm.x,
    off_border(pose.cos(), pose.sin()),
    moved(pose.cos(), pose.sin(), x, y),
  )
  axis.first_decides(
    first.y,
    here.y,
    step.y,
    cell,
    first_mm.y,
    here_mm.y,
    off_border(-pose.sin(), pose.cos()),
    moved(-pose.sin(), pose.cos(), x, y),
  )
}

proof fn measures_differ(shape: Shape, pose: Pose, paper: Grid, x: Size, y: Size) {
  spec right = F64(x) * paper.pitch_mm
  spec down = F64(y) * paper.pitch_mm

  require geometry.is_in_scope(shape, pose, paper)
    and pose.is_valid()
    and 0.001 <= shape.cell_mm <= 1e4
  require x <= 10_000_000 and y <= 10_000_000 and right <= 10_000.0 and down <= 10_000.0

  spec first = geometry.measure(shape, pose, geometry.spot(paper, 0, 0))
  spec here = geometry.measure(shape, pose, geometry.spot(paper, x, y))

  claim (here.x - first.x - (pose.cos() * right + pose.sin() * down)).abs() <= 4e-9
  claim (here.y - first.y - (-pose.sin() * right + pose.cos() * down)).abs() <= 4e-9

  spec center = geometry.spot(paper, x, y)
  spec corner = geometry.spot(paper, 0, 0)
  prove center.x.abs() <= 2e4 and center.y.abs() <= 2e4
  axis.terms_swap(pose.cos(), pose.sin(), center.x - pose.x_mm, center.y - pose.y_mm)
  axis.terms_swap(pose.cos(), pose.sin(), corner.x - pose.x_mm, corner.y - pose.y_mm)
  axis.centers_differ(
    pose.cos(),
    pose.sin(),
    F64(x),
    F64(y),
    paper.pitch_mm,
    pose.x_mm,
    pose.y_mm,
    F64(shape.width) * shape.cell_mm / 2.0,
  )
  axis.centers_differ(
    -pose.sin(),
    pose.cos(),
    F64(x),
    F64(y),
    paper.pitch_mm,
    pose.x_mm,
    pose.y_mm,
    F64(shape.height) * shape.cell_mm / 2.0,
  )
}

// **The cell that's found is the one where the pixel's center counts as lying.**
pub proof fn finds_the_cell(cutout: Cutout, paper: Grid, x: Size, y: Size) {
  require cutout.is_in_scope(paper) and x < paper.width and y < paper.height

  spec place = geometry.counted(cutout.shape(), cutout.pose(), geometry.spot(paper, x, y))
  spec column = cutout.column_over(paper, x, y)
  spec row = cutout.row_over(paper, x, y)

  claim is_by_cell(cutout.shape(), place, column, row, doubt_mm)
  claim column.abs() <= 10_000_000_001 and row.abs() <= 10_000_000_001
  claim cutout.opacity_over(paper.center(x, y), cutout.nudge(paper))
    == cutout.flat_opacity(column, row)

  spec here = cutout.locate(paper.center(x, y))
  spec here_mm = cutout.measure(paper.center(x, y))
  spec step = cutout.step_off_border(paper)
  spec pose = cutout.pose()
  spot_is_center(cutout, paper, x, y)
  locate_is_close(cutout, paper, paper.center(x, y))
  step_is_close(cutout, paper)
  if cutout.matches(paper) {
    stencil_moves_whole(cutout, paper, x, y)
  } else {
    axis.index_is_close(
      here.x,
      step.x,
      cutout.cells.pitch_mm,
      here_mm.x,
      off_border(pose.cos(), pose.sin()),
    )
    axis.index_is_close(
      here.y,
      step.y,
      cutout.cells.pitch_mm,
      here_mm.y,
      off_border(-pose.sin(), pose.cos()),
    )
    axis.margin_widens(place.x, column, cutout.cells.pitch_mm, 8e-9, doubt_mm)
    axis.margin_widens(place.y, row, cutout.cells.pitch_mm, 8e-9, doubt_mm)
  }

  axis.nudge_is_small(here.x, cutout.nudge(paper).x)
  axis.index_is_floor(here.x + cutout.nudge(paper).x)
  axis.index_is_floor(here.y + cutout.nudge(paper).y)
}

pub spec fn is_beside(point: Point, center: Point) -> Bool {
  (point.x - center.x).abs() <= 4e-7 and (point.y - center.y).abs() <= 4e-7
}

// The footprint misses no pixel whose center is beside a point in one of the shape's cells.
pub proof fn footprint_has(
  cutout: Cutout,
  paper: Grid,
  point: Point,
  x: Size,
  y: Size,
  column: Int,
  row: Int,
) {
  spec center = geometry.spot(paper, x, y)
  spec shape = cutout.shape()

  require cutout.is_in_scope(paper) and x < paper.width and y < paper.height
  require 0 <= column < shape.width and 0 <= row < shape.height
  require is_by_paper(point) and is_beside(point, center)
  require is_by_cell(shape, cutout.measure(point), column, row, 2e-7)

  claim cutout.footprint(paper).has(x, y)

  spec pose = cutout.pose()
  spec dx = point.x - pose.x_mm
  spec dy = point.y - pose.y_mm
  spec half_width = F64(shape.width) * shape.cell_mm / 2.0 + 0.0
  spec half_height = F64(shape.height) * shape.cell_mm / 2.0 + 0.0
  spec reach_x = pose.cos().abs() * half_width + pose.sin().abs() * half_height
  spec reach_y = pose.sin().abs() * half_width + pose.cos().abs() * half_height
  spot_is_center(cutout, paper, x, y)
  prove shape.cell_mm <= 1e4
  axis.is_within_rim(pose.cos() * dx + pose.sin() * dy, column, shape.width, shape.cell_mm)
  axis.is_within_rim(pose.cos() * dy - pose.sin() * dx, row, shape.height, shape.cell_mm)
  axis.is_within_reach(pose.cos(), pose.sin(), dx, dy, half_width, half_height)

  // The search is slow without these bounds.
  prove 0.0 <= reach_x <= 3e4 and 0.0 <= reach_y <= 3e4
  axis.stays_within_reach(center.x, point.x, pose.x_mm, reach_x)
  axis.stays_within_reach(center.y, point.y, pose.y_mm, reach_y)
  axis.window_has(x, paper.width, paper.pitch_mm, pose.x_mm, reach_x)
  axis.window_has(y, paper.height, paper.pitch_mm, pose.y_mm, reach_y)
}

// The cell that's found is beside the pixel's center itself, whichever side that counts as on.
pub proof fn found_cell_is_near(cutout: Cutout, paper: Grid, x: Size, y: Size) {
  require cutout.is_in_scope(paper) and x < paper.width and y < paper.height

  spec place = cutout.measure(geometry.spot(paper, x, y))
  spec column = cutout.column_over(paper, x, y)
  spec row = cutout.row_over(paper, x, y)

  claim is_by_cell(cutout.shape(), place, column, row, 1.6e-7)
  claim is_by_cell(cutout.shape(), place, column, row, 2e-7)

  spec pose = cutout.pose()
  spec cell = cutout.cells.pitch_mm
  locate_is_close(cutout, paper, paper.center(x, y))
  finds_the_cell(cutout, paper, x, y)
  axis.step_is_short(place.x, off_border(pose.cos(), pose.sin()), column, cell)
  axis.step_is_short(place.y, off_border(-pose.sin(), pose.cos()), row, cell)
  axis.margin_widens(place.x, column, cell, 1.6e-7, 2e-7)

  // The same goes for its row.
  axis.margin_widens(place.y, row, cell, 1.6e-7, 2e-7)
}

// A center that's under an opaque part of the shape is in the footprint, and finds an opaque cell.
pub proof fn finds_what_covers(cutout: Cutout, paper: Grid, x: Size, y: Size) {
  require cutout.is_in_scope(paper) and x < paper.width and y < paper.height
  require geometry.is_under(
    cutout.shape(),
    cutout.heights(),
    cutout.pose(),
    geometry.spot(paper, x, y),
  )

  claim cutout.footprint(paper).has(x, y)
  claim cutout.opacity_over(paper.center(x, y), cutout.nudge(paper)) == opaque

  spec column = cutout.column_over(paper, x, y)
  spec row = cutout.row_over(paper, x, y)
  finds_the_cell(cutout, paper, x, y)
  found_cell_is_near(cutout, paper, x, y)
  footprint_has(cutout, paper, geometry.spot(paper, x, y), x, y, column, row)
}

pub proof fn offset_is_short(cutout: Cutout, paper: Grid, center: Point, own: Point) {
  require cutout.is_in_scope(paper) and own.x.abs() <= 1.6e-7 and own.y.abs() <= 1.6e-7
  require 0.0 <= center.x <= 10_001.0 and 0.0 <= center.y <= 10_001.0

  spec offset = cutout.placement.to_paper_axes(own)
  spec point = Point { x: center.x + offset.x, y: center.y + offset.y }

  claim is_by_paper(point)
  claim (point.x - center.x).abs() <= 4e-7 and (point.y - center.y).abs() <= 4e-7

  prove cutout.placement.cos.abs() <= 1.0 and cutout.placement.sin.abs() <= 1.0
  prove offset.x.abs() <= 3.3e-7 and offset.y.abs() <= 3.3e-7
}

// The prover works out the sine and the cosine of each right angle.
pub proof fn right_angle_is_square(pose: Pose, turns: Turns) {
  require geometry.is_turned(pose, turns)

  claim geometry.is_unit(pose.cos(), pose.sin())
    and min(pose.cos().abs(), pose.sin().abs()) <= 1e-12
  claim whole(pose.cos()) == [1, 0, -1, 0][turns] and whole(pose.sin()) == [0, 1, 0, -1][turns]
  claim whole(-pose.sin()) == -whole(pose.sin())
  claim if turns == 0 { pose.cos() == 1.0 and pose.sin().abs() <= 1e-15 }

  right_angles_are_known()
  if turns == 0 {
    is_square(pose.cos(), pose.sin(), 1, 0)
  } else if turns == 1 {
    is_square(pose.cos(), pose.sin(), 0, 1)
  } else if turns == 2 {
    is_square(pose.cos(), pose.sin(), -1, 0)
  }
}

spec fn is_about(part: F64, whole_part: Int) -> Bool {
  if whole_part == 0 {
    part.abs() <= 1e-15
  } else if whole_part > 0 {
    part == 1.0
  } else {
    part == -1.0
  }
}

proof fn right_angles_are_known() {
  claim is_about(cos_of(0.0), 1) and is_about(sin_of(0.0), 0)

  claim is_about(cos_of(-0.0), 1) and is_about(sin_of(-0.0), 0)

  claim is_about(cos_of(90.0), 0) and is_about(sin_of(90.0), 1)

  claim is_about(cos_of(180.0), -1) and is_about(sin_of(180.0), 0)

  claim is_about(cos_of(270.0), 0) and is_about(sin_of(270.0), -1)
}

proof fn is_square(cos: F64, sin: F64, right: Int, down: Int) {
  require right.abs() + down.abs() == 1 and is_about(cos, right) and is_about(sin, down)

  claim geometry.is_unit(cos, sin) and min(cos.abs(), sin.abs()) <= 1e-12
  claim whole(cos) == right and whole(sin) == down and whole(-sin) == -down
}

// The opacity of the stencil's cell that's due to print on the pixel (x, y).
pub spec fn Cutout.stencil_opacity(self, paper: Grid, turns: Turns, x: Int, y: Int) -> u8 {
  (columns, rows) = geometry.cells_from_first(x, y, turns)
  geometry.opacity_of(@shape(), @column_over(paper, 0, 0) + columns, @row_over(paper, 0, 0) + rows)
}

pub proof fn stencil_finds_its_cell(cutout: Cutout, paper: Grid, turns: Turns, x: Size, y: Size) {
  require geometry.is_stencil(cutout.shape(), cutout.pose(), paper, turns) and cutout.curl is none
  require x < paper.width and y < paper.height

  spec opacity = cutout.stencil_opacity(paper, turns, x, y)

  claim cutout.opacity_over(paper.center(x, y), cutout.nudge(paper)) == opacity
  claim opacity == 0 or cutout.footprint(paper).has(x, y)

  spec column = cutout.column_over(paper, x, y)
  spec row = cutout.row_over(paper, x, y)
  spec from_first = geometry.cells_from_first(x, y, turns)
  right_angle_is_square(cutout.pose(), turns)
  stencil_moves_whole(cutout, paper, 0, 0)
  stencil_moves_whole(cutout, paper, x, y)
  prove column == cutout.column_over(paper, 0, 0) + from_first.0
  prove row == cutout.row_over(paper, 0, 0) + from_first.1
  finds_the_cell(cutout, paper, x, y)
  found_cell_is_near(cutout, paper, x, y)
  if opacity != 0 {
    footprint_has(cutout, paper, geometry.spot(paper, x, y), x, y, column, row)
  }
}

// Where a shape is on the paper, going only by the shape, the curl and the pose that the caller
// gave. This is only for claims. It measures in millimeters, and calls none of the code that casts
// shadows.

import ./cutout { Pose, Shape }
import ./grid { Grid, Point }

// The claims about geometry are for sheets and shapes of up to 10 m a side, with pixels of up to
// 1 m, since rounding grows with size. The prover can't follow `sin` and `cos`, so the claims also
// suppose that those make a unit vector, which geometry.tests checks.
pub spec fn is_in_scope(shape: Shape, pose: Pose, paper: Grid) -> Bool {
  are_small_enough(shape, paper) and is_unit(pose.cos(), pose.sin())
}

pub spec fn are_small_enough(shape: Shape, paper: Grid) -> Bool {
  0.001 <= paper.pitch_mm <= 1000.0
    and fits(paper.width, paper.pitch_mm)
    and fits(paper.height, paper.pitch_mm)
    and fits(shape.width, shape.cell_mm)
    and fits(shape.height, shape.cell_mm)
}

pub spec fn fits(cells: Int, cell_mm: F64) -> Bool {
  1 <= cells <= 10_000_000 and F64(cells) * cell_mm <= 10_000.0
}

pub spec fn is_unit(x: F64, y: F64) -> Bool {
  x.abs() <= 1.0 and y.abs() <= 1.0 and (x * x + y * y - 1.0).abs() <= 1e-14
}

// The center of the pixel (x, y).
pub spec fn spot(paper: Grid, x: Size, y: Size) -> Point {
  Point { x: (F64(x) + 0.5) * paper.pitch_mm, y: (F64(y) + 0.5) * paper.pitch_mm }
}

// How far a point of the paper is from the shape's own left edge, and from its own top edge.
pub spec fn measure(shape: Shape, pose: Pose, point: Point) -> Point {
  (dx, dy) = (point.x - pose.x_mm, point.y - pose.y_mm)
  Point {
    x: (pose.cos() * dx + pose.sin() * dy) + F64(shape.width) * shape.cell_mm / 2.0,
    y: (pose.cos() * dy - pose.sin() * dx) + F64(shape.height) * shape.cell_mm / 2.0,
  }
}

// The same for where the point counts as lying, which is just to the right of any border that it's
// on, or just below one that runs from left to right.
pub spec fn counted(shape: Shape, pose: Pose, point: Point) -> Point {
  place = measure(shape, pose, point)
  Point {
    x: place.x + off_border(pose.cos(), pose.sin()),
    y: place.y + off_border(-pose.sin(), pose.cos()),
  }
}

// How far that is along an axis that points `right` and `down` on the paper.
pub spec fn off_border(right: F64, down: F64) -> F64 {
  is_level = right.abs() <= 1e-12
  if (is_level and down > 0.0) or (not is_level and right > 0.0) { 1e-7 } else { -1e-7 }
}

// Whether a distance from an edge is in the cell at `index`, or within `margin` of it.
pub spec fn is_by(mm: F64, index: Int, cell_mm: F64, margin: F64) -> Bool {
  index.abs() <= 20_000_000_000
    and F64(index) * cell_mm - margin <= mm <= F64(index + 1) * cell_mm + margin
}

pub spec fn is_by_cell(shape: Shape, place: Point, column: Int, row: Int, margin: F64) -> Bool {
  is_by(place.x, column, shape.cell_mm, margin) and is_by(place.y, row, shape.cell_mm, margin)
}

// A cell's opacity, which is 0 beyond the shape's rim.
pub spec fn opacity_of(shape: Shape, column: Int, row: Int) -> u8 {
  if not (0 <= column < shape.width and 0 <= row < shape.height) { return 0 }
  shape.opacity.get(row * shape.width + column) else 0
}

// Whether a cell's four corners are all at the height of the pose. With no curl there are no
// heights.
pub spec fn is_unraised(shape: Shape, heights: [F64], column: Int, row: Int) -> Bool {
  (above, below) = (row * (shape.width + 1) + column, (row + 1) * (shape.width + 1) + column)
  (heights.get(above) else 0.0) == 0.0
    and (heights.get(above + 1) else 0.0) == 0.0
    and (heights.get(below) else 0.0) == 0.0
    and (heights.get(below + 1) else 0.0) == 0.0
}

// The opacity of a cell that isn't raised, and 0 for one that is.
pub spec fn flat_opacity(shape: Shape, heights: [F64], column: Int, row: Int) -> u8 {
  if is_unraised(shape, heights, column, row) { opacity_of(shape, column, row) } else { 0 }
}

// How far rounding may move the place where a point counts as lying. It's half the way off a
// border.
pub const doubt_mm = 5e-8

// Whether a point counts as under an opaque part of the shape that isn't raised, beyond doubt.
pub spec fn is_under(shape: Shape, heights: [F64], pose: Pose, point: Point) -> Bool {
  place = counted(shape, pose, point)
  every column: Int {
    every row: Int {
      if is_by_cell(shape, place, column, row, doubt_mm) {
        flat_opacity(shape, heights, column, row) == 255
      }
    }
  }
}

// Whether the shape is wholly clear, or absent, within 0.0000002 mm each way of a point.
pub spec fn is_clear_of(shape: Shape, pose: Pose, point: Point) -> Bool {
  place = measure(shape, pose, point)
  every column: Int {
    every row: Int {
      if is_by_cell(shape, place, column, row, 2e-7) { opacity_of(shape, column, row) == 0 }
    }
  }
}

// Whether a point is in an opaque cell that isn't raised, or on its edge, whichever side that is.
// It may miss by 0.00000001 mm, so that edges which differ only by rounding leave no gap.
pub spec fn is_on(shape: Shape, heights: [F64], pose: Pose, point: Point) -> Bool {
  place = measure(shape, pose, point)
  any column: Int {
    any row: Int {
      is_by_cell(shape, place, column, row, 1e-8)
        and flat_opacity(shape, heights, column, row) == 255
    }
  }
}

pub type Turns = Int where 0 <= it <= 3

pub spec fn is_turned(pose: Pose, turns: Turns) -> Bool {
  degrees = pose.angle.floor_mod(360.0)
  match turns {
    0 => identical(degrees, 0.0) or identical(degrees, -0.0)
    1 => identical(degrees, 90.0)
    2 => identical(degrees, 180.0)
    else => identical(degrees, 270.0)
  }
}

// Whether the shape lies flat, at the paper's pitch, and is turned by this many right angles.
pub spec fn is_stencil(shape: Shape, pose: Pose, paper: Grid, turns: Turns) -> Bool {
  pose.lift_mm == 0.0
    and is_turned(pose, turns)
    and (shape.cell_mm / paper.pitch_mm - 1.0).abs() <= 1e-12
    and are_small_enough(shape, paper)
}

// How many columns and rows of a stencil the pixel (x, y) is from the first pixel. No two pixels
// get the same cell, and no cell between theirs is skipped.
pub spec fn cells_from_first(x: Int, y: Int, turns: Turns) -> (Int, Int) {
  match turns {
    0 => (x, y)
    1 => (y, -x)
    2 => (-x, -y)
    else => (-y, x)
  }
}

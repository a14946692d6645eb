// One object on the paper, and where it is.

import ../problem { Problem }
import ./grid { Grid, Point, Window, max_length_mm }

pub const opaque = 255

// A picture of a leaf or another thin object, in square cells, row by row from its top left.
pub data Shape {
  width: Int,
  height: Int,
  // The width of one cell. It needn't match the paper's pixels.
  cell_mm: F64,
  // How much light each cell stops, from 0 for none to 255 for all.
  opacity: List<u8>,
}

// Where a cutout is. It may be partly or wholly off the paper.
pub data Pose {
  // The shape's center, to the right of and below the paper's top left corner.
  x_mm: F64,
  y_mm: F64,
  // How far it's turned clockwise about its center, in degrees.
  angle: F64,
}

// A pose that has been checked, with its angle worked out.
pub type Placement { center: Point, cos: F64, sin: F64 }

pub fn Placement.new(pose: Pose) -> Placement fails Problem {
  if not (pose.x_mm.abs() <= max_length_mm and pose.y_mm.abs() <= max_length_mm) { fail :bad_pose }
  if not pose.angle.is_finite() { fail :bad_pose }

  angle = pose.angle.floor_mod(360.0).to_radians()
  Placement { center: Point { x: pose.x_mm, y: pose.y_mm }, cos: angle.cos(), sin: angle.sin() }
}

// Turns a displacement on the paper into one along the cutout's own rows and columns.
fn Placement.to_own_axes(self, step: Point) -> Point {
  Point { x: @cos * step.x + @sin * step.y, y: @cos * step.y - @sin * step.x }
}

pub type Cutout { cells: Grid, opacity: List<u8>, pub placement: Placement }
  where opacity.size == cells.width * cells.height

pub fn Cutout.new(shape: Shape, pose: Pose) -> Cutout fails Problem {
  cells = Grid.new(shape.width, shape.height, shape.cell_mm, shape.opacity.size)
  Cutout { cells, opacity: shape.opacity, placement: Placement.new(pose) }
}

// Finds the place that's over a point of the paper, in cells from the shape's top left corner.
fn Cutout.locate(self, point: Point) -> Point {
  center = @placement.center
  own = @placement.to_own_axes(Point { x: point.x - center.x, y: point.y - center.y })
  Point {
    x: own.x / @cells.pitch_mm + F64(@cells.width) / 2.0,
    y: own.y / @cells.pitch_mm + F64(@cells.height) / 2.0,
  }
}

// The opacity of the cell that's over a point of the paper. Neighboring cells aren't blended in,
// since that would let light under the rim of an opaque shape.
pub fn Cutout.opacity_over(self, point: Point) -> u8 {
  place = @locate(point)
  x = place.x.floor().to_int(0, @cells.width - 1) else return 0
  y = place.y.floor().to_int(0, @cells.height - 1) else return 0
  @opacity[y * @cells.width + x]
}

// The paper's pixels that the cutout may be over.
pub fn Cutout.footprint(self, paper: Grid) -> Window {
  claim result.right <= paper.width

  half_width = F64(@cells.width) * @cells.pitch_mm / 2.0
  half_height = F64(@cells.height) * @cells.pitch_mm / 2.0
  (cos, sin) = (@placement.cos.abs(), @placement.sin.abs())
  reach = Point { x: cos * half_width + sin * half_height, y: sin * half_width + cos * half_height }
  paper.window(@placement.center, reach)
}

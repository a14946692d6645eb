// One object on the paper, and where it is.

part proofs/cutout

import ../problem { Problem }
import ./area_table { AreaTable }
import ./blur { Blur }
import ./curl { Curl }
import ./grid { Grid, Point, Window, max_length_mm }
import ./opacity { clearness, dim_bundle, opaque }
import ./rays { Bundle, Lights, Ray }

// In a shape that's far larger, rounding can put a pixel's center on the wrong side of a border.
const max_side_mm = 1e7

// A picture of a leaf or another thin object, in square cells, row by row from its top left.
pub data Shape {
  width: Int,
  height: Int,
  // The width of one cell. It needn't match the paper's pixels. The whole shape may be up to 10 km
  // each way.
  cell_mm: F64,
  // How much light each cell stops, from 0 for none to 255 for all.
  opacity: List<u8>,
}

// Where a cutout is. It may be partly or wholly off the paper.
pub data Pose {
  // The shape's center, to the right of and below the paper's top left corner.
  x_mm: F64,
  y_mm: F64,
  // How far it's turned clockwise about its center, in degrees.
  angle: F64,
  // Its height above the paper, which is added to every height of its curl. With no curl, it's
  // parallel to the paper, and at 0 it lies flat.
  lift_mm: F64,
}

pub spec fn Shape.is_valid(self) -> Bool {
  grid.is_valid(@width, @height, @cell_mm, @opacity.size)
    and F64(@width) * @cell_mm <= 1e7
    and F64(@height) * @cell_mm <= 1e7
}

pub spec fn Pose.is_valid(self) -> Bool {
  @x_mm.abs() <= 1e6 and @y_mm.abs() <= 1e6 and @angle.is_finite() and 0.0 <= @lift_mm <= 1e6
}

pub spec fn Pose.cos(self) -> F64 { cos_of(@angle.floor_mod(360.0)) }

pub spec fn Pose.sin(self) -> F64 { sin_of(@angle.floor_mod(360.0)) }

spec fn cos_of(degrees: F64) -> F64 {
  opaque

  degrees.to_radians().cos()
}

spec fn sin_of(degrees: F64) -> F64 {
  opaque

  degrees.to_radians().sin()
}

// A pose that has been checked, with its angle worked out.
pub type Placement { pub readonly pose: Pose, cos: F64, sin: F64 }
  claim @pose.is_valid() and identical(@cos, @pose.cos()) and identical(@sin, @pose.sin())

pub fn Placement.new(pose: Pose) -> Placement fails Problem {
  claim succeeds == pose.is_valid()
  claim if succeeds { identical(result.pose, pose) }

  if not (pose.x_mm.abs() <= max_length_mm and pose.y_mm.abs() <= max_length_mm) { fail :bad_pose }
  if not (pose.angle.is_finite() and 0.0 <= pose.lift_mm <= max_length_mm) { fail :bad_pose }

  angle = pose.angle.floor_mod(360.0).to_radians()
  Placement { pose, cos: angle.cos(), sin: angle.sin() }
}

// Turns a displacement on the paper into one along the cutout's own rows and columns.
pub fn Placement.to_own_axes(self, step: Point) -> Point {
  Point { x: @cos * step.x + @sin * step.y, y: @cos * step.y - @sin * step.x }
}

// Turns a displacement along the cutout's own rows and columns into one on the paper.
pub fn Placement.to_paper_axes(self, step: Point) -> Point {
  Point { x: @cos * step.x - @sin * step.y, y: @cos * step.y + @sin * step.x }
}

pub type Cutout {
  cells: Grid,
  opacity: List<u8>,
  sums: AreaTable,
  pub placement: Placement,
  pub readonly curl: Curl? = none,
} where opacity.size == cells.width * cells.height
  claim @sums.width == @cells.width and @sums.height == @cells.height
  claim if @curl is some(curl) { identical(curl.cells(), @cells) and curl.opacity == @opacity }
  claim 0.001 <= @cells.pitch_mm <= 1e6
  claim F64(@cells.width) * @cells.pitch_mm <= 1e7 and F64(@cells.height) * @cells.pitch_mm <= 1e7

pub spec fn Cutout.shape(self) -> Shape {
  Shape { width: @cells.width, height: @cells.height, cell_mm: @cells.pitch_mm, opacity: @opacity }
}

// Whether these heights are a curl for the shape.
pub spec fn Shape.takes_curl(self, heights: [F64]) -> Bool {
  heights.size == (@width + 1) * (@height + 1) and every mm in heights { 0.0 <= mm <= 1e6 }
}

// The heights of its curl. There are none if it has no curl.
pub spec fn Cutout.heights(self) -> [F64] {
  if @curl is some(curl) { curl.relief.heights } else { [] }
}

// Whether it has the very heights that were given, or has no curl because they were all 0.
pub spec fn Cutout.has_curl(self, heights: [F64]) -> Bool {
  if every mm in heights { mm == 0.0 } { @curl is none } else { identical(@heights(), heights) }
}

pub spec fn Cutout.pose(self) -> Pose { @placement.pose }

// Whether this is the very shape that was given, in the very pose.
pub spec fn Cutout.is_given(self, shape: Shape, pose: Pose) -> Bool {
  identical(@shape(), shape) and identical(@pose(), pose)
}

pub fn Cutout.new(shape: Shape, pose: Pose) -> Cutout fails Problem {
  claim succeeds == (shape.is_valid() and pose.is_valid())
  claim if succeeds { result.is_given(shape, pose) and result.curl is none }

  cells = Grid.new(shape.width, shape.height, shape.cell_mm, shape.opacity.size)
  placement = Placement.new(pose)
  if not F64(cells.width) * cells.pitch_mm <= max_side_mm { fail :bad_length }
  if not F64(cells.height) * cells.pitch_mm <= max_side_mm { fail :bad_length }
  Cutout { cells, opacity: shape.opacity, sums: AreaTable.new(cells, shape.opacity), placement }
}

// Takes the place of any earlier curl.
pub fn Cutout.set_curl(edit self, heights: [F64]) fails Problem {
  claim succeeds == @shape().takes_curl(heights)
  claim if succeeds { @has_curl(heights) } else { identical(self, old self) }
  claim @is_given(old @shape(), old @pose())

  @curl = Curl.of(@cells, @opacity, heights)
}

// Whether the cells that no curl raises lie flat.
pub fn Cutout.is_on_paper(self) -> Bool { @placement.pose.lift_mm == 0.0 }

// Whether every cell lies flat. Any other cutout is raised, and is either level or curled.
pub fn Cutout.is_flat(self) -> Bool { @is_on_paper() and @curl is none }

// Whether it's lifted and has no curl, so that it's above the paper and parallel to it.
pub fn Cutout.is_level(self) -> Bool { not @is_on_paper() and @curl is none }

pub fn Cutout.lift_mm(self) -> F64 { @placement.pose.lift_mm }

// How far its highest point is above the paper.
pub fn Cutout.top_mm(self) -> F64 {
  if @curl is some(curl) { @lift_mm() + curl.high_mm() } else { @lift_mm() }
}

pub fn Cutout.center(self) -> Point { Point { x: @placement.pose.x_mm, y: @placement.pose.y_mm } }

// How far its corners are from its center.
pub fn Cutout.radius_mm(self) -> F64 {
  Point { x: F64(@cells.width), y: F64(@cells.height) }.length() * @cells.pitch_mm / 2.0
}

pub fn Cutout.length_in_cells(self, mm: F64) -> F64 { mm / @cells.pitch_mm }

// Finds the place that's over a point of the paper, in cells from the shape's top left corner.
pub fn Cutout.locate(self, point: Point) -> Point {
  pose = @placement.pose
  own = @placement.to_own_axes(Point { x: point.x - pose.x_mm, y: point.y - pose.y_mm })
  Point {
    x: own.x / @cells.pitch_mm + F64(@cells.width) / 2.0,
    y: own.y / @cells.pitch_mm + F64(@cells.height) / 2.0,
  }
}

// A pixel's center that's this near a border counts as on it. That's far more than rounding, and
// far less than the smallest cell. It's the same for every cutout, so that two agree at a seam.
pub fn nearness_mm(paper: Grid) -> F64 { max(1e-7, 1e-10 * paper.pitch_mm) }

// A sine, a cosine or a ratio that misses 0 or 1 by no more than this has only been rounded.
const rounding = 1e-12

// Which way along an axis, 1 or -1, leads to the right of a border that crosses it, or below one
// that runs from left to right. The axis points along (x, y) on the paper.
fn rightward(x: F64, y: F64) -> F64 {
  if x.abs() > rounding { x.sign() } else { y.sign() }
}

// A step, in cells along the cutout's own axes, that takes a pixel's center off any border that
// it's on, to the side where it counts as lying.
pub fn Cutout.step_off_border(self, paper: Grid) -> Point {
  cells = @length_in_cells(nearness_mm(paper))
  Point {
    x: cells * rightward(@placement.cos, @placement.sin),
    y: cells * rightward(-@placement.sin, @placement.cos),
  }
}

// Whether the cells are the size of the paper's pixels, and square to them.
fn Cutout.matches(self, paper: Grid) -> Bool {
  (@cells.pitch_mm / paper.pitch_mm).is_near(1.0, rounding)
    and min(@placement.cos.abs(), @placement.sin.abs()) <= rounding
}

// A step, in cells, that takes each pixel's center into the cell that counts as over it.
pub fn Cutout.nudge(self, paper: Grid) -> Point {
  step = @step_off_border(paper)
  if not @matches(paper) { return step }

  // Every center is equally near a border, so at the limit of nearness, rounding would send some
  // each way. Instead the first pixel decides, and all of them go to the middles of their cells.
  first = @locate(paper.center(0, 0))
  Point {
    x: (first.x + step.x).floor() + 0.5 - first.x,
    y: (first.y + step.y).floor() + 0.5 - first.y,
  }
}

// The opacity of the cell that's a nudge away from a point of the paper, or 0 if a curl raises it.
// Neighboring cells aren't blended in, since that would let light under the rim of an opaque shape.
pub fn Cutout.opacity_over(self, point: Point, nudge: Point) -> u8 {
  place = @locate(point)
  x = (place.x + nudge.x).floor().to_int(0, @cells.width - 1) else return 0
  y = (place.y + nudge.y).floor().to_int(0, @cells.height - 1) else return 0
  if @curl is some(curl) and curl.relief.raises(x, y) { return 0 }
  @opacity[y * @cells.width + x]
}

// The cells that touch the rectangle that extends `reach` cells each way from a place, unless there
// are none, and whether all of it is within the rim. Beyond the rim it's clear.
inline fn Cutout.cells_around(self, place: Point, reach: Point) -> (Window, Bool)? {
  block = @cells.window_in_cells(place, reach)
  if block.is_empty() { return none }

  is_inside = reach.x <= place.x <= F64(@cells.width) - reach.x
    and reach.y <= place.y <= F64(@cells.height) - reach.y
  (block, is_inside)
}

// The mean opacity, from 0 to 1, where a blur's rays cross it, if their middle is over `point`.
pub inline fn Cutout.mean_opacity(self, point: Point, blur: Blur) -> F64 {
  place = @locate(point)
  (block, is_inside) = @cells_around(place, blur.reach) else return 0.0
  if @sums.total(block) == 0 { return 0.0 }
  if is_inside and @sums.is_even(block) {
    return F64(@opacity[block.top * @cells.width + block.left]) / F64(opaque)
  }

  blur.mean(@sums, block, place) / F64(opaque)
}

// Looking through more cells than this would take longer than tracing rays.
const max_cells_compared = 1 << 16

// At least the difference between the greatest and the least opacity in the rectangle that extends
// `reach` millimeters each way along the cutout's own axes from the place over `point`. It's from 0
// to 1, and is exact unless the rectangle has very many cells.
pub fn Cutout.contrast(self, point: Point, reach: Point) -> F64 {
  cells = Point { x: @length_in_cells(reach.x), y: @length_in_cells(reach.y) }
  (block, is_inside) = @cells_around(@locate(point), cells) else return 0.0
  (count, total) = ((block.right - block.left) * (block.bottom - block.top), @sums.total(block))
  if total == 0 or (is_inside and total == i128(count) * opaque) { return 0.0 }
  if is_inside and @sums.is_even(block) { return 0.0 }
  if count > max_cells_compared { return 1.0 }

  var least: u8 = if is_inside { opaque } else { 0 }, most: u8 = 0
  for y in block.top..block.bottom {
    for opacity in @opacity[y * @cells.width + block.left..y * @cells.width + block.right] {
      (least, most) = (min(least, opacity), max(most, opacity))
    }
  }

  (F64(most) - F64(least)) / F64(opaque)
}

// The fraction of a ray's light that gets through a place, which is measured as `locate` does.
inline fn Cutout.passes(self, place: Point) -> F32 {
  x = place.x.floor().to_int(0, @cells.width - 1) else return 1.0
  y = place.y.floor().to_int(0, @cells.height - 1) else return 1.0
  clearness[@opacity[y * @cells.width + x]]
}

// Whether a ray from the pixel around `center` meets an opaque cell.
pub fn Cutout.stops(self, ray: Ray, center: Point, pixel_mm: F64) -> Bool {
  @passes(@locate(center.plus(ray.offset(pixel_mm, @lift_mm())))) == 0.0
}

// Dims the light of each ray from the pixel around `center`.
pub inline fn Cutout.filter_bundle(
  self,
  edit lights: Lights,
  rays: Bundle,
  center: Point,
  pixel_mm: F64,
) {
  (above, pixel, lift) = (@locate(center), @length_in_cells(pixel_mm), @length_in_cells(@lift_mm()))
  dim_bundle(edit lights, @cells, @opacity, k => {
    (above.plus(@placement.to_own_axes(rays[k].offset(pixel, lift))), true)
  })
}

// Dims parallel rays, which cross the cutout's plane `offset` from the centers of a grid's cells.
pub simd fn Cutout.filter_grid(self, edit lights: [F32], grid: Grid, offset: Point) {
  require lights.size == grid.width * grid.height

  window = @window(grid, offset, Point { x: 0.0, y: 0.0 })
  first = @locate(grid.center(0, 0).plus(offset))
  across = @placement.to_own_axes(Point { x: @length_in_cells(grid.pitch_mm), y: 0.0 })
  down = Point { x: -across.y, y: across.x }
  for y in window.top..window.bottom {
    var place = first.plus(down.times(F64(y))).plus(across.times(F64(window.left)))
    for x in window.left..window.right {
      lights[y * grid.width + x] *= @passes(place)
      place = place.plus(across)
    }
  }
}

// The paper's pixels that the cutout may be over.
pub fn Cutout.footprint(self, paper: Grid) -> Window {
  zero = Point { x: 0.0, y: 0.0 }
  @window(paper, zero, zero)
}

// The paper's pixels that may find some of the cutout if they look `offset` to one side, and up to
// `margin` from there along the cutout's own axes.
pub fn Cutout.window(self, paper: Grid, offset: Point, margin: Point) -> Window {
  claim result.left <= paper.width and result.right <= paper.width and result.bottom <= paper.height

  half_width = F64(@cells.width) * @cells.pitch_mm / 2.0 + margin.x
  half_height = F64(@cells.height) * @cells.pitch_mm / 2.0 + margin.y
  (cos, sin) = (@placement.cos.abs(), @placement.sin.abs())
  reach = Point { x: cos * half_width + sin * half_height, y: sin * half_width + cos * half_height }
  paper.window(
    Point { x: @placement.pose.x_mm - offset.x, y: @placement.pose.y_mm - offset.y },
    reach,
  )
}

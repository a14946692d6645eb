// A curled cutout as it's seen from the paper.

import ./curl { Curl }
import ./cutout { Cutout, nearness_mm }
import ./grid { Grid, Point, Window }
import ./surface { Surface }

pub type Curled { pub readonly cutout: read Cutout, pub readonly curl: read Curl }

pub fn Curled.of(cutout: Cutout) -> Curled? {
  if cutout.curl is some(curl) { Curled { cutout, curl } } else { none }
}

// The surface that a pixel's rays meet. Cells that lie flat are left out, since they go by its
// center, unless it's on the line where the leaf leaves the paper.
pub inline fn Curled.surface(self, is_on_line: Bool) -> Surface {
  Surface.new(@curl, @cutout.lift_mm(), counts_all: is_on_line or not @cutout.is_on_paper())
}

// Whether the leaf may leave the paper within the pixel around `center`. If its flat cells went by
// the center there, some rays would be dimmed twice, or not at all.
pub fn Curled.is_on_line(self, center: Point, paper: Grid) -> Bool {
  if not @cutout.is_on_paper() { return false }

  // A cell that only shares a border with the pixel isn't over it.
  reach_mm = paper.pitch_mm / 2.0 - nearness_mm(paper)
  cells = @cells_over(center, reach_mm)
  @curl.any_block(cells, block => block.low_mm == 0.0)
    and @curl.any_block(cells, block => block.has_raised_leaf)
    and @has_raised_leaf_over(center, reach_mm)
}

// Whether a raised cell that stops light is over any of the square of paper that extends
// `reach_mm` each way from `center`.
fn Curled.has_raised_leaf_over(self, center: Point, reach_mm: F64) -> Bool {
  (place, cells) = (@cutout.locate(center), @cells_over(center, reach_mm))
  side = @cutout.placement.to_paper_axes(Point { x: 0.5, y: 0.0 })
  reach = @cutout.length_in_cells(reach_mm) + side.x.abs() + side.y.abs()
  for y in cells.top..cells.bottom {
    for x in cells.left..cells.right {
      if @curl.raised_opacity[y * @curl.cells().width + x] == 0 { continue }
      offset =
        @cutout.placement.to_paper_axes(Point { x: F64(x) + 0.5, y: F64(y) + 0.5 }.minus(place))
      if offset.x.abs() < reach and offset.y.abs() < reach { return true }
    }
  }

  false
}

// Turns a displacement on the paper into cells along the cutout's own rows and columns.
pub inline fn Curled.step_in_cells(self, step: Point) -> Point {
  @cutout.placement.to_own_axes(step).times(@cutout.length_in_cells(1.0))
}

// How many cells a square of paper extends along those, if it extends `reach_mm` each way.
pub inline fn Curled.reach_in_cells(self, reach_mm: F64) -> F64 {
  side = @step_in_cells(Point { x: reach_mm, y: 0.0 })
  side.x.abs() + side.y.abs()
}

// The cells that may be over such a square.
fn Curled.cells_over(self, center: Point, reach_mm: F64) -> Window {
  reach = @reach_in_cells(reach_mm)
  @curl.cells().window_in_cells(@cutout.locate(center), Point { x: reach, y: reach })
}

// Whether a raised part that stops light may be over such a square, with the cutout coming lower
// than `height_mm` anywhere over it.
pub fn Curled.is_low_over(self, center: Point, reach_mm: F64, height_mm: F64) -> Bool {
  if @cutout.lift_mm() >= height_mm { return false }

  (surface, cells) = (@surface(is_on_line: false), @cells_over(center, reach_mm))
  @curl.any_block(cells, block => surface.is_dimmed_by(block))
    and @curl.any_block(cells, block => @cutout.lift_mm() + block.low_mm < height_mm)
}

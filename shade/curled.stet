// A curled cutout as it's seen from the paper.

import ./curl { Curl }
import ./cutout { Cutout }
import ./grid { Grid, Point, Window }
import ./surface { Surface }

pub type Curled { pub readonly cutout: read Cutout, pub readonly curl: read Curl }

pub fn Curled.of(cutout: Cutout) -> Curled? {
  if cutout.curl is some(curl) { Curled { cutout, curl } } else { none }
}

// The surface that rays meet. Cells that lie flat are left out, since they go by a pixel's center.
pub inline fn Curled.surface(self) -> Surface {
  Surface.new(@curl, @cutout.lift_mm(), counts_all: not @cutout.is_on_paper())
}

// Turns a displacement on the paper into cells along the cutout's own rows and columns.
pub inline fn Curled.in_cells(self, step: Point) -> Point {
  @cutout.placement.to_own_axes(step).times(@cutout.in_cells(1.0))
}

// The cells that may be over the square of paper that extends `reach_mm` each way from `center`.
fn Curled.cells_over(self, center: Point, reach_mm: F64) -> Window {
  side = @in_cells(Point { x: reach_mm, y: 0.0 })
  reach = side.x.abs() + side.y.abs()
  Grid { ..@curl.cells(), pitch_mm: 1.0 }.window(@cutout.locate(center), Point {
    x: reach,
    y: reach,
  })
}

// Whether a raised part that stops light may be over such a square, with the cutout coming lower
// than `height_mm` anywhere over it.
pub fn Curled.is_low_over(self, center: Point, reach_mm: F64, height_mm: F64) -> Bool {
  if @cutout.lift_mm() >= height_mm { return false }

  (surface, cells) = (@surface(), @cells_over(center, reach_mm))
  @curl.any_block(cells, block => surface.is_dimmed_by(block))
    and @curl.any_block(cells, block => @cutout.lift_mm() + block.low_mm < height_mm)
}

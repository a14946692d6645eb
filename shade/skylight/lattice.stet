// The places on the paper where the sky is sampled, and which cutouts their rays can meet.

import ../cutout { Cutout }
import ../grid { Grid, Point }
import ../rays { Ray }

// There's a sample for each cell of the grid, whose top left corner is at `corner` on the paper.
pub data Lattice {
  grid: Grid,
  corner: Point,
  // Only the samples in this many of the first columns and rows have to be right.
  needed_columns: Size,
  needed_rows: Size,
} where needed_columns <= grid.width and needed_rows <= grid.height

pub inline fn Lattice.size(self) -> Size { @grid.width * @grid.height }

// Where a sample is on the paper. They're counted row by row.
pub inline fn Lattice.center(self, i: Size) -> Point {
  @corner.plus(@grid.center(i % @grid.width, i / @grid.width))
}

// Just one of its samples.
pub fn Lattice.only(self, i: Size) -> Lattice {
  claim result.size() == 1

  grid = Grid { ..@grid, width: 1, height: 1 }
  Lattice { grid, corner: @center(i).minus(grid.center(0, 0)), needed_columns: 1, needed_rows: 1 }
}

// A cutout as the samples see it. A ray from any of them misses it, unless the same ray from their
// middle comes within `radius_mm` of the place that's `toward` from there. That takes
// `least_slope`.
pub data Sight { cutout: read Cutout, toward: Point, radius_mm: F64, least_slope: F64 }

pub fn Sight.new(cutout: Cutout, lattice: Lattice) -> Sight {
  grid = lattice.grid
  (first, last) = (grid.center(0, 0), grid.center(grid.width - 1, grid.height - 1))
  toward = cutout.center().minus(lattice.corner.plus(first.midway_to(last)))
  radius_mm = cutout.radius_mm() + last.minus(first).length() / 2.0 + grid.pitch_mm
  Sight { cutout, toward, radius_mm, least_slope: (toward.length() - radius_mm) / cutout.top_mm() }
}

// Most rays are steep, so with the sights in this order, a crowd of distant cutouts costs little.
pub fn sights_of(cutouts: [read Cutout], lattice: Lattice) -> List<Sight> {
  var sights = List<Sight>()
  for cutout in cutouts { sights.push(Sight.new(cutout, lattice)) }
  sights.sort_by(sight => sight.least_slope)
  sights
}

// Dims one ray from each sample, by level cutouts.
pub inline fn Lattice.filter_ray(self, edit lights: [F32], ray: Ray, sights: [Sight]) {
  require lights.size == @size()

  slope = ray.slope.length()
  for sight in sights {
    if sight.least_slope > slope { break }
    offset = ray.offset(@grid.pitch_mm, sight.cutout.lift_mm())
    if offset.minus(sight.toward).squared() <= sight.radius_mm * sight.radius_mm {
      sight.cutout.filter_grid(edit lights, @grid, @corner.plus(offset))
    }
  }
}

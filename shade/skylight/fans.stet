// Traces the sky in fans of rays, which is the way when some of the cutouts are curled. A fan's
// rays share one walk along each curled cutout, and then pass the level ones singly.

import ../curled { Curled }
import ../cutout { Cutout }
import ../grid { Grid, Point }
import ../rays { Bundle, Lights, bundle_size }
import ../surface { Fan }
import ./canopy { Canopy }
import ./directions { fan_sets }
import ./lattice { Lattice, Sight, sights_of }

// A sample whose standard error seems to be over this is traced again.
const max_doubt = 0.01

// Returns the fraction of the sky that's hidden from each sample. Under the hub of a daisy, a fan's
// rays all meet one petal or all miss it, so they tell no more than one ray would, and it takes
// more fans.
pub fn trace(lattice: Lattice, canopy: Canopy) -> List<F32> {
  claim result.size == lattice.size()

  is_coarse = canopy.level.all(cutout => has_coarse_cells(cutout, canopy.paper))
    and canopy.curled.all(leaf => has_coarse_cells(leaf.cutout, canopy.paper))
  first = if is_coarse { 0 } else { 1 }
  tallies = tally_fans(fan_sets[first], lattice, canopy)
  List.filled_by(tallies.size, i => {
    var tally = tallies[i]
    for fans in fan_sets[first + 1..] {
      if tally.doubt() <= max_doubt { break }
      if is_under_low_edge(lattice.center(i), lattice.grid.pitch_mm, canopy) { break }
      tally = tally_fans(fans, lattice.only(i), canopy)[0]
    }

    tally.hidden()
  })
}

// It takes more fans to average a pattern that's finer than a pixel. Cells that are about the size
// of the pixels still count as coarse.
const max_coarse_cells_per_pixel = 1.25

fn has_coarse_cells(cutout: Cutout, paper: Grid) -> Bool {
  cutout.length_in_cells(paper.pitch_mm) <= max_coarse_cells_per_pixel
}

// Under an edge that's close to the paper, fans differ by where they start, which is no sign of an
// error, since their starts are spread evenly.
fn is_under_low_edge(center: Point, sample_mm: F64, canopy: Canopy) -> Bool {
  (reach, low_mm) = (Point { x: sample_mm, y: sample_mm }.times(1.5), 2.0 * sample_mm)
  canopy.level.any(cutout => cutout.lift_mm() < low_mm and cutout.contrast(center, reach) > 0.0)
    or canopy.curled.any(leaf => {
      leaf.is_low_over(center, reach.x, low_mm) and leaf.cutout.contrast(center, reach) > 0.0
    })
}

// What one sample's fans have found, as fractions of their light that were hidden. `jumps` adds up
// the squares of the changes from each fan to the next.
type Tally { fans: F32 = 0.0, total: F32 = 0.0, last: F32 = 0.0, jumps: F32 = 0.0 }

inline fn Tally.add(edit self, hidden: F32) {
  if @fans > 0.0 { @jumps += (hidden - @last) * (hidden - @last) }
  (@fans, @total, @last) = (@fans + 1.0, @total + hidden, hidden)
}

fn Tally.hidden(self) -> F32 { @total / @fans }

// The standard error of that, going by how much neighboring fans differ.
fn Tally.doubt(self) -> F32 { (@jumps / 2.0).sqrt() / @fans }

simd fn tally_fans(fans: [Bundle], lattice: Lattice, canopy: Canopy) -> List<Tally> {
  claim result.size == lattice.size()

  sights = sights_of(canopy.level, lattice)
  leaves = canopy.curled.map(leaf => CurledSight.new(leaf, lattice, canopy.paper))
  var past_curls = List.filled(lattice.size(), [F32(1); bundle_size])
  var lights = List.filled(past_curls.size, F32(1)), hidden = List.filled(past_curls.size, F32(0))
  var tallies = List.filled(past_curls.size, Tally {})
  for fan in fans {
    for leaf in leaves { leaf.filter_fan(edit past_curls, fan, lattice) }
    for k, ray in fan {
      for i in 0..lights.size { lights[i] = replace(edit past_curls[i][k], 1.0) }
      lattice.filter_ray(edit lights, ray, sights)
      for i in 0..lights.size { hidden[i] += 1.0 - lights[i] }
    }

    for i in 0..lights.size {
      tallies[i].add(replace(edit hidden[i], 0.0) / F32(bundle_size))
    }
  }

  tallies
}

// A curled cutout as some samples see it, and which of them are on the line where it leaves the
// paper. Any that are, are pixels.
type CurledSight { curled: Curled, sight: Sight, is_on_line: List<Bool> }

fn CurledSight.new(curled: Curled, lattice: Lattice, paper: Grid) -> CurledSight {
  claim result.is_on_line.size == lattice.size()

  is_on_line = List.filled_by(lattice.size(), i => curled.is_on_line(lattice.center(i), paper))
  CurledSight { curled, sight: Sight.new(curled.cutout, lattice), is_on_line }
}

// Dims a fan of rays from each sample that's needed.
simd fn CurledSight.filter_fan(self, edit lights: [Lights], rays: Bundle, lattice: Lattice) {
  require lights.size == lattice.size(), @is_on_line.size == lights.size

  var slopes = [0.0; bundle_size]
  for k in 0..bundle_size { slopes[k] = rays[k].slope.length() }
  most_slope = slopes[bundle_size - 1]
  (way, toward) = (rays[bundle_size - 1].slope.times(1.0 / most_slope), @sight.toward)
  (behind_mm, aside_mm) =
    (-way.x * toward.x - way.y * toward.y, way.x * toward.y - way.y * toward.x)
  if @sight.least_slope > most_slope or max(behind_mm, aside_mm.abs()) > @sight.radius_mm { return }

  (grid, heading, top_mm) = (lattice.grid, @curled.step_in_cells(way), @curled.cutout.top_mm())
  origin = lattice.corner.plus(rays[0].start.times(grid.pitch_mm))
  for y in 0..lattice.needed_rows {
    for x in 0..lattice.needed_columns {
      i = y * grid.width + x
      fan = Fan { start: @curled.cutout.locate(origin.plus(grid.center(x, y))), heading, slopes }
      @curled.surface(@is_on_line[i]).filter(edit lights[i], fan, 0.0, top_mm, may_smooth: true)
    }
  }
}

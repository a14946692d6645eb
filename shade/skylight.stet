// How much of an evenly bright sky the raised cutouts hide from each pixel. Rays are traced through
// all of them at once, since each can only hide what the others leave.

import ./curled { Curled }
import ./cutout { Cutout }
import ./floats { blend }
import ./grid { Grid, Point, Window }
import ./pixels { tile_at, tile_side }
import ./rays { Bundle, Lights, Ray, bundle_size }
import ./skylight/canopy { Canopy }
import ./skylight/directions { fan_sets, few_rays, max_slope, more_rays, most_rays }
import ./skylight/spacing { Steps, step_mm, steps_for }
import ./surface { Fan }

// The more cells that a sample sees, the more rays it takes to average them. These kept the
// standard error under 1% on random, checkered and striped meshes of every fineness.
fn rays_for(cutouts: [read Cutout], samples: Grid) -> [Ray] {
  cells = cutouts.map(cutout => cutout.length_in_cells(3.0 * cutout.lift_mm() + samples.pitch_mm))
  if cells.all(across => across <= 4.0) { return few_rays }
  if cells.all(across => across <= 12.0) { more_rays } else { most_rays }
}

// The cutouts that are in sight of one strip of the paper, and the pixels that may see each. Each
// tile then looks only at those in its own sight.
pub type Strip { paper: Grid, index: Size, shading: List<(read Cutout, Window)> }
  where index <= paper.height / tile_side

pub fn Strip.new(cutouts: [Cutout?], paper: Grid, index: Size) -> Strip {
  require index <= paper.height / tile_side

  claim terminates

  rows = tile_at(paper, 0, index)
  var shading = List<(read Cutout, Window)>()
  for slot in cutouts {
    cutout = slot else continue
    if cutout.is_flat() { continue }
    mm = max_slope * cutout.top_mm()
    window = cutout.window(paper, Point { x: 0.0, y: 0.0 }, Point { x: mm, y: mm })
    if window.shares_rows_with(rows) { shading.push((cutout, window)) }
  }

  Strip { paper, index, shading }
}

// The fraction of the sky that's hidden from each pixel of a tile, row by row. It's empty if the
// tile sees no cutout.
pub fn Strip.hidden_in_tile(self, column: Size) -> List<F32> {
  claim terminates

  if column > @paper.width / tile_side { return [] }

  tile = tile_at(@paper, column, @index)
  var in_sight = List<read Cutout>()
  for (cutout, window) in @shading {
    if window.left < tile.right and tile.left < window.right { in_sight.push(cutout) }
  }

  if in_sight.is_empty() { [] } else { trace_tile(tile, Canopy.new(in_sight, @paper)) }
}

// Picks the paper's pixel (x, y) out of its tile.
pub inline fn hidden_at(tile: [F32], x: Size, y: Size) -> F64 {
  F64(tile.get(y % tile_side * tile_side + x % tile_side) else 0.0)
}

// Samples cost far more near a curled cutout, and the need for them falls quickly as it rises. So a
// tile that needs at least this many steps is traced in parts, which are each this many pixels
// wide.
const min_divided_steps = 15
const part_side = 16

fn trace_tile(tile: Window, canopy: Canopy) -> List<F32> {
  require fits_tile(tile)

  is_divided = canopy.has_curls() and steps_for(tile, canopy) >= min_divided_steps
  side = if is_divided { part_side } else { tile_side }
  var pixels = List.filled(tile_side * tile_side, F32(0))
  for top in tile.top..tile.bottom by side {
    for left in tile.left..tile.right by side {
      part = Window {
        left,
        right: min(left + side, tile.right),
        top,
        bottom: min(top + side, tile.bottom),
      }

      samples = Samples.trace(part, steps_for(part, canopy), canopy)
      samples.blend_into(edit pixels, tile)
      if not canopy.has_curls() or samples.steps == tile_side { continue }

      // Folds that aim at one spot light it far more than its neighbors, however high they are.
      for kink in samples.kinks() {
        Samples.trace(kink, min(3 * samples.steps, tile_side), canopy).blend_into(edit pixels, tile)
      }
    }
  }

  pixels
}

// The fraction of the sky that's hidden at each step from the first pixel of some part of a tile.
type Samples { part: Window, steps: Steps, grid: Grid, hidden: List<F32> }
  where hidden.size == grid.width * grid.height
    and fits_tile(part)
    and grid.width >= samples_along(part.right - part.left, steps)
    and grid.height >= samples_along(part.bottom - part.top, steps)

fn fits_tile(part: Window) -> Bool {
  0 <= part.right - part.left <= tile_side and 0 <= part.bottom - part.top <= tile_side
}

// How many samples it takes to have one on each side of so many pixels in a line.
inline fn samples_along(pixels: Size, steps: Steps) -> Size {
  require pixels <= tile_side

  max(pixels - 1, 0) * steps / tile_side + 2
}

fn Samples.trace(part: Window, steps: Steps, canopy: Canopy) -> Samples {
  require fits_tile(part)

  claim result.part == part

  // It takes three in a line to show a kink.
  fewest = if not canopy.has_curls() or steps == tile_side { 2 } else { 3 }
  grid = Grid {
    width: max(samples_along(part.right - part.left, steps), fewest),
    height: max(samples_along(part.bottom - part.top, steps), fewest),
    pitch_mm: step_mm(steps, canopy.paper),
  }

  corner = canopy.paper.center(part.left, part.top).minus(grid.center(0, 0))
  hidden = if canopy.has_curls() {
    trace_curled(grid, corner, canopy)
  } else {
    trace(grid, corner, canopy.level)
  }

  Samples { part, steps, grid, hidden }
}

inline fn Samples.at(self, i: Size, j: Size) -> F32 {
  require i < @grid.width, j < @grid.height

  @hidden[j * @grid.width + i]
}

// Fills in the part's pixels, among those of its tile.
fn Samples.blend_into(self, edit pixels: [F32], tile: Window) {
  require pixels.size == tile_side * tile_side, fits_tile(tile), tile.contains(@part)

  for y in @part.top..@part.bottom {
    for x in @part.left..@part.right {
      ((i, across), (j, down)) = (split(x - @part.left, @steps), split(y - @part.top, @steps))
      pixels[(y - tile.top) * tile_side + x - tile.left] = blend(
        blend(@at(i, j), @at(i + 1, j), across),
        blend(@at(i, j + 1), @at(i + 1, j + 1), across),
        down,
      )
    }
  }
}

// Blending can be off by about as much as the change from one step to the next itself changes.
const max_kink = 0.04

// The pixels between any four samples that can't be blended.
fn Samples.kinks(self) -> List<Window> {
  claim every kink in result { not kink.is_empty() and @part.contains(kink) }

  var kinks = List<Window>()
  for j in 0..@grid.height - 1 {
    for i in 0..@grid.width - 1 {
      between = Window {
        left: @pixel_at(i, @part.left, @part.right),
        right: @pixel_at(i + 1, @part.left, @part.right),
        top: @pixel_at(j, @part.top, @part.bottom),
        bottom: @pixel_at(j + 1, @part.top, @part.bottom),
      }

      is_kinked =
        @has_kink(i, j) or @has_kink(i + 1, j) or @has_kink(i, j + 1) or @has_kink(i + 1, j + 1)
      if is_kinked and not between.is_empty() { kinks.push(between) }
    }
  }

  kinks
}

// The first of the pixels `first..end` that's at or after a sample, or `end` if none is.
fn Samples.pixel_at(self, sample: Size, first: Size, end: Size) -> Size {
  min(first + (sample * tile_side).ceil_div(@steps), end)
}

fn Samples.has_kink(self, i: Size, j: Size) -> Bool {
  require i < @grid.width, j < @grid.height

  (0 < i < @grid.width - 1 and (@at(i - 1, j) - 2.0 * @at(i, j) + @at(i + 1, j)).abs() > max_kink)
    or (0 < j < @grid.height - 1
      and (@at(i, j - 1) - 2.0 * @at(i, j) + @at(i, j + 1)).abs() > max_kink)
}

// A cutout as some samples see it. A ray from any of them misses it, unless the same ray from their
// middle comes within `radius_mm` of the place that's `toward` from there. That takes
// `least_slope`.
type Sight { cutout: read Cutout, toward: Point, radius_mm: F64, least_slope: F64 }

// The samples' top left corner is at `corner` on the paper.
fn Sight.new(cutout: Cutout, samples: Grid, corner: Point) -> Sight {
  (first, last) = (samples.center(0, 0), samples.center(samples.width - 1, samples.height - 1))
  toward = cutout.center().minus(corner.plus(first.midway_to(last)))
  radius_mm = cutout.radius_mm() + last.minus(first).length() / 2.0 + samples.pitch_mm
  Sight { cutout, toward, radius_mm, least_slope: (toward.length() - radius_mm) / cutout.top_mm() }
}

// Most rays are steep, so with the sights in this order, a crowd of distant cutouts costs little.
fn sights_of(cutouts: [read Cutout], samples: Grid, corner: Point) -> List<Sight> {
  var sights = List<Sight>()
  for cutout in cutouts { sights.push(Sight.new(cutout, samples, corner)) }
  sights.sort_by(sight => sight.least_slope)
  sights
}

// Dims one ray from each sample, by cutouts that aren't curled.
inline fn filter_ray(edit lights: [F32], ray: Ray, sights: [Sight], samples: Grid, corner: Point) {
  require lights.size == samples.width * samples.height

  slope = ray.slope.length()
  for sight in sights {
    if sight.least_slope > slope { break }
    offset = ray.offset(samples.pitch_mm, sight.cutout.lift_mm())
    if offset.minus(sight.toward).squared() <= sight.radius_mm * sight.radius_mm {
      sight.cutout.filter_grid(edit lights, samples, corner.plus(offset))
    }
  }
}

// Returns the fraction of the sky that's hidden from each cell of `samples`, whose top left corner
// is at `corner` on the paper. The rays start all over a cell, so that a finer moire is averaged.
simd fn trace(samples: Grid, corner: Point, cutouts: [read Cutout]) -> List<F32> {
  claim result.size == samples.width * samples.height

  sights = sights_of(cutouts, samples, corner)
  all_rays = rays_for(cutouts, samples)
  var lights = List.filled(samples.width * samples.height, F32(1))
  var hidden = List.filled(lights.size, F32(0))
  for ray in all_rays {
    filter_ray(edit lights, ray, sights, samples, corner)
    for k in 0..lights.size {
      hidden[k] += 1.0 - lights[k]
      lights[k] = 1.0
    }
  }

  hidden.map(total => total / F32(all_rays.size))
}

// It takes more fans to average a pattern that's finer than a pixel. Cells that are about the size
// of the pixels still count as coarse.
const max_coarse_cells_per_pixel = 1.25

fn has_coarse_cells(cutout: Cutout, paper: Grid) -> Bool {
  cutout.length_in_cells(paper.pitch_mm) <= max_coarse_cells_per_pixel
}

// A sample whose standard error seems to be over this is traced again.
const max_doubt = 0.01

// The same, where some of the cutouts are curled. Under the hub of a daisy, a fan's rays all meet
// one petal or all miss it, so they tell no more than one ray would, and it takes more fans.
fn trace_curled(samples: Grid, corner: Point, canopy: Canopy) -> List<F32> {
  claim result.size == samples.width * samples.height

  is_coarse = canopy.level.all(cutout => has_coarse_cells(cutout, canopy.paper))
    and canopy.curled.all(leaf => has_coarse_cells(leaf.cutout, canopy.paper))
  first = if is_coarse { 0 } else { 1 }

  // If each pixel has a sample, nothing is blended in from the last column and row.
  spare: u8 = if samples.pitch_mm == canopy.paper.pitch_mm { 1 } else { 0 }
  tallies = trace_fans(fan_sets[first], samples, spare, corner, canopy)
  List.filled_by(tallies.size, i => {
    center = corner.plus(samples.center(i % samples.width, i / samples.width))
    alone = Grid { ..samples, width: 1, height: 1 }
    var tally = tallies[i]
    for fans in fan_sets[first + 1..] {
      if tally.doubt() <= max_doubt or is_under_low_edge(center, samples.pitch_mm, canopy) { break }

      tally = trace_fans(fans, alone, 0, center.minus(alone.center(0, 0)), canopy)[0]
    }

    tally.hidden()
  })
}

// Under an edge that's close to the paper, fans differ by where they start, which is no sign of an
// error, since their starts are spread evenly.
fn is_under_low_edge(center: Point, sample_mm: F64, canopy: Canopy) -> Bool {
  (reach, low_mm) = (Point { x: sample_mm, y: sample_mm }.times(1.5), 2.0 * sample_mm)
  canopy.level.any(cutout => cutout.lift_mm() < low_mm and cutout.contrast(center, reach) > 0.0)
    or canopy.curled.any(leaf => {
      leaf.is_low_over(center, reach.x, low_mm) and leaf.cutout.contrast(center, reach) > 0.0
    })
}

// What one sample's fans have found, as fractions of their light that were hidden. `jumps` adds up
// the squares of the changes from each fan to the next.
type Tally { fans: F32 = 0.0, total: F32 = 0.0, last: F32 = 0.0, jumps: F32 = 0.0 }

inline fn Tally.add(edit self, hidden: F32) {
  if @fans > 0.0 { @jumps += (hidden - @last) * (hidden - @last) }
  (@fans, @total, @last) = (@fans + 1.0, @total + hidden, hidden)
}

fn Tally.hidden(self) -> F32 { @total / @fans }

// The standard error of that, going by how much neighboring fans differ.
fn Tally.doubt(self) -> F32 { (@jumps / 2.0).sqrt() / @fans }

// Traces the samples, apart from the last `spare` columns and rows.
simd fn trace_fans(
  fans: [Bundle],
  samples: Grid,
  spare: u8,
  corner: Point,
  canopy: Canopy,
) -> List<Tally> {
  claim result.size == samples.width * samples.height

  sights = sights_of(canopy.level, samples, corner)
  leaves = canopy.curled.map(leaf => CurledSight.new(leaf, samples, spare, corner, canopy.paper))
  var past_curls = List.filled(samples.width * samples.height, [F32(1); bundle_size])
  var lights = List.filled(past_curls.size, F32(1)), hidden = List.filled(past_curls.size, F32(0))
  var tallies = List.filled(past_curls.size, Tally {})
  for fan in fans {
    for leaf in leaves { leaf.filter_fan(edit past_curls, fan, samples, corner) }
    for k, ray in fan {
      for i in 0..lights.size { lights[i] = replace(edit past_curls[i][k], 1.0) }
      filter_ray(edit lights, ray, sights, samples, corner)
      for i in 0..lights.size { hidden[i] += 1.0 - lights[i] }
    }

    for i in 0..lights.size {
      tallies[i].add(replace(edit hidden[i], 0.0) / F32(bundle_size))
    }
  }

  tallies
}

// A curled cutout as some samples see it, and which of them are on the line where it leaves the
// paper. Any that are, are pixels.
type CurledSight { curled: Curled, sight: Sight, is_on_line: List<Bool>, spare: u8 }

fn CurledSight.new(
  curled: Curled,
  samples: Grid,
  spare: u8,
  corner: Point,
  paper: Grid,
) -> CurledSight {
  claim result.is_on_line.size == samples.width * samples.height

  is_on_line = List.filled_by(samples.width * samples.height, i => {
    curled.is_on_line(corner.plus(samples.center(i % samples.width, i / samples.width)), paper)
  })

  CurledSight { curled, sight: Sight.new(curled.cutout, samples, corner), is_on_line, spare }
}

// Dims a fan of rays from each sample.
simd fn CurledSight.filter_fan(
  self,
  edit lights: [Lights],
  rays: Bundle,
  samples: Grid,
  corner: Point,
) {
  require lights.size == samples.width * samples.height, @is_on_line.size == lights.size

  var slopes = [0.0; bundle_size]
  for k in 0..bundle_size { slopes[k] = rays[k].slope.length() }
  (way, toward) = (rays[bundle_size - 1].slope.times(1.0 / slopes[bundle_size - 1]), @sight.toward)
  (behind_mm, aside_mm) =
    (-way.x * toward.x - way.y * toward.y, way.x * toward.y - way.y * toward.x)
  if @sight.least_slope > slopes[bundle_size - 1]
      or max(behind_mm, aside_mm.abs()) > @sight.radius_mm {
    return
  }

  (origin, heading) =
    (corner.plus(rays[0].start.times(samples.pitch_mm)), @curled.step_in_cells(way))
  top_mm = @curled.cutout.top_mm()
  for y in 0..samples.height - @spare {
    for x in 0..samples.width - @spare {
      i = y * samples.width + x
      fan = Fan { start: @curled.cutout.locate(origin.plus(samples.center(x, y))), heading, slopes }
      @curled.surface(@is_on_line[i]).filter(edit lights[i], fan, 0.0, top_mm, may_smooth: true)
    }
  }
}

// The sample that's at or before a pixel, and how far the pixel is toward the next.
inline fn split(pixels: Size, steps: Steps) -> (Size, F32) {
  require pixels < tile_side

  (pixels * steps / tile_side, F32(pixels * steps % tile_side) / F32(tile_side))
}

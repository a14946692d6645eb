// Traces rays through a curled cutout. Places are measured in cells, as `Cutout.locate` does.
//
// A ray is dimmed each time that it goes from one side of the surface to the other. Each stretch of
// its way begins at the very height where the last one ended, so no rounding opens a crack.

import ./curl { Block, Curl, Tier }
import ./floats { greater, lesser }
import ./grid { Point, Side, Window }
import ./opacity { clearness }

pub type Surface {
  pub readonly curl: read Curl,
  pub readonly lift_mm: F64,
  // Whether cells that the curl doesn't raise dim the rays too.
  counts_all: Bool,
  // How much each cell dims a ray.
  pub readonly opacity: [u8],
} where opacity.size == curl.opacity.size

pub inline fn Surface.new(curl: Curl, lift_mm: F64, counts_all: Bool) -> Surface {
  opacity = if counts_all { curl.opacity[..] } else { curl.raised_opacity[..] }
  Surface { curl, lift_mm, counts_all, opacity }
}

// Whether any cell of the block dims rays.
pub inline fn Surface.is_dimmed_by(self, block: Block) -> Bool {
  if @counts_all { block.stops_light } else { block.has_raised_leaf }
}

pub inline fn Surface.opacity_of(self, x: Size, y: Size) -> u8 {
  proved require x < @curl.cells().width, y < @curl.cells().height

  @opacity[y * @curl.cells().width + x]
}

// The fraction of a ray's light that gets through the window's cell that's nearest to a place.
inline fn Surface.passes(self, place: Point, cells: Window) -> F32 {
  require cells.left < cells.right <= @curl.cells().width
  require cells.top < cells.bottom <= @curl.cells().height

  x = place.x.to_int_clamped(cells.left, cells.right - 1)
  y = place.y.to_int_clamped(cells.top, cells.bottom - 1)
  clearness[@opacity_of(x, y)]
}

// Rays from one point of the paper that all lean the same way. `heading` is how many cells they go
// in each millimeter that they run along the paper. Each has a slope, which is its run for each
// unit of height, and the steepest comes first.
pub data Fan { start: Point, heading: Point, slopes: [F64] }

inline fn Fan.place(self, run_mm: F64) -> Point { @start.plus(@heading.times(run_mm)) }

// Dims the light of each ray, which is known to meet nothing below `low_mm` or above `high_mm`. If
// it `may_smooth`, it leaves out wrinkles that make no difference to skylight.
pub inline fn Surface.filter(
  self,
  edit lights: [F32],
  fan: Fan,
  low_mm: F64,
  high_mm: F64,
  may_smooth: Bool,
) {
  require lights.size == fan.slopes.size, lights.size > 0

  claim never panics
  claim terminates

  (grid, slopes) = (@curl.cells(), fan.slopes)
  across = Axis.new(fan.start.x, fan.heading.x, grid.width)
  down = Axis.new(fan.start.y, fan.heading.y, grid.height)
  first_mm = greater(low_mm * slopes[0], greater(across.entry(), down.entry()))
  last_mm = high_mm * slopes[slopes.size - 1]
  if not (first_mm < across.exit(0, grid.width)
      and first_mm < down.exit(0, grid.height)
      and first_mm <= last_mm) {
    return
  }

  entry = fan.place(first_mm)
  var x = entry.x.to_int_clamped(0, grid.width - 1), y = entry.y.to_int_clamped(0, grid.height - 1)
  var near = Station {
    run_mm: first_mm,
    height_mm: @height_at(within(entry, @curl.extent(0, x, y))),
  }

  var tier: Tier = 0, above: Size = 0, is_bold = false

  // Each pass leaves a column or a row behind.
  for _ in 0..grid.width + grid.height {
    invariant 0 <= x < grid.width and 0 <= y < grid.height and tier <= @curl.top_tier()

    tier = @tier_to_try(tier, x, y, near, may_smooth, is_bold)
    loop {
      decreases tier

      (block, cells) = (@curl.block(tier, x, y), @curl.extent(tier, x, y))
      (to_side, to_end) = (across.exit(cells.left, cells.right), down.exit(cells.top, cells.bottom))
      run_mm = greater(lesser(to_side, to_end), near.run_mm)
      exit = within(fan.place(run_mm), cells)
      far = Station { run_mm, height_mm: @height_at(exit) }
      if @is_dimmed_by(block) {
        sag_mm = block.curvature.sag_mm(fan.heading.times(run_mm - near.run_mm))
        is_smooth = tier == 0 or @is_plain(block, near, may_smooth)
        stretch = Stretch {
          near,
          far,
          sag_mm,
          doubt_mm: if is_smooth { 0.0 } else { 2.0 * block.roughness_mm },
        }

        above = stretch.count_above(slopes, guess: above)
        is_met = above < slopes.size and not stretch.is_over(slopes[above])
        is_bold = not is_met
        if is_met and not is_smooth {
          tier -= 1
          continue
        }

        for k in above..slopes.size {
          if stretch.is_over(slopes[k]) { break }
          lights[k] *= stretch.passes(slopes[k], run => @passes(fan.place(run), cells))
        }
      }

      if run_mm > last_mm or is_dark(lights) { return }
      near = far
      if to_side <= to_end {
        x = across.after(cells.left, cells.right) else return
        y = down.onward(y, exit.y, cells.top, cells.bottom)
      } else {
        x = across.onward(x, exit.x, cells.left, cells.right)
        y = down.after(cells.top, cells.bottom) else return
      }

      break
    }
  }
}

// The most slanted ray is likeliest to be lit still, so it's looked at first.
inline fn is_dark(lights: [F32]) -> Bool {
  lights.last() == 0.0 and lights.all(light => light == 0.0)
}

// The tier of the largest plain block that has the cell (x, y), starting from the last one's.
// After a stretch that met no ray, it's worth being bold, and trying to pass a larger block however
// rough.
inline fn Surface.tier_to_try(
  self,
  last: Tier,
  x: Size,
  y: Size,
  near: Station,
  may_smooth: Bool,
  is_bold: Bool,
) -> Tier {
  proved require last <= @curl.top_tier(), x < @curl.cells().width, y < @curl.cells().height

  claim result <= @curl.top_tier()

  var tier: Tier = if is_bold { min(last + 1, @curl.top_tier()) } else { last }
  while not is_bold and tier > 0 and not @is_plain(@curl.block(tier, x, y), near, may_smooth) {
    tier -= 1
  }

  while tier < @curl.top_tier() and @is_plain(@curl.block(tier + 1, x, y), near, may_smooth) {
    tier += 1
  }

  tier
}

// Its height above the paper, at a place that's on the shape or its rim.
pub inline fn Surface.height_at(self, place: Point) -> F64 {
  @lift_mm + @curl.relief.height_at(place)
}

// Whether rays can cross the block in one step.
inline fn Surface.is_plain(self, block: Block, near: Station, may_smooth: Bool) -> Bool {
  distance_mm = if may_smooth { greater(near.run_mm, @lift_mm + block.low_mm) } else { 0.0 }
  not @is_dimmed_by(block) or block.smooth_from_mm <= distance_mm
}

inline fn within(place: Point, cells: Window) -> Point {
  Point {
    x: lesser(greater(place.x, F64(cells.left)), F64(cells.right)),
    y: lesser(greater(place.y, F64(cells.top)), F64(cells.bottom)),
  }
}

// How a fan goes through the columns, or through the rows.
type Axis { start: F64, is_forward: Bool, mm_per_cell: F64, size: Side }

inline fn Axis.new(start: F64, heading: F64, size: Side) -> Axis {
  // A fan that runs along the other axis gets to no border, and an infinity could make a NaN.
  Axis {
    start,
    is_forward: heading >= 0.0,
    mm_per_cell: 1.0 / greater(heading.abs(), 1e-100),
    size,
  }
}

// How far the fan runs before it's within the shape's rims.
inline fn Axis.entry(self) -> F64 {
  @mm_per_cell * if @is_forward { -@start } else { @start - F64(@size) }
}

// How far it runs before it leaves the cells `first..end`.
inline fn Axis.exit(self, first: Size, end: Size) -> F64 {
  @mm_per_cell * if @is_forward { F64(end) - @start } else { @start - F64(first) }
}

// The cell that comes after those, unless that's beyond the rim.
inline fn Axis.after(self, first: Size, end: Size) -> Size? {
  next = if @is_forward { end } else { first - 1 }
  if 0 <= next < @size { next } else { none }
}

// The one of those cells that's at `place`. Rounding can't take it back past the cell `from`.
inline fn Axis.onward(self, from: Size, place: F64, first: Size, end: Size) -> Size {
  require first <= from < end

  if @is_forward { place.to_int_clamped(from, end - 1) } else { place.to_int_clamped(first, from) }
}

// The surface's height above the paper, where a fan has run some way.
type Station { run_mm: F64, height_mm: F64 }

// It's above 0 if a ray is over the surface there.
inline fn Station.lead(self, slope: F64, margin_mm: F64 = 0.0) -> F64 {
  @run_mm - slope * (@height_mm + margin_mm)
}

// The surface between two stations is within `doubt_mm` of a parabola, whose middle is a quarter of
// `sag_mm` below the straight line.
type Stretch { near: Station, far: Station, sag_mm: F64, doubt_mm: F64 }

// Whether it's surely under a ray all the way.
inline fn Stretch.is_under(self, slope: F64) -> Bool {
  margin_mm = @doubt_mm + greater(-@sag_mm, 0.0) / 4.0
  (@near.lead(slope, margin_mm) > 0.0) & (@far.lead(slope, margin_mm) > 0.0)
}

inline fn Stretch.is_over(self, slope: F64) -> Bool {
  margin_mm = @doubt_mm + greater(@sag_mm, 0.0) / 4.0
  (@near.lead(slope, -margin_mm) <= 0.0) & (@far.lead(slope, -margin_mm) <= 0.0)
}

// How many of a fan's rays are surely above it all the way.
inline fn Stretch.count_above(self, slopes: [F64], guess: Size) -> Size {
  require guess <= slopes.size

  claim result <= slopes.size

  var count = guess
  while count > 0 and not @is_under(slopes[count - 1]) { count -= 1 }
  while count < slopes.size and @is_under(slopes[count]) { count += 1 }
  count
}

// The fraction of a ray's light that gets past, given what the surface passes after each run.
inline fn Stretch.passes(self, slope: F64, clearness_at: fn(F64) -> F32) -> F32 {
  // At a fraction t of the way, the ray's lead is a t^2 + b t + before.
  (before, after) = (@near.lead(slope), @far.lead(slope))
  a = -slope * @sag_mm
  b = after - before - a
  (discriminant, length) = (b * b - 4.0 * a * before, @far.run_mm - @near.run_mm)
  root = greater(discriminant, 0.0).sqrt()
  q = -0.5 * if b >= 0.0 { b + root } else { b - root }
  if (before > 0.0) != (after > 0.0) {
    t = if (after > 0.0) == (b >= 0.0) { before / q } else { q / a }
    return clearness_at(@near.run_mm + t * length)
  }

  // It may cross and come back.
  if discriminant > 0.0 and (a > 0.0) == (before > 0.0) and 0.0 < -b / a < 2.0 {
    return clearness_at(@near.run_mm + before / q * length)
      * clearness_at(@near.run_mm + q / a * length)
  }

  1.0
}

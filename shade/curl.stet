// How a cutout bends away from the height of its pose. Places are measured in cells from its top
// left corner, as `Cutout.locate` does.

import ../problem { Problem }
import ./grid { Grid, Point, Side, Window, max_length_mm }

// A height in millimeters for each corner of the cells, row by row.
pub type Relief { pub readonly cells: Grid, pub readonly heights: List<F64> }
  where heights.size == (cells.width + 1) * (cells.height + 1)

pub inline fn Relief.corner(self, x: Size, y: Size) -> F64 {
  proved require x <= @cells.width, y <= @cells.height

  @heights[y * (@cells.width + 1) + x]
}

// Whether any corner of the cell (x, y) is above 0.
pub fn Relief.raises(self, x: Size, y: Size) -> Bool {
  require x < @cells.width, y < @cells.height

  @corner(x, y) != 0.0
    or @corner(x + 1, y) != 0.0
    or @corner(x, y + 1) != 0.0
    or @corner(x + 1, y + 1) != 0.0
}

// The height at a place that's on the shape or its rim.
pub inline fn Relief.height_at(self, place: Point) -> F64 {
  x = place.x.to_int_clamped(0, @cells.width - 1)
  y = place.y.to_int_clamped(0, @cells.height - 1)
  @cell(x, y).height_at(place.x - F64(x), place.y - F64(y))
}

pub inline fn Relief.cell(self, x: Size, y: Size) -> Corners {
  require x < @cells.width, y < @cells.height

  @corners(Window { left: x, right: x + 1, top: y, bottom: y + 1 })
}

// The heights at the corners of a rectangle.
pub type Corners { top_left: F64, top_right: F64, bottom_left: F64, bottom_right: F64 }

inline fn Relief.corners(self, window: Window) -> Corners {
  require window.left <= window.right <= @cells.width, window.top <= window.bottom <= @cells.height

  Corners {
    top_left: @corner(window.left, window.top),
    top_right: @corner(window.right, window.top),
    bottom_left: @corner(window.left, window.bottom),
    bottom_right: @corner(window.right, window.bottom),
  }
}

// Blends the corners, at fractions of the way across and down.
pub inline fn Corners.height_at(self, across: F64, down: F64) -> F64 {
  blend_exactly(
    blend_exactly(@top_left, @top_right, across),
    blend_exactly(@bottom_left, @bottom_right, across),
    down,
  )
}

// How fast that blend rises there, across and down.
pub inline fn Corners.tilt_at(self, across: F64, down: F64) -> Point {
  Point {
    x: @top_right - @top_left + @twist() * down,
    y: @bottom_left - @top_left + @twist() * across,
  }
}

inline fn Corners.twist(self) -> F64 { (@bottom_right - @bottom_left) - (@top_right - @top_left) }

// Unlike the quicker `floats.blend`, this gives each end exactly, so the cells on both sides of a
// border agree about its height.
inline fn blend_exactly(from: F64, to: F64, fraction: F64) -> F64 {
  from * (1.0 - fraction) + to * fraction
}

// The millimeters that x^2, x y and y^2 each add to a smooth surface's height.
pub data Curvature { across: F64, twist: F64, down: F64 }

// Four times how far the surface sags below a straight line, halfway along a step.
pub inline fn Curvature.sag_mm(self, step: Point) -> F64 {
  step.x * (@across * step.x + @twist * step.y) + @down * step.y * step.y
}

// What rays need to know of a square of cells, to pass it without looking at each one.
pub data Block {
  low_mm: F64,
  high_mm: F64,
  curvature: Curvature,
  // No height in it is further than this from the surface that has its corners and that curvature.
  roughness_mm: F64,
  // How far away the block has to be for skylight to take it for that surface. It may be infinite.
  smooth_from_mm: F64,
  // Whether any of its cells stops some light, and whether any raised one does.
  stops_light: Bool,
  has_raised_leaf: Bool,
}

// The blocks at a tier are 2^tier cells a side, or less at the right and bottom rims.
pub type Tier = Int where 0 <= it <= 56

// The blocks of one tier, row by row.
type Layer { width: Side, height: Side, blocks: List<Block> } where blocks.size == width * height

inline fn Layer.block(self, column: Size, row: Size) -> Block {
  proved require column < @width, row < @height

  @blocks[row * @width + column]
}

pub type Curl {
  pub readonly relief: Relief,
  // Each cell's opacity, and the same with 0 for each cell that isn't raised.
  pub readonly opacity: List<u8>,
  pub readonly raised_opacity: List<u8>,
  // These go from tier 1 up to the tier that has a single block.
  layers: List<Layer>,
}
  where opacity.size == relief.cells.width * relief.cells.height
    and raised_opacity.size == opacity.size
    and layers.size <= 56
  claim every below, layer in @layers {
    layer.width == ((@relief.cells.width - 1) >> (below + 1)) + 1
      and layer.height == ((@relief.cells.height - 1) >> (below + 1)) + 1
  }

// Returns none if the heights are all 0, so that such a curl is just like no curl.
pub fn Curl.of(cells: Grid, opacity: [u8], heights: [F64]) -> Curl? fails Problem {
  require opacity.size == cells.width * cells.height

  claim succeeds
    == (heights.size == (cells.width + 1) * (cells.height + 1)
      and every mm in heights { 0.0 <= mm <= 1e6 })
  claim if succeeds {
    (result is none) == every mm in heights { mm == 0.0 }
  }

  claim if succeeds and result is some(curl) {
    identical(curl.cells(), cells)
      and curl.opacity == opacity
      and identical(curl.relief.heights, heights)
  }

  if heights.size != (cells.width + 1) * (cells.height + 1) { fail :bad_curl_size }
  if not heights.all(mm => 0.0 <= mm <= max_length_mm) { fail :bad_height }
  if heights.all(mm => mm == 0.0) { return none }

  relief = Relief { cells, heights }
  raised_opacity = List.filled_by(opacity.size, i => {
    if relief.raises(i % cells.width, i / cells.width) { opacity[i] } else { 0 }
  })

  var curl = Curl { relief, opacity, raised_opacity, layers: [] }
  for tier in 1..=56 {
    if max(cells.width, cells.height) <= 1 << (tier - 1) { break }
    curl.layers.push(curl.next_layer(tier))
  }

  curl
}

pub fn Curl.cells(self) -> Grid { @relief.cells }

// The tier whose one block is the whole shape.
pub fn Curl.top_tier(self) -> Tier { @layers.size }

// The cells of the block that has the cell (x, y).
pub inline fn Curl.extent(self, tier: Tier, x: Size, y: Size) -> Window {
  proved require x < @cells().width, y < @cells().height

  claim result.has(x, y) and result.right <= @cells().width and result.bottom <= @cells().height

  (left, top) = (x >> tier << tier, y >> tier << tier)
  Window {
    left,
    right: min(left + (1 << tier), @cells().width),
    top,
    bottom: min(top + (1 << tier), @cells().height),
  }
}

// The block that has the cell (x, y).
pub inline fn Curl.block(self, tier: Tier, x: Size, y: Size) -> Block {
  proved require tier <= @top_tier(), x < @cells().width, y < @cells().height

  if tier > 0 {
    layer = @layers[tier - 1]
    proof shifts_keep_order(x, @cells().width - 1, tier)
    proof shifts_keep_order(y, @cells().height - 1, tier)
    return layer.block(x >> tier, y >> tier)
  }

  corners = @relief.cell(x, y)
  i = y * @cells().width + x
  Block {
    low_mm: min(
      min(corners.top_left, corners.top_right),
      min(corners.bottom_left, corners.bottom_right),
    ),
    high_mm: max(
      max(corners.top_left, corners.top_right),
      max(corners.bottom_left, corners.bottom_right),
    ),
    curvature: Curvature { across: 0.0, twist: corners.twist(), down: 0.0 },
    roughness_mm: 0.0,
    smooth_from_mm: 0.0,
    stops_light: @opacity[i] > 0,
    has_raised_leaf: @raised_opacity[i] > 0,
  }
}

proof fn shifts_keep_order(less: Size, more: Size, tier: Tier) {
  require less <= more

  claim less >> tier <= more >> tier
}

// The greatest height of all.
pub fn Curl.high_mm(self) -> F64 { @block(@top_tier(), 0, 0).high_mm }

// Tests some blocks that cover a window. They reach beyond it by less than an eighth of its size.
pub inline fn Curl.any_block(self, window: Window, test: fn(Block) -> Bool) -> Bool {
  require window.right <= @cells().width, window.bottom <= @cells().height

  if window.left >= window.right or window.top >= window.bottom { return false }

  var tier: Tier = 0
  side = max(window.right - window.left, window.bottom - window.top)
  while tier < @top_tier() and side >> tier >= 16 { tier += 1 }
  for y in window.top >> tier << tier..window.bottom by 1 << tier {
    for x in window.left >> tier << tier..window.right by 1 << tier {
      if test(@block(tier, x, y)) { return true }
    }
  }

  false
}

fn Curl.next_layer(self, tier: Tier) -> Layer {
  require tier == @top_tier() + 1

  claim result.width == ((@cells().width - 1) >> tier) + 1
  claim result.height == ((@cells().height - 1) >> tier) + 1

  (width, height) = (((@cells().width - 1) >> tier) + 1, ((@cells().height - 1) >> tier) + 1)
  blocks = List.filled_by(width * height, i => {
    @joined(tier - 1, @extent(tier, (i % width) << tier, (i / width) << tier))
  })

  Layer { width, height, blocks }
}

// Makes one block of those at a tier that fill a window.
fn Curl.joined(self, tier: Tier, window: Window) -> Block {
  require tier <= @top_tier()
  require window.left < window.right <= @cells().width,
    window.top < window.bottom <= @cells().height

  curvature = @relief.curvature(window)
  wrinkles = @relief.wrinkles(window, curvature)
  var whole = Block {
    ..@block(tier, window.left, window.top),
    curvature,
    roughness_mm: wrinkles.height_mm,
    smooth_from_mm: wrinkles.smooth_from_mm(),
  }

  for y in window.top..window.bottom by 1 << tier {
    for x in window.left..window.right by 1 << tier {
      part = @block(tier, x, y)
      whole.low_mm = min(whole.low_mm, part.low_mm)
      whole.high_mm = max(whole.high_mm, part.high_mm)
      whole.stops_light = whole.stops_light or part.stops_light
      whole.has_raised_leaf = whole.has_raised_leaf or part.has_raised_leaf
    }
  }

  whole
}

// Goes by the window's corners, and by how far the lines through its middle sag.
fn Relief.curvature(self, window: Window) -> Curvature {
  require window.left < window.right <= @cells.width, window.top < window.bottom <= @cells.height

  (width, height) = (window.right - window.left, window.bottom - window.top)
  (x, y) = (window.left + width / 2, window.top + height / 2)
  Curvature {
    across: bend(@corner(window.left, y), @corner(x, y), @corner(window.right, y), width),
    twist: @corners(window).twist() / (F64(width) * F64(height)),
    down: bend(@corner(x, window.top), @corner(x, y), @corner(x, window.bottom), height),
  }
}

// The square term of the parabola through three heights, at 0, `length / 2` and `length`.
fn bend(first: F64, middle: F64, last: F64, length: Size) -> F64 {
  if length < 2 { return 0.0 }

  (before, after) = (F64(length / 2), F64(length - length / 2))
  (blend_exactly(first, last, before / F64(length)) - middle) / (before * after)
}

// How a block differs from its smooth surface: the most that its height and its slope do, and how
// much its slope does on average over its area. A slope here is a rise over a run.
type Wrinkles { height_mm: F64, steepest: F64, mean_slope: F64, area_mm2: F64 }

// Wrinkles move too little of the sky to matter if they're lower than this fraction of their
// distance, and are gentle too. Smoothing slats away puts the sky off by half their slope.
const slight_height = 0.08
const gentle_slope = 0.04

// A slanting ray crosses steep wrinkles again and again, however far away they are. A few may be
// steep, as along a crease, but only from so far that it doesn't matter where in the block they
// are.
fn Wrinkles.smooth_from_mm(self) -> F64 {
  if @steepest <= gentle_slope { return @height_mm / slight_height }
  if @mean_slope > gentle_slope { return F64.infinity() }
  max(@height_mm / slight_height, (@area_mm2 * @mean_slope / gentle_slope).sqrt())
}

fn Relief.wrinkles(self, window: Window, curvature: Curvature) -> Wrinkles {
  require window.left < window.right <= @cells.width, window.top < window.bottom <= @cells.height

  (width, height) = (F64(window.right - window.left), F64(window.bottom - window.top))
  corners = @corners(window)

  // The gap between the two surfaces at the last corner that was seen in each column.
  var gaps_mm = List.filled(window.right - window.left + 1, 0.0)
  var most_mm = 0.0, most_step_mm = 0.0, total_step_mm = 0.0
  for y in window.top..=window.bottom {
    for i in 0..gaps_mm.size {
      (across, down) = (F64(i), F64(y - window.top))
      sag_mm =
        curvature.across * across * (width - across) + curvature.down * down * (height - down)
      smooth_mm = corners.height_at(across / width, down / height) - sag_mm
      gap_mm = @corner(window.left + i, y) - smooth_mm
      step_mm = Point {
        x: if i > 0 { gap_mm - gaps_mm[i - 1] } else { 0.0 },
        y: if y > window.top { gap_mm - gaps_mm[i] } else { 0.0 },
      }.length()

      (most_mm, most_step_mm) = (max(most_mm, gap_mm.abs()), max(most_step_mm, step_mm))
      total_step_mm += step_mm
      gaps_mm[i] = gap_mm
    }
  }

  // The sides of a cell are straight, where the smooth surface sags.
  (bend_mm, cell_mm) = (curvature.across.abs() + curvature.down.abs(), @cells.pitch_mm)
  Wrinkles {
    height_mm: most_mm + bend_mm / 4.0,
    steepest: (most_step_mm + bend_mm / 2.0) / cell_mm,
    mean_slope: (total_step_mm / (width * height) + bend_mm / 2.0) / cell_mm,
    area_mm2: width * height * cell_mm * cell_mm,
  }
}

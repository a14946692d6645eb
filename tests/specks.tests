// Checks the sun under lifted shapes that are about as large as their shadows' blur.

import math { tau }
import ../light/sun { Site, Sun }
import ../shade/cutout { Pose, Shape }
import ./numbers { scattered }
import ./sheet { Leaf, Sheet, SunAndSky, at, card, equator_at_noon, sun_limit }

// The sun is all but overhead, halfway through the first 30 seconds.
const equator = Site { ..equator_at_noon, start_time: 43_185 }

const high_up = at(5.125, 5.125, lift_mm: 500.0)

// The light in the middle of the shadow of a leaf that's `high_up`.
fn mid_shadow(leaf: Leaf) -> SunAndSky {
  Sheet { width: 41, height: 41, pixel_mm: 0.25, site: equator }.sun_and_sky([leaf])[17 * 41 + 20]
}

test "the sun's disc shows past the sides of a square that's nearly its size" {
  shares = mid_shadow(card(4.0, high_up))
  expect shares.sun.is_near(0.125, sun_limit) and shares.sky == 1.0
}

test "a square hole of that size doesn't pass the whole disc" {
  opacity = List.filled_by(81, i => if i == 40 { u8(0) } else { 255 })
  shape = Shape { width: 9, height: 9, cell_mm: 4.0, opacity }
  expect mid_shadow(Leaf { shape, pose: high_up }).sun.is_near(0.875, sun_limit)
}

test "a turned speck of a pixel's size leaves the pixel's corners in the sun" {
  speck = card(1.0, at(0.5, 0.5, angle: 45.0, lift_mm: 0.01))
  expect Sheet { site: equator }.sun_and_sky([speck])[0].sun.is_near(0.172, sun_limit)
}

// The fraction of the rays from all over one pixel of 1 mm to the sun's disc that get through. This
// shares none of the library's geometry.
fn traced(shape: Shape, pose: Pose, sun: Sun) -> F64 {
  count = 2000
  (level, turn) = (sun.x.hypot(sun.y), pose.angle.to_radians())
  var total = 0.0
  for k in 0..count {
    n = F64(k) + 0.5
    (radius, way) = (0.2665.to_radians() * (n / F64(count)).sqrt(), n * tau * 0.618033988749895)
    (across, up) = (radius * way.cos() / level, radius * way.sin() / level)
    run_mm = pose.lift_mm / (sun.z + up * level * level)
    dx = (n * 0.7548776662466927).floor_mod(1.0)
      - pose.x_mm
      + run_mm * (sun.x - across * sun.y - up * sun.x * sun.z)
    dy = (n * 0.5698402909980532).floor_mod(1.0)
      - pose.y_mm
      + run_mm * (sun.y + across * sun.x - up * sun.y * sun.z)
    column = (dx * turn.cos() + dy * turn.sin()) / shape.cell_mm + F64(shape.width) / 2.0
    row = (dy * turn.cos() - dx * turn.sin()) / shape.cell_mm + F64(shape.height) / 2.0
    total += 1.0
    x = column.floor().to_int(0, shape.width - 1) else continue
    y = row.floor().to_int(0, shape.height - 1) else continue
    total -= F64(shape.opacity[y * shape.width + x]) / 255.0
  }

  total / F64(count)
}

type Figure = square | disc | diamond | ring | stripes | checkers

// Whether a place is in it. It extends 1 each way from the middle, unless it repeats.
fn Figure.has(self, x: F64, y: F64) -> Bool {
  match self {
    :square => max(x.abs(), y.abs()) < 1.0
    :disc => x.hypot(y) < 1.0
    :diamond => x.abs() + y.abs() < 1.0
    :ring => 0.6 < x.hypot(y) < 1.0
    :stripes => (x + 0.5).floor_mod(2.0) < 1.0
    :checkers => ((x + 0.5).floor() + (y + 0.5).floor()).floor_mod(2.0) == 0.0
  }
}

// How wide the sun's disc is at the shape's height, for each width of a pixel.
table Height | disc: F64 {
  middling   | 1.0
  grazing    | 0.001
  low        | 0.4
  high       | 2.5
  lofty      | 20.0
}

table Grain | cells: Size {
  coarse    | 6
  medium    | 20
  fine      | 60
}

test "under a high sun, any shape or hole of about its blur's size hides what rays find" (
  figure: Figure,
  is_hole: Bool,
  height: Height,
  grain: Grain,
  drawn: [u8; 4],
) {
  set_time_limit(120s)

  site = Site {
    ..equator,
    start_time: equator.start_time + Int(drawn[0]) * 40,
    bearing: 360.0 * scattered(drawn[1]),
  }

  opacity = List.filled_by(grain.cells * grain.cells, i => {
    (x, y) = (F64(i % grain.cells) + 0.5, F64(i / grain.cells) + 0.5)
    is_in = figure.has(6.0 * x / F64(grain.cells) - 3.0, 6.0 * y / F64(grain.cells) - 3.0)
    if is_in != is_hole { u8(255) } else { 0 }
  })

  // The picture is three times as wide as the figure, whose shadow is centered on the pixel.
  (sun, lift_mm) = (site.sun(15.0), height.disc / 0.533.to_radians())
  figure_mm = height.disc.hypot(1.0) * (0.9 + 0.6 * scattered(drawn[2])) / 1.1
  shape = Shape {
    width: grain.cells,
    height: grain.cells,
    cell_mm: 3.0 * figure_mm / F64(grain.cells),
    opacity,
  }

  (x_mm, y_mm) = (0.5 + lift_mm * sun.x / sun.z, 0.5 + lift_mm * sun.y / sun.z)
  pose = Pose { x_mm, y_mm, angle: 360.0 * scattered(drawn[3]), lift_mm }
  shares = Sheet { site }.sun_and_sky([Leaf { shape, pose }])
  expect shares[0].sun.is_near(traced(shape, pose, sun), sun_limit)
}

// Checks the sun under lifted shapes that are about as large as their shadows' blur.

import ../color/curve { Patch }
import ../color/pigment { Color }
import ../light/sky { Cloud }
import ../light/sun { Site }
import ../shade/cutout { Pose, Shape }
import ../sunprint { Paper, Print }
import ../units { sun_second }

// The sun is all but overhead.
const equator = Site { latitude: 0.0, day: 80, start_time: 43_185, bearing: 0.0 }

// A square of paper, and the one pixel of it that's looked at.
type Spot { side: Size, pixel_mm: F64, x: Size, y: Size, site: Site = equator }

// In seconds of full sun, after 30 seconds.
fn Spot.dose(self, leaves: [(Shape, Pose)], cover: F64) -> F64 {
  (white, coating) =
    (Color { red: 255, green: 255, blue: 255 }, List.filled(@side * @side, u8(255)))
  paper = Paper { width: @side, height: @side, pixel_mm: @pixel_mm, coating, white }
  var print = Print.new(paper, [Patch { dose: 1, depth: 1.0 }], @site)
  print.add_cloud(Cloud { start: 0, end: 30, cover })
  for (shape, pose) in leaves { _ = print.add_cutout(shape, pose) }
  print.expose(30)
  F64(print.doses()[@y * @side + @x]) / F64(sun_second)
}

// The percentages of the sun's and of the sky's light that reach the pixel.
type Shares { sun: F64, sky: F64 }

// Under full cloud all the light is from the sky, which tells the two apart on a clear day.
fn Spot.printed(self, shape: Shape, pose: Pose) -> Shares {
  (sky, daylight) = (@dose([(shape, pose)], 1.0) / @dose([], 1.0), @site.sun(15.0).clear_daylight())
  sun = (@dose([(shape, pose)], 0.0) / 30.0 - sky * daylight.diffuse) / daylight.direct
  Shares { sun: 100.0 * sun, sky: 100.0 * sky }
}

const mid_shadow = Spot { side: 41, pixel_mm: 0.25, x: 20, y: 17 }
const high_up = Pose { x_mm: 5.125, y_mm: 5.125, angle: 0.0, lift_mm: 500.0 }

test "the sun's disc shows past the sides of a square that's nearly its size" {
  shares = mid_shadow.printed(Shape { width: 1, height: 1, cell_mm: 4.0, opacity: [255] }, high_up)
  expect shares.sun.is_near(12.5, 9.0) and shares.sky == 100.0
}

test "a square hole of that size doesn't pass the whole disc" {
  opacity = List.filled_by(81, i => if i == 40 { u8(0) } else { 255 })
  card = Shape { width: 9, height: 9, cell_mm: 4.0, opacity }
  expect mid_shadow.printed(card, high_up).sun.is_near(87.5, 9.0)
}

test "a turned speck of a pixel's size leaves the pixel's corners in the sun" {
  speck = Shape { width: 1, height: 1, cell_mm: 1.0, opacity: [255] }
  pose = Pose { x_mm: 0.5, y_mm: 0.5, angle: 45.0, lift_mm: 0.01 }
  expect Spot { side: 1, pixel_mm: 1.0, x: 0, y: 0 }.printed(speck, pose).sun.is_near(17.2, 9.0)
}

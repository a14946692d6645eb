import math { tau }
import ./curled { Curled }
import ./cutout { Pose, Shape }
import ./skylight/directions { sky_rays }
import ./surface { Fan }

// The fraction of the sky that's hidden from each pixel, row by row.
type HiddenSky { width: Size, fractions: List<F64> }

fn HiddenSky.new(cutouts: [Cutout?], paper: Grid) -> HiddenSky {
  tiles = List.filled_by(paper.height.ceil_div(tile_side), j => {
    strip = SkyShadows.new(cutouts, paper, j)
    List.filled_by(paper.width.ceil_div(tile_side), i => strip.hidden_in_tile(i))
  })

  fractions = List.filled_by(paper.width * paper.height, i => {
    (x, y) = (i % paper.width, i / paper.width)
    hidden_at(tiles[y / tile_side][x / tile_side], x, y)
  })

  HiddenSky { width: paper.width, fractions }
}

fn HiddenSky.at(self, x: Size, y: Size) -> F64 { @fractions[y * @width + x] }

// Sends rays up from a pixel, spread as skylight is, and returns the fraction that are stopped.
fn traced(paper: Grid, x: Int, y: Int, cutouts: [Cutout], rays: Size = 2000) -> F64 {
  var stopped = 0.0
  for ray in 0..rays {
    sine = ((F64(ray) + 0.5) / F64(rays)).sqrt()
    angle = F64(ray) * tau * 0.618033988749895
    slope = Point { x: angle.cos(), y: angle.sin() }.times(sine / (1.0 - sine * sine).sqrt())
    start = Point {
      x: (F64(x) + (F64(ray) * 0.4142135623730951).floor_mod(1.0)) * paper.pitch_mm,
      y: (F64(y) + (F64(ray) * 0.7320508075688772).floor_mod(1.0)) * paper.pitch_mm,
    }

    var light = 1.0
    for cutout in cutouts {
      hit = start.plus(slope.times(cutout.placement.pose.lift_mm))
      light *= 1.0 - F64(cutout.opacity_over(hit, nudge: Point { x: 0.0, y: 0.0 })) / 255.0
    }

    stopped += 1.0 - light
  }

  stopped / F64(rays)
}

test "the hidden sky is close to what ray tracing finds" {
  paper = Grid.new(30, 30, 1.0, 900)
  shape = Shape { width: 3, height: 2, cell_mm: 6.0, opacity: [255, 255, 128, 255, 0, 255] }
  pose = Pose { x_mm: 14.0, y_mm: 16.0, angle: 25.0, lift_mm: each(2.0, 6.0, 20.0, 50.0) }
  cutout = Cutout.new(shape, pose)
  sky = HiddenSky.new([cutout], paper)
  for y in 0..30 by 7 {
    for x in 0..30 by 7 {
      expect sky.at(x, y).is_near(traced(paper, x, y, [cutout]), 0.03)
    }
  }
}

test "a wide roof hides the whole sky, however low it is" {
  roof = Shape { width: 1, height: 1, cell_mm: 1000.0, opacity: [255] }
  pose = Pose { x_mm: 0.0, y_mm: 0.0, angle: 0.0, lift_mm: each(1e-300, 0.1, 20.0) }
  sky = HiddenSky.new([Cutout.new(roof, pose)], Grid.new(3, 3, 1.0, 9))
  expect sky.at(1, 2).is_near(1.0, 1e-6)
}

// Compares pixels along a line that runs down the paper, through several tiles.
fn expect_like_rays(cutouts: [Cutout], paper: Grid) {
  slots: List<Cutout?> = cutouts.map(cutout => some(cutout))
  sky = HiddenSky.new(slots, paper)
  for y in 0..paper.height {
    x = y * paper.width / paper.height
    expected = traced(paper, x, y, cutouts, rays: 5000)
    expect sky.at(x, y).is_near(expected, 0.06)
  }
}

table Lift | pixels: F64 {
  hair     | 0.2
  low      | 3.0
  middle   | 17.0
  high     | 50.0
  tall     | 400.0
}

// Nine cells, whose middle is some pixels from the paper's top left corner.
type DrawnLeaf { is_clear: [Bool; 9], cell: Few, x: Across, y: Across, angle: u8, lift: Lift }
type Few = Int where 1 <= it <= 5
type Across = Int where 0 <= it <= 60

test "a sheet of several tiles gets the sky that rays do, under high and low cutouts at once" (
  leaves: [DrawnLeaf; 3],
) {
  set_time_limit(120s)

  paper = Grid.new(53, 60, 0.1, 53 * 60)
  cutouts = List.filled_by(3, k => {
    leaf = leaves[k]
    opacity = leaf.is_clear.map(flag => if flag { u8(0) } else { u8(255) })
    shape = Shape { width: 3, height: 3, cell_mm: 0.1 * F64(leaf.cell).powi(3), opacity }
    (x_mm, y_mm) = (0.1 * F64(leaf.x), 0.1 * F64(60 - leaf.y))
    Cutout.new(shape, Pose { x_mm, y_mm, angle: F64(leaf.angle), lift_mm: 0.1 * leaf.lift.pixels })
  })

  expect_like_rays(cutouts, paper)
}

// Alternate columns are opaque.
fn stripes(cell_mm: F64, x_mm: F64, lift_mm: F64) -> Cutout {
  opacity = List.filled_by(200 * 200, i => u8(i % 2 * 255))
  Cutout.new(
    Shape { width: 200, height: 200, cell_mm, opacity },
    Pose { x_mm, y_mm: 0.0, angle: 0.0, lift_mm },
  )
}

test "meshes at one height are lined up, whether they coincide or fill each other's gaps" {
  (cell_mm, shift) = (each(0.5, 1.0, 4.0), each(0.0, 1.0))
  meshes = [stripes(cell_mm, 0.0, 8.0), stripes(cell_mm, shift * cell_mm, 8.0)]
  expect_like_rays(meshes, Grid.new(8, 8, 1.0, 64))
}

test "slats at two heights open and close from one pixel to the next" {
  (lift_mm, x_mm) = (each(24.0, 31.0), each(2.5, 3.5, 4.5))
  slats = [stripes(lift_mm / 2.0, x_mm, lift_mm), stripes(lift_mm, x_mm, 2.0 * lift_mm)]
  expect_like_rays(slats, Grid.new(12, 12, 1.0, 144))
}

test "a fine mesh hides half the sky from every pixel, however its cells fall among the rays" {
  set_time_limit(120s)

  opacity = List.filled_by(600 * 600, i => u8((i % 600 + i / 600) % 2 * 255))
  (cell_mm, lift_mm) = (each(0.16, 0.19, 0.23, 0.29), each(0.6, 0.7, 0.9))
  shape = Shape { width: 600, height: 600, cell_mm, opacity }
  mesh = Cutout.new(shape, Pose { x_mm: 20.0, y_mm: 20.0, angle: 33.0, lift_mm })
  sky = HiddenSky.new([mesh], Grid.new(40, 40, 1.0, 1600))

  // The worst of a real sheet's millions of pixels is a third further off than the worst of these.
  for i in 0..1600 { expect sky.at(i % 40, i / 40).is_near(0.5, 0.045) }
}

test "meshes at two heights that make a moire are averaged, wherever the samples fall in it" {
  // They open and close every 2 mm, which is just how far apart the samples are.
  x_mm = each(0.0, 0.5, 1.0, 1.5)
  meshes: List<Cutout?> = [stripes(0.5, x_mm, 16.0), stripes(1.0, x_mm, 32.0)]
  sky = HiddenSky.new(meshes, Grid.new(16, 1, 0.25, 16))
  var total = 0.0
  for x in 0..16 { total += sky.at(x, 0) }
  expect (total / 16.0).is_near(0.7, 0.06)
}

// Traces single rays from one pixel, with nothing smoothed or blended.
fn traced_exactly(paper: Grid, x: Int, y: Int, curled: Curled) -> F64 {
  (surface, all_rays) = (curled.surface(is_on_line: true), sky_rays(1500))
  var stopped = 0.0
  for ray in all_rays {
    start = curled.cutout.locate(paper.center(x, y).plus(ray.start.times(paper.pitch_mm)))
    var light = [F32(1)]
    fan = Fan { start, heading: curled.step_in_cells(ray.slope), slopes: [1.0] }
    surface.filter(edit light, fan, 0.0, 2e6, may_smooth: false)
    stopped += 1.0 - F64(light[0])
  }

  stopped / F64(all_rays.size)
}

type Bend = trough | pleats | wrinkles | fin

fn Bend.height_mm(self, x: Int, y: Int) -> F64 {
  0.001 + match self {
    :trough => F64((x - 20) * (x - 20)) / 60.0
    :pleats => 1.0 + F64((x % 12 - 6).abs())
    :wrinkles => F64(x) / 20.0 + F64((x * x * 7 + y * y * 3 + x * y) % 5) / 20.0
    :fin => if x == 30 { 50.0 } else { 2.0 }
  }
}

test "a sheet of several tiles gets the sky that single rays do, under smooth and rough leaves" {
  set_time_limit(120s)

  (bend, is_lace, paper) = (each(Bend.all), each(true, false), Grid.new(70, 2, 0.1, 140))
  opacity =
    List.filled_by(60 * 40, i => if is_lace { u8((i % 60 / 5 + i / 420) % 2 * 255) } else { 140 })
  pose = Pose { x_mm: 3.0, y_mm: 0.0, angle: 20.0, lift_mm: 0.0 }
  var cutout = Cutout.new(Shape { width: 60, height: 40, cell_mm: each(0.1, 0.07), opacity }, pose)
  cutout.set_curl(List.filled_by(61 * 41, i => bend.height_mm(i % 61, i / 61)))
  (sky, curled) = (HiddenSky.new([cutout], paper), Curled.of(cutout) else panic("it's curled"))
  for x in 0..70 by 3 {
    expect sky.at(x, x % 2).is_near(traced_exactly(paper, x, x % 2, curled), 0.05)
  }
}

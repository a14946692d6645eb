import ../units { whole_fraction }
import ./cutout { Pose, Shape }
import ./grid { Grid }

fn open_views(paper: Grid) -> List<View> {
  List.filled(paper.width * paper.height, View { sun: whole_fraction, sky: whole_fraction })
}

// An opaque square.
fn square(side_mm: F64, pose: Pose) -> Cutout {
  Cutout.new(Shape { width: 1, height: 1, cell_mm: side_mm, opacity: [255] }, pose)
}

// The fraction of a disc of radius 1 that's left of the line at `x`.
fn disc_left_of(x: F64) -> F64 {
  t = x.clamp(-1.0, 1.0)
  0.5 + (t.asin() + t * (1.0 - t * t).sqrt()) / 3.141592653589793
}

test "the edge of a sun shadow is as soft as the sun's disc makes it" {
  (lift, elevation) = (each(50.0, 200.0), each(90.0, 40.0).to_radians())
  paper = Grid.new(200, 1, 0.05, 200)
  sun = Sun { x: elevation.cos(), y: 0.0, z: elevation.sin() }

  // The shadow of the square's right edge falls 5 mm along the paper.
  x_mm = 5.0 + lift * sun.x / sun.z - 50.0
  cutout = square(100.0, Pose { x_mm, y_mm: 0.0, angle: each(0.0, 90.0), lift_mm: lift })
  var views = open_views(paper)
  cast_sun_shadow(cutout, sun, Band.whole(paper), edit views)

  penumbra = lift * 0.2665.to_radians() / (sun.z * sun.z)
  for x, view in views {
    expected = disc_left_of((paper.center(x, 0).x - 5.0) / penumbra)
    expect (F64(view.sun_share()) / 1000.0).is_near(expected, 0.04)
  }
}

test "a sun shadow stops as much light as the cutout's area, however it's turned and lifted" (
  angle: u8,
  lift: u8,
) {
  paper = Grid.new(40, 40, 0.25, 1600)
  lift_mm = F64(lift) + 1.0
  cutout = square(4.0, Pose { x_mm: 5.0 + 0.75 * lift_mm, y_mm: 5.0, angle: F64(angle), lift_mm })
  var views = open_views(paper)
  cast_sun_shadow(cutout, Sun { x: 0.6, y: 0.0, z: 0.8 }, Band.whole(paper), edit views)

  stopped_pixels = F64(views.sum(view => 1000 - view.sun_share())) / 1000.0
  expect (stopped_pixels * 0.25 * 0.25).is_near(16.0, 0.3)
}

// An opaque band that lies across a picture at some angle, and reaches `width_mm` back from a
// straight edge through the picture's middle.
fn painted_band(side_mm: F64, width_mm: F64, degrees: F64) -> Shape {
  side = 120
  (cos, sin, cell_mm) =
    (degrees.to_radians().cos(), degrees.to_radians().sin(), side_mm / F64(side))
  opacity = List.filled_by(side * side, i => {
    past_edge = (F64(i % side - side / 2) + 0.5) * cos + (F64(i / side - side / 2) + 0.5) * sin
    inside = min(-past_edge, past_edge + width_mm / cell_mm)
    u8((255.0 * (inside + 0.5)).round().to_int_clamped(0, 255))
  })

  Shape { width: side, height: side, cell_mm, opacity }
}

test "an edge that points at a low sun is as sharp when it's painted aslant" {
  elevation = (15.0).to_radians()
  sun = Sun { x: 0.0, y: elevation.cos(), z: elevation.sin() }
  paper = Grid.new(100, 1, 0.05, 100)

  // It's painted at 45 degrees and turned back, so its shadow runs down the paper at 2.5 mm.
  pose = Pose { x_mm: 2.5, y_mm: 100.0 * sun.y / sun.z, angle: -45.0, lift_mm: 100.0 }
  var views = open_views(paper)
  cast_sun_shadow(
    Cutout.new(painted_band(24.0, 99.0, 45.0), pose),
    sun,
    Band.whole(paper),
    edit views,
  )

  penumbra = 100.0 * 0.2665.to_radians() / sun.z
  for x, view in views {
    expected = disc_left_of((paper.center(x, 0).x - 2.5) / penumbra)
    expect (F64(view.sun_share()) / 1000.0).is_near(expected, 0.04)
  }
}

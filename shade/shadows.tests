import ../tests/numbers { degrees_below, disc_left_of }
import ../units { whole_fraction }
import ./cutout { Pose, Shape }
import ./grid { Grid, Point }

fn open_views(paper: Grid) -> List<View> {
  List.filled(paper.width * paper.height, View { sun: whole_fraction, sky: whole_fraction })
}

fn views_under(cutouts: [Cutout], sun: Sun, paper: Grid) -> List<View> {
  var views = open_views(paper)
  cast_sun_shadows(cutouts.map(cutout => some(cutout)), sun, Pixels.all(paper), edit views)
  views
}

// An opaque square.
fn square(side_mm: F64, pose: Pose) -> Cutout {
  Cutout.new(Shape { width: 1, height: 1, cell_mm: side_mm, opacity: [255] }, pose)
}

test "the edge of a sun shadow is as soft as the sun's disc makes it" {
  (lift, elevation) = (each(50.0, 200.0), each(90.0, 40.0).to_radians())
  paper = Grid.new(200, 1, 0.05, 200)
  sun = Sun { x: elevation.cos(), y: 0.0, z: elevation.sin() }

  // The shadow of the square's right edge falls 5 mm along the paper.
  x_mm = 5.0 + lift * sun.x / sun.z - 50.0
  cutout = square(100.0, Pose { x_mm, y_mm: 0.0, angle: each(0.0, 90.0), lift_mm: lift })
  views = views_under([cutout], sun, paper)

  penumbra = lift * 0.2665.to_radians() / (sun.z * sun.z)
  for x, view in views {
    expected = disc_left_of((paper.center(x, 0).x - 5.0) / penumbra)
    expect (F64(view.sun_share()) / 1000.0).is_near(expected, 0.04)
  }
}

test "a sun shadow stops as much light as the cutout's area, however it's turned and lifted" (
  angle: u8,
  lift: u8,
) {
  paper = Grid.new(40, 40, 0.25, 1600)
  lift_mm = F64(lift) + 1.0
  cutout = square(4.0, Pose { x_mm: 5.0 + 0.75 * lift_mm, y_mm: 5.0, angle: F64(angle), lift_mm })
  views = views_under([cutout], Sun { x: 0.6, y: 0.0, z: 0.8 }, paper)

  stopped_pixels = F64(views.sum(view => 1000 - view.sun_share())) / 1000.0
  expect (stopped_pixels * 0.25 * 0.25).is_near(16.0, 0.3)
}

// An opaque band that lies across a picture at some angle, and reaches `width_mm` back from a
// straight edge through the picture's middle.
fn painted_band(side_mm: F64, width_mm: F64, degrees: F64) -> Shape {
  side = 120
  (cos, sin, cell_mm) =
    (degrees.to_radians().cos(), degrees.to_radians().sin(), side_mm / F64(side))
  opacity = List.filled_by(side * side, i => {
    past_edge = (F64(i % side - side / 2) + 0.5) * cos + (F64(i / side - side / 2) + 0.5) * sin
    inside = min(-past_edge, past_edge + width_mm / cell_mm)
    u8((255.0 * (inside + 0.5)).round().to_int_clamped(0, 255))
  })

  Shape { width: side, height: side, cell_mm, opacity }
}

test "an edge that points at a low sun is as sharp when it's painted aslant" {
  elevation = (15.0).to_radians()
  sun = Sun { x: 0.0, y: elevation.cos(), z: elevation.sin() }
  paper = Grid.new(100, 1, 0.05, 100)

  // It's painted at 45 degrees and turned back, so its shadow runs down the paper at 2.5 mm.
  pose = Pose { x_mm: 2.5, y_mm: 100.0 * sun.y / sun.z, angle: -45.0, lift_mm: 100.0 }
  views = views_under([Cutout.new(painted_band(24.0, 99.0, 45.0), pose)], sun, paper)

  penumbra = 100.0 * 0.2665.to_radians() / sun.z
  for x, view in views {
    expected = disc_left_of((paper.center(x, 0).x - 2.5) / penumbra)
    expect (F64(view.sun_share()) / 1000.0).is_near(expected, 0.04)
  }
}

// The width of a pixel and of a band, in radii of the sun's disc as the cutout sees it.
table Fineness | radii: F64 {
  fine         | 0.4
  middle       | 1.0
  coarse       | 5.0
}

table Breadth | radii: F64 | edges: F64 {
  blade       | 1e4        | 1.0
  stalk       | 2.0        | 2.0
  hair        | 0.7        | 2.0
}

// The mean over a pixel of a function of its points.
fn mean_over(center: Point, pixel_mm: F64, value: fn(Point) -> F64) -> F64 {
  var total = 0.0
  for k in 0..256 {
    (dx, dy) = ((F64(k % 16) - 7.5) / 16.0, (F64(k / 16) - 7.5) / 16.0)
    total += value(Point { x: center.x + dx * pixel_mm, y: center.y + dy * pixel_mm })
  }

  total / 256.0
}

// How a picture's cells are dealt out among several cutouts.
type Cut = whole | halves | quarters | checkers

fn pieces(shape: Shape, cut: Cut) -> List<Shape> {
  owners = List.filled_by(shape.opacity.size, i => {
    (x, y) = (i % shape.width, i / shape.width)
    match cut {
      :whole => 0
      :halves => Int(3 * x + y < 2 * shape.width)
      :quarters => 2 * (2 * y / shape.height) + 2 * x / shape.width
      :checkers => (x / 3 + y / 3) % 2
    }
  })

  List.filled_by((owners.max() else 0) + 1, piece => {
    opacity =
      List.filled_by(owners.size, i => if owners[i] == piece { shape.opacity[i] } else { 0 })
    Shape { ..shape, opacity }
  })
}

test "a shadow is as soft as the sun's disc makes it, however it's painted, cut, turned and lit" (
  angles: [u8; 4],
  pixel: Fineness,
  breadth: Breadth,
  cut: Cut,
) {
  set_time_limit(120s)

  (up, around) =
    ((degrees_below(90, angles[0]) + 1.0).to_radians(), degrees_below(360, angles[1]).to_radians())
  (painted, turned, lift_mm) = (degrees_below(360, angles[2]), degrees_below(360, angles[3]), 100.0)
  sun = Sun { x: up.cos() * around.cos(), y: up.cos() * around.sin(), z: up.sin() }
  radius = lift_mm * 0.2665.to_radians() / sun.z
  (pixel_mm, width_mm) = (pixel.radii * radius, breadth.radii * radius)
  paper = Grid.new(5, 5, pixel_mm, 25)

  // The shadow of the edge passes close to the middle of the paper.
  origin = Point { x: 2.4 * pixel_mm, y: 2.7 * pixel_mm }
  (x_mm, y_mm) = (origin.x + lift_mm * sun.x / sun.z, origin.y + lift_mm * sun.y / sun.z)
  shape = painted_band(3.0 * radius / sun.z + 9.0 * pixel_mm, width_mm, painted)
  pose = Pose { x_mm, y_mm, angle: turned, lift_mm }
  views = views_under(pieces(shape, cut).map(piece => Cutout.new(piece, pose)), sun, paper)

  facing = (painted + turned).to_radians()
  penumbra = radius * ((sun.x * facing.cos() + sun.y * facing.sin()) / sun.z).hypot(1.0)
  light = sun.clear_daylight()
  for i, view in views {
    expected = mean_over(paper.center(i % 5, i / 5), pixel_mm, point => {
      past_edge = (point.x - origin.x) * facing.cos() + (point.y - origin.y) * facing.sin()
      disc_left_of(past_edge / penumbra) + 1.0 - disc_left_of((past_edge + width_mm) / penumbra)
    })

    error = (F64(view.sun_share()) / 1000.0 - expected).abs() * light.direct
    expect error <= 0.04 * breadth.edges * (light.direct + light.diffuse)
  }
}

test "no sun gets through a seam or past an edge where cards at one height hide all of it" (
  angles: [u8; 4],
  pixel: Fineness,
  is_seam: Bool,
) {
  (up, around) =
    ((degrees_below(90, angles[0]) + 1.0).to_radians(), degrees_below(360, angles[1]).to_radians())
  (turned, lift_mm) = (degrees_below(360, angles[2]), 100.0)
  sun = Sun { x: up.cos() * around.cos(), y: up.cos() * around.sin(), z: up.sin() }
  radius = lift_mm * 0.2665.to_radians() / sun.z
  paper = Grid.new(1, 1, pixel.radii * radius, 1)
  facing = Point { x: turned.to_radians().cos(), y: turned.to_radians().sin() }
  penumbra = radius * ((sun.x * facing.x + sun.y * facing.y) / sun.z).hypot(1.0)
    + paper.pitch_mm * (facing.x.abs() + facing.y.abs()) / 2.0

  // One card's edge is on the pixel and meets another's, or is only just clear of the pixel.
  side_mm = 4.0 * radius / sun.z + 4.0 * paper.pitch_mm
  over = paper.center(0, 0).plus(Point { x: sun.x, y: sun.y }.times(lift_mm / sun.z))
  painted = degrees_below(360, angles[3])
  cards = if is_seam {
    [-0.5, 0.5].map(side => {
      middle = over.plus(facing.times(side * side_mm + 0.1 * penumbra))
      square(side_mm, Pose {
        x_mm: middle.x,
        y_mm: middle.y,
        angle: turned + 90.0 * side + 45.0,
        lift_mm,
      })
    })
  } else {
    shape = painted_band(2.0 * side_mm, 1e9, painted)
    edge = over.plus(facing.times(penumbra + 1.3 * shape.cell_mm))
    pose = Pose { x_mm: edge.x, y_mm: edge.y, angle: turned - painted, lift_mm }
    pieces(shape, :halves).map(piece => Cutout.new(piece, pose))
  }

  expect views_under(cards, sun, paper)[0].sun_share() <= 10
}

test "films at one height each dim the sun once, and a hairline gap in a card stays open" {
  (paper, sun) = (Grid.new(1, 1, 1.0, 1), Sun { x: 0.0, y: 0.0, z: 1.0 })
  over = Pose { x_mm: 0.5, y_mm: 0.5, angle: 0.0, lift_mm: 5.0 }
  film = Shape { width: 1, height: 1, cell_mm: 50.0, opacity: [128] }
  films = [Cutout.new(film, over), Cutout.new(film, Pose { ..over, angle: 30.0 })]
  expect views_under(films, sun, paper)[0].sun_share() == 248

  // The gap is a fiftieth of the pixel.
  cards = [square(50.0, Pose { ..over, x_mm: -24.51 }), square(50.0, Pose { ..over, x_mm: 25.51 })]
  expect 10 <= views_under(cards, sun, paper)[0].sun_share() <= 30
}

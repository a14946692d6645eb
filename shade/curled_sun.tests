import ../tests/numbers { degrees_below, disc_left_of }
import ./cutout { Cutout, Pose, Shape }

fn sun_at(up: F64, around: F64) -> Sun {
  (level, bearing) = (up.to_radians().cos(), around.to_radians())
  Sun { x: level * bearing.cos(), y: level * bearing.sin(), z: up.to_radians().sin() }
}

const side = 24

type Bend = bowl | twist | fold | wrinkles | fins

fn Bend.height_mm(self, x: Int, y: Int) -> F64 {
  match self {
    :bowl => F64((x - 9) * (x - 9) + (y - 12) * (y - 12)) / 100.0
    :twist => F64(x * y) / 100.0
    :fold => F64(max(8 - (x - 14).abs(), 0))
    :wrinkles => F64((x * x * 7 + y * y * 3 + x * y) % 5) / 20.0
    :fins => if x % 6 == 3 { 9.0 } else { 0.0 }
  }
}

// A leaf of 6 mm, the shadow of whose middle falls near the paper's top left corner.
fn leaf(bend: Bend, opacity: [u8], angle: F64, lift_mm: F64, sun: Sun) -> Cutout {
  run = (lift_mm + bend.height_mm(side / 2, side / 2)) / sun.z
  shape = Shape { width: side, height: side, cell_mm: 0.25, opacity }
  var cutout =
    Cutout.new(shape, Pose { x_mm: 0.3 + run * sun.x, y_mm: run * sun.y, angle, lift_mm })
  cutout.set_curl(
    List.filled_by((side + 1) * (side + 1), i => bend.height_mm(i % (side + 1), i / (side + 1)))
  )
  cutout
}

fn hidden_in_row(cutout: Cutout, sun: Sun, paper: Grid) -> List<F64> {
  var hidden = List.filled(paper.width, 0.0)
  curled = Curled.of(cutout) else panic("it's curled")
  CurledShadow.new(curled, sun, paper).add_to_row(edit hidden, 0, 0, SunRays.new(sun))
  hidden
}

table Pattern | opacity: [u8; 3] {
  solid       | [255, 255, 255]
  film        | [99, 99, 99]
  lace        | [255, 0, 99]
}

test "a search and its planes find the shadow that tracing every ray through the whole leaf does" (
  bend: Bend,
  pattern: Pattern,
  angles: [u8; 3],
  is_lifted: Bool,
  is_fine: Bool,
) {
  set_time_limit(120s)

  sun = sun_at(90.0 - degrees_below(84, angles[0]), degrees_below(360, angles[1]))
  opacity = List.filled_by(side * side, i => pattern.opacity[(i % side / 2 + i / side / 3) % 3])
  cutout =
    leaf(bend, opacity, degrees_below(360, angles[2]), if is_lifted { 20.0 } else { 0.0 }, sun)
  (paper, curled) = (
    Grid.new(20, 1, if is_fine { 0.05 } else { 0.3 }, 20),
    Curled.of(cutout) else panic("it's curled"),
  )
  (shadow, everywhere) = (CurledShadow.new(curled, sun, paper), Span { low_mm: 0.0, high_mm: 99.0 })
  bundles = SunRays.new(sun).narrow
  var row = List.filled(paper.width, 0.0)
  shadow.add_to_row(edit row, 0, 0, SunRays { narrow: bundles, wide: bundles })
  for x, hidden in row {
    center = paper.center(x, 0)
    surface = curled.surface(curled.is_on_line(center, paper))
    expect hidden.is_near(1.0 - shadow.traced(bundles, center, surface, everywhere), 0.02)
  }
}

test "the raised edge of a ramp is as soft as its height makes it, under any sun" (
  angles: [u8; 3],
  is_coarse: Bool,
) {
  set_time_limit(120s)

  sun = sun_at(90.0 - degrees_below(88, angles[0]), degrees_below(360, angles[1]))
  (angle, edge_mm, side_mm) = (degrees_below(360, angles[2]), 100.0, 1e5)
  facing = Point { x: angle.to_radians().cos(), y: angle.to_radians().sin() }
  slope = Point { x: sun.x, y: sun.y }.times(1.0 / sun.z)
  penumbra = edge_mm * 0.2665.to_radians() / sun.z * slope.dot(facing).hypot(1.0)
  paper = Grid.new(9, 1, penumbra * if is_coarse { 2.0 } else { 0.3 }, 9)

  // The shadow of its right edge runs through the middle of the paper.
  origin = paper.center(4, 0).plus(Point { x: 0.2 * paper.pitch_mm, y: 0.0 })
  center = origin.plus(slope.times(edge_mm)).minus(facing.times(side_mm / 2.0))
  shape = Shape { width: 1, height: 1, cell_mm: side_mm, opacity: [255] }
  var ramp = Cutout.new(shape, Pose { x_mm: center.x, y_mm: center.y, angle, lift_mm: 0.0 })
  ramp.set_curl([0.0, edge_mm, 0.0, edge_mm])

  light = sun.clear_daylight()
  for x, hidden in hidden_in_row(ramp, sun, paper) {
    var expected = 0.0
    for k in 0..256 {
      in_pixel = Point { x: F64(k % 16) - 7.5, y: F64(k / 16) - 7.5 }.times(paper.pitch_mm / 16.0)
      expected += disc_left_of(
        origin.minus(paper.center(x, 0).plus(in_pixel)).dot(facing) / penumbra
      ) / 256.0
    }

    expect (hidden - expected).abs() * light.direct <= 0.04 * (light.direct + light.diffuse)
    expect expected < 1.0 or hidden >= 0.99
  }
}

test "blinds that are far finer than a pixel hide the whole sun, though half their cells are clear" {
  // A ray that gets out through a clear cell is stopped by the opaque one that rises after it.
  (cell_mm, count) = (each(0.004, 0.03), 300)
  opacity = List.filled_by(count * count, i => if i % 2 == 0 { u8(255) } else { 0 })
  pose = Pose { x_mm: 0.5, y_mm: 0.2, angle: 0.0, lift_mm: 0.0 }
  var blinds = Cutout.new(Shape { width: count, height: count, cell_mm, opacity }, pose)
  blinds.set_curl(
    List.filled_by((count + 1) * (count + 1), i => F64(i % (count + 1) % 2) * 3.5 * cell_mm)
  )
  expect hidden_in_row(blinds, sun_at(45.0, 0.0), Grid.new(2, 1, 0.4, 2)) == [1.0, 1.0]
}

test "a mesh that's finer than a pixel hides half the sun, however its cells fall among the rays" {
  set_time_limit(120s)

  (count, sun) = (160, sun_at(70.0, 0.0))
  opacity = List.filled_by(count * count, i => u8((i % count + i / count) % 2 * 255))
  shape = Shape { width: count, height: count, cell_mm: 0.01, opacity }
  var mesh =
    Cutout.new(shape, Pose { x_mm: 0.4, y_mm: 0.4, angle: 15.0 * F64(each(0..6)), lift_mm: 0.0 })
  mesh.set_curl(List.filled_by((count + 1) * (count + 1), i => 0.0001 * F64(1 + i % (count + 1))))
  for cells in 4..80 {
    expect hidden_in_row(mesh, sun, Grid.new(1, 1, 0.0101 * F64(cells), 1))[0].is_near(0.5, 0.16)
  }
}

test "the sun gets under a steep, twisted cell where its rays never reach the surface" {
  (sun, paper) = (sun_at(50.0, 10.0 * F64(each(0..36))), Grid.new(14, 1, 0.5, 14))
  pose = Pose { x_mm: 3.5, y_mm: each(-2.0, 0.0, 2.0), angle: 0.0, lift_mm: 0.0 }
  var cutout = Cutout.new(Shape { width: 1, height: 1, cell_mm: 7.0, opacity: [255] }, pose)
  cutout.set_curl([0.0, 30.0, each(0.0, 2.0), each(10.0, 20.0)])
  curled = Curled.of(cutout) else panic("it's curled")
  (shadow, bundles) = (CurledShadow.new(curled, sun, paper), SunRays.new(sun).narrow)
  (surface, everywhere) = (curled.surface(is_on_line: true), Span { low_mm: 0.0, high_mm: 99.0 })
  for x, hidden in hidden_in_row(cutout, sun, paper) {
    passed = shadow.traced(bundles, paper.center(x, 0), surface, everywhere)
    expect hidden.is_near(1.0 - passed, 0.02)
  }
}

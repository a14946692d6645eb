import math { tau }
import ./cutout { Pose, Shape }

// Sends rays up from a point, spread as skylight is, and returns the fraction that are stopped.
fn traced(point: Point, cutout: Cutout) -> F64 {
  rays = 2000
  var stopped = 0.0
  for ray in 0..rays {
    sine = ((F64(ray) + 0.5) / F64(rays)).sqrt()
    distance = cutout.placement.pose.lift_mm * sine / (1.0 - sine * sine).sqrt()
    angle = F64(ray) * tau * 0.618033988749895
    hit = Point { x: point.x + distance * angle.cos(), y: point.y + distance * angle.sin() }
    stopped += F64(cutout.opacity_over(hit, nudge: Point { x: 0.0, y: 0.0 })) / 255.0
  }

  stopped / F64(rays)
}

test "the hidden sky is close to what ray tracing finds" {
  paper = Grid.new(30, 30, 1.0, 900)
  shape = Shape { width: 3, height: 2, cell_mm: 6.0, opacity: [255, 255, 128, 255, 0, 255] }
  pose = Pose { x_mm: 14.0, y_mm: 16.0, angle: 25.0, lift_mm: each(2.0, 6.0, 20.0, 50.0) }
  cutout = Cutout.new(shape, pose)
  sky = HiddenSky.new(cutout, paper)
  for y in 0..30 by 7 {
    for x in 0..30 by 7 {
      expect sky.at(x, y).is_near(traced(paper.center(x, y), cutout), 0.03)
    }
  }
}

test "a wide roof hides the whole sky, however low it is" {
  roof = Shape { width: 1, height: 1, cell_mm: 1000.0, opacity: [255] }
  pose = Pose { x_mm: 0.0, y_mm: 0.0, angle: 0.0, lift_mm: each(1e-300, 0.1, 20.0) }
  sky = HiddenSky.new(Cutout.new(roof, pose), Grid.new(3, 3, 1.0, 9))
  expect sky.at(1, 2).is_near(1.0, 1e-6)
}

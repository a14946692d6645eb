fn curve(points: [(Int, F64)]) -> Curve {
  Curve.new(points.map(((dose, depth)) => Patch { dose, depth }))
}

test "a curve goes from white through its patches, and then stays level" {
  strip = curve([(100, 0.5), (300, 1.0), (400, 0.75)])
  expect [0, 50, 100, 200, 300, 350, 400, Int.max_value()].map(dose => strip.depth(dose))
    == [0.0, 0.25, 0.5, 0.75, 1.0, 0.875, 0.75, 0.75]
}

test "a patch with no dose gives fogged paper" {
  expect curve([(0, 0.25), (10, 0.75)]).depth(0) == 0.25
  expect curve([(0, 0.25)]).depth(99) == 0.25
}

test "a curve that's empty, out of order or out of range is refused" {
  expect curve([]) fails :bad_curve
  expect curve([(5, 0.1), (each(4, 5), 0.2)]) fails :bad_curve
  expect curve([(-1, 0.1)]) fails :bad_curve
  expect curve([(5, each(-0.1, 1.1, F64.nan()))]) fails :bad_curve
}

type Steps = List<(u32, u8)> where 1 <= it.size <= 8

test "between any two patches, a curve is a straight line" (steps: Steps, part: u8) {
  var points: List<(Int, F64)> = [(0, 0.0)]
  for (gap, level) in steps {
    points.push((points[points.size - 1].0 + 255 * (Int(gap) + 1), F64(level) / 255.0))
  }

  strip = curve(points[1..])
  for i in 1..points.size {
    ((low, from), (high, to)) = (points[i - 1], points[i])
    expected = (from * F64(255 - part) + to * F64(part)) / 255.0
    expect strip.depth(low + (high - low) / 255 * part).is_near(expected, 1e-12)
  }
}

import ../units { max_seconds }

fn finish(washed: Int, dried: Int) -> Finish {
  var done = Finish.new()
  done.wash(washed)
  if dried > 0 { done.dry(dried) }
  done
}

test "washing and drying never add unfixed color, or weaken the blue" (
  coating: u8,
  level: u8,
  washes: [u8; 2],
  dries: [u16; 2],
) {
  washed = Int(washes[0]) + washes[1] + 1
  finishes = [
    finish(0, 0),
    finish(washes[0], 0),
    finish(washed, 0),
    finish(washed, dries[0]),
    finish(washed, Int(dries[0]) + dries[1]),
  ]

  pigments = finishes.map(each => Chemistry.new(each).pigment(coating, F64(level) / 255.0))
  for i in 1..pigments.size {
    expect pigments[i].blue >= pigments[i - 1].blue
    expect pigments[i].unfixed <= pigments[i - 1].unfixed
  }
}

test "a full coat that's fully finished matches the test strip" {
  depth = each(0.0, 0.4, 1.0)
  pigment = Chemistry.new(finish(3600, 7 * 86_400)).pigment(255, depth)
  expect pigment.blue.is_near(depth, 1e-9) and pigment.unfixed < 1e-9
}

// Checks every second until nothing remains, and then ever longer times.
fn expect_to_fall(time_constant: F64) {
  var seconds = 0, left = 1.0
  while seconds <= max_seconds {
    next = remaining(seconds, time_constant)
    expect 0.0 <= next <= left
    left = next
    seconds += if left > 0.0 { 1 } else { seconds / 16 }
  }

  expect left == 0.0
}

test "what remains never rises, which the proof about washing and drying supposes" {
  set_time_limit(120s)

  expect_to_fall(water_seconds)
  expect_to_fall(air_seconds)
  for coating in 0..256 { expect_to_fall(rinse_seconds(coating)) }
}

test "each level is the nearest one to what the blue, the yellow and the tea leave" (
  white: Color,
  amounts: [u8; 3],
) {
  [blue, unfixed, tea] = amounts.map(amount => F64(amount) / 255.0) else panic("there are three")
  color = Pigment { blue, unfixed }.on(white, tea)
  for (level, paper, plain, sepia, yellow, stain) in [
    (color.red, white.red, 3.0, 1.9, 0.14, 0.05),
    (color.green, white.green, 1.7, 2.3, 0.1, 0.12),
    (color.blue, white.blue, 0.87, 2.6, 0.8, 0.28),
  ] {
    absorbances = [(1.0 - tea) * blue * plain, tea * blue * sepia, unfixed * yellow, tea * stain]
    var left = F64(paper)
    for absorbance in absorbances { left /= absorbance.exp() }
    expect (F64(level) - left).abs() <= 0.5 + 1e-9
  }
}

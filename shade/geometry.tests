// Checks what the claims about geometry suppose, since the prover can't follow `sin` and `cos`.

fn makes_unit_vector(angle: F64) -> Bool {
  radians = angle.floor_mod(360.0).to_radians()
  (cos, sin) = (radians.cos(), radians.sin())
  cos.abs() <= 1.0 and sin.abs() <= 1.0 and (cos * cos + sin * sin - 1.0).abs() <= 1e-14
}

test "an angle's cosine and sine make a unit vector" (angle: F64) {
  expect makes_unit_vector(angle) or not angle.is_finite()
}

test "they do at every thousandth of a degree, and just beside every right angle" {
  for thousandths in 0..360_000 { expect makes_unit_vector(F64(thousandths) / 1000.0) }
  side = each(-1.0, 1.0)
  for turns in -4..=4 {
    for halvings in 0..60 {
      miss = side * 0.5.powi(halvings)
      expect makes_unit_vector(90.0 * F64(turns) + miss)
    }
  }
}

test "any number of right angles comes to one of the four" (turns: i32) {
  expect (90.0 * F64(turns)).floor_mod(360.0) == 90.0 * F64(Int(turns).floor_mod(4))
}

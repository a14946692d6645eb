// Arithmetic that the tests here and in shade/ share. None of the library's code uses it.

import math { pi }

// Drawn numbers lean toward 0, so this scatters them from 0 to 1. Equal numbers that have different
// salts land apart.
pub fn scattered(drawn: u8, salt: Int = 0) -> F64 {
  (F64(Int(drawn) + salt) * 0.618033988749895).floor_mod(1.0)
}

// The same for an angle, which is a whole number of degrees so that right angles come up.
pub fn degrees_below(limit: Int, drawn: u8) -> F64 { F64((20 + 139 * Int(drawn)) % limit) }

// The fraction of a disc of radius 1 that's left of the line at `x`.
pub fn disc_left_of(x: F64) -> F64 {
  t = x.clamp(-1.0, 1.0)
  0.5 + (t.asin() + t * (1.0 - t * t).sqrt()) / pi
}

// Arithmetic for the inner loops that trace shadows.

// These are quicker than `min` and `max`, which look for NaNs.
pub inline fn lesser(a: F64, b: F64) -> F64 {
  if a < b { a } else { b }
}

pub inline fn greater(a: F64, b: F64) -> F64 {
  if a > b { a } else { b }
}

pub inline fn blend(from: F32, to: F32, fraction: F32) -> F32 { from + (to - from) * fraction }

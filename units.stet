// The units that the library counts in. Light is counted in integers, so that doses add up exactly
// however the time is divided.

import ./problem { Problem }

// The dose from one second of clear sky with the sun overhead.
pub const sun_second = 1_000_000_000

// The longest that a stage can last. It's about 136 years, which keeps a dose within 64 bits.
export const max_seconds = 1 << 32

pub type Seconds = Int where 0 <= it <= max_seconds
pub type Dose = Int where 0 <= it <= max_seconds * 2 * sun_second

// A share of some light times its strength is one second's dose.
pub const whole_share = 1000
pub const full_strength = sun_second / whole_share
pub type Share = Int where 0 <= it <= whole_share
pub type Strength = Int where 0 <= it <= full_strength

// Shadows are multiplied in billionths, and only their product is rounded to a share. Otherwise
// any number of faint ones could each round to nothing.
pub const whole_fraction = 1_000_000_000
pub type Fraction = u32 where it <= whole_fraction

pub fn nearest_share(fraction: Fraction) -> Share {
  step = whole_fraction / whole_share
  (Int(fraction) + step / 2) / step
}

// Returns the time that's `seconds` after `start`.
pub fn later(start: Seconds, seconds: Int) -> Seconds fails Problem {
  if not 0 <= seconds <= max_seconds - start { fail :bad_duration }
  start + seconds
}

// What's in the coating, and the color that it gives the paper.

part proofs/pigment

import ../units { Seconds }
import ./finish { Finish }

// In sRGB. An array of these is three bytes for each pixel.
pub data Color { red: u8, green: u8, blue: u8 }

// The amounts in one spot, where 1 is all that a full coat can hold. `blue` is the Prussian blue
// that the light has fixed, and `unfixed` is the yellow-green coating that's still soluble.
pub data Pigment { blue: F64, unfixed: F64 }

// The strength of the tea that a print is toned in, where 0 is no tea.
pub type Tea = F64 where 0.0 <= it <= 1.0

// Straight from the sun, much of the blue is still pale Prussian white. Water oxidizes some of that
// in minutes, and air the rest in hours. Each time here is what it takes to get 63% of the way.
const deepened_by_water = 0.2
const water_seconds = 120.0
const deepened_by_air = 0.25
const air_seconds = 7200.0

// A thick coat takes longer to rinse out than a thin one.
const thin_rinse_seconds = 30.0
const full_rinse_seconds = 90.0

// The deepest exposure uses up this much of the coating.
const used_up = 0.5

// How far washing and drying have gone, worked out once for all the pixels.
pub type Chemistry {
  // The fraction of its final depth that the blue has.
  development: F64,
  // For each thickness of coating, the fraction that hasn't been rinsed out.
  unrinsed: [F64; 256],
}

pub fn Chemistry.new(finish: Finish) -> Chemistry {
  claim identical(
    result.development,
    development(remaining(finish.washed, water_seconds), remaining(finish.dried, air_seconds)),
  )
  claim every coating, unrinsed in result.unrinsed {
    identical(unrinsed, remaining(finish.washed, rinse_seconds(coating)))
  }

  var unrinsed = [0.0; 256]
  for coating in 0..256 {
    unrinsed[coating] = remaining(finish.washed, rinse_seconds(coating))
  }

  (water, air) = (remaining(finish.washed, water_seconds), remaining(finish.dried, air_seconds))
  Chemistry { development: development(water, air), unrinsed }
}

// From the fractions of the water's and the air's work that are still to be done.
fn development(water: F64, air: F64) -> F64 {
  1.0 - (deepened_by_water * water + deepened_by_air * air)
}

fn rinse_seconds(coating: Int) -> F64 {
  thin_rinse_seconds + (full_rinse_seconds - thin_rinse_seconds) * F64(coating) / 255.0
}

fn remaining(seconds: Int, time_constant: F64) -> F64 { (-F64(seconds) / time_constant).exp() }

// The prover can't follow `exp`, so the claims about washing and drying suppose that what remains
// falls with time. pigment.tests checks that at every second until nothing remains.
pub spec fn does_exp_fall(earlier: Finish, later: Finish) -> Bool {
  falls(earlier.washed, later.washed, water_seconds)
    and falls(earlier.dried, later.dried, air_seconds)
    and every coating in 0..256 { falls(earlier.washed, later.washed, rinse_seconds(coating)) }
}

spec fn falls(earlier: Seconds, later: Seconds, time_constant: F64) -> Bool {
  if earlier <= later {
    0.0 <= remaining(later, time_constant) <= remaining(earlier, time_constant) <= 1.0
  }
}

pub spec fn Pigment.is_no_worse_than(self, before: Pigment) -> Bool {
  @blue >= before.blue and @unfixed <= before.unfixed
}

// The pigment in a spot whose exposure would give a finished test strip `depth`.
pub fn Chemistry.pigment(self, coating: u8, depth: F64) -> Pigment {
  thickness = F64(coating) / 255.0
  Pigment {
    blue: thickness * depth * @development,
    unfixed: thickness * (1.0 - used_up * depth) * @unrinsed[coating],
  }
}

// Each pigment absorbs its own part of the red, the green and the blue, by the Beer-Lambert law.
// Tea turns the fixed blue toward sepia, and adds a stain of its own.
pub fn Pigment.on(self, white: Color, tea: Tea) -> Color {
  Color {
    red: absorbed(white.red, toned(3.0, 1.9, tea) * @blue + 0.14 * @unfixed + 0.05 * tea),
    green: absorbed(white.green, toned(1.7, 2.3, tea) * @blue + 0.1 * @unfixed + 0.12 * tea),
    blue: absorbed(white.blue, toned(0.87, 2.6, tea) * @blue + 0.8 * @unfixed + 0.28 * tea),
  }
}

// The color with no tea. This is only for claims.
pub spec fn Pigment.untoned_on(self, white: Color) -> Color {
  Color {
    red: absorbed(white.red, 3.0 * @blue + 0.14 * @unfixed),
    green: absorbed(white.green, 1.7 * @blue + 0.1 * @unfixed),
    blue: absorbed(white.blue, 0.87 * @blue + 0.8 * @unfixed),
  }
}

// What a unit of fixed blue absorbs, from what it does with no tea and at full strength.
fn toned(plain: F64, sepia: F64, tea: Tea) -> F64 { plain + (sepia - plain) * tea }

fn absorbed(level: u8, absorbance: F64) -> u8 {
  u8((F64(level) * (-absorbance).exp() + 0.5).to_int_clamped(0, 255))
}

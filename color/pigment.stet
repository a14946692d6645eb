// What's in the coating, and the color that it gives the paper.

// In sRGB. An array of these is three bytes for each pixel.
pub data Color { red: u8, green: u8, blue: u8 }

// The amounts in one spot, where 1 is all that a full coat can hold. `blue` is the Prussian blue
// that the light has fixed, and `unfixed` is the yellow-green coating that's still soluble.
pub data Pigment { blue: F64, unfixed: F64 }

// Straight from the sun, the blue has only this much of its final depth. The rest is still pale
// Prussian white.
const printed_out = 0.55

// The deepest exposure uses up this much of the coating.
const used_up = 0.5

// The pigment after an exposure that would give a test strip `depth`.
pub fn Pigment.exposed(coating: u8, depth: F64) -> Pigment {
  thickness = F64(coating) / 255.0
  Pigment { blue: thickness * depth * printed_out, unfixed: thickness * (1.0 - used_up * depth) }
}

// Each pigment absorbs its own part of the red, the green and the blue, by the Beer-Lambert law.
pub fn Pigment.on(self, white: Color) -> Color {
  Color {
    red: absorbed(white.red, 3.0 * @blue + 0.14 * @unfixed),
    green: absorbed(white.green, 1.7 * @blue + 0.1 * @unfixed),
    blue: absorbed(white.blue, 0.87 * @blue + 0.8 * @unfixed),
  }
}

fn absorbed(level: u8, absorbance: F64) -> u8 {
  u8((F64(level) * (-absorbance).exp() + 0.5).to_int_clamped(0, 255))
}

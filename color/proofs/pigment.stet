// Why washing and drying only go one way, and why no tea changes no color, in spite of rounding.

part of pigment

pub proof fn finishing_does_no_harm(earlier: Finish, later: Finish, coating: u8, depth: F64) {
  require earlier.washed <= later.washed and earlier.dried <= later.dried
  require does_exp_fall(earlier, later) and 0.0 <= depth <= 1.000001

  claim Chemistry.new(later)
    .pigment(coating, depth)
    .is_no_worse_than(Chemistry.new(earlier).pigment(coating, depth))

  spec before = Chemistry.new(earlier)
  spec after = Chemistry.new(later)
  spec thickness = F64(coating) / 255.0
  paleness_keeps_order(
    remaining(later.washed, water_seconds),
    remaining(earlier.washed, water_seconds),
    remaining(later.dried, air_seconds),
    remaining(earlier.dried, air_seconds),
  )
  scaling_keeps_order(thickness * depth, before.development, after.development)
  scaling_keeps_order(
    thickness * (1.0 - used_up * depth),
    after.unrinsed[coating],
    before.unrinsed[coating],
  )
}

proof fn paleness_keeps_order(water: F64, more_water: F64, air: F64, more_air: F64) {
  require 0.0 <= water <= more_water <= 1.0 and 0.0 <= air <= more_air <= 1.0

  claim 0.0 <= development(more_water, more_air) <= development(water, air) <= 1.0
}

proof fn scaling_keeps_order(factor: F64, low: F64, high: F64) {
  require 0.0 <= factor <= 2.0 and 0.0 <= low <= high <= 1.0

  claim factor * low <= factor * high
}

// Adding a zero can only turn -0 into 0, and those give the same level.
proof fn no_stain_changes_nothing(level: u8, absorbance: F64, stain: F64) {
  require stain == 0.0

  claim absorbed(level, absorbance + stain) == absorbed(level, absorbance)

  prove absorbed(level, -0.0) == absorbed(level, 0.0)
}

pub proof fn no_tea_changes_nothing(spot: Pigment, white: Color, tea: Tea) {
  require tea == 0.0

  claim spot.on(white, tea) == spot.untoned_on(white)

  prove identical(toned(3.0, 1.9, tea), 3.0)
  prove identical(toned(1.7, 2.3, tea), 1.7)
  prove identical(toned(0.87, 2.6, tea), 0.87)

  no_stain_changes_nothing(white.red, 3.0 * spot.blue + 0.14 * spot.unfixed, 0.05 * tea)
  no_stain_changes_nothing(white.green, 1.7 * spot.blue + 0.1 * spot.unfixed, 0.12 * tea)
  no_stain_changes_nothing(white.blue, 0.87 * spot.blue + 0.8 * spot.unfixed, 0.28 * tea)
}

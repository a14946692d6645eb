// Why washing and drying only go one way, in spite of rounding.

part of pigment

pub proof fn finishing_does_no_harm(earlier: Finish, later: Finish, coating: u8, depth: F64) {
  require earlier.washed <= later.washed and earlier.dried <= later.dried
  require does_exp_fall(earlier, later) and 0.0 <= depth <= 1.000001

  claim Chemistry.new(later)
    .pigment(coating, depth)
    .is_no_worse_than(Chemistry.new(earlier).pigment(coating, depth))

  spec before = Chemistry.new(earlier)
  spec after = Chemistry.new(later)
  spec thickness = F64(coating) / 255.0
  paleness_keeps_order(
    remaining(later.washed, water_seconds),
    remaining(earlier.washed, water_seconds),
    remaining(later.dried, air_seconds),
    remaining(earlier.dried, air_seconds),
  )
  scaling_keeps_order(thickness * depth, before.development, after.development)
  scaling_keeps_order(
    thickness * (1.0 - used_up * depth),
    after.unrinsed[coating],
    before.unrinsed[coating],
  )
}

proof fn paleness_keeps_order(water: F64, more_water: F64, air: F64, more_air: F64) {
  require 0.0 <= water <= more_water <= 1.0 and 0.0 <= air <= more_air <= 1.0

  claim 0.0 <= development(more_water, more_air) <= development(water, air) <= 1.0
}

proof fn scaling_keeps_order(factor: F64, low: F64, high: F64) {
  require 0.0 <= factor <= 2.0 and 0.0 <= low <= high <= 1.0

  claim factor * low <= factor * high
}

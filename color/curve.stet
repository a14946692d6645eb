// How deep a blue each dose gives.

import ../problem { Problem }

// One patch of a test strip that had a full coat, and has been washed and dried.
pub data Patch {
  // In the same units as a print's doses, so 5 minutes of full sun is 300 * sun_second.
  dose: Int,
  // From 0 for paper white to 1 for the deepest blue, in proportion to optical density.
  depth: F64,
}

pub type Curve { pub readonly patches: List<Patch> }
  where not patches.is_empty() and patches.all(patch => patch.dose >= 0)
  claim every patch in @patches { 0.0 <= patch.depth <= 1.0 }
  claim every i in 1..@patches.size { @patches[i - 1].dose < @patches[i].dose }

pub spec fn is_valid(patches: [Patch]) -> Bool {
  patches.size > 0
    and (every patch in patches { patch.dose >= 0 and 0.0 <= patch.depth <= 1.0 })
    and every i in 1..patches.size { patches[i - 1].dose < patches[i].dose }
}

// The depths needn't rise, since real strips are noisy, and can pale again when they're
// overexposed.
pub fn Curve.new(patches: [Patch]) -> Curve fails Problem {
  claim succeeds == is_valid(patches)

  if patches.is_empty() { fail :bad_curve }
  if not patches.all(patch => patch.dose >= 0 and 0.0 <= patch.depth <= 1.0) { fail :bad_curve }
  for i in 1..patches.size {
    if patches[i - 1].dose >= patches[i].dose { fail :bad_curve }
  }

  Curve { patches }
}

// Joins the patches with straight lines. The curve starts from white unless a patch has a dose of
// 0, and stays level after the last one.
pub fn Curve.depth(self, dose: Int) -> F64 {
  require dose >= 0

  claim 0.0 <= result <= 1.000001

  // **The curve goes through every patch of her strip, and stays level after the last.**
  claim every i, patch in @patches {
    if dose == patch.dose or (dose > patch.dose and i == @patches.size - 1) {
      result == patch.depth
    }
  }

  next = @patches.partition_point(patch => patch.dose <= dose)
  before = if next == 0 { Patch { dose: 0, depth: 0.0 } } else { @patches[next - 1] }
  after = @patches.get(next) else return before.depth
  fraction = F64(dose - before.dose) / F64(after.dose - before.dose)
  prove before.dose <= dose < after.dose
  prove 0.0 <= F64(dose - before.dose) <= F64(after.dose - before.dose)
  prove 0.0 <= fraction <= 1.0
  prove 0.0 <= before.depth <= 1.0 and 0.0 <= after.depth <= 1.0
  prove after.depth - before.depth >= -before.depth
  prove (after.depth - before.depth) * fraction >= -before.depth * fraction
  prove -before.depth * fraction >= -before.depth
  before.depth + (after.depth - before.depth) * fraction
}

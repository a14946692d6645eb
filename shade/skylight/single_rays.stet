// Traces the sky one ray at a time, which is the way when all the cutouts are level.

import ../cutout { Cutout }
import ../rays { Ray }
import ./directions { few_rays, more_rays, most_rays }
import ./lattice { Lattice, sights_of }

// Returns the fraction of the sky that's hidden from each sample. The rays start all over a
// sample's cell, so that a finer moire is averaged.
pub simd fn trace(lattice: Lattice, level: [read Cutout]) -> List<F32> {
  claim result.size == lattice.size()

  sights = sights_of(level, lattice)
  all_rays = rays_for(level, lattice.grid.pitch_mm)
  var lights = List.filled(lattice.size(), F32(1))
  var hidden = List.filled(lights.size, F32(0))
  for ray in all_rays {
    lattice.filter_ray(edit lights, ray, sights)
    for k in 0..lights.size {
      hidden[k] += 1.0 - lights[k]
      lights[k] = 1.0
    }
  }

  hidden.map(total => total / F32(all_rays.size))
}

// The more cells that a sample sees, the more rays it takes to average them. These kept the
// standard error under 1% on random, checkered and striped meshes of every fineness.
fn rays_for(cutouts: [read Cutout], sample_mm: F64) -> [Ray] {
  cells = cutouts.map(cutout => cutout.length_in_cells(3.0 * cutout.lift_mm() + sample_mm))
  if cells.all(across => across <= 4.0) { return few_rays }
  if cells.all(across => across <= 12.0) { more_rays } else { most_rays }
}

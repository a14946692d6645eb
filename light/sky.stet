// The light that falls in each second of the exposure.

import ../problem { Problem }
import ../units { Seconds, Strength, full_strength }
import ./sun { Site, Sun }

// The sun moves in steps of this many seconds, counted from the start of the exposure and not of a
// call. A step is a quarter of the sun's own width, so it's lost in the blur of a shadow's edge.
pub const step_seconds = 30

// One second's light, straight from the sun and from the whole sky.
pub data Light { direct: Strength, diffuse: Strength }

pub type Sky { site: Site }

pub fn Sky.new(site: Site) -> Sky fails Problem {
  site.validate()
  Sky { site }
}

// Some consecutive seconds within one of the sun's steps, and the light in each.
pub data Step { sun: Sun, lights: List<Light> } where 1 <= lights.size <= step_seconds

// Returns the seconds from `start` until the sun next moves, or until `end` if that's sooner.
pub fn Sky.step(self, start: Seconds, end: Seconds) -> Step {
  require start < end

  claim result.lights.size <= end - start

  step_start = start - start % step_seconds
  sun = @site.sun(F64(step_start + step_seconds / 2))
  clear = sun.clear_daylight()
  light = Light { direct: strength(clear.direct), diffuse: strength(clear.diffuse) }
  Step { sun, lights: List.filled(min(end, step_start + step_seconds) - start, light) }
}

fn strength(fraction: F64) -> Strength {
  (fraction * F64(full_strength)).round().to_int_clamped(0, full_strength)
}

// The light that falls in each second of the exposure.

import ../problem { Problem }
import ../units { Seconds, Strength, full_strength, max_seconds }
import ./sun { Daylight, Site, Sun }

// The sun moves in steps of this many seconds, counted from the start of the exposure and not of a
// call. A step is a quarter of the sun's own width, so it's lost in the blur of a shadow's edge.
pub const step_seconds = 30

// One second's light, straight from the sun and from the whole sky.
pub data Light { direct: Strength, diffuse: Strength }

// A cloud that passes over the sun from second `start` of the exposure until second `end`.
pub data Cloud {
  start: Int,
  end: Int,
  // How much of the direct sun it stops, from 0 to 1. Clouds that overlap stop it one after
  // another.
  cover: F64,
}

// This much of the light that a cloud stops still comes down, spread over the sky.
const scattered_share = 0.25

pub type Sky { pub readonly site: Site, pub readonly clouds: List<Cloud> = [] }

pub fn Sky.new(site: Site) -> Sky fails Problem {
  site.validate()
  Sky { site }
}

pub fn Sky.add_cloud(edit self, cloud: Cloud) fails Problem {
  if not (0 <= cloud.start <= cloud.end and 0.0 <= cloud.cover <= 1.0) { fail :bad_cloud }
  @clouds.push(cloud)
}

// Where the sun is during the one second that begins at `second`.
pub spec fn Sky.sun_at(self, second: Seconds) -> Sun {
  @site.sun(F64(second / step_seconds * step_seconds + step_seconds / 2))
}

// The light that falls on open paper in that second.
pub spec fn Sky.light_in(self, second: Seconds) -> Light {
  through_clouds(@sun_at(second).clear_daylight(), clearness_at(@clouds, second))
}

// Whether these are the lights of the seconds from `start` on, with the sun at `sun` for them all.
pub spec fn Sky.shines(self, start: Seconds, sun: Sun, lights: [Light]) -> Bool {
  start + lights.size <= max_seconds and every k, light in lights {
    light == @light_in(start + k) and identical(sun, @sun_at(start + k))
  }
}

spec fn clearness_at(clouds: [Cloud], second: Int) -> F64 {
  cloud = clouds.last() else return 1.0
  others = clearness_at(clouds[..clouds.size - 1], second)
  if cloud.start <= second < cloud.end { others * (1.0 - cloud.cover) } else { others }
}

// Some consecutive seconds within one of the sun's steps, and the light in each.
pub data Step { sun: Sun, lights: List<Light> } where 1 <= lights.size <= step_seconds

// The sun, unless none of these seconds has any of its direct light. Its shadows don't matter then.
pub fn Step.visible_sun(self) -> Sun? {
  if @lights.all(light => light.direct == 0) { none } else { @sun }
}

// Returns the seconds from `start` until the sun next moves, or until `end` if that's sooner.
pub fn Sky.step(self, start: Seconds, end: Seconds) -> Step {
  require start < end

  claim result.lights.size <= end - start
  claim @shines(start, result.sun, result.lights)

  step_start = start - start % step_seconds
  sun = @site.sun(F64(step_start + step_seconds / 2))
  clear = sun.clear_daylight()
  clearness = @clearness(start, min(end, step_start + step_seconds))
  Step { sun, lights: clearness.map(fraction => through_clouds(clear, fraction)) }
}

// For each second from `start` to `end`, the fraction of the light that no cloud stops.
fn Sky.clearness(self, start: Seconds, end: Seconds) -> List<F64> {
  require start <= end

  claim result.size == end - start
  claim every k, fraction in result { identical(fraction, clearness_at(@clouds, start + k)) }

  var fractions = List.filled(end - start, 1.0)
  for cloud in @clouds {
    for second in max(start, cloud.start)..min(end, cloud.end) {
      fractions[second - start] *= 1.0 - cloud.cover
    }
  }

  fractions
}

fn through_clouds(clear: Daylight, clearness: F64) -> Light {
  stopped = (clear.direct + clear.diffuse) * (1.0 - clearness)
  Light {
    direct: strength(clear.direct * clearness),
    diffuse: strength(clear.diffuse * clearness + stopped * scattered_share),
  }
}

fn strength(fraction: F64) -> Strength {
  (fraction * F64(full_strength)).round().to_int_clamped(0, full_strength)
}

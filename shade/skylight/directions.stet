// The rays that stand for an evenly bright sky, alone and in fans.

import ../rays { Bundle, Ray, bundle_size }

// No ray is more slanted than this. The 0.25% of the light from lower down is shared among them.
pub const max_slope = 20.0

// Rays that each bring the same light to level paper, from the steepest to the most slanted.
pub fn sky_rays(count: Size) -> List<Ray> { rays.spread(count).map(toward_sky) }

fn toward_sky(in_disc: Ray) -> Ray {
  max_sine = max_slope / (1.0 + max_slope * max_slope).sqrt()
  sideways = in_disc.slope.times(max_sine)
  Ray { ..in_disc, slope: sideways.times(1.0 / (1.0 - sideways.squared()).sqrt()) }
}

pub const few_rays = sky_rays(1024)
pub const more_rays = sky_rays(2048)
pub const most_rays = sky_rays(4096)

// Rays that lean the same way can share one walk along a curled cutout.
fn sky_fans(count: Size, jitter: F64) -> List<Bundle> {
  var fans = rays.spread_in_fans(count, jitter)
  for edit fan in fans {
    for k in 0..bundle_size { fan[k] = toward_sky(fan[k]) }
  }

  fans
}

// Each set is four times the last, which halves the error.
pub const fan_sets: [List<Bundle>; 3] = [
  sky_fans(128, jitter: 0.0),
  sky_fans(512, jitter: 0.04),
  sky_fans(2048, jitter: 0.04),
]

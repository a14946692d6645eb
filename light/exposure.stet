// The light that each pixel has received so far, and when to stop.

import ../units { Dose, Fraction, Seconds, Share, max_seconds, sun_second }
import ./mark { Mark, dose_after }
import ./sky { Light, step_seconds }

// How much of the sun's and of the sky's light gets through to one pixel.
pub data View { sun: Fraction, sky: Fraction }

pub fn View.sun_share(self) -> Share { units.nearest_share(@sun) }

pub fn View.sky_share(self) -> Share { units.nearest_share(@sky) }

pub spec fn View.is_dark(self) -> Bool { @sun == 0 and @sky == 0 }

pub type Exposure {
  pub readonly doses: List<Dose>,
  pub readonly elapsed: Seconds = 0,
  pub readonly mark: Mark? = none,
  // The second at which the mark reached its target.
  pub readonly stop: Seconds? = none,
}
  claim every dose in @doses { dose <= @elapsed * 2 * sun_second }
  claim if @mark is some(mark) { mark.fits(@doses.size) }
  // **Stop.** There's a suggestion exactly when the marked area has its dose.
  claim (@stop is not none) == (@mark is some(mark) and mark.is_reached(@doses))

pub fn Exposure.new(pixel_count: Size) -> Exposure {
  Exposure { doses: List.filled(pixel_count, 0) }
}

// Watches this mark from now on, in place of any other.
pub fn Exposure.watch(edit self, take mark: Mark) {
  proved require mark.fits(@doses.size)

  @stop = if mark.shortfall(@doses) <= 0 { @elapsed } else { none }
  @mark = mark
}

// Lets one second pass for each of the lights.
pub fn Exposure.add(edit self, views: [View], lights: [Light]) {
  require views.size == @doses.size
  require lights.size <= step_seconds, @elapsed + lights.size <= max_seconds

  claim @elapsed == old @elapsed + lights.size and @doses.size == old @doses.size
  claim every i, dose in old @doses { @doses[i] >= dose }
  claim every i, dose in old @doses {
    if views[i].is_dark() { @doses[i] == dose }
  }

  claim every i, dose in @doses { dose == dose_after(old @doses, views, lights, i) }

  // **Stop.** A new suggestion is the first of these seconds after which the area has its dose.
  claim identical(@mark, old @mark)
  claim if old @stop is not none { @stop == old @stop }
  claim if old @stop is none and @stop is some(stop) and @mark is some(mark) {
    old @elapsed < stop <= @elapsed
      and mark.is_reached_after(old @doses, views, lights[..stop - old @elapsed])
      and every sooner in 0..stop - old @elapsed {
        not mark.is_reached_after(old @doses, views, lights[..sooner])
      }
  }

  if @stop is none and @mark is some(mark) {
    if mark.seconds_to_reach(@doses, views, lights) is some(seconds) { @stop = @elapsed + seconds }
  }

  accumulate(edit @doses, views, lights, @elapsed)
  @elapsed += lights.size
}

fn accumulate(edit doses: [Dose], views: [View], lights: [Light], elapsed: Seconds) {
  proved require views.size == doses.size, lights.size <= step_seconds
  proved require elapsed + lights.size <= max_seconds
  proved require every dose in doses { dose <= elapsed * 2 * sun_second }

  claim every i, dose in doses { dose == dose_after(old doses, views, lights, i) }
  claim every i, dose in doses {
    (old doses)[i] <= dose <= (elapsed + lights.size) * 2 * sun_second
  }

  direct = lights.sum(light => light.direct)
  diffuse = lights.sum(light => light.diffuse)
  doses.parallel_each((i, edit dose) => {
    dose += views[i].sun_share() * direct + views[i].sky_share() * diffuse
  })
}

// The light that each pixel has received so far, and when to stop.

import ../units { Dose, Seconds, Share, max_seconds, sun_second }
import ./mark { Mark }
import ./sky { Light, step_seconds }

// How much of the sun's and of the sky's light gets through to one pixel.
pub data View { sun: Share, sky: Share }

pub spec fn View.is_dark(self) -> Bool { @sun == 0 and @sky == 0 }

pub type Exposure {
  pub readonly doses: List<Dose>,
  pub readonly elapsed: Seconds = 0,
  pub readonly mark: Mark? = none,
  // The second at which the mark reached its target.
  pub readonly stop: Seconds? = none,
}
  claim every dose in @doses { dose <= @elapsed * 2 * sun_second }
  claim if @mark is some(mark) { mark.fits(@doses.size) }

pub fn Exposure.new(pixel_count: Size) -> Exposure {
  Exposure { doses: List.filled(pixel_count, 0) }
}

// Watches this mark from now on, in place of any other.
pub fn Exposure.watch(edit self, take mark: Mark) {
  proved require mark.fits(@doses.size)

  @stop = if mark.shortfall(@doses) <= 0 { @elapsed } else { none }
  @mark = mark
}

// Lets one second pass for each of the lights.
pub fn Exposure.add(edit self, views: [View], lights: [Light]) {
  require views.size == @doses.size
  require lights.size <= step_seconds, @elapsed + lights.size <= max_seconds

  claim @elapsed == old @elapsed + lights.size and @doses.size == old @doses.size
  claim every i, dose in old @doses { @doses[i] >= dose }
  claim every i, dose in old @doses {
    if views[i].is_dark() { @doses[i] == dose }
  }

  if @stop is none and @mark is some(mark) {
    needed = mark.opening(views, 0).seconds_to_gain(mark.shortfall(@doses), lights)
    if needed is some(seconds) { @stop = @elapsed + seconds }
  }

  direct = lights.sum(light => light.direct)
  diffuse = lights.sum(light => light.diffuse)
  @doses.parallel_each((i, edit dose) => {
    dose += Int(views[i].sun) * direct + Int(views[i].sky) * diffuse
  })

  @elapsed += lights.size
}

// The light that each pixel has received so far.

import ../units { Dose, Seconds, Share, max_seconds, sun_second }
import ./sky { Light, step_seconds }

// How much of the sun's and of the sky's light gets through to one pixel.
pub data View { sun: Share, sky: Share }

pub type Exposure { pub readonly doses: List<Dose>, pub readonly elapsed: Seconds = 0 }
  claim every dose in @doses { dose <= @elapsed * 2 * sun_second }

pub fn Exposure.new(pixel_count: Size) -> Exposure {
  Exposure { doses: List.filled(pixel_count, 0) }
}

// Lets one second pass for each of the lights.
pub fn Exposure.add(edit self, views: [View], lights: [Light]) {
  require views.size == @doses.size
  require lights.size <= step_seconds, @elapsed + lights.size <= max_seconds

  direct = lights.sum(light => light.direct)
  diffuse = lights.sum(light => light.diffuse)
  @doses.parallel_each((i, edit dose) => {
    dose += Int(views[i].sun) * direct + Int(views[i].sky) * diffuse
  })

  @elapsed += lights.size
}

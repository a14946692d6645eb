// The area that the artist is watching, and the second at which it has had enough light.

import ../problem { Problem }
import ../units { Dose }
import ./exposure { View }
import ./sky { Light }

// `spots` are the indexes of the marked pixels, and `target` is the mean dose that they should get.
pub type Mark { pub readonly spots: List<Size>, pub readonly target: Dose }
  where not spots.is_empty()

pub fn Mark.new(area: [u8], target: Int) -> Mark fails Problem {
  claim if succeeds {
    result.target == target and result.spots == range_list(0, area.size).filter(i => area[i] != 0)
  }

  dose = Dose.of(target) else fail :bad_target
  var spots = List<Size>()
  for i, flag in area {
    if flag != 0 { spots.push(i) }
  }

  if spots.is_empty() { fail :empty_mark }
  Mark { spots, target: dose }
}

pub spec fn Mark.fits(self, pixel_count: Int) -> Bool {
  every spot in @spots { spot < pixel_count }
}

// How much light the area still lacks, summed over its pixels. It's 0 or less once it has enough.
pub fn Mark.shortfall(self, doses: [Dose]) -> i128 {
  proved require @fits(doses.size)

  i128(@target) * @spots.size - @spots.sum(spot => i128(doses[spot]))
}

// The shares of the sun and of the sky that reach the area, summed over its pixels.
pub data Opening { sun: Int, sky: Int }

// `views` begins at the pixel whose index is `start`.
pub fn Mark.opening(self, views: [View], start: Size) -> Opening {
  Opening {
    sun: @spots.sum(spot => Int(views[spot - start].sun)),
    sky: @spots.sum(spot => Int(views[spot - start].sky)),
  }
}

// The light that the area gets in these seconds, summed over its pixels.
pub fn Opening.gain(self, lights: [Light]) -> i128 {
  i128(@sun) * lights.sum(light => light.direct) + i128(@sky) * lights.sum(light => light.diffuse)
}

// The fewest of these seconds that make up the shortfall, or none if all of them aren't enough.
pub fn Opening.seconds_to_gain(self, shortfall: i128, lights: [Light]) -> Size? {
  for seconds in 0..=lights.size {
    if @gain(lights[..seconds]) >= shortfall { return seconds }
  }

  none
}

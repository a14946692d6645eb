// The area that the artist is watching, and the second at which it has had enough light.

import ../problem { Problem }
import ../units { Dose }
import ./exposure { View }
import ./sky { Light, step_seconds }

// `spots` are the indexes of the marked pixels, and `target` is the mean dose that they should get.
pub type Mark { pub readonly spots: List<Size>, pub readonly target: Dose }
  where not spots.is_empty()
  claim @spots.is_sorted()

pub fn Mark.new(area: [u8], target: Int) -> Mark fails Problem {
  claim if succeeds {
    result.target == target and result.spots == range_list(0, area.size).filter(i => area[i] != 0)
  }

  dose = Dose.of(target) else fail :bad_target
  var spots = List<Size>()
  for i, flag in area {
    if flag != 0 { spots.push(i) }
  }

  if spots.is_empty() { fail :empty_mark }
  Mark { spots, target: dose }
}

pub spec fn Mark.fits(self, pixel_count: Int) -> Bool {
  every spot in @spots { spot < pixel_count }
}

// Whether the mean dose of the marked pixels is at least the target.
pub spec fn Mark.is_reached(self, doses: [Dose]) -> Bool {
  @spots.sum(spot => doses.get(spot) else 0) >= @target * @spots.size
}

// Whether it would be after these seconds of light.
pub spec fn Mark.is_reached_after(self, doses: [Dose], views: [View], lights: [Light]) -> Bool {
  @spots.sum(spot => dose_after(doses, views, lights, spot)) >= @target * @spots.size
}

pub spec fn dose_after(doses: [Dose], views: [View], lights: [Light], pixel: Int) -> Int {
  dose = doses.get(pixel) else return 0
  view = views.get(pixel) else return 0
  dose
    + view.sun_share() * lights.sum(light => light.direct)
    + view.sky_share() * lights.sum(light => light.diffuse)
}

// The fewest of these seconds after which the area has its target, or none if all aren't enough.
pub fn Mark.seconds_to_reach(self, doses: [Dose], views: [View], lights: [Light]) -> Size? {
  proved require @fits(doses.size) and views.size == doses.size
  require lights.size <= step_seconds

  claim if result is some(seconds) {
    seconds <= lights.size and @is_reached_after(doses, views, lights[..seconds])
  }

  claim (result is not none) == @is_reached_after(doses, views, lights)
  claim if not @is_reached(doses) { result != 0 }
  claim every sooner in 0..(result else lights.size + 1) {
    not @is_reached_after(doses, views, lights[..sooner])
  }

  opening = Opening.of(@spots, spot => views[spot])
  shortfall = @shortfall(doses)
  prove every seconds in 0..=lights.size {
    @is_reached_after(doses, views, lights[..seconds])
      == opening.makes_up(shortfall, lights[..seconds])
  } by {
    total_is_linear(@spots, doses, views, lights[..seconds])
  }

  opening.seconds_to_gain(shortfall, lights)
}

// Summing the views first gives the same total as working out each pixel's dose.
proof fn total_is_linear(spots: [Size], doses: [Dose], views: [View], lights: [Light]) {
  require views.size == doses.size, every spot in spots { spot < doses.size }

  claim spots.sum(spot => dose_after(doses, views, lights, spot))
    == spots.sum(spot => doses[spot])
      + spots.sum(spot => views[spot].sun_share()) * lights.sum(light => light.direct)
      + spots.sum(spot => views[spot].sky_share()) * lights.sum(light => light.diffuse)

  if spots.size > 0 {
    total_is_linear(spots[..spots.size - 1], doses, views, lights)
  }
}

// How much light the area still lacks, summed over its pixels. It's 0 or less once it has enough.
pub fn Mark.shortfall(self, doses: [Dose]) -> i128 {
  proved require @fits(doses.size)

  i128(@target) * @spots.size - @spots.sum(spot => i128(doses[spot]))
}

// The shares of the sun and of the sky that reach the area, summed over its pixels.
pub data Opening { sun: Int, sky: Int } where sun >= 0 and sky >= 0

// `area` has an item for each of its pixels, and `view_from` finds that pixel's view.
pub inline fn Opening.of<T>(area: [T], view_from: pure fn(T) -> View) -> Opening {
  claim result.sun == area.sum(pixel => view_from(pixel).sun_share())
  claim result.sky == area.sum(pixel => view_from(pixel).sky_share())

  var sun = 0, sky = 0
  for pixel in area {
    view = view_from(pixel)
    (sun, sky) = (sun + view.sun_share(), sky + view.sky_share())
  }

  Opening { sun, sky }
}

// The light that the area gets in these seconds, summed over its pixels.
pub fn Opening.gain(self, lights: [Light]) -> i128 {
  require lights.size <= step_seconds

  claim result >= 0

  i128(@sun) * lights.sum(light => light.direct) + i128(@sky) * lights.sum(light => light.diffuse)
}

spec fn Opening.makes_up(self, shortfall: Int, lights: [Light]) -> Bool {
  @sun * lights.sum(light => light.direct) + @sky * lights.sum(light => light.diffuse) >= shortfall
}

// The fewest of these seconds that make up the shortfall, or none if all of them aren't enough.
pub fn Opening.seconds_to_gain(self, shortfall: i128, lights: [Light]) -> Size? {
  require lights.size <= step_seconds

  claim if result is some(seconds) {
    seconds <= lights.size and @makes_up(shortfall, lights[..seconds])
  }

  claim (result is not none) == @makes_up(shortfall, lights)
  claim every sooner in 0..(result else lights.size + 1) {
    not @makes_up(shortfall, lights[..sooner])
  }

  for seconds in 0..lights.size + 1 {
    if @gain(lights[..seconds]) >= shortfall { return seconds }
  }

  none
}

// Exposes, washes, dries and tones a virtual cyanotype. This file is what a C program calls.

// A panic would end the artist's whole program, so bad input has to come back as a Problem.
must not panic

part laws

import ./color/curve { Curve, Patch }
import ./color/finish { Finish, Stage }
import ./color/pigment { Chemistry, Color, Pigment, Tea }
import ./light/exposure { Exposure }
import ./light/mark { Mark, Opening }
import ./light/sky { Cloud, Sky }
import ./light/sun { Site }
import ./problem { Problem }
import ./scene { Scene, Wait }
import ./shade/cutout { Pose, Shape }
import ./shade/grid { Grid }
import ./shade/layout { Layout }
import ./shade/pixels { Pixels }
import ./units { Dose, Seconds, max_seconds }

// A dose counts billionths of a second of full sun. A constant of this type is an int64_t in C. A
// small Int would be an int there, and `300 * sun_second` would overflow.
pub type SunSeconds = Decimal(9)

// The dose from one second of clear sky with the sun overhead.
export const sun_second: SunSeconds = SunSeconds.units(units.sun_second)

// A sheet of paper. Every array of its pixels goes row by row from the top left.
pub data Paper {
  width: Int,
  height: Int,
  // The width of one square pixel.
  pixel_mm: F64,
  // The coating's thickness at each pixel, from 0 for bare paper to 255 for a full coat.
  coating: List<u8>,
  // The color of the bare paper.
  white: Color,
}

// One sheet, from the moment that it's put out in the sun.
pub type Print {
  paper: Paper,
  curve: Curve,
  sky: Sky,
  layout: Layout,
  exposure: Exposure,
  finish: Finish,
  tea: Tea,
}
  claim @exposure.doses.size == @paper.coating.size
  claim @exposure.doses.size == @layout.paper.width * @layout.paper.height
  claim @layout.paper.width == @paper.width and @layout.paper.height == @paper.height
  claim identical(@layout.paper.pitch_mm, @paper.pixel_mm) and 0.001 <= @paper.pixel_mm <= 1e6
  // **Light is never taken back.**
  claim every method {
    every i, dose in old @exposure.doses { @exposure.doses[i] >= dose }
  }
  claim every method { identical(@paper, old @paper) }
  claim every method {
    identical(@curve, old @curve) and identical(@sky.site, old @sky.site)
  }
  claim every method except [add_cloud] { identical(@sky, old @sky) }
  claim every method except [add_cutout, move_cutout, curl_cutout, remove_cutout] {
    identical(@layout.cutouts, old @layout.cutouts)
  }
  claim every method except [wash, dry] { identical(@finish, old @finish) }
  claim every method except [tone] { identical(@tea, old @tea) }
  claim every method except [expose] { @exposure.elapsed == old @exposure.elapsed }
  claim every method except [expose] { @exposure.doses == old @exposure.doses }
  claim every method except [mark] { identical(@exposure.mark, old @exposure.mark) }
  claim every method except [mark, expose] { @exposure.stop == old @exposure.stop }
  claim every method {
    if fails { identical(self, old self) }
  }

pub spec fn Print.scene(self) -> Scene {
  Scene { sky: @sky, cutouts: @layout.cutouts, paper: @layout.paper }
}

pub spec fn Print.wait_for(self, mark: Mark) -> Wait {
  Wait { scene: @scene(), mark, doses: @exposure.doses, start: @exposure.elapsed }
}

// Puts a coated sheet out in the sun. `strip` is its response curve, in order of dose. The print
// keeps its own copy of all that it's given, here and in every other call.
export fn Print.new(paper: Paper, strip: [Patch], site: Site) -> Print fails Problem {
  claim succeeds
    == (grid.is_valid(paper.width, paper.height, paper.pixel_mm, paper.coating.size)
      and curve.is_valid(strip)
      and site.is_valid())
  claim if succeeds {
    identical(result.paper, paper)
      and identical(result.curve.patches, strip)
      and identical(result.sky.site, site)
  }

  claim if succeeds {
    result.sky.clouds.is_empty()
      and result.layout.cutouts.is_empty()
      and result.exposure.mark is none
      and result.exposure.elapsed == 0
      and result.finish.washed == 0
      and result.tea == 0.0
      and every dose in result.exposure.doses { dose == 0 }
  }

  pixels = Grid.new(paper.width, paper.height, paper.pixel_mm, paper.coating.size)
  Print {
    paper,
    curve: Curve.new(strip),
    sky: Sky.new(site),
    layout: Layout.new(pixels),
    exposure: Exposure.new(paper.coating.size),
    finish: Finish.new(),
    tea: 0.0,
  }
}

// Adds a cloud to the weather. Any part of it that's already in the past has no effect.
export fn Print.add_cloud(edit self, cloud: Cloud) fails Problem {
  claim succeeds == (0 <= cloud.start <= cloud.end and 0.0 <= cloud.cover <= 1.0)
  claim if succeeds { identical(@sky.clouds, old @sky.clouds + [cloud]) }

  @sky.add_cloud(cloud)
}

// Puts a cutout out, and returns its id.
export fn Print.add_cutout(edit self, shape: Shape, pose: Pose) -> Size fails Problem {
  claim succeeds == (shape.is_valid() and pose.is_valid())
  claim if succeeds {
    result == old @layout.cutouts.size
      and @layout.cutouts.size == result + 1
      and identical(@layout.cutouts[..result], old @layout.cutouts)
      and @layout.cutouts[result] is some(cutout)
      and cutout.is_given(shape, pose)
      and cutout.curl is none
  }

  @layout.add(shape, pose)
}

// Shifts, turns, lifts or lowers a cutout, which keeps its curl. That takes no time.
export fn Print.move_cutout(edit self, id: Int, pose: Pose) fails Problem {
  claim succeeds == (old @layout.has(id) and pose.is_valid())
  claim if succeeds {
    (old @layout.cutouts)[id] is some(before)
      and @layout.cutouts.get(id) is some(some(cutout))
      and cutout.is_given(before.shape(), pose)
      and identical(cutout.curl, before.curl)
      and identical(@layout.cutouts, (old @layout.cutouts).with_item_at(id, cutout))
  }

  @layout.move(id, pose)
}

// Bends a cutout, in place of any earlier curl. That takes no time. `heights` has the millimeters
// above the pose's lift for each corner of the shape's cells, row by row from its top left, so 3 by
// 2 cells take 4 by 3 heights. Within a cell, the height is blended linearly across and then down.
export fn Print.curl_cutout(edit self, id: Int, heights: [F64]) fails Problem {
  claim succeeds
    == (old @layout.cutouts.get(id) is some(some(before)) and before.shape().takes_curl(heights))
  claim if succeeds {
    (old @layout.cutouts)[id] is some(before)
      and @layout.cutouts.get(id) is some(some(cutout))
      and cutout.is_given(before.shape(), before.pose())
      and cutout.has_curl(heights)
      and identical(@layout.cutouts, (old @layout.cutouts).with_item_at(id, cutout))
  }

  @layout.curl(id, heights)
}

// Takes a cutout away for good.
export fn Print.remove_cutout(edit self, id: Int) fails Problem {
  claim succeeds == old @layout.has(id)
  claim if succeeds {
    identical(@layout.cutouts, (old @layout.cutouts).with_item_at(id, none))
  }

  @layout.remove(id)
}

// Marks the pixels where `area` isn't 0, and sets the mean dose that they should get. This replaces
// any earlier mark, and its suggestion. Light that they've already had counts.
export fn Print.mark(edit self, area: [u8], target: Int) fails Problem {
  claim succeeds
    == (area.size == @paper.coating.size
      and area.any(flag => flag != 0)
      and 0 <= target <= max_seconds * 2 * units.sun_second)
  claim if succeeds {
    @exposure.mark is some(mark)
      and mark.target == target
      and mark.spots == range_list(0, area.size).filter(i => area[i] != 0)
  }

  claim if succeeds and @exposure.stop is some(stop) { stop == @exposure.elapsed }

  if area.size != @paper.coating.size { fail :bad_size }
  @exposure.watch(Mark.new(area, target))
}

// The second at which the marked area first had its target dose, or none if it hasn't yet. If it
// already had that when it was marked, this is the second at which it was marked.
export fn Print.suggested_stop(self) -> Seconds? {
  claim (result is not none) == (@exposure.mark is some(mark) and mark.is_reached(@doses()))

  @exposure.stop
}

// Looks up to `within` seconds ahead, and says what `suggested_stop` would be then, if the cutouts
// stay where they are and no clouds are added.
export fn Print.forecast_stop(self, within: Int) -> Seconds? fails Problem {
  claim succeeds
    == (@finish.washed == 0
      and @exposure.mark is not none
      and 0 <= within <= max_seconds - @exposure.elapsed)
  claim if succeeds and @exposure.stop is not none { result == @exposure.stop }
  claim if succeeds and @exposure.stop is none and @exposure.mark is some(mark) {
    @wait_for(mark).stops_at(result, @exposure.elapsed + within)
  }

  if @stage() is not :exposing { fail :already_washed }
  mark = @exposure.mark else fail :no_mark
  end = units.later(@exposure.elapsed, within)
  if @exposure.stop is not none { return @exposure.stop }

  // Only the marked pixels need any shadows.
  pixels = Pixels.only(@layout.paper, mark.spots)
  still = @layout.still_views(pixels)

  // If no light can get to the mark, there's no need to look through years of weather.
  most = Opening.of(still, view => view)
  spec wait = @wait_for(mark)
  if most.sun == 0 and most.sky == 0 {
    proof scene.darkness_lasts(wait, still, end)
    return none
  }

  var now = @exposure.elapsed, shortfall = mark.shortfall(@exposure.doses)
  while now < end {
    invariant wait.start <= now <= end and wait.stops_at(none, now)
    invariant shortfall == mark.target * mark.spots.size - wait.total(mark.spots, now)

    step = @sky.step(now, end)
    views = @layout.add_sun_shadows(still, pixels, step.visible_sun())
    opening = Opening.of(views, view => view)
    proof scene.opening_adds_up(wait, now, views, opening, step)
    if opening.seconds_to_gain(shortfall, step.lights) is some(seconds) { return now + seconds }
    shortfall -= opening.gain(step.lights)
    now += step.lights.size
  }

  none
}

// Leaves the print in the light for some more seconds, even past the suggested stop.
export fn Print.expose(edit self, seconds: Int) fails Problem {
  claim fails == old (@finish.washed > 0 or not 0 <= seconds <= max_seconds - @exposure.elapsed)
  claim if succeeds { @exposure.elapsed == old @exposure.elapsed + seconds }

  // **Each pixel gets the light of each second, no more and no less.**
  claim every i, dose in @exposure.doses {
    dose
      == (old @exposure.doses)[i] + @scene().received(i, old @exposure.elapsed, @exposure.elapsed)
  }

  // **No light under a flat, opaque cutout.**
  claim every i, dose in old @exposure.doses {
    if (old @layout).covers(i) { @exposure.doses[i] == dose }
  }

  // **Stop.** A suggestion that's new is for one of these seconds, and an old one stays.
  claim if old @exposure.stop is not none { @exposure.stop == old @exposure.stop }
  claim if old @exposure.stop is none and @exposure.stop is some(stop) {
    old @exposure.elapsed < stop <= @exposure.elapsed
  }

  // **Stop.** It's the first second of the whole call at which the area has its dose.
  claim if old @exposure.stop is none and @exposure.mark is some(mark) {
    (old self).wait_for(mark).stops_at(@exposure.stop, @exposure.elapsed)
  }

  if @stage() is not :exposing { fail :already_washed }
  end = units.later(@exposure.elapsed, seconds)
  spec start = @exposure.elapsed
  spec setting = @scene()
  while @exposure.elapsed < end {
    // Nothing is moved or clouded over during a call.
    invariant identical(@scene(), setting) and start <= @exposure.elapsed <= end

    // After each step, the doses and the stop are those of a call that ended there.
    invariant every i, dose in @exposure.doses {
      dose == (old @exposure.doses)[i] + setting.received(i, start, @exposure.elapsed)
    }

    invariant if old @exposure.stop is none and @exposure.mark is some(mark) {
      (old self).wait_for(mark).stops_at(@exposure.stop, @exposure.elapsed)
    }

    spec now = @exposure.elapsed
    step = @sky.step(@exposure.elapsed, end)
    views = @layout.views(step.visible_sun())
    proof if @exposure.mark is some(mark) {
      scene.step_judges_rightly((old self).wait_for(mark), now, @exposure.doses, views, step)
    }

    @exposure.add(views, step.lights)
    prove every i, dose in @exposure.doses {
      dose == (old @exposure.doses)[i] + setting.received(i, start, @exposure.elapsed)
    } by {
      scene.step_adds_up(setting, i, views[i], start, now, step.sun, step.lights)
    }
  }
}

// How long the print has been exposed. This is the clock that all other times refer to.
export fn Print.exposed_seconds(self) -> Seconds { @exposure.elapsed }

// The light that each pixel has received, coated or not. Divide by sun_second for seconds of full
// sun. The array belongs to the print, and lasts until the print is next changed.
export fn Print.doses(self) -> [Dose] { @exposure.doses }

// Rinses the print for some more seconds. The first second ends the exposure for good.
export fn Print.wash(edit self, seconds: Int) fails Problem {
  claim fails == old (@finish.dried > 0 or not 0 <= seconds <= max_seconds - @finish.washed)
  claim if succeeds {
    @finish.washed == old @finish.washed + seconds and @finish.dried == 0
  }

  @finish.wash(seconds)
}

// Dries a washed print for some more seconds. The first second ends the wash for good.
export fn Print.dry(edit self, seconds: Int) fails Problem {
  claim fails == old (@finish.washed == 0 or not 0 <= seconds <= max_seconds - @finish.dried)
  claim if succeeds { @finish.dried == old @finish.dried + seconds }
  claim @finish.washed == old @finish.washed

  @finish.dry(seconds)
}

// Sets the strength of the tea, from 0 for none to 1 for full sepia, in place of any earlier one.
// That can be done at any stage, and shows in every image that has a wash. Bare paper stays white.
export fn Print.tone(edit self, strength: F64) fails Problem {
  claim succeeds == (0.0 <= strength <= 1.0)
  claim if succeeds { identical(self, Print { ..old self, tea: strength }) }

  @tea = Tea.of(strength) else fail :bad_strength
}

export fn Print.stage(self) -> Stage { @finish.stage() }

// Draws the print as it looks now, without the cutouts. `image` has an item for each pixel.
export fn Print.draw(self, edit image: [Color]) fails Problem {
  claim fails == (image.size != @paper.coating.size)
  claim if succeeds { @is_white_where_bare(image) and @is_drawn(@finish, image) }
  claim if fails { image == old image }

  @draw_finished(@finish, edit image)
}

// Draws the exposure so far as it would look after these total times of washing and drying,
// whatever stage the print is really at. If there's any washing, the print's tea shows.
export fn Print.preview(self, wash_seconds: Int, dry_seconds: Int, edit image: [Color])
    fails Problem {
  claim succeeds
    == (image.size == @paper.coating.size
      and 0 <= wash_seconds <= max_seconds
      and 0 <= dry_seconds <= max_seconds
      and (wash_seconds > 0 or dry_seconds == 0))
  claim if succeeds { @is_white_where_bare(image) }
  claim if succeeds {
    any finish: Finish {
      finish.washed == wash_seconds and finish.dried == dry_seconds and @is_drawn(finish, image)
    }
  }

  claim if fails { image == old image }

  var finish = Finish.new()
  finish.wash(wash_seconds)
  if dry_seconds != 0 { finish.dry(dry_seconds) }
  @draw_finished(finish, edit image)
}

// **Paper white.**
spec fn Print.is_white_where_bare(self, image: [Color]) -> Bool {
  image.size == @paper.coating.size and every i in 0..image.size {
    if @paper.coating[i] == 0 { image[i] == @paper.white }
  }
}

// What's in the coating at the pixel whose index is `i`, after this much washing and drying.
spec fn Print.pigment(self, i: Int, finish: Finish) -> Pigment {
  require 0 <= i < @paper.coating.size

  Chemistry.new(finish).pigment(@paper.coating[i], @curve.depth(@exposure.doses[i]))
}

spec fn Print.is_drawn(self, finish: Finish, image: [Color]) -> Bool {
  tea = if finish.washed > 0 { @tea } else { 0.0 }
  image.size == @paper.coating.size and every i in 0..image.size {
    if @paper.coating[i] != 0 { image[i] == @pigment(i, finish).on(@paper.white, tea) }
  }
}

fn Print.draw_finished(self, finish: Finish, edit image: [Color]) fails Problem {
  if image.size != @paper.coating.size { fail :bad_size }

  chemistry = Chemistry.new(finish)
  tea = if finish.stage() is :exposing { 0.0 } else { @tea }
  image.parallel_each((i, edit color) => {
    coating = @paper.coating[i]
    color = if coating == 0 {
      @paper.white
    } else {
      chemistry.pigment(coating, @curve.depth(@exposure.doses[i])).on(@paper.white, tea)
    }
  })
}

// Says what a Problem means, in English. The text is never freed, and has no zero byte after it.
// This takes any byte, since C can pass one that isn't a Problem.
export fn describe(code: u8) -> Str {
  problem = Problem.all.get(code) else return "that isn't the code of a problem"
  problem.message
}

// The light that a pixel should get, worked out one second at a time. This is only for claims. It
// knows nothing of calls, of the pixels that a forecast looks at, or of shadows that were saved.

part proofs/scene

import ./light/exposure { View }
import ./light/mark { Mark }
import ./light/sky { Sky }
import ./light/sun { Sun }
import ./shade/cutout { Cutout }
import ./shade/geometry { Turns }
import ./shade/grid { Grid, Point }
import ./shade/layout { are_clear_of, is_alone, share_through, view_from }
import ./shade/seams
import ./units { Dose, Seconds, whole_share }

// All that decides how much light arrives.
pub data Scene { sky: Sky, cutouts: List<Cutout?>, paper: Grid }

pub spec fn Scene.view(self, pixel: Size, sun: Sun) -> View {
  view_from(@cutouts, sun, @paper, pixel % @paper.width, pixel / @paper.width)
}

// Whether a pixel's center is under an opaque cell that lies flat, going by the shape, the curl and
// the pose.
pub spec fn Scene.is_covered(self, pixel: Size) -> Bool {
  any slot in @cutouts {
    slot is some(cutout)
      and cutout.pose().lift_mm == 0.0
      and cutout.is_in_scope(@paper)
      and geometry.is_under(cutout.shape(), cutout.heights(), cutout.pose(), @spot(pixel))
  }
}

// Whether the only cutout that's out is this stencil, which is turned by so many right angles.
pub spec fn Scene.has_only(self, stencil: Cutout, id: Int, turns: Turns) -> Bool {
  is_alone(stencil, id, @cutouts)
    and stencil.curl is none
    and geometry.is_stencil(stencil.shape(), stencil.pose(), @paper, turns)
}

// The thousandths of the light that the stencil's cell for a pixel lets through.
pub spec fn Scene.stencil_share(self, stencil: Cutout, turns: Turns, pixel: Size) -> Int {
  share_through(stencil.stencil_opacity(@paper, turns, pixel % @paper.width, pixel / @paper.width))
}

// Whether there are several cutouts on the paper, whose flat, opaque cells leave no gap around a
// pixel's center.
pub spec fn Scene.is_sealed(self, pixel: Size) -> Bool {
  @cutouts.count(slot => slot is some(cutout) and cutout.pose().lift_mm == 0.0) >= 2
    and seams.is_sealed(@cutouts, @paper, @spot(pixel))
}

// Whether all the cutouts are flat, and a pixel's center is clear of them.
pub spec fn Scene.is_open(self, pixel: Size) -> Bool {
  are_clear_of(@cutouts, @paper, pixel % @paper.width, pixel / @paper.width)
}

// All the light of the sun and of the sky from the time `start` until the time `end`.
pub spec fn Scene.daylight(self, start: Seconds, end: Seconds) -> Int {
  if end <= start { return 0 }

  light = @sky.light_in(end - 1)
  @daylight(start, end - 1) + whole_share * (light.direct + light.diffuse)
}

pub spec fn Scene.spot(self, pixel: Size) -> Point {
  geometry.spot(@paper, pixel % @paper.width, pixel / @paper.width)
}

// The light that a pixel gets in the one second that begins at `second`.
pub spec fn Scene.light_in(self, pixel: Size, second: Seconds) -> Int {
  opaque

  claim result >= 0

  view = @view(pixel, @sky.sun_at(second))
  light = @sky.light_in(second)
  view.sun_share() * light.direct + view.sky_share() * light.diffuse
}

// The light that a pixel gets from the time `start` until the time `end`.
pub spec fn Scene.received(self, pixel: Size, start: Seconds, end: Seconds) -> Int {
  claim result >= 0

  if end <= start { 0 } else { @received(pixel, start, end - 1) + @light_in(pixel, end - 1) }
}

// A marked area whose pixels had `doses` at the time `start`, and are then left in a scene.
pub data Wait { scene: Scene, mark: Mark, doses: List<Dose>, start: Seconds }

// The sum of these pixels' doses at the time `end`.
pub spec fn Wait.total(self, spots: [Size], end: Seconds) -> Int {
  spots.sum(spot => (@doses.get(spot) else 0) + @scene.received(spot, @start, end))
}

// Whether the mean dose of the area is at least its target at the time `end`.
pub spec fn Wait.is_over(self, end: Seconds) -> Bool {
  @total(@mark.spots, end) >= @mark.target * @mark.spots.size
}

// **Stop.** Whether `stop` is the first second up to `end` at which the area has its dose, or is
// none because there's no such second.
pub spec fn Wait.stops_at(self, stop: Seconds?, end: Seconds) -> Bool {
  second = stop else return every time in @start..end + 1 { not @is_over(time) }
  @start <= second <= end
    and @is_over(second)
    and every time in @start..second { not @is_over(time) }
}

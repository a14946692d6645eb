// The light that a pixel should get, worked out one second at a time. This is only for claims. It
// knows nothing of calls, of the rows that a forecast looks at, or of shadows that were saved.

import ./light/exposure { View }
import ./light/sky { Light, Sky }
import ./light/sun { Sun }
import ./shade/cutout { Cutout }
import ./shade/grid { Grid }
import ./shade/layout { view_from }
import ./units { Seconds, max_seconds }

// All that decides how much light arrives.
pub data Scene { sky: Sky, cutouts: List<Cutout?>, paper: Grid }

pub spec fn Scene.view(self, pixel: Size, sun: Sun) -> View {
  view_from(@cutouts, sun, @paper, pixel % @paper.width, pixel / @paper.width)
}

// The light that a pixel gets in the one second that begins at `second`.
pub spec fn Scene.light_in(self, pixel: Size, second: Seconds) -> Int {
  opaque

  claim result >= 0

  view = @view(pixel, @sky.sun_at(second))
  light = @sky.light_in(second)
  Int(view.sun) * light.direct + Int(view.sky) * light.diffuse
}

// The light that a pixel gets from the time `start` until the time `end`.
pub spec fn Scene.received(self, pixel: Size, start: Seconds, end: Seconds) -> Int {
  claim result >= 0

  if end <= start { 0 } else { @received(pixel, start, end - 1) + @light_in(pixel, end - 1) }
}

// A step's seconds all have the same view, so their light can be added up before it's shaded.
pub proof fn step_adds_up(
  scene: Scene,
  pixel: Size,
  start: Seconds,
  now: Seconds,
  sun: Sun,
  lights: [Light],
) {
  require start <= now and now + lights.size <= max_seconds
  require scene.sky.shines(now, sun, lights)

  spec view = scene.view(pixel, sun)

  claim scene.received(pixel, start, now + lights.size)
    == scene.received(pixel, start, now)
      + Int(view.sun) * lights.sum(light => light.direct)
      + Int(view.sky) * lights.sum(light => light.diffuse)

  if lights.size > 0 {
    step_adds_up(scene, pixel, start, now, sun, lights[..lights.size - 1])
    unfold scene.light_in(pixel, now + lights.size - 1)
  }
}

// Lemmas that tie the steps of `expose` and `forecast_stop` to the light of single seconds.

part of scene

import ../light/mark { Opening, dose_after }
import ../light/sky { Light, Step }
import ../shade/cutout { finds_what_covers }
import ../shade/layout {
  Layout, open_paper_sees_all, sealed_paper_sees_nothing, stencil_filters_each_pixel, still_view,
}
import ../shade/shadows
import ../units { max_seconds }

pub proof fn light_adds_up(
  scene: Scene,
  pixel: Size,
  start: Seconds,
  middle: Seconds,
  end: Seconds,
) {
  require start <= middle <= end

  claim scene.received(pixel, start, end)
    == scene.received(pixel, start, middle) + scene.received(pixel, middle, end)
}

// Whether a view gives a pixel the right light in these seconds. Its share of the sun doesn't
// matter if they have no direct light.
pub spec fn Scene.is_lit_by(self, pixel: Size, view: View, sun: Sun, lights: [Light]) -> Bool {
  view.sky == @view(pixel, sun).sky
    and (view.sun == @view(pixel, sun).sun or every light in lights { light.direct == 0 })
}

// A step's seconds all have the same view, so their light can be added up before it's shaded.
pub proof fn step_adds_up(
  scene: Scene,
  pixel: Size,
  view: View,
  start: Seconds,
  now: Seconds,
  sun: Sun,
  lights: [Light],
) {
  require start <= now and now + lights.size <= max_seconds
  require scene.sky.shines(now, sun, lights) and scene.is_lit_by(pixel, view, sun, lights)

  claim scene.received(pixel, start, now + lights.size)
    == scene.received(pixel, start, now)
      + view.sun_share() * lights.sum(light => light.direct)
      + view.sky_share() * lights.sum(light => light.diffuse)

  if lights.size > 0 {
    step_adds_up(scene, pixel, view, start, now, sun, lights[..lights.size - 1])
  }
}

// Judging the area partway through a step, from its doses when the step began, is right.
pub proof fn step_judges_rightly(
  wait: Wait,
  now: Seconds,
  doses: [Dose],
  views: [View],
  step: Step,
) {
  require wait.start <= now and wait.scene.sky.shines(now, step.sun, step.lights)
  require wait.mark.fits(doses.size) and views.size == doses.size and wait.doses.size == doses.size
  require every i, dose in doses {
    dose == wait.doses[i] + wait.scene.received(i, wait.start, now)
  }

  require every i, view in views { wait.scene.is_lit_by(i, view, step.sun, step.lights) }

  claim every time in now..now + step.lights.size + 1 {
    wait.is_over(time) == wait.mark.is_reached_after(doses, views, step.lights[..time - now])
  } by {
    spec lights = step.lights[..time - now]
    prove every spot in wait.mark.spots {
      dose_after(doses, views, lights, spot)
        == wait.doses[spot] + wait.scene.received(spot, wait.start, time)
    } by {
      step_adds_up(wait.scene, spot, views[spot], wait.start, now, step.sun, lights)
    }
  }
}

// Whether these are the views from the marked pixels, with just the shadows that don't move.
pub spec fn Wait.has_still_views(self, still: [View]) -> Bool {
  paper = @scene.paper
  still.size == @mark.spots.size and every k, spot in @mark.spots {
    still[k] == still_view(@scene.cutouts, paper, spot % paper.width, spot / paper.width)
  }
}

// An area that's dark before the sun's shadows are added never gets any light.
pub proof fn darkness_lasts(wait: Wait, still: [View], end: Seconds) {
  require wait.has_still_views(still)
  require still.sum(view => view.sun_share()) == 0 and still.sum(view => view.sky_share()) == 0
  require not wait.mark.is_reached(wait.doses)

  claim wait.stops_at(none, end)

  prove every time in wait.start..end + 1 {
    wait.total(wait.mark.spots, time) == wait.mark.spots.sum(spot => wait.doses.get(spot) else 0)
  } by {
    prove every k, spot in wait.mark.spots { wait.scene.received(spot, wait.start, time) == 0 }
  }
}

// A forecast's sums of the marked pixels' views give what the area really gains in a step.
pub proof fn opening_adds_up(
  wait: Wait,
  now: Seconds,
  views: [View],
  opening: Opening,
  step: Step,
) {
  require wait.start <= now and wait.scene.sky.shines(now, step.sun, step.lights)
  require views.size == wait.mark.spots.size and every k, spot in wait.mark.spots {
    wait.scene.is_lit_by(spot, views[k], step.sun, step.lights)
  }

  require opening.sun == views.sum(view => view.sun_share())
  require opening.sky == views.sum(view => view.sky_share())

  claim every time in now..now + step.lights.size + 1 {
    wait.total(wait.mark.spots, time)
      == wait.total(wait.mark.spots, now)
        + opening.sun * step.lights[..time - now].sum(light => light.direct)
        + opening.sky * step.lights[..time - now].sum(light => light.diffuse)
  } by {
    spots_add_up(wait, wait.mark.spots, views, now, step.sun, step.lights[..time - now])
  }
}

proof fn spots_add_up(
  wait: Wait,
  spots: [Size],
  views: [View],
  now: Seconds,
  sun: Sun,
  lights: [Light],
) {
  require wait.start <= now and wait.scene.sky.shines(now, sun, lights)
  require views.size == spots.size
    and every k, spot in spots { wait.scene.is_lit_by(spot, views[k], sun, lights) }

  claim wait.total(spots, now + lights.size)
    == wait.total(spots, now)
      + views.sum(view => view.sun_share()) * lights.sum(light => light.direct)
      + views.sum(view => view.sky_share()) * lights.sum(light => light.diffuse)

  if spots.size > 0 {
    spec last = spots.size - 1
    spots_add_up(wait, spots[..last], views[..last], now, sun, lights)
    step_adds_up(wait.scene, spots[last], views[last], wait.start, now, sun, lights)
  }
}

pub proof fn cover_is_found(scene: Scene, layout: Layout, pixel: Size) {
  require identical(scene.cutouts, layout.cutouts) and identical(scene.paper, layout.paper)
  require pixel < scene.paper.width * scene.paper.height and scene.is_covered(pixel)

  claim layout.covers(pixel)

  spec x = pixel % scene.paper.width
  spec y = pixel / scene.paper.width
  prove every slot in scene.cutouts {
    if slot is some(cutout)
        and cutout.is_in_scope(scene.paper)
        and geometry.is_under(cutout.shape(), cutout.heights(), cutout.pose(), scene.spot(pixel)) {
      shadows.covers(cutout, scene.paper, x, y)
    }
  } by {
    if slot is some(found) { finds_what_covers(found, scene.paper, x, y) }
  }
}

pub proof fn open_paper_gets_daylight(scene: Scene, pixel: Size, start: Seconds, end: Seconds) {
  require pixel < scene.paper.width * scene.paper.height and scene.is_open(pixel)

  claim scene.received(pixel, start, end) == scene.daylight(start, end)

  if start < end {
    open_paper_gets_daylight(scene, pixel, start, end - 1)
    open_paper_sees_all(
      scene.cutouts,
      scene.sky.sun_at(end - 1),
      scene.paper,
      pixel % scene.paper.width,
      pixel / scene.paper.width,
    )
  }
}

pub proof fn sealed_paper_gets_nothing(scene: Scene, pixel: Size, start: Seconds, end: Seconds) {
  require pixel < scene.paper.width * scene.paper.height and scene.is_sealed(pixel)
  require 0.001 <= scene.paper.pitch_mm <= 1e6

  claim scene.received(pixel, start, end) == 0

  sealed_paper_sees_nothing(
    scene.cutouts,
    scene.paper,
    pixel % scene.paper.width,
    pixel / scene.paper.width,
  )
}

pub proof fn stencil_passes_its_share(
  scene: Scene,
  stencil: Cutout,
  id: Int,
  turns: Turns,
  pixel: Size,
  start: Seconds,
  end: Seconds,
) {
  require pixel < scene.paper.width * scene.paper.height and scene.has_only(stencil, id, turns)

  claim 1000 * scene.received(pixel, start, end)
    == scene.stencil_share(stencil, turns, pixel) * scene.daylight(start, end)

  if start < end {
    stencil_passes_its_share(scene, stencil, id, turns, pixel, start, end - 1)
    stencil_filters_each_pixel(
      stencil,
      id,
      scene.cutouts,
      scene.sky.sun_at(end - 1),
      scene.paper,
      turns,
      pixel % scene.paper.width,
      pixel / scene.paper.width,
    )
  }
}

// Lemmas that tie the steps of `expose` and `forecast_stop` to the light of single seconds.

part of scene

import ../light/mark { Opening, dose_after }
import ../light/sky { Light, Step }
import ../shade/cutout { finds_what_covers }
import ../shade/grid { Band }
import ../shade/layout {
  Layout, are_still_views, open_paper_sees_all, sealed_paper_sees_nothing,
  stencil_filters_each_pixel, still_view,
}
import ../shade/shadows
import ../units { max_seconds }

pub proof fn light_adds_up(
  scene: Scene,
  pixel: Size,
  start: Seconds,
  middle: Seconds,
  end: Seconds,
) {
  require start <= middle <= end

  claim scene.received(pixel, start, end)
    == scene.received(pixel, start, middle) + scene.received(pixel, middle, end)
}

// A step's seconds all have the same view, so their light can be added up before it's shaded.
pub proof fn step_adds_up(
  scene: Scene,
  pixel: Size,
  start: Seconds,
  now: Seconds,
  sun: Sun,
  lights: [Light],
) {
  require start <= now and now + lights.size <= max_seconds
  require scene.sky.shines(now, sun, lights)

  spec view = scene.view(pixel, sun)

  claim scene.received(pixel, start, now + lights.size)
    == scene.received(pixel, start, now)
      + view.sun_share() * lights.sum(light => light.direct)
      + view.sky_share() * lights.sum(light => light.diffuse)

  if lights.size > 0 {
    step_adds_up(scene, pixel, start, now, sun, lights[..lights.size - 1])
  }
}

// Judging the area partway through a step, from its doses when the step began, is right.
pub proof fn step_judges_rightly(
  wait: Wait,
  now: Seconds,
  doses: [Dose],
  views: [View],
  step: Step,
) {
  require wait.start <= now and wait.scene.sky.shines(now, step.sun, step.lights)
  require wait.mark.fits(doses.size) and views.size == doses.size and wait.doses.size == doses.size
  require every i, dose in doses {
    dose == wait.doses[i] + wait.scene.received(i, wait.start, now)
  }

  require every i, view in views { view == wait.scene.view(i, step.sun) }

  claim every time in now..now + step.lights.size + 1 {
    wait.is_over(time) == wait.mark.is_reached_after(doses, views, step.lights[..time - now])
  } by {
    spec lights = step.lights[..time - now]
    prove every spot in wait.mark.spots {
      dose_after(doses, views, lights, spot)
        == wait.doses[spot] + wait.scene.received(spot, wait.start, time)
    } by {
      step_adds_up(wait.scene, spot, wait.start, now, step.sun, lights)
    }
  }
}

// Whether the band is of the scene's paper, and has all the marked pixels.
pub spec fn Wait.is_within(self, band: Band) -> Bool {
  identical(band.grid, @scene.paper) and every spot in @mark.spots {
    band.start() <= spot < band.start() + band.size()
      and band.x(spot - band.start()) == spot % band.grid.width
      and band.y(spot - band.start()) == spot / band.grid.width
  }
}

pub proof fn band_has_the_mark(wait: Wait, band: Band) {
  require identical(band.grid, wait.scene.paper)
  require every spot in wait.mark.spots { band.start() <= spot < band.start() + band.size() }

  claim wait.is_within(band)
}

// An area that's dark before the sun's shadows are added never gets any light.
pub proof fn darkness_lasts(wait: Wait, still: [View], band: Band, end: Seconds) {
  require wait.is_within(band) and are_still_views(still, wait.scene.cutouts, band)
  require wait.mark.spots.sum(spot => still[spot - band.start()].sun_share()) == 0
  require wait.mark.spots.sum(spot => still[spot - band.start()].sky_share()) == 0
  require not wait.mark.is_reached(wait.doses)

  claim wait.stops_at(none, end)

  prove every time in wait.start..end + 1 {
    wait.total(wait.mark.spots, time) == wait.mark.spots.sum(spot => wait.doses.get(spot) else 0)
  } by {
    prove every spot in wait.mark.spots { wait.scene.received(spot, wait.start, time) == 0 } by {
      prove still[spot - band.start()].is_dark()
    }
  }
}

// A forecast's sums of the views in a band give what the area really gains in a step.
pub proof fn opening_adds_up(
  wait: Wait,
  now: Seconds,
  views: [View],
  band: Band,
  opening: Opening,
  step: Step,
) {
  require wait.start <= now and wait.scene.sky.shines(now, step.sun, step.lights)
  require every spot in wait.mark.spots {
    views.get(spot - band.start()) == wait.scene.view(spot, step.sun)
  }

  require opening.sun == wait.mark.spots.sum(spot => views[spot - band.start()].sun_share())
  require opening.sky == wait.mark.spots.sum(spot => views[spot - band.start()].sky_share())

  claim every time in now..now + step.lights.size + 1 {
    wait.total(wait.mark.spots, time)
      == wait.total(wait.mark.spots, now)
        + opening.sun * step.lights[..time - now].sum(light => light.direct)
        + opening.sky * step.lights[..time - now].sum(light => light.diffuse)
  } by {
    spots_add_up(wait, wait.mark.spots, now, step.sun, step.lights[..time - now])
  }
}

proof fn spots_add_up(wait: Wait, spots: [Size], now: Seconds, sun: Sun, lights: [Light]) {
  require wait.start <= now and wait.scene.sky.shines(now, sun, lights)

  claim wait.total(spots, now + lights.size)
    == wait.total(spots, now)
      + spots.sum(spot => wait.scene.view(spot, sun).sun_share()) * lights.sum(
        light => light.direct
      )
      + spots.sum(spot => wait.scene.view(spot, sun).sky_share()) * lights.sum(
        light => light.diffuse
      )

  if spots.last() is some(spot) {
    spots_add_up(wait, spots[..spots.size - 1], now, sun, lights)
    step_adds_up(wait.scene, spot, wait.start, now, sun, lights)
  }
}

pub proof fn cover_is_found(scene: Scene, layout: Layout, pixel: Size) {
  require identical(scene.cutouts, layout.cutouts) and identical(scene.paper, layout.paper)
  require pixel < scene.paper.width * scene.paper.height and scene.is_covered(pixel)

  claim layout.covers(pixel)

  spec x = pixel % scene.paper.width
  spec y = pixel / scene.paper.width
  prove every slot in scene.cutouts {
    if slot is some(cutout)
        and cutout.is_in_scope(scene.paper)
        and geometry.is_under(cutout.shape(), cutout.heights(), cutout.pose(), scene.spot(pixel)) {
      shadows.covers(cutout, Band.whole(scene.paper), pixel)
    }
  } by {
    if slot is some(found) { finds_what_covers(found, scene.paper, x, y) }
  }
}

pub proof fn open_paper_gets_daylight(scene: Scene, pixel: Size, start: Seconds, end: Seconds) {
  require pixel < scene.paper.width * scene.paper.height and scene.is_open(pixel)

  claim scene.received(pixel, start, end) == scene.daylight(start, end)

  if start < end {
    open_paper_gets_daylight(scene, pixel, start, end - 1)
    open_paper_sees_all(
      scene.cutouts,
      scene.sky.sun_at(end - 1),
      scene.paper,
      pixel % scene.paper.width,
      pixel / scene.paper.width,
    )
  }
}

pub proof fn sealed_paper_gets_nothing(scene: Scene, pixel: Size, start: Seconds, end: Seconds) {
  require pixel < scene.paper.width * scene.paper.height and scene.is_sealed(pixel)
  require 0.001 <= scene.paper.pitch_mm <= 1e6

  claim scene.received(pixel, start, end) == 0

  sealed_paper_sees_nothing(
    scene.cutouts,
    scene.paper,
    pixel % scene.paper.width,
    pixel / scene.paper.width,
  )
}

pub proof fn stencil_passes_its_share(
  scene: Scene,
  stencil: Cutout,
  id: Int,
  turns: Turns,
  pixel: Size,
  start: Seconds,
  end: Seconds,
) {
  require pixel < scene.paper.width * scene.paper.height and scene.has_only(stencil, id, turns)

  claim 1000 * scene.received(pixel, start, end)
    == scene.stencil_share(stencil, turns, pixel) * scene.daylight(start, end)

  if start < end {
    stencil_passes_its_share(scene, stencil, id, turns, pixel, start, end - 1)
    stencil_filters_each_pixel(
      stencil,
      id,
      scene.cutouts,
      scene.sky.sun_at(end - 1),
      scene.paper,
      turns,
      pixel % scene.paper.width,
      pixel / scene.paper.width,
    )
  }
}

// Rules about several calls, each proved of a function that makes those calls. Nothing runs these.

part of sunprint

import ./shade/cutout { Cutout }
import ./shade/geometry { Turns }

// Whether two prints are alike in all but the shadows that they've saved, which change no answer.
spec fn Print.is_same_as(self, other: Print) -> Bool {
  identical(@paper, other.paper)
    and identical(@curve, other.curve)
    and identical(@scene(), other.scene())
    and identical(@exposure, other.exposure)
    and identical(@finish, other.finish)
    and identical(@tea, other.tea)
}

// Whether this is what `earlier` comes to when it's left in the light.
spec fn Print.follows(self, earlier: Print) -> Bool {
  (start, now) = (earlier.exposure.elapsed, @exposure.elapsed)
  start <= now
    and identical(@paper, earlier.paper)
    and identical(@curve, earlier.curve)
    and identical(@scene(), earlier.scene())
    and identical(@exposure.mark, earlier.exposure.mark)
    and identical(@finish, earlier.finish)
    and identical(@tea, earlier.tea)
    and @exposure.doses.size == earlier.exposure.doses.size
    and (every i, dose in @exposure.doses {
      dose == earlier.exposure.doses[i] + earlier.scene().received(i, start, now)
    })
    and if earlier.exposure.stop is none and earlier.exposure.mark is some(mark) {
      earlier.wait_for(mark).stops_at(@exposure.stop, now)
    } else {
      @exposure.stop == earlier.exposure.stop
    }
}

// **The print is the same however the time in the sun is divided.**
pub fn expose_both_ways(edit whole: Print, edit divided: Print, waits: [Seconds], total: Seconds)
    fails Problem {
  proved require whole.is_same_as(divided) and total == waits.sum()

  claim succeeds == old (whole.finish.washed == 0 and total <= max_seconds - whole.exposure.elapsed)
  claim if succeeds { whole.is_same_as(divided) }

  whole.expose(total)
  for done, seconds in waits {
    invariant divided.follows(old divided)
    invariant divided.exposure.elapsed == old divided.exposure.elapsed + waits[..done].sum()

    spec before = divided
    divided.expose(seconds)
    proof follows_in_turn(old divided, before, divided)
  }

  prove whole.exposure.doses == divided.exposure.doses
}

proof fn follows_in_turn(first: Print, second: Print, third: Print) {
  require second.follows(first) and third.follows(second)

  claim third.follows(first)

  spec start = first.exposure.elapsed
  spec middle = second.exposure.elapsed
  prove every i, dose in third.exposure.doses {
    dose == first.exposure.doses[i] + first.scene().received(i, start, third.exposure.elapsed)
  } by {
    scene.light_adds_up(first.scene(), i, start, middle, third.exposure.elapsed)
  }

  if first.exposure.mark is some(mark) {
    prove every time in middle..third.exposure.elapsed + 1 {
      first.wait_for(mark).is_over(time) == second.wait_for(mark).is_over(time)
    } by {
      prove every spot in mark.spots {
        first.exposure.doses[spot] + first.scene().received(spot, start, time)
          == second.exposure.doses[spot] + first.scene().received(spot, middle, time)
      }
    }
  }
}

// **The same goes for the time in the water,**
pub fn wash_both_ways(edit whole: Print, edit divided: Print, waits: [Seconds], total: Seconds)
    fails Problem {
  proved require whole.is_same_as(divided) and total == waits.sum()

  claim succeeds == old (whole.finish.dried == 0 and total <= max_seconds - whole.finish.washed)
  claim if succeeds { whole.is_same_as(divided) }

  whole.wash(total)
  for done, seconds in waits {
    invariant divided.finish.washed == old divided.finish.washed + waits[..done].sum()

    divided.wash(seconds)
  }
}

// **and for the time in the air.**
pub fn dry_both_ways(edit whole: Print, edit divided: Print, waits: [Seconds], total: Seconds)
    fails Problem {
  proved require whole.is_same_as(divided) and total == waits.sum()

  claim succeeds == old (whole.finish.washed > 0 and total <= max_seconds - whole.finish.dried)
  claim if succeeds { whole.is_same_as(divided) }

  whole.dry(total)
  for done, seconds in waits {
    invariant divided.finish.dried == old divided.finish.dried + waits[..done].sum()

    divided.dry(seconds)
  }
}

// **A forecast comes true.**
pub fn forecast_and_expose(edit print: Print, seconds: Int) -> Seconds? fails Problem {
  claim if succeeds { result == print.suggested_stop() }

  forecast = print.forecast_stop(seconds)
  print.expose(seconds)
  forecast
}

// **The tea changes no dose, stop or forecast.**
pub fn expose_toned_and_not(edit toned: Print, edit plain: Print, strength: Tea, seconds: Int)
    fails Problem {
  proved require toned.is_same_as(plain)

  claim succeeds
    == old (plain.finish.washed == 0 and 0 <= seconds <= max_seconds - plain.exposure.elapsed)
  claim if succeeds {
    toned.doses() == plain.doses() and toned.suggested_stop() == plain.suggested_stop()
  }

  toned.tone(strength)
  toned.expose(seconds)
  plain.expose(seconds)
}

pub fn forecast_and_tone(edit print: Print, strength: Tea, within: Int) -> Seconds? fails Problem {
  claim if succeeds { result == print.forecast_stop(within) }

  forecast = print.forecast_stop(within)
  print.tone(strength)
  forecast
}

// **A strength of 0 gives the untoned image,** whatever came before, and so does having no wash.
pub fn tone_and_draw(edit print: Print, strength: Tea, edit image: [Color]) fails Problem {
  claim succeeds == (image.size == print.paper.coating.size)
  claim if succeeds and (strength == 0.0 or print.finish.washed == 0) {
    every i, coating in print.paper.coating {
      if coating != 0 {
        image[i] == print.pigment(i, print.finish).untoned_on(print.paper.white)
      }
    }
  }

  print.tone(strength)
  print.draw(edit image)
  spec tea = if print.finish.washed > 0 { strength } else { 0.0 }
  proof if tea == 0.0 {
    prove every i in 0..image.size {
      print.pigment(i, print.finish).on(print.paper.white, tea)
        == print.pigment(i, print.finish).untoned_on(print.paper.white)
    } by {
      pigment.no_tea_changes_nothing(print.pigment(i, print.finish), print.paper.white, tea)
    }
  }
}

// **A preview comes true.** Its times are totals, so the print may be partway through them.
pub fn preview_and_finish(
  edit print: Print,
  washed: Seconds,
  dried: Seconds,
  edit preview: [Color],
  edit image: [Color],
) fails Problem {
  claim if old print.finish.washed == 0 and washed > 0 {
    succeeds == (preview.size == print.paper.coating.size and image.size == preview.size)
  }

  claim if succeeds { image == preview }

  print.preview(washed, dried, edit preview)
  if washed != print.finish.washed { print.wash(washed - print.finish.washed) }
  if dried != print.finish.dried { print.dry(dried - print.finish.dried) }
  print.draw(edit image)
}

// **Washing and drying never add unfixed color, and never weaken the blue.**
pub fn wash_or_dry(edit print: Print, is_wash: Bool, seconds: Int) fails Problem {
  spec before = old print

  claim if succeeds and pigment.does_exp_fall(before.finish, print.finish) {
    every i in 0..print.paper.coating.size {
      print.pigment(i, print.finish).is_no_worse_than(before.pigment(i, before.finish))
    }
  }

  if is_wash { print.wash(seconds) } else { print.dry(seconds) }
  prove every i in 0..print.paper.coating.size {
    if pigment.does_exp_fall(before.finish, print.finish) {
      print.pigment(i, print.finish).is_no_worse_than(before.pigment(i, before.finish))
    }
  } by {
    pigment.finishing_does_no_harm(
      before.finish,
      print.finish,
      print.paper.coating[i],
      print.curve.depth(print.exposure.doses[i]),
    )
  }
}

// **No light gets under an opaque cell that lies flat,** whatever the rest of its leaf does. This
// goes by the shapes, the curls and the poses that were given.
pub fn expose_under_cutouts(edit print: Print, seconds: Int) fails Problem {
  spec setting = (old print).scene()

  claim every i, dose in old print.exposure.doses {
    if setting.is_covered(i) { print.exposure.doses[i] == dose }
  }

  prove every i in 0..print.exposure.doses.size {
    if setting.is_covered(i) { print.layout.covers(i) }
  } by {
    scene.cover_is_found(setting, print.layout, i)
  }

  print.expose(seconds)
}

// **Paper that's clear of the flat cutouts gets all the light,** if none is lifted or curled.
pub fn expose_open_paper(edit print: Print, seconds: Int) fails Problem {
  spec setting = (old print).scene()
  spec start = old print.exposure.elapsed

  claim every i, dose in old print.exposure.doses {
    if setting.is_open(i) {
      print.exposure.doses[i] == dose + setting.daylight(start, print.exposure.elapsed)
    }
  }

  print.expose(seconds)
  prove every i in 0..print.exposure.doses.size {
    if setting.is_open(i) {
      setting.received(i, start, print.exposure.elapsed)
        == setting.daylight(start, print.exposure.elapsed)
    }
  } by {
    scene.open_paper_gets_daylight(setting, i, start, print.exposure.elapsed)
  }
}

// **No light gets between flat, opaque cutouts that touch,** at whatever angles.
pub fn expose_seams(edit print: Print, seconds: Int) fails Problem {
  spec setting = (old print).scene()

  claim every i, dose in old print.exposure.doses {
    if setting.is_sealed(i) { print.exposure.doses[i] == dose }
  }

  spec start = print.exposure.elapsed
  print.expose(seconds)
  prove every i in 0..print.exposure.doses.size {
    if setting.is_sealed(i) { setting.received(i, start, print.exposure.elapsed) == 0 }
  } by {
    scene.sealed_paper_gets_nothing(setting, i, start, print.exposure.elapsed)
  }
}

// **A stencil at the paper's pitch prints each cell on one pixel,** wherever it's put.
pub fn expose_stencil(edit print: Print, stencil: Cutout, id: Int, turns: Turns, seconds: Int)
    fails Problem {
  spec setting = (old print).scene()
  spec start = old print.exposure.elapsed

  claim if setting.has_only(stencil, id, turns) {
    every i, dose in old print.exposure.doses {
      1000 * (print.exposure.doses[i] - dose)
        == setting.stencil_share(stencil, turns, i)
          * setting.daylight(start, print.exposure.elapsed)
    }
  }

  print.expose(seconds)
  proof if setting.has_only(stencil, id, turns) {
    prove every i in 0..print.exposure.doses.size {
      1000 * setting.received(i, start, print.exposure.elapsed)
        == setting.stencil_share(stencil, turns, i)
          * setting.daylight(start, print.exposure.elapsed)
    } by {
      scene.stencil_passes_its_share(setting, stencil, id, turns, i, start, print.exposure.elapsed)
    }
  }
}

// What a pixel sees past all the cutouts together, going by their shapes and poses.

part of layout

pub proof fn open_paper_sees_all(cutouts: [Cutout?], sun: Sun, paper: Grid, x: Size, y: Size) {
  require x < paper.width and y < paper.height and are_clear_of(cutouts, paper, x, y)

  claim view_from(cutouts, sun, paper, x, y) == View { sun: whole_fraction, sky: whole_fraction }

  clear_cutouts_take_nothing(cutouts, cutouts.size, paper, x, y)
}

proof fn clear_cutouts_take_nothing(
  cutouts: [Cutout?],
  count: Size,
  paper: Grid,
  x: Size,
  y: Size,
) {
  require x < paper.width and y < paper.height and are_clear_of(cutouts, paper, x, y)
  require count <= cutouts.size

  claim flat_view(cutouts, count, paper, x, y) == View { sun: whole_fraction, sky: whole_fraction }

  if count > 0 {
    clear_cutouts_take_nothing(cutouts, count - 1, paper, x, y)
    if cutouts[count - 1] is some(found) {
      cutout.spot_is_center(found, paper, x, y)
      cutout.finds_the_cell(found, paper, x, y)
      cutout.found_cell_is_near(found, paper, x, y)
      seams.clear_is_no_seam(found, cutouts, paper, x, y)
    }
  }
}

pub proof fn sealed_paper_sees_nothing(cutouts: [Cutout?], paper: Grid, x: Size, y: Size) {
  require x < paper.width and y < paper.height and 0.001 <= paper.pitch_mm <= 1e6
  require seams.can_meet(cutouts) and seams.is_sealed(cutouts, paper, geometry.spot(paper, x, y))

  claim still_view(cutouts, paper, x, y).is_dark()

  seams.sealed_is_darkened(cutouts, paper, x, y)
  darkness_stays(cutouts, cutouts.size, paper, x, y)
}

proof fn darkness_stays(cutouts: [Cutout?], count: Size, paper: Grid, x: Size, y: Size) {
  require count <= cutouts.size and seams.can_meet(cutouts)

  claim every k in 0..count {
    if cutouts[k] is some(cutout)
        and cutout.is_on_paper()
        and seams.darkens(cutout, cutouts, paper, x, y) {
      flat_view(cutouts, count, paper, x, y).is_dark()
    }
  }

  if count > 0 { darkness_stays(cutouts, count - 1, paper, x, y) }
}

pub proof fn stencil_filters_each_pixel(
  stencil: Cutout,
  id: Int,
  cutouts: [Cutout?],
  sun: Sun,
  paper: Grid,
  turns: Turns,
  x: Size,
  y: Size,
) {
  require is_alone(stencil, id, cutouts) and x < paper.width and y < paper.height
  require geometry.is_stencil(stencil.shape(), stencil.pose(), paper, turns)
    and stencil.curl is none

  spec view = view_from(cutouts, sun, paper, x, y)
  spec share = share_through(stencil.stencil_opacity(paper, turns, x, y))

  claim view.sun_share() == share and view.sky_share() == share

  one_cutout_has_no_seams(stencil, id, cutouts)
  cutout.stencil_finds_its_cell(stencil, paper, turns, x, y)
  only_one_shades(stencil, id, cutouts, cutouts.size, paper, x, y)
}

proof fn one_cutout_has_no_seams(stencil: Cutout, id: Int, cutouts: [Cutout?]) {
  require is_alone(stencil, id, cutouts)

  claim not seams.can_meet(cutouts)
}

proof fn only_one_shades(
  stencil: Cutout,
  id: Int,
  cutouts: [Cutout?],
  count: Size,
  paper: Grid,
  x: Size,
  y: Size,
) {
  require is_alone(stencil, id, cutouts) and stencil.is_on_paper() and count <= cutouts.size

  spec open = View { sun: whole_fraction, sky: whole_fraction }

  claim flat_view(cutouts, count, paper, x, y)
    == if count > id {
      shadows.after_contact_shadow(open, stencil, cutouts, paper, x, y)
    } else {
      open
    }

  if count > 0 {
    only_one_shades(stencil, id, cutouts, count - 1, paper, x, y)
  }
}

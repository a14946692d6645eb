// The cutouts that are out now, and how much light they let through to each pixel.

import ../light/exposure { View }
import ../light/sun { Sun }
import ../problem { Problem }
import ../units { whole_share }
import ./cutout { Cutout, Placement, Pose, Shape }
import ./grid { Grid }
import ./shadows

// A cutout's id is its position in `cutouts`. One that's removed leaves a gap, so that its id never
// comes to mean another.
pub type Layout { pub readonly paper: Grid, cutouts: List<Cutout?> = [] }

pub fn Layout.new(paper: Grid) -> Layout { Layout { paper } }

pub fn Layout.add(edit self, shape: Shape, pose: Pose) -> Size fails Problem {
  @cutouts.push(Cutout.new(shape, pose))
  @cutouts.size - 1
}

pub fn Layout.move(edit self, id: Int, pose: Pose) fails Problem {
  placement = Placement.new(pose)
  if not @has(id) { fail :no_such_cutout }
  if edit @cutouts[id] is some(cutout) { cutout.placement = placement }
}

pub fn Layout.remove(edit self, id: Int) fails Problem {
  if not @has(id) { fail :no_such_cutout }
  @cutouts[id] = none
}

fn Layout.has(self, id: Int) -> Bool { 0 <= id < @cutouts.size and @cutouts[id] is not none }

// How much of the light reaches each pixel while the sun is at `sun`.
pub fn Layout.views(self, sun: Sun) -> List<View> {
  var views = List.filled(@paper.width * @paper.height, View { sun: whole_share, sky: whole_share })
  for slot in @cutouts {
    cutout = slot else continue
    if cutout.is_flat() {
      shadows.cast_contact_shadow(cutout, @paper, edit views)
    } else {
      shadows.cast_sky_shadow(cutout, @paper, edit views)
      shadows.cast_sun_shadow(cutout, sun, @paper, edit views)
    }
  }

  views
}

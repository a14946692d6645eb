// The cutouts that are out now, and how much light they let through to each pixel.

import ../light/exposure { View }
import ../problem { Problem }
import ../units { Share, whole_share }
import ./cutout { Cutout, Placement, Pose, Shape, opaque }
import ./grid { Grid }

// A cutout's id is its position in `cutouts`. One that's removed leaves a gap, so that its id never
// comes to mean another.
pub type Layout { pub readonly paper: Grid, cutouts: List<Cutout?> = [] }

pub fn Layout.new(paper: Grid) -> Layout { Layout { paper } }

pub fn Layout.add(edit self, shape: Shape, pose: Pose) -> Size fails Problem {
  @cutouts.push(Cutout.new(shape, pose))
  @cutouts.size - 1
}

pub fn Layout.move(edit self, id: Int, pose: Pose) fails Problem {
  placement = Placement.new(pose)
  if not @has(id) { fail :no_such_cutout }
  if edit @cutouts[id] is some(cutout) { cutout.placement = placement }
}

pub fn Layout.remove(edit self, id: Int) fails Problem {
  if not @has(id) { fail :no_such_cutout }
  @cutouts[id] = none
}

fn Layout.has(self, id: Int) -> Bool { 0 <= id < @cutouts.size and @cutouts[id] is not none }

pub fn Layout.views(self) -> List<View> {
  var views = List.filled(@paper.width * @paper.height, View { sun: whole_share, sky: whole_share })
  for slot in @cutouts {
    if slot is some(cutout) { press(cutout, @paper, edit views) }
  }

  views
}

// A cutout that touches the paper stops light from every direction alike.
fn press(cutout: Cutout, paper: Grid, edit views: [View]) {
  require views.size == paper.width * paper.height

  window = cutout.footprint(paper)
  for y in window.top..window.bottom {
    for x in window.left..window.right {
      opacity = cutout.opacity_over(paper.center(x, y))
      edit view = views[y * paper.width + x]
      view = View { sun: filtered(view.sun, opacity), sky: filtered(view.sky, opacity) }
    }
  }
}

fn filtered(share: Share, opacity: u8) -> Share {
  Share((Int(share) * (opaque - Int(opacity)) + opaque / 2) / opaque)
}

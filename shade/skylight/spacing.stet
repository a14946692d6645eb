// How far apart the sky's samples can be. The skylight changes slowly, so it's only traced at some
// places, and is blended in between.

import ../curled { Curled }
import ../cutout { Cutout }
import ../grid { Grid, Point, Window }
import ../tiles { tile_side }
import ./canopy { Canopy }

// How many steps from one sample to the next it takes to cross a tile.
pub type Steps = Int where 1 <= it <= tile_side
const step_counts: [Steps; 14] = [1, 2, 3, 4, 6, 8, 10, 12, 15, 18, 22, 27, 33, 40]

pub fn step_mm(steps: Steps, paper: Grid) -> F64 { F64(tile_side) / F64(steps) * paper.pitch_mm }

// A fold in a curled cutout can come into view abruptly, so every part of one counts as an edge.
const samples_per_distance = 6.0

// A cutout's shadow changes little over a quarter of its lift, or where it has no edge near. Edges
// at different heights can close a gap between them abruptly, so they need twice the samples.
pub fn steps_for(tile: Window, canopy: Canopy) -> Steps {
  paper = canopy.paper
  edge_lifts = canopy.level.filter_map(cutout => {
    if has_edge_near(tile, cutout, 2.0 * cutout.lift_mm(), paper) { cutout.lift_mm() } else { none }
  })

  at_one_height = if canopy.has_curls() { samples_per_distance } else { 4.0 }
  samples_per_lift = if edge_lifts.min() == edge_lifts.max() { at_one_height } else { 8.0 }
  for steps in step_counts {
    mm = step_mm(steps, paper)
    is_smooth = canopy.level.all(cutout => {
      mm * samples_per_lift <= cutout.lift_mm() or not has_edge_near(tile, cutout, 2.0 * mm, paper)
    })

    if is_smooth
        and not canopy.curled.any(leaf => is_near(tile, leaf, mm * samples_per_distance, paper)) {
      return steps
    }
  }

  tile_side
}

// Whether the cutout's opacity may change anywhere within `margin_mm` of the tile.
fn has_edge_near(tile: Window, cutout: Cutout, margin_mm: F64, paper: Grid) -> Bool {
  (first, last) = (paper.center(tile.left, tile.top), paper.center(tile.right, tile.bottom))
  mm = last.minus(first).length() / 2.0 + margin_mm
  cutout.contrast(first.midway_to(last), Point { x: mm, y: mm }) > 0.0
}

// Whether a raised part of a curled cutout may be within `margin_mm` of the tile.
fn is_near(tile: Window, curled: Curled, margin_mm: F64, paper: Grid) -> Bool {
  (first, last) = (paper.center(tile.left, tile.top), paper.center(tile.right, tile.bottom))
  reach_mm = max(last.x - first.x, last.y - first.y) / 2.0 + margin_mm
  curled.is_low_over(first.midway_to(last), reach_mm, margin_mm)
}

// Exposes, washes and dries a virtual cyanotype. This file is what a C program calls.

import ./light/exposure { Exposure }
import ./light/sky { Cloud, Sky }
import ./light/sun { Site }
import ./problem { Problem }
import ./shade/cutout { Pose, Shape }
import ./shade/grid { Grid }
import ./shade/layout { Layout }
import ./units { Dose, Seconds }

// A sheet of paper. Every array of its pixels goes row by row from the top left.
pub data Paper {
  width: Int,
  height: Int,
  // The width of one square pixel.
  pixel_mm: F64,
  // The coating's thickness at each pixel, from 0 for bare paper to 255 for a full coat.
  coating: List<u8>,
}

// One sheet, from the moment that it's put out in the sun.
pub type Print { paper: Paper, sky: Sky, layout: Layout, exposure: Exposure }
  claim @exposure.doses.size == @paper.coating.size
  claim @exposure.doses.size == @layout.paper.width * @layout.paper.height

// Puts a coated sheet out in the sun. The print keeps its own copy of all that it's given.
export fn Print.new(paper: Paper, site: Site) -> Print fails Problem {
  grid = Grid.new(paper.width, paper.height, paper.pixel_mm, paper.coating.size)
  Print {
    paper,
    sky: Sky.new(site),
    layout: Layout.new(grid),
    exposure: Exposure.new(paper.coating.size),
  }
}

// Adds a cloud to the weather. Any part of it that's already in the past has no effect.
export fn Print.add_cloud(edit self, cloud: Cloud) fails Problem { @sky.add_cloud(cloud) }

// Puts a cutout out, and returns its id.
export fn Print.add_cutout(edit self, shape: Shape, pose: Pose) -> Size fails Problem {
  @layout.add(shape, pose)
}

// Shifts, turns, lifts or lowers a cutout. That takes no time.
export fn Print.move_cutout(edit self, id: Int, pose: Pose) fails Problem { @layout.move(id, pose) }

// Takes a cutout away for good.
export fn Print.remove_cutout(edit self, id: Int) fails Problem { @layout.remove(id) }

// Leaves the print in the light for some more seconds.
export fn Print.expose(edit self, seconds: Int) fails Problem {
  end = units.later(@exposure.elapsed, seconds)
  while @exposure.elapsed < end {
    step = @sky.step(@exposure.elapsed, end)
    @exposure.add(@layout.views(step.sun), step.lights)
  }
}

// How long the print has been exposed. This is the clock that all other times refer to.
export fn Print.exposed_seconds(self) -> Seconds { @exposure.elapsed }

// The light that each pixel has received, coated or not. Divide by sun_second for seconds of full
// sun. The array belongs to the print, and lasts until the print is next changed.
export fn Print.doses(self) -> [Dose] { @exposure.doses }

// Says what a problem means, in English. The text is never freed, and has no zero byte after it.
export fn describe(problem: Problem) -> Str { problem.message }

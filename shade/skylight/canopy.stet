// All that's overhead in one tile of the paper.

import ../curled { Curled }
import ../cutout { Cutout }
import ../grid { Grid }

// The raised cutouts that the tile may see, and the paper that they're over.
pub data Canopy { level: List<read Cutout>, curled: List<Curled>, paper: Grid }

pub fn Canopy.new(raised: [read Cutout], paper: Grid) -> Canopy {
  Canopy {
    level: raised.filter(cutout => cutout.is_level()),
    curled: raised.filter_map(Curled.of),
    paper,
  }
}

pub fn Canopy.has_curls(self) -> Bool { not @curled.is_empty() }

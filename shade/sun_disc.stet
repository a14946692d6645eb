// The sun's disc as a point of the paper sees it, while it's above the horizon.

import ../light/sun { Sun }
import ./cutout { Placement }
import ./grid { Point }
import ./rays { Bundle, Ray, bundle_size }

// The angle from the center of the sun's disc to its rim, in radians.
const sun_radius = 0.00465

// What the rays from one point to the disc cover at some height. It grows in proportion to the
// height, and a slanting sun stretches it.
pub data Ellipse {
  // How far the ray to its middle goes to the side, for each unit of height.
  slope: Point,
  // Half its width, across the way that it's stretched.
  radius_mm: F64,
}

pub inline fn Ellipse.new(sun: Sun, height_mm: F64) -> Ellipse {
  Ellipse {
    slope: Point { x: sun.x / sun.z, y: sun.y / sun.z },
    radius_mm: height_mm * sun_radius / sun.z,
  }
}

// How many millimeters it extends each way from its middle, along a cutout's own axes.
pub inline fn Ellipse.reach(self, placement: Placement) -> Point {
  own_slope = placement.to_own_axes(@slope)
  Point { x: own_slope.x.hypot(1.0), y: own_slope.y.hypot(1.0) }.times(@radius_mm)
}

// Turns rays to points of the unit disc into rays to the same points of the sun.
pub fn aimed(in_disc: [Ray], sun: Sun) -> List<Bundle> {
  Ellipse { slope, radius_mm } = Ellipse.new(sun, height_mm: 1.0)
  stretch = slope.times(1.0 / (1.0 + sun.z))
  List.filled_by(in_disc.size / bundle_size, i => {
    var bundle = [in_disc[bundle_size * i]; bundle_size]
    for k in 0..bundle_size {
      ray = in_disc[bundle_size * i + k]
      in_ellipse = ray.slope.plus(stretch.times(ray.slope.x * sun.x + ray.slope.y * sun.y))
      bundle[k] = Ray { ..ray, slope: slope.plus(in_ellipse.times(radius_mm)) }
    }

    bundle
  })
}

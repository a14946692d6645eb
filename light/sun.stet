// Where the sun is, and how much of its light reaches the ground under a clear sky.

import math { tau }
import ../problem { Problem }

const seconds_per_day = 86_400
const days_per_year = 365.25

// Where and when the paper is put out. It lies level.
pub data Site {
  // Degrees north of the equator, from -90 to 90.
  latitude: F64,
  // The day of the year, from 1 to 366.
  day: Int,
  // Seconds after midnight by the sundial, from 0 to 86399. The sun is highest at 43200.
  start_time: Int,
  // Where the paper's top edge faces, in degrees clockwise from north, from -360 to 360.
  bearing: F64,
}

pub spec fn Site.is_valid(self) -> Bool {
  @latitude.abs() <= 90.0
    and 1 <= @day <= 366
    and 0 <= @start_time <= 86_399
    and @bearing.abs() <= 360.0
}

pub fn Site.validate(self) fails Problem {
  if not (-90.0 <= @latitude <= 90.0 and -360.0 <= @bearing <= 360.0) { fail :bad_site }
  if not (1 <= @day <= 366 and 0 <= @start_time < seconds_per_day) { fail :bad_site }
}

// A unit vector toward the sun. x is to the paper's right, y is toward its bottom edge, and z is
// up.
pub data Sun { x: F64, y: F64, z: F64 }

// Finds the sun `elapsed` seconds after the paper was put out.
pub fn Site.sun(self, elapsed: F64) -> Sun {
  days = (F64(@start_time) + elapsed) / F64(seconds_per_day)
  hour_angle = tau * (days - 0.5)
  declination = declination_at(F64(@day) - 1.5 + days)
  latitude = @latitude.to_radians()

  toward_meridian = declination.cos() * hour_angle.cos()
  east = -declination.cos() * hour_angle.sin()
  north = latitude.cos() * declination.sin() - latitude.sin() * toward_meridian
  up = latitude.sin() * declination.sin() + latitude.cos() * toward_meridian

  bearing = @bearing.to_radians()
  Sun {
    x: east * bearing.cos() - north * bearing.sin(),
    y: -east * bearing.sin() - north * bearing.cos(),
    z: up,
  }
}

// Spencer's series for the sun's angle north of the equator, by days since noon on January 1.
fn declination_at(days: F64) -> F64 {
  angle = tau * days / days_per_year
  0.006918
    - 0.399912 * angle.cos()
    + 0.070257 * angle.sin()
    - 0.006758 * (2.0 * angle).cos()
    + 0.000907 * (2.0 * angle).sin()
    - 0.002697 * (3.0 * angle).cos()
    + 0.00148 * (3.0 * angle).sin()
}

// The ultraviolet light on level ground, as a fraction of what a clear sky gives with the sun
// overhead. `direct` comes straight from the sun, and `diffuse` from the whole sky.
pub data Daylight { direct: F64, diffuse: F64 }

// Air scatters ultraviolet strongly, so much of it comes from the sky even with the sun overhead.
const diffuse_share = 0.3
const optical_depth = 0.3

pub fn Sun.clear_daylight(self) -> Daylight {
  if @z <= 0.0 { return Daylight { direct: 0.0, diffuse: 0.0 } }

  extra_air = 1.0 / @z - 1.0
  Daylight {
    direct: (1.0 - diffuse_share) * @z * (-optical_depth * extra_air).exp(),
    diffuse: diffuse_share * @z.pow(0.8),
  }
}

// What the tests in this folder share: a sheet of paper, the leaves on it, and the light that it
// gets. A share of light is always a fraction of open paper's, from 0 to 1.

import ../color/curve { Patch }
import ../color/pigment { Color }
import ../light/sky { Cloud }
import ../light/sun { Site }
import ../shade/cutout { Pose, Shape }
import ../sunprint { Paper, Print }
import ../units { max_seconds, sun_second }

// How far README.md lets a pixel's share of the sky and of the sun be from the rays'.
pub const sky_limit = 0.06
pub const sun_limit = 0.09

pub const white = Color { red: 250, green: 247, blue: 238 }

// The sun is toward the paper's bottom edge.
pub const midsummer_noon = Site { latitude: 51.5, day: 172, start_time: 12 * 3600, bearing: 0.0 }

// The sun is overhead, to within a fraction of a degree.
pub const equator_at_noon = Site { latitude: 0.0, day: 80, start_time: 12 * 3600, bearing: 0.0 }

// The width of a pixel at 300 dpi.
pub const fine_mm = 25.4 / 300.0

pub data Sheet {
  width: Size = 1,
  height: Size = 1,
  pixel_mm: F64 = 1.0,
  // Without this, every pixel has a full coat.
  coating: List<u8>? = none,
  white: Color = white,
  strip: List<Patch> = [patch(120, 0.5), patch(480, 1.0)],
  site: Site = midsummer_noon,
  // The cover of a cloud that never ends.
  cover: F64 = 0.0,
}

pub fn patch(sun_seconds: Int, depth: F64) -> Patch {
  Patch { dose: sun_seconds * sun_second, depth }
}

// It has no heights unless it's curled.
pub data Leaf { shape: Shape, pose: Pose, heights: List<F64> = [] }

pub fn at(x_mm: F64, y_mm: F64, angle: F64 = 0.0, lift_mm: F64 = 0.0) -> Pose {
  Pose { x_mm, y_mm, angle, lift_mm }
}

// A rectangle whose cells are all alike.
pub fn cells(width: Size, height: Size, cell_mm: F64, opacity: u8 = 255) -> Shape {
  Shape { width, height, cell_mm, opacity: List.filled(width * height, opacity) }
}

// A square of one cell.
pub fn card(side_mm: F64, pose: Pose, opacity: u8 = 255) -> Leaf {
  Leaf { shape: cells(1, 1, side_mm, opacity), pose }
}

// Puts the sheet out. Each leaf's id is its position.
pub fn Sheet.under(self, leaves: [Leaf]) -> Print {
  coating = @coating else List.filled(@width * @height, u8(255))
  paper = Paper { width: @width, height: @height, pixel_mm: @pixel_mm, coating, white: @white }
  var print = Print.new(paper, @strip, @site)
  if @cover > 0.0 {
    print.add_cloud(Cloud { start: 0, end: max_seconds, cover: @cover })
  }

  for leaf in leaves {
    id = print.add_cutout(leaf.shape, leaf.pose)
    if not leaf.heights.is_empty() { print.curl_cutout(id, leaf.heights) }
  }

  print
}

// Each pixel's dose after the first 30 seconds, in which the sun stands still.
pub fn Sheet.doses(self, leaves: [Leaf]) -> List<Int> {
  var print = @under(leaves)
  print.expose(30)
  print.doses().map(dose => Int(dose))
}

// Each pixel's share of the light in those seconds.
pub fn Sheet.shares(self, leaves: [Leaf]) -> List<F64> {
  var print = @under(leaves)
  @expose_for_shares(edit print, 30)
}

// Exposes a print of this sheet for some more seconds, and returns each pixel's share of their
// light.
pub fn Sheet.expose_for_shares(self, edit print: Print, seconds: Int) -> List<F64> {
  var open = Sheet { site: @site, cover: @cover }.under([])
  open.expose(print.exposed_seconds())
  (before, open_before) = (copy print.doses(), open.doses()[0])
  print.expose(seconds)
  open.expose(seconds)
  List.filled_by(before.size, i => {
    F64(print.doses()[i] - before[i]) / F64(open.doses()[0] - open_before)
  })
}

// A pixel's shares of the sun's light and of the sky's.
pub data SunAndSky { sun: F64, sky: F64 }

// Under full cloud all the light is from the sky, which tells the two apart on a clear day.
pub fn Sheet.sun_and_sky(self, leaves: [Leaf]) -> List<SunAndSky> {
  clear = Sheet { ..self, cover: 0.0 }.doses(leaves)
  skies = Sheet { ..self, cover: 1.0 }.shares(leaves)
  daylight = @site.sun(15.0).clear_daylight()
  List.filled_by(skies.size, i => {
    light = F64(clear[i]) / F64(sun_second) / 30.0
    SunAndSky { sun: (light - skies[i] * daylight.diffuse) / daylight.direct, sky: skies[i] }
  })
}

pub fn rgb(red: u8, green: u8, blue: u8) -> Color { Color { red, green, blue } }

pub fn image(print: Print) -> List<Color> {
  var colors = List.filled(print.doses().size, rgb(1, 2, 3))
  print.draw(edit colors)
  colors
}

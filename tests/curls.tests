// Checks scenes of curled leaves whose light is known.

import ../color/curve { Patch }
import ../color/pigment { Color }
import ../light/sky { Cloud }
import ../light/sun { Site }
import ../problem { Problem }
import ../shade/cutout { Pose, Shape }
import ../sunprint { Paper, Print }

// How many percentage points a share may be off by in each weather.
table Weather | cover: F64 | points: F64 {
  cloud       | 1.0        | 6.0
  clear       | 0.0        | 9.0
}

// The sun is toward the paper's bottom edge.
type Sheet {
  width: Size = 1,
  height: Size = 1,
  pixel_mm: F64 = 1.0,
  weather: Weather = :cloud,
  day: Int = 172,
}

type Leaf { shape: Shape, heights: List<F64>, pose: Pose }

fn Sheet.under(self, leaves: [Leaf]) -> Print {
  white = Color { red: 255, green: 255, blue: 255 }
  coating = List.filled(@width * @height, u8(255))
  var print = Print.new(
    Paper { width: @width, height: @height, pixel_mm: @pixel_mm, coating, white },
    [Patch { dose: 1, depth: 1.0 }],
    Site { latitude: 51.5, day: @day, start_time: 12 * 3600, bearing: 0.0 },
  )

  print.add_cloud(Cloud { start: 0, end: 3600, cover: @weather.cover })
  for leaf in leaves {
    print.curl_cutout(print.add_cutout(leaf.shape, leaf.pose), leaf.heights)
  }

  print
}

// Each pixel's light in the next 30 seconds, as a percentage of open paper's.
fn Sheet.expose(self, edit print: Print) -> List<F64> {
  var open = Sheet { ..self, width: 1, height: 1 }.under([])
  open.expose(print.exposed_seconds())
  (before, open_before) = (copy print.doses(), open.doses()[0])
  print.expose(30)
  open.expose(30)
  List.filled_by(before.size, i => {
    100.0 * F64(print.doses()[i] - before[i]) / F64(open.doses()[0] - open_before)
  })
}

fn Sheet.shares(self, leaves: [Leaf]) -> List<F64> {
  var print = @under(leaves)
  @expose(edit print)
}

fn at(x_mm: F64, y_mm: F64, angle: F64 = 0.0, lift_mm: F64 = 0.0) -> Pose {
  Pose { x_mm, y_mm, angle, lift_mm }
}

fn cells(width: Size, height: Size, cell_mm: F64, opacity: u8 = 255) -> Shape {
  Shape { width, height, cell_mm, opacity: List.filled(width * height, opacity) }
}

// It's centered over the first pixel of 1 mm, and rises to the right.
fn ramp() -> Leaf {
  Leaf { shape: cells(1, 1, 40.0), heights: [0.0, 20.0, 0.0, 20.0], pose: at(0.5, 0.5) }
}

// Its left half lies flat on pixels 5 to 24 of a row of 50.
fn hinge(lift_mm: F64 = 0.0) -> Leaf {
  heights: List<F64> = [0.0, 0.0, 10.0, 0.0, 0.0, 10.0]
  Leaf { shape: cells(2, 1, 20.0), heights, pose: at(25.0, 0.5, lift_mm: lift_mm) }
}

test "the flat half of a leaf prints a crisp white" {
  shares = Sheet { width: 50, weather: each(Weather.all) }.shares([hinge()])
  expect shares[5..25].all(share => share == 0.0)
  expect shares[4].is_near(99.4, 6.0) and shares[40] > 0.0
}

test "a curl of all zeros gives exactly the doses of no curl, even in place of another" {
  sheet = Sheet { width: 50, weather: :clear }
  leaf = Leaf { ..hinge(), pose: at(25.3, 0.5, angle: 20.0, lift_mm: each(0.0, 5.0)) }
  var print = sheet.under([leaf]), plain = sheet.under([])
  print.curl_cutout(0, List.filled(6, each(0.0, -0.0)))
  _ = plain.add_cutout(leaf.shape, leaf.pose)
  expect sheet.expose(edit print) == sheet.expose(edit plain)
}

test "a refused curl says what's wrong first, and changes nothing" {
  sheet = Sheet {}
  var print = sheet.under([ramp(), ramp()])
  print.remove_cutout(1)
  print.expose(each(0, 30))
  var untroubled = copy print

  expect print.curl_cutout(each(-1, 1, 2), [-1.0, -1.0, -1.0]) fails :no_such_cutout
  expect print.curl_cutout(0, List.filled(each(0, 3, 5), each(1.0, -1.0))) fails :bad_curl_size
  for mm in [-1.0, 1_000_001.0, F64.infinity(), F64.nan()] {
    expect print.curl_cutout(0, [0.0, 0.0, 0.0, mm]) fails :bad_height
  }

  expect sheet.expose(edit print) == sheet.expose(edit untroubled)
}

test "a height of 1 km is accepted, and so is a curl after washing" {
  var print = Sheet {}.under([ramp()])
  print.curl_cutout(0, [0.0, 1e6, 0.0, 1e6])
  print.expose(30)
  print.wash(1)
  print.curl_cutout(0, ramp().heights)
}

test "the problems of a curl have new codes, and words of their own" {
  expect Int(Problem.no_mark) == 13
  expect Problem.bad_curl_size.message.contains("one height for each corner")
  expect Problem.bad_height.message.contains("from 0 to 1,000,000")
}

// Checks scenes of curled leaves whose light is known.

import ../light/sky { Cloud }
import ../light/sun { Site }
import ../problem { Problem }
import ../shade/cutout { Shape }
import ../sunprint { Print }
import ../units { sun_second }
import ./sheet { Leaf, Sheet, at, cells, fine_mm, midsummer_noon, sky_limit, sun_limit }

// How far off a share may be in each weather.
table Weather | cover: F64 | limit: F64 {
  cloud       | 1.0        | sky_limit
  clear       | 0.0        | sun_limit
}

const overcast_pixel = Sheet { cover: 1.0 }
const overcast_row = Sheet { width: 50, cover: 1.0 }

// It's centered over the first pixel of 1 mm, and rises to the right.
fn ramp() -> Leaf {
  Leaf { shape: cells(1, 1, 40.0), heights: [0.0, 20.0, 0.0, 20.0], pose: at(0.5, 0.5) }
}

// Its left half lies flat on pixels 5 to 24 of a row of 50.
fn hinge(lift_mm: F64 = 0.0) -> Leaf {
  heights: List<F64> = [0.0, 0.0, 10.0, 0.0, 0.0, 10.0]
  Leaf { shape: cells(2, 1, 20.0), heights, pose: at(25.0, 0.5, lift_mm: lift_mm) }
}

test "the flat half of a leaf prints a crisp white" {
  shares = Sheet { width: 50, cover: each(Weather.all).cover }.shares([hinge()])
  expect shares[5..25].all(share => share == 0.0)
  expect shares[4].is_near(0.994, sky_limit) and shares[40] > 0.0
}

// The same surface, with `count` by `count` cells in place of each one.
fn Leaf.divided(self, count: Size) -> Leaf {
  (width, height) = (@shape.width * count, @shape.height * count)
  heights = List.filled_by((width + 1) * (height + 1), i => {
    (x, y) = (i % (width + 1), i / (width + 1))
    (column, row) = (min(x / count, @shape.width - 1), min(y / count, @shape.height - 1))
    (across, down) = (F64(x - column * count) / F64(count), F64(y - row * count) / F64(count))
    [row, row + 1].sum(side => {
      [left, right] =
        @heights[side * (@shape.width + 1) + column..][..2] else panic("a cell's side")
      (left + (right - left) * across) * if side == row { 1.0 - down } else { down }
    })
  })

  Leaf {
    shape: cells(width, height, @shape.cell_mm / F64(count), @shape.opacity[0]),
    heights,
    pose: @pose,
  }
}

test "a ramp hides the same sky in one cell or many, and twice over under a card that it hides" {
  card = Leaf {
    shape: cells(1, 1, 56.0),
    heights: [0.0, 0.0, 0.0, 0.0],
    pose: at(0.5, 0.5, lift_mm: 30.0),
  }

  expect overcast_pixel.shares([ramp().divided(each(1, 40))])[0].is_near(0.203, sky_limit)
  expect overcast_pixel.shares([ramp(), ramp(), card])[0].is_near(0.203, sky_limit)
}

test "a cell with one corner raised is twisted" {
  leaf = Leaf { ..ramp(), heights: [0.0, 0.0, 0.0, 40.0] }
  expect overcast_pixel.shares([leaf.divided(each(1, 40))])[0].is_near(0.211, sky_limit)
}

test "a curl stays with its cutout when that's turned or lifted" {
  var print = overcast_pixel.under([Leaf { ..ramp(), pose: at(-14.5, 0.5) }])
  expect overcast_pixel.expose_for_shares(edit print, 30)[0].is_near(0.467, sky_limit)
  print.move_cutout(0, at(-14.5, 0.5, angle: 180.0))
  expect overcast_pixel.expose_for_shares(edit print, 30)[0].is_near(0.076, sky_limit)
  print.move_cutout(0, at(-14.5, 0.5, angle: 180.0, lift_mm: 10.0))
  expect overcast_pixel.expose_for_shares(edit print, 30)[0].is_near(0.477, sky_limit)
}

test "the sky creeps in under the raised half of a leaf, and under all of it once it's lifted" {
  shares = overcast_row.shares([hinge()])
  expect shares[30].is_near(0.116, sky_limit) and shares[40].is_near(0.379, sky_limit)
  expect overcast_row.shares([hinge(lift_mm: 5.0)])[15].is_near(0.167, sky_limit)
}

// It leaves the paper `x_mm` from the left edge.
fn film(x_mm: F64, angle: F64) -> Leaf {
  Leaf {
    shape: cells(2, 1, 200.0, 128),
    heights: [0.0, 0.0, 50.0, 0.0, 0.0, 50.0],
    pose: at(x_mm, 0.0, angle),
  }
}

test "a film prints no line where it leaves the paper" {
  weather = each(Weather.all)
  sheet = Sheet { width: 24, pixel_mm: fine_mm, cover: weather.cover }
  leaf = film(each(1.0, 11.2 * fine_mm, 11.5 * fine_mm, 12.0 * fine_mm), each(0.0, 180.0, 33.0))
  for share in sheet.shares([leaf]) { expect share.is_near(0.5, weather.limit) }
}

test "an opaque leaf prints no line where it leaves the paper" {
  sheet = Sheet { width: 24, pixel_mm: fine_mm, cover: each(Weather.all).cover }
  leaf = Leaf {
    ..film(each(11.3, 11.7) * fine_mm, each(0.0, 180.0, 33.0)),
    shape: cells(2, 1, 200.0),
  }

  for share in sheet.shares([leaf]) { expect share <= 0.02 }
}

test "each part of a leaf casts its sun shadow by its own height, with no stripes" {
  set_time_limit(120s)

  (sheet, count) = (Sheet { height: 1400, pixel_mm: fine_mm }, each(1, 40))
  heights: List<F64> = [0.0, 0.0, 0.0, 0.0, 20.0, 20.0]
  leaf = Leaf { shape: cells(1, 2, 40.0), heights, pose: at(0.0, 60.0) }.divided(count)
  shares = sheet.shares([leaf])
  expect shares[236..709].all(share => share == 0.0)
    and shares[709..733].all(share => share <= 0.05)
  expect shares[1003].is_near(0.085, sun_limit) and shares[1074].is_near(0.805, sun_limit)

  turned = sheet.shares([Leaf { ..leaf, pose: at(0.0, 60.0, angle: 180.0) }])
  expect turned[82].is_near(0.95, sun_limit) and turned[141].is_near(0.24, sun_limit)
}

test "the sun is dimmed by both slopes of a folded film" {
  heights: List<F64> = [0.0, 0.0, 40.0, 40.0, 0.0, 0.0]
  leaf = Leaf { shape: cells(1, 2, 20.0, 128), heights, pose: at(0.5, 25.5) }.divided(each(1, 40))
  expect Sheet { site: Site { ..midsummer_noon, day: 80 } }.shares([leaf])[0]
    .is_near(0.483, sun_limit)
}

test "flat cells keep their crisp outline beside raised cells that are clear" {
  sheet = Sheet { width: 50 }
  leaf = Leaf {
    ..hinge(),
    shape: Shape { ..hinge().shape, opacity: [each(100, 255), 0] },
    pose: at(each(25.3, 25.5, 25.7), 0.5, angle: each(0.0, 180.0)),
  }

  expect sheet.shares([leaf]) == sheet.shares([Leaf { ..leaf, heights: List.filled(6, 0.0) }])
}

test "no light gets between the flat half of a leaf and a flat card that touches it" {
  card = Leaf {
    shape: cells(1, 1, 20.0),
    heights: List.filled(4, 0.0),
    pose: at(-4.5, 0.5, angle: each(0.0, 90.0)),
  }

  leaf = Leaf { ..hinge(), pose: at(each(25.5, 25.5000001, 25.50000010000001), 0.5) }
  shares = Sheet { width: 25 }.shares([card, leaf])
  expect shares.all(share => share == 0.0)
}

test "a forecast under a ramp comes true, however the time is divided" {
  var print = overcast_pixel.under([ramp()])
  print.mark([1], 10 * sun_second)
  var watched = copy print
  forecast = print.forecast_stop(3600)
  print.expose(600)
  for _ in 0..600 { watched.expose(1) }
  expect forecast is not none and print.suggested_stop() == forecast
  expect watched.suggested_stop() == forecast and watched.doses() == print.doses()
}

test "a ramp that wilts flat keeps the light that got under it, and lets in no more" {
  var print = overcast_pixel.under([ramp()])
  print.mark([1], 10 * sun_second)
  print.expose(30)
  dose = print.doses()[0]
  print.curl_cutout(0, [0.0, 0.0, 0.0, 0.0])
  expect print.forecast_stop(3000) == none
  print.expose(3000)
  expect dose > 0 and print.doses()[0] == dose
}

test "a new curl counts from the next second, though the sun hasn't moved" {
  sheet = Sheet {}
  steep = Leaf { ..ramp(), heights: [0.0, 0.0, 90.0, 90.0] }
  var print = sheet.under([ramp()]), before = copy print, after = sheet.under([steep])
  print.expose(10)
  print.curl_cutout(0, steep.heights)
  print.expose(10)
  before.expose(10)
  after.expose(10)
  expect after.doses()[0] > 2 * before.doses()[0]
  expect print.doses()[0] == before.doses()[0] + after.doses()[0]
}

test "a curl of all zeros gives exactly the doses of no curl, even in place of another" {
  sheet = Sheet { width: 50 }
  leaf = Leaf { ..hinge(), pose: at(25.3, 0.5, angle: 20.0, lift_mm: each(0.0, 5.0)) }
  var print = sheet.under([leaf]), plain = sheet.under([])
  print.curl_cutout(0, List.filled(6, each(0.0, -0.0)))
  _ = plain.add_cutout(leaf.shape, leaf.pose)
  expect sheet.expose_for_shares(edit print, 30) == sheet.expose_for_shares(edit plain, 30)
}

test "a refused curl says what's wrong first, and changes nothing" {
  var print = overcast_pixel.under([ramp(), ramp()])
  print.remove_cutout(1)
  print.expose(each(0, 30))
  var untroubled = copy print

  expect print.curl_cutout(each(-1, 1, 2), [-1.0, -1.0, -1.0]) fails :no_such_cutout
  expect print.curl_cutout(0, List.filled(each(0, 3, 5), each(1.0, -1.0))) fails :bad_curl_size
  for mm in [-1.0, 1_000_001.0, F64.infinity(), F64.nan()] {
    expect print.curl_cutout(0, [0.0, 0.0, 0.0, mm]) fails :bad_height
  }

  expect overcast_pixel.expose_for_shares(edit print, 30)
    == overcast_pixel.expose_for_shares(edit untroubled, 30)
}

test "a height of 1 km is accepted, and so is a curl after washing" {
  var print = overcast_pixel.under([ramp()])
  print.curl_cutout(0, [0.0, 1e6, 0.0, 1e6])
  print.expose(30)
  print.wash(1)
  print.curl_cutout(0, ramp().heights)
}

test "the problems of a curl have new codes, and words of their own" {
  expect Int(Problem.no_mark) == 13
  expect Problem.bad_curl_size.message.contains("one height for each corner")
  expect Problem.bad_height.message.contains("from 0 to 1,000,000")
}

// A hinge on a winter morning, under a cloud that hides the sun until the second `end`.
fn clouded_until(end: Int) -> Print {
  site = Site { latitude: 51.5, day: 355, start_time: 11 * 3600, bearing: 90.0 }
  var print = Sheet { width: 50, site }.under([hinge()])
  print.add_cloud(Cloud { start: 0, end, cover: 1.0 })
  print
}

test "a sun shadow counts from the very second that a cloud ends, however the time is divided" {
  set_time_limit(120s)

  var whole = clouded_until(1815), divided = copy whole, clear = clouded_until(0)
  whole.expose(30)
  whole.expose(3570)
  divided.expose(1815)
  clear.expose(1815)
  (overcast, sunny) = (copy divided.doses(), copy clear.doses())
  for seconds in [1, 1784] {
    divided.expose(seconds)
    clear.expose(seconds)
    for i, dose in divided.doses() { expect dose - overcast[i] == clear.doses()[i] - sunny[i] }
  }

  expect divided.doses() == whole.doses()
}

// Checks scenes of several lifted cutouts whose light is known.

import ../light/sun { Site }
import ./sheet { Leaf, Sheet, at, card, cells, fine_mm, midsummer_noon, sky_limit }

const morning = Site { ..midsummer_noon, start_time: 10 * 3600 }
const overcast_pixel = Sheet { site: morning, cover: 1.0 }

// A square card, whose center is (x, y) from that of the pixel.
fn lifted(side_mm: F64, lift_mm: F64, x: F64 = 0.0, y: F64 = 0.0, opacity: u8 = 255) -> Leaf {
  card(side_mm, at(0.5 + x, 0.5 + y, lift_mm: lift_mm), opacity)
}

// The pixel's share of the light in ten minutes.
fn share_under(cards: [Leaf]) -> F64 {
  var print = overcast_pixel.under(cards)
  overcast_pixel.expose_for_shares(edit print, 600)[0]
}

test "three cards in the same place hide as much sky as one" {
  one = lifted(20.0, lift_mm: 10.0)
  expect share_under([one]).is_near(0.446, sky_limit)
  expect share_under([one, one, one]).is_near(0.446, sky_limit)
}

test "cards that are hidden behind a lower one take no more sky, in any order" {
  var cards = [
    lifted(20.0, lift_mm: 10.0),
    lifted(30.0, lift_mm: 15.0),
    lifted(32.0, lift_mm: 20.0),
  ]

  cards.swap(0, each(0..3))
  cards.swap(1, each(1..3))
  expect share_under(cards).is_near(0.446, sky_limit)
}

test "two cards at different heights each hide their half of the sky" {
  left = lifted(100.0, lift_mm: 5.0, x: -50.0)
  right = lifted(100.0, lift_mm: 10.0, x: 50.0)
  expect share_under([left, right]).is_near(0.013, sky_limit)
}

// A card of 40 mm at a lift of 10 mm, as `count` by `count` tiles.
fn tiles(count: Size) -> List<Leaf> {
  side_mm = 40.0 / F64(count)
  List.filled_by(count * count, i => {
    (x, y) = ((F64(i % count) + 0.5) * side_mm - 20.0, (F64(i / count) + 0.5) * side_mm - 20.0)
    lifted(side_mm, 10.0, x, y)
  })
}

test "a card hides as much sky when it's cut into tiles" {
  expect share_under(tiles(each(1, 4, 40))).is_near(0.169, sky_limit)
}

test "tiles that are removed or moved away let the sky in from the next second" {
  var print = overcast_pixel.under(tiles(4))
  expect overcast_pixel.expose_for_shares(edit print, 600)[0].is_near(0.169, sky_limit)

  is_removed = each(true, false)
  away = at(900.0, 0.0, lift_mm: 10.0)
  for id in [5, 6, 9, 10] {
    if is_removed { print.remove_cutout(id) } else { print.move_cutout(id, away) }
  }

  expect overcast_pixel.expose_for_shares(edit print, 600)[0].is_near(0.723, sky_limit)
}

test "two films each dim the sky once" {
  films = [5.0, each(5.0, 6.0)].map(lift_mm => lifted(200.0, lift_mm, opacity: 128))
  expect share_under(films).is_near(0.25, sky_limit)
}

// The share of the brightest of 236 pixels at 300 dpi, under a clear sky. Two cards that are 50 mm
// wide are over them, with a gap between them.
fn brightest_under_seam(gap_mm: F64) -> F64 {
  cards = [-15.0 - gap_mm / 2.0, 35.0 + gap_mm / 2.0].map(x_mm => {
    Leaf { shape: cells(1, 2, 50.0), pose: at(x_mm, 0.0, lift_mm: 5.0) }
  })

  Sheet { width: 236, pixel_mm: fine_mm, site: morning }.shares(cards).max()
    else panic("it has pixels")
}

test "the sun prints no line between lifted cards that touch, and does if they're apart" {
  expect brightest_under_seam(0.0) <= 0.03
  expect brightest_under_seam(2.0).is_near(0.73, 0.06)
}

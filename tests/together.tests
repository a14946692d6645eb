// Checks scenes of several lifted cutouts whose light is known.

import ../color/curve { Patch }
import ../color/pigment { Color }
import ../light/sky { Cloud }
import ../light/sun { Site }
import ../shade/cutout { Pose, Shape }
import ../sunprint { Paper, Print }

fn row_of_pixels(width: Size, pixel_mm: F64) -> Print {
  white = Color { red: 255, green: 255, blue: 255 }
  Print.new(
    Paper { width, height: 1, pixel_mm, coating: List.filled(width, 255), white },
    [Patch { dose: 1, depth: 1.0 }],
    Site { latitude: 51.5, day: 172, start_time: 10 * 3600, bearing: 0.0 },
  )
}

// One pixel of 1 mm, under full cloud.
fn overcast_pixel() -> Print {
  var print = row_of_pixels(1, 1.0)
  print.add_cloud(Cloud { start: 0, end: 1200, cover: 1.0 })
  print
}

// A square card, whose center is (x, y) from that of the pixel.
type Card { side_mm: F64, lift_mm: F64, x: F64 = 0.0, y: F64 = 0.0, opacity: u8 = 255 }

fn Card.pose(self) -> Pose {
  Pose { x_mm: 0.5 + @x, y_mm: 0.5 + @y, angle: 0.0, lift_mm: @lift_mm }
}

fn under(cards: [Card]) -> Print {
  var print = overcast_pixel()
  for card in cards {
    shape = Shape { width: 1, height: 1, cell_mm: card.side_mm, opacity: [card.opacity] }
    _ = print.add_cutout(shape, card.pose())
  }

  print
}

// The pixel's light in the next 600 seconds, as a percentage of open paper's.
fn expose_for_share(edit print: Print) -> F64 {
  var open = overcast_pixel()
  open.expose(print.exposed_seconds())
  (before, open_before) = (print.doses()[0], open.doses()[0])
  print.expose(600)
  open.expose(600)
  100.0 * F64(print.doses()[0] - before) / F64(open.doses()[0] - open_before)
}

fn share_under(cards: [Card]) -> F64 {
  var print = under(cards)
  expose_for_share(edit print)
}

test "three cards in the same place hide as much sky as one" {
  card = Card { side_mm: 20.0, lift_mm: 10.0 }
  expect share_under([card]).is_near(44.6, 6.0)
  expect share_under([card, card, card]).is_near(44.6, 6.0)
}

test "cards that are hidden behind a lower one take no more sky, in any order" {
  var cards = [
    Card { side_mm: 20.0, lift_mm: 10.0 },
    Card { side_mm: 30.0, lift_mm: 15.0 },
    Card { side_mm: 32.0, lift_mm: 20.0 },
  ]

  cards.swap(0, each(0..3))
  cards.swap(1, each(1..3))
  expect share_under(cards).is_near(44.6, 6.0)
}

test "two cards at different heights each hide their half of the sky" {
  left = Card { side_mm: 100.0, lift_mm: 5.0, x: -50.0 }
  right = Card { side_mm: 100.0, lift_mm: 10.0, x: 50.0 }
  expect share_under([left, right]).is_near(1.3, 6.0)
}

// A card of 40 mm at a lift of 10 mm, as `count` by `count` tiles.
fn tiles(count: Size) -> List<Card> {
  side_mm = 40.0 / F64(count)
  List.filled_by(count * count, i => {
    (x, y) = ((F64(i % count) + 0.5) * side_mm - 20.0, (F64(i / count) + 0.5) * side_mm - 20.0)
    Card { side_mm, lift_mm: 10.0, x, y }
  })
}

test "a card hides as much sky when it's cut into tiles" {
  expect share_under(tiles(each(1, 4, 40))).is_near(16.9, 6.0)
}

test "tiles that are removed or moved away let the sky in from the next second" {
  var print = under(tiles(4))
  expect expose_for_share(edit print).is_near(16.9, 6.0)

  is_removed = each(true, false)
  away = Pose { x_mm: 900.0, y_mm: 0.0, angle: 0.0, lift_mm: 10.0 }
  for id in [5, 6, 9, 10] {
    if is_removed { print.remove_cutout(id) } else { print.move_cutout(id, away) }
  }

  expect expose_for_share(edit print).is_near(72.3, 6.0)
}

test "two films each dim the sky once" {
  film = Card { side_mm: 200.0, lift_mm: 5.0, opacity: 128 }
  expect share_under([film, Card { ..film, lift_mm: each(5.0, 6.0) }]).is_near(25.0, 6.0)
}

// The brightest of 236 pixels at 300 dpi under a clear sky, as a percentage of open paper. Two
// cards that are 50 mm wide are over them, with a gap between them.
fn brightest_under_seam(gap_mm: F64) -> F64 {
  var print = row_of_pixels(236, 25.4 / 300.0), open = copy print
  card = Shape { width: 1, height: 2, cell_mm: 50.0, opacity: [255, 255] }
  for x_mm in [-15.0 - gap_mm / 2.0, 35.0 + gap_mm / 2.0] {
    _ = print.add_cutout(card, Pose { x_mm, y_mm: 0.0, angle: 0.0, lift_mm: 5.0 })
  }

  print.expose(30)
  open.expose(30)
  100.0 * F64(print.doses().max() else 0) / F64(open.doses()[0])
}

test "the sun prints no line between lifted cards that touch, and does if they're apart" {
  expect brightest_under_seam(0.0) <= 3.0
  expect brightest_under_seam(2.0).is_near(73.0, 6.0)
}

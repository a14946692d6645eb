// Checks the colors of prints that are toned in tea.

import ../color/pigment { Color }
import ../problem { Problem }
import ../sunprint { Print }
import ../units { sun_second }
import ./sheet { Sheet, at, card, image, patch, rgb, white }

// One pixel, which may be under a flat opaque card.
type Swatch { coat: u8 = 255, depth: F64 = 1.0, has_card: Bool = false }

fn Swatch.fresh(self) -> Print {
  sheet = Sheet { coating: [@coat], strip: [patch(480, @depth)] }
  if @has_card { sheet.under([card(10.0, at(0.5, 0.5))]) } else { sheet.under([]) }
}

fn Swatch.finished(self, washed: Int = 900, dried: Int = 86_400) -> Print {
  var print = @fresh()
  print.expose(900)
  print.wash(washed)
  print.dry(dried)
  print
}

fn drawn(print: Print) -> Color { image(print)[0] }

fn previewed(print: Print, washed: Int, dried: Int) -> Color {
  var colors = [rgb(1, 2, 3)]
  print.preview(washed, dried, edit colors)
  colors[0]
}

fn toned(take print: Print, strength: F64) -> Color {
  print.tone(strength)
  drawn(print)
}

test "tea turns a deep blue to sepia, wet or dry" {
  expect drawn(Swatch {}.finished()) == rgb(12, 45, 100)
  expect toned(Swatch {}.finished(), 1.0) == rgb(36, 22, 13)
  expect toned(Swatch {}.finished(dried: 0), 1.0) == rgb(57, 39, 26)
}

test "tea warms a highlight" {
  print = Swatch { has_card: true }.finished()
  expect drawn(print) == white
  expect toned(print, 0.5) == rgb(244, 233, 207)
  expect toned(print, 1.0) == rgb(238, 219, 180)
}

test "a new strength replaces the old one" {
  var print = Swatch { depth: 0.5 }.finished()
  print.tone(1.0)
  expect drawn(print) == rgb(92, 69, 49)
  print.tone(0.5)
  expect drawn(print) == rgb(72, 86, 87)
  print.tone(each(0.0, -0.0))
  expect drawn(print) == rgb(56, 106, 154)
}

test "a thin coat has less sepia, and all of the stain" {
  expect toned(Swatch { coat: 64 }.finished(), 1.0) == rgb(148, 123, 94)
  expect toned(Swatch { coat: each(1, 64), has_card: true }.finished(), 1.0) == rgb(238, 219, 180)
}

test "tea leaves bare paper white" {
  var print = Swatch { coat: 0, has_card: each(false, true) }.finished(dried: each(0, 86_400))
  print.tone(each(0.5, 1.0))
  expect drawn(print) == white and previewed(print, 60, 0) == white
}

test "the tea's stain adds to the yellow that a short rinse leaves" {
  print = Swatch { has_card: true }.finished(washed: 60)
  expect drawn(print) == rgb(233, 235, 158)
  expect toned(print, 1.0) == rgb(221, 208, 119)
}

test "a strength that's set before exposing changes no light, and shows only with a wash" {
  var print = Swatch {}.fresh()
  print.tone(1.0)
  print.mark([1], 480 * sun_second)
  expect print.forecast_stop(900) == 555
  print.expose(900)
  expect print.suggested_stop() == 555 and print.doses() == Swatch {}.finished().doses()

  print.wash(0)
  expect drawn(print) == rgb(45, 92, 99) and previewed(print, 0, 0) == rgb(45, 92, 99)
  expect previewed(print, 900, 86_400) == rgb(36, 22, 13)

  print.wash(900)
  print.dry(86_400)
  expect drawn(print) == rgb(36, 22, 13) and previewed(print, 0, 0) == rgb(45, 92, 99)
}

test "a strength that isn't a number from 0 to 1 is refused, and the old one stays" {
  var print = Swatch { depth: 0.5 }.finished()
  print.tone(0.5)
  for strength in [-0.1, 1.1, F64.infinity(), F64.nan(), -5e-324, 1.0 + F64.epsilon()] {
    expect print.tone(strength) fails :bad_strength
    expect drawn(print) == rgb(72, 86, 87)
  }
}

test "a bad strength has a new code, and words of its own" {
  expect Int(Problem.bad_height) == 15 and Int(Problem.bad_strength) == 16
  expect sunprint.describe(16) == "the tea's strength must be a number from 0 to 1"
}

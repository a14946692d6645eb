// Checks that washing and drying never add stain or weaken the blue, going by the images alone.

import ../color/pigment { Color }
import ../sunprint { Print }
import ../units { max_seconds }
import ./sheet { Sheet, equator_at_noon, image, patch }

// A sheet with a pixel of every thickness, after some seconds under an overhead sun.
fn exposed(white: Color, depths: [u8; 2], seconds: u8) -> Print {
  var print = Sheet {
    width: 16,
    height: 16,
    coating: List.filled_by(256, i => u8(i)),
    white,
    strip: [patch(20, 1.0 - F64(depths[0]) / 255.0), patch(200, 1.0 - F64(depths[1]) / 255.0)],
    site: equator_at_noon,
  }.under([])

  print.expose(seconds)
  print
}

type Waits = List<u8> where it.size <= 5

// The images before washing, and after each rinse. The last rinse may go on for years.
fn wash(edit print: Print, rinses: Waits, is_endless: Bool) -> List<List<Color>> {
  var images: List<List<Color>> = [image(print)]
  for seconds in rinses.map(rinse => Int(rinse)) + [if is_endless { max_seconds / 2 } else { 1 }] {
    print.wash(seconds)
    images.push(image(print))
  }

  images
}

// The images before drying, and after each spell of it.
fn dry(edit print: Print, spells: Waits) -> List<List<Color>> {
  var images: List<List<Color>> = [image(print)]
  for seconds in spells.map(spell => Int(spell) * spell) + [max_seconds / 2] {
    print.dry(seconds)
    images.push(image(print))
  }

  images
}

fn is_no_lighter(color: Color, than: Color) -> Bool {
  color.red <= than.red and color.green <= than.green and color.blue <= than.blue
}

test "where there's no blue, washing only lightens, and drying changes nothing" (
  white: Color,
  rinses: Waits,
  is_endless: Bool,
  spells: Waits,
) {
  var print = exposed(white, [0, 0], seconds: 0)
  wet = wash(edit print, rinses, is_endless)
  for k in 1..wet.size {
    for i in 0..256 { expect is_no_lighter(wet[k - 1][i], than: wet[k][i]) }
  }

  for colors in dry(edit print, spells) { expect colors == wet[wet.size - 1] }
}

test "drying never lightens a pixel, toned or not" (
  white: Color,
  depths: [u8; 2],
  seconds: u8,
  rinses: Waits,
  spells: Waits,
  tea: u8,
) {
  var print = exposed(white, depths, seconds)
  print.tone(each(0.0, F64(tea) / 255.0))
  _ = wash(edit print, rinses, is_endless: false)
  images = dry(edit print, spells)
  for k in 1..images.size {
    for i in 0..256 { expect is_no_lighter(images[k][i], than: images[k - 1][i]) }
  }
}

// The least and the most that something can be, since an image's levels are rounded.
type Bounds { least: F64, most: F64 }

fn density(level: u8, white: u8) -> Bounds {
  Bounds {
    least: (F64(white) / (F64(level) + 0.5)).ln(),
    most: (F64(white) / (F64(level) - 0.5)).ln(),
  }
}

// What's left of one density when a multiple of another is taken away.
fn Bounds.less(self, multiple: F64, other: Bounds) -> Bounds {
  Bounds { least: @least - multiple * other.most, most: @most - multiple * other.least }
}

// The stain absorbs 0.175 as much red as blue, so taking that away leaves only the blue's own.
fn blue_in(color: Color, white: Color) -> Bounds {
  density(color.red, white.red).less(0.175, density(color.blue, white.blue))
}

// The blue absorbs 0.29 as much blue as red.
fn stain_in(color: Color, white: Color) -> Bounds {
  density(color.blue, white.blue).less(0.29, density(color.red, white.red))
}

type Tint = u8 where it <= 100

test "no image shows less blue or more stain than an earlier one" (
  tints: [Tint; 3],
  depths: [u8; 2],
  seconds: u8,
  rinses: Waits,
  is_endless: Bool,
  spells: Waits,
) {
  set_time_limit(120s)

  white = Color { red: 255 - tints[0], green: 255 - tints[1], blue: 255 - tints[2] }
  var print = exposed(white, depths, seconds)
  wet = wash(edit print, rinses, is_endless)
  images = wet + dry(edit print, spells)
  for i in 0..256 {
    var blue_so_far = 0.0, stain_so_far = F64.infinity()
    for colors in images {
      (blue, stain) = (blue_in(colors[i], white), stain_in(colors[i], white))
      expect blue.most >= blue_so_far and stain.least <= stain_so_far
      (blue_so_far, stain_so_far) = (max(blue_so_far, blue.least), min(stain_so_far, stain.most))
    }
  }
}

test "ten minutes of washing clears every coat to within one level of white" {
  var print = exposed(Color { red: 255, green: 255, blue: 255 }, [0, 0], seconds: 0)
  print.wash(600)
  expect image(print).all(color => is_no_lighter(Color { red: 254, green: 254, blue: 254 }, color))
}

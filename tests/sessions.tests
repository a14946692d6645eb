// Checks some short sessions whose answers the artist gave.

import ../light/sky { Cloud }
import ../light/sun { Site }
import ../sunprint { Print }
import ../units { sun_second }
import ./sheet { Leaf, Sheet, at, card, image, patch, rgb, sky_limit, white }

fn finish(edit print: Print) {
  print.wash(900)
  print.dry(86_400)
}

test "a bare pixel that's marked has a dose and a stop, and stays white" {
  var print = Sheet { coating: [0] }.under([])
  print.mark([1], 480 * sun_second)
  expect print.forecast_stop(3600) == 555
  print.expose(900)
  expect print.suggested_stop() == 555
  expect (F64(print.doses()[0]) / F64(sun_second)).is_near(778.1, 0.05)
  finish(edit print)
  expect image(print) == [white]
}

test "a strip that pales again gives a paler print for more light" {
  (seconds, color) = each((120, rgb(13, 46, 100)), (900, rgb(56, 106, 154)))
  var print = Sheet { strip: [patch(100, 1.0), patch(480, 0.5)] }.under([])
  print.expose(seconds)
  finish(edit print)
  expect image(print) == [color]
}

test "drying for no time doesn't end the wash, and a dry print's scene and mark can still change" {
  var print = Sheet {}.under([])
  print.expose(900)
  print.wash(60)
  print.dry(0)
  expect print.stage() == :washing
  print.wash(840)
  print.dry(86_400)
  expect image(print) == [rgb(12, 45, 100)]

  (dose, cover) = (print.doses()[0], card(20.0, at(0.5, 0.5)))
  for call in 0..6 {
    match call {
      0 => print.add_cloud(Cloud { start: 0, end: 2000, cover: 1.0 })
      1 => expect print.add_cutout(cover.shape, cover.pose) == 0
      2 => print.move_cutout(0, at(0.5, 0.5, lift_mm: 5.0))
      3 => print.remove_cutout(0)
      4 => {
        print.mark([1], 480 * sun_second)
        expect print.suggested_stop() == 900
      }
      else => {
        print.mark([1], 800 * sun_second)
        expect print.suggested_stop() is none
      }
    }

    expect print.doses()[0] == dose and image(print) == [rgb(12, 45, 100)]
  }
}

test "a cloud that lasts no time, or has no cover, is accepted and changes nothing" {
  var print = Sheet {}.under([]), clear = copy print
  print.add_cloud(Cloud { start: 100, end: 100, cover: 1.0 })
  print.add_cloud(Cloud { start: 0, end: 900, cover: 0.0 })
  print.expose(900)
  clear.expose(900)
  expect print.doses() == clear.doses()
}

test "a card hides the same sky whether its height is from its lift, its curl or both" {
  (lift_mm, curl_mm) = each((0.0, 10.0), (4.0, 6.0), (10.0, 0.0))
  var leaf = card(20.0, at(0.5, 0.5, lift_mm: lift_mm))
  if curl_mm > 0.0 { leaf.heights = List.filled(4, curl_mm) }
  expect Sheet { cover: 1.0 }.shares([leaf])[0].is_near(0.446, sky_limit)
}

test "in the south, a shadow falls to the south at noon, wherever the paper faces" {
  (bearing, x, y) = each((0.0, 20, 30), (90.0, 30, 20))
  site = Site { latitude: -45.0, day: 80, start_time: 43_185, bearing }
  seed = card(1.0, at(20.5, 20.5, lift_mm: 10.0))
  doses = Sheet { width: 41, height: 41, site }.doses([seed])
  expect doses.find_min_by(dose => dose) == y * 41 + x
}

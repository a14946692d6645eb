// Checks the skylight under one large sheet that has many folds, as a caller sees it.

import ../color/curve { Patch }
import ../color/pigment { Color }
import ../light/sky { Cloud }
import ../light/sun { Site }
import ../shade/cutout { Pose, Shape }
import ../sunprint { Paper, Print }

const pixel_mm = 0.25

type Sheet { shape: Shape, heights: List<F64>, pose: Pose }

// A square of `count` cells a side. The functions are given a column and a row.
fn Sheet.new(
  count: Size,
  cell_mm: F64,
  pose: Pose,
  height_mm: fn(Int, Int) -> F64,
  opacity: fn(Int, Int) -> u8,
) -> Sheet {
  cells = List.filled_by(count * count, i => opacity(i % count, i / count))
  heights =
    List.filled_by((count + 1) * (count + 1), i => height_mm(i % (count + 1), i / (count + 1)))
  Sheet { shape: Shape { width: count, height: count, cell_mm, opacity: cells }, heights, pose }
}

fn overcast(side: Size) -> Print {
  white = Color { red: 255, green: 255, blue: 255 }
  var print = Print.new(
    Paper { width: side, height: side, pixel_mm, coating: List.filled(side * side, 255), white },
    [Patch { dose: 1, depth: 1.0 }],
    Site { latitude: 51.5, day: 172, start_time: 12 * 3600, bearing: 0.0 },
  )

  print.add_cloud(Cloud { start: 0, end: 30, cover: 1.0 })
  print
}

// The percentage of the sky that the middle pixel of a square of paper gets.
fn Sheet.printed(self, side: Size) -> F64 {
  var print = overcast(side), open = overcast(1)
  print.curl_cutout(print.add_cutout(@shape, @pose), @heights)
  print.expose(30)
  open.expose(30)
  100.0 * F64(print.doses()[side / 2 * side + side / 2]) / F64(open.doses()[0])
}

// It's over the middle of 80 by 80 pixels.
fn lifted(lift_mm: F64, angle: F64 = 0.0) -> Pose {
  Pose { x_mm: 10.0, y_mm: 10.0, angle, lift_mm }
}

fn pleated_tissue(count: Size, pleat_mm: F64, pose: Pose) -> Sheet {
  Sheet.new(count, 300.0 / F64(count), pose, (x, _) => F64(x % 2) * pleat_mm, (_, _) => 60)
}

test "slanting rays cross several pleats of a lifted tissue, however it's turned" {
  set_time_limit(120s)

  tissue = pleated_tissue(300, 3.0, lifted(50.0, each(0.0, 30.0, 90.0)))
  expect tissue.printed(80).is_near(63.1, 6.0)
}

test "pleats that are lower or finer dim the sky too, and level tissue dims it once" {
  set_time_limit(120s)

  expect pleated_tissue(300, 3.0, lifted(20.0)).printed(80).is_near(57.6, 6.0)
  expect pleated_tissue(600, 2.0, lifted(30.0)).printed(80).is_near(53.0, 6.0)
  expect pleated_tissue(300, 0.0, lifted(50.0)).printed(80).is_near(78.4, 0.15)
}

fn lace(x: Int, y: Int) -> u8 {
  if x % 4 == 0 or y % 4 == 0 { 255 } else { 0 }
}

test "a ray that gets through a hole in pleated lace can be stopped by the next pleat" {
  set_time_limit(120s)

  pleated = Sheet.new(300, 1.0, lifted(50.0), (x, _) => F64(x % 2) * 3.0, lace)
  expect pleated.printed(80).is_near(41.6, 6.0)
}

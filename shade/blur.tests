import ./grid { Grid }

// A ray to the middle of each bin, which makes an even rectangle.
fn rectangle(reach: Point) -> Blur {
  bundles = List.filled_by(bins * bins / bundle_size, i => {
    var bundle = [Ray { start: reach, slope: reach }; bundle_size]
    for k in 0..bundle_size {
      (x, y) = (F64((bundle_size * i + k) % bins) + 0.5, F64((bundle_size * i + k) / bins) + 0.5)
      bundle[k].start = Point {
        x: reach.x * (2.0 * x / F64(bins) - 1.0),
        y: reach.y * (2.0 * y / F64(bins) - 1.0),
      }
    }

    bundle
  })

  Blur.new(reach, bundles, ray => ray.start)
}

// How much of the cell that begins at `cell` is within `reach` of `center`.
fn overlap(cell: Int, center: F64, reach: F64) -> F64 {
  max(0.0, min(F64(cell + 1), center + reach) - max(F64(cell), center - reach))
}

test "a mean matches one that visits every cell" (cells: [u8; 20], x: i8, y: i8, dx: u8, dy: u8) {
  center = Point { x: 2.5 + F64(x) / 20.0, y: 2.0 + F64(y) / 20.0 }
  reach = Point { x: (F64(dx) + 0.1) / 40.0, y: (F64(dy) + 0.1) / 40.0 }
  var expected = 0.0
  for i, cell in cells {
    expected += F64(cell) * overlap(i % 5, center.x, reach.x) * overlap(i / 5, center.y, reach.y)
  }

  picture = AreaTable.new(Grid.new(5, 4, 1.0, 20), cells)
  mean = rectangle(reach).mean(picture, Window { left: 0, right: 5, top: 0, bottom: 4 }, center)
  expect mean.is_near(expected / (4.0 * reach.x * reach.y), 1e-3)
}

test "a speck in the far corner of a large picture isn't lost to rounding" {
  picture = AreaTable.new(Grid.new(300, 300, 1.0, 90_000), List.filled(90_000, u8(255)))
  (cell, center) =
    (Window { left: 299, right: 300, top: 299, bottom: 300 }, Point { x: 299.5, y: 299.5 })
  expect rectangle(Point { x: 1e-6, y: 1e-6 }).mean(picture, cell, center).is_near(255.0, 1e-3)
}

type Few = Int where 1 <= it <= 7

test "a cell's height is blended across and then down" {
  curl =
    Curl.of(Grid.new(2, 1, 5.0, 2), [9, 9], [7.0, 0.0, 8.0, 7.0, 16.0, 40.0]) else panic("curled")
  expect curl.relief.height_at(Point { x: 1.25, y: 0.5 }) == 12.0
  expect curl.relief.height_at(Point { x: 2.0, y: 1.0 }) == 40.0
}

// The height of the surface that has a block's corners and its curvature.
fn smooth_height(curl: Curl, block: Block, cells: Window, place: Point) -> F64 {
  (x, y) = (place.x - F64(cells.left), place.y - F64(cells.top))
  (width, height) = (F64(cells.right - cells.left), F64(cells.bottom - cells.top))
  curl.relief.corners(cells).height_at(x / width, y / height)
    + block.curvature.across * x * (x - width)
    + block.curvature.down * y * (y - height)
}

test "every block is true of all its cells" (
  width: Few,
  height: Few,
  drawn: [u8; 64],
  is_clear: [Bool; 49],
) {
  heights = List.filled_by((width + 1) * (height + 1), i => F64(drawn[i] / 4))
  opacity = List.filled_by(width * height, i => if is_clear[i] { u8(0) } else { u8(1) })
  curl = Curl.of(Grid.new(width, height, 1.0, opacity.size), opacity, heights) else return
  expect curl.extent(curl.top_tier(), 0, 0)
    == Window { left: 0, right: width, top: 0, bottom: height }
  for tier in 0..=curl.top_tier() {
    for i in 0..opacity.size {
      (x, y) = (i % width, i / width)
      (block, cells) = (curl.block(tier, x, y), curl.extent(tier, x, y))
      expect cells.has(x, y)
      expect is_clear[i] or block.stops_light
      expect is_clear[i] or not curl.relief.raises(x, y) or block.has_raised_leaf
      for corner in 0..4 {
        (column, row) = (x + corner % 2, y + corner / 2)
        mm = heights[row * (width + 1) + column]
        expect block.low_mm <= mm <= block.high_mm
      }

      for step in 0..9 {
        place = Point { x: F64(x) + F64(step % 3) / 2.0, y: F64(y) + F64(step / 3) / 2.0 }
        smooth_mm = smooth_height(curl, block, cells, place)
        expect curl.relief.height_at(place).is_near(smooth_mm, block.roughness_mm + 1e-9)
      }
    }
  }
}

test "a twisted sheet is one smooth block, however many cells it has" {
  heights = List.filled_by(12 * 6, i => 0.5 * F64(i % 12 * (i / 12)))
  curl = Curl.of(Grid.new(11, 5, 1.0, 55), List.filled(55, 255), heights) else panic("curled")
  block = curl.block(curl.top_tier(), 0, 0)
  expect block.roughness_mm <= 1e-12 and block.curvature.twist == 0.5
}

test "a trough is one block that's only as rough as its cells" {
  heights = List.filled_by(12 * 6, i => 0.5 * F64(i % 12 - 4).powi(2))
  curl = Curl.of(Grid.new(11, 5, 1.0, 55), List.filled(55, 255), heights) else panic("curled")
  expect curl.block(curl.top_tier(), 0, 0).roughness_mm.is_near(0.125, 1e-9)
}

test "pleats never pass for smooth unless they're gentle, and then only from afar" {
  depth_mm = each(0.02, 0.5)
  heights = List.filled_by(9 * 9, i => depth_mm * F64(i % 9 % 2))
  curl = Curl.of(Grid.new(8, 8, 1.0, 64), List.filled(64, 255), heights) else panic("curled")
  expected = if depth_mm < 0.04 { 0.25 } else { F64.infinity() }
  expect curl.block(curl.top_tier(), 0, 0).smooth_from_mm == expected
}

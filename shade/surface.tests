import ../tests/numbers { scattered }
import ./grid { Grid }

fn curl_of(width: Side, height: Side, opacity: [u8], heights: [F64]) -> Curl {
  Curl.of(Grid.new(width, height, 1.0, opacity.size), opacity, heights) else panic("it's curled")
}

fn traced(surface: Surface, fan: Fan) -> List<F32> {
  var lights = List.filled(fan.slopes.size, F32(1))
  surface.filter(edit lights, fan, 0.0, 2e6, may_smooth: false)
  lights
}

const rightward = Point { x: 1.0, y: 0.0 }

test "a ray is dimmed by each slope of a ridge that it goes through" {
  ridge = curl_of(2, 1, [51, 153], [0.0, 4.0, 0.0, 0.0, 4.0, 0.0])
  fan = Fan { start: Point { x: -1.0, y: 0.5 }, heading: rightward, slopes: [0.0, 0.49, 0.51, 9.0] }
  expect traced(Surface.new(ridge, 0.0, true), fan) == [1.0, 1.0, F32(0.8) * 0.4, F32(0.8) * 0.4]
}

test "a ray can go through one twisted cell twice" {
  saddle = curl_of(1, 1, [51], [0.0, 4.0, 4.0, 0.0])
  fan = Fan {
    start: Point { x: -1.0, y: -1.0 },
    heading: Point { x: 1.0, y: 1.0 },
    slopes: [0.5, 1.0],
  }

  expect traced(Surface.new(saddle, 0.0, true), fan) == [1.0, F32(0.8) * 0.8]
}

test "a ray that starts under a flat cell is dimmed by it only if all the cells count" {
  (hinge, counts_all) =
    (curl_of(2, 1, [51, 255], [0.0, 0.0, 1.0, 0.0, 0.0, 1.0]), each(true, false))
  fan = Fan { start: Point { x: 0.5, y: 0.5 }, heading: rightward, slopes: [0.0, 1.0, 2.0] }
  flat: F32 = if counts_all { 0.8 } else { 1.0 }
  expect traced(Surface.new(hinge, 0.0, counts_all), fan) == [flat, flat, 0.0]
}

// Goes along a ray in small steps, and looks at which side of the surface it's on after each.
// Returns none if it passes too near a border or a fold for that to tell.
fn marched(surface: Surface, fan: Fan, slope: F64) -> F64? {
  grid = surface.curl.cells()
  var light = 1.0, last: (Int?, F64) = (none, 0.0)
  for step in 0..600 {
    (place, ray_mm) = (fan.place(F64(step) * 0.02), F64(step) * 0.02 / slope)
    is_inside = 0.0 <= place.x < F64(grid.width) and 0.0 <= place.y < F64(grid.height)
    cell: Int? = if is_inside {
      place.y.to_int_clamped() * grid.width + place.x.to_int_clamped()
    } else {
      none
    }

    gap_mm = ray_mm - surface.height_at(place)
    if cell != last.0 and step > 0 and min(gap_mm.abs(), last.1.abs()) < 0.2 + 0.02 / slope {
      return none
    }

    if cell is some(i) and cell == last.0 and (gap_mm > 0.0) != (last.1 > 0.0) {
      light *= 1.0 - F64(surface.opacity[i]) / 255.0
    }

    last = (cell, gap_mm)
  }

  light
}

test "rays through any crumpled film lose what a march along each one finds" (
  corners: [u8; 30],
  way: [u8; 3],
  is_lifted: Bool,
) {
  set_time_limit(120s)

  heights = List.filled_by(30, i => 3.0 * scattered(corners[i], i * i))
  film = curl_of(5, 4, List.filled_by(20, i => u8(i % 7 * 20)), heights)
  surface = Surface.new(film, if is_lifted { 1.5 } else { 0.0 }, true)
  angle = (360.0 * scattered(way[2], 3)).to_radians()
  fan = Fan {
    start: Point { x: 7.0 * scattered(way[0], 1) - 1.0, y: 6.0 * scattered(way[1], 2) - 1.0 },
    heading: Point { x: angle.cos(), y: angle.sin() },
    slopes: [0.1, 0.5, 1.0, 1.5, 2.0, 4.0],
  }

  for k, light in traced(surface, fan) {
    expected = marched(surface, fan, fan.slopes[k]) else continue
    expect F64(light).is_near(expected, 1e-6)
  }
}

test "no ray gets out from under an opaque tent, even along its borders and through its corners" (
  corners: [u8; 9],
) {
  heights = List.filled_by(25, i => {
    (x, y) = (i % 5, i / 5)
    if x % 4 == 0 or y % 4 == 0 { 0.0 } else { 0.5 + F64(corners[(y - 1) * 3 + x - 1] % 4) / 2.0 }
  })

  tent = curl_of(4, 4, List.filled(16, 255), heights)
  for i in 0..9 * 25 {
    start = Point { x: F64(i % 3 + 2) / 2.0, y: F64(i / 3 % 3 + 2) / 2.0 }
    heading = Point { x: F64(i / 9 % 5 - 2) / 2.0, y: F64(i / 45 - 2) / 2.0 }
    fan = Fan { start, heading, slopes: [0.0, 0.5, 1.0, 2.0, 1e9] }
    expect traced(Surface.new(tent, 0.0, true), fan).all(light => light == 0.0)
  }
}

fn sky_with(clouds: [Cloud]) -> Sky {
  var sky = Sky.new(Site { latitude: 40.0, day: 150, start_time: 36_000, bearing: 0.0 })
  for cloud in clouds { sky.add_cloud(cloud) }
  sky
}

fn Sky.light_at(self, second: Seconds) -> Light { @step(second, second + 1).lights[0] }

fn total(light: Light) -> Int { light.direct + light.diffuse }

test "a step ends when the sun moves, or when the time is up" {
  sky = sky_with([])
  expect sky.step(0, 100).lights.size == 30
  expect sky.step(50, 100).lights.size == 10
  expect sky.step(90, 100).lights.size == 10
}

test "a cloud hides the sun from its start until just before its end" {
  lights = sky_with([Cloud { start: 3, end: 6, cover: 1.0 }]).step(2, 7).lights
  expect lights.map(light => light.direct == 0) == [false, true, true, true, false]
}

test "full cloud leaves a quarter of the light" {
  overcast = sky_with([Cloud { start: 0, end: Int.max_value(), cover: 1.0 }]).light_at(0)
  expect (total(overcast) - total(sky_with([]).light_at(0)) / 4).abs() <= 1
}

test "two half clouds stop three quarters of the sun" {
  half = Cloud { start: 0, end: 9, cover: 0.5 }
  expect sky_with([half, half]).light_at(0) == sky_with([Cloud { ..half, cover: 0.75 }]).light_at(0)
}

test "no clouds make the day brighter" (spans: List<(u8, u8, u8)>, second: u8) {
  clouds = spans.map(((start, length, cover)) => {
    Cloud { start, end: Int(start) + length, cover: F64(cover) / 255.0 }
  })

  expect total(sky_with(clouds).light_at(second)) <= total(sky_with([]).light_at(second))
}

test "a cloud that makes no sense is refused" {
  expect sky_with([Cloud { start: each(-1, 6), end: 5, cover: 0.5 }]) fails :bad_cloud
  expect sky_with([Cloud { start: 0, end: 5, cover: each(-0.1, 1.1, F64.nan()) }]) fails :bad_cloud
}

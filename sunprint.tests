import ./units { max_seconds, sun_second }

// The sun is overhead here, to within a fraction of a degree.
const equator_at_noon = Site { latitude: 0.0, day: 80, start_time: 43_200, bearing: 0.0 }

// A fully coated sheet with pixels of 1 mm.
fn paper(width: Size, height: Size) -> Paper {
  Paper { width, height, pixel_mm: 1.0, coating: List.filled(width * height, 255) }
}

fn sheet(width: Size, height: Size, site: Site = equator_at_noon) -> Print {
  Print.new(paper(width, height), site)
}

fn Print.sun_seconds(self, x: Int, y: Int) -> F64 {
  F64(@doses()[y * @paper.width + x]) / F64(sun_second)
}

test "a minute under an overhead sun gives a minute of full sun" {
  var print = sheet(3, 2)
  print.expose(60)
  expect print.exposed_seconds() == 60
  expect print.sun_seconds(each(0..3), each(0..2)).is_near(60.0, 0.01)
}

test "the dose stops growing at sunset, and grows again at dawn" {
  var print = sheet(1, 1, Site { ..equator_at_noon, start_time: 17 * 3600 })
  print.expose(3600)
  at_sunset = print.doses()[0]
  print.expose(12 * 3600)
  expect at_sunset > 0 and print.doses()[0] == at_sunset
  print.expose(3600)
  expect print.doses()[0] > at_sunset
}

test "paper of the wrong size is refused" {
  expect Print.new(
    Paper { ..paper(2, 2), width: each(0, 3, Int.max_value()) },
    equator_at_noon,
  ) fails :bad_size
  expect Print.new(Paper { ..paper(2, 2), width: -2, height: -2 }, equator_at_noon) fails :bad_size
  expect Print.new(
    Paper { ..paper(2, 2), pixel_mm: each(0.0, F64.nan()) },
    equator_at_noon,
  ) fails :bad_length
}

test "time can't run backward, or overflow" {
  var print = sheet(1, 1)
  print.expose(1)
  expect print.expose(each(-1, max_seconds, Int.max_value())) fails :bad_duration
  expect print.exposed_seconds() == 1
}

test "a cloud dims only the seconds that are still to come" {
  var print = sheet(1, 1)
  print.expose(20)
  print.add_cloud(Cloud { start: 0, end: 60, cover: 1.0 })
  print.expose(50)
  expect print.sun_seconds(0, 0).is_near(20.0 + 40.0 / 4.0 + 10.0, 0.01)
}

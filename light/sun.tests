const noon = 43_200
const london_in_june = Site { latitude: 51.5, day: 172, start_time: noon, bearing: 0.0 }

fn elevation(sun: Sun) -> F64 { sun.z.asin().to_degrees() }

test "the noon sun is as high as the almanac says" {
  expect elevation(london_in_june.sun(0.0)).is_near(61.9, 0.2)
  expect elevation(Site { ..london_in_june, day: 355 }.sun(0.0)).is_near(15.1, 0.2)
  expect elevation(Site { ..london_in_june, latitude: -33.9, day: 355 }.sun(0.0)).is_near(79.5, 0.2)
}

test "a northern sun goes from the east through the south to the west" {
  dawn = Site { ..london_in_june, start_time: 6 * 3600 }
  expect dawn.sun(0.0).x > 0.9
  expect dawn.sun(6.0 * 3600.0).x.abs() < 1e-9 and dawn.sun(6.0 * 3600.0).y > 0.4
  expect dawn.sun(12.0 * 3600.0).x < -0.9
}

test "with the paper's top to the east, the southern sun is on its right" {
  sun = Site { ..london_in_june, bearing: 90.0 }.sun(0.0)
  expect sun.x > 0.4 and sun.y.abs() < 1e-9
}

test "an overhead sun gives full light, and a set one gives none" {
  overhead = Sun { x: 0.0, y: 0.0, z: 1.0 }.clear_daylight()
  expect (overhead.direct + overhead.diffuse).is_near(1.0, 1e-12)
  expect london_in_june.sun(F64(noon)).clear_daylight() == Daylight { direct: 0.0, diffuse: 0.0 }
}

test "anywhere and at any time, the light is between none and full" (
  latitude: i8,
  bearing: u8,
  elapsed: u32,
) {
  site = Site { ..london_in_june, latitude: F64(latitude) * 90.0 / 128.0, bearing: F64(bearing) }
  sun = site.sun(F64(elapsed))
  expect (sun.x * sun.x + sun.y * sun.y + sun.z * sun.z).is_near(1.0, 1e-9)

  light = sun.clear_daylight()
  expect light.direct >= 0.0 and light.diffuse >= 0.0 and light.direct + light.diffuse <= 1.0 + 1e-9
}

test "a site that's out of range is refused" {
  expect london_in_june.validate() succeeds
  expect Site { ..london_in_june, latitude: each(90.5, F64.nan()) }.validate() fails :bad_site
  expect Site { ..london_in_june, day: each(0, 367) }.validate() fails :bad_site
  expect Site { ..london_in_june, start_time: each(-1, 86_400) }.validate() fails :bad_site
  expect Site { ..london_in_june, bearing: F64.infinity() }.validate() fails :bad_site
}

import ./tests/sheet as shared { at, cells, equator_at_noon, image, white }
import ./units { max_seconds }

const strip: [Patch; 2] = [
  Patch { dose: 100 * units.sun_second, depth: 0.6 },
  Patch { dose: 300 * units.sun_second, depth: 1.0 },
]

// A fully coated sheet with pixels of 1 mm.
fn paper(width: Size, height: Size) -> Paper {
  Paper { width, height, pixel_mm: 1.0, coating: List.filled(width * height, 255), white }
}

fn sheet(width: Size, height: Size, site: Site = equator_at_noon) -> Print {
  Print.new(paper(width, height), strip, site)
}

fn Print.sun_seconds(self, x: Int, y: Int) -> F64 {
  F64(@doses()[y * @paper.width + x]) / F64(units.sun_second)
}

test "a minute under an overhead sun gives a minute of full sun" {
  var print = sheet(3, 2)
  print.expose(60)
  expect print.exposed_seconds() == 60
  expect print.sun_seconds(each(0..3), each(0..2)).is_near(60.0, 0.01)
}

test "the dose stops growing at sunset, and grows again at dawn" {
  var print = sheet(1, 1, Site { ..equator_at_noon, start_time: 17 * 3600 })
  print.expose(3600)
  at_sunset = print.doses()[0]
  print.expose(12 * 3600)
  expect at_sunset > 0 and print.doses()[0] == at_sunset
  print.expose(3600)
  expect print.doses()[0] > at_sunset
}

test "paper of the wrong size is refused" {
  expect Print.new(
    Paper { ..paper(2, 2), width: each(0, 3, Int.max_value()) },
    strip,
    equator_at_noon,
  ) fails :bad_size
  expect Print.new(
    Paper { ..paper(2, 2), width: -2, height: -2 },
    strip,
    equator_at_noon,
  ) fails :bad_size
  expect Print.new(
    Paper { ..paper(2, 2), pixel_mm: each(0.0, F64.nan()) },
    strip,
    equator_at_noon,
  ) fails :bad_length
}

test "time can't run backward, or overflow" {
  var print = sheet(1, 1)
  print.expose(1)
  expect print.expose(each(-1, max_seconds, Int.max_value())) fails :bad_duration
  expect print.exposed_seconds() == 1
}

test "a cloud dims only the seconds that are still to come" {
  var print = sheet(1, 1)
  print.expose(20)
  print.add_cloud(Cloud { start: 0, end: 60, cover: 1.0 })
  print.expose(50)
  expect print.sun_seconds(0, 0).is_near(20.0 + 40.0 / 4.0 + 10.0, 0.01)
}

// Draws the pixels that have had no light as #, with a / after each row.
fn Print.silhouette(self) -> Text {
  var picture = ""
  for i, dose in @doses() {
    picture.add(if dose == 0 { "#" } else { "." })
    if (i + 1) % @paper.width == 0 { picture.add("/") }
  }

  picture
}

test "a flat cutout leaves its own outline, and turns clockwise" {
  corner = Shape { width: 3, height: 2, cell_mm: 1.0, opacity: [255, 255, 255, 255, 0, 0] }
  var print = sheet(7, 3)
  _ = print.add_cutout(corner, at(1.5, 1.0))
  _ = print.add_cutout(corner, Pose { ..at(6.0, 1.5), angle: each(90.0, -270.0) })
  print.expose(100)
  expect print.silhouette() == "###..##/#.....#/......#/"
}

test "a coarse cutout that hangs over the edge is dark right to its rim" {
  var print = sheet(4, 3)
  _ = print.add_cutout(cells(1, 1, 4.0), at(0.0, 0.0))
  print.expose(100)
  expect print.silhouette() == "##../##../..../"
}

test "translucent cutouts each take their share" {
  var print = sheet(3, 1)
  _ = print.add_cutout(cells(2, 1, 1.0, opacity: 102), at(1.0, 0.5))
  _ = print.add_cutout(cells(1, 1, 1.0, opacity: 102), at(0.5, 0.5))
  print.expose(100)
  expect print.sun_seconds(0, 0).is_near(36.0, 0.01) and print.sun_seconds(1, 0).is_near(60.0, 0.01)
}

test "a cutout that's shifted and then removed leaves a ghost in each place" {
  var print = sheet(3, 1)
  id = print.add_cutout(cells(1, 1, 1.0), at(0.5, 0.5))
  print.expose(10)
  print.move_cutout(id, at(1.5, 0.5))
  print.expose(20)
  print.remove_cutout(id)
  print.expose(40)
  expect [0, 1, 2].map(x => print.sun_seconds(x, 0).round()) == [60.0, 50.0, 70.0]
}

test "a removed cutout's id is never good again" {
  var print = sheet(1, 1)
  id = print.add_cutout(cells(1, 1, 1.0), at(0.0, 0.0))
  print.remove_cutout(id)
  expect print.add_cutout(cells(1, 1, 1.0), at(0.0, 0.0)) != id
  expect print.move_cutout(each(id, -1, 99), at(0.0, 0.0)) fails :no_such_cutout
  expect print.remove_cutout(id) fails :no_such_cutout
}

test "a cutout that makes no sense is refused" {
  var print = sheet(1, 1)
  expect print.add_cutout(Shape { ..cells(2, 2, 1.0), width: 3 }, at(0.0, 0.0)) fails :bad_size
  expect print.add_cutout(cells(2, 2, -1.0), at(0.0, 0.0)) fails :bad_length
  expect print.add_cutout(cells(1, 1, 1.0), at(each(F64.nan(), 2e6), 0.0)) fails :bad_pose
  expect print.add_cutout(cells(1, 1, 1.0), Pose {
    ..at(0.0, 0.0),
    angle: F64.nan(),
  }) fails :bad_pose

  expect print.add_cutout(
    cells(1, 1, 1.0),
    at(0.0, 0.0, lift_mm: each(-0.1, F64.infinity())),
  ) fails :bad_pose
}

fn Print.darkest(self) -> (Int, Int) {
  i = @doses().find_min_by(dose => dose) else panic("a print has pixels")
  (i % @paper.width, i / @paper.width)
}

test "a lifted cutout's shadow moves from west to east through the day" {
  // At 9 and at 15 the sun is 45 degrees up, so the shadow is as far away as the cutout is high.
  for (hour, x) in [(9, 0), (12, 10), (15, 20)] {
    var print = sheet(21, 3, Site { ..equator_at_noon, start_time: hour * 3600 })
    _ = print.add_cutout(cells(1, 1, 1.0), at(10.5, 1.5, lift_mm: 10.0))
    print.expose(30)
    expect print.darkest() == (x, 1)
  }
}

test "a cutout that's beside the paper can still shade it" {
  var print = sheet(3, 9, Site { ..equator_at_noon, latitude: 45.0 })
  _ = print.add_cutout(cells(1, 1, 1.0), at(1.5, 22.5, lift_mm: 20.0))
  print.expose(30)
  expect print.darkest() == (1, 2)
}

test "under cloud, the higher a leaf is, the more light creeps beneath it" {
  doses = [0.0, 1.0, 4.0, 16.0].map(lift_mm => {
    var print = sheet(1, 1)
    print.add_cloud(Cloud { start: 0, end: 60, cover: 1.0 })
    _ = print.add_cutout(cells(8, 8, 1.0), at(0.5, 0.5, lift_mm: lift_mm))
    print.expose(60)
    print.doses()[0]
  })

  expect 0 == doses[0] and doses[0] < doses[1] < doses[2] < doses[3] < 15 * units.sun_second
}

// A row of pixels that are bare, thinly coated and fully coated.
fn swatches() -> Print {
  Print.new(Paper { ..paper(3, 1), coating: [0, 100, 255] }, strip, equator_at_noon)
}

test "fresh coating is yellow, and darkens in the sun, most where it's thickest" {
  var print = swatches()
  fresh = image(print)
  expect fresh[2].red > 200 and fresh[2].green > 200 and fresh[2].blue < 120

  print.expose(300)
  exposed = image(print)
  expect exposed[2].red < exposed[1].red < fresh[1].red
  expect fresh[0] == white and exposed[0] == white
}

test "an image of the wrong size is refused" {
  var colors = List.filled(each(0, 2, 4), white)
  expect swatches().draw(edit colors) fails :bad_size
}

test "washing clears the yellow, and drying deepens the blue" {
  var print = sheet(2, 1)
  _ = print.add_cutout(cells(1, 1, 1.0), at(0.5, 0.5))
  print.expose(400)
  print.wash(1200)
  wet = image(print)
  print.dry(24 * 3600)
  dry = image(print)
  expect wet[0] == white and dry[0] == white
  expect dry[1].red < wet[1].red and dry[1].green < wet[1].green and dry[1].blue < wet[1].blue
  expect dry[1] == Color { red: 12, green: 45, blue: 100 }
}

test "a short rinse leaves a stain in a thick coat, which drying doesn't remove" {
  var print = swatches()
  print.wash(240)
  print.dry(24 * 3600)
  stains = image(print).map(color => white.blue - color.blue)
  expect stains[1] <= 1 and stains[2] > 10
}

test "a preview shows what washing and drying then give" (wash_seconds: u8, dry_seconds: u16) {
  var print = swatches(), preview = List.filled(3, white)
  print.expose(90)
  print.preview(1 + Int(wash_seconds), dry_seconds, edit preview)
  print.wash(1)
  print.wash(wash_seconds)
  print.dry(dry_seconds)
  expect image(print) == preview
}

test "a preview can look back at the unwashed print" {
  var print = swatches(), preview = List.filled(3, white)
  unwashed = image(print)
  print.wash(60)
  print.preview(0, 0, edit preview)
  expect preview == unwashed
  expect print.preview(0, 1, edit preview) fails :not_washed
  expect print.preview(-1, 0, edit preview) fails :bad_duration
}

test "the stages only go forward" {
  var print = swatches()
  print.wash(0)
  expect print.stage() == :exposing
  expect print.dry(1) fails :not_washed
  print.wash(1)
  expect print.stage() == :washing
  expect print.expose(1) fails :already_washed
  print.dry(1)
  expect print.stage() == :drying
  expect print.wash(1) fails :already_drying
  expect print.expose(1) fails :already_washed
}

// With the sun a little off the zenith, this takes exactly `seconds` to reach on open paper.
fn almost(seconds: Int) -> Int { seconds * units.sun_second - units.sun_second / 2 }

test "the suggestion comes at the second of the target, and stays there" {
  var print = sheet(1, 1)
  print.mark([1], almost(47))
  print.expose(46)
  expect print.suggested_stop() is none
  print.expose(each(1, 500))
  expect print.suggested_stop() == 47
  print.expose(100)
  expect print.suggested_stop() == 47
}

test "a dose that equals the target has reached it" {
  var trial = sheet(1, 1), print = sheet(1, 1)
  seconds = each(1, 29, 30, 31)
  extra = each(0, 1)
  trial.expose(seconds)
  print.mark([1], trial.doses()[0] + extra)
  print.expose(100)
  expect print.suggested_stop() == seconds + extra
}

test "only marked pixels count, and one in the dark halves the mean of two" {
  var print = sheet(3, 1)
  _ = print.add_cutout(cells(1, 1, 1.0), at(0.5, 0.5))
  print.mark([255, 1, 0], almost(50))
  print.expose(200)
  expect print.suggested_stop() == 100
}

test "a new mark replaces the old one, and counts the light so far" {
  var print = sheet(1, 1)
  print.expose(40)
  expect print.suggested_stop() is none
  print.mark([1], each(0, almost(10)))
  expect print.suggested_stop() == 40
  print.mark([1], almost(55))
  expect print.suggested_stop() is none
  print.expose(40)
  expect print.suggested_stop() == 55
}

test "a mark that makes no sense is refused" {
  var print = sheet(2, 1)
  expect print.mark([1], 5) fails :bad_size
  expect print.mark([0, 0], 5) fails :empty_mark
  expect print.mark([1, 1], each(-1, Int.max_value())) fails :bad_target
}

test "a forecast sees the clouds that are coming, and as far ahead as it's asked to" {
  var print = sheet(1, 1)
  print.mark([1], almost(50))
  print.expose(10)
  expect print.forecast_stop(40) == 50 and print.forecast_stop(39) is none
  print.add_cloud(Cloud { start: 20, end: 60, cover: 1.0 })
  expect print.forecast_stop(1000) == 80
  print.expose(500)
  expect print.forecast_stop(0) == 80
}

test "a forecast waits for a shadow to move off the mark" {
  var print = sheet(3, 3)
  _ = print.add_cutout(cells(2, 2, 1.0), at(1.5, 1.5, lift_mm: 100.0))
  print.mark([0, 0, 0, 0, 1, 0, 0, 0, 0], almost(300))
  forecast = print.forecast_stop(3600)
  print.expose(3600)
  expect forecast is some(second) and second > 350
  expect print.suggested_stop() == forecast
}

test "a forecast for a mark that's wholly covered answers at once, however far it looks" {
  var print = sheet(1, 1)
  _ = print.add_cutout(cells(1, 1, 1.0), at(0.5, 0.5))
  print.mark([1], 1)
  expect print.forecast_stop(max_seconds) is none
}

test "a forecast needs a mark, and a print that's still in the sun" {
  var print = sheet(1, 1)
  expect print.forecast_stop(10) fails :no_mark
  print.mark([1], 5)
  expect print.forecast_stop(-1) fails :bad_duration
  print.wash(1)
  expect print.forecast_stop(10) fails :already_washed
}

test "each problem's code is described as that problem" {
  problem = each(Problem.all)
  expect describe(u8(Int(problem))) == problem.message
  expect describe(each(u8(Problem.all.size), 255)) != problem.message
}

test "a shape that's over 10 km wide or tall is refused, and uses up no id" {
  var print = sheet(5, 1), untroubled = sheet(5, 1)
  vast =
    each(cells(4096, 1, 1e6), cells(11, 1, 1e6), cells(1, 11, 1e6), cells(1, 20, 500_000.000001))

  expect print.add_cutout(vast, at(2.5, 0.5, lift_mm: each(0.0, 5.0))) fails :bad_length
  print.expose(30)
  untroubled.expose(30)
  expect print.doses() == untroubled.doses()
  expect print.add_cutout(cells(20, 20, 500_000.0), at(2.5, 0.5)) == 0
}

test "a vast shape is refused for its other faults first" {
  var print = sheet(1, 1)
  vast = cells(11, 1, 1e6)
  expect print.add_cutout(Shape { ..vast, width: 12 }, at(0.0, 0.0)) fails :bad_size
  expect print.add_cutout(vast, at(2e6, 0.0)) fails :bad_pose
}

test "paper may be over 10 km wide" {
  expect Print.new(Paper { ..paper(11, 1), pixel_mm: 1e6 }, strip, equator_at_noon).doses().size
    == 11
}

test "a forecast comes true for a mark that's far down the sheet, under several lifted cards" {
  var print = sheet(3, 150)
  for lift_mm in [2.0, 2.0, 30.0] {
    _ = print.add_cutout(cells(9, 9, 1.0), at(1.5, 90.0 + lift_mm, lift_mm: lift_mm))
  }

  first = each(47, 95, 96)
  print.mark(List.filled_by(450, i => u8(Int(first <= i / 3 < first + 2))), almost(20))
  forecast = print.forecast_stop(900)
  print.expose(900)
  expect forecast is not none and print.suggested_stop() == forecast
}

import shading { Vec2, vec2 }
import test_tabs { TestColor, css }
import ../fender
import ../geometry { pixel_in }
import ../grain { Soil }
import ../grains { Grains }
import ../tooth
import ../trail
import ../viewing { Viewing, window }

with test_tabs

fn Viewing.look(edit self) {
  @tab.set_gpu_drawing(true)
  @run(2)
}

fn Viewing.pixel_of(self, place: Vec2) -> Vec2 {
  pixel_in(@twin.camera.shot(@twin.world.bike, window, 0), window, place)
}

fn Viewing.color_at(self, place: Vec2) -> TestColor {
  pixel = @pixel_of(place)
  @tab.color_at(css("canvas"), F64(pixel.x), F64(pixel.y))
}

// The place is measured from the rear hub, along the bike.
fn Viewing.color_on_bike(self, x: F32, y: F32) -> TestColor {
  @color_at(@twin.world.bike.rear.hub + vec2(x, y).rotate(@twin.world.bike.heading()))
}

fn Viewing.color_in_ground(self, column: Int, depth: Int) -> TestColor {
  @color_at(vec2(F32(column) + 0.5, F32(trail.ground_height(@twin.world.grains, column) - depth)))
}

// The share of these places that show the right color. The bike hides some grains.
fn Viewing.share_showing(self, places: [Vec2], is_right: fn(TestColor) -> Bool) -> F32 {
  seen = places.filter(place => @is_in_view(place))
  expect seen.size >= 4
  step = seen.size.ceil_div(8)
  tried = List.filled_by(seen.size / step, k => seen[k * step])
  F32(tried.count(place => is_right(@color_at(place)))) / F32(tried.size)
}

// The panels cover the top of the window, and the throttle covers its bottom.
fn Viewing.is_in_view(self, place: Vec2) -> Bool {
  pixel = @pixel_of(place)
  5 < pixel.x < window.x - 5 and 255 < pixel.y < window.y - 40
}

fn Viewing.flying(self, soil: Soil) -> List<Vec2> {
  behind = @twin.world.bike.rear.hub.x - 72
  air = @twin.world.grains.air.filter(it => it.grain.soil == soil)
  air.map(it => it.flight.position()).filter(place => place.x < behind)
}

fn is_clay(it: TestColor) -> Bool { it.r > 80 and it.r > it.g + 30 and it.r > it.b + 45 }

fn is_black(it: TestColor) -> Bool { it.r < 70 and it.g < 70 and it.r <= it.b < 80 }

fn is_yellow(it: TestColor) -> Bool { it.r > 190 and it.g > 140 and it.b < 80 }

fn is_blue(it: TestColor) -> Bool { it.b > it.r + 90 }

fn is_white(it: TestColor) -> Bool { it.r > 215 and it.g > 215 and it.b > 200 }

fn is_gray(it: TestColor) -> Bool { it.b > 75 and (it.r - it.b).abs() < 28 and (it.g - it.r) < 4 }

fn is_water(it: TestColor) -> Bool { it.b > it.r + 25 and it.b >= it.g }

test "the first screen has a rider on a clean bike, on a trail in a forest" {
  set_time_limit(8m)
  var page = Viewing()
  page.look()

  sky = page.color_on_bike(40, 170)
  expect sky.b > sky.r + 10
  expect is_clay(page.color_in_ground(260, 4)) and not is_clay(page.color_in_ground(20, 4))
  expect page.color_in_ground(260, 35).r < 90

  // The flag's pole is brown, and the forest behind it is green.
  pole = page.color_at(vec2(270, 110))
  expect pole.r < 150 and pole.r > pole.b + 30

  expect is_yellow(page.color_on_bike(52, 91))
  expect is_blue(page.color_on_bike(80, 18))
  expect is_white(page.color_on_bike(-20, 62))
  for wheel in [page.twin.world.bike.rear, page.twin.world.bike.front] {
    // Sector 160 is the middle of a knob, and 168 is the middle of a groove.
    expect is_black(page.color_at(wheel.hub + wheel.outward(160) * 44))
    expect not is_black(page.color_at(wheel.hub + wheel.outward(168) * 44))
  }
}

test "a gentle ride into the clay packs both tires, and leaves a print" {
  set_time_limit(8m)
  var page = Viewing()
  page.hold(0.35)
  page.run(80)
  page.look()

  (grains, bike) = (page.twin.world.grains, page.twin.world.bike)
  for wheel in [bike.rear, bike.front] {
    packed =
      List.filled_by(wheel.surface.size, k => k).filter(k => grains.pile(wheel.surface, k).size > 1)
    expect page.share_showing(packed.map(sector => wheel.place_of(sector, 1)), is_clay) > 0.7
  }

  // The knobs have turned with the wheel, and so has the mud between them.
  knobs = List.filled_by(20, k => bike.front.hub + bike.front.outward(k * 14 + 6) * 44)
  expect page.share_showing(knobs, is_black) > 0.8

  // Just below the old surface, there's clay in the ridges and none in the dents.
  columns = List.filled_by(120, k => trail.column_at(bike.rear.hub.x) - 60 - k)
  ridges = columns.filter(it => [it - 1, it, it + 1].all(near => rise_at(grains, near) >= -1))
  dents = columns.filter(it => [it - 1, it, it + 1].all(near => rise_at(grains, near) <= -4))
  expect page.share_showing(ridges.map(just_below_surface), is_clay) == 1
  expect page.share_showing(dents.map(just_below_surface), is_clay) == 0
}

fn rise_at(grains: Grains, column: Int) -> Int {
  trail.ground_height(grains, column) - trail.laid_height(column)
}

fn just_below_surface(column: Int) -> Vec2 {
  vec2(F32(column) + 0.5, F32(trail.laid_height(column)) - 2)
}

test "a sprint throws clay in the air and on the fender, and then sprays through a puddle" {
  set_time_limit(8m)
  var page = Viewing()
  page.hold(0.95)
  page.run(85)
  page.look()

  bike = page.twin.world.bike
  splats = fender.spatter(page.twin.world.grains).filter(it => it.grain.soil == :clay)
  expect page.share_showing(splats.map(it => bike.rear.hub + it.at.rotate(bike.heading())), is_clay)
    > 0.7
  expect page.share_showing(page.flying(:clay), is_clay) > 0.7
  puddle = List.filled_by(8, k => vec2(F32(1050 + k * 10), -3))
  expect page.share_showing(puddle, is_water) == 1

  page.tab.set_gpu_drawing(false)
  page.run(33)
  page.look()
  expect page.share_showing(page.flying(:water), is_water) > 0.6
  gravel = List.filled_by(8, k => just_below_surface(1520 + k * 5) - vec2(0, 3))
  expect page.share_showing(gravel, is_gray) > 0.8
}

test "the close-up enlarges the wheel, and the picture comes back after the GPU is lost" {
  set_time_limit(8m)
  var page = Viewing()
  page.tab.click("Close-up")
  page.is_close = true
  page.run(20)
  page.tab.lose_gpu(missing_for: 1s)
  page.run(100)
  page.look()

  wheel = page.twin.world.bike.rear
  expect (page.pixel_of(wheel.hub + vec2(41, 0)) - page.pixel_of(wheel.hub)).x > 120
  sidewall = page.color_at(wheel.hub + vec2(0, 36.8))
  expect sidewall.r > 180 and sidewall.r > sidewall.b + 60
}

test "the picture follows a trial, and Close-up works in it" {
  set_time_limit(8m)
  var page = Viewing()
  page.tab.click("Trial")
  page.tab.click("Close-up")
  (page.hand, page.is_close) = (7.0 / 9.0, true)
  page.run(80)
  page.look()

  // The ordinary ride is waiting at the trailhead, with clean tires.
  bike = page.twin.world.bike
  sidewall = page.color_at(bike.rear.hub + vec2(0, 36.8))
  expect sidewall.r > 180 and sidewall.r > sidewall.b + 60
  (grains, rear) = (page.twin.world.grains, bike.rear)
  packed =
    List.filled_by(rear.surface.size, k => k).filter(k => grains.pile(rear.surface, k).size > 1)
  expect page.share_showing(packed.map(sector => rear.place_of(sector, 1)), is_clay) > 0.7
}

fn is_coral(it: TestColor) -> Bool { it.r > 170 and it.r > it.g + 90 and (it.g - it.b).abs() < 20 }

// She coasts with her near pedal forward, and it's her sock that's looked for.
test "in a dab her foot leaves its pedal, pushes back along the ground, and returns" {
  set_time_limit(8m)
  var page = Viewing()
  page.hold(0)
  page.run(20)
  page.look()
  expect is_coral(page.color_on_bike(71, 12)) and not is_coral(page.color_on_bike(77, -26))

  page.tab.press("d")
  page.twin.world.dab()
  page.run(2)
  expect is_coral(page.color_on_bike(77, -26)) and not is_coral(page.color_on_bike(71, 12))
  sole = page.twin.world.bike.rear.hub.x + 84
  expect is_black(page.color_in_ground(trail.column_at(sole), -4))

  page.run(4)
  expect is_coral(page.color_on_bike(46, -24)) and not is_coral(page.color_on_bike(77, -26))

  page.tab.set_gpu_drawing(false)
  page.run(3)
  page.look()
  expect is_coral(page.color_on_bike(71, 12)) and not is_coral(page.color_on_bike(46, -24))
}

test "a tooth that's drawn on the workbench appears all around the tire" {
  set_time_limit(8m)
  var page = Viewing()
  page.tab.click("Slick")

  // The drawing has five grains to the left of the tooth, and nine above the casing.
  page.tab.point_at(css(".carving"), 5.5, 2.0)
  page.tab.pointer_down()
  page.tab.point_at(css(".carving"), 8.5, 2.0)
  page.tab.pointer_up()
  page.twin.world.fit(tooth.Tooth { heights: [7, 7, 7, 7, 0, 0, 0, 0, 0, 0, 0, 0, 0, 0] })
  page.look()

  wheel = page.twin.world.bike.rear
  for first in [140, 168, 196] {
    expect is_black(page.color_at(wheel.hub + wheel.outward(first + 1) * 46))
    expect not is_black(page.color_at(wheel.hub + wheel.outward(first + 7) * 44))
  }
}

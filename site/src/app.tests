import random
import shading { Vec2, vec2 }
import test_tabs { BrowserTab, TestColor, css, open_blank_tab, wait }
import ./fender
import ./grain { Soil }
import ./grains { Grains }
import ./helpers { add_record, bog_down_on_slick, throttle, tooth_shown }
import ./outing { Outing }
import ./tooth
import ./trail

with test_tabs

const window = vec2(900, 560)

// The page, with a twin of its world that's stepped in time with it. The twin says where in the
// picture each thing should be.
data Viewing { tab: BrowserTab, twin: Outing, hand: F32? = none, is_close: Bool = false }

// The page runs without drawing, which is much quicker, until a test looks at it.
fn Viewing.new(has_gpu: Bool = true) -> Viewing {
  tab = open_blank_tab()
  if has_gpu { tab.add_gpu() }
  tab.resize(window.x.to_int_clamped(), window.y.to_int_clamped())
  tab.set_frame_rate(20)
  tab.visit("/")
  if has_gpu { tab.set_gpu_drawing(false) }
  wait(10ms)
  Viewing { tab, twin: Outing(tooth.blocks) }
}

// Each frame is three of the world's steps.
fn Viewing.run(edit self, frames: Int) {
  wait(50ms * frames)
  for _ in 0..3 * frames { @twin.step(@hand, @is_close) }
}

fn Viewing.hold(edit self, throttle: F32) {
  @tab.point_at(css("canvas"), F64(throttle * window.x), 380.0)
  if @hand is none { @tab.pointer_down() }
  @hand = throttle
}

fn Viewing.look(edit self) {
  @tab.set_gpu_drawing(true)
  @run(2)
}

fn Viewing.pixel_of(self, place: Vec2) -> Vec2 {
  view = @twin.camera.shot(@twin.world.bike, window, 0).camera()
  (place - view.top_left) / view.size * window
}

fn Viewing.color_at(self, place: Vec2) -> TestColor {
  pixel = @pixel_of(place)
  @tab.color_at(css("canvas"), F64(pixel.x), F64(pixel.y))
}

// The place is measured from the rear hub, along the bike.
fn Viewing.color_on_bike(self, x: F32, y: F32) -> TestColor {
  @color_at(@twin.world.bike.rear.hub + vec2(x, y).rotate(@twin.world.bike.heading()))
}

fn Viewing.color_in_ground(self, column: Int, depth: Int) -> TestColor {
  @color_at(vec2(F32(column) + 0.5, F32(trail.ground_height(@twin.world.grains, column) - depth)))
}

// The share of these places that show the right color. The bike hides some grains.
fn Viewing.share_showing(self, places: [Vec2], is_right: fn(TestColor) -> Bool) -> F32 {
  seen = places.filter(place => @is_in_view(place))
  expect seen.size >= 4
  step = seen.size.ceil_div(8)
  tried = List.filled_by(seen.size / step, k => seen[k * step])
  F32(tried.count(place => is_right(@color_at(place)))) / F32(tried.size)
}

// The panels cover the top of the window, and the throttle covers its bottom.
fn Viewing.is_in_view(self, place: Vec2) -> Bool {
  pixel = @pixel_of(place)
  5 < pixel.x < window.x - 5 and 255 < pixel.y < window.y - 40
}

fn Viewing.flying(self, soil: Soil) -> List<Vec2> {
  behind = @twin.world.bike.rear.hub.x - 72
  air = @twin.world.grains.air.filter(it => it.grain.soil == soil)
  air.map(it => it.flight.position()).filter(place => place.x < behind)
}

fn is_clay(it: TestColor) -> Bool { it.r > 80 and it.r > it.g + 30 and it.r > it.b + 45 }

fn is_black(it: TestColor) -> Bool { it.r < 70 and it.g < 70 and it.r <= it.b < 80 }

fn is_yellow(it: TestColor) -> Bool { it.r > 190 and it.g > 140 and it.b < 80 }

fn is_blue(it: TestColor) -> Bool { it.b > it.r + 90 }

fn is_white(it: TestColor) -> Bool { it.r > 215 and it.g > 215 and it.b > 200 }

fn is_gray(it: TestColor) -> Bool { it.b > 75 and (it.r - it.b).abs() < 28 and (it.g - it.r) < 4 }

fn is_water(it: TestColor) -> Bool { it.b > it.r + 25 and it.b >= it.g }

test "the first screen has a rider on a clean bike, on a trail in a forest" {
  set_time_limit(8m)
  var page = Viewing()
  page.look()

  sky = page.color_on_bike(40, 170)
  expect sky.b > sky.r + 10
  expect is_clay(page.color_in_ground(260, 4)) and not is_clay(page.color_in_ground(20, 4))
  expect page.color_in_ground(260, 35).r < 90

  // The flag's pole is brown, and the forest behind it is green.
  pole = page.color_at(vec2(270, 110))
  expect pole.r < 150 and pole.r > pole.b + 30

  expect is_yellow(page.color_on_bike(52, 91))
  expect is_blue(page.color_on_bike(80, 18))
  expect is_white(page.color_on_bike(-20, 62))
  for wheel in [page.twin.world.bike.rear, page.twin.world.bike.front] {
    // Sector 160 is the middle of a knob, and 168 is the middle of a groove.
    expect is_black(page.color_at(wheel.hub + wheel.outward(160) * 44))
    expect not is_black(page.color_at(wheel.hub + wheel.outward(168) * 44))
  }
}

test "a gentle ride into the clay packs both tires, and leaves a print" {
  set_time_limit(8m)
  var page = Viewing()
  page.hold(0.35)
  page.run(80)
  page.look()

  (grains, bike) = (page.twin.world.grains, page.twin.world.bike)
  for wheel in [bike.rear, bike.front] {
    packed =
      List.filled_by(wheel.surface.size, k => k).filter(k => grains.pile(wheel.surface, k).size > 1)
    expect page.share_showing(packed.map(sector => wheel.place_of(sector, 1)), is_clay) > 0.7
  }

  // The knobs have turned with the wheel, and so has the mud between them.
  knobs = List.filled_by(20, k => bike.front.hub + bike.front.outward(k * 14 + 6) * 44)
  expect page.share_showing(knobs, is_black) > 0.8

  // Just below the old surface, there's clay in the ridges and none in the dents.
  columns = List.filled_by(120, k => trail.column_at(bike.rear.hub.x) - 60 - k)
  ridges = columns.filter(it => [it - 1, it, it + 1].all(near => rise_at(grains, near) >= -1))
  dents = columns.filter(it => [it - 1, it, it + 1].all(near => rise_at(grains, near) <= -4))
  expect page.share_showing(ridges.map(just_below_surface), is_clay) == 1
  expect page.share_showing(dents.map(just_below_surface), is_clay) == 0
}

fn rise_at(grains: Grains, column: Int) -> Int {
  trail.ground_height(grains, column) - trail.laid_height(column)
}

fn just_below_surface(column: Int) -> Vec2 {
  vec2(F32(column) + 0.5, F32(trail.laid_height(column)) - 2)
}

test "a sprint throws clay in the air and on the fender, and then sprays through a puddle" {
  set_time_limit(8m)
  var page = Viewing()
  page.hold(0.95)
  page.run(85)
  page.look()

  bike = page.twin.world.bike
  splats = fender.spatter(page.twin.world.grains).filter(it => it.grain.soil == :clay)
  expect page.share_showing(splats.map(it => bike.rear.hub + it.at.rotate(bike.heading())), is_clay)
    > 0.7
  expect page.share_showing(page.flying(:clay), is_clay) > 0.7
  puddle = List.filled_by(8, k => vec2(F32(1050 + k * 10), -3))
  expect page.share_showing(puddle, is_water) == 1

  page.tab.set_gpu_drawing(false)
  page.run(33)
  page.look()
  expect page.share_showing(page.flying(:water), is_water) > 0.6
  gravel = List.filled_by(8, k => just_below_surface(1520 + k * 5) - vec2(0, 3))
  expect page.share_showing(gravel, is_gray) > 0.8
}

test "the close-up enlarges the wheel, and the picture comes back after the GPU is lost" {
  set_time_limit(8m)
  var page = Viewing()
  page.tab.click("Close-up")
  page.is_close = true
  page.run(20)
  page.tab.lose_gpu(missing_for: 1s)
  page.run(100)
  page.look()

  wheel = page.twin.world.bike.rear
  expect (page.pixel_of(wheel.hub + vec2(41, 0)) - page.pixel_of(wheel.hub)).x > 120
  sidewall = page.color_at(wheel.hub + vec2(0, 36.8))
  expect sidewall.r > 180 and sidewall.r > sidewall.b + 60
}

test "the picture follows a trial, and Close-up works in it" {
  set_time_limit(8m)
  var page = Viewing()
  page.tab.click("Trial")
  page.tab.click("Close-up")
  (page.hand, page.is_close) = (7.0 / 9.0, true)
  page.run(80)
  page.look()

  // The ordinary ride is waiting at the trailhead, with clean tires.
  bike = page.twin.world.bike
  sidewall = page.color_at(bike.rear.hub + vec2(0, 36.8))
  expect sidewall.r > 180 and sidewall.r > sidewall.b + 60
  (grains, rear) = (page.twin.world.grains, bike.rear)
  packed =
    List.filled_by(rear.surface.size, k => k).filter(k => grains.pile(rear.surface, k).size > 1)
  expect page.share_showing(packed.map(sector => rear.place_of(sector, 1)), is_clay) > 0.7
}

fn is_coral(it: TestColor) -> Bool { it.r > 170 and it.r > it.g + 90 and (it.g - it.b).abs() < 20 }

// She coasts with her near pedal forward, and it's her sock that's looked for.
test "in a dab her foot leaves its pedal, pushes back along the ground, and returns" {
  set_time_limit(8m)
  var page = Viewing()
  page.hold(0)
  page.run(20)
  page.look()
  expect is_coral(page.color_on_bike(71, 12)) and not is_coral(page.color_on_bike(77, -26))

  page.tab.press("d")
  page.twin.world.dab()
  page.run(2)
  expect is_coral(page.color_on_bike(77, -26)) and not is_coral(page.color_on_bike(71, 12))
  sole = page.twin.world.bike.rear.hub.x + 84
  expect is_black(page.color_in_ground(trail.column_at(sole), -4))

  page.run(4)
  expect is_coral(page.color_on_bike(46, -24)) and not is_coral(page.color_on_bike(77, -26))

  page.tab.set_gpu_drawing(false)
  page.run(3)
  page.look()
  expect is_coral(page.color_on_bike(71, 12)) and not is_coral(page.color_on_bike(46, -24))
}

test "the count of the grains follows the ride, and its total never changes" {
  var page = Viewing(has_gpu: false)
  page.run(1)
  total = page.tab.texts(css(".tally dd"))[4]

  page.hold(0.95)
  page.run(60)
  tally = page.twin.world.grains.tally()
  counts = [tally.ground, tally.tires, tally.air, tally.fender]
  expect counts.all(it => it > 20)
  expect page.tab.texts(css(".tally dd")) == counts.map(it => it.with_commas()) + [total]
  expect page.tab.texts(css(".tally dt"))
    == ["In the ground", "On the tires", "In the air", "On the fender", "All grains"]
}

test "the pointer and the number keys work the throttle" {
  var page = Viewing(has_gpu: false)
  page.run(1)
  expect page.tab.is_visible("Press and hold to take over. Further right is faster.")

  page.hold(0.25)
  page.run(20)
  expect page.tab.is_visible("Throttle 25%") and page.tab.is_visible("Gripping")
  page.hold(0.95)
  page.run(15)
  expect page.tab.is_visible("Throttle 95%") and page.tab.is_visible("Spinning")
  page.tab.pointer_up()
  wait(100ms)
  expect page.tab.is_visible("Throttle 0%")

  page.tab.key_down("3")
  wait(100ms)
  expect page.tab.is_visible("Throttle 33%")
  page.tab.key_up("3")
  wait(100ms)
  expect page.tab.is_visible("Throttle 0%")
}

test "letting go of one key, or of one finger, leaves the throttle to the other" {
  tab = Viewing(has_gpu: false).tab
  tab.key_down("3")
  tab.key_down("9")
  expect throttle(tab) == "Throttle 100%"
  tab.key_up("9")
  expect throttle(tab) == "Throttle 33%"
  tab.key_up("3")

  tab.finger_down(css("canvas"), 450.0, 380.0)
  tab.finger_down(css("canvas"), 90.0, 380.0, finger: 2)
  expect throttle(tab) == "Throttle 10%"
  tab.finger_up(2)
  expect throttle(tab) == "Throttle 50%"
}

// Some ways to hold the throttle. A finger is `x` pixels across a window that's 900 wide.
table Lever   | key: Str | finger: Int | x: F64 | shown: Str {
  key_two     | "2"      | 0           | 0.0    | "22%"
  key_five    | "5"      | 0           | 0.0    | "56%"
  key_eight   | "8"      | 0           | 0.0    | "89%"
  left_thumb  | ""       | 1           | 90.0   | "10%"
  right_thumb | ""       | 2           | 630.0  | "70%"
}

fn Lever.set(self, tab: BrowserTab, is_down: Bool) {
  match (@finger > 0, is_down) {
    (true, true) => tab.finger_down(css("canvas"), @x, 380.0, finger: @finger)
    (true, false) => tab.finger_up(@finger)
    (false, true) => tab.key_down(@key)
    (false, false) => tab.key_up(@key)
  }
}

test "with keys and fingers going up and down in any order, the newest that's down rules" {
  set_time_limit(8m)
  tab = Viewing(has_gpu: false).tab
  var rng = random.new(1), down = List<Lever>()
  for _ in 0..60 {
    lever = Lever.all[rng.below(Lever.all.size)]
    lever.set(tab, not down.has(lever))
    if down.has(lever) { down.retain(it => it != lever) } else { down.push(lever) }

    // A key that repeats hasn't been pressed anew.
    if down.first_where(it => it.finger == 0) is some(held) { tab.key_repeat(held.key) }
    expect throttle(tab) == "Throttle {down.last()?.shown else "0%"}"
  }
}

test "a browser with no GPU is told so" {
  expect Viewing(has_gpu: false).tab.is_visible("This page needs WebGPU to show the ride.")
}

test "a tooth that's drawn on the workbench appears all around the tire" {
  set_time_limit(8m)
  var page = Viewing()
  page.tab.click("Slick")

  // The drawing has five grains to the left of the tooth, and nine above the casing.
  page.tab.point_at(css(".carving"), 5.5, 2.0)
  page.tab.pointer_down()
  page.tab.point_at(css(".carving"), 8.5, 2.0)
  page.tab.pointer_up()
  page.twin.world.fit(tooth.Tooth { heights: [7, 7, 7, 7, 0, 0, 0, 0, 0, 0, 0, 0, 0, 0] })
  page.look()

  wheel = page.twin.world.bike.rear
  for first in [140, 168, 196] {
    expect is_black(page.color_at(wheel.hub + wheel.outward(first + 1) * 46))
    expect not is_black(page.color_at(wheel.hub + wheel.outward(first + 7) * 44))
  }
}

test "a right click on the workbench doesn't cut the tooth" {
  tab = Viewing(has_gpu: false).tab
  tab.point_at(css(".carving"), 12.5, 8.0)
  tab.right_click(css(".carving"))
  expect tab.attribute("Block", "aria-pressed") == "true"
}

test "whatever a second finger does during a stroke, the tooth is what the first one drew" {
  set_time_limit(8m)
  (tab, bench) = (Viewing(has_gpu: false).tab, css(".carving"))
  for moves in 0..=2 {
    tab.click("Slick")
    tab.finger_down(bench, 5.5, 2.0)
    tab.finger_down(bench, 17.5, 4.0, finger: 2)
    if moves >= 1 { tab.finger_move(bench, 14.5, 6.0, finger: 2) }
    if moves >= 2 { tab.finger_up(2) }
    tab.finger_move(bench, 8.5, 2.0)
    tab.finger_up()
    if moves < 2 { tab.finger_up(2) }
    expect tooth_shown(tab) == [7, 7, 7, 7, 0, 0, 0, 0, 0, 0, 0, 0, 0, 0]
  }
}

test "the arrow keys carve the tooth too" {
  tab = Viewing(has_gpu: false).tab
  expect tab.attribute("Block", "aria-pressed") == "true"
  tab.click("Slick")
  for key in ["left", "up", "up", "up", "down"] { tab.press_in(css(".carving"), key) }

  expect tab.attribute("Slick", "aria-pressed") == "false"
  expect tab.attribute(css(".tooth"), "points") is some(corners)
    and corners.contains("11,9 11,7 12,7 12,9")
}

test "a tooth that she has carved is still there after a reload" {
  tab = Viewing(has_gpu: false).tab
  tab.click("Slick")
  for key in ["up", "up"] { tab.press_in(css(".carving"), key) }
  tab.reload()
  expect tooth_shown(tab) == [0, 0, 0, 0, 0, 0, 0, 2, 0, 0, 0, 0, 0, 0]
}

test "a tooth that an older page saved, with no rack, still opens" {
  tab = open_blank_tab()
  heights = `{"heights":[1,2,3,4,5,6,7,0,0,0,0,0,0,0]}`
  tab.store(:local, "bench", `{"fitted":` + heights + `,"own":` + heights + `}`)
  tab.visit("/")
  expect tooth_shown(tab) == [1, 2, 3, 4, 5, 6, 7, 0, 0, 0, 0, 0, 0, 0]
  expect tab.attribute("Mine", "aria-pressed") == "true"
}

test "she can still carve if what was saved is damaged, or there's no room to save" {
  tab = open_blank_tab()
  tab.store(:local, "bench", `{"fitted":{"heights":[99,0,0,0,0,0,0,0,0,0,0,0,0,0]}}`)
  tab.visit("/")
  expect tooth_shown(tab) == tooth.blocks.heights

  tab.set_storage_full(true)
  tab.click("Slick")
  tab.press_in(css(".carving"), "up")
  expect tooth_shown(tab) == [0, 0, 0, 0, 0, 0, 0, 1, 0, 0, 0, 0, 0, 0]
}

type Errand = raise | lower | next_sector | pick_slick | pick_block | pick_mine | reload | restart

test "only carving changes her own tooth, and she can always go back to it" {
  set_time_limit(8m)
  var rng = random.new(1)
  errands = List.filled_by(200, _ => Errand.all[rng.below(Errand.all.size)])
  tab = test_tabs.open_tab("/")
  tab.set_frame_rate(1)
  var fitted = copy tooth.blocks, own: tooth.Tooth? = none, cursor = 7
  for errand in errands + [Errand.pick_mine] {
    match errand {
      :raise | :lower => {
        tab.press_in(css(".carving"), if errand == :raise { "up" } else { "down" })
        height = fitted.heights[cursor] + (if errand == :raise { 1 } else { -1 })
        if 0 <= height <= 7 {
          fitted.heights[cursor] = height
          own = fitted
        }
      }
      :next_sector => {
        tab.press_in(css(".carving"), "right")
        cursor = (cursor + 1) % 14
      }
      :pick_slick => {
        tab.click("Slick")
        fitted = tooth.slick
      }
      :pick_block => {
        tab.click("Block")
        fitted = tooth.blocks
      }
      :pick_mine => if own is some(mine) {
        tab.click("Mine")
        fitted = mine
      }
      :reload => {
        tab.reload()
        cursor = 7
      }
      :restart => tab.click("Restart")
    }

    expect tooth_shown(tab) == fitted.heights
  }
}

test "each run leaves its fender on the rack, newest first" {
  set_time_limit(8m)
  var page = Viewing(has_gpu: false)
  expect page.tab.count(css(".rack li")) == 0
  page.hold(0.95)

  // That's a lap, and enough of the next run to make it mine too.
  page.run(520)
  lap = page.twin.world.records[0]
  expect page.tab.texts(css(".rack strong")) == ["Lap in {lap.seconds.to_fixed(1)} s"]
  expect page.tab.texts(css(".rack small")) == ["Run 1, {lap.spatter.size} grains"]
  expect page.tab.count(css(".rack circle")) == lap.spatter.size > 200
  expect page.tab.is_visible("Run 2: {page.twin.world.run.seconds.to_fixed(1)} s")

  page.tab.pointer_up()
  page.tab.click("Restart")
  wait(50ms)
  share = (page.twin.world.share_ridden() * 100).round()
  expect page.tab.texts(css(".rack strong"))[0] == "Quit at {share.to_fixed(0)}%" and share > 5
  expect page.tab.count(css(".rack li")) == 2
}

fn tab_with_full_rack() -> BrowserTab {
  tab = Viewing(has_gpu: false).tab
  for _ in 0..8 { add_record(tab) }
  tab
}

// Whether the record in this place, counting from 1, is wholly inside the rack and the window.
pub fn shows_record(tab: BrowserTab, place: Int) -> Bool {
  selector = css(".rack li:nth-child({place})")
  if not tab.is_visible(selector) { return false }
  (card, rack) = (tab.bounding_box(selector), tab.bounding_box(css(".rack")))
  card.x >= max(rack.x, 0.0) - 1.0
    and card.x + card.width <= rack.x + rack.width + 1.0
    and card.y >= rack.y
    and card.y + card.height <= rack.y + rack.height
}

test "on a phone, the last record can be scrolled into view" {
  tab = tab_with_full_rack()
  tab.resize(390, 800)
  tab.scroll_by(css(".rack"), -2000.0, 0.0)
  expect shows_record(tab, 8)
}

test "in a window of any shape, the wheel reaches the last record, and the keys the first" {
  set_time_limit(8m)
  tab = tab_with_full_rack()
  tab.set_frame_rate(4)
  for (width, height) in [
    (1440, 900), (1240, 700), (1100, 700), (640, 800), (360, 700), (1440, 380),
  ] {
    tab.resize(width, height)
    if not shows_record(tab, 8) { tab.scroll_by(css(".rack"), -2000.0, 0.0) }
    expect shows_record(tab, 8)

    for _ in 0..40 {
      if not shows_record(tab, 1) { tab.press_in(css(".rack"), "right") }
    }

    expect shows_record(tab, 1)
  }
}

// `point_at` fails if something else would take the pointer there.
test "in a wide window, the rack takes the pointer just when it has records to scroll to" {
  set_time_limit(8m)
  tab = Viewing(has_gpu: false).tab
  for _ in 0..3 { add_record(tab) }
  for count in 4..=8 {
    add_record(tab)
    expect tab.count(css(".rack li")) == count
    for width in [1240, 1520, 1540, 1825, 1845, 2130, 2150, 2430, 2450] {
      tab.resize(width, 800)
      if shows_record(tab, 1) and shows_record(tab, count) {
        card = tab.bounding_box(css(".rack li:first-child"))
        tab.point_at(css("canvas"), card.x + 80.0, card.y + 40.0)
      } else {
        tab.point_at(css(".rack"), 80.0, 40.0)
      }
    }
  }
}

test "choosing the next tooth and then Restart leaves the old tooth with its fender" {
  tab = Viewing(has_gpu: false).tab
  wait(2s)
  tab.click("Slick")
  wait(500ms)
  tab.click("Restart")
  wait(100ms)

  // This is the top of a block, which is six grains tall.
  expect tab.attribute(css(".rack polygon"), "points") is some(corners)
    and corners.contains("5,3 6,3")
}

test "she's told why when a slick bogs down" {
  set_time_limit(8m)
  tab = Viewing(has_gpu: false).tab
  bog_down_on_slick(tab, key: "5")
  expect tab.has_text(css(".rack strong"), "Bogged at")

  // The record outlasts a reload, but it isn't news any more.
  records = tab.texts(css(".rack li"))
  tab.reload()
  wait(200ms)
  expect tab.texts(css(".rack li")) == records and not tab.has_text(css("body"), "She bogged down")
}

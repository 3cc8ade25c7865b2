import shading { Vec2, vec2 }
import test_tabs { BrowserTab, TestColor, css, open_blank_tab, wait }
import ./trail

with test_tabs

const window = vec2(900, 560)

// The page, with a twin of its world that's stepped in time with it. The twin says where in the
// picture each thing should be.
data Viewing { tab: BrowserTab, world: World, camera: Camera }

// The page runs without drawing, which is much quicker, until a test looks at it.
fn Viewing.new() -> Viewing {
  tab = open_blank_tab()
  tab.add_gpu()
  tab.resize(window.x.to_int_clamped(), window.y.to_int_clamped())
  tab.set_frame_rate(20)
  tab.visit("/")
  tab.set_gpu_drawing(false)
  wait(10ms)
  world = World(1, tooth.blocks)
  Viewing { tab, camera: Camera(world.bike), world }
}

// Each frame is three of the world's steps.
fn Viewing.run(edit self, frames: Int, throttle: F32) {
  wait(50ms * frames)
  for _ in 0..3 * frames {
    @world.step(throttle)
    @camera.follow(@world.bike, false, step_seconds)
  }
}

fn Viewing.look(edit self, throttle: F32) {
  @tab.set_gpu_drawing(true)
  @run(2, throttle)
}

fn Viewing.color_at(self, place: Vec2) -> TestColor {
  view = @camera.shot(@world.bike, window, 0).camera()
  pixel = (place - view.top_left) / view.size * window
  @tab.color_at(css("canvas"), F64(pixel.x), F64(pixel.y))
}

// The place is measured from the rear hub, along the bike.
fn Viewing.color_on_bike(self, x: F32, y: F32) -> TestColor {
  @color_at(@world.bike.rear.hub + vec2(x, y).rotate(@world.bike.heading()))
}

fn Viewing.color_in_ground(self, column: Int, depth: Int) -> TestColor {
  @color_at(vec2(F32(column) + 0.5, F32(trail.ground_height(@world.grains, column) - depth)))
}

fn is_clay(it: TestColor) -> Bool { it.r > 80 and it.r > it.g + 30 and it.r > it.b + 45 }

fn is_black(it: TestColor) -> Bool { it.r < 70 and it.g < 70 and it.r <= it.b < 80 }

fn is_yellow(it: TestColor) -> Bool { it.r > 190 and it.g > 140 and it.b < 80 }

fn is_blue(it: TestColor) -> Bool { it.b > it.r + 90 }

test "the first screen has a rider on her bike, on a trail in a forest" {
  set_time_limit(120s)
  var page = Viewing()
  page.look(0)

  sky = page.color_on_bike(150, 170)
  expect sky.b > sky.r + 10
  expect is_clay(page.color_in_ground(260, 4)) and not is_clay(page.color_in_ground(20, 4))
  expect page.color_in_ground(260, 45).r < 80

  expect is_yellow(page.color_on_bike(52, 91))
  expect is_blue(page.color_on_bike(80, 18))
  for wheel in [page.world.bike.rear, page.world.bike.front] {
    // Sector 160 is the middle of a knob, and 168 is the middle of a groove.
    expect is_black(page.color_at(wheel.hub + wheel.outward(160) * 44))
    expect not is_black(page.color_at(wheel.hub + wheel.outward(168) * 44))
  }
}

test "the pointer drives her into the clay, which packs the tire" {
  set_time_limit(120s)
  var page = Viewing()
  page.tab.point_at(css("canvas"), 450.0, 300.0)
  page.tab.pointer_down()
  page.run(50, 0.5)
  page.look(0.5)

  (grains, rear) = (page.world.grains, page.world.bike.rear)
  var packed = 0
  for sector in 0..rear.surface.size by 3 {
    at = rear.place_of(sector, 1)
    if grains.pile(:rear_tire, sector).size < 3 or at.x > rear.hub.x { continue }
    expect is_clay(page.color_at(at))
    packed += 1
  }

  expect packed >= 2
}

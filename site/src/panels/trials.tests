import shading { Vec2, direction, vec2 }
import test_tabs { BoundingBox, BrowserTab, css, open_blank_tab, wait }
import ../fender
import ../helpers { begin_trial, choose_throttle, progress, restart, runs, tally, visit }
import ../outing { Outing }
import ../tooth

with test_tabs

test "Trial ends the run, and rides the chosen throttle whatever is pressed or chosen meanwhile" {
  tab = visit()
  expect tab.value("Throttle for the next trial") == "7"
  tab.key_down("9")
  wait(3s)
  choose_throttle(tab, 4)
  begin_trial(tab)
  expect tab.texts(css(".rack strong")) == ["Quit at 8%"]
    and not tab.has_text(css(".rack"), "alone")
  expect tab.is_visible("This is a trial, so the throttle is held for you.")

  tab.key_up("9")
  tab.key_down("1")
  choose_throttle(tab, 8)
  wait(2950ms)
  expect progress(tab) == "Trial: 3.0 s" and tab.is_visible("Throttle 44%")
  during = tally(tab)

  // A first visit is just the same after three seconds on that key.
  other = open_blank_tab(browser: "other")
  other.set_frame_rate(20)
  other.visit("/")
  other.key_down("4")
  wait(3010ms)
  expect progress(other) == "Run 1: 3.0 s" and tally(other) == during and during[4] == "108,348"
}

test "pressing Trial again begins it afresh, with the throttle that's chosen now" {
  tab = visit()
  begin_trial(tab)
  wait(2s)
  choose_throttle(tab, 2)
  begin_trial(tab)
  wait(950ms)
  expect progress(tab) == "Trial: 1.0 s" and tab.is_visible("Throttle 22%")
  expect runs(tab) == [1]
}

type Interruption = restart | pattern | cut | there_and_back | other_tab

test "Restart or any change of tooth calls a trial off, and a run begins at the trailhead" {
  interruption = each(Interruption.all)
  (tab, other) = (visit(), visit())
  begin_trial(tab)
  at_trailhead = tab.attribute(css(".progress circle"), "cx")
  wait(2s)
  expect tab.attribute(css(".progress circle"), "cx") != at_trailhead

  match interruption {
    :restart => tab.click("Restart")
    :pattern => tab.click("Scoop")
    :cut => tab.press_in(css(".carving"), "up")
    :there_and_back => for key in ["up", "down"] { tab.press_in(css(".carving"), key) }
    :other_tab => other.click("Scoop")
  }

  wait(50ms)
  expect tab.attribute(css(".progress circle"), "cx") == at_trailhead
  tab.key_down("3")
  wait(950ms)
  expect progress(tab) == "Run 2: 1.0 s" and tab.is_visible("Throttle 33%")
  expect runs(tab) == [1] and tally(tab)[4] == "108,348"
}

test "choosing the tooth that's already fitted doesn't call a trial off" {
  tab = visit()
  tab.click("Scoop")
  begin_trial(tab)
  tab.click("Scoop")
  wait(950ms)
  expect progress(tab) == "Trial: 1.0 s"
}

test "a skip that hasn't finished gives no result once its trial is called off or begun afresh" {
  button = each("Restart", "Scoop", "Trial")
  tab = visit()
  begin_trial(tab)
  tab.click("Skip")
  tab.click(button)
  wait(1s)
  expect progress(tab) == (if button == "Trial" { "Trial: 1.0 s" } else { "Run 2: 1.0 s" })
  expect tab.count(css("dialog")) == 0 and tab.stored(:local, "boards") is none
}

pub const windows: [(Int, Int); _] = [
  (320, 568), (360, 640), (375, 553), (390, 664), (390, 800), (430, 780), (568, 320), (667, 375),
  (844, 340), (530, 700), (640, 600), (768, 1024), (900, 560), (1280, 720), (1440, 380),
  (320, 454), (360, 520), (740, 280),
]

pub fn is_inside(box: BoundingBox, width: Int, height: Int) -> Bool {
  box.x >= 0.0
    and box.y >= 0.0
    and box.x + box.width <= F64(width)
    and box.y + box.height <= F64(height)
}

// Points around both tires and the fender, which are the bike's lowest and hindmost parts.
fn bike_outline(outing: Outing) -> List<Vec2> {
  bike = outing.world.bike
  var points = List<Vec2>()
  for k in 0..63 {
    way = direction(F32(k) / 10)
    for wheel in [bike.rear, bike.front] { points.push(wheel.hub + way * wheel.radius()) }
    if fender.first_angle <= F32(k) / 10 <= fender.last_angle {
      points.push(bike.rear.hub + way.rotate(bike.heading()) * fender.outer_radius)
    }
  }

  points
}

pub fn covers_bike(box: BoundingBox, outing: Outing, window: Vec2) -> Bool {
  view = outing.camera.shot(outing.world.bike, window, 0).camera()
  bike_outline(outing).map(place => (place - view.top_left) / view.size * window).any(pixel => {
    box.x < F64(pixel.x) < box.x + box.width and box.y < F64(pixel.y) < box.y + box.height
  })
}

test "in a window of any shape, the controls are in reach, and clear of the bike all lap" {
  set_time_limit(8m)
  tab = visit(has_touch_screen: each(false, true))
  tab.press_in(css(".carving"), "up")
  for _ in 0..4 { restart(tab) }
  begin_trial(tab)
  var boxes = List<BoundingBox>()
  for (width, height) in windows {
    tab.resize(width, height)
    box = tab.bounding_box(css(".trials"))
    expect is_inside(box, width, height)
      and not tab.overflows_horizontally(css(".trials, .trials > *"))
    expect tab.bounding_boxes(css(".panel, .rack, .throttle")).all(it => not it.overlaps(box))
    expect is_inside(tab.bounding_box(css(".hint")), width, height)
    expect tab.bounding_box(css(".rack")).width >= 168.0
    boxes.push(box)
  }

  for level in [4, 9] {
    var outing = Outing(tooth.blocks)
    while outing.world.records.is_empty() {
      for _ in 0..6 { outing.step(F32(level) / 9, false) }
      for k, (width, height) in windows {
        expect not covers_bike(boxes[k], outing, vec2(F32(width), F32(height)))
      }
    }
  }
}

test "with no worker, a trial that's ridden in slices gives the same report" {
  setup = Setup { tooth: tooth.blocks, level: 9 }
  expect ride_in_slices(setup) == trial.unwatched(setup)
}

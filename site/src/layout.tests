import test_tabs { BoundingBox, BrowserTab, css, wait }
import ./app { add_record, shows_record, tooth_shown }
import ./panels/trials { begin_trial, is_inside, runs, visit }

with test_tabs

fn phone(width: Int, height: Int) -> BrowserTab {
  tab = visit(has_touch_screen: true)
  tab.resize(width, height)
  tab
}

// `point_at` fails if something else would take the pointer there.
fn expect_in_reach(tab: BrowserTab, control: Str) {
  box = tab.bounding_box(control)
  for x in [4.0, box.width / 2.0, box.width - 4.0] {
    for y in [4.0, box.height / 2.0, box.height - 4.0] { tab.point_at(control, x, y) }
  }
}

fn tap(tab: BrowserTab, button: Str) {
  box = tab.bounding_box(button)
  tab.finger_down(button, box.width / 2.0, box.height / 2.0)
  tab.finger_up()
  wait(50ms)
}

fn grown(box: BoundingBox, by: F64) -> BoundingBox {
  BoundingBox {
    x: box.x - by,
    y: box.y - by,
    width: box.width + 2.0 * by,
    height: box.height + 2.0 * by,
  }
}

fn are_apart(boxes: [BoundingBox], gap: F64) -> Bool {
  boxes.all(box => boxes.count(it => it.overlaps(grown(box, gap))) == 1)
}

test "on a short phone on its side, every control can be touched, and the names read apart" {
  set_time_limit(8m)
  (width, height) =
    each((568, 320), (740, 280), (780, 304), (802, 293), (667, 331), (844, 340), (800, 380))

  tab = phone(width, height)
  for button in ["Restart", "Restart", "Close-up"] { tap(tab, button) }
  expect runs(tab).size == 2 and tab.attribute("Close-up", "aria-pressed") == "true"

  tab.press_in(css(".carving"), "up")
  for _ in 0..6 { add_record(tab) }
  for control in [
    "Block", "Spike", "Scoop", "File", "Slick", "Mine", "Close-up", "Restart", "Dab", "Trial",
    "Board", "Throttle for the next trial",
  ] {
    expect_in_reach(tab, control)
  }

  names = tab.bounding_boxes(css(".segmented span"))
  expect names.size == 6 and are_apart(names, 6.0) and shows_record(tab, 1)
}

fn expect_whole_hint(tab: BrowserTab, words: Str, width: Int, height: Int) {
  expect tab.has_text(css(".hint"), words)
  expect is_inside(tab.bounding_box(css(".hint")), width, height)
}

test "on a short upright phone, the workbench and Board can be touched, and each hint is whole" {
  set_time_limit(8m)
  (width, height) = each((360, 520), (320, 454), (320, 568))
  tab = phone(width, height)
  for button in ["Restart", "Restart", "Scoop"] { tap(tab, button) }
  expect runs(tab).size == 2 and tab.attribute("Scoop", "aria-pressed") == "true"

  // The drawing has five grains to the left of the tooth, and nine above the casing.
  for knob in [7, 0] {
    for sector in 0..14 {
      tab.finger_down(css(".carving"), F64(sector) + 5.5, F64(9 - knob))
      tab.finger_up()
    }

    expect tooth_shown(tab) == [knob; 14]
  }

  expect_in_reach(tab, "Board")
  expect_whole_hint(tab, "Press and hold", width, height)
  tab.key_down("3")
  wait(50ms)
  expect_whole_hint(tab, "Let go to coast", width, height)
  begin_trial(tab)
  expect_whole_hint(tab, "This is a trial", width, height)
}

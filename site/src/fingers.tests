import test_tabs { BrowserTab, css, wait }
import ./panels/trials { runs, visit }

with test_tabs

fn phone() -> BrowserTab {
  tab = visit(has_touch_screen: true)
  tab.resize(390, 760)
  tab
}

// A third of the way across.
fn hold_throttle(tab: BrowserTab) { tab.finger_down(css("canvas"), 130.0, 450.0) }

fn touch(tab: BrowserTab, button: Str) { tab.finger_down(button, 14.0, 14.0, finger: 2) }

fn lift(tab: BrowserTab, finger: Int) {
  tab.finger_up(finger)
  wait(50ms)
}

fn tap(tab: BrowserTab, button: Str) {
  touch(tab, button)
  lift(tab, 2)
}

test "a second finger works the buttons while the first holds the throttle" {
  tab = phone()
  hold_throttle(tab)
  for button in ["Scoop", "Close-up", "Restart"] { tap(tab, button) }
  wait(1s)
  expect tab.attribute("Scoop", "aria-pressed") == "true"
  expect tab.attribute("Close-up", "aria-pressed") == "true"
  expect runs(tab) == ["Run 1"] and tab.is_visible("Throttle 33%")

  tap(tab, "Board")
  expect tab.count(css("dialog")) == 1 and tab.has_text(css(".setting"), "Throttle 33%")
  lift(tab, 1)
  tab.tap("Close")
  wait(50ms)
  expect tab.is_visible("Throttle 0%")

  tab.tap("Restart")
  wait(1s)
  expect runs(tab).size == 2
}

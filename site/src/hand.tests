import test_tabs { BrowserTab, css, wait }
import ./panels/trials { visit }

with test_tabs

const list = "Throttle for the next trial"

// Only Chromium has a list that really opens, and asking where something is moves a test there.
fn open_list(tab: BrowserTab, name: Str) {
  _ = tab.bounding_box(name)
  tab.click(name)
  expect tab.count(css("select:open")) == 1
}

fn throttle(tab: BrowserTab) -> Text {
  wait(50ms)
  tab.texts(css(".setting strong"))[0]
}

fn is_riding_alone(tab: BrowserTab) -> Bool { tab.has_text(css(".hint"), "to take over") }

test "a key that's let go under the open list doesn't make her laps mine" {
  set_time_limit(8m)
  (closing, level) = each(("down enter", "8"), ("escape", "7"))
  tab = visit()
  tab.key_down("9")
  for _ in 0..4 {
    wait(3s)
    tab.click("Restart")
  }

  open_list(tab, list)
  tab.key_up("9")
  for key in closing.split(' ') { tab.press(key) }
  expect throttle(tab) == "Throttle 0%" and tab.value(list) == level
  mine = tab.texts(css(".rack li"))
  expect mine.size == 4 and not tab.has_text(css(".rack"), "Rode alone")

  wait(5900ms)
  expect not is_riding_alone(tab)
  wait(100ms)
  expect is_riding_alone(tab)

  wait(94s)
  records = tab.texts(css(".rack li"))
  expect records.size > 4 and records[..4] == mine
  expect records[4..].all(it => it.contains("Rode alone"))
}

test "a key that's let go under the board's list leaves the throttle free for the next" {
  tab = visit()
  tab.key_down("9")
  tab.click("Board")
  expect throttle(tab) == "Throttle 100%"
  open_list(tab, "Throttle")
  tab.key_up("9")
  tab.press("escape")
  tab.click("Close")
  expect throttle(tab) == "Throttle 0%"

  tab.key_down("3")
  expect throttle(tab) == "Throttle 33%"
  tab.key_up("3")
  expect throttle(tab) == "Throttle 0%"
}

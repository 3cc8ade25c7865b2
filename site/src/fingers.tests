import test_tabs { BrowserTab, css, wait }
import ./panels/trials { runs, visit }

with test_tabs

fn phone() -> BrowserTab {
  tab = visit(has_touch_screen: true)
  tab.resize(390, 760)
  tab
}

// A third of the way across.
fn hold_throttle(tab: BrowserTab) { tab.finger_down(css("canvas"), 130.0, 450.0) }

fn touch(tab: BrowserTab, button: Str) { tab.finger_down(button, 14.0, 14.0, finger: 2) }

fn lift(tab: BrowserTab, finger: Int) {
  tab.finger_up(finger)
  wait(50ms)
}

fn tap(tab: BrowserTab, button: Str) {
  touch(tab, button)
  lift(tab, 2)
}

test "a second finger works the buttons while the first holds the throttle" {
  tab = phone()
  hold_throttle(tab)
  for button in ["Scoop", "Close-up", "Restart"] { tap(tab, button) }
  wait(1s)
  expect tab.attribute("Scoop", "aria-pressed") == "true"
  expect tab.attribute("Close-up", "aria-pressed") == "true"
  expect runs(tab) == ["Run 1"] and tab.is_visible("Throttle 33%")

  tap(tab, "Board")
  expect tab.count(css("dialog")) == 1 and tab.has_text(css(".setting"), "Throttle 33%")
  lift(tab, 1)
  tab.tap("Close")
  wait(50ms)
  expect tab.is_visible("Throttle 0%")

  tab.tap("Restart")
  wait(1s)
  expect runs(tab).size == 2
}

// What the thumb on the throttle does while another finger taps.
type Thumb = stays | slides | lands_meanwhile | lifts_meanwhile

fn Thumb.tap(self, tab: BrowserTab, button: Str) {
  touch(tab, button)
  match self {
    :stays => {}
    :slides => {
      for x in [60.0, 130.0] { tab.finger_move(css("canvas"), x, 450.0) }
      tab.finger_move(button, 18.0, 10.0, finger: 2)
    }
    :lands_meanwhile => hold_throttle(tab)
    :lifts_meanwhile => tab.finger_up()
  }

  wait(50ms)
  lift(tab, 2)
}

// All that a button can change, apart from how the ride goes.
fn effects(tab: BrowserTab) -> List<Text> {
  tab.texts(css("[aria-pressed=true], button:focus, .progress p, dialog h2, .remarks .dabs"))
    + runs(tab)
}

const every_button: [Str; _] = [
  "Spike",
  "Scoop",
  "File",
  "Slick",
  "Mine",
  "Block",
  "Close-up",
  "Dab",
  "Restart",
  "Close-up",
  "Trial",
  "Skip",
  "Close",
  "Scoop",
  "Board",
  "Report for number 1, Block: Lap in 24.6 s",
  "Fit",
  "Board",
  "Close",
]

// What the page shows after each tap. With no thumb, the finger is alone.
fn walk(thumb: Thumb?) -> List<List<Text>> {
  tab = phone()
  for key in tab.stored_keys(:local) { tab.store(:local, key, none) }
  tab.press_in(css(".carving"), "up")
  if thumb is some(:stays | :slides) { hold_throttle(tab) }

  var seen = List<List<Text>>()
  for button in every_button {
    // The thumb can't reach the scene anew while a dialog is open.
    move = if tab.count(css("dialog")) == 0 { thumb else :stays } else { Thumb.stays }
    if move == :lifts_meanwhile { hold_throttle(tab) }
    move.tap(tab, button)
    if move == :lands_meanwhile { tab.finger_up() }
    seen.push(effects(tab))
  }

  // The visit took 10 ms. This lets the next walk begin at the same point between two frames.
  tab.close()
  wait(40ms)
  seen
}

test "each button does just what it does for one finger, whatever the thumb is doing" {
  set_time_limit(8m)
  alone = walk(none)
  for thumb in Thumb.all { expect walk(thumb) == alone }
}

test "a second finger that slides off a button, or is interrupted, presses nothing" {
  tab = phone()
  hold_throttle(tab)
  touch(tab, "Restart")
  tab.finger_move(css("canvas"), 300.0, 450.0, finger: 2)
  lift(tab, 2)
  expect tab.is_visible("Throttle 33%")

  touch(tab, "Restart")
  tab.cancel_touch()
  wait(50ms)
  expect runs(tab).is_empty() and tab.is_visible("Throttle 0%")
}

test "a finger doesn't press a button that the board has covered since it came down" {
  tab = phone()
  tab.finger_down("Restart", 14.0, 14.0)
  tap(tab, "Board")
  lift(tab, 1)
  expect tab.count(css("dialog")) == 1 and runs(tab).is_empty()
}

test "a second finger that's held on Dab gives only one dab" {
  tab = phone()
  hold_throttle(tab)
  touch(tab, "Dab")
  wait(3s)
  lift(tab, 2)
  tap(tab, "Restart")
  expect tab.texts(css(".remarks .dabs")) == ["1 dab"]
}

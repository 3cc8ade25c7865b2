import test_tabs { BrowserTab, css, wait }
import ./helpers { lift, phone, runs, tap, touch }

with test_tabs

// A third of the way across.
fn hold_throttle(tab: BrowserTab) { tab.finger_down(css("canvas"), 130.0, 450.0) }

test "a second finger works the buttons while the first holds the throttle" {
  tab = phone(390, 760)
  hold_throttle(tab)
  for button in ["Scoop", "Close-up", "Restart"] { tap(tab, button, finger: 2) }
  wait(1s)
  expect tab.attribute("Scoop", "aria-pressed") == "true"
  expect tab.attribute("Close-up", "aria-pressed") == "true"
  expect runs(tab) == [1] and tab.is_visible("Throttle 33%")

  tap(tab, "Board", finger: 2)
  expect tab.count(css("dialog")) == 1 and tab.has_text(css(".setting"), "Throttle 33%")
  lift(tab, finger: 1)
  tab.tap("Close")
  wait(50ms)
  expect tab.is_visible("Throttle 0%")

  tab.tap("Restart")
  wait(1s)
  expect runs(tab).size == 2
}

// What the thumb on the throttle does while another finger taps.
type Thumb = stays | slides | lands_meanwhile | lifts_meanwhile

fn Thumb.tap(self, tab: BrowserTab, button: Str) {
  touch(tab, button, finger: 2)
  match self {
    :stays => {}
    :slides => {
      for x in [60.0, 130.0] { tab.finger_move(css("canvas"), x, 450.0) }
      box = tab.bounding_box(button)
      tab.finger_move(button, box.width / 2.0 + 4.0, box.height / 2.0 - 4.0, finger: 2)
    }
    :lands_meanwhile => hold_throttle(tab)
    :lifts_meanwhile => tab.finger_up()
  }

  wait(50ms)
  lift(tab, finger: 2)
}

// All that a button can change, apart from how the ride goes.
fn effects(tab: BrowserTab) -> List<Text> {
  tab.texts(css("[aria-pressed=true], button:focus, .progress p, dialog h2, .remarks .dabs"))
    + runs(tab).map(it => "Run {it}")
}

const every_button: [Str; _] = [
  "Spike",
  "Scoop",
  "File",
  "Slick",
  "Mine",
  "Block",
  "Close-up",
  "Dab",
  "Restart",
  "Close-up",
  "Trial",
  "Skip",
  "Close",
  "Scoop",
  "Board",
  "Report for number 1, Block: Lap in 24.6 s",
  "Fit",
  "Board",
  "Close",
]

// What the page shows after each tap. With no thumb, the finger is alone.
fn walk(thumb: Thumb?) -> List<List<Text>> {
  tab = phone(390, 760)
  for key in tab.stored_keys(:local) { tab.store(:local, key, none) }
  tab.press_in(css(".carving"), "up")
  if thumb is some(:stays | :slides) { hold_throttle(tab) }

  var seen = List<List<Text>>()
  for button in every_button {
    // The thumb can't reach the scene anew while a dialog is open.
    move = if tab.count(css("dialog")) == 0 { thumb else :stays } else { Thumb.stays }
    if move == :lifts_meanwhile { hold_throttle(tab) }
    move.tap(tab, button)
    if move == :lands_meanwhile { tab.finger_up() }
    seen.push(effects(tab))
  }

  // The visit took 10 ms. This lets the next walk begin at the same point between two frames.
  tab.close()
  wait(40ms)
  seen
}

test "each button does just what it does for one finger, whatever the thumb is doing" {
  set_time_limit(8m)
  alone = walk(none)
  for thumb in Thumb.all { expect walk(thumb) == alone }
}

test "a second finger that slides off a button, or is interrupted, presses nothing" {
  tab = phone(390, 760)
  hold_throttle(tab)
  touch(tab, "Restart", finger: 2)
  tab.finger_move(css("canvas"), 300.0, 450.0, finger: 2)
  lift(tab, finger: 2)
  expect tab.is_visible("Throttle 33%")

  touch(tab, "Restart", finger: 2)
  tab.cancel_touch()
  wait(50ms)
  expect runs(tab).is_empty() and tab.is_visible("Throttle 0%")
}

test "a finger doesn't press a button that the board has covered since it came down" {
  tab = phone(390, 760)
  touch(tab, "Restart", finger: 1)
  tap(tab, "Board", finger: 2)
  lift(tab, finger: 1)
  expect tab.count(css("dialog")) == 1 and runs(tab).is_empty()
}

test "a second finger that's held on Dab gives only one dab" {
  tab = phone(390, 760)
  hold_throttle(tab)
  touch(tab, "Dab", finger: 2)
  wait(3s)
  lift(tab, finger: 2)
  tap(tab, "Restart", finger: 2)
  expect tab.texts(css(".remarks .dabs")) == ["1 dab"]
}

import random
import test_tabs { BrowserTab, css, wait }
import ./helpers { is_riding_alone, throttle, visit }
import ./viewing { Viewing }

with test_tabs

test "the pointer and the number keys work the throttle" {
  var page = Viewing(has_gpu: false)
  page.run(1)
  expect is_riding_alone(page.tab)

  page.hold(0.25)
  page.run(20)
  expect page.tab.is_visible("Throttle 25%") and page.tab.is_visible("Gripping")
  page.hold(0.95)
  page.run(15)
  expect page.tab.is_visible("Throttle 95%") and page.tab.is_visible("Spinning")
  page.tab.pointer_up()
  wait(100ms)
  expect page.tab.is_visible("Throttle 0%")

  page.tab.key_down("3")
  wait(100ms)
  expect page.tab.is_visible("Throttle 33%")
  page.tab.key_up("3")
  wait(100ms)
  expect page.tab.is_visible("Throttle 0%")
}

test "letting go of one key, or of one finger, leaves the throttle to the other" {
  tab = Viewing(has_gpu: false).tab
  tab.key_down("3")
  tab.key_down("9")
  expect throttle(tab) == "Throttle 100%"
  tab.key_up("9")
  expect throttle(tab) == "Throttle 33%"
  tab.key_up("3")

  tab.finger_down(css("canvas"), 450.0, 380.0)
  tab.finger_down(css("canvas"), 90.0, 380.0, finger: 2)
  expect throttle(tab) == "Throttle 10%"
  tab.finger_up(2)
  expect throttle(tab) == "Throttle 50%"
}

// Some ways to hold the throttle. A finger is `x` pixels across a window that's 900 wide.
table Lever   | key: Str | finger: Int | x: F64 | shown: Str {
  key_two     | "2"      | 0           | 0.0    | "22%"
  key_five    | "5"      | 0           | 0.0    | "56%"
  key_eight   | "8"      | 0           | 0.0    | "89%"
  left_thumb  | ""       | 1           | 90.0   | "10%"
  right_thumb | ""       | 2           | 630.0  | "70%"
}

fn Lever.set(self, tab: BrowserTab, is_down: Bool) {
  match (@finger > 0, is_down) {
    (true, true) => tab.finger_down(css("canvas"), @x, 380.0, finger: @finger)
    (true, false) => tab.finger_up(@finger)
    (false, true) => tab.key_down(@key)
    (false, false) => tab.key_up(@key)
  }
}

test "with keys and fingers going up and down in any order, the newest that's down rules" {
  set_time_limit(8m)
  tab = Viewing(has_gpu: false).tab
  var rng = random.new(1), down = List<Lever>()
  for _ in 0..60 {
    lever = Lever.all[rng.below(Lever.all.size)]
    lever.set(tab, not down.has(lever))
    if down.has(lever) { down.retain(it => it != lever) } else { down.push(lever) }

    // A key that repeats hasn't been pressed anew.
    if down.first_where(it => it.finger == 0) is some(held) { tab.key_repeat(held.key) }
    expect throttle(tab) == "Throttle {down.last()?.shown else "0%"}"
  }
}

const list = "Throttle for the next trial"

// Only Chromium has a list that really opens, and asking where something is moves a test there.
fn open_list(tab: BrowserTab, name: Str) {
  _ = tab.bounding_box(name)
  tab.click(name)
  expect tab.count(css("select:open")) == 1
}

test "a key that's let go under the open list doesn't make her laps mine" {
  set_time_limit(8m)
  (closing, level) = each(("down enter", "8"), ("escape", "7"))
  tab = visit()
  tab.key_down("9")
  for _ in 0..4 {
    wait(3s)
    tab.click("Restart")
  }

  open_list(tab, list)
  tab.key_up("9")
  for key in closing.split(' ') { tab.press(key) }
  expect throttle(tab) == "Throttle 0%" and tab.value(list) == level
  mine = tab.texts(css(".rack li"))
  expect mine.size == 4 and not tab.has_text(css(".rack"), "Rode alone")

  wait(5900ms)
  expect not is_riding_alone(tab)
  wait(100ms)
  expect is_riding_alone(tab)

  wait(94s)
  records = tab.texts(css(".rack li"))
  expect records.size > 4 and records[..4] == mine
  expect records[4..].all(it => it.contains("Rode alone"))
}

test "a key that's let go under the board's list leaves the throttle free for the next" {
  tab = visit()
  tab.key_down("9")
  tab.click("Board")
  expect throttle(tab) == "Throttle 100%"
  open_list(tab, "Throttle")
  tab.key_up("9")
  tab.press("escape")
  tab.click("Close")
  expect throttle(tab) == "Throttle 0%"

  tab.key_down("3")
  expect throttle(tab) == "Throttle 33%"
  tab.key_up("3")
  expect throttle(tab) == "Throttle 0%"
}

type Grasp = key | mouse | finger

fn Grasp.take_hold(self, tab: BrowserTab) {
  match self {
    :key => tab.key_down("3")
    :mouse => {
      tab.point_at(css("canvas"), 427.0, 500.0)
      tab.pointer_down()
    }
    :finger => tab.finger_down(css("canvas"), 427.0, 500.0)
  }
}

fn Grasp.let_go(self, tab: BrowserTab) {
  match self {
    :key => tab.key_up("3")
    :mouse => tab.pointer_up()
    :finger => tab.finger_up()
  }
}

// What may happen while the throttle is held. `deafens` names the grasps whose letting go the page
// might then never hear of.
table Distraction  | deafens: Str {
  list_by_space    | "key mouse finger"
  list_by_enter    | "key mouse finger"
  list_by_f4       | "key mouse finger"
  list_by_alt_down | "key mouse finger"
  boards_list      | "key mouse finger"
  context_menu     | "key mouse finger"
  other_tab        | "key mouse finger"
  command_key      | "key"
  command_on_board | "key"
  shift_key        | ""
  closed_list      | ""
  board            | ""
  report           | ""
  notice           | ""
}

// The keyboard does most of this, since the mouse may be busy.
fn Distraction.happen(self, tab: BrowserTab) {
  if self is :boards_list | :command_on_board | :board { tab.press_in("Board", "enter") }
  match self {
    :list_by_space => tab.press_in(list, "space")
    :list_by_enter => tab.press_in(list, "enter")
    :list_by_f4 => tab.press_in(list, "f4")
    :list_by_alt_down => tab.press_in(list, "alt+down")
    :boards_list => tab.press_in("Throttle", "enter")
    :context_menu => tab.fire_event(css("canvas"), "contextmenu")
    :other_tab => {
      tab.hide()
      tab.show()
    }
    :command_key | :command_on_board => tab.press("meta")
    :shift_key => tab.press("shift")
    :closed_list => tab.press_in(list, "down")
    :board => {}
    :report => for button in ["Trial", "Skip"] {
      tab.press_in(button, "enter")
      wait(50ms)
    }
    :notice => {
      tab.set_storage_full(true)
      tab.press_in("Scoop", "enter")
      tab.focus("Dismiss")
    }
  }
}

test "whatever happens meanwhile, the throttle is held just while the page can tell that it is" {
  set_time_limit(8m)
  (grasp, distraction) = (each(Grasp.all), each(Distraction.all))
  tab = visit()
  _ = tab.bounding_box(list)
  grasp.take_hold(tab)
  expect throttle(tab) == "Throttle 33%"

  distraction.happen(tab)
  expect throttle(tab)
    == (if distraction.deafens.contains(grasp.name) { "Throttle 0%" } else { "Throttle 33%" })
  grasp.let_go(tab)
  expect throttle(tab) == "Throttle 0%"
}

test "a digit that's pressed with Command doesn't take the throttle" {
  tab = visit()
  Grasp.key.take_hold(tab)
  expect throttle(tab) == "Throttle 33%"
  tab.key_down("meta")
  tab.key_down("9")
  expect throttle(tab) == "Throttle 0%"
}

test "a key that's still down when the list closes takes the throttle again as it repeats" {
  tab = visit()
  tab.key_down("9")
  expect throttle(tab) == "Throttle 100%"
  open_list(tab, list)
  tab.key_repeat("9")
  expect throttle(tab) == "Throttle 0%"
  tab.press("escape")
  tab.key_repeat("9")
  expect throttle(tab) == "Throttle 100%"
}

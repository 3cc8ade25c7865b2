import test_tabs { BrowserTab, css, wait }
import ./helpers { is_riding_alone, throttle, visit }

with test_tabs

const list = "Throttle for the next trial"

// Only Chromium has a list that really opens, and asking where something is moves a test there.
fn open_list(tab: BrowserTab, name: Str) {
  _ = tab.bounding_box(name)
  tab.click(name)
  expect tab.count(css("select:open")) == 1
}

test "a key that's let go under the open list doesn't make her laps mine" {
  set_time_limit(8m)
  (closing, level) = each(("down enter", "8"), ("escape", "7"))
  tab = visit()
  tab.key_down("9")
  for _ in 0..4 {
    wait(3s)
    tab.click("Restart")
  }

  open_list(tab, list)
  tab.key_up("9")
  for key in closing.split(' ') { tab.press(key) }
  expect throttle(tab) == "Throttle 0%" and tab.value(list) == level
  mine = tab.texts(css(".rack li"))
  expect mine.size == 4 and not tab.has_text(css(".rack"), "Rode alone")

  wait(5900ms)
  expect not is_riding_alone(tab)
  wait(100ms)
  expect is_riding_alone(tab)

  wait(94s)
  records = tab.texts(css(".rack li"))
  expect records.size > 4 and records[..4] == mine
  expect records[4..].all(it => it.contains("Rode alone"))
}

test "a key that's let go under the board's list leaves the throttle free for the next" {
  tab = visit()
  tab.key_down("9")
  tab.click("Board")
  expect throttle(tab) == "Throttle 100%"
  open_list(tab, "Throttle")
  tab.key_up("9")
  tab.press("escape")
  tab.click("Close")
  expect throttle(tab) == "Throttle 0%"

  tab.key_down("3")
  expect throttle(tab) == "Throttle 33%"
  tab.key_up("3")
  expect throttle(tab) == "Throttle 0%"
}

type Grasp = key | mouse | finger

fn Grasp.take_hold(self, tab: BrowserTab) {
  match self {
    :key => tab.key_down("3")
    :mouse => {
      tab.point_at(css("canvas"), 427.0, 500.0)
      tab.pointer_down()
    }
    :finger => tab.finger_down(css("canvas"), 427.0, 500.0)
  }
}

fn Grasp.let_go(self, tab: BrowserTab) {
  match self {
    :key => tab.key_up("3")
    :mouse => tab.pointer_up()
    :finger => tab.finger_up()
  }
}

// What may happen while the throttle is held. `deafens` names the grasps whose letting go the page
// might then never hear of.
table Distraction  | deafens: Str {
  list_by_space    | "key mouse finger"
  list_by_enter    | "key mouse finger"
  list_by_f4       | "key mouse finger"
  list_by_alt_down | "key mouse finger"
  boards_list      | "key mouse finger"
  context_menu     | "key mouse finger"
  other_tab        | "key mouse finger"
  command_key      | "key"
  command_on_board | "key"
  shift_key        | ""
  closed_list      | ""
  board            | ""
  report           | ""
  notice           | ""
}

// The keyboard does most of this, since the mouse may be busy.
fn Distraction.happen(self, tab: BrowserTab) {
  if self is :boards_list | :command_on_board | :board { tab.press_in("Board", "enter") }
  match self {
    :list_by_space => tab.press_in(list, "space")
    :list_by_enter => tab.press_in(list, "enter")
    :list_by_f4 => tab.press_in(list, "f4")
    :list_by_alt_down => tab.press_in(list, "alt+down")
    :boards_list => tab.press_in("Throttle", "enter")
    :context_menu => tab.fire_event(css("canvas"), "contextmenu")
    :other_tab => {
      tab.hide()
      tab.show()
    }
    :command_key | :command_on_board => tab.press("meta")
    :shift_key => tab.press("shift")
    :closed_list => tab.press_in(list, "down")
    :board => {}
    :report => for button in ["Trial", "Skip"] {
      tab.press_in(button, "enter")
      wait(50ms)
    }
    :notice => {
      tab.set_storage_full(true)
      tab.press_in("Scoop", "enter")
      tab.focus("Dismiss")
    }
  }
}

test "whatever happens meanwhile, the throttle is held just while the page can tell that it is" {
  set_time_limit(8m)
  (grasp, distraction) = (each(Grasp.all), each(Distraction.all))
  tab = visit()
  _ = tab.bounding_box(list)
  grasp.take_hold(tab)
  expect throttle(tab) == "Throttle 33%"

  distraction.happen(tab)
  expect throttle(tab)
    == (if distraction.deafens.contains(grasp.name) { "Throttle 0%" } else { "Throttle 33%" })
  grasp.let_go(tab)
  expect throttle(tab) == "Throttle 0%"
}

test "a digit that's pressed with Command doesn't take the throttle" {
  tab = visit()
  Grasp.key.take_hold(tab)
  expect throttle(tab) == "Throttle 33%"
  tab.key_down("meta")
  tab.key_down("9")
  expect throttle(tab) == "Throttle 0%"
}

test "a key that's still down when the list closes takes the throttle again as it repeats" {
  tab = visit()
  tab.key_down("9")
  expect throttle(tab) == "Throttle 100%"
  open_list(tab, list)
  tab.key_repeat("9")
  expect throttle(tab) == "Throttle 0%"
  tab.press("escape")
  tab.key_repeat("9")
  expect throttle(tab) == "Throttle 100%"
}

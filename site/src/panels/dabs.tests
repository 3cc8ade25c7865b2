import test_tabs { BrowserTab, css, wait }
import ../helpers {
  begin_trial, is_riding_alone, phone, restart, ride_alone_with_every_remark, runs, runs_saying,
  visit,
}

with test_tabs

// What the first record on the rack owns up to.
fn remarks(tab: BrowserTab) -> List<Text> { tab.texts(css(".rack li:first-child .remarks span")) }

fn verdicts(tab: BrowserTab) -> List<Text> { tab.texts(css(".rack strong")) }

fn is_ready(tab: BrowserTab) -> Bool { tab.attribute("Dab", "aria-disabled") != "true" }

// The percentage of the throttle's bar that her speed fills.
fn speed(tab: BrowserTab) -> Int {
  style = tab.attribute(css(".speed"), "style") else panic("the speed has a width")
  style.cut(':').1?.cut('%').0.trim().to_int() else panic("it's a percentage")
}

test "on key 3 with no dab, she bogs at 68%, and the record says nothing of dabs" {
  set_time_limit(8m)
  tab = visit()
  tab.key_down("3")
  wait(45s)
  expect verdicts(tab) == ["Bogged at 68%"] and remarks(tab).is_empty()
}

test "three dabs get her up the second clay, and only that run's record says so" {
  set_time_limit(8m)
  tab = visit()
  tab.key_down("3")
  for time in [36s, 3s, 3s] {
    wait(time)
    tab.press("d")
  }

  wait(13s)
  lap = verdicts(tab)[0]
  expect lap.strip_prefix("Lap in ")?.strip_suffix(" s")?.to_float() is some(seconds)
    and 48.0 <= seconds <= 53.0
  expect remarks(tab) == ["3 dabs"]

  restart(tab)
  expect verdicts(tab).size == 2 and verdicts(tab)[1] == lap and remarks(tab).is_empty()
  tab.reload()
  expect verdicts(tab)[1] == lap and remarks(tab).is_empty()
  expect tab.texts(css(".remarks span")) == ["3 dabs"]
}

// How far she has come in grains, by the dot on the map.
fn distance(tab: BrowserTab) -> F64 {
  (tab.attribute(css(".progress circle"), "cx")?.to_float() else panic("it has a place")) * 20.0
}

test "from rest, Dab rolls her about a wheel's width, and the throttle stays shut" {
  tab = visit()
  tab.key_down("1")
  wait(50ms)
  tab.key_up("1")
  restart(tab)
  wait(950ms)
  start = distance(tab)
  expect speed(tab) == 0

  tab.click("Dab")
  always(() => tab.is_visible("Throttle 0%"), () => wait(2s))
  expect 80.0 < distance(tab) - start < 110.0
}

test "a dab speeds her up under a held throttle, and one that's too soon is lost" {
  tab = visit()
  tab.key_down("3")
  wait(3s)
  expect speed(tab) == 22 and is_ready(tab)
  tab.press("d")
  wait(500ms)
  expect 32 <= speed(tab) <= 46 and tab.is_visible("Throttle 33%")

  wait(500ms)
  expect not is_ready(tab)
  tab.press("d")
  wait(950ms)
  expect not is_ready(tab)
  wait(50ms)
  always(() => is_ready(tab), () => wait(500ms))

  tab.press("d")
  wait(2500ms)
  restart(tab)
  expect remarks(tab) == ["2 dabs"]
}

test "holding the key or the button gives only one dab" {
  set_time_limit(8m)
  holder = each("d", "enter", "space", "pointer", "finger")
  tab = visit()
  tab.key_down("3")
  wait(3s)
  if holder != "d" { tab.focus("Dab") }
  match holder {
    "pointer" => {
      tab.hover("Dab")
      tab.pointer_down()
    }
    "finger" => tab.finger_down("Dab", 20.0, 20.0)
    else => tab.key_down(holder)
  }

  for _ in 0..24 {
    wait(250ms)
    if holder is not "pointer" | "finger" { tab.key_repeat(holder) }
  }

  match holder {
    "pointer" => tab.pointer_up()
    "finger" => tab.finger_up()
    else => tab.key_up(holder)
  }

  wait(100ms)
  restart(tab)
  expect remarks(tab) == ["1 dab"]
}

test "a dab doesn't take over while she rides alone" {
  tab = visit()
  wait(50ms)
  always(() => is_riding_alone(tab), () => ride_alone_with_every_remark(tab))

  expect remarks(tab) == ["Rode alone", "Mixed teeth", "1 dab"]
}

test "a dab neither makes a run mine nor puts off her taking the throttle back" {
  tab = visit()
  tab.key_down("3")
  wait(1950ms)
  tab.key_up("3")
  for _ in 0..3 {
    tab.press("d")
    wait(2s)
  }

  wait(50ms)
  expect is_riding_alone(tab)
  restart(tab)
  expect remarks(tab) == ["Rode alone", "3 dabs"]
}

test "D works while the trial's throttle has the focus, as the digits do" {
  tab = visit()
  tab.press_in("Throttle for the next trial", "d")
  wait(50ms)
  expect not is_ready(tab) and tab.value("Throttle for the next trial") == "7"
}

test "a dab just before Restart counts for the old run, and one just after it for the new" {
  is_after = each(false, true)
  tab = visit()
  wait(1s)
  if not is_after { tab.press("d") }
  tab.click("Restart")
  if is_after { tab.press("d") }
  wait(1s)
  expect remarks(tab).has("1 dab") == not is_after
  restart(tab)
  expect remarks(tab).has("1 dab") == is_after
}

test "she can't dab in a trial, and a press then isn't saved for the next run" {
  set_time_limit(8m)
  tab = visit()
  begin_trial(tab)
  for _ in 0..10 {
    tab.press("d")
    wait(2500ms)
    if tab.count(css("dialog")) == 0 { expect not is_ready(tab) }
  }

  expect tab.has_text(css("dialog"), "Lap in 24.6 s")
  tab.click("Close")
  expect is_ready(tab)
  restart(tab)
  expect verdicts(tab).size == 2 and not tab.has_text(css(".rack"), "dab")
}

test "a trial's time doesn't count toward her rest" {
  tab = visit()
  tab.press("d")
  wait(200ms)
  tab.click("Trial")
  wait(5s)
  tab.click("Restart")
  wait(1s)
  expect not is_ready(tab)
  wait(1s)
  expect is_ready(tab) and runs(tab) == [1] and runs_saying(tab, "1 dab") == [1]
}

test "while the board is open, D doesn't dab and a digit doesn't take the throttle" {
  tab = visit()
  tab.click("Board")
  tab.press("d")
  tab.key_down("9")
  wait(50ms)
  always(() => is_ready(tab) and is_riding_alone(tab), () => wait(3s))
  tab.key_up("9")
  tab.click("Close")
  restart(tab)
  expect remarks(tab) == ["Rode alone"]
}

test "Space dabs as it's let go, and D's key doesn't dab where it gives another letter" {
  tab = visit()
  tab.click("Dab")
  wait(600ms)
  expect not is_ready(tab)
  tab.key_down("space")
  wait(1500ms)
  tab.key_up("space")
  wait(1s)
  restart(tab)
  expect remarks(tab) == ["Rode alone", "2 dabs"]

  wait(2s)
  expect is_ready(tab)
  tab.press("в")
  wait(1s)
  restart(tab)
  expect runs(tab) == [2, 1] and remarks(tab) == ["Rode alone"]
}

test "on a phone, a second finger dabs while the first holds the throttle" {
  set_time_limit(8m)
  (width, height) = each((390, 760), (800, 380))
  tab = phone(width, height)
  tab.finger_down(css("canvas"), F64(width) / 3.0, F64(height) * 0.6)
  wait(3s)
  expect tab.texts(css(".dab")) == ["Dab D"] and speed(tab) == 22

  // A thumb seldom keeps still.
  tab.finger_down("Dab", 20.0, 40.0, finger: 2)
  tab.finger_move("Dab", 30.0, 5.0, finger: 2)
  tab.finger_up(2)
  wait(500ms)
  expect 32 <= speed(tab) <= 46 and not is_ready(tab) and tab.is_visible("Throttle 33%")

  tab.finger_up()
  restart(tab)
  expect remarks(tab) == ["1 dab"]
}

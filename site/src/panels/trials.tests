import test_tabs { css, open_blank_tab, wait }
import ../helpers { begin_trial, choose_throttle, progress, runs, tally, visit }
import ../tooth

with test_tabs

test "Trial ends the run, and rides the chosen throttle whatever is pressed or chosen meanwhile" {
  tab = visit()
  expect tab.value("Throttle for the next trial") == "7"
  tab.key_down("9")
  wait(3s)
  choose_throttle(tab, 4)
  begin_trial(tab)
  expect tab.texts(css(".rack strong")) == ["Quit at 8%"]
    and not tab.has_text(css(".rack"), "alone")
  expect tab.is_visible("This is a trial, so the throttle is held for you.")

  tab.key_up("9")
  tab.key_down("1")
  choose_throttle(tab, 8)
  wait(2950ms)
  expect progress(tab) == "Trial: 3.0 s" and tab.is_visible("Throttle 44%")
  during = tally(tab)

  // A first visit is just the same after three seconds on that key.
  other = open_blank_tab(browser: "other")
  other.set_frame_rate(20)
  other.visit("/")
  other.key_down("4")
  wait(3010ms)
  expect progress(other) == "Run 1: 3.0 s" and tally(other) == during and during[4] == "108,348"
}

test "pressing Trial again begins it afresh, with the throttle that's chosen now" {
  tab = visit()
  begin_trial(tab)
  wait(2s)
  choose_throttle(tab, 2)
  begin_trial(tab)
  wait(950ms)
  expect progress(tab) == "Trial: 1.0 s" and tab.is_visible("Throttle 22%")
  expect runs(tab) == [1]
}

type Interruption = restart | pattern | cut | there_and_back | other_tab

test "Restart or any change of tooth calls a trial off, and a run begins at the trailhead" {
  interruption = each(Interruption.all)
  (tab, other) = (visit(), visit())
  begin_trial(tab)
  at_trailhead = tab.attribute(css(".progress circle"), "cx")
  wait(2s)
  expect tab.attribute(css(".progress circle"), "cx") != at_trailhead

  match interruption {
    :restart => tab.click("Restart")
    :pattern => tab.click("Scoop")
    :cut => tab.press_in(css(".carving"), "up")
    :there_and_back => for key in ["up", "down"] { tab.press_in(css(".carving"), key) }
    :other_tab => other.click("Scoop")
  }

  wait(50ms)
  expect tab.attribute(css(".progress circle"), "cx") == at_trailhead
  tab.key_down("3")
  wait(950ms)
  expect progress(tab) == "Run 2: 1.0 s" and tab.is_visible("Throttle 33%")
  expect runs(tab) == [1] and tally(tab)[4] == "108,348"
}

test "choosing the tooth that's already fitted doesn't call a trial off" {
  tab = visit()
  tab.click("Scoop")
  begin_trial(tab)
  tab.click("Scoop")
  wait(950ms)
  expect progress(tab) == "Trial: 1.0 s"
}

test "a skip that hasn't finished gives no result once its trial is called off or begun afresh" {
  button = each("Restart", "Scoop", "Trial")
  tab = visit()
  begin_trial(tab)
  tab.click("Skip")
  tab.click(button)
  wait(1s)
  expect progress(tab) == (if button == "Trial" { "Trial: 1.0 s" } else { "Run 2: 1.0 s" })
  expect tab.count(css("dialog")) == 0 and tab.stored(:local, "boards") is none
}

test "with no worker, a trial that's ridden in slices gives the same report" {
  setup = Setup { tooth: tooth.blocks, level: 9 }
  expect ride_in_slices(setup) == trial.unwatched(setup)
}

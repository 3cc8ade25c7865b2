import test_tabs { BrowserTab, css, open_blank_tab, wait }
import ./trials { begin_trial, choose_throttle, progress, runs, skip, tally, visit }

with test_tabs

// One of the report's columns, counting from 1.
fn column(tab: BrowserTab, number: Int) -> List<Text> {
  tab.texts(css(".stretches tbody td:nth-child({number})"))
}

fn summary(tab: BrowserTab) -> List<Text> {
  tab.texts(css("[aria-label=Report] :is(h2, strong, .place, figcaption)"))
}

fn expect_block_at_seven(tab: BrowserTab) {
  expect summary(tab)
    == ["Block at throttle 7", "Lap in 24.6 s", "Leads the board", "330 grains on the fender"]
  expect tab.count(css(".summary circle")) == 330
  expect tab.texts(css(".stretches th")) == ["Stretch", "Time", "Spinning", "Packed"]
  expect column(tab, 1) == ["Loam", "Clay", "Gravel", "Loam", "Clay", "Gravel", "Loam"]

  // The first is just 1.15 s, which the ticket gives as 1.2.
  expect column(tab, 2) == ["1.1 s", "6.0 s", "3.0 s", "2.7 s", "6.1 s", "3.5 s", "2.2 s"]
  expect column(tab, 3) == ["87%", "92%", "63%", "57%", "85%", "40%", "0%"]
  expect column(tab, 4) == ["1%", "10%", "6%", "4%", "10%", "5%", "5%"]
}

test "Block's first trial leads the board, and isn't a run" {
  set_time_limit(8m)
  tab = visit()
  begin_trial(tab)
  wait(24550ms)
  expect progress(tab) == "Trial: 24.6 s" and tab.count(css("dialog")) == 0
  wait(50ms)
  expect_block_at_seven(tab)

  tab.click("Close")
  wait(1s)
  expect tab.count(css("dialog")) == 0 and runs(tab) == ["Run 1"]
  expect progress(tab) == "Run 2: 1.0 s" and tally(tab)[4] == "108,348"
}

// This leaves its report open.
fn try_out(tab: BrowserTab, pattern: Str) {
  tab.click(pattern)
  begin_trial(tab)
  skip(tab)
}

test "Block's report is the same after other riding, a held key, Close-up and Skip" {
  set_time_limit(8m)
  tab = visit()
  tab.click("File")
  tab.key_down("5")
  wait(1m)
  tab.key_up("5")
  tab.key_down("9")
  expect test_tabs.becomes_true(10s, () => tab.is_visible("Spinning"))
  tab.key_up("9")

  tab.click("Block")
  begin_trial(tab)
  tab.key_down("1")
  wait(10s)
  tab.key_up("1")
  tab.click("Close-up")
  skip(tab)
  expect_block_at_seven(tab)
  expect tally(tab)[4] == "108,348"

  boards = tab.stored(:local, "boards")
  tab.click("Close")
  try_out(tab, "Block")
  expect_block_at_seven(tab)
  expect tab.stored(:local, "boards") == boards
}

test "a trial saves the same report, to the grain, whether it's skipped or watched at any rate" {
  set_time_limit(8m)
  (pattern, level, rate) = each(("Scoop", 9, 7), ("Spike", 8, 144))
  skipped = visit()
  choose_throttle(skipped, level)
  try_out(skipped, pattern)
  boards = skipped.stored(:local, "boards") else panic("the report has been saved")
  skipped.close()

  watched = open_blank_tab(browser: "other")
  watched.set_frame_rate(rate)
  watched.visit("/")
  watched.click(pattern)
  choose_throttle(watched, level)
  watched.click("Trial")
  expect test_tabs.becomes_true(2m, () => watched.count(css("dialog")) == 1)
  expect watched.stored(:local, "boards") == boards
}

import json
import test_tabs { BrowserTab, css, open_blank_tab, wait }
import ../bench { Bench }
import ../tooth { Tooth, blocks }
import ./trials { begin_trial, choose_throttle, progress, runs, skip, tally, visit }

with test_tabs

// One of the report's columns, counting from 1.
fn column(tab: BrowserTab, number: Int) -> List<Text> {
  tab.texts(css(".stretches tbody td:nth-child({number})"))
}

fn summary(tab: BrowserTab) -> List<Text> {
  tab.texts(css("[aria-label=Report] :is(h2, strong, .place, figcaption)"))
}

fn expect_block_at_seven(tab: BrowserTab) {
  expect summary(tab)
    == ["Block at throttle 7", "Lap in 24.6 s", "Leads the board", "330 grains on the fender"]
  expect tab.count(css(".summary circle")) == 330
  expect tab.texts(css(".stretches th")) == ["Stretch", "Time", "Spinning", "Packed"]
  expect column(tab, 1) == ["Loam", "Clay", "Gravel", "Loam", "Clay", "Gravel", "Loam"]

  // The first is just 1.15 s, which the ticket gives as 1.2.
  expect column(tab, 2) == ["1.1 s", "6.0 s", "3.0 s", "2.7 s", "6.1 s", "3.5 s", "2.2 s"]
  expect column(tab, 3) == ["87%", "92%", "63%", "57%", "85%", "40%", "0%"]
  expect column(tab, 4) == ["1%", "10%", "6%", "4%", "10%", "5%", "5%"]
}

test "Block's first trial leads the board, and isn't a run" {
  set_time_limit(8m)
  tab = visit()
  begin_trial(tab)
  wait(24550ms)
  expect progress(tab) == "Trial: 24.6 s" and tab.count(css("dialog")) == 0
  wait(50ms)
  expect_block_at_seven(tab)

  tab.click("Close")
  wait(1s)
  expect tab.count(css("dialog")) == 0 and runs(tab) == ["Run 1"]
  expect progress(tab) == "Run 2: 1.0 s" and tally(tab)[4] == "108,348"
}

// This leaves its report open.
fn try_out(tab: BrowserTab, pattern: Str) {
  tab.click(pattern)
  begin_trial(tab)
  skip(tab)
}

test "Block's report is the same after other riding, a held key, Close-up and Skip" {
  set_time_limit(8m)
  tab = visit()
  tab.click("File")
  tab.key_down("5")
  wait(1m)
  tab.key_up("5")
  tab.key_down("9")
  expect test_tabs.becomes_true(10s, () => tab.is_visible("Spinning"))
  tab.key_up("9")

  tab.click("Block")
  begin_trial(tab)
  tab.key_down("1")
  wait(10s)
  tab.key_up("1")
  tab.click("Close-up")
  skip(tab)
  expect_block_at_seven(tab)
  expect tally(tab)[4] == "108,348"

  boards = tab.stored(:local, "boards")
  tab.click("Close")
  try_out(tab, "Block")
  expect_block_at_seven(tab)
  expect tab.stored(:local, "boards") == boards
  tab.click("Close")
  expect board(tab) == ["1 Block Lap in 24.6 s"]
}

test "a trial saves the same report, to the grain, whether it's skipped or watched at any rate" {
  set_time_limit(8m)
  (pattern, level, rate) = each(("Scoop", 9, 7), ("Spike", 8, 144))
  skipped = visit()
  choose_throttle(skipped, level)
  try_out(skipped, pattern)
  boards = skipped.stored(:local, "boards") else panic("the report has been saved")
  skipped.close()

  watched = open_blank_tab(browser: "other")
  watched.set_frame_rate(rate)
  watched.visit("/")
  watched.click(pattern)
  choose_throttle(watched, level)
  watched.click("Trial")
  expect test_tabs.becomes_true(2m, () => watched.count(css("dialog")) == 1)
  expect watched.stored(:local, "boards") == boards
}

fn try_all(tab: BrowserTab, patterns: [Str]) {
  for pattern in patterns {
    try_out(tab, pattern)
    tab.click("Close")
  }
}

fn rows(tab: BrowserTab) -> List<Text> { tab.texts(css(".board tbody tr:has(.row-link)")) }

// The chosen throttle's rows.
fn board(tab: BrowserTab) -> List<Text> {
  tab.click("Board")
  shown = rows(tab)
  tab.click("Close")
  shown
}

fn open_row(tab: BrowserTab, place: Int) {
  if tab.count(css("dialog")) == 0 { tab.click("Board") }
  tab.click(css(".board tr:nth-child({place} of :has(.row-link)) .row-link"))
}

test "the five patterns are ranked at throttle 7, in whatever order they're tried" {
  set_time_limit(8m)
  tab = visit()
  try_all(
    tab,
    each(
      ["Block", "Spike", "Scoop", "File", "Slick"],
      ["Slick", "File", "Spike", "Block", "Scoop"],
    ),
  )

  expect board(tab) == [
    "1 Scoop Lap in 23.7 s", "2 Block Lap in 24.6 s", "3 File Lap in 28.9 s",
    "4 Spike Lap in 30.6 s", "5 Slick Lap in 34.4 s",
  ]

  open_row(tab, 3)
  expect summary(tab)[..3] == ["File at throttle 7", "Lap in 28.9 s", "Number 3 on the board"]
  expect tab.texts(css(".stretches th"))[4] == "Against Scoop"
  expect column(tab, 4)[1] == "70%" and column(tab, 5)[1] == "1.0 s lost"
  tab.press("escape")

  open_row(tab, 5)
  expect column(tab, 4) == List.filled(7, Text("–"))
  tab.press("escape")

  tab.type("Throttle", "Throttle 5")
  expect rows(tab).is_empty() and tab.is_visible("No tooth has been tried at this throttle.")
  tab.click("Close")
  expect tab.value("Throttle for the next trial") == "5"
}

test "a bog is marked, and is compared with the present leader only where both got through" {
  set_time_limit(8m)
  tab = visit()
  choose_throttle(tab, 5)
  try_out(tab, "Slick")
  expect summary(tab)[1..3] == ["Bogged at 65%, after 35.4 s", "Leads the board"]
  expect column(tab, 1) == ["Loam", "Clay", "Gravel", "Loam", "Clay Bogged", "Gravel", "Loam"]
  expect column(tab, 2)[4..] == ["14.6 s", "", ""]
  expect column(tab, 3)[5..] == ["", ""] and column(tab, 4)[4..] == ["–", "", ""]
  expect not tab.has_text(css("body"), "She bogged down")
  tab.click("Close")

  try_all(tab, ["Block"])
  expect board(tab) == ["1 Block Lap in 33.8 s", "2 Slick Bogged at 65%"]
  open_row(tab, 2)
  expect column(tab, 5) == ["0.1 s lost", "2.2 s lost", "0.8 s lost", "0.8 s lost", "", "", ""]
}

test "a report is against its own throttle's leader, even if another has been chosen since" {
  set_time_limit(8m)
  tab = visit()
  choose_throttle(tab, 5)
  try_all(tab, ["Block"])
  tab.click("Spike")
  begin_trial(tab)
  choose_throttle(tab, 6)
  skip(tab)

  // Spike takes 73, 471 and 280 steps over the first three stretches, and Block 73, 472 and 257.
  expect summary(tab)[..3] == ["Spike at throttle 5", "Lap in 44.6 s", "Number 2 on the board"]
  expect column(tab, 5)[..3] == ["0.0 s", "0.0 s", "0.4 s lost"]
  tab.click("Close")
  expect board(tab).is_empty()
}

test "bogs follow laps, and are compared before they're rounded" {
  set_time_limit(8m)
  tab = visit()
  choose_throttle(tab, 3)
  try_all(tab, ["Block", "Spike", "Scoop", "File", "Slick"])
  expect board(tab) == [
    "1 Scoop Lap in 50.0 s", "2 File Bogged at 68%", "3 Block Bogged at 68%",
    "4 Slick Bogged at 67%", "5 Spike Bogged at 66%",
  ]
}

test "a ninth tooth misses a full board, unless it beats the last row" {
  set_time_limit(8m)
  tab = visit()
  choose_throttle(tab, 5)
  try_all(tab, ["Scoop", "Spike", "File"])
  for sector in 4..9 {
    var carved = copy blocks
    carved.heights[sector] = 7
    tab.store(:local, "bench", json.encode(Bench { fitted: carved, own: carved }))
    try_all(tab, ["Mine"])
  }

  full = board(tab)
  expect full.size == 8 and full[7] == "8 Spike Lap in 44.6 s"
  try_out(tab, "Slick")
  expect summary(tab)[2] == "Missed the board" and column(tab, 5)[1] == "2.9 s lost"
  tab.click("Close")
  expect board(tab) == full

  try_all(tab, ["Block"])
  after = board(tab)
  expect after.size == 8 and after.count(it => it.contains("Block Lap in 33.8 s")) == 1
  expect not after.any(it => it.contains("Spike"))
}

import test_tabs { BrowserTab, css, open_blank_tab, wait }
import ../board { numbered_tooth, report_of }
import ../helpers {
  begin_trial, carve, choose_throttle, column, is_riding_alone, open_row, progress, reload, restart,
  runs, skip, store_boards, tally, visit,
}
import ../tooth { Tooth, blocks }

with test_tabs

fn summary(tab: BrowserTab) -> List<Text> {
  tab.texts(css("[aria-label=Report] :is(h2, strong, .place, figcaption)"))
}

fn expect_block_at_seven(tab: BrowserTab) {
  expect summary(tab)
    == ["Block at throttle 7", "Lap in 24.6 s", "Leads the board", "330 grains on the fender"]
  expect tab.count(css(".summary circle")) == 330
  expect tab.texts(css(".stretches th")) == ["Stretch", "Time", "Spinning", "Packed"]
  expect column(tab, 1) == ["Loam", "Clay", "Gravel", "Loam", "Clay", "Gravel", "Loam"]

  // The first is just 1.15 s, and a time that's halfway is rounded down.
  expect column(tab, 2) == ["1.1 s", "6.0 s", "3.0 s", "2.7 s", "6.1 s", "3.5 s", "2.2 s"]
  expect column(tab, 3) == ["87%", "92%", "63%", "57%", "85%", "40%", "0%"]
  expect column(tab, 4) == ["1%", "10%", "6%", "4%", "10%", "5%", "5%"]
}

test "Block's first trial leads the board, and isn't a run" {
  set_time_limit(8m)
  tab = visit()
  begin_trial(tab)
  wait(24550ms)
  expect progress(tab) == "Trial: 24.6 s" and tab.count(css("dialog")) == 0
  wait(50ms)
  expect_block_at_seven(tab)

  tab.click("Close")
  wait(1s)
  expect tab.count(css("dialog")) == 0 and runs(tab) == [1]
  expect progress(tab) == "Run 2: 1.0 s" and tally(tab)[4] == "108,348"
}

// This leaves its report open.
fn try_out(tab: BrowserTab, pattern: Str) {
  tab.click(pattern)
  begin_trial(tab)
  skip(tab)
}

test "Block's report is the same after other riding, a held key, Close-up and Skip" {
  set_time_limit(8m)
  tab = visit()
  tab.click("File")
  tab.key_down("5")
  wait(1m)
  tab.key_up("5")
  tab.key_down("9")
  expect test_tabs.becomes_true(10s, () => tab.is_visible("Spinning"))
  tab.key_up("9")

  tab.click("Block")
  begin_trial(tab)
  tab.key_down("1")
  wait(10s)
  tab.key_up("1")
  tab.click("Close-up")
  skip(tab)
  expect_block_at_seven(tab)
  expect tally(tab)[4] == "108,348"

  boards = tab.stored(:local, "boards")
  tab.click("Close")
  try_out(tab, "Block")
  expect_block_at_seven(tab)
  expect tab.stored(:local, "boards") == boards
  tab.click("Close")
  expect board(tab) == ["1 Block Lap in 24.6 s"]
}

test "a trial saves the same report, to the grain, whether it's skipped or watched at any rate" {
  set_time_limit(8m)
  (pattern, level, rate) = each(("Scoop", 9, 7), ("Spike", 8, 144))
  skipped = visit()
  choose_throttle(skipped, level)
  try_out(skipped, pattern)
  boards = skipped.stored(:local, "boards") else panic("the report has been saved")
  skipped.close()

  watched = open_blank_tab(browser: "other")
  watched.set_frame_rate(rate)
  watched.visit("/")
  watched.click(pattern)
  choose_throttle(watched, level)
  watched.click("Trial")
  expect test_tabs.becomes_true(2m, () => watched.count(css("dialog")) == 1)
  expect watched.stored(:local, "boards") == boards
}

fn try_all(tab: BrowserTab, patterns: [Str]) {
  for pattern in patterns {
    try_out(tab, pattern)
    tab.click("Close")
  }
}

fn rows(tab: BrowserTab) -> List<Text> { tab.texts(css(".board tbody tr:has(.row-link)")) }

// The chosen throttle's rows.
fn board(tab: BrowserTab) -> List<Text> {
  tab.click("Board")
  shown = rows(tab)
  tab.click("Close")
  shown
}

test "the five patterns are ranked at throttle 7, in whatever order they're tried" {
  set_time_limit(8m)
  tab = visit()
  try_all(
    tab,
    each(
      ["Block", "Spike", "Scoop", "File", "Slick"],
      ["Slick", "File", "Spike", "Block", "Scoop"],
    ),
  )

  expect board(tab) == [
    "1 Scoop Lap in 23.7 s", "2 Block Lap in 24.6 s", "3 File Lap in 28.9 s",
    "4 Spike Lap in 30.6 s", "5 Slick Lap in 34.4 s",
  ]

  open_row(tab, 3)
  expect summary(tab)[..3] == ["File at throttle 7", "Lap in 28.9 s", "Number 3 on the board"]
  expect tab.texts(css(".stretches th"))[4] == "Against Scoop"
  expect column(tab, 4)[1] == "70%" and column(tab, 5)[1] == "1.0 s lost"
  tab.press("escape")

  open_row(tab, 5)
  expect column(tab, 4) == List.filled(7, Text("–"))
  tab.press("escape")

  tab.type("Throttle", "Throttle 5")
  expect rows(tab).is_empty() and tab.is_visible("No tooth has been tried at this throttle.")
  tab.click("Close")
  expect tab.value("Throttle for the next trial") == "5"
}

test "a bog is marked, and is compared with the present leader only where both got through" {
  set_time_limit(8m)
  tab = visit()
  choose_throttle(tab, 5)
  try_out(tab, "Slick")
  expect summary(tab)[1..3] == ["Bogged at 65%, after 35.4 s", "Leads the board"]
  expect column(tab, 1) == ["Loam", "Clay", "Gravel", "Loam", "Clay Bogged", "Gravel", "Loam"]
  expect column(tab, 2)[4..] == ["14.6 s", "", ""]
  expect column(tab, 3)[5..] == ["", ""] and column(tab, 4)[4..] == ["–", "", ""]
  expect not tab.has_text(css("body"), "She bogged down")
  tab.click("Close")

  try_all(tab, ["Block"])
  expect board(tab) == ["1 Block Lap in 33.8 s", "2 Slick Bogged at 65%"]
  open_row(tab, 2)
  expect column(tab, 5) == ["0.1 s lost", "2.2 s lost", "0.8 s lost", "0.8 s lost", "", "", ""]
}

test "a scoop that's carved back to front bogs in the second clay, and loses time to Scoop" {
  set_time_limit(8m)
  tab = visit()
  try_all(tab, ["Scoop"])
  carve(tab, Tooth { heights: [0, 0, 0, 7, 7, 6, 5, 4, 3, 2, 1, 0, 0, 0] })
  try_out(tab, "Mine")
  expect summary(tab)[1..]
    == ["Bogged at 66%, after 34.4 s", "Number 2 on the board", "458 grains on the fender"]
  expect column(tab, 1) == ["Loam", "Clay", "Gravel", "Loam", "Clay Bogged", "Gravel", "Loam"]
  expect tab.texts(css(".stretches th"))[4] == "Against Scoop"
  expect column(tab, 5) == ["0.2 s lost", "5.3 s lost", "2.9 s lost", "0.4 s lost", "", "", ""]
}

test "a tooth that never gets going bogs in the first loam, and the rest has no figures" {
  tab = visit()
  carve(tab, Tooth { heights: [7, 0, 0, 0, 0, 0, 0, 0, 0, 0, 0, 0, 0, 0] })
  choose_throttle(tab, 1)
  try_out(tab, "Mine")
  expect summary(tab)[1..]
    == ["Bogged at 0%, after 5.0 s", "Leads the board", "0 grains on the fender"]
  expect tab.texts(css(".stretches tbody tr"))
    == ["Loam Bogged 5.0 s 0% 0%", "Clay", "Gravel", "Loam", "Clay", "Gravel", "Loam"]
}

test "a trial that ends replaces the open report, and leaves the board open beneath it" {
  set_time_limit(8m)
  tab = visit()
  try_all(tab, ["Scoop"])
  tab.click("Spike")
  begin_trial(tab)
  open_row(tab, 1)
  wait(30s)
  expect summary(tab)[0] == "Scoop at throttle 7"
  wait(1s)
  expect summary(tab)[0] == "Spike at throttle 7" and tab.count(css("dialog")) == 2

  tab.press("escape")
  expect tab.texts(css("dialog h2")) == ["Best teeth"]
  expect rows(tab) == ["1 Scoop Lap in 23.7 s", "2 Spike Lap in 30.6 s"]
}

test "a report is against its own throttle's leader, even if another has been chosen since" {
  set_time_limit(8m)
  tab = visit()
  choose_throttle(tab, 5)
  try_all(tab, ["Block"])
  tab.click("Spike")
  begin_trial(tab)
  choose_throttle(tab, 6)
  skip(tab)

  // Spike takes 73, 471 and 280 steps over the first three stretches, and Block 73, 472 and 257.
  expect summary(tab)[..3] == ["Spike at throttle 5", "Lap in 44.6 s", "Number 2 on the board"]
  expect column(tab, 5)[..3] == ["0.0 s", "0.0 s", "0.4 s lost"]
  tab.click("Close")
  expect board(tab).is_empty()
}

test "bogs follow laps, and are compared before they're rounded" {
  set_time_limit(8m)
  tab = visit()
  choose_throttle(tab, 3)
  try_all(tab, ["Block", "Spike", "Scoop", "File", "Slick"])
  expect board(tab) == [
    "1 Scoop Lap in 50.0 s", "2 File Bogged at 68%", "3 Block Bogged at 68%",
    "4 Slick Bogged at 67%", "5 Spike Bogged at 66%",
  ]
}

test "a ninth tooth misses a full board, unless it beats the last row" {
  set_time_limit(8m)
  tab = visit()
  choose_throttle(tab, 5)
  try_all(tab, ["Scoop", "Spike", "File"])
  for sector in 4..9 {
    var carved = copy blocks
    carved.heights[sector] = 7
    carve(tab, carved)
    try_all(tab, ["Mine"])
  }

  full = board(tab)
  expect full.size == 8 and full[7] == "8 Spike Lap in 44.6 s"
  try_out(tab, "Slick")
  expect summary(tab)[2] == "Missed the board" and column(tab, 5)[1] == "2.9 s lost"
  tab.click("Close")
  expect board(tab) == full

  try_all(tab, ["Block"])
  after = board(tab)
  expect after.size == 8 and after.count(it => it.contains("Block Lap in 33.8 s")) == 1
  expect not after.any(it => it.contains("Spike"))
}

test "trials that are called off leave nothing but the runs that they ended" {
  set_time_limit(8m)
  tab = visit()
  begin_trial(tab)
  wait(5s)
  tab.click("Scoop")
  wait(1s)
  begin_trial(tab)
  wait(1s)
  tab.click("Restart")
  wait(1s)
  begin_trial(tab)
  wait(1s)
  reload(tab)

  expect board(tab).is_empty() and tab.stored(:local, "boards") is none
  expect runs(tab) == [3, 2, 1] and progress(tab).starts_with("Run 4: ")
}

fn fitted(tab: BrowserTab) -> Text? { tab.attribute(css(".carving .tooth"), "points") }

// All that the open report shows: its words, its tooth, and the place and color of each spot.
fn report_shown(tab: BrowserTab) -> List<Text?> {
  var shown: List<Text?> = [
    tab.texts(css("[aria-label=Report]"))[0],
    tab.attribute(css(".summary polygon"), "points"),
  ]

  for spot in 1..=tab.count(css(".summary circle")) {
    for name in ["cx", "cy", "fill"] {
      shown.push(tab.attribute(css(".summary circle:nth-of-type({spot})"), name))
    }
  }

  shown
}

test "a carved tooth's report outlasts a reload, and Fit brings it back and leaves Mine alone" {
  set_time_limit(8m)
  tab = visit()
  tab.press_in(css(".carving"), "up")
  first = fitted(tab)
  try_out(tab, "Mine")
  (report, picture) = (report_shown(tab), tab.attribute(css(".summary polygon"), "points"))
  expect report.size > 600 and picture is some(corners) and corners.contains("7,2 8,2")
  tab.click("Close")
  row = board(tab)
  expect row.size == 1 and row[0].starts_with("1 Carved Lap in ")

  for key in ["left", "down"] { tab.press_in(css(".carving"), key) }
  second = fitted(tab)
  reload(tab)
  expect board(tab) == row and fitted(tab) == second and second != first
  open_row(tab, 1)
  expect report_shown(tab) == report and tab.attribute(css(".board polygon"), "points") == picture

  // The rack pictures the tooth that was on the tires.
  tab.click("Fit")
  expect fitted(tab) == first and tab.count(css("dialog")) == 0
  wait(1s)
  restart(tab)
  expect tab.attribute(css(".rack li:first-child polygon"), "points") == picture
  tab.click("Mine")
  expect fitted(tab) == second
}

// Block, one sector to the left.
const shifted_block = Tooth { heights: [0, 0, 0, 5, 6, 6, 6, 6, 5, 0, 0, 0, 0, 0] }

fn stretches(tab: BrowserTab) -> List<List<Text>> { [1, 2, 3, 4].map(it => column(tab, it)).list() }

test "Block ties with itself carved one sector to the left, which keeps its own row and shape" {
  set_time_limit(8m)
  is_watched = each(false, true)
  tab = visit()
  choose_throttle(tab, 4)
  try_out(tab, "Block")
  expect summary(tab)[1..] == ["Lap in 42.4 s", "Leads the board", "3 grains on the fender"]
  blocks_stretches = stretches(tab)
  tab.click("Close")

  carve(tab, shifted_block)
  drawn = fitted(tab)
  begin_trial(tab)
  expect fitted(tab) == drawn
  if is_watched { wait(43s) } else { skip(tab) }
  expect summary(tab)
    == ["Carved at throttle 4", "Lap in 42.4 s", "Number 2 on the board", "3 grains on the fender"]
  expect stretches(tab) == blocks_stretches and column(tab, 5).all(it => it == "0.0 s")
  tab.click("Close")
  expect board(tab) == ["1 Block Lap in 42.4 s", "2 Carved Lap in 42.4 s"]

  tab.click("Slick")
  open_row(tab, 2)
  expect tab.attribute(css(".board tr:nth-child(2 of :has(.row-link)) polygon"), "points")
      is some(corners)
    and corners.contains("3,9 3,4 4,4 4,3")
  tab.click("Fit")
  expect fitted(tab) == drawn and tab.attribute("Mine", "aria-pressed") == "true"
}

// The program saved this when a trial's result depended on where its tooth was drawn.
const old_boards = concat([
  `{"boards":[[],[],[],[{"tooth":{"heights":[0,0,0,5,6,6,6,6,5,0,0,0,0,0]},"level":4,`,
  `"outcome":{"bogged":0.6896364},"splits":[{"steps":83,"steps_spinning":0,"mud":1122},`,
  `{"steps":562,"steps_spinning":6,"mud":241747},{"steps":314,"steps_spinning":0,"mud":142718},`,
  `{"steps":240,"steps_spinning":0,"mud":111953},{"steps":1266,"steps_spinning":906,"mud":606435}],`,
  `"spots":[894226,905334,917056,917076,929882,939296,939558,939390,939744,939064,947102,962542,`,
  `962404,958264,969454,973458,972776,969578,984490,984970,985072,984754,995812,995806,1029404,`,
  `1040186,1074826,1071192,1071346]}],[],[],[],[],[]]}`,
]).utf8_lossy()

test "a row that was saved with a worse result stays until its tooth is tried again" {
  set_time_limit(8m)
  tab = visit()
  tab.store(:local, "boards", old_boards)
  reload(tab)
  choose_throttle(tab, 4)
  expect board(tab) == ["1 Carved Bogged at 69%"]

  carve(tab, shifted_block)
  try_all(tab, ["Mine"])
  expect board(tab) == ["1 Carved Lap in 42.4 s"]
}

test "damaged boards start empty, the rack and tooth are kept, and the next trial is saved" {
  set_time_limit(8m)
  tab = visit()
  try_all(tab, ["Block", "Slick"])
  choose_throttle(tab, 1)
  try_all(tab, ["Block"])
  tab.press_in(css(".carving"), "up")
  (carved, rack) = (fitted(tab), tab.texts(css(".rack li")))
  sound = tab.stored(:local, "boards") else panic("the boards have been saved")

  for damaged in [
    sound[..sound.size / 2],
    "",
    "[]",
    `{}`,
    sound.replace("[],[],[],", "[],[],"),
    sound.replace(`"level":7`, `"level":6`),
    sound.replace(`"outcome":`, `"outcone":`),
    sound.replace(`"bogged":0`, `"bogged":7`),
    sound.replace("[0,0,0,0,0,0,0,0,0,0,0,0,0,0]", "[0,0,0,0,5,6,6,6,6,5,0,0,0,0]"),
    sound.replace(`"heights":[`, `"heights":[9`),
    sound.replace(`"steps":359`, `"steps":3590`),
    sound.replace(`"steps":359`, `"steps":0`),
    sound.replace(`"steps":359`, `"steps":9223372036854775807`),
    sound.replace(`"steps_spinning":60,`, `"steps_spinning":70,`),
    sound.replace(`"mud":0`, `"mud":1`),
    sound.replace(`"splits":[`, `"splits":[{"steps":1,"steps_spinning":0,"mud":0},`),
    sound.replace(`"spots":[]`, `"spots":[-1]`),
    sound.replace(`"spots":[]`, `"spots":[1081344]`),
  ] {
    expect damaged != sound
    tab.store(:local, "boards", damaged, is_heard: false)
    reload(tab)
    expect board(tab).is_empty() and fitted(tab) == carved and tab.texts(css(".rack li")) == rack
  }

  try_all(tab, ["Scoop"])
  reload(tab)
  expect board(tab) == ["1 Scoop Lap in 23.7 s"]
}

test "when trials end in two windows at once, both are ranked, and an open report keeps up" {
  set_time_limit(8m)
  (left, right) = (visit(), visit())
  try_out(left, "File")
  expect summary(left)[2] == "Leads the board"
  try_all(right, ["Scoop"])
  expect summary(left)[2] == "Number 2 on the board" and column(left, 5)[1] == "1.0 s lost"
  left.click("Close")

  // The windows share the tooth too.
  left.click("Block")
  choose_throttle(right, 5)
  for tab in [left, right] { tab.click("Trial") }
  for tab in [left, right] { tab.click("Skip") }
  wait(50ms)
  for tab in [left, right] {
    tab.click("Close")
    choose_throttle(tab, 5)
    expect board(tab) == ["1 Block Lap in 33.8 s"]
    choose_throttle(tab, 7)
    expect board(tab) == ["1 Scoop Lap in 23.7 s", "2 Block Lap in 24.6 s", "3 File Lap in 28.9 s"]
  }
}

test "with no room to save, the boards work until the reload" {
  set_time_limit(8m)
  tab = visit()
  try_all(tab, ["Block"])
  tab.set_storage_full(true)
  try_all(tab, ["File", "Scoop"])
  expect board(tab) == ["1 Scoop Lap in 23.7 s", "2 Block Lap in 24.6 s", "3 File Lap in 28.9 s"]
  open_row(tab, 3)
  expect column(tab, 5)[1] == "1.0 s lost" and tab.has_text(css("body"), "couldn't be saved")

  reload(tab)
  expect board(tab) == ["1 Block Lap in 24.6 s"]
}

test "time that's gained is told from time that's lost, and none counts where the leader bogged" {
  var boards = Boards()
  boards.add(report_of(numbered_tooth(0), 7, [60, 400, 120, 600], bogged_at: 0.45))
  boards.add(report_of(numbered_tooth(1), 7, [150, 100, 120, 90], bogged_at: 0.44))
  tab = visit()
  store_boards(tab, boards)
  open_row(tab, 2)
  expect column(tab, 5) == ["1.5 s lost", "5.0 s gained", "0.0 s", "", "", "", ""]
}

// Every row is there, and has a fender that's full of the grains that take most room to save.
fn fullest_boards() -> Boards {
  var boards = Boards()
  for level in 1..=9 {
    for number in 0..8 {
      report = report_of(numbered_tooth(number), level, [u32(6000 + 100 * number); 7])
      boards.add(Report { ..report, spots: List.filled_by(768, k => 1_081_343 - k) })
    }
  }

  boards
}

test "the fullest boards take a tenth of the browser's five million characters" {
  set_time_limit(8m)
  tab = visit()
  store_boards(tab, fullest_boards())
  try_all(tab, ["Block"])
  reload(tab)
  expect board(tab).size == 8 and board(tab)[0] == "1 Block Lap in 24.6 s"
  expect tab.stored(:local, "boards") is some(text) and 400_000 < text.size < 500_000
}

fn tab_to(tab: BrowserTab, target: Str) {
  for _ in 0..30 {
    if not tab.is_focused(target) { tab.press("tab") }
  }

  expect tab.is_focused(target)
}

test "a trial, its report and the board can be worked by the keyboard alone" {
  set_time_limit(8m)
  tab = visit()
  tab.resize(740, 360)
  tab_to(tab, "Throttle for the next trial")

  // A digit works the throttle, and doesn't choose one.
  for key in ["up", "up", "9"] { tab.press(key) }
  for button in ["Trial", "Skip"] {
    tab_to(tab, button)
    tab.press("enter")
    wait(50ms)
  }

  expect summary(tab)[0] == "Block at throttle 5" and tab.is_focused("Close")
  tab.press("end")
  wait(1s)
  stretches = tab.bounding_box(css(".stretches"))
  expect stretches.y + stretches.height <= 360.0
  tab.press("enter")
  expect tab.count(css("dialog")) == 0 and tab.is_focused(css(".trials"))

  tab_to(tab, "Board")
  tab.press("enter")
  tab_to(tab, css(".row-link"))
  tab.press("enter")
  expect tab.count(css("dialog")) == 2
  tab.press("escape")
  expect tab.count(css("dialog")) == 1 and tab.is_focused(css(".row-link"))
  tab.press("enter")
  tab_to(tab, "Fit")
  tab.press("enter")
  expect tab.count(css("dialog")) == 0 and tab.is_focused("Board")
}

test "a key or pointer that's held as the report opens doesn't close it, or stay held" {
  set_time_limit(8m)
  holder = each("key", "pointer", "finger")
  tab = visit()
  begin_trial(tab)
  tab.click("Skip")
  tab.point_at(css("canvas"), 100.0, 400.0)
  match holder {
    "key" => tab.key_down("9")
    "pointer" => tab.pointer_down()
    else => tab.finger_down(css("canvas"), 100.0, 400.0)
  }

  wait(100ms)
  expect tab.count(css("dialog")) == 1
  match holder {
    "key" => tab.key_up("9")
    "pointer" => tab.pointer_up()
    else => tab.finger_up()
  }

  tab.click("Close")
  wait(7s)
  expect is_riding_alone(tab)
}

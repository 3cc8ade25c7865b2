import random
import test_tabs { BrowserTab, css, open_blank_tab, wait }
import ../helpers { bog_down_on_slick, hold_nine, reload, restart, runs, runs_saying, tally, visit }
import ../viewing { Viewing }

with test_tabs

test "each run leaves its fender on the rack, newest first" {
  set_time_limit(8m)
  var page = Viewing(has_gpu: false)
  expect page.tab.count(css(".rack li")) == 0
  page.hold(0.95)

  // That's a lap, and enough of the next run to make it mine too.
  page.run(520)
  lap = page.twin.world.records[0]
  expect page.tab.texts(css(".rack strong")) == ["Lap in {lap.seconds.to_fixed(1)} s"]
  expect page.tab.texts(css(".rack small")) == ["Run 1, {lap.spatter.size} grains"]
  expect page.tab.count(css(".rack circle")) == lap.spatter.size > 200
  expect page.tab.is_visible("Run 2: {page.twin.world.run.seconds.to_fixed(1)} s")

  page.tab.pointer_up()
  restart(page.tab)
  share = (page.twin.world.share_ridden() * 100).round()
  expect page.tab.texts(css(".rack strong"))[0] == "Quit at {share.to_fixed(0)}%" and share > 5
  expect page.tab.count(css(".rack li")) == 2
}

test "she's told why when a slick bogs down" {
  set_time_limit(8m)
  tab = visit()
  bog_down_on_slick(tab, key: "5")
  expect tab.has_text(css(".rack strong"), "Bogged at")

  // The record outlasts a reload, but it isn't news any more.
  records = tab.texts(css(".rack li"))
  tab.reload()
  wait(200ms)
  expect tab.texts(css(".rack li")) == records and not tab.has_text(css("body"), "She bogged down")
}

test "my lap is still first on the rack after she has ridden alone for five minutes" {
  set_time_limit(8m)
  tab = visit()
  tab.key_down("9")
  expect test_tabs.becomes_true(40s, () => runs(tab) == [1])
  tab.key_up("9")
  lap = tab.texts(css(".rack li"))[0]
  wait(5m)

  latest = runs(tab).max() else 0
  expect runs(tab) == [1, latest, latest - 1, latest - 2, latest - 3] and latest > 5
  expect runs_saying(tab, "Rode alone") == runs(tab)[1..]
  expect tab.texts(css(".rack li"))[0] == lap and lap.contains("Lap in ")
  expect tab.has_text(css(".progress p"), "Run {latest + 1}: ")
}

fn five_runs_each() -> BrowserTab {
  tab = visit()
  for _ in 0..5 {
    hold_nine(tab, 5s)
    restart(tab)
  }

  expect runs(tab) == [5, 4, 3, 2] and runs_saying(tab, "Rode alone").is_empty()
  for _ in 0..5 {
    wait(950ms)
    restart(tab)
  }

  tab
}

test "the rack has my last four runs, and then hers" {
  set_time_limit(8m)
  tab = five_runs_each()
  expect runs(tab) == [5, 4, 3, 2, 10, 9, 8, 7]
  expect runs_saying(tab, "Rode alone") == [10, 9, 8, 7]
}

// All that the rack shows: its words, each tooth, and the place and color of each fender's spots.
fn rack_shown(tab: BrowserTab) -> List<Text> {
  var shown = tab.texts(css(".rack li"))
  for place in 1..=shown.size {
    card = ".rack li:nth-child({place})"
    shown.push(tab.attribute(css("{card} polygon"), "points") else panic("it has a tooth"))
    for spot in 1..=tab.count(css("{card} circle")) {
      for name in ["cx", "cy", "fill"] {
        circle = css("{card} circle:nth-of-type({spot})")
        shown.push(tab.attribute(circle, name) else panic("a spot has a place and a color"))
      }
    }
  }

  shown
}

test "after a reload the rack is the same, and a new run begins with all of the grains" {
  set_time_limit(8m)
  tab = five_runs_each()
  hold_nine(tab, 3s)
  before = rack_shown(tab)
  expect tab.count(css(".rack circle")) > 400 and tally(tab)[3] != "0"

  reload(tab)
  expect runs(tab) == [5, 4, 3, 2, 10, 9, 8, 7] and rack_shown(tab) == before
  expect tab.has_text(css(".progress p"), "Run 11: ")
  expect tally(tab)[3..] == ["0", "108,348"]
}

test "a run is mine if I held the throttle for two seconds, and longer than she rode alone" {
  set_time_limit(8m)

  // She coasts for the first six seconds after the throttle is let go.
  (held, after, is_mine) = each(
    (3s, 7s, true),
    (3s, 12s, false),
    (1s, 0s, false),
    (3s, 8950ms, true),
    (3s, 9s, false),
    (2s, 0s, true),
    (1950ms, 0s, false),
  )

  tab = visit()
  hold_nine(tab, held)
  wait(after)
  restart(tab)
  expect runs(tab) == [1]
  expect runs_saying(tab, "Rode alone") == (if is_mine { [] } else { [1] })
}

// The rack as its rules put it, from every run so far. Times are in frames, and `idle` is how long
// it is since the throttle was held.
data Model {
  mine: List<Int> = [],
  hers: List<Int> = [],
  held: Int = 0,
  alone: Int = 0,
  idle: Int = 120,
}

fn Model.pass(edit self, frames: Int, is_held: Bool) {
  for _ in 0..frames {
    if is_held { @held += 1 } else if @idle >= 120 { @alone += 1 }
    @idle = if is_held { 0 } else { @idle + 1 }
  }
}

fn Model.end_run(edit self) {
  number = @mine.size + @hers.size + 1
  if @held >= 40 and @held > @alone { @mine.push(number) } else { @hers.push(number) }
  (@held, @alone) = (0, 0)
}

fn last_four(numbers: [Int]) -> List<Int> { numbers[max(numbers.size - 4, 0)..].reversed() }

test "however we take turns, the rack has my last four runs and her last four" {
  set_time_limit(8m)
  tab = visit()
  var rng = random.new(1), model = Model {}
  for _ in 0..20 {
    // No run is long enough to finish the lap.
    for _ in 0..2 {
      (held, loose) = ([0, 0, 20, 39, 40][rng.below(5)], [0, 0, 20, 120, 160][rng.below(5)])
      if held > 0 { hold_nine(tab, 50ms * held) }
      wait(50ms * loose)
      model.pass(held, is_held: true)
      model.pass(loose, is_held: false)
    }

    restart(tab)
    model.end_run()
    model.pass(1, is_held: false)
    expect runs(tab) == last_four(model.mine) + last_four(model.hers)
    expect runs_saying(tab, "Rode alone") == last_four(model.hers)
  }

  expect model.mine.size > 5 and model.hers.size > 5
}

type Errand = my_run | her_run | reload | other_tab

test "through any reloads, and in either of two tabs, the rack loses and changes nothing" {
  set_time_limit(8m)
  var tab = visit(), hidden = visit(), rng = random.new(2), model = Model {}
  hidden.hide()
  for _ in 0..40 {
    errand = Errand.all[rng.below(Errand.all.size)]
    if errand is :my_run | :her_run {
      tab.click(["Block", "Spike", "Scoop", "File"][rng.below(4)])
      if errand == :my_run {
        hold_nine(tab, 2s)
        model.pass(40, is_held: true)
      }

      restart(tab)
      model.end_run()
    } else {
      before = rack_shown(tab)
      if errand == :reload {
        reload(tab)
      } else {
        tab.hide()
        (tab, hidden) = (hidden, tab)
        tab.show()
        wait(50ms)
      }

      expect rack_shown(tab) == before
    }

    expect runs(tab) == last_four(model.mine) + last_four(model.hers)
    expect tab.has_text(css(".progress p"), "Run {model.mine.size + model.hers.size + 1}: ")
  }

  expect model.mine.size > 5 and model.hers.size > 5
}

test "when runs end in two windows at once, both are kept" {
  (left, right) = (visit(), visit())
  hold_nine(left, 2s)
  left.click("Restart")
  restart(right)
  for tab in [left, right] {
    expect runs(tab).sorted() == [1, 2] and runs_saying(tab, "Rode alone") == runs(tab)[1..]
  }
}

test "with no room to save, the rack works until the reload" {
  set_time_limit(8m)
  tab = visit()
  restart(tab)
  tab.set_storage_full(true)
  hold_nine(tab, 2s)
  restart(tab)
  for _ in 0..2 { restart(tab) }
  expect runs(tab) == [2, 4, 3, 1]

  reload(tab)
  expect runs(tab) == [1]

  // Once there's room again, the next save has the runs that had to wait.
  restart(tab)
  tab.set_storage_full(false)
  restart(tab)
  reload(tab)
  expect runs(tab) == [3, 2, 1]
}

test "a damaged rack is emptied, the tooth is kept, and the next run is saved" {
  set_time_limit(8m)
  tab = visit()
  tab.press_in(css(".carving"), "up")
  carved = tab.attribute(css(".tooth"), "points")
  hold_nine(tab, 3s)
  for _ in 0..2 { restart(tab) }
  sound = tab.stored(:local, "rack") else panic("the rack has been saved")

  for damaged in [
    sound[..sound.size / 2],
    "",
    "[]",
    sound.replace(`"mine":`, `"mime":`),
    sound.replace(`"number":2`, `"number":1`),
    sound.replace(`"number":2`, `"number":-2`),
    sound.replace(`"number":2`, `"number":9007199254740991`),
    sound.replace(`"number":2`, `"number":9223372036854775807`),
    sound.replace(`"is_mine":false`, `"is_mine":true`),
    sound.replace(`"seconds":`, `"seconds":-`),
    sound.replace(`"share":`, `"share":7`),
    sound.replace(`"dabs":0`, `"dabs":-1`),
    sound.replace(`"heights":[`, `"heights":[9`),
    sound.replace("clay", "clam"),
  ] {
    expect damaged != sound
    tab.store(:local, "rack", damaged, is_heard: false)
    reload(tab)
    expect runs(tab).is_empty() and tab.has_text(css(".progress p"), "Run 1: ")
    expect tab.attribute(css(".tooth"), "points") == carved
      and tab.attribute("Mine", "aria-pressed") == "true"

    restart(tab)
    reload(tab)
    expect runs(tab) == [1]
  }
}

// This is the top of a block, which is six grains tall.
fn pictures_block(tab: BrowserTab) -> Bool {
  tab.attribute(css(".rack li:first-child polygon"), "points") is some(corners)
    and corners.contains("5,3 6,3")
}

test "choosing the next tooth and then Restart leaves the old tooth with its fender" {
  tab = visit()
  wait(2s)
  tab.click("Slick")
  wait(500ms)
  restart(tab)
  expect runs(tab) == [1] and pictures_block(tab)
}

test "a record says when its tooth was ridden for less than nine tenths of the run" {
  set_time_limit(8m)
  (on_block, on_scoop, is_mixed) = each((8s, 2s, true), (18s, 1s, false))
  tab = visit()
  hold_nine(tab, on_block)
  tab.click("Scoop")
  hold_nine(tab, on_scoop)
  restart(tab)
  expect runs(tab) == [1] and pictures_block(tab)
  expect runs_saying(tab, "Mixed teeth") == (if is_mixed { [1] } else { [] })
}

test "however the teeth take turns, a record says so just if none did nine tenths of the run" {
  set_time_limit(8m)
  tab = visit()
  var rng = random.new(1), fitted = 0, mixed = 0, exact = 0
  restart(tab)
  for number in 2..42 {
    // Each run has had one frame already, and gets 19 more in four stints.
    var frames = [0, 0, 0]
    frames[fitted] += 1
    var stints = List.filled_by(3, _ => rng.below(3))
    stints.insert(rng.below(4), 19 - stints.sum())
    for stint in stints {
      if rng.below(2) == 0 { fitted = rng.below(3) }
      tab.click(["Block", "Scoop", "Slick"][fitted])
      wait(50ms * stint)
      frames[fitted] += stint
    }

    restart(tab)
    is_mixed = frames.all(it => it < 18)
    expect runs(tab)[0] == number and runs_saying(tab, "Mixed teeth").has(number) == is_mixed
    expect pictures_block(tab) == (frames[0] > 10)
    if is_mixed { mixed += 1 }
    if frames.has(18) { exact += 1 }
  }

  expect 10 <= mixed <= 30 and exact > 0

  before = rack_shown(tab)
  reload(tab)
  expect rack_shown(tab) == before and not runs_saying(tab, "Mixed teeth").is_empty()
}

// The program saved this before she could dab.
const old_rack = concat([
  `{"mine":[{"number":5,"record":{"ending":"bogged","seconds":5.00001,"share":0.00035686084,`,
  `"tooth":{"heights":[0,0,0,0,0,0,0,0,0,0,0,0,0,0]},`,
  `"spatter":[],"is_mine":true,"has_mixed_teeth":false}},`,
  `{"number":4,"record":{"ending":"abandoned","seconds":2.5499983,"share":0.023268454,`,
  `"tooth":{"heights":[0,0,0,0,5,6,6,6,6,5,0,0,0,0]},`,
  `"spatter":[],"is_mine":true,"has_mixed_teeth":true}},`,
  `{"number":3,"record":{"ending":"abandoned","seconds":2.5499983,"share":0.03160116,`,
  `"tooth":{"heights":[0,0,0,1,2,3,4,5,6,7,7,0,0,0]},`,
  `"spatter":[],"is_mine":true,"has_mixed_teeth":false}}],`,
  `"hers":[{"number":2,"record":{"ending":"abandoned","seconds":1.0499997,"share":0.008831094,`,
  `"tooth":{"heights":[0,0,0,0,5,6,6,6,6,5,0,0,0,0]},`,
  `"spatter":[],"is_mine":false,"has_mixed_teeth":true}},`,
  `{"number":1,"record":{"ending":"abandoned","seconds":0.5000002,"share":0.0012968131,`,
  `"tooth":{"heights":[0,0,0,0,5,6,6,6,6,5,0,0,0,0]},`,
  `"spatter":[],"is_mine":false,"has_mixed_teeth":false}}]}`,
]).utf8_lossy()

test "a rack that was saved before she could dab is as it was, and says nothing of dabs" {
  tab = open_blank_tab()
  tab.store(:local, "rack", old_rack)
  tab.visit("/")
  as_it_was: List<Text> = [
    "Bogged at 0% Run 5, 0 grains",
    "Quit at 2% Run 4, 0 grains Mixed teeth",
    "Quit at 3% Run 3, 0 grains",
    "Quit at 1% Run 2, 0 grains Rode alone Mixed teeth",
    "Quit at 0% Run 1, 0 grains Rode alone",
  ]

  expect tab.texts(css(".rack li")) == as_it_was

  // They're still there once the rack has been saved again.
  wait(100ms)
  restart(tab)
  reload(tab)
  expect runs(tab) == [5, 4, 3, 6, 2, 1]
  expect tab.texts(css(".rack li")).filter(card => not card.contains("Run 6")) == as_it_was
}

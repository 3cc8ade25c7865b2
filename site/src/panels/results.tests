import test_tabs { BrowserTab, css, wait }
import ./trials { begin_trial, progress, runs, tally, visit }

with test_tabs

// One of the report's columns, counting from 1.
fn column(tab: BrowserTab, number: Int) -> List<Text> {
  tab.texts(css(".stretches tbody td:nth-child({number})"))
}

fn summary(tab: BrowserTab) -> List<Text> {
  tab.texts(css("[aria-label=Report] :is(h2, strong, .place, figcaption)"))
}

fn expect_block_at_seven(tab: BrowserTab) {
  expect summary(tab)
    == ["Block at throttle 7", "Lap in 24.6 s", "Leads the board", "330 grains on the fender"]
  expect tab.count(css(".summary circle")) == 330
  expect tab.texts(css(".stretches th")) == ["Stretch", "Time", "Spinning", "Packed"]
  expect column(tab, 1) == ["Loam", "Clay", "Gravel", "Loam", "Clay", "Gravel", "Loam"]

  // The first is just 1.15 s, which the ticket gives as 1.2.
  expect column(tab, 2) == ["1.1 s", "6.0 s", "3.0 s", "2.7 s", "6.1 s", "3.5 s", "2.2 s"]
  expect column(tab, 3) == ["87%", "92%", "63%", "57%", "85%", "40%", "0%"]
  expect column(tab, 4) == ["1%", "10%", "6%", "4%", "10%", "5%", "5%"]
}

test "Block's first trial leads the board, and isn't a run" {
  set_time_limit(8m)
  tab = visit()
  begin_trial(tab)
  wait(24550ms)
  expect progress(tab) == "Trial: 24.6 s" and tab.count(css("dialog")) == 0
  wait(50ms)
  expect_block_at_seven(tab)

  tab.click("Close")
  wait(1s)
  expect tab.count(css("dialog")) == 0 and runs(tab) == ["Run 1"]
  expect progress(tab) == "Run 2: 1.0 s" and tally(tab)[4] == "108,348"
}

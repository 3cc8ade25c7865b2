// What the page's tests share: opening the page, working its controls, and reading what it shows.
import json
import test_tabs { BrowserTab, css, open_blank_tab, wait }
import ./bench { Bench }
import ./board { Boards }
import ./tooth { Tooth, tooth_width }

// Each 50 ms is one frame, and three of the world's steps.
pub fn visit(has_touch_screen: Bool = false) -> BrowserTab {
  tab = open_blank_tab()
  if has_touch_screen { tab.add_touch_screen() }
  tab.set_frame_rate(20)
  tab.visit("/")
  wait(10ms)
  tab
}

pub fn phone(width: Int, height: Int) -> BrowserTab {
  tab = visit(has_touch_screen: true)
  tab.resize(width, height)
  tab
}

pub fn reload(tab: BrowserTab) {
  tab.reload()
  wait(60ms)
}

pub fn store_boards(tab: BrowserTab, boards: Boards) {
  tab.store(:local, "boards", json.encode(boards))
}

pub fn carve(tab: BrowserTab, carved: Tooth) {
  tab.store(:local, "bench", json.encode(Bench { fitted: carved, own: carved }))
}

// Puts a finger down on the middle of a button.
pub fn touch(tab: BrowserTab, button: Str, finger: Int) {
  box = tab.bounding_box(button)
  tab.finger_down(button, box.width / 2.0, box.height / 2.0, finger: finger)
}

pub fn lift(tab: BrowserTab, finger: Int) {
  tab.finger_up(finger)
  wait(50ms)
}

pub fn tap(tab: BrowserTab, button: Str, finger: Int) {
  touch(tab, button, finger)
  lift(tab, finger)
}

pub fn hold_nine(tab: BrowserTab, time: Duration) {
  tab.key_down("9")
  wait(time)
  tab.key_up("9")
}

// The run ends on the next frame, which is the first of the new run.
pub fn restart(tab: BrowserTab) {
  tab.click("Restart")
  wait(50ms)
}

// The first four runs are hers, and any more are mine.
pub fn add_record(tab: BrowserTab) {
  if tab.count(css(".rack li")) >= 4 { hold_nine(tab, 2s) }
  restart(tab)
}

pub fn ride_alone_with_every_remark(tab: BrowserTab) {
  wait(1s)
  tab.press("d")
  wait(1s)
  tab.click("Scoop")
  wait(2s)
  restart(tab)
}

// This leaves the key held, and the bog's notice up.
pub fn bog_down_on_slick(tab: BrowserTab, key: Str) {
  tab.click("Slick")
  tab.key_down(key)
  expect test_tabs.becomes_true(70s, () => tab.has_text(css("body"), "She bogged down"))
}

pub fn choose_throttle(tab: BrowserTab, level: Int) {
  tab.type("Throttle for the next trial", "Throttle {level}")
}

// The trial begins on the next frame.
pub fn begin_trial(tab: BrowserTab) {
  tab.click("Trial")
  wait(50ms)
}

pub fn skip(tab: BrowserTab) {
  tab.click("Skip")
  wait(50ms)
}

// Opens the report in this place on the board, counting from 1.
pub fn open_row(tab: BrowserTab, place: Int) {
  if tab.count(css("dialog")) == 0 { tab.click("Board") }
  tab.click(css(".board tr:nth-child({place} of :has(.row-link)) .row-link"))
}

// One of the report's columns, counting from 1.
pub fn column(tab: BrowserTab, number: Int) -> List<Text> {
  tab.texts(css(".stretches tbody td:nth-child({number})"))
}

// What the throttle's bar says on the next frame.
pub fn throttle(tab: BrowserTab) -> Text {
  wait(50ms)
  tab.texts(css(".setting strong"))[0]
}

pub fn is_riding_alone(tab: BrowserTab) -> Bool {
  tab.is_visible("Press and hold to take over. Further right is faster.")
}

pub fn progress(tab: BrowserTab) -> Text { tab.texts(css(".progress p"))[0] }

pub fn tally(tab: BrowserTab) -> List<Text> { tab.texts(css(".tally dd")) }

// The numbers of the runs on the rack, in its order.
pub fn runs(tab: BrowserTab) -> List<Int> { runs_saying(tab, "Run ") }

pub fn runs_saying(tab: BrowserTab, words: Str) -> List<Int> {
  tab.texts(css(".rack li")).filter(card => card.contains(words)).map(card => {
    card.cut_text("Run ").1?.cut(',').0.to_int() else panic("a record has its run's number")
  })
}

// The outline has a corner on the casing at each end, and two corners for each sector.
pub fn tooth_shown(tab: BrowserTab) -> List<Int> {
  points = tab.attribute(css(".tooth"), "points") else panic("the tooth has an outline")
  depths = points.split(' ').list().filter_map(corner => corner.cut(',').1?.to_int())
  List.filled_by(tooth_width, k => 9 - depths[1 + 2 * k])
}

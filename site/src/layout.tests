// Every test of where things are. Whatever is added to <main> is found and measured, and a new
// control only has to be named in the lists that apply to it, just below.
import random
import test_tabs { BrowserTab, css, wait }
import ./board { Boards, numbered_tooth, report_of }
import ./geometry { Pose, Shape, are_apart, grown, holds, lap, reshape }
import ./helpers {
  add_record, begin_trial, bog_down_on_slick, column, is_riding_alone, open_row, phone, restart,
  ride_alone_with_every_remark, runs, store_boards, tap, throttle, tooth_shown, visit,
}
import ./report { Report }
import ./wheel

with test_tabs

// All that lies over the scene, apart from a dialog or a notice.
const fixtures = "main > :not(canvas, dialog, .alert, :has(.toasts))"
const fixture_count = 6

// What has to be whole and apart inside each of them.
const contents = [
  ("header", "h1, .carving, button"),
  ("aside", "dt, dd, p, button"),
  (".trials", "select, button"),
  (".throttle", "p"),
]

// What a finger has to be able to reach.
const controls: [Str; _] = [
  "Block", "Spike", "Scoop", "File", "Slick", "Mine", "Close-up", "Restart", "Dab", "Trial",
  "Board", "Throttle for the next trial",
]

// What has to keep clear of the bike all lap, and what has to be as big as a thumb.
const beside_the_bike = ".dab, .trials"
const thumb_sized = ".dab"

const notices = ".toast, #notices"

// Upright phones, phones on their sides, and larger windows. A slow test tries only these.
const common_shapes = [
  (320, 454), (320, 568), (360, 520), (360, 640), (360, 700), (375, 553), (390, 664), (390, 760),
  (390, 800), (430, 780), (568, 320), (667, 331), (667, 375), (740, 280), (780, 304), (800, 380),
  (802, 293), (844, 340), (530, 700), (640, 600), (640, 800), (768, 1024), (900, 560), (1100, 700),
  (1240, 700), (1280, 720), (1440, 380), (1440, 900),
].map(((width, height)) => Shape { width, height })

// The least windows, those on each side of where the styles change, others at random, and then the
// common ones.
fn every_shape() -> List<Shape> {
  var found = List<Shape>(), rng = random.new(1)
  for width in [320, 360, 450, 521, 567, 568, 620, 621, 740, 779, 780, 1280] {
    for height in [280, 320, 360, 361, 454, 520, 521, 620, 621, 700, 780] {
      found.push(Shape { width, height })
    }
  }

  for _ in 0..60 {
    found.push(Shape { width: 320 + rng.below(800), height: 280 + rng.below(600) })
  }

  found.filter(is_promised) + common_shapes.filter(it => not found.has(it))
}

fn is_promised(shape: Shape) -> Bool {
  [(568, 320), (740, 280), (320, 454)].any(it => shape.width >= it.0 and shape.height >= it.1)
}

// The whole page

// It has Mine, a full rack, a full board, and all three notices: a bog's, the storage's, and that
// there's no GPU.
fn busiest_page(has_touch_screen: Bool) -> BrowserTab {
  tab = visit(has_touch_screen: has_touch_screen)
  var boards = Boards()
  for number in 0..8 { boards.add(report_of(numbered_tooth(number), 7, [600; 7])) }
  store_boards(tab, boards)
  tab.press_in(css(".carving"), "up")
  for _ in 0..8 { add_record(tab) }

  tab.set_storage_full(true)
  bog_down_on_slick(tab, key: "1")
  expect tab.has_text(css("body"), "couldn't be saved") and tab.has_text(css("body"), "WebGPU")
  tab
}

// What's wrong with the page in a window of this shape. `shown` has each notice that's up, and
// `sprint` is a lap at full throttle.
fn faults(tab: BrowserTab, shape: Shape, shown: [Str], sprint: [Pose]) -> List<Text> {
  reshape(tab, shape)
  var found = List<Text>()
  (fixed, passing) = (tab.bounding_boxes(css(fixtures)), tab.bounding_boxes(css(shown.join(", "))))
  expect fixed.size == fixture_count and passing.size == shown.size
  parts = fixed + passing

  // On a phone the whole rear wheel shows at rest. Over a jump, or in a large window, its rim may
  // go behind a corner of the workbench or the rack.
  is_phone = shape.width < 700 or shape.height <= 520
  showing = sprint[0].clearance([sprint[0].bike.rear.hub], parts, shape) / wheel.casing_radius
  if showing < (if is_phone { 1 } else { 0.5 }) { found.push("the rear wheel is hidden") }
  if sprint.any(it => it.clearance([it.bike.rear.hub], fixed, shape) == 0) {
    found.push("the rear hub gets hidden")
  }

  // The alert takes the bike's place.
  with_alert = parts + [tab.bounding_box(css(".alert"))]
  if not with_alert.all(it => holds(shape.box(), it)) { found.push("a part is cut off") }
  if not are_apart(with_alert, 0.0) { found.push("two parts overlap") }

  for (panel, selector) in contents {
    outer = tab.bounding_box(css(panel))
    inner = tab.bounding_boxes(css("{panel} :is({selector})"))
    if not (inner.all(it => holds(outer, it)) and are_apart(inner, -0.1)) {
      found.push("{panel} is crowded")
    }
  }

  if tab.bounding_boxes(css(thumb_sized)).any(it => min(it.width, it.height) < 44.0) {
    found.push("a thumb's control is too small")
  }

  if tab.overflows_horizontally(css("button, h1, .hint, .trials, .trials > *, {notices}")) {
    found.push("words spill")
  }

  if not are_names_apart(tab) { found.push("names touch") }
  if not shows_record(tab, 1) or tab.bounding_box(css(".rack")).width < 168.0 {
    found.push("no record is whole")
  }

  found.map(it => "{shape.name()}: {it}")
}

// These are the patterns' names, and Mine.
fn are_names_apart(tab: BrowserTab) -> Bool {
  names = tab.bounding_boxes(css(".segmented span"))
  names.size == 6 and are_apart(names, 6.0)
}

test "in any window that's promised, all is whole and nothing lies on anything else" {
  set_time_limit(8m)
  tab = busiest_page(has_touch_screen: each(false, true))

  // A trial adds Skip.
  begin_trial(tab)
  sprint = lap(9, keeps_dabbing: false)
  expect every_shape().flat_map(it => faults(tab, it, [".toast", "#notices"], sprint)) == []
}

test "nothing lies on anything else when a bog's notice is alone, and there's no trial" {
  set_time_limit(8m)
  tab = visit(has_touch_screen: each(false, true))
  for _ in 0..4 { restart(tab) }
  tab.press_in(css(".carving"), "up")
  bog_down_on_slick(tab, key: "1")
  sprint = lap(9, keeps_dabbing: false)
  expect common_shapes.flat_map(it => faults(tab, it, [".toasts"], sprint)) == []
}

test "the controls beside the bike keep clear of it all lap, slow or fast, with dabs or without" {
  set_time_limit(8m)
  tab = visit(has_touch_screen: each(false, true))
  begin_trial(tab)
  poses = [(4, false), (9, false), (3, true), (9, true)].flat_map(it => lap(it.0, it.1))
  covered = common_shapes.filter(shape => {
    reshape(tab, shape)
    boxes = tab.bounding_boxes(css(beside_the_bike))
    poses.any(it => it.clearance(it.outline, boxes, shape) == 0)
  })

  expect covered == []
}

// Short phones, by touch

// `point_at` fails if something else would take the pointer there.
fn expect_in_reach(tab: BrowserTab, control: Str) {
  box = tab.bounding_box(control)
  tab.point_at(control, box.width / 2.0, box.height / 2.0)
  for x in [4.0, box.width - 4.0] {
    for y in [4.0, box.height - 4.0] { tab.point_at(control, x, y) }
  }
}

test "on a short phone on its side, every control can be touched, and the names read apart" {
  set_time_limit(8m)
  shape = each(common_shapes.filter(it => it.width <= 844 and it.height <= 380))
  tab = phone(shape.width, shape.height)
  for button in ["Restart", "Restart", "Close-up"] { tap(tab, button, finger: 1) }
  expect runs(tab).size == 2 and tab.attribute("Close-up", "aria-pressed") == "true"

  tab.press_in(css(".carving"), "up")
  for _ in 0..6 { add_record(tab) }
  for control in controls { expect_in_reach(tab, control) }
  expect are_names_apart(tab) and shows_record(tab, 1)
}

fn expect_whole_hint(tab: BrowserTab, words: Str, shape: Shape) {
  expect tab.has_text(css(".hint"), words) and holds(shape.box(), tab.bounding_box(css(".hint")))
}

test "on a short upright phone, the workbench and Board can be touched, and each hint is whole" {
  set_time_limit(8m)
  shape = each(common_shapes.filter(it => it.width <= 360 and it.height <= 568))
  tab = phone(shape.width, shape.height)
  for button in ["Restart", "Restart", "Scoop"] { tap(tab, button, finger: 1) }
  expect runs(tab).size == 2 and tab.attribute("Scoop", "aria-pressed") == "true"

  // The drawing has five grains to the left of the tooth, and nine above the casing.
  for knob in [7, 0] {
    for sector in 0..14 {
      tab.finger_down(css(".carving"), F64(sector) + 5.5, F64(9 - knob))
      tab.finger_up()
    }

    expect tooth_shown(tab) == [knob; 14]
  }

  expect_in_reach(tab, "Board")
  expect_whole_hint(tab, "Press and hold", shape)
  tab.key_down("3")
  wait(50ms)
  expect_whole_hint(tab, "Let go to coast", shape)
  begin_trial(tab)
  expect_whole_hint(tab, "This is a trial", shape)
}

// The rack

// Whether the record in this place, counting from 1, is wholly inside the rack and the window. The
// rack may have scrolled a part of a pixel too far.
fn shows_record(tab: BrowserTab, place: Int) -> Bool {
  selector = css(".rack li:nth-child({place})")
  if not tab.is_visible(selector) { return false }
  card = tab.bounding_box(selector)
  card.x >= -1.0 and holds(grown(tab.bounding_box(css(".rack")), 1.0, 0.0), card)
}

test "in a window of any shape, the wheel reaches the last record, and the keys the first" {
  set_time_limit(8m)
  tab = visit()
  for _ in 0..8 { add_record(tab) }
  tab.set_frame_rate(4)
  for shape in common_shapes {
    reshape(tab, shape)
    if not shows_record(tab, 8) { tab.scroll_by(css(".rack"), -2000.0, 0.0) }
    expect shows_record(tab, 8)

    for _ in 0..40 {
      if shows_record(tab, 1) { break }
      tab.press_in(css(".rack"), "right")
    }

    expect shows_record(tab, 1)
  }
}

// The widths are on each side of where one more record fits. `point_at` fails if something else
// would take the pointer there.
test "in a wide window, the rack takes the pointer just when it has records to scroll to" {
  set_time_limit(8m)
  tab = visit()
  for _ in 0..3 { add_record(tab) }
  for count in 4..=8 {
    add_record(tab)
    expect tab.count(css(".rack li")) == count
    for width in [1240, 1520, 1540, 1825, 1845, 2130, 2150, 2430, 2450] {
      tab.resize(width, 800)
      if shows_record(tab, 1) and shows_record(tab, count) {
        card = tab.bounding_box(css(".rack li:first-child"))
        tab.point_at(css("canvas"), card.x + 80.0, card.y + 40.0)
      } else {
        tab.point_at(css(".rack"), 80.0, 40.0)
      }
    }
  }
}

test "a press on a lone record works the throttle in a wide window, but not in a narrower one" {
  (width, height, takes_throttle) = each((1280, 720, true), (1200, 700, false), (1024, 768, false))
  tab = visit()
  tab.resize(width, height)
  restart(tab)
  card = tab.bounding_box(css(".rack li"))
  (x, y) = (card.width / 2.0, card.height / 2.0)
  if takes_throttle {
    tab.point_at(css("canvas"), card.x + x, card.y + y)
  } else {
    tab.point_at(css(".rack li"), x, y)
  }

  tab.pointer_down()
  wait(200ms)
  expect is_riding_alone(tab) == not takes_throttle
  if takes_throttle { expect throttle(tab) == "Throttle 92%" }
}

test "in a window of any shape, all three of a record's remarks can be read" {
  set_time_limit(8m)
  tab = visit(has_touch_screen: each(false, true))
  ride_alone_with_every_remark(tab)
  for shape in common_shapes {
    reshape(tab, shape)
    rack = tab.bounding_box(css(".rack"))
    remarks = tab.bounding_boxes(css(".remarks span"))
    others = tab.bounding_boxes(css(".rack :is(.tread, strong, small), {beside_the_bike}"))
    expect remarks.size == 3 and are_apart(remarks, 0.0) and holds(shape.box(), rack)
    expect remarks.all(remark => holds(rack, remark) and others.all(it => not it.overlaps(remark)))
  }
}

// The board and the report

test "in any window that's promised, no notice lies on an open board or report" {
  set_time_limit(8m)
  tab = busiest_page(has_touch_screen: each(false, true))
  tab.press_in("Board", "enter")
  var covered = List<Text>()
  for name in ["Board", "Report"] {
    if name == "Report" {
      tab.press_in(css(".board tr:nth-child(2) .row-link"), "enter")
    }

    for shape in every_shape().chunks(5).map(it => it[0]) {
      reshape(tab, shape)
      parts = tab.bounding_boxes(css("dialog[aria-label={name}], {notices}"))
      expect parts.size >= 2
      if not (parts.all(it => holds(shape.box(), it)) and are_apart(parts, 0.0)) {
        covered.push("{name} at {shape.name()}")
      }
    }
  }

  expect covered == []
}

// The open dialog fits the window, and can be scrolled down to its last row and back to its top.
fn expect_all_in_reach(tab: BrowserTab, name: Str, shape: Shape) {
  sheet = "dialog[aria-label={name}]"
  expect holds(shape.box(), tab.bounding_box(css(sheet)))
  expect not tab.overflows_horizontally(css("{sheet}, {sheet} > *"))

  tab.scroll_by(css(sheet), 0.0, 2000.0)
  expect holds(shape.box(), tab.bounding_boxes(css("{sheet} tr")).last() else panic("it has rows"))
  tab.scroll_by(css(sheet), 0.0, -2000.0)
  expect holds(shape.box(), tab.bounding_box(css("{sheet} .heading")))
}

test "a full board and the widest report can be read in a window of any shape" {
  set_time_limit(8m)
  var boards = Boards()
  for number in 0..8 {
    steps = [u32(9000 - 1000 * number); 7]
    report = report_of(numbered_tooth(number), 7, steps[..6], bogged_at: 0.9 - F32(number) / 100)
    boards.add(Report { ..report, spots: List.filled_by(768, k => k * 1408) })
  }

  tab = visit(has_touch_screen: each(false, true))
  store_boards(tab, boards)
  tab.click("Board")
  for shape in common_shapes {
    reshape(tab, shape)
    expect_all_in_reach(tab, "Board", shape)
    open_row(tab, 8)
    expect column(tab, 5)[0] == "116.7 s gained" and column(tab, 1)[5] == "Gravel Bogged"
    expect_all_in_reach(tab, "Report", shape)
    tab.press("escape")
  }
}

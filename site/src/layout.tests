import random
import shading { Vec2, vec2 }
import test_tabs { BoundingBox, BrowserTab, css, wait }
import ./bike { Bike }
import ./board { Boards, numbered_tooth, report_of }
import ./camera { Camera }
import ./helpers {
  add_record, begin_trial, bog_down_on_slick, phone, runs, store_boards, tap, tooth_shown, visit,
}
import ./outing { Outing }
import ./panels/trials { is_inside }
import ./tooth
import ./wheel

with test_tabs

// `point_at` fails if something else would take the pointer there.
fn expect_in_reach(tab: BrowserTab, control: Str) {
  box = tab.bounding_box(control)
  tab.point_at(control, box.width / 2.0, box.height / 2.0)
  for x in [4.0, box.width - 4.0] {
    for y in [4.0, box.height - 4.0] { tab.point_at(control, x, y) }
  }
}

fn grown(box: BoundingBox, by: F64) -> BoundingBox {
  BoundingBox {
    x: box.x - by,
    y: box.y - by,
    width: box.width + 2.0 * by,
    height: box.height + 2.0 * by,
  }
}

fn are_apart(boxes: [BoundingBox], gap: F64) -> Bool {
  boxes.all(box => boxes.count(it => it.overlaps(grown(box, gap))) == 1)
}

test "on a short phone on its side, every control can be touched, and the names read apart" {
  set_time_limit(8m)
  (width, height) =
    each((568, 320), (740, 280), (780, 304), (802, 293), (667, 331), (844, 340), (800, 380))

  tab = phone(width, height)
  for button in ["Restart", "Restart", "Close-up"] { tap(tab, button, finger: 1) }
  expect runs(tab).size == 2 and tab.attribute("Close-up", "aria-pressed") == "true"

  tab.press_in(css(".carving"), "up")
  for _ in 0..6 { add_record(tab) }
  for control in [
    "Block", "Spike", "Scoop", "File", "Slick", "Mine", "Close-up", "Restart", "Dab", "Trial",
    "Board", "Throttle for the next trial",
  ] {
    expect_in_reach(tab, control)
  }

  names = tab.bounding_boxes(css(".segmented span"))
  expect names.size == 6 and are_apart(names, 6.0) and shows_record(tab, 1)
}

fn expect_whole_hint(tab: BrowserTab, words: Str, width: Int, height: Int) {
  expect tab.has_text(css(".hint"), words)
  expect is_inside(tab.bounding_box(css(".hint")), width, height)
}

test "on a short upright phone, the workbench and Board can be touched, and each hint is whole" {
  set_time_limit(8m)
  (width, height) = each((360, 520), (320, 454), (320, 568))
  tab = phone(width, height)
  for button in ["Restart", "Restart", "Scoop"] { tap(tab, button, finger: 1) }
  expect runs(tab).size == 2 and tab.attribute("Scoop", "aria-pressed") == "true"

  // The drawing has five grains to the left of the tooth, and nine above the casing.
  for knob in [7, 0] {
    for sector in 0..14 {
      tab.finger_down(css(".carving"), F64(sector) + 5.5, F64(9 - knob))
      tab.finger_up()
    }

    expect tooth_shown(tab) == [knob; 14]
  }

  expect_in_reach(tab, "Board")
  expect_whole_hint(tab, "Press and hold", width, height)
  tab.key_down("3")
  wait(50ms)
  expect_whole_hint(tab, "Let go to coast", width, height)
  begin_trial(tab)
  expect_whole_hint(tab, "This is a trial", width, height)
}

fn is_promised(width: Int, height: Int) -> Bool {
  [(568, 320), (740, 280), (320, 454)].any(least => width >= least.0 and height >= least.1)
}

// The least windows, those on each side of where the styles change, and others at random.
fn shapes() -> List<(Int, Int)> {
  var found = List<(Int, Int)>(), rng = random.new(1)
  for width in [320, 360, 450, 521, 567, 568, 620, 621, 740, 779, 780, 1280] {
    for height in [280, 320, 360, 361, 454, 520, 521, 620, 621, 700, 780] {
      found.push((width, height))
    }
  }

  for _ in 0..60 { found.push((320 + rng.below(800), 280 + rng.below(600))) }
  found.filter(it => is_promised(it.0, it.1))
}

// It has Mine, a full rack, a full board, and all three notices: a bog's, the storage's, and that
// there's no GPU.
fn busiest_page(has_touch_screen: Bool) -> BrowserTab {
  tab = visit(has_touch_screen: has_touch_screen)
  var boards = Boards()
  for number in 0..8 { boards.add(report_of(numbered_tooth(number), 7, [600; 7])) }
  store_boards(tab, boards)
  tab.press_in(css(".carving"), "up")
  for _ in 0..8 { add_record(tab) }

  tab.set_storage_full(true)
  bog_down_on_slick(tab, key: "1")
  expect tab.has_text(css("body"), "couldn't be saved") and tab.has_text(css("body"), "WebGPU")
  tab
}

fn holds(outer: BoundingBox, inner: BoundingBox) -> Bool {
  outer.x <= inner.x
    and outer.y <= inner.y
    and inner.x + inner.width <= outer.x + outer.width
    and inner.y + inner.height <= outer.y + outer.height
}

// All that lies over the scene, apart from a dialog.
const fixtures = "main > :not(canvas, dialog, .alert, :has(.toasts))"
const notices = ".toast, #notices"

// What has to be whole and apart inside each of them.
const contents = [
  ("header", "h1, .carving, button"),
  ("aside", "dt, dd, p, button"),
  (".trials", "select, button"),
  (".throttle", "p"),
]

data Pose { bike: Bike, camera: Camera }

// Each half second of a lap at full throttle, beginning at rest.
fn lap() -> List<Pose> {
  var outing = Outing(tooth.blocks), poses = List<Pose>()
  while outing.world.records.is_empty() {
    poses.push(Pose { bike: outing.world.bike, camera: outing.camera })
    for _ in 0..30 { outing.step(1, false) }
  }

  poses
}

// How near to the rear hub any of these boxes comes, as a share of the casing's radius.
fn Pose.clearance(self, boxes: [BoundingBox], window: Vec2) -> F32 {
  shot = @camera.shot(@bike, window, 0)
  hub = (@bike.rear.hub - shot.camera().top_left) / shot.camera().size * window
  gaps = boxes.map(box => {
    x = hub.x.clamp(F32(box.x), F32(box.x + box.width))
    y = hub.y.clamp(F32(box.y), F32(box.y + box.height))
    (vec2(x, y) - hub).length()
  })

  (gaps.min() else panic("there are boxes")) * shot.pixel / wheel.casing_radius
}

// What's wrong with the busiest page in a window of this shape.
fn faults(tab: BrowserTab, poses: [Pose], width: Int, height: Int) -> List<Text> {
  var found = List<Text>()
  (fixed, passing) = (tab.bounding_boxes(css(fixtures)), tab.bounding_boxes(css(notices)))
  parts = fixed + passing
  expect parts.size == 8

  // On a phone the whole rear wheel shows at rest. Over a jump, or in a large window, its rim may
  // go behind a corner of the workbench or the rack.
  window = vec2(F32(width), F32(height))
  is_phone = width < 700 or height <= 520
  if poses[0].clearance(parts, window) < (if is_phone { 1 } else { 0.5 }) {
    found.push("the rear wheel is hidden")
  }

  if poses.any(it => it.clearance(fixed, window) == 0) { found.push("the rear hub gets hidden") }

  // The alert takes the bike's place.
  with_alert = parts + [tab.bounding_box(css(".alert"))]
  if not with_alert.all(it => is_inside(it, width, height)) { found.push("a part is cut off") }
  if not are_apart(with_alert, 0.0) { found.push("two parts overlap") }

  for (panel, selector) in contents {
    outer = tab.bounding_box(css(panel))
    inner = tab.bounding_boxes(css("{panel} :is({selector})"))
    if not (inner.all(it => holds(outer, it)) and are_apart(inner, -0.1)) {
      found.push("{panel} is crowded")
    }
  }

  if tab.overflows_horizontally(css("button, h1, .hint, {notices}")) { found.push("words spill") }
  if not are_apart(tab.bounding_boxes(css(".segmented span")), 6.0) { found.push("names touch") }
  if not shows_record(tab, 1) { found.push("no record is whole") }
  found.map(it => "{width} by {height}: {it}")
}

test "in any window that's promised, all is whole and nothing lies on anything else" {
  set_time_limit(8m)
  tab = busiest_page(has_touch_screen: each(false, true))

  // A trial adds Skip.
  begin_trial(tab)
  poses = lap()
  var found = List<Text>()
  for (width, height) in shapes() {
    tab.resize(width, height)
    found.append(faults(tab, poses, width, height))
  }

  expect found == []
}

test "in any window that's promised, no notice lies on an open board or report" {
  set_time_limit(8m)
  tab = busiest_page(has_touch_screen: each(false, true))
  tab.press_in("Board", "enter")
  var covered = List<Text>()
  for name in ["Board", "Report"] {
    if name == "Report" {
      tab.press_in(css(".board tr:nth-child(2) .row-link"), "enter")
    }

    for (width, height) in shapes().chunks(5).map(it => it[0]) {
      tab.resize(width, height)
      parts = tab.bounding_boxes(css("dialog[aria-label={name}], {notices}"))
      expect parts.size >= 2
      if not (parts.all(it => is_inside(it, width, height)) and are_apart(parts, 0.0)) {
        covered.push("{name} at {width} by {height}")
      }
    }
  }

  expect covered == []
}

fn tab_with_full_rack() -> BrowserTab {
  tab = visit()
  for _ in 0..8 { add_record(tab) }
  tab
}

// Whether the record in this place, counting from 1, is wholly inside the rack and the window.
fn shows_record(tab: BrowserTab, place: Int) -> Bool {
  selector = css(".rack li:nth-child({place})")
  if not tab.is_visible(selector) { return false }
  (card, rack) = (tab.bounding_box(selector), tab.bounding_box(css(".rack")))
  card.x >= max(rack.x, 0.0) - 1.0
    and card.x + card.width <= rack.x + rack.width + 1.0
    and card.y >= rack.y
    and card.y + card.height <= rack.y + rack.height
}

test "on a phone, the last record can be scrolled into view" {
  tab = tab_with_full_rack()
  tab.resize(390, 800)
  tab.scroll_by(css(".rack"), -2000.0, 0.0)
  expect shows_record(tab, 8)
}

test "in a window of any shape, the wheel reaches the last record, and the keys the first" {
  set_time_limit(8m)
  tab = tab_with_full_rack()
  tab.set_frame_rate(4)
  for (width, height) in [
    (1440, 900), (1240, 700), (1100, 700), (640, 800), (360, 700), (1440, 380),
  ] {
    tab.resize(width, height)
    if not shows_record(tab, 8) { tab.scroll_by(css(".rack"), -2000.0, 0.0) }
    expect shows_record(tab, 8)

    for _ in 0..40 {
      if not shows_record(tab, 1) { tab.press_in(css(".rack"), "right") }
    }

    expect shows_record(tab, 1)
  }
}

// `point_at` fails if something else would take the pointer there.
test "in a wide window, the rack takes the pointer just when it has records to scroll to" {
  set_time_limit(8m)
  tab = visit()
  for _ in 0..3 { add_record(tab) }
  for count in 4..=8 {
    add_record(tab)
    expect tab.count(css(".rack li")) == count
    for width in [1240, 1520, 1540, 1825, 1845, 2130, 2150, 2430, 2450] {
      tab.resize(width, 800)
      if shows_record(tab, 1) and shows_record(tab, count) {
        card = tab.bounding_box(css(".rack li:first-child"))
        tab.point_at(css("canvas"), card.x + 80.0, card.y + 40.0)
      } else {
        tab.point_at(css(".rack"), 80.0, 40.0)
      }
    }
  }
}

import test_tabs { BrowserTab, TestColor, css, open_blank_tab, wait }

with test_tabs

// The page runs without drawing, which is much quicker, until a test looks at it.
fn open_world() -> BrowserTab {
  tab = open_blank_tab()
  tab.add_gpu()
  tab.resize(600, 400)
  tab.visit("/")
  tab.set_gpu_drawing(false)
  tab
}

fn look(tab: BrowserTab) {
  tab.set_gpu_drawing(true)
  wait(34ms)
}

fn color_at(tab: BrowserTab, x: Int, y: Int) -> TestColor {
  tab.color_at(css("canvas"), F64(x), F64(y))
}

fn is_clay(color: TestColor) -> Bool {
  color.r > 90 and color.r > color.g + 35 and color.r > 2 * color.b
}

fn is_black(color: TestColor) -> Bool { color.r < 70 and color.g < 70 and color.r <= color.b < 80 }

test "the first screen has sky, a tire, and clay on dark earth" {
  tab = open_world()
  wait(100ms)
  look(tab)

  expect color_at(tab, 200, 10).b > color_at(tab, 200, 10).r
  expect is_black(color_at(tab, 263, 223))
  expect is_clay(color_at(tab, 560, 320))
  expect color_at(tab, 560, 390).r < 70
}

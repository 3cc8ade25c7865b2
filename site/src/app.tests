import test_tabs { css, open_blank_tab, wait }

test "the first screen has sky above, and clay on dark earth below" with test_tabs {
  tab = open_blank_tab()
  tab.add_gpu()
  tab.resize(480, 320)
  tab.visit("/")
  wait(50ms)

  sky = tab.color_at(css("canvas"), 20.0, 10.0)
  clay = tab.color_at(css("canvas"), 400.0, 256.0)
  earth = tab.color_at(css("canvas"), 400.0, 310.0)
  expect sky.b > sky.r + 30
  expect clay.r > 120 and clay.r > 2 * clay.b
  expect earth.r < 70
}

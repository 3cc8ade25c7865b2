import random
import test_tabs { css, open_blank_tab }
import ../helpers { tooth_shown, visit }

with test_tabs

test "a right click on the workbench doesn't cut the tooth" {
  tab = visit()
  tab.point_at(css(".carving"), 12.5, 8.0)
  tab.right_click(css(".carving"))
  expect tab.attribute("Block", "aria-pressed") == "true"
}

test "whatever a second finger does during a stroke, the tooth is what the first one drew" {
  set_time_limit(8m)
  (tab, bench) = (visit(), css(".carving"))
  for moves in 0..=2 {
    tab.click("Slick")
    tab.finger_down(bench, 5.5, 2.0)
    tab.finger_down(bench, 17.5, 4.0, finger: 2)
    if moves >= 1 { tab.finger_move(bench, 14.5, 6.0, finger: 2) }
    if moves >= 2 { tab.finger_up(2) }
    tab.finger_move(bench, 8.5, 2.0)
    tab.finger_up()
    if moves < 2 { tab.finger_up(2) }
    expect tooth_shown(tab) == [7, 7, 7, 7, 0, 0, 0, 0, 0, 0, 0, 0, 0, 0]
  }
}

test "the arrow keys carve the tooth too" {
  tab = visit()
  expect tab.attribute("Block", "aria-pressed") == "true"
  tab.click("Slick")
  for key in ["left", "up", "up", "up", "down"] { tab.press_in(css(".carving"), key) }

  expect tab.attribute("Slick", "aria-pressed") == "false"
  expect tab.attribute(css(".tooth"), "points") is some(corners)
    and corners.contains("11,9 11,7 12,7 12,9")
}

test "a tooth that she has carved is still there after a reload" {
  tab = visit()
  tab.click("Slick")
  for key in ["up", "up"] { tab.press_in(css(".carving"), key) }
  tab.reload()
  expect tooth_shown(tab) == [0, 0, 0, 0, 0, 0, 0, 2, 0, 0, 0, 0, 0, 0]
}

test "a tooth that an older page saved, with no rack, still opens" {
  tab = open_blank_tab()
  heights = `{"heights":[1,2,3,4,5,6,7,0,0,0,0,0,0,0]}`
  tab.store(:local, "bench", `{"fitted":` + heights + `,"own":` + heights + `}`)
  tab.visit("/")
  expect tooth_shown(tab) == [1, 2, 3, 4, 5, 6, 7, 0, 0, 0, 0, 0, 0, 0]
  expect tab.attribute("Mine", "aria-pressed") == "true"
}

test "she can still carve if what was saved is damaged, or there's no room to save" {
  tab = open_blank_tab()
  tab.store(:local, "bench", `{"fitted":{"heights":[99,0,0,0,0,0,0,0,0,0,0,0,0,0]}}`)
  tab.visit("/")
  expect tooth_shown(tab) == tooth.blocks.heights

  tab.set_storage_full(true)
  tab.click("Slick")
  tab.press_in(css(".carving"), "up")
  expect tooth_shown(tab) == [0, 0, 0, 0, 0, 0, 0, 1, 0, 0, 0, 0, 0, 0]
}

type Errand = raise | lower | next_sector | pick_slick | pick_block | pick_mine | reload | restart

test "only carving changes her own tooth, and she can always go back to it" {
  set_time_limit(8m)
  var rng = random.new(1)
  errands = List.filled_by(200, _ => Errand.all[rng.below(Errand.all.size)])
  tab = test_tabs.open_tab("/")
  tab.set_frame_rate(1)
  var fitted = copy tooth.blocks, own: tooth.Tooth? = none, cursor = 7
  for errand in errands + [Errand.pick_mine] {
    match errand {
      :raise | :lower => {
        tab.press_in(css(".carving"), if errand == :raise { "up" } else { "down" })
        knob = fitted.heights[cursor] + (if errand == :raise { 1 } else { -1 })
        if 0 <= knob <= 7 {
          fitted.heights[cursor] = knob
          own = fitted
        }
      }
      :next_sector => {
        tab.press_in(css(".carving"), "right")
        cursor = (cursor + 1) % 14
      }
      :pick_slick => {
        tab.click("Slick")
        fitted = tooth.slick
      }
      :pick_block => {
        tab.click("Block")
        fitted = tooth.blocks
      }
      :pick_mine => if own is some(mine) {
        tab.click("Mine")
        fitted = mine
      }
      :reload => {
        tab.reload()
        cursor = 7
      }
      :restart => tab.click("Restart")
    }

    expect tooth_shown(tab) == fitted.heights
  }
}

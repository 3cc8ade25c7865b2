// The page, with a twin of its world that's stepped in time with it. The twin says what the page
// should show, and where in the picture each thing should be.
import shading { vec2 }
import test_tabs { BrowserTab, css, open_blank_tab, wait }
import ./outing { Outing }
import ./tooth

pub const window = vec2(900, 560)

pub data Viewing { tab: BrowserTab, twin: Outing, hand: F32? = none, is_close: Bool = false }

// The page runs without drawing, which is much quicker, until a test looks at it.
pub fn Viewing.new(has_gpu: Bool = true) -> Viewing {
  tab = open_blank_tab()
  if has_gpu { tab.add_gpu() }
  tab.resize(window.x.to_int_clamped(), window.y.to_int_clamped())
  tab.set_frame_rate(20)
  tab.visit("/")
  if has_gpu { tab.set_gpu_drawing(false) }
  wait(10ms)
  Viewing { tab, twin: Outing(tooth.blocks) }
}

// Each frame is three of the world's steps.
pub fn Viewing.run(edit self, frames: Int) {
  wait(50ms * frames)
  for _ in 0..3 * frames { @twin.step(@hand, @is_close) }
}

pub fn Viewing.hold(edit self, throttle: F32) {
  @tab.point_at(css("canvas"), F64(throttle * window.x), 380.0)
  if @hand is none { @tab.pointer_down() }
  @hand = throttle
}

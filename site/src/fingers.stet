// A browser sends no click for a tap while another finger is down, so the page sends its own. A
// button that acts as the finger comes down needs none, and says so with `data-acts-on-press`.
import browser

// A finger may lift this many pixels outside the button that it came down on.
const slack = 10.0

// Whether there have been two fingers down at once, since there were none.
var is_crowded = false

pub fn listen_for_taps() {
  window.on_touchstart(event => @is_crowded = event.touches.size > 1, capture: true)
  window.on_touchend(event => if @is_crowded { press_where_lifted(event) }, capture: true)

  // The browser has taken the fingers over, to scroll or to zoom.
  window.on_pointercancel(_ => @is_crowded = false, capture: true)
}

fn press_where_lifted(event: TouchEvent) {
  for finger in event.changed_touches {
    for index, button in document.query_selector_all("button") {
      if is_tap_on(button, finger) {
        // A browser that would have sent a click after all now doesn't.
        event.prevent_default()
        button.focus(focus_visible: false)
        if not button.has_attribute("data-acts-on-press") { Window.click_match("button", index) }
      }
    }
  }
}

// A dialog may have covered the button since the finger came down.
fn is_tap_on(button: Element, finger: Touch) -> Bool {
  if not button.contains(finger.target.as<Node>()) { return false }
  box = button.get_bounding_client_rect()
  uppermost = document.element_from_point(box.x + box.width / 2.0, box.y + box.height / 2.0)
  button.contains(uppermost)
    and box.left - slack <= finger.client_x <= box.right + slack
    and box.top - slack <= finger.client_y <= box.bottom + slack
}

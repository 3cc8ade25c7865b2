// All of the throttle's input: the keys and pointers that are holding it, and when the page lets go
// of them. The newest of them works it.
import browser
import ./level { Level, throttle_of }

// A key is known by its place on the keyboard, since Shift can change its name while it's down.
type Holder = keyboard(code: Text) | pointer(id: Int)

data Hold { holder: Holder, throttle: F32 }

// The oldest hold comes first.
type Hand { holds: List<Hold> = [] }

fn Hand.throttle(self) -> F32? { @holds.last()?.throttle }

// A key that repeats keeps its turn.
fn Hand.press(edit self, holder: Holder, throttle: F32) {
  if @holds.any(it => it.holder == holder) {
    @slide(holder, throttle)
  } else {
    @holds.push(Hold { holder, throttle })
  }
}

// A pointer that moves without being down changes nothing.
fn Hand.slide(edit self, holder: Holder, throttle: F32) {
  for edit hold in @holds {
    if hold.holder == holder { hold.throttle = throttle }
  }
}

fn Hand.release(edit self, holder: Holder) { @holds.retain(it => it.holder != holder) }

fn Hand.key_down(edit self, event: KeyEvent) {
  digit = event.key.to_int() else return
  level = Level.of(digit) else return
  if not event.meta { @press(:keyboard(event.code), throttle_of(level)) }
}

fn Hand.key_up(edit self, code: Str) { @release(:keyboard(code)) }

fn Hand.release_keys(edit self) { @holds.retain(it => it.holder is not :keyboard(_)) }

fn Hand.release_all(edit self) { @holds.clear() }

var hand = Hand {}

// Where the throttle is being held, from 0 to 1.
pub fn held_at() -> F32? { @hand.throttle() }

pub fn key_down(event: KeyEvent) { @hand.key_down(event) }

pub fn pointer_down(event: PointerEvent) {
  if event.button == 0 { @hand.press(:pointer(event.id), throttle_at(event)) }
}

pub fn pointer_move(event: PointerEvent) { @hand.slide(:pointer(event.id), throttle_at(event)) }

pub fn pointer_up(event: PointerEvent) { @hand.release(:pointer(event.id)) }

fn throttle_at(event: PointerEvent) -> F32 { F32(event.x / max(event.width, 1.0)).clamp(0, 1) }

// Whenever the page might not hear a key or pointer come up, it lets go of it. This listens on the
// window, which hears what happens in a dialog or a notice too.
pub fn listen_for_letting_go() {
  window.on_keyup(event => @hand.key_up(event.code), capture: true)
  window.on_blur(_ => @hand.release_all())
  document.on_visibilitychange(_ => @hand.release_all())

  // The browser keeps all input to itself while one of its lists or menus is open.
  window.on_mousedown(event => if list_of(event) is not none { @hand.release_all() }, capture: true)
  window.on_keydown(event => let_go_for_key(event), capture: true)

  // A finger that keeps still asks for a menu too, and is told if one opens.
  window.on_contextmenu(
    event => if event.pointer_type == "touch" { @hand.release_keys() } else { @hand.release_all() },
    capture: true,
  )
}

fn list_of(event: Event) -> HTMLSelectElement? { event.target?.as<HTMLSelectElement>() }

fn let_go_for_key(event: KeyboardEvent) {
  // A Mac doesn't report a key that comes up while Command is down.
  if event.meta_key { @hand.release_keys() }

  list = list_of(event) else return
  is_arrow = event.key is "ArrowUp" | "ArrowDown"
  if event.key is " " | "Enter" | "F4" or is_arrow and event.alt_key {
    @hand.release_all()
  } else if is_arrow {
    let_go_if_it_opens(list)
  }
}

// An arrow opens a list on a Mac, but not elsewhere. An older browser can't say whether it has.
action let_go_if_it_opens(list: HTMLSelectElement) {
  overlap if running

  _ = await Window.next_frame()
  if list.matches(":open") catch _ { true } { @hand.release_all() }
}

test "a key is let go even if Shift has changed its name" {
  var shifted = Hand {}
  shifted.key_down(KeyEvent { key: "9", code: "Digit9", shift: true })
  expect shifted.throttle() == 1
  shifted.key_up("Digit9")
  expect shifted.throttle() is none
}

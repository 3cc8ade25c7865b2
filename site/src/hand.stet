// The keys and pointers that are holding the throttle. The newest of them works it.

// A key is known by its place on the keyboard, since Shift can change its name while it's down.
pub type Holder = keyboard(code: Text) | pointer(id: Int)

data Hold { holder: Holder, throttle: F32 }

// The oldest hold comes first.
pub type Hand { holds: List<Hold> = [] }

pub fn Hand.new() -> Hand { Hand {} }

// Where the throttle is being held, from 0 to 1.
pub fn Hand.throttle(self) -> F32? { @holds.last()?.throttle }

// A key that repeats keeps its turn.
pub fn Hand.press(edit self, holder: Holder, throttle: F32) {
  if @holds.any(it => it.holder == holder) {
    @slide(holder, throttle)
  } else {
    @holds.push(Hold { holder, throttle })
  }
}

// A pointer that moves without being down changes nothing.
pub fn Hand.slide(edit self, holder: Holder, throttle: F32) {
  for edit hold in @holds {
    if hold.holder == holder { hold.throttle = throttle }
  }
}

pub fn Hand.release(edit self, holder: Holder) { @holds.retain(it => it.holder != holder) }

// The keys 1 to 9 hold the throttle at that many ninths.
pub fn Hand.key_down(edit self, event: KeyEvent) {
  digit = event.key.to_int() else return
  if digit >= 1 and not event.meta { @press(:keyboard(event.code), F32(digit) / 9) }
}

pub fn Hand.key_up(edit self, code: Str) { @release(:keyboard(code)) }

pub fn Hand.release_keys(edit self) { @holds.retain(it => it.holder is not :keyboard(_)) }

test "a key is let go even if Shift has changed its name" {
  var hand = Hand()
  hand.key_down(KeyEvent { key: "9", code: "Digit9", shift: true })
  expect hand.throttle() == 1
  hand.key_up("Digit9")
  expect hand.throttle() is none
}

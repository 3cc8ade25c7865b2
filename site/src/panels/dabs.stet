// The key and the button that ask for a dab.

// Shift is allowed, since some keyboards need it held for the throttle's digits.
pub fn is_dab_key(event: KeyEvent) -> Bool {
  event.key is "d" | "D" and not (event.repeat or event.ctrl or event.alt or event.meta)
}

// It acts as a pointer goes down, so the only clicks that it takes are the keyboard's, which have
// no count. Nor has the click that fingers.stet sends for a second finger, so it asks not to get
// one, or a long touch would dab twice. If it were `disabled`, it would lose the focus.
pub view DabButton(is_ready: Bool, on.dab) {
  <button
    class="dab primary"
    aria-label="Dab"
    aria-keyshortcuts="D"
    aria-disabled={not is_ready}
    data-acts-on-press="true"
    on.pointerdown={if event.button == 0 { on.dab() }}
    on.click={if event.click_count == 0 { on.dab() }}
    on.keydown.enter={if event.repeat { event.prevent_default() }}
  >
    "Dab" <kbd>"D"</kbd>
  </button>
}

expect is_dab_key(KeyEvent { key: "D", shift: true })
expect not is_dab_key(KeyEvent { key: "в", code: "KeyD" })
expect not is_dab_key(KeyEvent { key: "d", ctrl: true })
expect not is_dab_key(KeyEvent { key: "d", meta: true })

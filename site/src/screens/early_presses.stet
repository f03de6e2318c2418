// Keeps presses that come too early from the whole page, so that they don't even move the focus.
import browser

// A press is judged by when it began, so one that's held down doesn't count later. Nor does one
// that was already down when this was drawn too early.
pub view IgnoreEarlyPresses(is_too_early: Bool) {
  var is_key_early = is_too_early
  var is_pointer_early = is_too_early

  fn on_key(key: KeyboardEvent) {
    if not key.repeat { @is_key_early = is_too_early }
    if @is_key_early { ignore(key) }
  }

  fn on_pointer(pointer: Event) {
    @is_pointer_early = is_too_early
    if @is_pointer_early { ignore(pointer) }
  }

  // A click that no pointer made, such as a key's or a screen reader's, has a `detail` of 0.
  fn on_mouse(mouse: MouseEvent) {
    if is_too_early or (@is_pointer_early and mouse.detail > 0) { ignore(mouse) }
  }

  task listen {
    window.on_keydown(it => on_key(it), capture: true)
    window.on_pointerdown(it => on_pointer(it), capture: true)
    window.on_mousedown(it => on_mouse(it), capture: true)
    window.on_click(it => on_mouse(it), capture: true)
  }
}

fn ignore(press: Event) {
  press.prevent_default()
  press.stop_immediate_propagation()
}

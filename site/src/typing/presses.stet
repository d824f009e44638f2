// A press takes the focus as it begins, and the save could then move the control out from under it.
// So the field keeps the focus, is saved as the press is let go, and only then gives the focus up.
// Those last two take an event each. In one, the field would be left before its change had been
// sent, and Stet could put its old value back.
//
//             keeps the focus   saves       moves the focus
//   A mouse   mousedown         pointerup   mouseup
//   A finger  mousedown         mouseup     click
//
// A finger's pointerup comes before its mousedown, so it finds nothing pressed.
import browser
import ./field

// What the coach is pressing, while the field waits for them to let go.
var pressed: Element? = none

pub fn listen() {
  window.on_mousedown(event => keep_focus_if_unsaved(event), capture: true)
  window.on_pointerup(_ => save_if_pressed(), capture: true)
  window.on_mouseup(
    _ => if field.is_unsaved { save_if_pressed() } else { move_focus() },
    capture: true,
  )
  window.on_click(_ => move_focus(), capture: true)

  // A press may end with no click, as when the save removes its button.
  window.on_keydown(_ => @pressed = none, capture: true)
}

fn keep_focus_if_unsaved(event: MouseEvent) {
  // Another field acts as the press begins, so it can't be missed.
  is_field = event.target_element?.matches("input, select, textarea") == true
  must_wait = field.is_unsaved and event.button == 0 and not is_field
  @pressed = if must_wait { event.target_element } else { none }
  if must_wait { event.prevent_default() }
}

fn save_if_pressed() {
  if @pressed is not none { field.save() }
}

// Puts the focus where the press would have put it.
fn move_focus() {
  target = @pressed.take() else return
  document.active_element?.blur()
  target.closest("a, button, [tabindex]")?.focus(focus_visible: false, prevent_scroll: true)
}

// The browser sends a change for a date or a select at each key, and not just for the value that
// the keys end on. So those changes are held back, until Enter is pressed or the field is left. A
// pick from an open list or a calendar doesn't come with a key, so it's saved at once.
import browser
import ./field

const hasty_fields = "select, input[type=date]"

pub fn listen() {
  window.on_keydown(event => hear_key(event), capture: true)
  window.on_keypress(_ => key_stroke(), capture: true)
  window.on_change(event => hold_back(event), capture: true)
  window.on_blur(event => if is_in_unsaved_hasty_field(event) { field.save() }, capture: true)
}

fn is_in_unsaved_hasty_field(event: Event) -> Bool {
  field.is_unsaved and event.target_element?.matches(hasty_fields) == true
}

// This runs for as long as the browser is acting on one key.
action key_stroke() {
  restart if running

  await sleep(0ms)
}

fn hear_key(event: KeyboardEvent) {
  key_stroke()
  if event.key == "Enter" and is_in_unsaved_hasty_field(event) {
    // Enter would also open a select's list.
    event.prevent_default()
    field.save()
  }
}

fn hold_back(change: Event) {
  if key_stroke.running and is_in_unsaved_hasty_field(change) { change.stop_propagation() }
}

// Decides when a field is saved. Its `on.change` does that, but the browser sends it too soon in
// some cases, and never in others. This puts those right, for any field that has an id.
import browser
import router

// The browser sends a change for these at each key, and not just for the value that they end on.
const hasty_fields = "select, input[type=date]"

// The id of the field that has been typed in since it was last saved. An untouched field is left
// alone, since another tab may have saved something newer.
var unsaved: Text? = none

// The address of that field's screen.
var typed_at = ""

// What the coach is pressing, while that field waits for them to let go.
var pressed: Element? = none

// Back would remove the field before it could be saved, so it's held up for a moment.
live leaving = router.hold_before_leaving(@unsaved is not none, "Leave without saving?")

// What's typed in a combobox is only a search.
pub fn begin() {
  @unsaved = Window.find(":is(input, select)[id]:not([role=combobox]):focus", "id").first()?.0
  @typed_at = window.location.href
}

pub fn end() { @unsaved = none }

fn save() {
  if @unsaved.take() is some(id) { Window.report_change(id) }
}

// Saves the field, and waits until the book has its value.
pub fn finish() {
  if @unsaved is none { return }
  save()
  await sleep(0ms)
}

// Holds back the changes that keys make, until Enter is pressed or the field is left. A pick from
// an open list or a calendar doesn't come with a key, so it's saved at once.
pub fn save_only_the_last_value() {
  window.on_keydown(event => hear_key(event), capture: true)
  window.on_keypress(_ => key_stroke(), capture: true)
  window.on_change(event => hold_back(event), capture: true)
  window.on_blur(event => if is_unfinished(event) { save() }, capture: true)
}

fn is_unfinished(event: Event) -> Bool {
  @unsaved is not none and event.target_element?.matches(hasty_fields) == true
}

// This runs for as long as the browser is acting on one key.
action key_stroke() {
  restart if running

  await sleep(0ms)
}

fn hear_key(event: KeyboardEvent) {
  key_stroke()
  if event.key == "Enter" and is_unfinished(event) {
    // Enter would also open a select's list.
    event.prevent_default()
    save()
  }
}

fn hold_back(change: Event) {
  if key_stroke.running and is_unfinished(change) { change.stop_propagation() }
}

// A press takes the focus as it begins, and the save could then move the control out from under
// it. So the field is saved as the press is let go, and only then gives up the focus.
pub fn save_as_a_press_ends() {
  window.on_mousedown(event => begin_press(event), capture: true)

  // A mouse sends all three of these after its mousedown, and a finger just the last two.
  window.on_pointerup(_ => end_press(), capture: true)
  window.on_mouseup(_ => end_press(), capture: true)
  window.on_click(_ => end_press(), capture: true)

  // A press may end with no click, as when the save removes its button.
  window.on_keydown(_ => @pressed = none, capture: true)
}

fn begin_press(event: MouseEvent) {
  // Another field acts as the press begins, so it can't be missed.
  is_field = event.target_element?.matches("input, select, textarea") == true
  must_wait = @unsaved is not none and event.button == 0 and not is_field
  @pressed = if must_wait { event.target_element } else { none }
  if must_wait { event.prevent_default() }
}

// The first call saves the field, and the next moves the focus. In one step, the field would be
// left before its change had been sent, and Stet could put its old value back.
fn end_press() {
  if @pressed is not none and @unsaved is not none {
    save()
  } else if @pressed.take() is some(target) {
    document.active_element?.blur()
    target.closest("a, button, [tabindex]")?.focus(focus_visible: false, prevent_scroll: true)
  }
}

task save_before_going_back {
  run while @leaving.is_held

  save()
  await next_draw()

  // Back is held by going forward again, and the browser drops a move that's made during that one.
  deadline = Clock.monotonic() + 1s
  while window.location.href != @typed_at and Clock.monotonic() < deadline { await sleep(0ms) }
  @leaving.go_on()
}

task save_before_the_page_goes {
  loop {
    await Window.wait_for(["beforeunload", "pagehide", "visibilitychange"])
    save()
  }
}

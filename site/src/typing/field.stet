// The field that has been typed in since it was last saved, and how to save it.

// An untouched field is left alone, since another tab may have saved something newer.
var unsaved_id: Text? = none

pub live is_unsaved = @unsaved_id is not none

// This is for the field that has the focus. What's typed in a combobox is only a search.
pub fn mark_unsaved() {
  @unsaved_id = Window.find(":is(input, select)[id]:not([role=combobox]):focus", "id").first()?.0
}

pub fn mark_saved() { @unsaved_id = none }

// Sends the unsaved field's change, if there is such a field. Its `on.change` only runs once the
// current event is over, so the book doesn't have the value when this returns.
pub fn save() {
  if @unsaved_id.take() is some(id) { Window.report_change(id) }
}

fn wait_for_on_change() { await sleep(0ms) }

// Saves the field, and waits until the book has its value.
pub fn save_and_wait() {
  if not @is_unsaved { return }
  save()
  await wait_for_on_change()
}

// Whether the field with this id refuses what the current event has saved, such as a date of April
// 31. A value is only judged as its change arrives, so this waits for that.
pub fn is_refused(id: Str) -> Bool {
  await wait_for_on_change()
  not Window.find("#{id}:invalid", "id").is_empty()
}

// A field is saved by its `on.change`, which the browser doesn't send if the coach goes back,
// reloads or closes the tab while still in the field. This sends it, for any field that has an id.
import router

// The id of the field that has been typed in since it was last saved. An untouched field is left
// alone, since another tab may have saved something newer.
var unsaved: Text? = none

// Back would remove the field before it could be saved, so it's held up for a moment.
live leaving = router.hold_before_leaving(@unsaved is not none, "Leave without saving?")

// What's typed in a combobox is only a search.
pub fn begin() {
  @unsaved = Window.find("input[id]:not([role=combobox]):focus", "id").first()?.0
}

pub fn end() { @unsaved = none }

fn save() {
  if @unsaved.take() is some(id) { Window.report_change(id) }
}

task save_before_going_back {
  run while @leaving.is_held

  save()
  await next_draw()
  @leaving.go_on()
}

task save_before_the_page_goes {
  loop {
    await Window.wait_for(["beforeunload", "pagehide", "visibilitychange"])
    save()
  }
}

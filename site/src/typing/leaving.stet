// The browser sends no change for a field that goes with its screen or its page, so these save it
// on the way out.
import browser
import router
import ./field

// The address of the screen on which the coach last typed.
var typed_at = ""

// Back would remove the field before it could be saved, so it's held up for a moment.
live back = router.hold_before_leaving(field.is_unsaved, "Leave without saving?")

pub fn remember_address() { @typed_at = window.location.href }

task save_before_going_back {
  run while @back.is_held

  field.save()
  await next_draw()

  // Back is held by going forward again, and the browser drops a move that's made during that one.
  // That race needs a real clock, so no test shows it. Try any change to this wait by hand.
  deadline = Clock.monotonic() + 1s
  while window.location.href != @typed_at and Clock.monotonic() < deadline { await sleep(0ms) }
  @back.go_on()
}

task save_before_the_page_goes {
  loop {
    await Window.wait_for(["beforeunload", "pagehide", "visibilitychange"])
    field.save()
  }
}

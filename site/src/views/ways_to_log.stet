// The buttons that take a trial or a practice into the log, or lead back to it there.
import icons { Icon }
import locale
import router
import widgets/toasts
import ../rules/plan { Plan, log_plan, resume_plan, waiting_plan }
import ../screens
import ../store

pub view WaysToLog(plan: Plan) {
  var drawn_on = store.today()

  <div class="row">
    if waiting_plan(store.book, plan, @drawn_on) is some(session) {
      <button class="primary" on.click={resume(plan)}>
        <Icon name={icons.timer}/>"Enter the times"
      </button>
      // Only the coach knows whether this is a second practice on the same day.
      if session.pieces.any(piece => piece.time is not none) {
        <button on.click={start(plan)}>"Start a new session"</button>
      }
    } else {
      <button class="primary" on.click={start(plan)}>
        <Icon name={icons.timer}/>
        if plan is :trial(_) { "Log this trial" } else { "Log this practice" }
      </button>
    }
  </div>
}

// The page may have been open for days, so this looks again by the date on which it's pressed.
fn resume(plan: Plan) {
  today = store.today()
  if waiting_plan(store.book, plan, today) is some(session) and session.date != today {
    toasts.show("Moved the plan from {locale.date(session.date, :month_and_day)} to today.")
  }

  router.push(screens.address_of(store.change(book => resume_plan(edit book, plan, today))))
}

fn start(plan: Plan) {
  today = store.today()
  router.push(screens.address_of(store.change(book => log_plan(edit book, plan, today))))
}

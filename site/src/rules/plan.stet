// How a suggestion gets into the log, and when it may lead back to what's there already.
import time { Date }
import ./book { Book }
import ./session { Session, SessionId }
import ./trial { Trial }

// Adds a session with the trial's four pieces, which only need their times.
pub fn log_trial(edit book: Book, trial: Trial, today: Date) -> SessionId {
  meters = book.usual_meters()
  id = book.add_session(today)
  book.change_session(id, session => {
    session.note = "{trial.call.challenger.name} or {trial.call.holder.name}?"
    trial.plan_in(edit session, meters)
  })

  id
}

// The latest session in which today's times for this trial can be entered.
pub fn waiting_plan(book: Book, trial: Trial, today: Date) -> Session? {
  book.sessions.last_where(session => trial.is_planned_in(session) and is_open(session, today))
}

// A plan may be made days ahead. Once it has a time, it belongs to that day's tide and wind.
fn is_open(session: Session, today: Date) -> Bool {
  waiting = session.pieces.count(piece => piece.exclusion() == :untimed)
  waiting > 0 and (waiting == session.pieces.size or session.date == today)
}

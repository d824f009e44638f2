// How a suggestion gets into the log, and when it may lead back to what's there already.
import time { Date }
import ./book { Book }
import ./practice { Practice }
import ./session { Meters, Piece, PlannedPiece, Session, SessionId }
import ./trial { Trial }

pub type Plan = trial(Trial) | practice(Practice)

spec fn Plan.is_laid_out_as(self, pieces: [Piece]) -> Bool {
  match self {
    :trial(trial) => trial.is_laid_out_as(pieces)
    :practice(practice) => practice.is_laid_out_as(pieces)
  }
}

fn Plan.planned_pieces(self) -> List<PlannedPiece> {
  match self {
    :trial(trial) => trial.planned_pieces()
    :practice(practice) => practice.planned_pieces()
  }
}

// Adds the plan to a new session, as pieces that only need their times.
fn Plan.plan_in(self, edit session: Session, meters: Meters) {
  proved require session.pieces.is_empty()
  claim @is_laid_out_as(session.pieces)
  claim every piece in session.pieces {
    piece.meters == meters and piece.time is none and not piece.is_left_out
  }

  claim identical(session, Session { ..old session, pieces: session.pieces })

  planned = @planned_pieces()
  for piece in planned { session.add_piece(piece.direction, meters, piece.lineup) }
  prove session.has_just(planned)
}

fn Plan.note(self) -> Text {
  match self {
    :trial(trial) => "{trial.call.reserve.name} or {trial.call.holder.name}?"
    :practice(practice) => practice.swaps.map(swap => swap.call.label()).join(", ")
  }
}

// Adds a session with the plan's pieces, which only need their times.
pub fn log_plan(edit book: Book, plan: Plan, today: Date) -> SessionId {
  // The plan gets a session of its own, and the rest of the book stays as it was.
  claim book.sessions.size == old book.sessions.size + 1
  claim identical(book.sessions[..old book.sessions.size], old book.sessions)
  claim identical(book.paddlers, old book.paddlers)
  claim book.session(result) == book.sessions.last()
  claim book.session(result) is some(session)
    and session.date == today
    and plan.is_laid_out_as(session.pieces)
    and every piece in session.pieces { piece.time is none and not piece.is_left_out }

  meters = book.usual_meters()
  id = book.add_session(today)
  book.change_session(id, session => {
    session.note = plan.note()
    plan.plan_in(edit session, meters)
  })

  id
}

// The latest session in which today's times for this plan can be entered.
pub fn waiting_plan(book: Book, plan: Plan, today: Date) -> Session? {
  claim if result is some(session) {
    book.sessions.has(session) and plan.is_laid_out_as(session.pieces)
  }

  // Today's times never land beside a time from another day.
  claim if result is some(session) and session.date != today {
    every piece in session.pieces { piece.time is none }
  }

  // A plan that's still untouched is found, so it isn't logged twice.
  claim every session in book.sessions {
    if plan.is_laid_out_as(session.pieces)
        and session.pieces.all(piece => piece.time is none and not piece.is_left_out) {
      result is not none
    }
  }

  planned = plan.planned_pieces()
  book.sessions.last_where(session => session.has_just(planned) and is_open(session, today))
}

// Gives the session in which to enter today's times for this plan, which is a new one if none is
// waiting.
pub fn resume_plan(edit book: Book, plan: Plan, today: Date) -> SessionId {
  // Today's times are filed under today.
  claim book.session(result)?.date == today

  // The session is the plan's, and no time is moved to another day. This takes it that no two
  // sessions share an id, which `add_session` and `read_backup` see to.
  claim if has_distinct_ids(old book.sessions) {
    book.session(result) is some(session) and plan.is_laid_out_as(session.pieces)
  }

  claim if has_distinct_ids(old book.sessions) {
    every at, session in old book.sessions {
      session.pieces.all(piece => piece.time is none) or identical(book.sessions[at], session)
    }
  }

  waiting = waiting_plan(book, plan, today) else return log_plan(edit book, plan, today)
  book.change_session(waiting.id, session => session.date = today)
  waiting.id
}

spec fn has_distinct_ids(sessions: [Session]) -> Bool {
  every i in 0..sessions.size {
    every j in 0..i { sessions[i].id != sessions[j].id }
  }
}

// A plan may be made days ahead. Once it has a time, it belongs to that day's tide and wind.
fn is_open(session: Session, today: Date) -> Bool {
  waiting = session.pieces.count(piece => piece.exclusion() == :untimed)
  waiting > 0 and (waiting == session.pieces.size or session.date == today)
}

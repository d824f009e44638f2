// All that follows from a book: the estimate, the race crew, and what to try next.
import ./book { Book }
import ./comparison { all_comparisons }
import ./crew { Crew }
import ./estimate { Estimate }
import ./groups { Group, groups_of }
import ./paddler { PaddlerId, Side }
import ./selection { Call, all_calls, best_crew }
import ./session { Session }
import ./trial { Trial, trials_for }
import ./turnout { Turnout }

const max_trials = 5
const max_trials_each = 2

pub data Outlook {
  estimate: Estimate,
  groups: List<Group>,
  crew: Crew? = none,
  // Whether any reserve could take a place, however unlikely that is.
  has_rivals: Bool = false,
  // These are only the close ones.
  calls: List<Call> = [],
  // Those of them that can be tried, with the most informative first.
  calls_by_worth: List<Call> = [],
  // A few of the best trials, with the most informative first.
  trials: List<Trial> = [],
}

// An estimate learns about times only through comparisons, and these are the ones that are proved
// to stay within a session. Every claim about a figure that the page shows comes back to this.
pub spec fn within_sessions(book: Book, sessions: [Session]) -> Estimate {
  Estimate(book.paddlers.map(paddler => paddler.id), all_comparisons(sessions))
}

pub fn estimate_from(book: Book, sessions: [Session]) -> Estimate {
  claim identical(result, within_sessions(book, sessions))

  Estimate(book.paddlers.map(paddler => paddler.id), all_comparisons(sessions))
}

pub spec fn can_turn_out(crew: Crew, book: Book) -> Bool {
  every paddler in crew.seats {
    book.paddlers.has(paddler) and not paddler.is_away and not paddler.has_left
  }
}

pub spec fn seats_the_strokes_who_come(crew: Crew, book: Book) -> Bool {
  every paddler in book.paddlers { paddler.is_away or crew.keeps_seat_for(paddler) }
}

pub fn Outlook.new(book: Book) -> Outlook {
  claim identical(result.estimate, within_sessions(book, book.sessions))
  claim result.groups == groups_of(book.paddlers.map(paddler => paddler.id), book.sessions)

  // The close calls, and the odds that a suggestion shows, come from that same estimate.
  claim every call in result.calls { call.goes_by(result.estimate) and call.is_close() }
  claim every call in result.calls_by_worth { call.goes_by(result.estimate) and call.is_close() }
  claim every trial in result.trials {
    trial.call.goes_by(result.estimate) and trial.call.is_close()
  }

  // A trial goes by the sides that are in the book today, and needs nobody who won't be there.
  claim every trial in result.trials {
    can_turn_out(trial.before, book) and can_turn_out(trial.after, book)
  }

  // A stroke has their seat in the race crew, and in a trial unless they're away. No close call is
  // about them.
  claim if result.crew is some(crew) {
    every paddler in book.paddlers { crew.keeps_seat_for(paddler) }
  }

  claim every trial in result.trials {
    seats_the_strokes_who_come(trial.before, book) and seats_the_strokes_who_come(trial.after, book)
  }

  claim every paddler in book.paddlers {
    not paddler.is_stroke() or every call in result.calls { not call.involves(paddler.id) }
  }

  estimate = estimate_from(book, book.sessions)
  groups = groups_of(book.paddlers.map(paddler => paddler.id), book.sessions)
  Turnout { ranking, present, habits } = Turnout(book, estimate)
  crew = best_crew(ranking, book.race_rows, habits) else return Outlook { estimate, groups }
  rivalries = all_calls(crew, ranking, estimate)
  calls = rivalries.filter(call => call.is_close())
  trials = trials_for(calls, present, book.race_rows, habits, estimate.luck)
  Outlook {
    estimate,
    groups,
    crew,
    has_rivals: not rivalries.is_empty(),
    calls,
    calls_by_worth: trials.map(trial => trial.call),
    trials: shortlist(trials),
  }
}

// Naming a stroke changes no effect, no group and no logged piece.
pub proof fn naming_a_stroke_changes_no_evidence(book: Book, side: Side, id: PaddlerId?) {
  spec named = with_stroke(book, side, id)
  claim identical(named.sessions, book.sessions)
  claim if Outlook(book) returns before and Outlook(named) returns after {
    identical(after.estimate, before.estimate) and after.groups == before.groups
  }

  prove identical(
    named.paddlers.map(paddler => paddler.id),
    book.paddlers.map(paddler => paddler.id),
  )
}

spec fn with_stroke(book: Book, side: Side, id: PaddlerId?) -> Book {
  var named = book
  named.name_stroke(side, id)
  named
}

// One untested paddler could otherwise fill the whole list.
fn shortlist(trials: [Trial]) -> List<Trial> {
  claim every trial in result {
    any given in trials { identical(trial, given) }
  }

  var kept = List<Trial>()
  for trial in trials {
    rivals = [trial.call.holder, trial.call.reserve]
    has_room = rivals.all(rival => kept.count(it => it.call.involves(rival.id)) < max_trials_each)
    if has_room and kept.size < max_trials { kept.push(trial) }
  }

  kept
}

// How the book came to think what it does about a paddler or a group.
import time { Date }
import ./belief { Belief }
import ./book { Book }
import ./comparison { comparisons_in }
import ./estimate { Estimate }
import ./groups { groups_of, was_swapped }
import ./outlook { estimate_from, within_sessions }
import ./paddler { PaddlerId }
import ./session { Session, SessionId }
import ./verdict { tested_in }

// Each stage takes a whole estimate, so a long season is drawn from this many steps.
const max_steps = 12

// The estimate from this many of the book's earliest sessions.
spec fn as_of(book: Book, session_count: Int) -> Estimate {
  within_sessions(book, book.sessions_by_date()[..session_count])
}

pub data Stage { session_count: Int, effect: Belief }

// The first stage is before any session, and the last is after them all.
pub fn stages_of(members: [PaddlerId], book: Book) -> List<Stage> {
  claim every stage in result {
    0 <= stage.session_count <= book.sessions.size
      and identical(stage.effect, as_of(book, stage.session_count).average_effect(members))
  }

  claim result.first()?.session_count == 0 and result.last()?.session_count == book.sessions.size

  sessions = book.sessions_by_date()
  steps = min(sessions.size, max_steps)
  List.filled_by(steps + 1, step => {
    session_count = if step == 0 { 0 } else { step * sessions.size / steps }
    Stage {
      session_count,
      effect: estimate_from(book, sessions[..session_count]).average_effect(members),
    }
  })
}

// A session in which a paddler was swapped.
pub data Outing {
  key session: SessionId,
  date: Date,
  // Those who got out when the paddler got in, or the other way round.
  against: List<PaddlerId>,
  // How much faster the boat was with the paddler aboard, on average and scaled to a race.
  gain: F64,
}

pub fn outings_of(paddler: PaddlerId, book: Book) -> List<Outing> {
  // Each outing is worked out from one session alone.
  claim every outing in result {
    any session in book.sessions { identical(some(outing), outing_in(session, paddler)) }
  }

  book.sessions_by_date().filter_map(session => outing_in(session, paddler))
}

fn outing_in(session: Session, paddler: PaddlerId) -> Outing? {
  swaps = comparisons_in(session).filter(comparison => comparison.shift(paddler) != 0)
  if swaps.is_empty() { return none }

  var against = List<PaddlerId>()
  for swap in swaps {
    others = if swap.shift(paddler) == 1 { swap.went_out() } else { swap.came_in() }
    for other in others { against.push_unique(other) }
  }

  gain = swaps.sum(swap => F64(swap.shift(paddler)) * swap.gain()) / F64(swaps.size)
  Outing { session: session.id, date: session.date, against, gain }
}

// How one session moved the estimate of a group that it tested.
pub data Revision { members: List<PaddlerId>, before: Belief, after: Belief }

// Later sessions are left out, so this is what the coach learned on the day.
pub fn revisions_by(session: Session, book: Book) -> List<Revision> {
  claim if book.sessions_by_date().find_where(it => it.id == session.id) is some(at) {
    every revision in result {
      identical(revision.before, as_of(book, at).average_effect(revision.members))
        and identical(revision.after, as_of(book, at + 1).average_effect(revision.members))
    }
  } else {
    result.is_empty()
  }

  // There's one revision for each group that the session tested, as the groups stood after it.
  claim if book.sessions_by_date().find_where(it => it.id == session.id) is some(at) {
    is_permutation(
      result.map(revision => revision.members),
      groups_of(book.paddlers.map(paddler => paddler.id), book.sessions_by_date()[..at + 1])
        .map(group => group.members)
        .filter(members => any id in members { was_swapped(id, [session]) }),
    )
  }

  sessions = book.sessions_by_date()
  position = sessions.find_where(it => it.id == session.id) else return []
  before = estimate_from(book, sessions[..position])
  after = estimate_from(book, sessions[..position + 1])
  tested = tested_in(session)

  groups = groups_of(book.paddlers.map(paddler => paddler.id), sessions[..position + 1])
    .map(group => group.members)
  proof filter_same(
    groups,
    members => members.any(id => tested.has(id)),
    members => any id in members { was_swapped(id, [session]) },
  )

  groups
    .filter(members => members.any(id => tested.has(id)))
    .map(members => Revision {
      members,
      before: before.average_effect(members),
      after: after.average_effect(members),
    })
    .sorted_by(revision => -revision.after.mean)
}

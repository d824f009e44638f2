// The only evidence about a paddler is a pair of pieces from one session. Tide and wind differ from
// day to day, so this file never sets a time beside one from another session.
import ./far_out { is_borne_out, is_set_aside }
import ./paddler { PaddlerId }
import ./session { Piece, Session, are_alike }

// Every effect is given as the seconds that it would be worth in a race of this length, which is
// about 500 m. It's a fixed yardstick, so that no day's conditions get into it.
pub const race_seconds = 120.0

// The pieces are private, so other files can learn how far apart the two times were, but not what
// they were.
pub type Comparison {
  earlier: Piece,
  later: Piece,
  // The positions of the two pieces in their session.
  pub readonly first: Int,
  pub readonly second: Int,
  // How many of the session's pieces are like these two and aren't set aside, including them.
  pub readonly like_count: Int,
}

// Whether the pieces at these two positions may be set beside each other.
pub spec fn are_comparable(session: Session, first: Int, second: Int) -> Bool {
  are_alike(session.pieces[first], session.pieces[second])
    and not is_set_aside(session, first)
    and not is_set_aside(session, second)
}

pub spec fn Comparison.is_within(self, session: Session) -> Bool {
  0 <= @first < @second < session.pieces.size
    and @earlier == session.pieces[@first]
    and @later == session.pieces[@second]
    and are_comparable(session, @first, @second)
}

// Whether the piece at `second` is compared with all that it can be among the first `count`.
spec fn covers(comparisons: [Comparison], session: Session, second: Int, count: Int) -> Bool {
  every first in 0..count {
    if are_comparable(session, first, second) {
      any comparison in comparisons { comparison.first == first and comparison.second == second }
    }
  }
}

pub fn comparisons_in(session: Session) -> List<Comparison> {
  claim every comparison in result { comparison.is_within(session) }

  // A time that nothing bears out never gets into the evidence.
  claim every comparison in result {
    is_borne_out(session, comparison.first) and is_borne_out(session, comparison.second)
  }

  // Every pair of like pieces is compared, and just once, unless one of them is set aside.
  claim every second in 0..session.pieces.size { covers(result, session, second, second) }
  claim every i in 0..result.size {
    every j in 0..i {
      result[i].first != result[j].first or result[i].second != result[j].second
    }
  }

  kept = session.positions().filter(at => not is_set_aside(session, at))
  var found = List<Comparison>()
  for second, later in session.pieces {
    if not kept.has(second) { continue }
    like_count = kept.count(at => are_alike(session.pieces[at], later))
    for first in 0..second {
      invariant every done in 0..second { covers(found, session, done, done) }
      invariant covers(found, session, second, first)
      invariant every it in found {
        it.second < second or (it.second == second and it.first < first)
      }

      earlier = session.pieces[first]
      if kept.has(first) and are_alike(earlier, later) {
        found.push(Comparison { earlier, later, first, second, like_count })
      }
    }
  }

  found
}

pub fn all_comparisons(sessions: [Session]) -> List<Comparison> {
  // Both pieces of a comparison are always from the same session.
  claim every comparison in result {
    any session in sessions { comparison.is_within(session) }
  }

  // No session is left out, or counted twice.
  claim result.size == sessions.sum(session => comparisons_in(session).size)
  claim every session in sessions {
    every comparison in comparisons_in(session) { result.has(comparison) }
  }

  sessions.flat_map(session => comparisons_in(session))
}

// This is 1 for a paddler who got in for the later piece, -1 for one who got out, and otherwise 0.
pub fn Comparison.shift(self, paddler: PaddlerId) -> Int {
  claim result == shift_of(paddler, @earlier, @later)

  Int(@later.lineup.has(paddler)) - Int(@earlier.lineup.has(paddler))
}

// Whether any session has two like pieces, neither set aside, between which the shifts of a and b
// pass the test. This goes by the log alone, and uses no Comparison.
pub spec fn any_like_pair(
  sessions: [Session],
  a: PaddlerId,
  b: PaddlerId,
  test: fn(Int, Int) -> Bool,
) -> Bool {
  any session in sessions { has_like_pair(session, a, b, test) }
}

spec fn has_like_pair(
  session: Session,
  a: PaddlerId,
  b: PaddlerId,
  test: fn(Int, Int) -> Bool,
) -> Bool {
  any second in 0..session.pieces.size {
    any first in 0..second {
      (earlier, later) = (session.pieces[first], session.pieces[second])
      are_comparable(session, first, second)
        and test(shift_of(a, earlier, later), shift_of(b, earlier, later))
    }
  }
}

pub spec fn shift_of(paddler: PaddlerId, earlier: Piece, later: Piece) -> Int {
  match (earlier.lineup.has(paddler), later.lineup.has(paddler)) {
    (false, true) => 1
    (true, false) => -1
    else => 0
  }
}

pub proof fn comparisons_are_the_like_pairs(
  sessions: [Session],
  a: PaddlerId,
  b: PaddlerId,
  test: fn(Int, Int) -> Bool,
) {
  claim all_comparisons(sessions).any(it => test(it.shift(a), it.shift(b)))
    == any_like_pair(sessions, a, b, test)

  prove every session in sessions {
    comparisons_in(session).any(it => test(it.shift(a), it.shift(b)))
      == has_like_pair(session, a, b, test)
  }
}

pub fn Comparison.came_in(self) -> List<PaddlerId> {
  claim every paddler: PaddlerId { result.has(paddler) == (@shift(paddler) == 1) }

  @later.lineup.absent_from(@earlier.lineup)
}

pub fn Comparison.went_out(self) -> List<PaddlerId> {
  claim every paddler: PaddlerId { result.has(paddler) == (@shift(paddler) == -1) }

  @earlier.lineup.absent_from(@later.lineup)
}

// How much quicker the later piece was, by the stopwatch.
pub fn Comparison.seconds_saved(self) -> F64 { seconds(@earlier) - seconds(@later) }

// How much quicker the later piece was, scaled to a race. A tide that adds a tenth to both times
// leaves this as it is.
pub fn Comparison.gain(self) -> F64 { race_seconds * (seconds(@earlier) / seconds(@later)).ln() }

fn seconds(piece: Piece) -> F64 {
  F64(piece.time else panic("a piece with no time was compared")) / 100.0
}

// The only evidence about a paddler is a pair of pieces from one session. Tide and wind differ from
// day to day, so this file never sets a time beside one from another session.
import ./paddler { PaddlerId }
import ./session { Piece, Session }

// Every effect is given as the seconds that it would be worth in a race of this length, which is
// about 500 m. It's a fixed yardstick, so that no day's conditions get into it.
pub const race_seconds = 120.0

// The pieces are private, so other files can learn how far apart the two times were, but not what
// they were.
pub type Comparison {
  earlier: Piece,
  later: Piece,
  // The positions of the two pieces in their session.
  pub readonly first: Int,
  pub readonly second: Int,
  // How many of the session's pieces are like these two, including them.
  pub readonly like_count: Int,
}

// A boat goes differently against the tide, over another distance, or with fewer paddlers, and none
// of that should be put down to who was aboard.
pub fn are_alike(a: Piece, b: Piece) -> Bool {
  claim if result { a.direction == b.direction and a.meters == b.meters }
  claim if result { a.lineup.head_count() == b.lineup.head_count() }
  claim if result { not a.is_left_out and not b.is_left_out }
  claim if result { a.time is not none and b.time is not none }

  a.counts()
    and b.counts()
    and a.direction == b.direction
    and a.meters == b.meters
    and a.lineup.head_count() == b.lineup.head_count()
}

pub spec fn Comparison.is_within(self, session: Session) -> Bool {
  0 <= @first < @second < session.pieces.size
    and @earlier == session.pieces[@first]
    and @later == session.pieces[@second]
    and are_alike(@earlier, @later)
}

pub fn comparisons_in(session: Session) -> List<Comparison> {
  claim every comparison in result { comparison.is_within(session) }

  var found = List<Comparison>()
  for second, later in session.pieces {
    like_count = session.pieces.count(piece => are_alike(piece, later))
    for first in 0..second {
      earlier = session.pieces[first]
      if are_alike(earlier, later) {
        found.push(Comparison { earlier, later, first, second, like_count })
      }
    }
  }

  found
}

pub fn all_comparisons(sessions: [Session]) -> List<Comparison> {
  // Both pieces of a comparison are always from the same session.
  claim every comparison in result {
    any session in sessions { comparison.is_within(session) }
  }

  sessions.flat_map(session => comparisons_in(session))
}

// This is 1 for a paddler who got in for the later piece, -1 for one who got out, and otherwise 0.
pub fn Comparison.shift(self, paddler: PaddlerId) -> Int {
  Int(@later.lineup.has(paddler)) - Int(@earlier.lineup.has(paddler))
}

pub fn Comparison.came_in(self) -> List<PaddlerId> { @later.lineup.absent_from(@earlier.lineup) }

pub fn Comparison.went_out(self) -> List<PaddlerId> { @earlier.lineup.absent_from(@later.lineup) }

// How much quicker the later piece was, by the stopwatch.
pub fn Comparison.seconds_saved(self) -> F64 { seconds(@earlier) - seconds(@later) }

// How much quicker the later piece was, scaled to a race. A tide that adds a tenth to both times
// leaves this as it is.
pub fn Comparison.gain(self) -> F64 { race_seconds * (seconds(@earlier) / seconds(@later)).ln() }

fn seconds(piece: Piece) -> F64 {
  F64(piece.time else panic("a piece with no time was compared")) / 100.0
}

// One slip in a time would otherwise pass for luck, and widen the doubt about every paddler. So a
// time that's far from those of its like is set aside until the coach confirms it. That goes by its
// own session alone.
import ./session { Piece, Session, are_alike }

// Two times agree if the longer is at most this much more than the shorter, so 2:00 agrees with up
// to 2:07.2. This decides what counts. `max_quiet_gain` in verdict.stet only decides on a warning.
pub const agreeing_percent = 6

fn times_agree(a: Piece, b: Piece) -> Bool {
  claim if a.time is some(shorter) and b.time is some(longer) and shorter <= longer {
    result == (100 * (longer - shorter) <= 6 * shorter)
  }

  claim if a.time is some(longer) and b.time is some(shorter) and shorter <= longer {
    result == (100 * (longer - shorter) <= 6 * shorter)
  }

  (some(one), some(other)) = (a.time, b.time) else return false
  100 * max(one, other) <= (100 + agreeing_percent) * min(one, other)
}

// The positions of the other pieces like this one, whether or not they're far out themselves.
fn others_like(session: Session, position: Int) -> List<Int> {
  session.positions()
    .filter(at => at != position and are_alike(session.pieces[position], session.pieces[at]))
}

// The positions of the like pieces whose times don't agree with this one's.
pub fn at_odds_with(session: Session, position: Int) -> List<Int> {
  others_like(session, position)
    .filter(at => not times_agree(session.pieces[position], session.pieces[at]))
}

// Whether the coach has confirmed this time, or another piece like it took about as long.
pub spec fn is_borne_out(session: Session, position: Int) -> Bool {
  piece = session.pieces[position]
  piece.is_confirmed or any at, other in session.pieces {
    at != position
      and are_alike(piece, other)
      and piece.time is some(a)
      and other.time is some(b)
      and 100 * (a - b).abs() <= 6 * min(a, b)
  }
}

pub fn is_set_aside(session: Session, position: Int) -> Bool {
  require 0 <= position < session.pieces.size
  claim never panics

  // No time is set aside once it's confirmed, or unless a like piece disagrees with it.
  claim if result {
    not session.pieces[position].is_confirmed and any other in session.pieces {
      are_alike(session.pieces[position], other)
        and not times_agree(session.pieces[position], other)
    }
  }

  // A time that counts beside a like piece is borne out.
  claim every at, other in session.pieces {
    if not result and at != position and are_alike(session.pieces[position], other) {
      is_borne_out(session, position)
    }
  }

  piece = session.pieces[position]
  others = others_like(session, position)
  is_far_out = 2 * others.count(at => times_agree(piece, session.pieces[at])) < others.size
  is_far_out and not piece.is_confirmed
}

// How many times are set aside, and the sessions that have them.
pub data SetAside { count: Int, sessions: List<Session> }

pub fn set_aside_in(sessions: [Session]) -> SetAside {
  claim result.count == sessions.sum(
    session => range_list(0, session.pieces.size).count(at => is_set_aside(session, at))
  )

  // No time goes missing from the evidence without the coach being told where it is.
  claim every session in sessions {
    every at in 0..session.pieces.size {
      if is_set_aside(session, at) { result.count > 0 and result.sessions.has(session) }
    }
  }

  claim every session in result.sessions {
    sessions.has(session) and any at in 0..session.pieces.size { is_set_aside(session, at) }
  }

  SetAside {
    count: sessions.sum(session => count_set_aside(session)),
    sessions: sessions.filter(session => count_set_aside(session) > 0),
  }
}

fn count_set_aside(session: Session) -> Int {
  session.positions().count(at => is_set_aside(session, at))
}

// The proof that a whole practice leaves nobody in its swaps in a group.
import ./comparison { are_comparable, shift_of }
import ./crew { Crew }
import ./far_out { is_set_aside }
import ./groups { were_told_apart }
import ./lineup { Lineup }
import ./paddler { PaddlerId }
import ./practice { Practice }
import ./session { Session }

// Pieces over different distances are never compared, so they all have to have the same one.
spec fn counts_in_full(session: Session) -> Bool {
  every at, piece in session.pieces {
    piece.counts() and not is_set_aside(session, at) and piece.meters == session.pieces[0].meters
  }
}

// Once every piece counts, each paddler in a swap has been told apart from everyone else, whatever
// else is in the log.
pub proof fn a_practice_tells_its_rivals_apart(
  practice: Practice,
  session: Session,
  sessions: [Session],
  rival: PaddlerId,
  other: PaddlerId,
) {
  require sessions.has(session)
    and practice.is_laid_out_as(session.pieces)
    and counts_in_full(session)
  require practice.swaps.any(swap => swap.call.involves(rival)) and other != rival
  claim were_told_apart(rival, other, sessions)

  some_trip_tells_apart(practice, rival, other)
  prove every trip in 1..=practice.trips.count {
    session.pieces[2 * trip - 2].lineup.has(rival) == practice.paddles(rival, trip)
      and session.pieces[2 * trip - 2].lineup.has(other) == practice.paddles(other, trip)
      and session.pieces[2 * trip - 2].lineup.head_count() == practice.start.seats.size
  } by {
    if practice.crew(trip) returns crew {
      seats_the_crew(crew, session.pieces[2 * trip - 2].lineup)
    }
  }

  prove every trip in 2..=practice.trips.count { are_comparable(session, 0, 2 * trip - 2) }
  prove any trip in 2..=practice.trips.count {
    shift_of(rival, session.pieces[0], session.pieces[2 * trip - 2])
      != shift_of(other, session.pieces[0], session.pieces[2 * trip - 2])
  }
}

// No two columns of the table are the same or each other's opposite, and none is the same all
// through.
proof fn some_trip_tells_apart(practice: Practice, rival: PaddlerId, other: PaddlerId) {
  require practice.swaps.any(swap => swap.call.involves(rival)) and other != rival
  claim any trip in 2..=practice.trips.count {
    Int(practice.paddles(rival, trip)) - Int(practice.paddles(rival, 1))
      != Int(practice.paddles(other, trip)) - Int(practice.paddles(other, 1))
  }
}

proof fn seats_the_crew(crew: Crew, lineup: Lineup) {
  require crew.is_seated_in(lineup)
  claim every id: PaddlerId { lineup.has(id) == crew.has(id) }
  claim lineup.head_count() == crew.seats.size
}

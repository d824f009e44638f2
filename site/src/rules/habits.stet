// Where each paddler usually sits, going by the log.
import ./lineup { all_seats }
import ./paddler { PaddlerId }
import ./session { Session }

// Of two seats that a paddler has had, the one with the higher priority is their usual seat. Of two
// paddlers who usually have the same row, it says who keeps it.
pub data Habit { seat: Int, priority: Int }
pub type Habits = Map<PaddlerId, Habit>

// The sessions have to be in order of date, and a later one has priority. One with no time is only
// a plan, so nobody has sat in it. Once it has a time all of its pieces count, so that its seats
// are the ones suggested.
pub fn habits_of(sessions: [Session]) -> Habits {
  var habits = Habits(), earlier_pieces = 0
  for session in sessions {
    if session.pieces.all(piece => piece.time is none) { continue }

    // A paddler's last seat is their usual one, except after trips, when it's their first. Four
    // trips can end with a crosser in a holder's seat, so a plan would otherwise change its seats
    // at its first time.
    goes_by_first_seat = is_in_trips(session)
    for at, piece in session.pieces {
      // A trip comes back in the seats that it went out in.
      if goes_by_first_seat and at % 2 == 1 { continue }
      priority = earlier_pieces + if goes_by_first_seat { session.pieces.size - at } else { at + 1 }
      for seat in all_seats {
        paddler = piece.lineup.seats[seat] else continue
        if goes_by_first_seat and (habits.get(paddler)?.priority else 0) > priority { continue }
        habits[paddler] = Habit { seat, priority }
      }
    }

    earlier_pieces += session.pieces.size
  }

  habits
}

// Whether the pieces come in twos, each with one seating.
fn is_in_trips(session: Session) -> Bool {
  session.pieces.chunks(2).all(trip => trip.size == 2 and trip[0].lineup == trip[1].lineup)
}

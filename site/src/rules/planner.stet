// Chooses the swaps for a whole practice, and seats its crew. This only proposes: `Practice.of` has
// the last word.
import ./book { Book }
import ./crew { Crew }
import ./filling { fill }
import ./lineup { all_seats, row_of, side_of }
import ./outlook { Outlook, can_turn_out, seats_the_strokes_who_come }
import ./paddler { Paddler }
import ./practice { Practice, Swap }
import ./seating { seat_for_practice }
import ./selection { Call }
import ./trial { Trial }
import ./trips { Trips }
import ./turnout { Turnout }

// The practice that begins with this trial's swap, in a boat of as many rows.
pub fn practice_for(first: Trial, trips: Trips, book: Book, outlook: Outlook) -> Practice? {
  // Every trip goes by the sides that are in the book today, and needs nobody who won't be there.
  claim if result is some(practice) {
    every trip in 1..=trips.count { can_turn_out(practice.crew(trip), book) }
  }

  claim if result is some(practice) {
    every trip in 1..=trips.count { seats_the_strokes_who_come(practice.crew(trip), book) }
  }

  claim if result is some(practice) {
    practice.trips == trips and every swap in practice.swaps {
      identical(swap.call, first.call)
        or any call in outlook.calls_by_worth { identical(swap.call, call) }
    }
  }

  Turnout { present, habits, .. } = Turnout(book, outlook.estimate)
  rows = first.before.seats.size / 2
  calls = choose_calls([first.call] + outlook.calls_by_worth, trips, present, rows)
  start = try seat_for_practice(try fill(present, rows, shared: calls), calls, habits)
  prove every paddler in present { not paddler.is_stroke() or start.seats.has(paddler) }

  Practice.of(trips, start, try swaps_in(start, calls))
}

fn choose_calls(offered: [Call], trips: Trips, present: [Paddler], rows: Int) -> List<Call> {
  claim every call in result {
    present.has(call.holder)
      and present.has(call.reserve)
      and any given in offered { identical(call, given) }
  }

  var taken = List<Call>()
  for call in offered {
    if taken.size == trips.max_swaps { break }
    if not present.has(call.holder) or not present.has(call.reserve) { continue }
    if taken.any(it => it.involves(call.holder.id) or it.involves(call.reserve.id)) { continue }
    if fill(present, rows, shared: copy taken + [call]) is not none { taken.push(call) }
  }

  taken
}

// A pair who need a crosser get the nearest one who's free.
fn swaps_in(start: Crew, calls: [Call]) -> List<Swap>? {
  claim if result is some(swaps) {
    every swap in swaps {
      any call in calls { identical(swap.call, call) }
    }
  }

  var free = all_seats.filter(
    seat => start.seats.get(seat) is some(paddler)
      and paddler.open_sides() == :either
      and not calls.any(call => call.involves(paddler.id))
  )

  var swaps = List<Swap>()
  for call in calls {
    holder_seat = try start.seat_of(call.holder.id)
    reserve_seat = if call.needs_crosser() {
      try free
        .filter(seat => side_of(seat) != side_of(holder_seat))
        .min_by(seat => (row_of(seat) - row_of(holder_seat)).abs())
    } else {
      holder_seat
    }

    free.retain(seat => seat != reserve_seat)
    swaps.push(Swap { call, holder_seat, reserve_seat })
  }

  swaps
}

// Chooses where those who fit in the boat sit. This only proposes: `Crew.of` has the last word.
import ./crew { Crew }
import ./habits { Habits }
import ./lineup { row_of, seat_count, side_of }
import ./paddler { Paddler, PaddlerId, Sides }
import ./selection { Call }

// Those who can paddle on either side, and are wanted on just one.
type KeptTo = Map<PaddlerId, Sides>

// A holder who can paddle on either side goes on their reserve's side, so that nobody has to cross
// over. The next two functions do that in two ways, which give different seats. Neither can stand
// in for the other: a plan in the log is known by its seats, and would no longer be offered.

// Seats a holder with the `others` that `fill` took for them. One who can paddle on either side
// takes the seat that the reserve would get, so the pair go by the reserve's usual seat.
pub fn seat_for_trial(others: [Paddler], call: Call, habits: Habits) -> Crew? {
  if call.holder.sides != :either { return seat(others + [call.holder], habits) }
  with_reserve = try seat(others + [call.reserve], habits)
  with_reserve.swapped(try with_reserve.seat_of(call.reserve.id), call.holder)
}

// Seats all the holders at once, with the `others` that `fill` took for them. Each reserve's side
// gets their holder, or else someone who can cross, and each pair go by the holder's usual seat.
pub fn seat_for_practice(others: [Paddler], shared: [Call], habits: Habits) -> Crew? {
  claim if result is some(crew) {
    every paddler in crew.seats {
      others.has(paddler) or shared.any(call => call.holder == paddler)
    }
  }

  claim if result is some(crew) {
    every paddler in others { crew.seats.has(paddler) }
  }

  var kept_to = KeptTo()
  var free =
    others.filter(it => it.open_sides() == :either).sorted_by(it => leaning(it, habits, KeptTo()))
  for call in shared {
    sides = call.reserve.sides
    if call.needs_crosser() {
      crosser = try if sides == :left_only { free.first() } else { free.last() }
      kept_to[crosser.id] = sides
      free.retain(it => not kept_to.has(it.id))
    } else if call.holder.sides == :either {
      kept_to[call.holder.id] = sides
    }
  }

  seat(others + shared.map(call => call.holder), habits, kept_to: kept_to)
}

// Seats any strokes in row 1, and the others as near as it can to where they usually sit. Returns
// none if they can't be split evenly between the sides.
pub fn seat(paddlers: [Paddler], habits: Habits, kept_to: KeptTo = KeptTo()) -> Crew? {
  claim if result is some(crew) { crew.is_drawn_from(paddlers) }
  claim if result is some(crew) {
    every paddler in paddlers { crew.seats.has(paddler) }
  }

  if paddlers.size % 2 != 0 { return none }
  rows = paddlers.size / 2
  left_to_right = paddlers.sorted_by(paddler => leaning(paddler, habits, kept_to))
  left = bow_to_stern(left_to_right[..rows], habits)
  right = bow_to_stern(left_to_right[rows..], habits)
  seats = List.filled_by(2 * rows, at => if at % 2 == 0 { left[at / 2] } else { right[at / 2] })
  prove every row in 0..rows {
    seats[2 * row] == left[row] and seats[2 * row + 1] == right[row]
  }

  Crew.of(seats)
}

fn leaning(paddler: Paddler, habits: Habits, kept_to: KeptTo) -> Int {
  sides = kept_to.get(paddler.id) else paddler.open_sides()
  match sides {
    :left_only => -2
    :right_only => 2
    :either => if side_of(habits.get(paddler.id)?.seat else return 0) == :left { -1 } else { 1 }
  }
}

// A stroke has row 1. Otherwise a row goes to the paddler whose habit has priority, and the rest
// fill the gaps.
fn bow_to_stern(side: [Paddler], habits: Habits) -> List<Paddler> {
  claim is_permutation(result, side)

  var rows: List<PaddlerId?> = List.filled(side.size, none), displaced = List<PaddlerId>()
  for paddler in side.sorted_by(it => (not it.is_stroke(), -(habits.get(it.id)?.priority else 0))) {
    at = if paddler.is_stroke() {
      0
    } else {
      row_of(habits.get(paddler.id)?.seat else seat_count) - 1
    }

    if at < rows.size and rows[at] is none {
      rows[at] = paddler.id
    } else {
      displaced.push(paddler.id)
    }
  }

  for edit row in reverse rows {
    if row is none { row = displaced.pop() }
  }

  side.sorted_by(paddler => rows.find(some(paddler.id)) else 0)
}

// Chooses who fits in the boat, and where they sit. This only proposes: `Crew.of` has the last
// word.
import ./crew { Crew }
import ./lineup { all_seats, row_of, seat_count, side_of }
import ./paddler { Paddler, PaddlerId, Sides }
import ./selection { Call }
import ./session { Piece, Session }

// The seat that a paddler usually has, and how far through the log they had it.
pub data Habit { seat: Int, piece_number: Int }
pub type Habits = Map<PaddlerId, Habit>

// The sessions have to be in order of date. One with no time is only a plan, so nobody has sat in
// it. Once it has a time all of its pieces count, so that its seats are the ones suggested.
pub fn habits_of(sessions: [Session]) -> Habits {
  var habits = Habits(), piece_number = 0
  for session in sessions {
    if session.pieces.all(piece => piece.time is none) { continue }
    for piece in first_trip_last(session.pieces) {
      piece_number += 1
      for seat in all_seats {
        if piece.lineup.seats[seat] is some(paddler) {
          habits[paddler] = Habit { seat, piece_number }
        }
      }
    }
  }

  habits
}

// Four trips can end with a crosser in a holder's seat. So after a session of trips, everyone's
// usual seat is the one that they began in. A plan would otherwise change its seats at its first
// time.
fn first_trip_last(pieces: [Piece]) -> List<Piece> {
  is_in_trips = pieces.chunks(2).all(trip => trip.size == 2 and trip[0].lineup == trip[1].lineup)
  if is_in_trips { pieces.reversed() } else { pieces.list() }
}

// The seats that are still free. Those who can paddle on either side go wherever there's room in
// the end, so `left` and `right` only count down for those who can't. So does `one_sided`, which
// keeps seats back for the crossers.
data Room { seats: Int, left: Int, right: Int, one_sided: Int }

// Takes the best paddlers who fill exactly this many rows, or none if there aren't enough for one
// side or a stroke doesn't fit. One seat is left over for each pair of rivals in `shared`, and a
// pair who need a crosser have one of their own among those who are taken.
//
// Going down the ranking and skipping whoever doesn't fit gives the strongest crew, since the sets
// of paddlers that fit form a matroid.
pub fn fill(ranked: [Paddler], rows: Int, shared: [Call] = []) -> List<Paddler>? {
  claim if result is some(chosen) {
    every paddler in chosen { ranked.has(paddler) }
  }

  claim if result is some(chosen) {
    every paddler in ranked { not paddler.is_stroke() or chosen.has(paddler) }
  }

  var room = Room {
    seats: 2 * rows - shared.size,
    left: rows
      - shared.count(it => it.holder.sides == :left_only or it.reserve.sides == :left_only),
    right: rows
      - shared.count(it => it.holder.sides == :right_only or it.reserve.sides == :right_only),
    one_sided: 2 * rows - shared.size - shared.count(call => call.needs_crosser()),
  }

  if room.left < 0 or room.right < 0 or room.one_sided < 0 { return none }
  var chosen = List<Paddler>()
  for at, paddler in ranked {
    invariant every earlier in ranked[..at] { not earlier.is_stroke() or chosen.has(earlier) }

    if not shared.any(call => call.involves(paddler.id)) and room.admit(paddler) {
      chosen.push(paddler)
    } else if paddler.is_stroke() {
      return none
    }
  }

  if room.seats == 0 { chosen } else { none }
}

fn Room.admit(edit self, paddler: Paddler) -> Bool {
  is_one_sided = paddler.open_sides() != :either
  if @seats == 0 or (is_one_sided and @one_sided == 0) { return false }
  match paddler.open_sides() {
    :left_only if @left == 0 => return false
    :right_only if @right == 0 => return false
    :left_only => @left -= 1
    :right_only => @right -= 1
    :either => {}
  }

  @seats -= 1
  @one_sided -= Int(is_one_sided)
  true
}

// Those who can paddle on either side, and are wanted on just one.
type KeptTo = Map<PaddlerId, Sides>

// Seats the holders with the `others` that `fill` took for them. Each reserve's side gets their
// holder, or else someone who can cross.
pub fn seat_for_swaps(others: [Paddler], shared: [Call], habits: Habits) -> Crew? {
  claim if result is some(crew) {
    every paddler in crew.seats {
      others.has(paddler) or shared.any(call => call.holder == paddler)
    }
  }

  claim if result is some(crew) {
    every paddler in others { crew.seats.has(paddler) }
  }

  var kept_to = KeptTo()
  var free =
    others.filter(it => it.open_sides() == :either).sorted_by(it => leaning(it, habits, KeptTo()))
  for call in shared {
    sides = call.reserve.sides
    if call.needs_crosser() {
      crosser = try if sides == :left_only { free.first() } else { free.last() }
      kept_to[crosser.id] = sides
      free.retain(it => not kept_to.has(it.id))
    } else if call.holder.sides == :either {
      kept_to[call.holder.id] = sides
    }
  }

  seat(others + shared.map(call => call.holder), habits, kept_to: kept_to)
}

// Seats any strokes in row 1, and the others as near as it can to where they usually sit. Returns
// none if they can't be split evenly between the sides.
pub fn seat(paddlers: [Paddler], habits: Habits, kept_to: KeptTo = KeptTo()) -> Crew? {
  claim if result is some(crew) { crew.is_drawn_from(paddlers) }
  claim if result is some(crew) {
    every paddler in paddlers { crew.seats.has(paddler) }
  }

  if paddlers.size % 2 != 0 { return none }
  rows = paddlers.size / 2
  left_to_right = paddlers.sorted_by(paddler => leaning(paddler, habits, kept_to))
  left = bow_to_stern(left_to_right[..rows], habits)
  right = bow_to_stern(left_to_right[rows..], habits)
  seats = List.filled_by(2 * rows, at => if at % 2 == 0 { left[at / 2] } else { right[at / 2] })
  prove every row in 0..rows {
    seats[2 * row] == left[row] and seats[2 * row + 1] == right[row]
  }

  Crew.of(seats)
}

fn leaning(paddler: Paddler, habits: Habits, kept_to: KeptTo) -> Int {
  sides = kept_to.get(paddler.id) else paddler.open_sides()
  match sides {
    :left_only => -2
    :right_only => 2
    :either => if side_of(habits.get(paddler.id)?.seat else return 0) == :left { -1 } else { 1 }
  }
}

// A stroke has row 1. Otherwise whoever sat in a row most recently keeps it, and the rest fill the
// gaps.
fn bow_to_stern(side: [Paddler], habits: Habits) -> List<Paddler> {
  claim is_permutation(result, side)

  var rows: List<PaddlerId?> = List.filled(side.size, none), displaced = List<PaddlerId>()
  for paddler in side.sorted_by(
    it => (not it.is_stroke(), -(habits.get(it.id)?.piece_number else 0))
  ) {
    at = if paddler.is_stroke() {
      0
    } else {
      row_of(habits.get(paddler.id)?.seat else seat_count) - 1
    }

    if at < rows.size and rows[at] is none {
      rows[at] = paddler.id
    } else {
      displaced.push(paddler.id)
    }
  }

  for edit row in reverse rows {
    if row is none { row = displaced.pop() }
  }

  side.sorted_by(paddler => rows.find(some(paddler.id)) else 0)
}

// Chooses who fits in the boat, and where they sit. This only proposes: `Crew.of` has the last
// word.
import ./crew { Crew }
import ./lineup { all_seats, row_of, seat_count, side_of }
import ./paddler { Paddler, PaddlerId }
import ./session { Session }

// The seat that a paddler last had, and how far through the log that was.
pub data Habit { seat: Int, piece_number: Int }
pub type Habits = Map<PaddlerId, Habit>

// The sessions have to be in order of date. One with no time is only a plan, so nobody has sat in
// it. Once it has a time all of its pieces count, so that its seats are the ones suggested.
pub fn habits_of(sessions: [Session]) -> Habits {
  var habits = Habits(), piece_number = 0
  for session in sessions {
    if session.pieces.all(piece => piece.time is none) { continue }
    for piece in session.pieces {
      piece_number += 1
      for seat in all_seats {
        if piece.lineup.seats[seat] is some(paddler) {
          habits[paddler] = Habit { seat, piece_number }
        }
      }
    }
  }

  habits
}

// The seats that are still free. Those who can paddle on either side go wherever there's room in
// the end, so `left` and `right` only count down for those who can't.
data Room { seats: Int, left: Int, right: Int }

// Takes the best paddlers who fill exactly this many rows, or none if there aren't enough for one
// side. If there are `sharers`, one seat is left over, which any of them could take.
//
// Going down the ranking and skipping whoever doesn't fit gives the strongest crew, since the sets
// of paddlers that fit form a matroid.
pub fn fill(ranked: [Paddler], rows: Int, sharers: [Paddler] = []) -> List<Paddler>? {
  claim if result is some(chosen) {
    every paddler in chosen { ranked.has(paddler) }
  }

  var room = Room {
    seats: 2 * rows - Int(not sharers.is_empty()),
    left: rows - Int(sharers.any(paddler => paddler.sides == :left_only)),
    right: rows - Int(sharers.any(paddler => paddler.sides == :right_only)),
  }

  var chosen = List<Paddler>()
  for paddler in ranked {
    if not sharers.has(paddler) and room.admit(paddler) { chosen.push(paddler) }
  }

  if room.seats == 0 { chosen } else { none }
}

fn Room.admit(edit self, paddler: Paddler) -> Bool {
  if @seats == 0 { return false }
  match paddler.sides {
    :left_only if @left == 0 => return false
    :right_only if @right == 0 => return false
    :left_only => @left -= 1
    :right_only => @right -= 1
    :either => {}
  }

  @seats -= 1
  true
}

// Seats these paddlers as near as it can to where they last sat, so that the stroke pair stays in
// front. Returns none if they can't be split evenly between the sides.
pub fn seat(paddlers: [Paddler], habits: Habits) -> Crew? {
  claim if result is some(crew) { crew.is_drawn_from(paddlers) }

  if paddlers.size % 2 != 0 { return none }
  rows = paddlers.size / 2
  left_to_right = paddlers.sorted_by(paddler => leaning(paddler, habits))
  left = bow_to_stern(left_to_right[..rows], habits)
  right = bow_to_stern(left_to_right[rows..], habits)
  Crew.of(List.filled_by(rows, row => row).flat_map(row => [left[row], right[row]]))
}

fn leaning(paddler: Paddler, habits: Habits) -> Int {
  match paddler.sides {
    :left_only => -2
    :right_only => 2
    :either => if side_of(habits.get(paddler.id)?.seat else return 0) == :left { -1 } else { 1 }
  }
}

// Whoever sat in a row most recently keeps it, and the rest fill the gaps.
fn bow_to_stern(side: [Paddler], habits: Habits) -> List<Paddler> {
  claim is_permutation(result, side)

  var rows: List<PaddlerId?> = List.filled(side.size, none), displaced = List<PaddlerId>()
  for paddler in side.sorted_by(it => -(habits.get(it.id)?.piece_number else 0)) {
    at = row_of(habits.get(paddler.id)?.seat else seat_count) - 1
    if at < rows.size and rows[at] is none {
      rows[at] = paddler.id
    } else {
      displaced.push(paddler.id)
    }
  }

  for edit row in reverse rows {
    if row is none { row = displaced.pop() }
  }

  side.sorted_by(paddler => rows.find(some(paddler.id)) else 0)
}

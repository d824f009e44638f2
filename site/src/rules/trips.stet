// How long a whole practice is, and who paddles when. A trip is a piece out and a piece back, with
// one crew. Trips are numbered from 1, as they are on the screen.

pub table Trips | count: Int | max_swaps: Int {
  four          | 4          | 3
  six           | 6          | 4
}

pub fn Trips.numbers(self) -> List<Int> { List.filled_by(@count, at => at + 1) }

// Whether the reserve of the swap at this position paddles the trip, and not the holder.
pub table has_reserve(trips: Trips, swap: Int, trip: Int) -> Bool {
  :four | 0 | 2 or 3      => true
  :four | 1 | 2 or 4      => true
  :four | 2 | 3 or 4      => true
  :six  | 0 | 2 or 3 or 5 => true
  :six  | 1 | 2 or 4 or 5 => true
  :six  | 2 | 2 or 3 or 4 => true
  :six  | 3 | 3 or 4 or 5 => true
  _     | _ | _           => false
}

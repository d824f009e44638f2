// Who sat where for one piece. A lineup records what really happened, so it may have gaps, uneven
// sides or someone on the wrong side. What the page suggests is a Crew, which can't.
import json { Json }
import ./paddler { PaddlerId, Side }

pub const row_count = 10
pub const seat_count = 2 * row_count

// Seats are numbered from the bow, and the left seat of a row comes before the right one.
pub type Seat = Int where 0 <= it < seat_count

pub const all_seats: List<Seat> = List.filled_by(seat_count, seat => Seat(seat))

pub fn side_of(seat: Int) -> Side {
  claim every row in 0..row_count {
    if seat == 2 * row { result == :left } else if seat == 2 * row + 1 { result == :right }
  }

  if seat % 2 == 0 { :left } else { :right }
}

// The stroke pair, just behind the drum, is row 1.
pub fn row_of(seat: Int) -> Int { seat / 2 + 1 }

pub type Lineup { pub readonly seats: List<PaddlerId?> } where seats.size == seat_count
  // Nobody is in two seats.
  claim every i in 0..seat_count {
    every j in 0..seat_count { i == j or @seats[i] is none or @seats[i] != @seats[j] }
  }

pub Lineup is Json

pub fn Lineup.empty() -> Lineup { Lineup { seats: List.filled(seat_count, none) } }

pub fn Lineup.has(self, paddler: PaddlerId) -> Bool {
  claim result == any seat in 0..seat_count { @seats[seat] == some(paddler) }

  @seats.has(some(paddler))
}

pub fn Lineup.seat_of(self, paddler: PaddlerId) -> Seat? { Seat.of(try @seats.find(some(paddler))) }

// Everyone aboard, from the bow to the stern.
pub fn Lineup.aboard(self) -> List<PaddlerId> { @seats.filter_map(paddler => paddler) }

// Everyone who's aboard here but not in the other lineup.
pub fn Lineup.absent_from(self, other: Lineup) -> List<PaddlerId> {
  @aboard().filter(paddler => not other.has(paddler))
}

pub fn Lineup.head_count(self) -> Int {
  claim result == @count_on(:left) + @count_on(:right)

  @seats.count(paddler => paddler is not none)
}

pub fn Lineup.count_on(self, side: Side) -> Int {
  all_seats.count(seat => side_of(seat) == side and @seats[seat] is not none)
}

// If the paddler is aboard already, they trade places with whoever has the seat. Otherwise that
// person gets out.
pub fn Lineup.put(edit self, paddler: PaddlerId, seat: Seat) {
  claim @seats[seat] == some(paddler)
  claim every other in 0..seat_count {
    if other != seat {
      @seats[other]
        == if old @seats[other] == some(paddler) { old @seats[seat] } else { old @seats[other] }
    }
  }

  if @seat_of(paddler) is some(earlier) {
    @seats.swap(earlier, seat)
  } else {
    @seats[seat] = paddler
  }
}

pub fn Lineup.vacate(edit self, seat: Seat) {
  claim @seats == (old @seats).with_item_at(seat, none)

  @seats[seat] = none
}

// A boatload that the page may suggest. Every function that makes a Crew has to keep its claims, so
// no suggestion can be lopsided, put someone on the wrong side, or move a stroke.
import ./lineup { Lineup, Seat, all_seats, row_of, seat_count, side_of }
import ./paddler { Paddler, PaddlerId }

// The seats are filled from the bow, with no gaps.
pub type Crew { pub readonly seats: List<Paddler> } where seats.size <= seat_count
  // Every row that's used has a paddler on each side.
  claim @seats.size % 2 == 0
  claim every seat, paddler in @seats { paddler.can_paddle(side_of(seat)) }
  claim every seat, paddler in @seats {
    (paddler.stroke != :left or seat == 0) and (paddler.stroke != :right or seat == 1)
  }

  claim every i in 0..@seats.size {
    every j in 0..i { @seats[i].id != @seats[j].id }
  }

pub fn can_sit(paddler: Paddler, seat: Int) -> Bool {
  paddler.can_paddle(side_of(seat))
    and (not paddler.is_stroke() or (row_of(seat) == 1 and paddler.stroke == side_of(seat)))
}

// Returns none if these seats would break a rule.
pub fn Crew.of(seats: [Paddler]) -> Crew? {
  claim if result is some(crew) { crew.seats == seats }
  claim (result is not none)
    == (seats.size <= seat_count and seats.size % 2 == 0 and every seat, paddler in seats {
      can_sit(paddler, seat) and every earlier in 0..seat { seats[earlier].id != paddler.id }
    })

  if seats.size > seat_count or seats.size % 2 != 0 { return none }
  for seat, paddler in seats {
    if not can_sit(paddler, seat) { return none }
    if seats[..seat].any(other => other.id == paddler.id) { return none }
  }

  Crew { seats: seats.list() }
}

pub fn Crew.seat_of(self, id: PaddlerId) -> Int? { @seats.find_where(paddler => paddler.id == id) }

pub fn Crew.has(self, id: PaddlerId) -> Bool { @seats.any(paddler => paddler.id == id) }

pub spec fn Crew.is_drawn_from(self, paddlers: [Paddler]) -> Bool {
  every paddler in @seats { paddlers.has(paddler) }
}

// If this paddler is a stroke, they're aboard and have their side of row 1.
pub spec fn Crew.keeps_seat_for(self, paddler: Paddler) -> Bool {
  (paddler.stroke != :left or @seats.get(0) == paddler)
    and (paddler.stroke != :right or @seats.get(1) == paddler)
}

// Puts `incoming` in the boat in place of whoever has `seat`. If they can't paddle on that side,
// someone who can paddle on both crosses over to make room. A stroke is never swapped in or out.
pub fn Crew.swapped(self, seat: Int, incoming: Paddler) -> Crew? {
  require 0 <= seat < @seats.size

  // Exactly one paddler gets out, and one gets in.
  claim if result is some(crew) {
    crew.seats.size == @seats.size
      and crew.seats.has(incoming)
      and not crew.has(@seats[seat].id)
      and every other, paddler in @seats { other == seat or crew.seats.has(paddler) }
  }

  claim if result is some(crew) {
    every paddler in crew.seats { paddler == incoming or @seats.has(paddler) }
  }

  claim if result is some(crew) {
    every paddler in @seats { crew.keeps_seat_for(paddler) }
  }

  // Nobody is moved without need.
  claim if result is some(crew) {
    every other, paddler in crew.seats {
      other == seat or paddler == incoming or paddler == @seats[other]
    }
  }

  claim if incoming.is_stroke() or @seats[seat].is_stroke() {
    result is none
  } else if incoming.can_paddle(side_of(seat)) and not @has(incoming.id) {
    result?.seats == @seats.with_item_at(seat, incoming)
  }

  if @has(incoming.id) or incoming.is_stroke() or @seats[seat].is_stroke() { return none }
  var seats = @seats
  if incoming.can_paddle(side_of(seat)) {
    seats[seat] = incoming
  } else {
    across = try @nearest_to_cross(seat)
    seats[seat] = @seats[across]
    seats[across] = incoming
  }

  Crew { seats }
}

fn Crew.nearest_to_cross(self, seat: Int) -> Int? {
  claim if result is some(across) { @can_cross(across, seat) }

  all_seats
    .filter(across => @can_cross(across, seat))
    .min_by(across => (row_of(across) - row_of(seat)).abs())
}

fn Crew.can_cross(self, from: Int, to: Int) -> Bool {
  0 <= from < @seats.size and side_of(from) != side_of(to) and @seats[from].open_sides() == :either
}

pub spec fn Crew.is_seated_in(self, lineup: Lineup) -> Bool {
  every seat in 0..seat_count { lineup.seats[seat] == @seats.get(seat)?.id }
}

// This is what the page draws, and what it writes in the log.
pub fn Crew.lineup(self) -> Lineup {
  claim @is_seated_in(result)
  claim result.count_on(:left) == result.count_on(:right)

  var lineup = Lineup.empty()
  for seat, paddler in @seats { lineup.put(paddler.id, Seat(seat)) }

  lineup
}

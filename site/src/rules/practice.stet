// A whole practice, which tries several swaps at once.
import ./crew { Crew, can_sit }
import ./paddler { Paddler, PaddlerId }
import ./selection { Call }
import ./session { Piece, PlannedPiece, Session }
import ./trips { Trips, has_reserve }

// The two seats are the same, unless a crosser has the reserve's seat while the holder is aboard.
pub data Swap { call: Call, holder_seat: Int, reserve_seat: Int }

pub fn Swap.uses(self, seat: Int) -> Bool { seat == @holder_seat or seat == @reserve_seat }

fn Swap.can_be_made_in(self, crew: Crew) -> Bool {
  crew.seats.get(@holder_seat) == @call.holder
    and not @call.holder.is_stroke()
    and not crew.has(@call.reserve.id)
    and can_sit(@call.reserve, @reserve_seat)
    and crew.seats.get(@reserve_seat) is some(other)
    and can_sit(other, @holder_seat)
    and (@holder_seat != @reserve_seat) == @call.needs_crosser()
}

fn Swap.is_apart_from(self, other: Swap) -> Bool {
  @call.reserve.id != other.call.reserve.id
    and not other.uses(@holder_seat)
    and not other.uses(@reserve_seat)
}

pub type Practice {
  pub readonly trips: Trips,
  // The crew of the first trip, which has every holder in it.
  pub readonly start: Crew,
  pub readonly swaps: List<Swap>,
}
  claim 1 <= @swaps.size <= @trips.max_swaps
  claim every swap in @swaps { swap.can_be_made_in(@start) }
  claim every i in 0..@swaps.size {
    every j in 0..i { @swaps[i].is_apart_from(@swaps[j]) }
  }

// Returns none if these swaps would break a rule.
pub fn Practice.of(trips: Trips, start: Crew, swaps: [Swap]) -> Practice? {
  claim if result is some(it) {
    it.trips == trips and it.start == start and identical(it.swaps, swaps)
  }

  if not 1 <= swaps.size <= trips.max_swaps { return none }
  for at, swap in swaps {
    if not swap.can_be_made_in(start) { return none }
    if not swaps[..at].all(earlier => swap.is_apart_from(earlier)) { return none }
  }

  Practice { trips, start, swaps: swaps.list() }
}

pub fn Practice.crosser(self, swap: Swap) -> Paddler? {
  if swap.holder_seat == swap.reserve_seat { none } else { @start.seats[swap.reserve_seat] }
}

pub fn Practice.crew(self, trip: Int) -> Crew {
  claim never panics
  claim result.seats.size == @start.seats.size
  claim every seat, paddler in result.seats { @may_seat(paddler, seat) }

  // Just one of each pair is aboard, and everyone else paddles every trip.
  claim every at, swap in @swaps {
    result.has(swap.call.reserve.id) == has_reserve(@trips, at, trip)
      and result.has(swap.call.holder.id) != has_reserve(@trips, at, trip)
  }

  claim every id: PaddlerId { result.has(id) == @paddles(id, trip) }
  claim every paddler in @start.seats {
    result.seats.has(paddler) or @swaps.any(swap => swap.call.holder == paddler)
  }

  claim every paddler in result.seats {
    @start.seats.has(paddler) or @swaps.any(swap => swap.call.reserve == paddler)
  }

  claim every paddler in @start.seats { result.keeps_seat_for(paddler) }

  seats = List.filled_by(@start.seats.size, seat => @paddler_at(seat, trip))
  Crew.of(seats) else panic("a swap broke the crew")
}

pub spec fn Practice.paddles(self, id: PaddlerId, trip: Int) -> Bool {
  at = @swaps.find_where(swap => swap.call.involves(id)) else return @start.has(id)
  has_reserve(@trips, at, trip) == (id == @swaps[at].call.reserve.id)
}

// A seat is for whoever starts in it, or for a reserve, or for a crosser in their holder's place.
spec fn Practice.may_seat(self, paddler: Paddler, seat: Int) -> Bool {
  @start.seats.get(seat) == paddler or any swap in @swaps {
    (seat == swap.reserve_seat and paddler == swap.call.reserve)
      or (seat == swap.holder_seat and @crosser(swap) == paddler)
  }
}

fn Practice.paddler_at(self, seat: Int, trip: Int) -> Paddler {
  require 0 <= seat < @start.seats.size

  at = @swaps.find_where(swap => swap.uses(seat)) else return @start.seats[seat]
  if not has_reserve(@trips, at, trip) { return @start.seats[seat] }
  swap = @swaps[at]
  if seat == swap.reserve_seat { swap.call.reserve } else { @start.seats[swap.reserve_seat] }
}

// Anyone who has two seats in the course of a practice is the crosser that one of its swaps names.
pub proof fn only_a_crosser_changes_seat(practice: Practice, one: Int, another: Int) {
  claim every seat, paddler in practice.crew(one).seats {
    every other_seat, other in practice.crew(another).seats {
      if other.id == paddler.id and other_seat != seat {
        any swap in practice.swaps { practice.crosser(swap) == paddler }
      }
    }
  }
}

// No two swaps have a paddler in common, whether as a rival or as a crosser.
pub proof fn swaps_share_nobody(practice: Practice, a: Int, b: Int) {
  claim if practice.swaps.get(a) is some(one) and practice.swaps.get(b) is some(other) and a != b {
    not other.call.involves(one.call.holder.id)
      and not other.call.involves(one.call.reserve.id)
      and if practice.crosser(one) is some(crosser) {
        not other.call.involves(crosser.id) and practice.crosser(other)?.id != crosser.id
      }
  }
}

// The pieces that the coach is told to paddle: each trip's crew goes out, and then comes back.
pub spec fn Practice.is_laid_out_as(self, pieces: [Piece]) -> Bool {
  pieces.size == 2 * @trips.count and every at, piece in pieces {
    (piece.direction == :out) == (at % 2 == 0)
      and @crew(at / 2 + 1) returns _
      and @crew(at / 2 + 1).is_seated_in(piece.lineup)
  }
}

pub fn Practice.planned_pieces(self) -> List<PlannedPiece> {
  claim every session: Session { session.has_just(result) == @is_laid_out_as(session.pieces) }

  List.filled_by(2 * @trips.count, at => PlannedPiece {
    direction: if at % 2 == 0 { :out } else { :back },
    lineup: @crew(at / 2 + 1).lineup(),
  })
}

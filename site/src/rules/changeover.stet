// What has to happen in the boat to turn one crew into the next.
import ./lineup { Lineup, Seat, seat_count }
import ./paddler { PaddlerId }

pub data Boarding { paddler: PaddlerId, seat: Seat }
pub data Move { paddler: PaddlerId, from: Seat, to: Seat }

pub data Changeover { getting_out: List<PaddlerId>, moves: List<Move>, getting_in: List<Boarding> }

pub fn Changeover.new(before: Lineup, after: Lineup) -> Changeover {
  claim every id: PaddlerId {
    result.getting_out.has(id) == (before.has(id) and not after.has(id))
  }

  claim every it: Boarding {
    result.getting_in.has(it) == (after.seats[it.seat] == it.paddler and not before.has(it.paddler))
  }

  claim every it: Move {
    result.moves.has(it)
      == (it.from != it.to
        and before.seats[it.from] == it.paddler
        and after.seats[it.to] == it.paddler)
  }

  claim if before == after { result.is_empty() }

  var moves = List<Move>(), getting_in = List<Boarding>()
  for number in 0..seat_count {
    seat = Seat(number)
    paddler = after.seats[seat] else continue
    match before.seat_of(paddler) {
      none => getting_in.push(Boarding { paddler, seat })
      some(from) => if from != seat { moves.push(Move { paddler, from, to: seat }) }
    }
  }

  Changeover { getting_out: before.absent_from(after), moves, getting_in }
}

pub fn Changeover.is_empty(self) -> Bool {
  @getting_out.is_empty() and @moves.is_empty() and @getting_in.is_empty()
}

// If everyone does as they're told, and the rest sit still, each seat ends up as in the next crew.
// Nobody is sent to a seat that's still taken.
pub proof fn a_changeover_gives_the_next_crew(before: Lineup, after: Lineup, seat: Seat) {
  spec told = Changeover(before, after)
  spec is_left = before.seats[seat] is some(id)
    and (told.getting_out.has(id) or told.moves.any(it => it.paddler == id))
  spec sitting_still = if is_left { none } else { before.seats[seat] }
  spec is_sent_for =
    told.moves.any(it => it.to == seat) or told.getting_in.any(it => it.seat == seat)
  claim if is_sent_for { sitting_still is none } else { after.seats[seat] == sitting_still }
  claim if told.is_empty() { after.seats[seat] == before.seats[seat] }
  claim every it in told.moves { after.seats[it.to] == it.paddler }
  claim every it in told.getting_in { after.seats[it.seat] == it.paddler }

  if before.seats[seat] is some(paddler) and after.seat_of(paddler) is some(to) {
    prove to == seat or told.moves.has(Move { paddler, from: seat, to })
  }

  if after.seats[seat] is some(paddler) {
    match before.seat_of(paddler) {
      none => prove told.getting_in.has(Boarding { paddler, seat })
      some(from) => prove from == seat or told.moves.has(Move { paddler, from, to: seat })
    }
  }
}

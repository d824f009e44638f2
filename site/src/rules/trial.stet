// Works out which swap to try at the next practice.
import ./belief { Belief }
import ./crew { Crew }
import ./filling { fill }
import ./habits { Habits }
import ./lineup { Lineup }
import ./paddler { Paddler }
import ./seating { seat_for_trial }
import ./selection { Call }
import ./session { Direction, Piece, PlannedPiece, Session }

// Each crew goes once in each direction, and the order lets a steady fade cancel out.
pub table Leg | direction: Direction | is_swapped: Bool {
  first       | :out                 | false
  second      | :back                | true
  third       | :out                 | true
  fourth      | :back                | false
}

pub type Trial {
  pub readonly call: Call,
  // The crew with the holder in it, and then with the reserve in the holder's place.
  pub readonly before: Crew,
  pub readonly after: Crew,
  // The standard deviation that will be left in the reserve's advantage.
  deviation_after: F64,
}
  claim @after.seats.size == @before.seats.size
  claim @before.has(@call.holder.id) and not @after.has(@call.holder.id)
  claim @after.seats.has(@call.reserve) and not @before.has(@call.reserve.id)
  claim every paddler in @before.seats {
    paddler.id == @call.holder.id or @after.seats.has(paddler)
  }

  // Only the holder's seat and the one that the reserve takes change hands.
  claim every at, paddler in @before.seats {
    paddler.id == @call.holder.id
      or @after.seats[at] == @call.reserve
      or @after.seats[at] == paddler
  }

// Gives a trial for each call that can be tried, with the most informative first. `present` has
// those who are coming, in the order of `ranked`.
pub fn trials_for(
  calls: [Call],
  present: [Paddler],
  rows: Int,
  habits: Habits,
  luck: F64,
) -> List<Trial> {
  claim every trial in result {
    trial.before.is_drawn_from(present) and trial.after.is_drawn_from(present)
  }

  claim every trial in result {
    every paddler in present {
      trial.before.keeps_seat_for(paddler) and trial.after.keeps_seat_for(paddler)
    }
  }

  claim every trial in result {
    any call in calls { identical(trial.call, call) }
  }

  calls
    .filter(call => present.has(call.holder) and present.has(call.reserve))
    .filter_map(call => trial_of(call, try starting_crew(call, present, rows, habits), luck))
    .sorted_by(trial => -trial.worth().round_to(6))
}

fn trial_of(call: Call, before: Crew, luck: F64) -> Trial? {
  after = try before.swapped(try before.seat_of(call.holder.id), call.reserve)

  // The four legs make two comparisons, whose average has as much luck in it as one piece has.
  precision = 1.0 / call.advantage.deviation.powi(2) + 1.0 / luck.powi(2)
  Trial { call, before, after, deviation_after: (1.0 / precision).sqrt() }
}

// The strongest crew that has the holder, and has room for the reserve in the holder's place.
fn starting_crew(call: Call, present: [Paddler], rows: Int, habits: Habits) -> Crew? {
  claim if present.has(call.holder) and present.has(call.reserve) and result is some(crew) {
    crew.is_drawn_from(present)
  }

  claim if result is some(crew) {
    every paddler in present { crew.keeps_seat_for(paddler) }
  }

  for fewer in reverse 1..=rows {
    others = fill(present, fewer, shared: [call]) else continue
    return seat_for_trial(others, call, habits)
  }

  none
}

// The seconds that the race crew can expect to gain from this trial. The result only pays if it
// overturns the choice, so a call is worth most when it's both close and little tested.
pub fn Trial.worth(self) -> F64 {
  swing = (@call.advantage.deviation.powi(2) - @deviation_after.powi(2)).sqrt()
  Belief { mean: -@call.advantage.mean.abs(), deviation: swing }.expected_upside()
}

pub fn Trial.margin_after(self) -> F64 {
  Belief { mean: 0.0, deviation: @deviation_after }.margin()
}

// Whoever changes sides to make room, if anyone does.
pub fn Trial.crosser(self) -> Paddler? {
  // The page says that everyone else stays put.
  claim every at, paddler in @before.seats {
    paddler.id == @call.holder.id or @after.seats[at] == paddler or result == paddler
  }

  claim if result is some(paddler) { @before.seats.has(paddler) }

  paddler = @after.seats[try @before.seat_of(@call.holder.id)]
  if paddler.id == @call.reserve.id { none } else { paddler }
}

pub fn Trial.lineup(self, is_swapped: Bool) -> Lineup {
  claim if is_swapped { @after.is_seated_in(result) } else { @before.is_seated_in(result) }
  claim result.count_on(:left) == result.count_on(:right)

  if is_swapped { @after.lineup() } else { @before.lineup() }
}

// The four pieces that the coach is told to paddle. This is written out, and not taken from Leg.
pub spec fn Trial.is_laid_out_as(self, pieces: [Piece]) -> Bool {
  pieces.size == 4
    and pieces[0].direction == :out
    and @before.is_seated_in(pieces[0].lineup)
    and pieces[1].direction == :back
    and @after.is_seated_in(pieces[1].lineup)
    and pieces[2].direction == :out
    and @after.is_seated_in(pieces[2].lineup)
    and pieces[3].direction == :back
    and @before.is_seated_in(pieces[3].lineup)
}

pub fn Trial.planned_pieces(self) -> List<PlannedPiece> {
  claim every session: Session { session.has_just(result) == @is_laid_out_as(session.pieces) }

  Leg.all.map(leg => PlannedPiece { direction: leg.direction, lineup: @lineup(leg.is_swapped) })
}

// The race crew that the evidence favors, and the choices in it that are still open.
import ./belief { Belief }
import ./crew { Crew }
import ./estimate { Estimate }
import ./filling { fill }
import ./habits { Habits }
import ./lineup { side_of }
import ./paddler { Paddler, PaddlerId }
import ./seating { seat }

// A reserve who might deserve a place more than the paddler who holds it.
pub data Call {
  holder: Paddler,
  reserve: Paddler,
  // What the boat would gain with the reserve in.
  advantage: Belief,
}

pub fn Call.involves(self, id: PaddlerId) -> Bool { @holder.id == id or @reserve.id == id }

pub fn Call.label(self) -> Text { "{@reserve.name} for {@holder.name}" }

// Whether there's no side that both can paddle.
pub fn Call.needs_crosser(self) -> Bool {
  @holder.sides != :either and @reserve.sides != :either and @holder.sides != @reserve.sides
}

pub spec fn Call.goes_by(self, estimate: Estimate) -> Bool {
  identical(@advantage, estimate.advantage(@reserve.id, @holder.id))
}

// A call is close if the range of doubt leaves it open who is the faster.
pub fn Call.is_close(self) -> Bool { @advantage.could_be_zero() }

// The strokes come first, whatever their effect, and then the strongest. Rounding keeps paddlers
// whom nothing tells apart in the squad's order.
pub fn ranked(paddlers: [Paddler], estimate: Estimate) -> List<Paddler> {
  claim is_permutation(result, paddlers)

  paddlers.sorted_by(
    paddler => (not paddler.is_stroke(), -estimate.effect(paddler.id).mean.round_to(6))
  )
}

// Fills as many of the rows as the squad's sides allow. Returns none if that's not even one.
pub fn best_crew(ranking: [Paddler], rows: Int, habits: Habits) -> Crew? {
  claim if result is some(crew) {
    crew.is_drawn_from(ranking) and every paddler in ranking { crew.keeps_seat_for(paddler) }
  }

  for fewer in reverse 1..=rows {
    if fill(ranking, fewer) is some(chosen) { return seat(chosen, habits) }
  }

  none
}

// Two paddlers are only rivals if one could take the other's place. The calls are in the squad's
// order and not the boat's, so that a change of seats doesn't reorder swaps that are worth the
// same.
pub fn all_calls(crew: Crew, squad: [Paddler], estimate: Estimate) -> List<Call> {
  claim every call in result { call.goes_by(estimate) }
  claim every call in result {
    not call.reserve.is_stroke()
      and squad.has(call.holder)
      and every paddler in crew.seats { not paddler.is_stroke() or not call.involves(paddler.id) }
  }

  // Nobody who could take a seat as it stands is overlooked, but a stroke's isn't to be had.
  claim every reserve in squad {
    every holder in squad {
      if crew.seat_of(holder.id) is some(at)
          and reserve.can_paddle(side_of(at))
          and not crew.has(reserve.id)
          and not reserve.is_stroke()
          and not crew.seats[at].is_stroke() {
        any call in result { call.holder == holder and call.reserve == reserve }
      }
    }
  }

  var calls = List<Call>()
  for reserve in squad {
    for holder in squad {
      at = crew.seat_of(holder.id) else continue
      if crew.swapped(at, reserve) is none { continue }
      calls.push(Call { holder, reserve, advantage: estimate.advantage(reserve.id, holder.id) })
    }
  }

  calls
}

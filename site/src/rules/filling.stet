// Chooses who fits in the boat. This only proposes: `Crew.of` has the last word.
import ./paddler { Paddler }
import ./selection { Call }

// The seats that are still free. Those who can paddle on either side go wherever there's room in
// the end, so `left` and `right` only count down for those who can't. So does `one_sided`, which
// keeps seats back for the crossers.
data Room { seats: Int, left: Int, right: Int, one_sided: Int }

// Takes the best paddlers who fill exactly this many rows, or none if there aren't enough for one
// side or a stroke doesn't fit. One seat is left over for each pair of rivals in `shared`, and a
// pair who need a crosser have one of their own among those who are taken.
//
// Going down the ranking and skipping whoever doesn't fit gives the strongest crew, since the sets
// of paddlers that fit form a matroid.
pub fn fill(ranked: [Paddler], rows: Int, shared: [Call] = []) -> List<Paddler>? {
  claim if result is some(chosen) {
    every paddler in chosen { ranked.has(paddler) }
  }

  claim if result is some(chosen) {
    every paddler in ranked { not paddler.is_stroke() or chosen.has(paddler) }
  }

  var room = Room {
    seats: 2 * rows - shared.size,
    left: rows
      - shared.count(it => it.holder.sides == :left_only or it.reserve.sides == :left_only),
    right: rows
      - shared.count(it => it.holder.sides == :right_only or it.reserve.sides == :right_only),
    one_sided: 2 * rows - shared.size - shared.count(call => call.needs_crosser()),
  }

  if room.left < 0 or room.right < 0 or room.one_sided < 0 { return none }
  var chosen = List<Paddler>()
  for at, paddler in ranked {
    invariant every earlier in ranked[..at] { not earlier.is_stroke() or chosen.has(earlier) }

    if not shared.any(call => call.involves(paddler.id)) and room.admit(paddler) {
      chosen.push(paddler)
    } else if paddler.is_stroke() {
      return none
    }
  }

  if room.seats == 0 { chosen } else { none }
}

fn Room.admit(edit self, paddler: Paddler) -> Bool {
  is_one_sided = paddler.open_sides() != :either
  if @seats == 0 or (is_one_sided and @one_sided == 0) { return false }
  match paddler.open_sides() {
    :left_only if @left == 0 => return false
    :right_only if @right == 0 => return false
    :left_only => @left -= 1
    :right_only => @right -= 1
    :either => {}
  }

  @seats -= 1
  @one_sided -= Int(is_one_sided)
  true
}

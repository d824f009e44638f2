// A crew that the page has worked out, in its seats.
import ../rules/lineup { Seat }
import ../rules/paddler { Paddler }
import ./boat { Boat }

// The marked seats are those that change hands, and the safe paddlers are sure of their places.
pub view CrewBoat(
  label: Str,
  seats: List<Paddler>,
  marked: List<Seat> = [],
  safe: List<Paddler> = [],
) {
  <Boat label={label}>
    view seat(number) {
      if seats.get(number) is some(paddler) {
        <div class="seat taken" class.marked={marked.has(number)} class.safe={safe.has(paddler)}>
          <span>{paddler.name}</span>
          if safe.has(paddler) { <i class="sr-only">" (safe)"</i> }
        </div>
      } else {
        <div class="seat"></div>
      }
    }
  </Boat>
}

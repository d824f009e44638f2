// How one crew differs from the one before, in words to read out at the pontoon.
import ../rules/changeover { Changeover }
import ../rules/lineup { side_of }
import ../store
import ../wording { names, seat_name }

// The lines are in the order that things happen, since a seat has to be free before it's taken.
pub view Changes(changeover: Changeover, label: Str) {
  <ul class="changes" aria-label={label}>
    if not changeover.getting_out.is_empty() {
      <li>
        <strong>{names(store.book, changeover.getting_out)}</strong>
        if changeover.getting_out.size == 1 { " gets out." } else { " get out." }
      </li>
    }
    for move in changeover.moves key move.paddler {
      verb = if side_of(move.from) == side_of(move.to) { "moves" } else { "crosses" }
      <li>
        <strong>{store.book.name_of(move.paddler)}</strong>
        " {verb} to {seat_name(move.to)}."
      </li>
    }
    for boarding in changeover.getting_in key boarding.paddler {
      <li>
        <strong>{store.book.name_of(boarding.paddler)}</strong>
        " gets in at {seat_name(boarding.seat)}."
      </li>
    }
  </ul>
}

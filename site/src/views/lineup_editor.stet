// The boat for one piece. Each seat is a menu of those who could have sat there.
import icons { Icon }
import locale
import widgets/menus
import ../rules/lineup { Lineup, Seat, all_seats, side_of }
import ../rules/paddler { Paddler }
import ../rules/session { Piece, PieceId, Session }
import ../store
import ../wording { names, seat_name }
import ./boat { Boat }

pub view LineupEditor(session: Session, position: Int, piece: Piece, on.show: PieceId) {
  live ashore = store.book.squad().map(it => it.id).filter(id => not piece.lineup.has(id))

  fn show(other: Int) { on.show(session.pieces.get(other)?.id else return) }

  fn set_lineup(lineup: Lineup) {
    store.change_piece(session.id, piece.id, it => it.lineup = lineup)
  }

  <aside class="water" id="lineup" tabindex="-1" aria-labelledby="lineup-heading">
    <div class="heading">
      <h2 id="lineup-heading">"Crew for piece {position + 1}"</h2>
      <button
        class="ghost icon small"
        aria-label="Previous piece"
        disabled={position == 0}
        on.click={show(position - 1)}
      >
        <Icon name={icons.chevron_left}/>
      </button>
      <button
        class="ghost icon small"
        aria-label="Next piece"
        disabled={position == session.pieces.size - 1}
        on.click={show(position + 1)}
      >
        <Icon name={icons.chevron_right}/>
      </button>
      <menus.Menu class="small" aria-label="Change the whole crew">
        view label() { "Use…" <Icon name={icons.chevron_down}/> }
        for at, other in session.pieces if at != position {
          <menus.MenuItem on.click={set_lineup(other.lineup)}>
            "The crew of piece {at + 1}"
          </menus.MenuItem>
        }
        if store.outlook.crew is some(crew) {
          <menus.MenuItem on.click={set_lineup(crew.lineup())}>"The race crew"</menus.MenuItem>
        }
        <menus.MenuItem on.click={set_lineup(Lineup.empty())}>"An empty boat"</menus.MenuItem>
      </menus.Menu>
    </div>
    <p class="caption">
      if store.book.squad().is_empty() {
        "Add paddlers to the squad, and then seat them here."
      } else {
        "Press a seat to change who sat there."
      }
    </p>
    <Boat label="Seats">
      view seat(number) {
        <SeatMenu
          lineup={piece.lineup}
          seat={number}
          is_new={is_new(session, piece, number)}
          on.change={set_lineup(value)}
        />
      }
    </Boat>
    for oddity in oddities(piece.lineup) { <p class="caption oddity">{oddity}</p> }
    if not @ashore.is_empty() {
      <p class="caption ashore">"Ashore: {names(store.book, @ashore)}"</p>
    }
  </aside>
}

// Whether this seat has someone who wasn't in the session's first piece.
fn is_new(session: Session, piece: Piece, seat: Seat) -> Bool {
  first = session.pieces.first() else return false
  piece.lineup.seats[seat] is some(id) and not first.lineup.has(id)
}

// The log takes whatever really happened, but these are more often slips.
fn oddities(lineup: Lineup) -> List<Text> {
  var found = List<Text>()
  (left, right) = (lineup.count_on(:left), lineup.count_on(:right))
  if left != right {
    found.push("The sides are uneven, with {left} left and {right} right.")
  }

  for seat in all_seats {
    paddler = store.book.paddler(lineup.seats[seat] else continue) else continue
    if not paddler.can_paddle(side_of(seat)) {
      found.push("{paddler.name} doesn't usually paddle on the {side_of(seat).name}.")
    }
  }

  found
}

view SeatMenu(lineup: Lineup, seat: Seat, is_new: Bool, on.change: Lineup) {
  live occupant = lineup.seats[seat].map(id => store.book.name_of(id))

  <menus.Menu
    class="seat"
    class.taken={@occupant is not none}
    class.marked={is_new}
    aria-label="{seat_name(seat)}: {@occupant else "empty"}"
    popup_class="seat-menu"
  >
    view label() { <span>{@occupant else "+"}</span> }
    <SeatChoices lineup={lineup} seat={seat} on.change={on.change(value)}/>
  </menus.Menu>
}

view SeatChoices(lineup: Lineup, seat: Seat, on.change: Lineup) {
  live candidates = candidates_for(lineup, seat)

  fn put(paddler: Paddler) {
    var changed = lineup
    changed.put(paddler.id, seat)
    on.change(changed)
  }

  fn vacate() {
    var changed = lineup
    changed.vacate(seat)
    on.change(changed)
  }

  if lineup.seats[seat] is not none {
    <menus.MenuItem on.click={vacate()}>"Leave it empty"</menus.MenuItem>
  }
  for paddler in @candidates {
    <menus.MenuItem on.click={put(paddler)}>
      "{paddler.name} "
      <small>
        if lineup.seat_of(paddler.id) is some(other) {
          "from {seat_name(other)}"
        } else if paddler.can_paddle(side_of(seat)) {
          "ashore"
        } else {
          "ashore, other side"
        }
      </small>
    </menus.MenuItem>
  }
}

// The likeliest come first: those who are ashore, and can paddle on this side.
fn candidates_for(lineup: Lineup, seat: Seat) -> List<Paddler> {
  var others = store.book.squad().filter(paddler => lineup.seats[seat] != paddler.id)
  locale.sort_by(edit others, paddler => paddler.name)
  others.sorted_by(paddler => (lineup.has(paddler.id), not paddler.can_paddle(side_of(seat))))
}

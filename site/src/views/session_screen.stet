// One session, whose changes are saved as they're made.
import icons { Icon }
import locale
import router
import time { Date }
import extra/sortable { Sortable }
import ../rules/session { PieceId, Session, SessionId }
import ../screens { Screen }
import ../store
import ../typing/field
import ./lessons { Lessons }
import ./lineup_editor { LineupEditor }
import ./piece_row { PieceRow, focus_time }

pub view SessionScreen(id: SessionId) {
  if store.book.session(id) is some(session) {
    <SessionEditor session={session}/>
  } else {
    <div class="empty">
      <h1>"That session isn't in the book"</h1>
      <a href={Screen.log.address()}>"See all sessions"</a>
    </div>
  }
}

view SessionEditor(session: Session) {
  // The boat shows the piece that the coach last touched, or else the first.
  var touched: PieceId? = none
  live shown = session.pieces.find_where(piece => piece.id == @touched) else 0

  fn add_piece() {
    (meters, lineup) = (store.book.usual_meters(), store.starting_lineup())
    store.change_session(session.id, it => {
      if it.add_return_piece() is none { it.add_piece(:out, meters, lineup) }
    })

    focus_time(store.book.session(session.id)?.pieces.last()?.id else return)
  }

  fn move_piece(move: sortable.Move<PieceId>) {
    store.change_session(session.id, it => move.apply(edit it.pieces, piece => piece.id))
  }

  <div class="beside-water">
    <div class="stack">
      <SessionDetails session={session}/>
      <section class="stack pieces">
        <h2>"Pieces, in the order paddled"</h2>
        <OtherDayLine session={session}/>
        <Sortable
          items={session.pieces}
          id={piece => piece.id}
          name={piece => "{piece.meters} m {piece.direction.name}"}
          label="Pieces"
          by_handle_only
          on.move={move_piece(value)}
        >
          view row(piece) {
            if session.pieces.find_where(it => it.id == piece.id) is some(position) {
              <PieceRow
                session={session}
                position={position}
                piece={piece}
                is_shown={position == @shown}
                on.touch={@touched = piece.id}
              />
            }
          }
        </Sortable>
        <div class="row">
          <button class="primary" on.click={add_piece()}>
            <Icon name={icons.plus}/>"Add a piece"
          </button>
          <small class="muted">"Everything is saved as you go."</small>
        </div>
      </section>
    </div>
    if session.pieces.get(@shown) is some(piece) {
      <LineupEditor session={session} position={@shown} piece={piece} on.show={@touched = value}/>
    }
    <Lessons session={session}/>
  </div>
}

// The page can't know when a piece was paddled, and coaches write up late, so this only reminds.
view OtherDayLine(session: Session) {
  var today = store.today()

  task follow_the_clock {
    loop {
      await sleep(1m)
      @today = store.today()
    }
  }

  // A timer stops while the device is asleep.
  task catch_up_on_return {
    loop {
      await Window.wait_for(["visibilitychange", "focus"])
      @today = store.today()
    }
  }

  if session.date < @today and session.pieces.any(piece => piece.time is not none) {
    <p class="alert other-day">
      "This session is from {locale.date(session.date)}. Times from any other day belong in a new session."
    </p>
  }
}

view SessionDetails(session: Session) {
  fn set_date(date: Date) { store.change_session(session.id, it => it.date = date) }
  fn set_note(note: Str) {
    store.change_session(session.id, it => it.note = note.trim())
  }

  fn delete() {
    id = session.id
    store.change_with_notice("Deleted the session.", book => book.remove_session(id))
    router.push(Screen.log.address())
  }

  <div class="row">
    <h1>"Session"</h1>
    <a class="button ghost end" href={Screen.log.address()}>
      <Icon name={icons.arrow_left}/>"All sessions"
    </a>
    <button
      class="ghost icon"
      aria-label="Delete the session"
      data-tip="Delete the session"
      on.click={delete()}
    >
      <Icon name={icons.trash_2}/>
    </button>
  </div>
  <div class="details">
    <DateField date={session.date} on.set={set_date(value)}/>
    <label>
      "Note"
      <input
        id="note"
        placeholder="Place, tide, wind"
        value={session.note}
        on.change={set_note(value)}
      />
    </label>
  </div>
}

view DateField(date: Date, on.set: Date) {
  // A date that's refused, such as April 31, would stay in the field, so the field starts over.
  var refusals = 0

  fn start_over_if_refused() -> ignorable Bool {
    is_refused = await field.is_refused("date")
    if is_refused { @refusals += 1 }
    is_refused
  }

  // The notice takes the field's name from its aria-label, as the field has left its label by then.
  <label>
    "Date"
    <input
      id="date"
      type="date"
      aria-label="Date"
      key={@refusals}
      value={date}
      on.change={on.set(value)}
      on.focusout={await start_over_if_refused()}
      on.keydown.enter={if await start_over_if_refused() { Window.focus("date") }}
    />
  </label>
}

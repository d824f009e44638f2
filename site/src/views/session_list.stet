// Every practice in the book, with the newest first.
import icons { Icon }
import locale
import router
import ../rules/session { Session }
import ../rules/verdict { tested_in }
import ../screens
import ../store
import ../wording { names }

pub view SessionList() {
  <header>
    <hgroup>
      <h1>"Log"</h1>
      <p>"Pieces are only compared within a session, where the tide and wind are much the same."</p>
    </hgroup>
    <button class="primary" on.click={start_session()}>
      <Icon name={icons.plus}/>"Log a session"
    </button>
  </header>
  if store.book.sessions.is_empty() {
    <p class="empty">
      "Nothing is logged yet. After practice, log each timed piece with its crew and direction."
    </p>
  }
  <ul class="sessions">
    for session in store.book.sessions_by_date().reversed() { <SessionCard session={session}/> }
  </ul>
}

fn start_session() {
  (today, lineup) = (store.today(), store.starting_lineup())
  id = store.change(book => {
    meters = book.usual_meters()
    added = book.add_session(today)
    book.change_session(added, session => session.add_piece(:out, meters, lineup))
    added
  })

  router.push(screens.address_of(id))
}

view SessionCard(session: Session) {
  live tested = tested_in(session)
  live untimed = session.pieces.count(piece => piece.exclusion() == :untimed)

  <li>
    <a class="card session" href={screens.address_of(session.id)}>
      <span class="leaf" aria-hidden="true">
        <small>{locale.date(session.date, :short_month)}</small>
        <b>"{session.date.day}"</b>
      </span>
      <div>
        <h2>
          if session.note.is_blank() { "Practice" } else { {session.note} }
        </h2>
        <p class="muted when">
          "{locale.date(session.date)} · {session.pieces.size.with_noun("piece", "pieces")}"
        </p>
        <p class="tested">
          if @tested.is_empty() {
            "No swap was tested"
          } else if @tested.size > 8 {
            "Tested {@tested.size} paddlers"
          } else {
            "Tested {names(store.book, @tested)}"
          }
        </p>
        if @untimed > 0 {
          <span class="badge warning">"{@untimed.with_noun("time", "times")} to enter"</span>
        }
      </div>
    </a>
  </li>
}

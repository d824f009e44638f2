// The book, which is saved in the browser, and what follows from it. Every change goes through
// `change`, so every change can be undone.
import locale
import storage
import time { Date }
import extra/undo
import widgets/toasts
import ./rules/lineup { Lineup }
import ./rules/session { Piece, PieceId, Session, SessionId }
import ./rules/book { Book }
import ./rules/outlook { Outlook }
import ./rules/sample { sample_book }

const slot_key = "book"

var history = undo.History<Book>.new(max_steps: 50)

live slot =
  storage.slot(slot_key, sample_book(), area: :unsent, on.outside_change: forget_history())

// A slot moves text that it couldn't read to this key, when something is saved in its place.
live earlier_unreadable_book =
  storage.slot("{slot_key}.unread", "", from_text: as_text, area: :unsent)

pub live book = @slot.value
pub live outlook = Outlook(@book)
pub live is_unreadable = @slot.is_unreadable
pub live has_earlier_unreadable_book = not @earlier_unreadable_book.value.is_empty()
pub live can_undo = @history.can_undo()
pub live can_redo = @history.can_redo()

pub fn change<R: Owned, E>(make_change: pure fn(edit Book) -> R fails E) -> R fails E {
  before = copy @book
  answer = @slot.change(make_change)
  if @book != before {
    offer_undo.stop()
    @history.record(before)
  }

  answer
}

// Makes a change and says so, with an offer to undo it if it made any difference.
pub fn change_with_notice(message: Str, make_change: pure fn(edit Book)) {
  before = copy @book
  change(make_change)
  if @book == before { toasts.show(message) } else { offer_undo(message) }
}

pub fn change_session(id: SessionId, make_change: pure fn(edit Session)) {
  change(book => book.change_session(id, make_change))
}

pub fn change_piece(session_id: SessionId, id: PieceId, make_change: pure fn(edit Piece)) {
  change_session(session_id, session => session.change_piece(id, make_change))
}

// The lineup that a session's first piece starts out with.
pub fn starting_lineup() -> Lineup {
  @book.usual_lineup() else @outlook.crew?.lineup() else Lineup.empty()
}

pub fn unreadable_text() -> Text {
  if @is_unreadable {
    Storage.get(:unsent, slot_key) else ""
  } else {
    @earlier_unreadable_book.value
  }
}

fn as_text(saved: Str) -> Text? { saved }

pub fn today() -> Date { locale.local_date(Clock.now()) else time.date(Clock.now()) }

pub fn undo() {
  offer_undo.stop()
  var restored = copy @book
  if @history.undo(edit restored) { @slot.set(restored) }
}

pub fn redo() {
  offer_undo.stop()
  var restored = copy @book
  if @history.redo(edit restored) { @slot.set(restored) }
}

// This undoes the latest step, so it's only for code that has just recorded one. The offer ends
// with the next change, which it would otherwise undo.
action offer_undo(message: Text) {
  restart if running

  if await toasts.show_with_button(message, "Undo") { undo() }
}

// Undo would erase what another tab has just saved.
fn forget_history() {
  offer_undo.stop()
  @history.clear()
}

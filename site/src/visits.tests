// What the page tests share: ways to open the page, to fill it in, and to read it back.
import json
import test_tabs { BrowserTab, css, open_tab }
import ./rules/backup { read_backup }
import ./rules/book { Book }
import ./rules/fixtures { log, squad_of }
import ./rules/session { Piece }

pub fn open_book(book: Book, screen: Str) -> BrowserTab {
  tab = open_tab("/?screen={screen}")
  tab.store(:unsent, "book", json.encode(book))
  tab.reload()
  tab
}

pub fn open_session(pieces: [Piece]) -> BrowserTab {
  var book = squad_of("LRLR")
  log(edit book, pieces)
  tab = open_book(book, "log")
  tab.click(css(".session"))
  tab
}

pub fn enter(tab: BrowserTab, field: Str, text: Str) {
  tab.type(field, text)
  tab.press("enter")
}

// Enters a run of times in the open session, beginning with the piece that has this number.
pub fn enter_times(tab: BrowserTab, times: [Str], first: Int = 1) {
  for at, time in times { enter(tab, "Time of piece {first + at}", time) }
}

// Unlike `tab.type`, this goes through each value on the way, in a date or a select.
pub fn press_keys(tab: BrowserTab, field: Str, keys: Str) {
  tab.focus(field)
  for key in keys.words() { tab.press(key) }
}

// Logs the sample's suggested trial, which becomes session 11, and times its first pieces.
pub fn log_sample_trial(times: [Str], browser: Str = "tab") -> BrowserTab {
  tab = open_tab("/", browser: browser)
  tab.click("Log this trial")
  enter_times(tab, times)
  tab
}

pub fn open_copy(tab: BrowserTab, bytes: [u8]) {
  tab.add_file("copy.json", "application/json", bytes)
  tab.click("Open a copy")
  tab.type(css("input[type=file]"), "copy.json")
}

pub fn saved_book(tab: BrowserTab) -> Book? { read_backup(try tab.stored(:unsent, "book")) }

// The names in the boat that's showing, from the bow, with the left of each row first.
pub fn boat(tab: BrowserTab) -> List<Text> { tab.texts(css(".seat.taken > span")) }

// The same for a squad whose names are letters, as in "ABCD".
pub fn boat_letters(tab: BrowserTab) -> Text { boat(tab).join("") }

pub fn has_safe_places(tab: BrowserTab, count: Int) -> Bool {
  tab.is_visible("A place turns green once it's safe: {count} of 20.")
}

// What each piece of the open session says about its changes, which may be nothing.
pub fn changes_by_piece(tab: BrowserTab) -> List<Text> {
  List.filled_by(tab.count(css(".piece")), at => {
    tab.texts(css("[aria-label='Changes for piece {at + 1}'] li")).join(" ")
  })
}

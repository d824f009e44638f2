// Opens the page on a book that a test has written.
import json
import test_tabs { BrowserTab, css, open_tab }
import ./rules/book { Book }
import ./rules/fixtures { log, squad_of }
import ./rules/session { Piece }

pub fn open_book(book: Book, screen: Str) -> BrowserTab {
  tab = open_tab("/?screen={screen}")
  tab.store(:unsent, "book", json.encode(book))
  tab.reload()
  tab
}

pub fn open_session(pieces: [Piece]) -> BrowserTab {
  var book = squad_of("LRLR")
  log(edit book, pieces)
  tab = open_book(book, "log")
  tab.click(css(".session"))
  tab
}

pub fn enter(tab: BrowserTab, field: Str, text: Str) {
  tab.type(field, text)
  tab.press("enter")
}

// Unlike `tab.type`, this goes through each value on the way, in a date or a select.
pub fn press_keys(tab: BrowserTab, field: Str, keys: Str) {
  tab.focus(field)
  for key in keys.words() { tab.press(key) }
}

// Logs the sample's suggested trial, which becomes session 11, and times its first pieces.
pub fn log_sample_trial(times: [Str], browser: Str = "tab") -> BrowserTab {
  tab = open_tab("/", browser: browser)
  tab.click("Log this trial")
  for at, time in times { enter(tab, "Time of piece {at + 1}", time) }
  tab
}

pub fn open_copy(tab: BrowserTab, bytes: [u8]) {
  tab.add_file("copy.json", "application/json", bytes)
  tab.click("Open a copy")
  tab.type(css("input[type=file]"), "copy.json")
}

// What each piece of the open session says about its changes, which may be nothing.
pub fn changes_by_piece(tab: BrowserTab) -> List<Text> {
  List.filled_by(tab.count(css(".piece")), at => {
    tab.texts(css("[aria-label='Changes for piece {at + 1}'] li")).join(" ")
  })
}

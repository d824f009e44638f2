// Opens the page on a book that a test has written.
import json
import test_tabs { BrowserTab, open_tab }
import ./rules/book { Book }

pub fn open_book(book: Book, screen: Str) -> BrowserTab {
  tab = open_tab("/?screen={screen}")
  tab.store(:unsent, "book", json.encode(book))
  tab.reload()
  tab
}

import test_tabs { BrowserTab, css, open_tab }
import ../rules/fixtures { log, squad_of, trial }
import ../visits { open_book }

with test_tabs

fn tally(tab: BrowserTab) -> Text { tab.texts(css(".tally")).join("") }

fn open_copy(tab: BrowserTab, bytes: [u8]) {
  tab.add_file("copy.json", "application/json", bytes)
  tab.type(css("input[type=file]"), "copy.json")
}

test "a downloaded copy opens on another device" {
  var book = squad_of("LRL")
  log(edit book, trial("AB", "CB"))
  laptop = open_book(book, "squad")
  laptop.click("Download")

  phone = open_tab("/?screen=squad", browser: "phone")
  open_copy(phone, laptop.downloads()[0].body)
  phone.click("Effects")
  expect phone.texts(css(".who, .effect")) == ["C", "+0.3", "A", "−0.3"]
}

test "a file that isn't a book changes nothing" {
  tab = open_book(squad_of("LR"), "squad")
  open_copy(tab, "\{}".bytes)
  expect tab.is_visible("That file isn't a copy of a trial book.")
  expect tally(tab).starts_with("2 paddlers")
}

test "a coach's own book is only replaced after asking, and that can be undone" {
  tab = open_book(squad_of("LR"), "squad")
  tab.click("Load the sample")
  expect tab.is_visible("Yours has 2 paddlers and 0 sessions.")
  tab.click("Cancel")
  expect tally(tab).starts_with("2 paddlers")

  tab.click("Start again")
  tab.click("Replace")
  expect tally(tab).starts_with("0 paddlers")
  tab.click("Undo")
  expect tally(tab).starts_with("2 paddlers")
}

test "a saved book that can't be read is reported, and can be rescued" {
  tab = open_tab("/")
  tab.store(:unsent, "book", "half a bo")
  tab.reload()
  tab.click("Download what was saved")
  expect tab.downloads()[0].body == "half a bo".bytes
}

test "paddlers who were added to the sample aren't cleared without asking" {
  tab = open_tab("/?screen=squad")
  tab.type("Names", "Mei, Wing")
  tab.click("Add to the squad")
  tab.click("Start my own book")
  expect tab.is_visible("Yours has 27 paddlers and 10 sessions.")
  tab.click("Cancel")
  expect tally(tab).starts_with("27 paddlers")
}

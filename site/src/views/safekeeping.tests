import test_tabs { BrowserTab, css, open_tab }
import ../rules/fixtures { id, log, squad_of, trial }
import ../rules/session { SessionId }
import ../visits { open_book, open_copy, saved_book }

with test_tabs

fn tally(tab: BrowserTab) -> Text { tab.texts(css(".tally")).join("") }

test "a downloaded copy opens on another device" {
  var book = squad_of("LRL")
  log(edit book, trial("AB", "CB"))
  laptop = open_book(book, "squad")
  laptop.click("Download")

  phone = open_tab("/?screen=squad", browser: "phone")
  open_copy(phone, laptop.downloads()[0].body)
  phone.click("Effects")
  expect phone.texts(css(".who, .effect")) == ["C", "+0.3", "A", "−0.3"]
}

test "a file that isn't a book changes nothing" {
  tab = open_book(squad_of("LR"), "squad")
  open_copy(tab, "\{}".bytes)
  expect tab.is_visible("That file isn't a copy of a trial book.")
  expect tally(tab).starts_with("2 paddlers")
}

test "a coach's own book is only replaced after asking, and that can be undone" {
  tab = open_book(squad_of("LR"), "squad")
  tab.click("Load the sample")
  expect tab.is_visible("Yours has 2 paddlers and 0 sessions.")
  tab.click("Cancel")
  expect tally(tab).starts_with("2 paddlers")

  tab.click("Start again")
  tab.click("Replace")
  expect tally(tab).starts_with("0 paddlers")
  tab.click("Undo")
  expect tally(tab).starts_with("2 paddlers")
}

test "a saved book that can't be read is reported, and can be rescued" {
  tab = open_tab("/")
  tab.store(:unsent, "book", "half a bo")
  tab.reload()
  tab.click("Download what was saved")
  expect tab.downloads()[0].body == "half a bo".bytes
}

test "paddlers who were added to the sample aren't cleared without asking" {
  tab = open_tab("/?screen=squad")
  tab.type("Names", "Mei, Wing")
  tab.click("Add to the squad")
  tab.click("Start my own book")
  expect tab.is_visible("Yours has 27 paddlers and 10 sessions.")
  tab.click("Cancel")
  expect tally(tab).starts_with("27 paddlers")

  tab.click("Log")
  tab.click("Start my own book")
  tab.click("Replace")
  expect tally(tab).starts_with("0 paddlers")
}

// Every control that puts another book in place of this one.
type Replacement = own_book | start_again | sample | file

fn ask_for(tab: BrowserTab, replacement: Replacement) {
  match replacement {
    :own_book => tab.click("Start my own book")
    :start_again => tab.click("Start again")
    :sample => tab.click("Load the sample")
    :file => open_copy(tab, write_backup(squad_of("EEE")).bytes)
  }
}

test "a book is replaced without asking only if the coach has changed nothing in it" {
  set_time_limit(120s)
  replacement = each(Replacement.all)
  var books = List.filled(5, sample_book())
  books[1].rename(id("A"), "Mei")
  books[2].race_rows = 5
  books[3].change_session(SessionId(1), it => it.pieces[0].time = 12_000)
  log(edit books[4], trial("AB", "CB"))

  tab = open_tab("/?screen=squad")
  for at, book in books {
    tab.store(:unsent, "book", write_backup(book))
    ask_for(tab, replacement)
    expect tab.is_visible("Replace") == (at > 0)
    if at > 0 {
      tab.click("Cancel")
      expect saved_book(tab) == book
    }
  }
}

test "opening a copy of the same book doesn't offer to undo the change before it" {
  tab = open_book(squad_of("LR"), "squad")
  tab.click("A: Either")
  tab.click("Download")
  open_copy(tab, tab.downloads()[0].body)
  tab.click("Replace")
  expect tab.is_visible("Opened the copy.") and not tab.is_visible("Undo")
}

test "a book that can't be read can still be rescued after logging a trial in the sample" {
  tab = open_tab("/")
  tab.store(:unsent, "book", "half a bo")
  tab.reload()
  tab.click("Log this trial")
  tab.click("Squad")
  tab.click("Download what was saved")
  expect tab.downloads()[0].body == "half a bo".bytes
}

test "a book that can't be read can be rescued, whatever has been saved in its place" {
  set_time_limit(120s)
  tab = open_tab("/?screen=squad")
  expect not tab.is_visible("Download what was saved")
  tab.store(:unsent, "book", "half a bo")
  tab.reload()

  for press in each([
    ["Ka Ho: Either"],
    ["Start again"],
    ["Load the sample"],
    ["Remove Tom", "Undo"],
  ]) {
    tab.click(press)
  }

  for _ in 0..2 {
    tab.click("Download what was saved")
    tab.reload()
  }

  expect tab.downloads().map(file => file.body.utf8_lossy()) == ["half a bo", "half a bo"]
}

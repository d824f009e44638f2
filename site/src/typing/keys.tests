// Fields in which the keys pass through other values on the way to the one that's meant.
import test_tabs { BrowserTab, css, open_tab, role }
import ../rules/book { Book }
import ../rules/fixtures { id, log, march, piece, squad_of }
import ../visits { log_sample_trial, open_book, press_keys, saved_book }

with test_tabs

fn type_date(tab: BrowserTab, digits: Str) {
  press_keys(tab, "Date", digits.chars.list().map(digit => "{digit}").join(" "))
}

const undo = "Undo the last change"

test "a date that's refused leaves the saved one, and a good one takes one Undo" {
  set_time_limit(120s)
  tab = open_tab("/?screen=log&session=10")
  type_date(tab, "04312026")
  tab.click("Note")
  expect tab.has_text(role(:alert), "Date: ")
  expect tab.value("Date") == "2026-05-31" and tab.is_disabled(undo)
  tab.reload()
  tab.click("All sessions")
  expect tab.texts(css(".when"))[0].starts_with("May 31, 2026")

  tab.click(css(".session", showing: "May 31, 2026"))
  type_date(tab, "04302026")
  tab.click("Note")
  expect tab.value("Date") == "2026-04-30"
  tab.click(undo)
  expect tab.value("Date") == "2026-05-31" and tab.is_disabled(undo)

  type_date(tab, "04302026")
  tab.back()
  expect tab.count(css(".when"), showing: "Apr 30, 2026") == 1
}

test "a date with a short year leaves the session dated today" {
  set_time_limit(120s)
  tab = log_sample_trial([])
  type_date(tab, "122026")
  tab.click("Note")
  expect tab.has_text(role(:alert), "Enter the year in full.") and tab.value("Date") == "2027-03-01"
  tab.click(undo)
  tab.click("Log")
  expect tab.count(css(".session")) == 10
}

fn first_book() -> Book {
  var book = squad_of("EEE")
  log(edit book, [piece("AB", "2:01")])
  book.name_stroke(:left, id("B"))
  book
}

// Every date and select that's saved in the book, with keys that pass at least one other value.
table KeyRun      | field: Str             | keys: Str {
  date            | "Date"                 | "0 3 1 5 2 0 2 6"
  impossible_date | "Date"                 | "0 2 3 0"
  short_year      | "Date"                 | "1 2 2 0 2 6"
  long_year       | "Date"                 | "1 2 2 0 2 0 2 6 6"
  no_day          | "Date"                 | "0 4 backspace"
  same_date       | "Date"                 | "up down"
  direction       | "Direction of piece 1" | "down up down"
  seats           | "Seats to fill"        | "down down"
  left_stroke     | "Left stroke"          | "up up"
  right_stroke    | "Right stroke"         | "down down down"
  same_stroke     | "Right stroke"         | "end up home"
}

fn KeyRun.is_in_squad(self) -> Bool { self is :seats | :left_stroke | :right_stroke | :same_stroke }

// The book with just the value that the keys end on, unless that's refused.
fn KeyRun.book_after(self) -> Book {
  var book = first_book()
  session = book.sessions[0].id
  match self {
    :date => book.change_session(session, it => it.date = march(15))
    :direction => book.change_session(session, it => it.pieces[0].direction = :back)
    :seats => book.race_rows = 8
    :left_stroke => book.name_stroke(:left, none)
    :right_stroke => book.name_stroke(:right, id("C"))
    :impossible_date | :short_year | :long_year | :no_day | :same_date | :same_stroke => {}
  }

  book
}

fn open_for(run: KeyRun) -> BrowserTab {
  tab = open_book(first_book(), "log")
  tab.click(if run.is_in_squad() { "Squad" } else { css(".session") })
  tab
}

test "the list of dates and selects here is complete" {
  set_time_limit(120s)
  fields = css("main :is(select, input[type=date]):not(form *, .members *)")
  expect open_for(:date).count(fields) + open_for(:seats).count(fields)
    == Set.of(KeyRun.all.map(run => Text(run.field))).size
}

test "only the value that the keys end on changes the book, and it takes one Undo" {
  set_time_limit(5m)
  run = each(KeyRun.all)
  tab = open_for(run)
  for leave in ["enter", "press", "another field"] {
    before = tab.value(run.field)
    always(() => saved_book(tab) == first_book(), () => press_keys(tab, run.field, run.keys))
    match leave {
      "enter" => tab.press("enter")
      "press" => tab.click(css("h1"))
      else => tab.focus(if run.is_in_squad() { "Names" } else { "Note" })
    }

    expect saved_book(tab) == run.book_after()
    if run.book_after() != first_book() { tab.click(undo) }
    expect saved_book(tab) == first_book()
      and tab.value(run.field) == before
      and tab.is_disabled(undo)
  }
}

test "the value that the keys end on is saved however the coach leaves the page" {
  set_time_limit(5m)
  run = each(KeyRun.date, KeyRun.impossible_date, KeyRun.right_stroke)
  tab = open_for(run)
  press_keys(tab, run.field, run.keys)
  match each("back", "reload", "close", "other app") {
    "back" => tab.back()
    "reload" => tab.reload()
    "close" => tab.close()
    else => tab.hide()
  }

  expect saved_book(open_tab("/")) == run.book_after()
}

test "Undo straight from a select takes back that choice, and not the change before it" {
  set_time_limit(120s)
  tab = open_for(:right_stroke)
  tab.type("Seats to fill", "16 seats")
  expect saved_book(tab) == KeyRun.seats.book_after()
  for is_shortcut in [true, false] {
    press_keys(tab, "Right stroke", "down down")
    if is_shortcut { tab.press("control+z") } else { tab.click(undo) }
    expect saved_book(tab) == KeyRun.seats.book_after() and tab.value("Right stroke") == ""
  }
}

test "after Enter on a date that's refused, the field has the saved date and the focus" {
  set_time_limit(120s)
  tab = open_for(:impossible_date)
  press_keys(tab, "Date", KeyRun.impossible_date.keys)
  tab.press("enter")
  expect tab.value("Date") == "2026-03-01" and tab.is_focused("Date")
}

test "one Back leaves a field that's unfinished, even if there's nothing to save" {
  set_time_limit(5m)
  tab = open_book(first_book(), "log")
  for (field, keys) in [("Date", "1 2 2 0 2 6"), ("Date", "up down"), ("Time of piece 1", "x")] {
    tab.click(css(".session"))
    press_keys(tab, field, keys)
    tab.back()
    expect tab.texts(css("h1")) == ["Log"] and saved_book(tab) == first_book()
  }
}

import test_tabs { BrowserTab, css, open_blank_tab, open_tab, wait }
import time
import ../rules/fixtures { log, piece, squad_of }
import ../rules/session { Piece }
import ../visits { enter, enter_times, log_sample_trial, open_book, open_session }

with test_tabs

fn verdicts(tab: BrowserTab) -> List<Text> { tab.texts(css(".verdict")) }

test "a coach logs a session, and each piece is set beside the last one in its direction" {
  tab = open_book(squad_of("LRLR"), "log")
  tab.click("Log a session")
  enter(tab, "Note", "Ebb tide")
  enter(tab, "Date", "2026-05-03")
  enter(tab, "Meters in piece 1", "250")
  enter(tab, "Time of piece 1", "1:01")
  for number, time in ["1:10", "60.2", "1.10.25", "1:00.2"] {
    tab.click("Add a piece")
    expect tab.is_focused("Time of piece {number + 2}")
    enter(tab, "Time of piece {number + 2}", time)
  }

  tab.reload()
  expect tab.value("Time of piece 3") == "1:00.2" and tab.value("Meters in piece 5") == "250"
  expect verdicts(tab) == [
    "Sets the mark for piece 3",
    "Sets the mark for piece 4",
    "0.8 s faster than piece 1",
    "0.25 s slower than piece 2",
    "No faster than piece 3",
  ]

  tab.click("All sessions")
  expect tab.texts(css(".session h2, .session p"))
    == ["Ebb tide", "May 3, 2026 · 5 pieces", "No swap was tested"]
}

test "a second session on one day starts afresh" {
  tab = open_book(squad_of("LRLR"), "log")
  for time in ["2:00", "2:10"] {
    tab.click("Log a session")
    enter(tab, "Time of piece 1", time)
    expect verdicts(tab) == ["Needs another piece out, over 500 m with 4 aboard"]
    tab.click("All sessions")
  }

  expect tab.texts(css(".when")) == ["Mar 1, 2027 · 1 piece", "Mar 1, 2027 · 1 piece"]
}

test "the list has the newest session first, with who was tested and what's left to enter" {
  var book = squad_of("LRLR")
  log(edit book, [piece("AB", "2:00"), piece("CB", "2:01"), piece("AD", "2:09", direction: :back)])
  log(edit book, [piece("AB", "")])
  tab = open_book(book, "log")
  expect tab.texts(css(".when")) == ["Mar 2, 2026 · 1 piece", "Mar 1, 2026 · 3 pieces"]
  expect tab.texts(css(".tested")) == ["No swap was tested", "Tested C & A"]
  expect tab.texts(css(".session .badge")) == ["1 time to enter"]
}

test "text that isn't a time stays to be mended, and an untimed piece doesn't count meanwhile" {
  tab = open_session([piece("AB", "2:00"), piece("CB", "")])
  enter(tab, "Time of piece 2", "2:7")
  expect tab.value("Time of piece 2") == "2:7"
  expect tab.is_visible("Write the time as 2:03.4, 2.03.4 or 123.4.")
  expect verdicts(tab)
    == ["Needs another piece out, over 500 m with 2 aboard", "Waiting for a time"]

  enter(tab, "Time of piece 2", "2:07")
  expect tab.value("Time of piece 2") == "2:07.0"
  expect not tab.is_visible("Write the time as 2:03.4, 2.03.4 or 123.4.")
}

test "a saved time counts until it's corrected or cleared, and Undo shows the one that it restores" {
  tab = open_session([piece("AB", "2:00"), piece("CB", "2:01")])
  enter(tab, "Time of piece 2", "2:02")
  enter(tab, "Time of piece 2", "2:7")
  expect tab.value("Time of piece 2") == "2:7" and verdicts(tab)[1] == "2.0 s slower than piece 1"
  expect tab.texts(css(".problem"))
    == ["Write the time as 2:03.4, 2.03.4 or 123.4. It's still 2:02.0."]

  tab.click("Undo the last change")
  expect tab.value("Time of piece 2") == "2:01.0" and tab.count(css(".problem")) == 0
  enter(tab, "Time of piece 2", "")
  expect verdicts(tab)[1] == "Waiting for a time"
}

test "a slip of the finger is pointed out" {
  tab = open_session([piece("AB", "2:00"), piece("CB", "")])
  enter(tab, "Time of piece 2", "2.01")
  expect verdicts(tab)[1] == "Not counted, as no boat takes that time over 500 m"
  enter(tab, "Time of piece 2", "2:10")
  expect verdicts(tab)[1]
    == "Set aside, as its time is more than 6% away from piece 1. That time is right"
  enter(tab, "Meters in piece 2", "0")
  tab.reload()
  expect tab.value("Meters in piece 2") == "500"
}

test "a wide gap is pointed out even when both of its times count" {
  tab = open_session([piece("AB", "2:05"), piece("AB", "2:00"), piece("CB", "2:10")])
  expect verdicts(tab)[2] == "10.0 s slower than piece 2. That's a lot, so check both times."
}

// The session starts with one piece, out over 500 m.
fn new_sample_session() -> BrowserTab {
  tab = open_tab("/?screen=log")
  tab.click("Log a session")
  tab
}

fn add_piece_out(tab: BrowserTab) {
  tab.click("Add a piece")
  tab.type("Direction of piece {tab.count(css(".piece"))}", "Out")
}

test "beside 2:00, a time that counts is pointed out at 2:07.5, and not yet at 2:07.4" {
  set_time_limit(120s)
  tab = new_sample_session()
  for _ in 0..2 { add_piece_out(tab) }
  enter_times(tab, ["2:03", "2:00", "2:07.4"])
  expect verdicts(tab)
    == ["Sets the mark for piece 2", "3.0 s faster than piece 1", "7.4 s slower than piece 2"]
  enter(tab, "Time of piece 3", "2:07.5")
  expect verdicts(tab)[2] == "7.5 s slower than piece 2. That's a lot, so check both times."
}

test "a time over 500 m counts from 50 s to 16:40, and a distance is saved up to 50,000 m" {
  set_time_limit(120s)
  tab = new_sample_session()
  for (possible, impossible) in [("50", "49.99"), ("16:40", "16:40.01")] {
    enter(tab, "Time of piece 1", possible)
    expect verdicts(tab) == ["Needs another piece out, over 500 m with 20 aboard"]
    enter(tab, "Time of piece 1", impossible)
    expect verdicts(tab) == ["Not counted, as no boat takes that time over 500 m"]
  }

  for meters in ["50000", "50001"] {
    enter(tab, "Meters in piece 1", meters)
    tab.reload()
    expect tab.value("Meters in piece 1") == "50000"
  }
}

// Puts someone from ashore in this paddler's seat, in the boat that's showing.
fn put_in(tab: BrowserTab, name: Str, in_place_of: Str) {
  tab.click(css(".seat", text: in_place_of))
  tab.click("{name} ashore")
}

// What the Crew button of piece 2 says, and the session's card in the Log.
fn swap_as_told(tab: BrowserTab) -> (Text, Text) {
  button = tab.texts(css(".crew"))[1]
  tab.click("All sessions")
  card = tab.texts(css(".tested"))[0]
  tab.back()
  tab.focus("Time of piece 2")
  (button, card)
}

test "a Crew button names up to three who got in, and a session's card up to eight it tested" {
  set_time_limit(120s)
  tab = new_sample_session()
  add_piece_out(tab)
  enter_times(tab, ["2:00", "2:01"])
  for (name, other) in [("Priya", "Ka Ho"), ("Siu Ming", "Winnie"), ("Hei", "Mei Ling")] {
    put_in(tab, name, other)
  }

  expect swap_as_told(tab).0 == "Priya, Siu Ming & Hei for Ka Ho, Winnie & Mei Ling"
  put_in(tab, "Yan", "Chun Kit")
  expect swap_as_told(tab)
    == ("4 in, 4 out", "Tested Priya, Siu Ming, Hei, Yan, Ka Ho, Winnie, Mei Ling & Chun Kit")
  put_in(tab, "Nok", "Tsz Hin")
  expect swap_as_told(tab) == ("5 in, 5 out", "Tested 10 paddlers")
}

test "just the last fifty changes can be undone" {
  set_time_limit(5m)
  tab = new_sample_session()
  for number in 1..=51 { enter(tab, "Note", "n{number}") }
  for _ in 0..50 { tab.click("Undo the last change") }
  expect tab.is_disabled("Undo the last change") and tab.value("Note") == "n1"
}

test "a row that's set aside names the like pieces that it's far from" {
  tab = open_session(["2:00", "2:01", "3:01", "2:02"].map(time => piece("AB", time)))
  expect verdicts(tab)[2..] == [
    "Set aside, as its time is more than 6% away from pieces 1, 2 & 4. That time is right",
    "1.0 s slower than piece 2",
  ]
}

fn are_set_aside(tab: BrowserTab) -> List<Bool> {
  verdicts(tab).map(verdict => verdict.starts_with("Set aside"))
}

test "a time that's confirmed counts until it's changed, and confirming it can be undone" {
  tab = log_sample_trial(["2:03.4", "2:05", "203.4", "2:05"])
  expect are_set_aside(tab) == [true, false, true, false]
  expect verdicts(tab)[3] == "No faster than piece 2"

  tab.click("That time is right for piece 3")
  expect are_set_aside(tab) == [true, false, false, false]
  expect tab.is_focused(css(".shown .verdict"))
  tab.click("Undo the last change")
  expect are_set_aside(tab) == [true, false, true, false]
  tab.click("Redo")
  tab.click("That time is right for piece 1")
  tab.reload()
  expect verdicts(tab)[2].starts_with("80.0 s slower than piece 1")

  // This is the same time, written another way.
  enter(tab, "Time of piece 3", "203.4")
  expect are_set_aside(tab) == [false, false, false, false]
  for time in ["3:20", "3:23.4"] {
    enter(tab, "Time of piece 3", time)
    expect are_set_aside(tab) == [false, false, true, false]
  }
}

test "a piece can be turned round, left out or deleted" {
  tab = open_session([piece("AB", "2:00"), piece("CB", "2:01"), piece("CB", "2:03")])
  tab.click("More for piece 2")
  tab.click("Leave it out of the reckoning")
  expect verdicts(tab)[1..] == ["Left out of the reckoning", "3.0 s slower than piece 1"]

  tab.type("Direction of piece 3", "Back")
  expect verdicts(tab)[2] == "Needs another piece back, over 500 m with 2 aboard"

  tab.click("More for piece 1")
  tab.click("Delete it")
  expect tab.value("Time of piece 1") == "2:01.0" and tab.is_visible("Deleted piece 1.")
}

test "pieces can be put in the order that they were paddled" {
  tab = open_session([piece("AB", "2:00"), piece("CB", "2:01")])
  tab.focus(css(".pieces li:first-child > button"))
  for key in ["space", "down", "space"] { tab.press(key) }
  expect verdicts(tab)[1] == "1.0 s faster than piece 1"
}

test "a session that one tab deletes goes from the other too, and can be brought back" {
  tab = open_session([piece("AB", "2:00")])
  other = open_tab("/?screen=log&session=1")
  tab.click("Delete the session")
  expect tab.count(css(".session")) == 0
  expect other.is_visible("That session isn't in the book")
  tab.click("Undo")
  expect other.value("Time of piece 1") == "2:00.0"
}

test "a time that's typed just before going back is saved" {
  tab = open_session([piece("AB", "")])
  tab.type("Time of piece 1", "2:03")
  tab.back()
  expect tab.texts(css("h1")) == ["Log"]
  tab.forward()
  expect tab.value("Time of piece 1") == "2:03.0"
}

test "a stray key in a time doesn't erase the one that was saved" {
  tab = open_session([piece("AB", "2:01")])
  enter(tab, "Time of piece 1", "2:01.0.")
  tab.reload()
  expect tab.value("Time of piece 1") == "2:01.0"
}

fn day_line(tab: BrowserTab) -> List<Text> { tab.texts(css(".other-day")) }

fn line_for(date: Str) -> List<Text> {
  ["This session is from {date}. Times from any other day belong in a new session."]
}

test "a session that was half timed last week says so, and still takes a time" {
  tab = log_sample_trial(["2:03.4", "2:05"])
  expect day_line(tab) == []
  tab.close()

  wait(7 * 24h)
  later = open_tab("/?screen=log&session=11")
  expect day_line(later) == line_for("Mar 1, 2027")
  enter(later, "Time of piece 3", "2:07")
  expect verdicts(later)[2] == "3.6 s slower than piece 1"
}

// Today is March 1, 2027.
test "the line about other days shows exactly when a session is before today and has a time" {
  set_time_limit(120s)
  (last, has_time) = each([
    (piece("AB", ""), false),
    (piece("AB", "2:00"), true),
    (piece("AB", "2.00"), true),
    (Piece { ..piece("AB", "2:00"), is_left_out: true }, true),
  ])

  tab = open_session([piece("CB", ""), last])
  for (date, if_timed) in [
    ("2026-12-31", line_for("Dec 31, 2026")),
    ("2027-02-22", line_for("Feb 22, 2027")),
    ("2027-02-28", line_for("Feb 28, 2027")),
    ("2027-03-01", []),
    ("2027-03-02", []),
    ("2099-01-01", []),
  ] {
    enter(tab, "Date", date)
    expect day_line(tab) == if has_time { if_timed } else { [] }
  }
}

test "a session that's left open gets the line once the coach's own day is over" {
  set_time_limit(120s)
  tab = open_blank_tab()
  tab.set_time_zone("Asia/Hong_Kong")
  tab.visit("/")
  tab.click("Log this trial")
  enter(tab, "Time of piece 1", "2:03.4")

  midnight = time.parse("2027-03-02T00:00:00+08:00") else panic("not a time")
  wait(midnight - Clock.now() - 1m)
  expect day_line(tab) == []
  wait(2m)
  expect day_line(tab) == line_for("Mar 1, 2027")
}

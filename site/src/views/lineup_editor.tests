import test_tabs { BrowserTab, css, role }
import ../rules/fixtures { letters, log, piece, squad_of }
import ../visits { boat_letters, log_sample_trial, open_book, open_session, saved_book }

with test_tabs

test "a swap changes only the piece that's shown, and is named in its row" {
  tab = open_session([piece("AB", "2:00"), piece("AB", "2:01")])
  tab.click("Crew of piece 2: Starting crew")
  tab.click("row 1 right: B")
  expect tab.texts(role(:menuitem))
    == ["Leave it empty", "D ashore", "C ashore, other side", "A from row 1 left"]
  tab.click("D ashore")
  expect boat_letters(tab) == "AD" and tab.texts(css(".seat.marked")) == ["D"]
  expect tab.texts(css(".ashore")) == ["Ashore: B & C"]
  expect tab.texts(css(".crew")) == ["Starting crew", "D for B"]

  tab.focus("Time of piece 1")
  expect tab.is_visible("Crew for piece 1") and boat_letters(tab) == "AB"
  tab.click("Next piece")
  expect boat_letters(tab) == "AD" and tab.is_disabled("Next piece")
}

test "uneven sides and a wrong side are logged, and pointed out" {
  tab = open_session([piece("ABCD", "2:00")])
  expect tab.count(css(".oddity")) == 0
  tab.click("row 2 left: C")
  tab.click("Leave it empty")
  tab.click("row 3 right: empty")
  tab.click("A from row 1 left")
  expect boat_letters(tab) == "BDA"
  expect tab.texts(css(".oddity"))
    == ["The sides are uneven, with 0 left and 3 right.", "A doesn't usually paddle on the right."]
}

test "a whole crew can be taken from another piece" {
  tab = open_session([piece("AB", "2:00"), piece("CD", "2:01")])
  tab.click("Change the whole crew")
  tab.click("The crew of piece 2")
  expect boat_letters(tab) == "CD"
  tab.click("Change the whole crew")
  tab.click("The race crew")
  expect boat_letters(tab).size == 4
  tab.click("Change the whole crew")
  tab.click("An empty boat")
  expect tab.texts(css(".verdict"))[0] == "Not counted, as nobody is aboard"
  expect tab.texts(css(".crew")) == ["Nobody aboard", "With C & D"]
}

test "the boat goes back to the first piece when its own is deleted, and goes with the last" {
  tab = open_session([piece("AB", "2:00"), piece("CD", "2:01")])
  tab.click("More for piece 2")
  expect boat_letters(tab) == "CD"
  tab.click("Delete it")
  expect boat_letters(tab) == "AB"
  tab.click("More for piece 1")
  tab.click("Delete it")
  expect tab.count(css(".boat")) == 0
  tab.click("Add a piece")
  expect boat_letters(tab) == "ABCD"
}

test "a new session starts with the latest crew, less anyone who has left" {
  var book = squad_of("LRLR")
  log(edit book, [piece("AB", "2:00"), piece("CDAB", "2:01")])
  tab = open_book(book, "squad")
  tab.click("Remove D")
  tab.click("Log")
  tab.click("Log a session")
  expect boat_letters(tab) == "CAB"
}

// Presses Tab until the target has the focus, and expects the boat to show this piece all the way.
fn tab_to(tab: BrowserTab, target: Str, number: Int) {
  for _ in 0..40 {
    expect tab.is_visible("Crew for piece {number}")
    if tab.is_focused(target) { return }
    tab.press("tab")
  }

  panic("Tab never reached {target}")
}

test "the keyboard goes from the Crew button of piece 2 to that piece's seats" {
  set_time_limit(120s)
  tab = log_sample_trial([])
  tab.focus("Crew of piece 2: Ivy for Ho Yin")
  tab.press("enter")
  tab_to(tab, "row 1 left: Ka Ho", 2)
  for key in ["enter", "k", "enter"] { tab.press(key) }
  expect tab.is_visible("Crew for piece 2") and tab.is_focused("row 1 left: Kelvin")
  expect tab.texts(css(".crew"))
    == ["Starting crew", "Kelvin & Ivy for Ka Ho & Ho Yin", "Ivy for Ho Yin", "Starting crew"]
}

test "from any piece's Crew button, any change by keyboard stays in that piece's boat" {
  set_time_limit(5m)
  (number, press) = (each(1..=3), each("enter", "space"))
  (control, keys, crew) = each([
    ("row 1 left: A", ["enter", "c", "enter"], "CB"),
    ("row 1 right: B", ["enter", "a", "enter"], "BA"),
    ("row 1 right: B", ["enter", "l", "enter"], "A"),
    ("row 2 left: empty", ["enter", "c", "enter"], "ABC"),
    ("Change the whole crew", ["enter", "a", "enter"], ""),
  ])

  tab = open_session(List.filled(3, piece("AB", "2:00")))
  tab.focus("Crew of piece {number}: Starting crew")
  tab.press(press)
  tab_to(tab, control, number)
  for key in keys { tab.press(key) }
  expect tab.is_visible("Crew for piece {number}") and tab.count(css("#lineup button:focus")) == 1

  book = saved_book(tab) else panic("no book is saved")
  for at, saved in book.sessions[0].pieces {
    expect letters(saved.lineup.aboard()) == if at + 1 == number { crew } else { "AB" }
  }
}

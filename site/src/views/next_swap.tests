import random
import test_tabs { BrowserTab, css, open_tab, role, wait }
import ../rules/book { Book }
import ../rules/fixtures { id, log, piece, squad_of, trial }
import ../visits { boat_letters, enter, enter_times, open_book }

with test_tabs

fn heading(tab: BrowserTab) -> Text { tab.texts(css("h1")).join("") }

test "the suggestion shows its odds, its four pieces and both crews" {
  tab = open_book(squad_of("LRL", rows: 1), "swap")
  expect heading(tab) == "Try C in place of A"
  expect tab.texts(css(".how")) == ["They share row 1 left, and everyone else stays put."]
  expect tab.texts(css(".odds .sides p")) == ["50% A", "C 50%"]
  expect tab.has_text(css(".doubt"), "0.0 s in a two-minute race, give or take 1.4.")
  expect tab.has_text(css(".doubt"), "narrow that to 0.8.")
  expect tab.texts(css(".legs li")) == ["Out A", "Back C", "Out C", "Back A"]
  expect boat_letters(tab) == "AB" and tab.texts(css(".seat.marked")) == ["A"]
  tab.click("With C")
  expect boat_letters(tab) == "CB"
}

test "the odds say when a rival is untested, or has only been tested in a group" {
  expect open_book(squad_of("LRL", rows: 1), "swap").texts(css(".caveat"))
    == ["A hasn't been tested yet.", "C hasn't been tested yet."]

  var book = squad_of("LRLR", rows: 1)
  log(edit book, trial("AB", "CD"))
  expect open_book(book, "swap").texts(css(".caveat"))
    == ["C has only been tested together with D.", "A has only been tested together with B."]
}

test "the sample's close calls say that Hei and Yan have only been tested together" {
  expect open_tab("/").texts(css(".call")) == [
    "Ivy for Ho Yin 47% likely to be faster",
    "Ivy for Carmen 37% likely to be faster",
    "Hei for Ho Yin 30% likely to be faster Hei has only been tested together with Yan.",
    "Hei for Lok Yi 25% likely to be faster Hei has only been tested together with Yan.",
    "Yan for Lok Yi 25% likely to be faster Yan has only been tested together with Hei.",
  ]
}

// Every part of the page that gives odds.
const odds_givers = ".odds, .call"

test "the list here of what gives odds is complete" {
  set_time_limit(120s)
  tab = open_tab("/")
  for screen in ["Next swap", "Effects", "Log", "Squad"] {
    tab.click(screen)
    expect tab.screen().bytes.count(c => c == '%')
      == tab.texts(css(odds_givers)).join("").bytes.count(c => c == '%')
  }
}

// What the coach has to be told about a paddler, given the two crews of each trial.
fn due_caveat(name: Text, squad: [Text], trials: [(Text, Text)]) -> Text? {
  moves = squad.map(
    it => trials.map(((first, second)) => Int(second.contains(it)) - Int(first.contains(it)))
  )
  own = moves[squad.find(name) else panic("not in the squad")]
  if own.all(move => move == 0) { return "{name} hasn't been tested yet." }
  var others = List<Text>()
  for at, other in squad {
    if other != name and moves[at] == own { others.push(other) }
  }

  last = try others.pop()
  before_last = if others.is_empty() { "" } else { "{others.join(", ")} & " }
  "{name} has only been tested together with {before_last}{last}."
}

test "in any book, all odds say which rivals are untested or in a group, and with whom" {
  set_time_limit(120s)
  var rng = random.new(each(0..20)), book = squad_of("EEEEEEEE", rows: 2)
  squad = book.paddlers.map(it => it.name)
  trials = List.filled_by(
    1 + rng.below(3),
    _ => (rng.sample(squad, 4).join(""), rng.sample(squad, 4).join("")),
  )
  for (first, second) in trials { log(edit book, trial(first, second)) }

  tab = open_book(book, "swap")
  expect tab.count(css(".call")) > 1
  for call in tab.texts(css(".call strong")) {
    tab.click(css(".call strong", text: call))
    due = call.split_text(" for ").list().filter_map(name => due_caveat(name, squad, trials))
    for shown in tab.texts(css(":is({odds_givers}):not([aria-pressed=false])")) {
      expect due.all(caveat => shown.contains(caveat))
      expect shown.split_text("been tested").list().size - 1 == due.size
    }
  }
}

test "a swap across the boat says who crosses over" {
  tab = open_book(squad_of("LER", rows: 1), "swap")
  expect tab.texts(css(".how")) == ["B crosses to row 1 left, and C takes row 1 right."]
  tab.click("With C")
  expect tab.texts(css(".seat.marked")) == ["B", "C"]
}

// estimate.tests works these times out by hand, as 0.681 with a deviation of 0.477. That's 1.43
// deviations, which a table gives as 92%.
test "a coach logs the trial, and its times overturn the selection" {
  tab = open_book(squad_of("LRL", rows: 1), "swap")
  tab.click("Log this trial")
  expect tab.texts(css(".crew")) == ["Starting crew", "C for A", "C for A", "Starting crew"]
  expect tab.value("Direction of piece 2") == "back" and tab.value("Direction of piece 3") == "out"
  enter(tab, "Time of piece 1", "2:01")
  expect tab.is_focused("Time of piece 2")
  enter_times(tab, ["2:00", "2:00", "2:01"], first: 2)

  tab.click("Next swap")
  expect heading(tab) == "Try A in place of C"
  expect tab.texts(css(".odds .sides p")) == ["92% C", "A 8%"]
  expect tab.attribute(css(".tug div"), "style") == "width: 92%;"
  expect tab.has_text(css(".doubt"), "−0.7 s in a two-minute race, give or take 0.8.")
}

// Nobody has a habit yet, so each side is filled from the bow in the squad's order.
test "all twenty seats of both crews are drawn, and reach each piece in the log" {
  tab = open_book(squad_of("LR".repeat(10) + "R"), "swap")
  (before, after) = ("ADCFEHGJILKNMPORQTSB", "ADCFEHGJILKNMPORQTSU")
  expect heading(tab) == "Try U in place of B" and boat_letters(tab) == before
  tab.click("With U")
  expect boat_letters(tab) == after

  tab.click("Log this trial")
  for at, crew in [before, after, after, before] {
    tab.focus("Time of piece {at + 1}")
    expect tab.is_visible("Crew for piece {at + 1}") and boat_letters(tab) == crew
    expect tab.is_visible("row 10 left: S") and tab.count(css(".oddity")) == 0
  }
}

test "those who paddle on the left are drawn on the left, from the bow down" {
  set_time_limit(120s)
  tab = open_book(squad_of("LR".repeat(10) + "R"), "swap")
  seats = tab.bounding_boxes(css(".seat.taken"))
  expect seats.size == 20
  for row in 0..10 {
    (left, right) = (seats[2 * row], seats[2 * row + 1])
    expect left.x + left.width < right.x and left.y == right.y
    if row > 0 { expect seats[2 * row - 2].y < left.y }
  }
}

test "a trial is planned over the distance that was last paddled" {
  var book = squad_of("LRL", rows: 1)
  log(edit book, [piece("AB", "2:00"), piece("AB", "0:50", meters: 200)])
  tab = open_book(book, "swap")
  tab.click("Log this trial")
  expect tab.value("Meters in piece 4") == "200"
}

test "a trial that's waiting for its times isn't logged twice" {
  tab = open_book(squad_of("LRL", rows: 1), "swap")
  tab.click("Log this trial")
  tab.back()
  expect not tab.is_visible("Log this trial")
  tab.click("Enter the times")
  expect tab.value("Note") == "C or A?"
}

// Logs the suggested trial, times its first two pieces, and goes back to the suggestion.
fn half_time_the_trial(tab: BrowserTab) {
  tab.click("Log this trial")
  enter_times(tab, ["2:01", "2:00"])
  tab.click("Next swap")
}

fn times(tab: BrowserTab) -> List<Text> {
  List.filled_by(tab.count(css(".time")), at => tab.value("Time of piece {at + 1}"))
}

test "a trial that was half timed last week is planned afresh" {
  tab = open_tab("/")
  half_time_the_trial(tab)
  wait(7 * 24h)
  tab.reload()
  expect heading(tab) == "Try Ivy in place of Ho Yin" and not tab.is_visible("Enter the times")
  tab.click("Log this trial")
  expect times(tab) == ["", "", "", ""] and tab.value("Date") == "2027-03-08"

  enter(tab, "Time of piece 3", "1:50")
  expect tab.texts(css(".verdict"))[2] == "Needs another piece out, over 500 m with 20 aboard"
  tab.visit("/?screen=log&session=11")
  expect times(tab) == ["2:01.0", "2:00.0", "", ""]
}

test "a page that was left open for a week doesn't lead to last week's times" {
  tab = open_book(squad_of("LRL", rows: 1), "swap")
  half_time_the_trial(tab)
  wait(7 * 24h)
  tab.click("Enter the times")
  expect times(tab) == ["", "", "", ""] and tab.value("Date") == "2027-03-08"
}

test "a trial that was half timed today can be finished, or begun again at a second practice" {
  tab = open_book(squad_of("LRL", rows: 1), "swap")
  half_time_the_trial(tab)
  tab.click("Enter the times")
  expect times(tab) == ["2:01.0", "2:00.0", "", ""]

  tab.back()
  tab.click("Start a new session")
  expect times(tab) == ["", "", "", ""]
  tab.back()
  expect not tab.is_visible("Start a new session")
  tab.click("Enter the times")
  expect tab.address() == "/?screen=log&session=2"
}

test "two trials that are logged on one day aren't compared with each other" {
  tab = open_book(squad_of("LRL", rows: 1), "swap")
  half_time_the_trial(tab)
  tab.click("Start a new session")
  enter_times(tab, ["1:55", "1:59"], first: 3)
  expect tab.value("Date") == "2027-03-01" and tab.count(css(".lesson")) == 0

  tab.click("Next swap")
  expect tab.texts(css(".odds .sides p")) == ["50% A", "C 50%"]
  expect tab.has_text(css(".doubt"), "0.0 s in a two-minute race, give or take 1.4.")
  tab.click("Effects")
  expect tab.texts(css(".untested")) == ["A, B & C"]
}

test "a trial that was logged the evening before is still waiting" {
  tab = open_book(squad_of("LRL", rows: 1), "swap")
  tab.click("Log this trial")
  wait(24h)
  tab.visit("/")
  tab.click("Enter the times")
  expect tab.address() == "/?screen=log&session=1"
}

test "a trial that was logged last week is timed under today's date, and can be finished" {
  set_time_limit(120s)
  tab = open_book(squad_of("LRL", rows: 1), "swap")
  tab.click("Log this trial")
  wait(7 * 24h)
  tab.visit("/")
  tab.click("Enter the times")
  expect tab.value("Date") == "2027-03-08" and tab.is_visible("Moved the plan from Mar 1 to today.")
  enter_times(tab, ["2:01", "2:00"])

  tab.click("Next swap")
  tab.click("Enter the times")
  expect times(tab) == ["2:01.0", "2:00.0", "", ""] and tab.address() == "/?screen=log&session=1"
}

test "once a paddler's side has changed, the suggestion doesn't lead to the old seating" {
  tab = open_tab("/")
  tab.click("Log this trial")
  expect tab.is_visible("row 3 left: Tsz Hin")
  tab.click("Squad")
  tab.click("Tsz Hin: Right")
  tab.click("Next swap")
  drawn = tab.texts(css(".seat"))
  expect heading(tab) == "Try Ivy in place of Ho Yin" and not tab.is_visible("Enter the times")
  expect drawn.find("Tsz Hin").map(seat => seat % 2) == 1

  tab.click("Log this trial")
  expect tab.texts(css(".seat")) == drawn and tab.count(css(".oddity")) == 0
}

test "once a paddler is away, the suggestion doesn't lead to a plan that has them" {
  tab = open_book(squad_of("LRLR", rows: 1), "swap")
  tab.click("Log this trial")
  tab.back()
  tab.type("Away next practice", "b")
  tab.click(role(:option, "B"))
  expect heading(tab) == "Try C in place of A" and not tab.is_visible("Enter the times")
  tab.click("Log this trial")
  expect boat_letters(tab) == "AD"
}

test "another close call can be picked" {
  var book = squad_of("LRLR", rows: 1)
  log(edit book, [
    piece("AB", "2:00"), piece("CB", "2:01"), piece("CB", "2:01"), piece("AB", "2:00"),
  ])
  tab = open_book(book, "swap")
  expect tab.texts(css(".call strong")) == ["D for B", "C for A"]
  expect tab.texts(css(".call small")) == ["50% likely to be faster", "6% likely to be faster"]
  expect tab.attribute(css(".calls li:first-child .worth span"), "style") == "width: 100%;"
  expect tab.attribute(css(".calls li:last-child .worth span"), "style") == "width: 1%;"
  tab.click(css(".call strong", text: "C for A"))
  expect heading(tab) == "Try C in place of A" and tab.is_visible("Another swap worth trying")
}

test "the close call that's picked is the one that's logged, and each leads to its own plan" {
  tab = open_book(squad_of("LRLR", rows: 1), "swap")
  tab.click(css(".call strong", text: "D for B"))
  tab.click("Log this trial")
  expect tab.texts(css(".crew")) == ["Starting crew", "D for B", "D for B", "Starting crew"]
  tab.back()
  expect heading(tab) == "Try C in place of A"
  tab.click("Log this trial")
  tab.back()
  tab.click(css(".call strong", text: "D for B"))
  tab.click("Enter the times")
  expect tab.value("Note") == "D or B?"
}

test "the suggestion does without whoever is away" {
  tab = open_book(squad_of("LRLR", rows: 1), "swap")
  tab.type("Away next practice", "a")
  tab.click(role(:option, "A"))
  expect heading(tab) == "Try D in place of B" and boat_letters(tab) == "CB"

  tab.type("Away next practice", "d")
  tab.click(role(:option, "D"))
  expect heading(tab) == "Too many are away"
  tab.click(css(".chip:first-of-type .chip-remove"))
  expect heading(tab) == "Try C in place of A"
}

test "with nothing to suggest, the page says why" {
  expect heading(open_book(Book(), "swap")) == "Start with your squad"

  tab = open_book(squad_of("LRLR"), "swap")
  expect heading(tab) == "No seat is contested"
  tab.click("Go to the squad")
  tab.type("Seats to fill", "2 seats")
  tab.click("Next swap")
  expect heading(tab) == "Try C in place of A"
}

test "a crew whose reserves are clearly slower is settled" {
  var book = squad_of("LRL", rows: 1)
  pieces = [piece("AB", "2:02"), piece("CB", "2:00"), piece("CB", "2:00"), piece("AB", "2:02")]
  for _ in 0..2 { log(edit book, pieces) }
  tab = open_book(book, "swap")
  expect heading(tab) == "The crew is settled" and boat_letters(tab) == "CB"
  expect tab.is_visible("A place turns green once it's safe: 2 of 2.")
}

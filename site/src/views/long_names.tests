import random
import test_tabs { BrowserTab, css, open_tab }
import ../rules/book { Book }
import ../visits { boat, enter, open_book }

with test_tabs

// Nothing is cut off at its side, spills out of its seat, or makes the screen scroll sideways.
fn expect_boat_in_full(tab: BrowserTab) {
  expect not tab.overflows_horizontally(css("html"))
  expect not tab.overflows_horizontally(css(".seat > span, .water .segmented button"))
  seats = tab.bounding_boxes(css(".seat.taken"))
  for at, name in tab.bounding_boxes(css(".seat.taken > span")) {
    expect seats[at].y <= name.y and name.y + name.height <= seats[at].y + seats[at].height
  }
}

fn expect_squad_in_full(tab: BrowserTab) {
  expect not tab.overflows_horizontally(css("html"))
  expect not tab.overflows_horizontally(css(".members, .members td, .name"))
}

// Starts from Squad, and ends in a session.
fn expect_every_name_in_full(tab: BrowserTab) {
  expect_squad_in_full(tab)
  for control in ["Effects", "Next swap", "4 trips", "Log this practice"] {
    tab.click(control)
    expect_boat_in_full(tab)
  }
}

test "ordinary Hong Kong names read in full, in every boat and in Squad" {
  set_time_limit(120s)
  tab = open_tab("/")
  tab.resize(each(390, 1280), 900)
  tab.click("Start my own book")
  tab.type("Names", "Cheung Ka Ho, Cheung Ka Man, Wong Siu Ming, Wong Siu Man, Cheung Ka Wai")
  tab.click("Add to the squad")
  tab.type("Seats to fill", "4 seats")
  tab.click("Effects")
  expect boat(tab) == ["Cheung Ka Ho", "Wong Siu Ming", "Cheung Ka Man", "Wong Siu Man"]
  expect_boat_in_full(tab)

  tab.click("Squad")
  enter(tab, "Name of Cheung Ka Man", "Au Yeung Kwok Keung")
  for side in ["Left", "Right", "Either"] {
    tab.click("Au Yeung Kwok Keung: {side}")
    expect tab.attribute("Au Yeung Kwok Keung: {side}", "aria-pressed") == "true"
  }

  expect_every_name_in_full(tab)
}

// README.md gives this limit.
const longest_name = 25

fn squad_of_long_names() -> Book {
  words = ["Au", "Yeung", "Kwok", "Cheung", "Wong", "Ming", "Kwong", "Christopher", "Gurung-Limbu"]
  var book = Book(), rng = random.new(1)
  while book.paddlers.size < 24 {
    var name = ""
    while name.size < longest_name { name.add("{words[rng.below(words.size)]} ") }
    book.add_paddler(name.first_bytes(longest_name), :either)
  }

  book
}

test "any name up to the limit reads in full, at any width" {
  set_time_limit(5m)
  tab = open_book(squad_of_long_names(), "squad")
  for width in 320..=1400 by 20 {
    tab.resize(width, 900)
    expect_squad_in_full(tab)
  }

  for width in [320, 390, 950, 1280] {
    tab.resize(width, 900)
    expect_every_name_in_full(tab)
    tab.click("Delete the session")
    tab.click("Next swap")
    tab.click("One swap")
    tab.click("Squad")
  }
}

import ./fixtures { id, log, piece, squad_of }

// Each session is a list of lineups.
fn habits_after(sessions: [List<Text>]) -> Habits {
  var book = squad_of("EEEE")
  for lineups in sessions { log(edit book, lineups.map(seats => piece(seats, "2:00"))) }
  habits_of(book.sessions)
}

test "after trips, a row is for whoever had it first, and otherwise for whoever had it last" {
  in_trips = habits_after([["AB", "AB", "CB", "CB"]])
  expect in_trips.get(id("A"))?.seat == 0 and in_trips.get(id("C"))?.seat == 0
  expect in_trips[id("A")].priority > in_trips[id("C")].priority

  one_more = habits_after([["AB", "AB", "CB", "CB", "CB"]])
  expect one_more[id("A")].priority < one_more[id("C")].priority
}

test "any piece of a later session has priority over a session of trips" {
  habits = habits_after([["AB", "AB", "AB", "AB"], ["CB", "CB", "BD", "BD"]])
  expect habits[id("A")].priority < habits[id("D")].priority
  expect habits_after([["AB", "AB"], ["BA"]])[id("A")].seat == 1
}

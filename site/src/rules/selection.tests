import ./book { Book }
import ./comparison { all_comparisons }
import ./fixtures { id, letters, log, piece, squad_of }
import ./habits { habits_of }
import ./paddler { Sides }

// The squad is ranked in alphabetical order.
fn crew_of(sides: Str, rows: Int) -> Text? {
  letters((try best_crew(squad_of(sides).paddlers, rows, Habits())).lineup().aboard())
}

test "a weaker paddler gets in when the stronger ones can't paddle that side" {
  expect crew_of("LLLRR", 2) == "ADBE"
  expect crew_of("LLLER", 2) == "ADBE"
  expect crew_of("LELRR", 2) == "ABCD"
}

test "rows are left empty when one side runs short" {
  expect crew_of("LLLLR", 10) == "AE"
  expect crew_of("LL", 10) is none
  expect crew_of("", 10) is none
}

test "paddlers are seated as they last sat" {
  var book = squad_of("EEEE")
  log(edit book, [piece("ABCD", "2:00"), piece("DCBA", "2:00")])
  crew = best_crew(book.paddlers, 2, habits_of(book.sessions)) else panic("no crew")
  expect letters(crew.lineup().aboard()) == "DCBA"
}

test "after a session paddled in trips, paddlers are seated as they began it" {
  var book = squad_of("EEEE")
  log(edit book, ["ABCD", "ABCD", "DCBA", "DCBA"].map(seats => piece(seats, "2:00")))
  crew = best_crew(book.paddlers, 2, habits_of(book.sessions)) else panic("no crew")
  expect letters(crew.lineup().aboard()) == "ABCD"
}

test "a reserve who is selected takes the seat that came free, and nobody else moves" {
  var book = squad_of("ELRLRLR")
  log(edit book, [piece("BCDEAG", "2:00"), piece("BCDEFG", "2:00")])
  without_b = book.paddlers.filter(it => it.name != "B")
  crew = best_crew(without_b, 3, habits_of(book.sessions)) else panic("no crew")
  expect letters(crew.lineup().aboard()) == "ACDEFG"
}

data Entrant { sides: Sides, strength: u8 }
type FewRows = Int where 1 <= it <= 4

test "no set of paddlers that fits the boat is larger or stronger" (
  drawn: List<Entrant>,
  rows: FewRows,
) {
  entrants = drawn.first_items(9).sorted_by(it => -Int(it.strength))
  ranking = List.filled_by(entrants.size, at => Paddler {
    id: PaddlerId(at),
    name: "",
    sides: entrants[at].sides,
  })

  var best = (0, 0)
  for mask in 0..(1 << entrants.size) {
    some_of = List
      .filled_by(entrants.size, at => at)
      .filter(at => (mask >> at) & 1 == 1)
      .map(at => entrants[at])
    half = some_of.size / 2
    fits = some_of.size % 2 == 0
      and half <= rows
      and some_of.count(it => it.sides == :left_only) <= half
      and some_of.count(it => it.sides == :right_only) <= half
    score = (Int(some_of.size), some_of.sum(it => Int(it.strength)))
    if fits and score > best { best = score }
  }

  seats = best_crew(ranking, rows, Habits())?.seats else []
  expect (Int(seats.size), seats.sum(it => Int(entrants[Int(it.id)].strength))) == best
}

fn calls_in(book: Book, rows: Int) -> List<Text> {
  estimate = Estimate(book.paddlers.map(it => it.id), all_comparisons(book.sessions))
  crew = best_crew(ranked(book.squad(), estimate), rows, Habits()) else panic("no crew")
  all_calls(crew, book.squad(), estimate)
    .filter(call => call.is_close())
    .map(call => "{call.reserve.name} for {call.holder.name}")
}

test "a reserve is only a rival to those whose place they could take" {
  expect calls_in(squad_of("LRL"), 1) == ["C for A"]
  expect calls_in(squad_of("ERL"), 1) == ["C for A", "C for B"]
  expect calls_in(squad_of("LR"), 1) == []
}

test "enough evidence settles a call" {
  var book = squad_of("LRL")
  pieces = [piece("AB", "2:01"), piece("CB", "2:00"), piece("CB", "2:00"), piece("AB", "2:01")]
  log(edit book, pieces)
  expect calls_in(book, 1) == ["A for C"]
  log(edit book, pieces)
  expect calls_in(book, 1) == []
}

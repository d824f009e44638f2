import random
import ./belief { Belief }
import ./book { Rows }
import ./fixtures { draw_strokes, id, letters, log, piece, practice_of, squad_of }
import ./paddler { Side }
import ./sample { sample_book }

fn swaps(practice: Practice) -> List<Text> {
  practice.swaps.map(swap => {
    crossing = if practice.crosser(swap) is some(it) { ", {it.name} crossing" } else { "" }
    "{swap.call.reserve.name} for {swap.call.holder.name}{crossing}"
  })
}

// Gives "AB CD" for a trip with A and B on the left, whatever their rows.
fn sides_of_trips(practice: Practice) -> List<Text> {
  practice.trips.numbers().map(trip => {
    crew = practice.crew(trip)
    Side.all
      .map(
        side => letters(
          all_seats
            .filter(seat => side_of(seat) == side)
            .filter_map(seat => crew.seats.get(seat)?.id)
            .sorted_by(it => Int(it))
        )
      )
      .join(" ")
  })
}

test "a swap is skipped if there's no second crosser for it" {
  practice = practice_of(squad_of("LLRERR", rows: 2), :four)
  expect swaps(practice) == ["E for A, D crossing", "F for C"]
  expect sides_of_trips(practice) == ["AB CD", "BD EF", "BD CE", "AB DF"]
}

test "with a second crosser, two pairs can each have their own" {
  practice = practice_of(squad_of("LLEERR", rows: 2), :four)
  expect practice.swaps.map(it => (it.call.reserve.name, it.call.holder.name))
    == [("E", "A"), ("F", "B")]
  expect sides_of_trips(practice)[1] == "CD EF"
}

test "a crosser isn't taken for a later swap" {
  expect swaps(practice_of(squad_of("LERLRR", rows: 2), :six)) == ["E for A, B crossing", "F for C"]
}

test "a crosser gets a seat ahead of a stronger paddler, even if another pair could sit anywhere" {
  var book = squad_of("LEREREE", rows: 2)
  book.set_away(id("D"), true)
  practice = practice_of(book, :four)
  expect swaps(practice) == ["E for A, G crossing", "F for B"]
  expect sides_of_trips(practice) == ["AB CG", "FG CE", "BG CE", "AF CG"]
}

test "the boat has only as many rows as the first swap's trial" {
  var book = squad_of("LRLRL", rows: 2)
  book.set_away(id("D"), true)
  expect sides_of_trips(practice_of(book, :four)) == ["A B", "E B", "E B", "A B"]
}

test "everyone starts where they usually sit, and the nearest who can cross does" {
  var book = squad_of("LEEELER", rows: 3)
  log(edit book, [piece("CDEFAB", "2:00")])
  practice = practice_of(book, :four)
  expect letters(practice.crew(1).lineup().aboard()) == "CDEFAB"
  expect letters(practice.crew(2).lineup().aboard()) == "CDEFBG"
}

test "a holder who can take either side has the reserve's usual row in a trial, but not in trips" {
  var book = squad_of("ERLRL", rows: 2)
  log(edit book, [piece("CBAD", "2:00"), piece("EB", "2:00")])
  trial = Outlook(book).trials[0]
  expect trial.call.label() == "E for A" and letters(trial.before.lineup().aboard()) == "ABCD"
  expect letters(practice_of(book, :four).start.lineup().aboard()) == "CBAD"
}

test "a crosser's usual seat is the one that they began their trips in, or else the last that they had" {
  for (crews, start) in [(["CDAB", "CDAB", "CBAD", "CBAD"], "CDAB"), (["CDAB", "CBAD"], "CBAD")] {
    var book = squad_of("LELEL", rows: 2)
    log(edit book, crews.map(crew => piece(crew, "2:00")))
    expect letters(practice_of(book, :four).start.lineup().aboard()) == start
  }
}

test "a stroke who could cross doesn't, even when they're the nearest" {
  var book = squad_of("LELER", rows: 2)
  log(edit book, [piece("ABCD", "2:00")])
  expect swaps(practice_of(book, :four)) == ["E for A, B crossing"]
  book.name_stroke(:right, id("B"))
  expect swaps(practice_of(book, :four)) == ["E for A, D crossing"]
}

test "the sample has three swaps for four trips, and a fourth for six" {
  three: List<Text> = ["Ivy for Ho Yin", "Hei for Lok Yi, Bikash crossing", "Yan for Nok"]
  expect swaps(practice_of(sample_book(), :four)) == three
  expect swaps(practice_of(sample_book(), :six)) == three + ["Wai Man for Ka Ho, Grace crossing"]
  expect practice_of(sample_book(), :six).start == Outlook(sample_book()).trials[0].before
}

// The rest of this file checks any squad against a slow, plain version of the rules.

fn drawn_book(seed: u32) -> Book {
  var rng = random.new(seed)
  kinds = ["LRE", "LLRRE", "LLLRRRE", "LREEE"][rng.below(4)]
  var sides = List.filled_by(3 + rng.below(12), _ => kinds[rng.below(kinds.size)])

  // In this order, the first holders and the reserves tend to be on opposite sides.
  if rng.chance(0.5) {
    sides.sort_by(side => "LER".find(side) else panic("not a side"))
  }

  var book = squad_of(sides.utf8_lossy(), rows: Rows(1 + rng.below(5)))
  everyone = book.paddlers.map(it => it.id)

  // With no pieces, every call is a tie.
  log(
    edit book,
    List.filled_by(
      4 * rng.below(3),
      _ => piece(letters(rng.sample(everyone, 2)), "2:00.{rng.below(10)}"),
    ),
  )
  for paddler in everyone {
    book.set_away(paddler, rng.chance(0.1))
    if rng.chance(0.05) { book.remove_paddler(paddler) }
  }

  draw_strokes(edit book, edit rng)
  book
}

fn shared_sides(call: Call) -> List<Side> {
  Side.all.filter(side => call.holder.can_paddle(side) and call.reserve.can_paddle(side))
}

// A pair with no side in common and their crosser take one seat on each side. A stroke takes one on
// their own side.
fn can_fill(others: [Paddler], calls: [Call], rows: Int) -> Bool {
  crossers = calls.count(call => shared_sides(call).is_empty())
  others.size + calls.size == 2 * rows
    and others.count(it => it.sides == :either and it.stroke is none) >= crossers
    and Side.all.all(side => {
      others.count(it => not it.can_paddle(side) or (it.stroke else side) != side)
          + calls.count(call => not shared_sides(call).has(side))
        <= rows
    })
}

// Every choice of paddlers for the other seats, by trying them all.
fn ways_to_fill(book: Book, calls: [Call], rows: Int) -> List<List<Paddler>> {
  var choices: List<List<Paddler>> = [[]]
  for paddler in book.squad() {
    if paddler.is_away or calls.any(call => call.involves(paddler.id)) { continue }
    choices.append(choices.map(others => others + [paddler]))
  }

  strokes = book.squad().filter(it => it.stroke is not none and not it.is_away)
  choices.filter(others => strokes.all(it => others.has(it)) and can_fill(others, calls, rows))
}

fn plain_worth(call: Call, luck: F64) -> F64 {
  variance = call.advantage.deviation.powi(2)
  swing = variance / (variance + luck.powi(2)).sqrt()
  Belief { mean: -call.advantage.mean.abs(), deviation: swing }.expected_upside().round_to(6)
}

fn plain_calls(book: Book, outlook: Outlook, first: Trial, limit: Int) -> List<Call> {
  var taken: List<Call> = [first.call]
  for call in outlook.calls.sorted_by(it => -plain_worth(it, outlook.estimate.luck)) {
    tried = copy taken + [call]
    rivals = tried.flat_map(it => [it.holder, it.reserve])
    if tried.size <= limit
        and rivals.all(rival => not rival.is_away and rivals.count(it => it == rival) == 1)
        and not ways_to_fill(book, tried, first.before.seats.size / 2).is_empty() {
      taken = tried
    }
  }

  taken
}

fn reserve_trips(trips: Trips) -> List<Text> {
  if trips == :four { ["23", "24", "34"] } else { ["235", "245", "234", "345"] }
}

test "in any squad, a practice has the swaps that the rules give, and the strongest of the rest" (
  seed: u32,
  trips: Trips,
) {
  set_time_limit(120s)
  book = drawn_book(seed)
  outlook = Outlook(book)
  for rank, first in outlook.trials {
    practice = practice_of(book, trips, rank)
    calls = plain_calls(book, outlook, first, reserve_trips(trips).size)
    expect practice.swaps.map(it => it.call) == calls

    others = practice.start.seats.filter(it => not calls.any(call => call.involves(it.id)))
    strength = others.sum(it => outlook.estimate.effect(it.id).mean)
    expect practice.start.seats.size == first.before.seats.size
    for rest in ways_to_fill(book, calls, first.before.seats.size / 2) {
      expect rest.sum(it => outlook.estimate.effect(it.id).mean) < strength + 0.0001
    }
  }
}

test "in any squad, each pair takes turns as the table says, and only their own crosser moves" (
  seed: u32,
  trips: Trips,
) {
  book = drawn_book(seed)
  for rank, _ in Outlook(book).trials {
    practice = practice_of(book, trips, rank)
    crossers = practice.swaps.filter_map(swap => practice.crosser(swap)?.id)
    expect Set.of(crossers).size == practice.swaps.count(it => shared_sides(it.call).is_empty())
    for trip in trips.numbers() {
      crew = practice.crew(trip)
      expect crossers.all(crosser => crew.has(crosser))
      for seat, side in Side.all {
        if book.stroke(side) is some(it) and not it.is_away { expect crew.seats[seat] == it }
      }

      for at, swap in practice.swaps {
        expect crew.has(swap.call.reserve.id) == reserve_trips(trips)[at].contains("{trip}")
        expect crew.has(swap.call.holder.id) != crew.has(swap.call.reserve.id)
      }

      for seat, paddler in crew.seats {
        expect paddler.can_paddle(side_of(seat)) and not paddler.is_away and not paddler.has_left
        expect crossers.has(paddler.id) or (practice.start.seat_of(paddler.id) else seat) == seat
      }
    }
  }
}

import random
import ./book { Rows }
import ./fixtures { draw_strokes, id, letters, log, march, piece, squad_of }
import ./lineup { Lineup, all_seats }
import ./paddler { Paddler, PaddlerId, Side, Sides }

fn suggestions(book: Book) -> List<Text> {
  Outlook(book).trials
    .map(it => "{letters(it.lineup(false).aboard())} then {letters(it.lineup(true).aboard())}")
}

test "an untested reserve is tried before one who has already lost narrowly" {
  var book = squad_of("LRLL", rows: 1)
  log(edit book, [
    piece("AB", "2:00"), piece("CB", "2:00.3"), piece("CB", "2:00.3"), piece("AB", "2:00"),
  ])
  expect suggestions(book) == ["AB then DB", "AB then CB"]
}

// By hand: the doubt is √0.72 = 0.849 now, and 1 / √(1/0.72 + 1/0.36) = 0.490 afterward. So the
// estimate will swing by √(0.72 - 0.24) = 0.693, and half of a bell curve averages 0.399 of that.
test "a trial's worth, and the doubt that it leaves, match a sum done by hand" {
  trial = Outlook(squad_of("LRL", rows: 1)).trials[0]
  expect trial.worth().is_near(0.276, 0.001)
  expect trial.margin_after().is_near(1.645 * 0.490, 0.001)
}

test "the list has five trials at most, and two of any one paddler" {
  expect suggestions(squad_of("LRLLLL", rows: 1)) == ["AB then CB", "AB then DB"]
  expect suggestions(squad_of("E".repeat(12), rows: 3)).size == 5
}

test "nobody who is away is in a trial, though they keep their place in the race" {
  var book = squad_of("LRLR", rows: 1)
  book.set_away(id("B"), true)
  expect suggestions(book) == ["AD then CD"]
  expect Outlook(book).crew?.has(id("B")) == true
}

test "a row is dropped if that's the only way to have someone to swap" {
  var book = squad_of("LRLRL", rows: 2)
  book.set_away(id("D"), true)
  expect suggestions(book) == ["AB then EB", "CB then EB"]
}

test "a paddler who can take either side starts on the reserve's" {
  trial = Outlook(squad_of("EER", rows: 1)).trials[0]
  expect (letters(trial.lineup(false).aboard()), trial.crosser()) == ("BA", none)
}

test "someone crosses over when the two rivals paddle on opposite sides" {
  book = squad_of("LER", rows: 1)
  expect suggestions(book) == ["AB then BC", "AB then AC"]
  expect Outlook(book).trials[0].crosser()?.name == "B"
}

test "a stroke has row 1 whatever their effect or usual seat, until they can't come" {
  var book = squad_of("LRLRLL", rows: 2)
  log(edit book, [piece("ABFD", "2:03"), piece("ABCD", "2:00")])
  book.name_stroke(:left, id("F"))
  expect suggestions(book) == ["FBCD then FBAD", "FBCD then FBED"]
  book.set_away(id("F"), true)
  expect suggestions(book) == ["EBCD then EBAD", "ABCD then ABED"]
  expect Outlook(book).crew?.lineup().aboard() == ["F", "B", "C", "D"].map(id)
}

test "a stroke who can paddle on either side doesn't cross over, even to make up a row" {
  var book = squad_of("LER", rows: 1)
  book.name_stroke(:right, id("B"))
  expect not Outlook(book).has_rivals

  book = squad_of("LELE", rows: 2)
  book.name_stroke(:left, id("B"))
  expect Outlook(book).crew?.lineup().aboard() == [id("B"), id("D")]
}

test "a swap isn't tried if the only row that can be filled has no room for it beside the stroke" {
  var book = squad_of("LRLRL", rows: 2)
  book.name_stroke(:left, id("A"))
  book.set_away(id("D"), true)
  expect Outlook(book).calls.size == 1 and suggestions(book) == []
}

data Member { sides: Sides, is_away: Bool, has_left: Bool }

// This checks a lineup against the squad list, without going through Crew.
fn is_safe(lineup: Lineup, members: [Member]) -> Bool {
  taken = all_seats.filter(seat => lineup.seats[seat] is not none)
  taken.count(seat => seat % 2 == 0) * 2 == taken.size and taken.all(seat => {
    member = members[Int(lineup.seats[seat] else panic("empty")) - 1]
    wrong_side = if seat % 2 == 0 { Sides.right_only } else { Sides.left_only }
    member.sides != wrong_side and not member.is_away and not member.has_left
  })
}

fn book_with(members: [Member], rows: Rows) -> Book {
  var book = squad_of("", rows: rows)
  for at, member in members {
    paddler = book.add_paddler("{at}", member.sides)
    book.set_away(paddler, member.is_away)
    if member.has_left {
      log(edit book, [piece(letters([paddler]), "2:00")])
      book.remove_paddler(paddler)
    }
  }

  book
}

test "in any squad, a suggestion is balanced, and seats only those who can sit there" (
  seed: u32,
  rows: Rows,
) {
  var rng = random.new(seed)
  members = List.filled_by(rng.below(31), _ => Member {
    sides: Sides.all[rng.below(3)],
    is_away: rng.chance(0.15),
    has_left: rng.chance(0.1),
  })

  var book = book_with(members, rows)
  draw_strokes(edit book, edit rng)
  outlook = Outlook(book)
  for trial in outlook.trials {
    expect is_safe(trial.lineup(false), members) and is_safe(trial.lineup(true), members)
    for seat, side in Side.all {
      if book.stroke(side) is some(stroke) and not stroke.is_away {
        expect trial.before.seats[seat] == stroke and trial.after.seats[seat] == stroke
      }
    }
  }

  if not members.any(it => it.is_away) {
    expect outlook.trials.is_empty() == outlook.calls.is_empty()
  }
}

// The smallest trial is one row, with a third paddler who can sit beside either rival. It may take
// two rows to have the strokes aboard as well.
fn can_be_tried(call: Call, book: Book) -> Bool {
  rivals = [call.holder, call.reserve]
  coming = book.squad().filter(it => not it.is_away and not call.involves(it.id))
  strokes = coming.filter(it => it.stroke is not none)
  var choices = coming.map(third => [third].list())
  if book.race_rows > 1 {
    for at, first in coming {
      for next, second in coming[..at] {
        for third in coming[..next] { choices.push([first, second, third]) }
      }
    }
  }

  rivals.all(rival => not rival.is_away) and choices.any(others => {
    strokes.all(it => others.has(it)) and rivals.all(rival => fits_in_boat(others + [rival]))
  })
}

// What a trial would add to the race crew, by adding up the bell curve of its results in thin
// slices.
fn worth_by_slices(call: Call, luck: F64) -> F64 {
  variance = call.advantage.deviation.powi(2)
  swing = variance / (variance + luck.powi(2)).sqrt()
  List.filled_by(600, slice => (F64(slice) + 0.5) / 100.0).sum(z => {
    max(0.0, z * swing - call.advantage.mean.abs()) * (-z * z / 2.0).exp() * 0.398942 / 100.0
  })
}

test "whoever is away, the suggestion is the close call that's worth most of those that can be tried" (
  seed: u32,
  rows: Rows,
) {
  var rng = random.new(seed)
  var book = book_with(
    List.filled_by(2 + rng.below(14), _ => Member {
      sides: Sides.all[rng.below(3)],
      is_away: rng.chance(0.3),
      has_left: rng.chance(0.1),
    }),
    rows,
  )

  everyone = book.paddlers.map(it => it.id)
  log(
    edit book,
    List.filled_by(8, _ => piece(letters(rng.sample(everyone, 2)), "2:00.{rng.below(10)}")),
  )
  draw_strokes(edit book, edit rng)
  outlook = Outlook(book)
  worths = outlook.calls
    .filter(call => can_be_tried(call, book))
    .map(call => worth_by_slices(call, outlook.estimate.luck))
  expect outlook.trials.is_empty() == worths.is_empty()
  if outlook.trials.first() is some(best) {
    expect worths.all(worth => worth < worth_by_slices(best.call, outlook.estimate.luck) + 0.0001)
  }
}

// Paddles ten practices with made-up paddlers, and returns the true strength of the crew picked.
fn crew_strength(seed: Int, follows_advice: Bool) -> F64 {
  var rng = random.new(seed), book = squad_of("E".repeat(12), rows: 4)
  effects = List.filled_by(12, _ => 0.6 * rng.normal())
  for _ in 0..10 {
    outlook = Outlook(book)
    crew = outlook.crew else panic("no crew")
    reserves = book.paddlers.filter(it => not crew.has(it.id))
    by_lot = crew.swapped(rng.below(8), reserves[rng.below(4)]) else panic("no swap")
    (before, after) = if follows_advice and outlook.trials.first() is some(trial) {
      (trial.before, trial.after)
    } else {
      (crew, by_lot)
    }

    log(edit book, [before, after, after, before].map(each => {
      seconds = 120.0 - each.seats.sum(it => effects[Int(it.id) - 1]) + 0.6 * rng.normal()
      piece(letters(each.lineup().aboard()), seconds.to_fixed(2))
    }))
  }

  (Outlook(book).crew else panic("no crew")).seats.sum(it => effects[Int(it.id) - 1])
}

test "following the suggestions finds a faster crew than swapping by lot" {
  set_time_limit(120s)
  seeds = List.filled_by(60, seed => seed)
  expect seeds.sum(seed => crew_strength(seed, true) - crew_strength(seed, false)) / 60.0 > 0.1
}

// This goes by the sides alone, without seating anyone.
fn fits_in_boat(paddlers: [Paddler]) -> Bool {
  [(Sides.left_only, Side.left), (Sides.right_only, Side.right)].all(
    ((sides, side)) => 2 * paddlers.count(it => it.sides == sides or it.stroke == side)
      <= paddlers.size
  )
}

test "in any squad, a place is safe exactly when everyone who could take it is very likely slower" (
  seed: u32,
  rows: Rows,
) {
  var rng = random.new(seed)
  var book = book_with(
    List.filled_by(4 + rng.below(12), _ => Member {
      sides: Sides.all[rng.below(3)],
      is_away: rng.chance(0.3),
      has_left: rng.chance(0.1),
    }),
    rows,
  )

  // Each paddler is 0.2 s slower than the one before, which settles some places and not others.
  everyone = book.paddlers.map(it => it.id)
  log(edit book, List.filled_by(20, _ => {
    aboard = rng.sample(everyone, 2)
    piece(letters(aboard), (120.0 + 0.2 * F64(aboard.sum(it => Int(it)))).to_fixed(1))
  }))

  draw_strokes(edit book, edit rng)
  outlook = Outlook(book)
  crew = outlook.crew else return
  for holder in crew.seats {
    others = crew.seats.filter(it => it != holder)
    rivals = book.squad()
      .filter(it => holder.stroke is none and not crew.has(it.id) and fits_in_boat(others + [it]))
    expect rivals.all(rival => outlook.estimate.advantage(rival.id, holder.id).high() < 0.0)
      == not outlook.calls.any(call => call.involves(holder.id))
  }
}

test "in any squad, the race crew has its strokes, and the most and strongest who fit with them" (
  seed: u32,
) {
  var rng = random.new(seed)
  var book = book_with(
    List.filled_by(2 + rng.below(8), _ => Member {
      sides: Sides.all[rng.below(3)],
      is_away: rng.chance(0.3),
      has_left: false,
    }),
    Rows(1 + rng.below(4)),
  )

  everyone = book.paddlers.map(it => it.id)
  log(
    edit book,
    List.filled_by(8, _ => piece(letters(rng.sample(everyone, 2)), "2:00.{rng.below(10)}")),
  )
  draw_strokes(edit book, edit rng)

  var choices: List<List<Paddler>> = [book.paddlers.filter(it => it.stroke is not none)]
  for paddler in book.paddlers {
    if paddler.stroke is none { choices.append(choices.map(others => others + [paddler])) }
  }

  choices.retain(it => 2 <= it.size <= 2 * book.race_rows and it.size % 2 == 0 and fits_in_boat(it))
  outlook = Outlook(book)
  expect (outlook.crew is none) == choices.is_empty()
  seats = outlook.crew?.seats else return
  for seat, side in Side.all {
    if book.stroke(side) is some(stroke) { expect seats[seat] == stroke }
  }

  strength = seats.sum(it => outlook.estimate.effect(it.id).mean)
  for other in choices {
    expect other.size <= seats.size
    if other.size == seats.size {
      expect other.sum(it => outlook.estimate.effect(it.id).mean) < strength + 0.0001
    }
  }
}

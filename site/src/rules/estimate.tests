import random
import ./book { Book }
import ./comparison { all_comparisons }
import ./fixtures { id, letters, log, piece, squad_of }
import ./plain_rules { counted_with }
import ./session { Direction, Piece }

fn estimate_of(book: Book) -> Estimate {
  Estimate(book.paddlers.map(it => it.id), all_comparisons(book.sessions))
}

test "with no evidence, everyone is ordinary, give or take a second" {
  effect = estimate_of(squad_of("EE")).effect(id("A"))
  expect effect.mean == 0.0 and effect.margin().is_near(0.987, 0.001)
}

// By hand: the gain is 120 ln(121/120) = 0.996 in both comparisons, and the fade cancels. With luck
// L, B's advantage is 0.996 × 0.72 / (0.72 + L²). L² settles at 0.3324, so that's 0.681 ± 0.477.
test "one swap, paddled both ways, matches a sum done by hand" {
  var book = squad_of("EEE")
  log(edit book, [
    piece("AC", "2:01"),
    piece("BC", "2:00", direction: :back),
    piece("BC", "2:00"),
    piece("AC", "2:01", direction: :back),
  ])

  estimate = estimate_of(book)
  advantage = estimate.advantage(id("B"), id("A"))
  expect advantage.mean.is_near(0.681, 0.001) and advantage.deviation.is_near(0.477, 0.001)
  expect estimate.effect(id("B")).mean.is_near(0.341, 0.001)
  expect estimate.effect(id("C")) == Belief { mean: 0.0, deviation: paddler_spread }
}

test "a paddler isn't blamed for always getting in when the crew is tired" {
  var book = squad_of("EEE")
  for _ in 0..8 {
    log(edit book, [
      piece("AC", "2:00"), piece("AC", "2:00.5"), piece("BC", "2:01"), piece("BC", "2:01.5"),
    ])
  }

  estimate = estimate_of(book)
  expect estimate.advantage(id("B"), id("A")).mean.abs() < 0.15
  expect estimate.fade().mean.is_near(0.5, 0.05)
}

test "times that scatter widely leave more doubt" {
  doubts = ["2:00.2", "2:04"].map(second_time => {
    var book = squad_of("EEE")
    log(edit book, [
      piece("AC", "2:00"),
      piece("BC", "2:00"),
      piece("BC", second_time),
      piece("AC", "2:00"),
    ])
    estimate_of(book).advantage(id("B"), id("A")).deviation
  })

  expect doubts[1] > 1.3 * doubts[0]
}

type Letter = Int where 1 <= it <= 5
type Hundredths = Int where 9_000 <= it <= 11_000
type Tide = Int where 1 <= it <= 4
data Run { a: Letter, b: Letter, direction: Direction, time: Hundredths, is_confirmed: Bool }
data Day { runs: List<Run>, tide_out: Tide, tide_back: Tide }

fn season_of(days: [Day], has_tides: Bool) -> Book {
  var book = squad_of("EEEEE")
  for day in days.first_items(4) {
    log(edit book, day.runs.first_items(8).map(run => {
      tide = if not has_tides {
        1
      } else if run.direction == :out {
        day.tide_out
      } else {
        day.tide_back
      }

      seats = letters([PaddlerId(run.a), PaddlerId(run.b)])
      Piece {
        ..piece(seats, "", direction: run.direction),
        time: run.time * tide,
        is_confirmed: run.is_confirmed,
      }
    }))
  }

  book
}

test "however slow one day or one direction was, no effect changes" (days: List<Day>) {
  calm = estimate_of(season_of(days, false))
  tidal = estimate_of(season_of(days, true))
  for letter in ["A", "B", "C", "D", "E"] {
    expect tidal.effect(id(letter)).mean.is_near(calm.effect(id(letter)).mean, 1e-9)
    expect tidal.effect(id(letter)).deviation.is_near(calm.effect(id(letter)).deviation, 1e-9)
  }
}

// The textbook's version has no pairs. It measures each piece from the average of its like, and at
// the best fit the errors of a paddler's pieces just balance the pull of the prior.
test "the effects are those of a regression with a baseline for each set of like pieces" (
  days: List<Day>,
) {
  book = season_of(days, true)
  estimate = estimate_of(book)
  for paddler in book.paddlers {
    pull = book.sessions.sum(session => errors_with(paddler.id, session.pieces, estimate))
    expect (pull / estimate.luck.powi(2)).is_near(estimate.effect(paddler.id).mean / 0.36, 1e-6)
  }
}

fn errors_with(paddler: PaddlerId, pieces: [Piece], estimate: Estimate) -> F64 {
  surprises = List.filled_by(pieces.size, at => {
    strength = pieces[at].lineup.aboard().sum(aboard => estimate.effect(aboard).mean)
    -120.0 * F64(pieces[at].time else 1).ln() - strength + F64(at) * estimate.fade().mean
  })

  var total = 0.0
  for at, each in pieces {
    like = counted_with(pieces, at)
    if each.lineup.has(paddler) and not like.is_empty() {
      total += surprises[at] - like.sum(other => surprises[other]) / F64(like.size)
    }
  }

  total
}

// Ten made-up paddlers share six seats for a season, in tides that dwarf their effects.
fn simulated_season(edit rng: random.Rng, effects: [F64]) -> Book {
  var book = squad_of("E".repeat(effects.size))
  everyone = book.paddlers.map(it => it.id)
  for _ in 0..8 {
    tide = 10.0 * rng.normal()
    log(edit book, List.filled_by(6, at => {
      crew = rng.sample(everyone, 6)
      lost = 0.2 * F64(at) - crew.sum(it => effects[Int(it) - 1]) + 0.8 * rng.normal()
      seconds = (130.0 + if at % 2 == 0 { tide } else { -tide }) * (lost / 120.0).exp()
      piece(letters(crew), seconds.to_fixed(2), direction: Direction.all[at % 2])
    }))
  }

  book
}

test "about nine ranges in ten hold the truth" {
  var rng = random.new(1), held = 0
  for _ in 0..100 {
    effects = List.filled_by(10, _ => 0.6 * rng.normal())
    estimate = estimate_of(simulated_season(edit rng, effects))
    for at, truth in effects {
      effect = estimate.effect(PaddlerId(at + 1))
      if effect.low() <= truth <= effect.high() { held += 1 }
    }
  }

  expect 860 <= held <= 940
}

import random
import ./book { Rows }
import ./crew { Crew }
import ./fixtures { draw_strokes, letters, lineup_of, log, march, piece, practice_of, squad_of }
import ./outlook { Outlook }
import ./sample { sample_book }
import ./trips { Trips }

// A book with the trial of C for A planned on March 1, and then changed.
fn is_waiting_on(day: Int, change: fn(edit Session)) -> Bool {
  var book = squad_of("LRL")
  trial = Outlook(book).trials[0]
  book.change_session(log_plan(edit book, :trial(trial), march(1)), change)
  waiting_plan(book, :trial(trial), march(day)) is not none
}

test "a plan waits for as long as it has no times" {
  for day in [1, 2, 31] {
    expect is_waiting_on(day, _ => {})
  }
}

test "a plan that has a time only waits on its own day, even if it's dated later" {
  for timed in 0..4 {
    expect is_waiting_on(1, it => it.pieces[timed].time = 12_000)
    expect not is_waiting_on(2, it => it.pieces[timed].time = 12_000)
    expect not is_waiting_on(1, it => (it.date, it.pieces[timed].time) = (march(2), 12_000))
  }
}

test "a time that isn't counted still ties a plan to its day, since it may be mended" {
  expect not is_waiting_on(2, it => it.pieces[0].time = 200)
  expect not is_waiting_on(2, it => (it.pieces[0].time, it.pieces[0].is_left_out) = (12_000, true))
}

test "a plan with no piece left to time isn't waiting" {
  expect not is_waiting_on(1, it => for edit each in it.pieces { each.time = 12_000 })
  expect not is_waiting_on(1, it => for edit each in it.pieces { each.is_left_out = true })
}

test "a plan whose crews or pieces have changed isn't the trial's, but its distance may change" {
  expect not is_waiting_on(1, it => it.pieces[3].lineup = lineup_of("BA"))
  expect not is_waiting_on(1, it => it.pieces[2].direction = :back)
  expect not is_waiting_on(1, it => it.pieces.truncate(3))
  expect not is_waiting_on(1, it => _ = it.add_return_piece())
  expect is_waiting_on(1, it => for edit each in it.pieces { each.meters = 250 })
}

test "logging one of several equal swaps doesn't put another at the top" {
  var book = squad_of("EER", rows: 1)
  trial = Outlook(book).trials[0]
  _ = log_plan(edit book, :trial(trial), march(9))
  expect Outlook(book).trials[0].call == trial.call
}

fn drawn_book(seed: u32, rows: Rows) -> Book {
  var rng = random.new(seed)
  var book =
    squad_of(List.filled_by(rng.below(27), _ => ["L", "E", "R"][rng.below(3)]).join(""), rows: rows)
  everyone = book.paddlers.map(it => it.id)
  log(edit book, [piece(letters(rng.sample(everyone, min(everyone.size, 20))), "2:00")])
  for paddler in everyone { book.set_away(paddler, rng.chance(0.1)) }
  draw_strokes(edit book, edit rng)
  book
}

test "in any squad, a trial that has just been logged is still suggested, and leads to its plan" (
  seed: u32,
  rows: Rows,
) {
  book = drawn_book(seed, rows)
  for at, trial in Outlook(book).trials {
    var logged = copy book
    session = log_plan(edit logged, :trial(trial), march(9))
    expect waiting_plan(logged, :trial(Outlook(logged).trials[at]), march(9))?.id == session
  }
}

test "logging a second trial doesn't lose the way back to the first" {
  var book = squad_of("EEELL", rows: 2)
  first = log_plan(edit book, :trial(Outlook(book).trials[0]), march(9))
  _ = log_plan(edit book, :trial(Outlook(book).trials[1]), march(9))
  expect waiting_plan(book, :trial(Outlook(book).trials[0]), march(9))?.id == first
}

fn crews_drawn(book: Book) -> List<Crew?> {
  outlook = Outlook(book)
  [outlook.crew] + outlook.trials.flat_map(trial => [some(trial.before), some(trial.after)])
}

test "in any squad, no crew that the page draws changes until a plan has a time" (
  seed: u32,
  rows: Rows,
) {
  var book = drawn_book(seed, rows)
  crews = crews_drawn(book)
  for trial in Outlook(book).trials {
    _ = log_plan(edit book, :trial(trial), march(9))
    expect crews_drawn(book) == crews
  }
}

// The first two pieces go in opposite directions, so they don't yet say who is faster.
test "in any squad, a trial that was half timed today is still suggested, and leads to its plan" (
  seed: u32,
  rows: Rows,
) {
  book = drawn_book(seed, rows)
  for at, trial in Outlook(book).trials {
    var logged = copy book
    session = log_plan(edit logged, :trial(trial), march(9))
    for timed in 0..2 {
      logged.change_session(session, it => it.pieces[timed].time = 12_000)
      expect waiting_plan(logged, :trial(Outlook(logged).trials[at]), march(9))?.id == session
    }
  }
}

test "a practice is logged as one session, in which each crew goes out and then back" {
  var book = squad_of("LRLR", rows: 1)
  _ = log_plan(edit book, :practice(practice_of(book, :four)), march(9))
  expect book.sessions.map(it => (it.date, it.note)) == [(march(9), "C for A, D for B")]
  expect book.sessions[0].pieces.map(it => "{letters(it.lineup.aboard())} {it.direction.name}")
    == ["AB out", "AB back", "CD out", "CD back", "CB out", "CB back", "AD out", "AD back"]
}

// The sample with four trips planned on March 1, and then changed.
fn is_practice_waiting_on(day: Int, change: fn(edit Session)) -> Bool {
  var book = sample_book()
  plan = Plan.practice(practice_of(book, :four))
  book.change_session(log_plan(edit book, plan, march(1)), change)
  waiting_plan(book, plan, march(day)) is not none
}

test "a practice waits by a trial's rules, for a session with exactly its pieces" {
  expect is_practice_waiting_on(8, _ => {})
  expect is_practice_waiting_on(1, it => it.pieces[7].time = 12_000)
  expect not is_practice_waiting_on(2, it => it.pieces[7].time = 12_000)
  expect not is_practice_waiting_on(1, it => it.pieces[7].lineup.vacate(19))
  expect not is_practice_waiting_on(1, it => it.pieces[7].direction = :out)
  expect not is_practice_waiting_on(1, it => it.pieces.truncate(6))
  expect not is_practice_waiting_on(1, it => _ = it.add_return_piece())
}

// One trip's two times don't yet say who is faster, but they do make its seats a habit.
test "in any squad, a practice leads to its plan once it's logged, and once any trip is timed" (
  seed: u32,
  rows: Rows,
  trips: Trips,
) {
  set_time_limit(120s)
  book = drawn_book(seed, rows)
  for rank, _ in Outlook(book).trials {
    var logged = copy book
    session = log_plan(edit logged, :practice(practice_of(book, trips, rank)), march(9))
    expect waiting_plan(logged, :practice(practice_of(logged, trips, rank)), march(9))?.id
      == session
    for timed in 0..2 {
      at = 2 * (Int(seed) % trips.count) + timed
      logged.change_session(session, it => it.pieces[at].time = 12_000)
      expect waiting_plan(logged, :practice(practice_of(logged, trips, rank)), march(9))?.id
        == session
    }
  }
}

test "in any squad, a practice that's timed leaves each of its rivals in a group of their own" (
  seed: u32,
  rows: Rows,
  trips: Trips,
) {
  var book = drawn_book(seed, rows)
  if Outlook(book).trials.is_empty() { return }
  practice = practice_of(book, trips)
  book.change_session(log_plan(edit book, :practice(practice), march(9)), session => {
    for edit each in session.pieces { each.time = 12_000 }
  })

  groups = Outlook(book).groups
  for rival in practice.swaps.flat_map(swap => [swap.call.holder.id, swap.call.reserve.id]) {
    expect groups.any(group => group.is_tested and group.members == [rival])
  }
}

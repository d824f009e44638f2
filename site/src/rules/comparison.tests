import random
import ./fixtures { letters, log, piece, squad_of }
import ./plain_rules { counted_with, drawn_piece }

fn pairs(sessions: [List<Piece>]) -> List<(Int, Int)> {
  var book = squad_of("EEEE")
  for pieces in sessions { log(edit book, pieces) }
  all_comparisons(book.sessions).map(it => (it.first, it.second))
}

test "pieces from different sessions aren't compared" {
  expect pairs([[piece("AB", "2:00")], [piece("AC", "2:01")]]) == []
  expect pairs([[piece("AB", "2:00"), piece("AC", "2:01")]]) == [(0, 1)]
}

test "every pair of like pieces is compared once" {
  out = piece("AB", "2:00")
  back = piece("AB", "2:10", direction: :back)
  expect pairs([[out, back, out, back, out]]) == [(0, 2), (1, 3), (0, 4), (2, 4)]
}

test "a piece is compared only with its like" {
  usual = piece("AB", "2:00")
  unlike = [
    piece("AC", "2:00", direction: :back),
    piece("AC", "2:00", meters: 501),
    piece("ABCD", "2:00"),
    piece("AC", ""),
    piece("AC", "2.00"),
    Piece { ..piece("AC", "2:00"), is_left_out: true },
  ]

  for other in unlike { expect pairs([[usual, other], [other, usual]]) == [] }
}

test "a comparison says who changed, and what that gained" {
  var book = squad_of("EEEE")
  log(edit book, [piece("ABC", "1:00", meters: 250), piece("BAD", "0:59", meters: 250)])
  comparison = all_comparisons(book.sessions)[0]
  expect (letters(comparison.came_in()), letters(comparison.went_out())) == ("D", "C")
  expect comparison.seconds_saved() == 1.0

  // One second in a minute is about two in a two-minute race.
  expect comparison.gain().is_near(2.017, 0.001)
}

test "in any sessions, the pairs compared are the like pieces that aren't set aside" (seed: u32) {
  var rng = random.new(seed)
  sessions = List.filled_by(3, _ => List.filled_by(rng.below(12), _ => drawn_piece(edit rng)))

  var expected = List<(Int, Int)>()
  for pieces in sessions {
    for second in 0..pieces.size {
      for first in counted_with(pieces, second) {
        if first < second { expected.push((first, second)) }
      }
    }
  }

  expect pairs(sessions) == expected
}

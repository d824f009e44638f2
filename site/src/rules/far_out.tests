import random
import ./fixtures { march, piece }
import ./plain_rules { drawn_piece, should_be_set_aside }
import ./session { SessionId }

// The numbers of the pieces that are set aside, counting from 1.
fn set_aside(pieces: [Piece]) -> List<Int> {
  session = Session { id: SessionId(1), date: march(1), pieces: pieces.list() }
  List.filled_by(pieces.size, at => at + 1).filter(number => is_set_aside(session, number - 1))
}

fn like_pieces(times: [Str]) -> List<Piece> { times.map(time => piece("AB", time)) }

test "two like pieces count up to 6% apart, and past that both are set aside, in either order" {
  expect set_aside(like_pieces(["2:00", "2:07.2"])) == []
  expect set_aside(like_pieces(["2:07.2", "2:00"])) == []
  for longer in ["2:07.21", "2:07.3"] {
    expect set_aside(like_pieces(["2:00", longer])) == [1, 2]
    expect set_aside(like_pieces([longer, "2:00"])) == [1, 2]
  }
}

test "a piece is set aside if it agrees with fewer than half of the others" {
  expect set_aside(like_pieces(["2:00", "2:01", "3:01"])) == [3]
  expect set_aside(like_pieces(["2:00", "2:06", "2:12"])) == []

  var pieces = like_pieces(["2:00", "2:01", "3:01", "3:00"])
  expect set_aside(pieces) == [1, 2, 3, 4]
  for at in 2..4 { pieces[at].is_left_out = true }
  expect set_aside(pieces) == []
}

// If the third were taken out first, the rest would all count.
test "pieces are judged all at once, and not again once some are set aside" {
  expect set_aside(like_pieces(["2:00", "2:06", "3:00", "2:12"])) == [1, 3, 4]
}

test "confirming a piece makes it count, and changes nothing for the others" {
  var pieces = like_pieces(["2:00", "2:01", "3:01", "3:00"])
  for at in 2..4 { pieces[at].is_confirmed = true }
  expect set_aside(pieces) == [1, 2]
}

test "only like pieces that would otherwise count have a say" {
  unlike = [
    piece("AB", "2:40", direction: :back),
    piece("AB", "2:40", meters: 501),
    piece("ABC", "2:40"),
    piece("AB", ""),
    piece("AB", "2.40"),
  ]

  for other in unlike { expect set_aside([piece("AB", "2:00"), other]) == [] }
}

test "in any session, the pieces set aside are those that the plain version finds" (seed: u32) {
  var rng = random.new(seed)
  pieces = List.filled_by(rng.below(12), _ => drawn_piece(edit rng))
  aside = set_aside(pieces)
  for at in 0..pieces.size { expect aside.has(at + 1) == should_be_set_aside(pieces, at) }
}

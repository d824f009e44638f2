// A slow, plain version of which pieces are set aside, for tests to check the real rules against.
import random
import ./fixtures { piece }
import ./session { Piece }

// The positions of the pieces like this one, including itself, whatever their times.
fn like(pieces: [Piece], position: Int) -> List<Int> {
  kinds = pieces.map(it => (it.direction, it.meters, it.lineup.aboard().size))
  List
    .filled_by(pieces.size, at => at)
    .filter(
      at => pieces[position].counts() and pieces[at].counts() and kinds[at] == kinds[position]
    )
}

pub fn should_be_set_aside(pieces: [Piece], position: Int) -> Bool {
  var agreeing = 0, disagreeing = 0
  for other in like(pieces, position) {
    if other == position { continue }
    times = [position, other].map(at => pieces[at].time else panic("untimed")).sorted()
    if times[1] - times[0] <= times[0] * 6 / 100 { agreeing += 1 } else { disagreeing += 1 }
  }

  agreeing < disagreeing and not pieces[position].is_confirmed
}

// The positions of the pieces that count together with this one, including itself.
pub fn counted_with(pieces: [Piece], position: Int) -> List<Int> {
  if should_be_set_aside(pieces, position) { return [] }
  like(pieces, position).filter(at => not should_be_set_aside(pieces, at))
}

// Most of these are alike, and their times are on both sides of the limit.
pub fn drawn_piece(edit rng: random.Rng) -> Piece {
  times = ["2:00", "2:00", "2:01", "2:06", "2:07.2", "2:07.21", "2:12", "3:23.4", "2.03", ""]
  drawn = piece(
    ["AB", "AB", "CB", "CB", "AD", "ABC"][rng.below(6)],
    times[rng.below(times.size)],
    direction: if rng.chance(0.2) { :back } else { :out },
    meters: if rng.chance(0.1) { 400 } else { 500 },
  )

  Piece { ..drawn, is_left_out: rng.chance(0.1), is_confirmed: rng.chance(0.2) }
}

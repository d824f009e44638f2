import ./fixtures { lineup_of, march, piece }

test "a piece counts unless there's a reason why not" {
  expect piece("AB", "2:03").exclusion() is none
  expect piece("AB", "").exclusion() == :untimed
  expect piece("", "2:03").exclusion() == :empty_boat
  expect Piece { ..piece("AB", "2:03"), is_left_out: true }.exclusion() == :left_out
}

test "a time that no boat could do doesn't count" {
  expect piece("AB", "2.03").exclusion() == :impossible_time
  expect piece("AB", "20:30").exclusion() == :impossible_time
  expect piece("AB", "20:30", meters: 2000).counts()
}

test "the next piece goes back the other way, with the same crew and no time" {
  var session = Session { id: SessionId(1), date: march(1) }
  expect session.add_return_piece() is none

  first = session.add_piece(:out, 250, lineup_of("AB"))
  session.change_piece(first, it => it.time = 6000)
  expect session.add_return_piece() == PieceId(2)
  expect session.pieces[1]
    == Piece { ..piece("AB", "", direction: :back, meters: 250), id: PieceId(2) }
}

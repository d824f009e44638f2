import ./fixtures { march, piece }
import ./session { Piece, SessionId }

// Whether there's a warning about the gap between two times that have both been confirmed.
fn is_pointed_out(first: Str, second: Str) -> Bool {
  pieces = [first, second].map(time => Piece { ..piece("AB", time), is_confirmed: true })
  looks_mistyped(comparisons_in(Session { id: SessionId(1), date: march(1), pieces })[0])
}

test "the warning begins a little past the limit for agreeing, in either order" {
  for (longer, has_warning) in [("2:07.21", false), ("2:07.42", false), ("2:07.43", true)] {
    expect is_pointed_out("2:00", longer) == has_warning
    expect is_pointed_out(longer, "2:00") == has_warning
  }
}

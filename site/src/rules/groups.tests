import ./fixtures { letters, log, piece, squad_of }

// Each session is a list of lineups. An untested group is shown with a question mark.
fn groups_after(sessions: [List<Text>]) -> List<Text> {
  var book = squad_of("EEEEEE")
  for lineups in sessions { log(edit book, lineups.map(seats => piece(seats, "2:00"))) }
  groups_of(book.paddlers.map(it => it.id), book.sessions)
    .map(group => letters(group.members) + if group.is_tested { "" } else { "?" })
}

test "before any swap, everyone is in one untested group" {
  expect groups_after([]) == ["ABCDEF?"]
  expect groups_after([["ABCD", "DCBA"]]) == ["ABCDEF?"]
}

test "pairs who are swapped together stay groups" {
  expect groups_after([["ABCD", "ABEF"]]) == ["AB?", "CD", "EF"]
}

test "one swap splits a group" {
  expect groups_after([["ABCD", "ABEF"], ["ABCE", "ABDE"]]) == ["AB?", "C", "D", "EF"]
}

test "missing a session doesn't split a group, and nor does a piece with nothing to compare" {
  expect groups_after([["ABCD", "ABEF"], ["ABCE", "ABCE"], ["ADF"]]) == ["AB?", "CD", "EF"]
}

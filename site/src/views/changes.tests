import test_tabs { css }
import ../rules/fixtures { piece }
import ../rules/session { Piece }
import ../visits { changes_by_piece, enter, open_session }

with test_tabs

test "a piece with no time says who gets out, who changes seat and who gets in" {
  crews = ["AB", "AB", "CB", "BD", "AC", "..AC", "", "A"]
  expect changes_by_piece(open_session(crews.map(crew => piece(crew, "")))) == [
    "",
    "",
    "A gets out. C gets in at row 1 left.",
    "C gets out. B crosses to row 1 left. D gets in at row 1 right.",
    "B & D get out. A gets in at row 1 left. C gets in at row 1 right.",
    "A moves to row 2 left. C moves to row 2 right.",
    "A & C get out.",
    "A gets in at row 1 left.",
  ]
}

test "a piece has its changes for as long as it has no time, even if it's left out" {
  tab = open_session([piece("AB", "2:00"), Piece { ..piece("CB", ""), is_left_out: true }])
  changes: List<Text> = ["", "A gets out. C gets in at row 1 left."]
  expect changes_by_piece(tab) == changes
  enter(tab, "Time of piece 2", "2:01")
  expect changes_by_piece(tab) == ["", ""]
  enter(tab, "Time of piece 2", "")
  expect changes_by_piece(tab) == changes
}

test "the changes are from whichever piece now comes before" {
  tab = open_session([piece("AB", ""), piece("CB", ""), piece("CD", "")])
  tab.click("More for piece 2")
  tab.click("Delete it")
  expect tab.texts(css(".changes li"))
    == ["A & B get out.", "C gets in at row 1 left.", "D gets in at row 1 right."]
}

import ./fixtures { id, letters, squad_of }
import ./paddler { Side }

// Seats all but the last of the squad in order, and then swaps the last into `seat`.
fn after_swap(sides: Str, seat: Int) -> Text? {
  var paddlers = copy squad_of(sides).paddlers
  incoming = try paddlers.pop()
  crew = try Crew.of(paddlers)
  letters((try crew.swapped(seat, incoming)).lineup().aboard())
}

test "a crew can't be lopsided, on the wrong side, too large, or have someone twice" {
  expect Crew.of(squad_of("LREE").paddlers) is not none
  for sides in ["LRE", "RL", "LL", "E".repeat(22)] {
    expect Crew.of(squad_of(sides).paddlers) is none
  }

  expect Crew.of(squad_of("E").paddlers.repeat(2)) is none
}

test "a crew can only have a stroke in their own seat" {
  for (letter, side, is_in_place) in [
    ("B", Side.right, true),
    ("B", Side.left, false),
    ("D", Side.right, false),
  ] {
    var book = squad_of("EEEE")
    book.name_stroke(side, id(letter))
    expect (Crew.of(book.paddlers) is not none) == is_in_place
  }
}

test "a paddler takes the very seat, if it's on a side that they can paddle" {
  expect after_swap("LRLRL", 2) == "ABED"
  expect after_swap("LRLRE", 1) == "AECD"
}

test "otherwise the nearest paddler who can do so crosses over" {
  expect after_swap("LELELRR", 4) == "ABCGDF"
}

test "there's no swap if nobody can cross" { expect after_swap("LRERR", 0) is none }

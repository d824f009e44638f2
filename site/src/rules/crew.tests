import ./fixtures { letters, squad_of }

// Seats all but the last of the squad in order, and then swaps the last into `seat`.
fn after_swap(sides: Str, seat: Int) -> Text? {
  var paddlers = copy squad_of(sides).paddlers
  incoming = try paddlers.pop()
  crew = try Crew.of(paddlers)
  letters((try crew.swapped(seat, incoming)).lineup().aboard())
}

test "a crew can't be lopsided, on the wrong side, too large, or have someone twice" {
  expect Crew.of(squad_of("LREE").paddlers) is not none
  for sides in ["LRE", "RL", "LL", "E".repeat(22)] {
    expect Crew.of(squad_of(sides).paddlers) is none
  }

  expect Crew.of(squad_of("E").paddlers.repeat(2)) is none
}

test "a paddler takes the very seat, if it's on a side that they can paddle" {
  expect after_swap("LRLRL", 2) == "ABED"
  expect after_swap("LRLRE", 1) == "AECD"
}

test "otherwise the nearest paddler who can do so crosses over" {
  expect after_swap("LELELRR", 4) == "ABCGDF"
}

test "there's no swap if nobody can cross" { expect after_swap("LRERR", 0) is none }

const ada = PaddlerId(1)
const ben = PaddlerId(2)
const cho = PaddlerId(3)

test "seats alternate left and right from the bow" {
  expect [0, 1, 18, 19].map(seat => (row_of(seat), side_of(seat)))
    == [(1, :left), (1, :right), (10, :left), (10, :right)]
}

test "a paddler from ashore replaces whoever has the seat" {
  var lineup = Lineup.empty()
  lineup.put(ada, 4)
  lineup.put(ben, 4)
  expect lineup.aboard() == [ben]
}

test "a paddler who is aboard trades places" {
  var lineup = Lineup.empty()
  lineup.put(ada, 0)
  lineup.put(ben, 5)
  lineup.put(ada, 5)
  expect (lineup.seat_of(ben), lineup.seat_of(ada)) == (some(0), some(5))
}

test "each side is counted" {
  var lineup = Lineup.empty()
  lineup.put(ada, 0)
  lineup.put(ben, 18)
  lineup.put(cho, 19)
  expect (lineup.count_on(:left), lineup.count_on(:right), lineup.head_count()) == (2, 1, 3)
  lineup.vacate(18)
  expect lineup.aboard() == [ada, cho]
}

import ./groups { groups_of }
import ./lineup { side_of }
import ./outlook { Outlook }

test "every piece of the sample counts, and has everyone on a side that they can paddle" {
  book = sample_book()
  for piece in book.sessions.flat_map(session => session.pieces) {
    expect piece.counts()
    for seat in all_seats {
      expect book.paddler(piece.lineup.seats[seat] else panic("empty"))?.can_paddle(side_of(seat))
        == true
    }
  }
}

test "the sample has two pairs and some untested paddlers to show" {
  book = sample_book()
  groups =
    groups_of(book.paddlers.map(it => it.id), book.sessions).filter(it => it.members.size > 1)
  expect groups.map(group => group.members.map(id => book.name_of(id)).join(", "))
    == ["Ka Ho, Winnie", "Tom, Sze Wai", "Hei, Yan"]
}

test "the estimate finds the sample's strongest and weakest paddlers" {
  estimate = Outlook(sample_book()).estimate
  expect estimate.effect(id_of("Fai")).low() > 0.0
  expect estimate.effect(id_of("Kelvin")).high() < 0.0
}

import ./book { Rows }
import ./fixtures { id, letters, log, piece, squad_of }
import ./paddler { Side }
import ./sample { sample_book }

fn planned(book: Book, trips: Trips, rank: Int = 0) -> Practice {
  outlook = Outlook(book)
  practice_for(outlook.trials[rank], trips, book, outlook) else panic("no practice")
}

fn book_of(sides: Str, rows: Rows) -> Book {
  var book = squad_of(sides)
  book.race_rows = rows
  book
}

fn swaps(practice: Practice) -> List<Text> {
  practice.swaps.map(swap => {
    crossing = if practice.crosser(swap) is some(it) { ", {it.name} crossing" } else { "" }
    "{swap.call.challenger.name} for {swap.call.holder.name}{crossing}"
  })
}

// Gives "AB CD" for a trip with A and B on the left, whatever their rows.
fn sides_of_trips(practice: Practice) -> List<Text> {
  practice.trips.numbers().map(trip => {
    crew = practice.crew(trip)
    Side.all
      .map(
        side => letters(
          all_seats
            .filter(seat => side_of(seat) == side)
            .filter_map(seat => crew.seats.get(seat)?.id)
            .sorted_by(it => Int(it))
        )
      )
      .join(" ")
  })
}

test "a swap is skipped if there's no second crosser for it" {
  practice = planned(book_of("LLRERR", 2), :four)
  expect swaps(practice) == ["E for A, D crossing", "F for C"]
  expect sides_of_trips(practice) == ["AB CD", "BD EF", "BD CE", "AB DF"]
}

test "with a second crosser, two pairs can each have their own" {
  practice = planned(book_of("LLEERR", 2), :four)
  expect practice.swaps.map(it => (it.call.challenger.name, it.call.holder.name))
    == [("E", "A"), ("F", "B")]
  expect sides_of_trips(practice)[1] == "CD EF"
}

test "a crosser isn't taken for a later swap" {
  expect swaps(planned(book_of("LERLRR", 2), :six)) == ["E for A, B crossing", "F for C"]
}

test "a crosser gets a seat ahead of a stronger paddler, even if another pair could sit anywhere" {
  var book = book_of("LEREREE", 2)
  book.set_away(id("D"), true)
  practice = planned(book, :four)
  expect swaps(practice) == ["E for A, G crossing", "F for B"]
  expect sides_of_trips(practice) == ["AB CG", "FG CE", "BG CE", "AF CG"]
}

test "the boat has only as many rows as the first swap's trial" {
  var book = book_of("LRLRL", 2)
  book.set_away(id("D"), true)
  expect sides_of_trips(planned(book, :four)) == ["A B", "E B", "E B", "A B"]
}

test "everyone starts where they usually sit, and the nearest who can cross does" {
  var book = book_of("LEEELER", 3)
  log(edit book, [piece("CDEFAB", "2:00")])
  practice = planned(book, :four)
  expect letters(practice.crew(1).lineup().aboard()) == "CDEFAB"
  expect letters(practice.crew(2).lineup().aboard()) == "CDEFBG"
}

test "the sample has three swaps for four trips, and a fourth for six" {
  three: List<Text> = ["Ivy for Ho Yin", "Hei for Lok Yi, Bikash crossing", "Yan for Nok"]
  expect swaps(planned(sample_book(), :four)) == three
  expect swaps(planned(sample_book(), :six)) == three + ["Wai Man for Ka Ho, Grace crossing"]
  expect planned(sample_book(), :six).start == Outlook(sample_book()).trials[0].before
}

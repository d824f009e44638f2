import test_tabs { css }
import ../rules/fixtures { log, piece, squad_of, trial }
import ../visits { open_book, open_session }

with test_tabs

// The first trial makes C +0.3, as estimate.tests works out, and the second is its mirror image.
test "a session shows the estimates from before it and after it, whatever came later" {
  var book = squad_of("LRL")
  log(edit book, trial("AB", "CB"))
  log(edit book, trial("CB", "AB"))
  tab = open_book(book, "log")
  tab.visit("/?screen=log&session=1")
  expect tab.texts(css(".lesson strong, .lesson .number")) == ["C", "0.0 → +0.3", "A", "0.0 → −0.3"]
  expect tab.count(css(`.lesson .range[aria-label="From −0.5 to +1.1 seconds"]`)) == 1
  tab.visit("/?screen=log&session=2")
  expect tab.texts(css(".lesson .number")).sorted() == ["+0.3 → 0.0", "−0.3 → 0.0"]
}

test "those who were swapped together share a line" {
  expect open_session(trial("AB", "CD")).texts(css(".lesson strong, .lesson .number"))
    == ["C & D", "0.0 → +0.2 each", "A & B", "0.0 → −0.2 each"]
  expect open_session([piece("AB", "2:00"), piece("AB", "2:01")]).count(css(".lesson")) == 0
}

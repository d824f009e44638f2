import ./fixtures { id, log, march, piece, squad_of }

test "a name is trimmed, and can't be blank or someone else's" {
  var book = Book()
  mei = book.add_paddler(" Mei ", :left_only)
  other = book.add_paddler("Ka Ho", :either)
  expect book.name_of(mei) == "Mei"
  expect book.add_paddler("  ", :either) fails :blank
  expect book.add_paddler("MEI", :either) fails :taken("MEI")
  expect book.rename(other, "mei") fails :taken("mei")

  book.rename(mei, "MEI")
  expect book.paddlers.map(it => it.name) == ["MEI", "Ka Ho"]
}

test "a list of names can be split by lines or by any kind of comma" {
  var book = Book()
  book.add_paddlers("Mei, Ka Ho\r\n\n嘉欣，志明、Tom,", :either)
  expect book.paddlers.map(it => it.name) == ["Mei", "Ka Ho", "嘉欣", "志明", "Tom"]
  expect book.add_paddlers("Ivy, ivy", :either) fails :taken("ivy")
}

test "a paddler who has been in the boat is kept when they leave, and can come back" {
  var book = squad_of("LRE")
  log(edit book, [piece("AB", "2:00")])
  book.remove_paddler(id("A"))
  book.remove_paddler(id("C"))
  expect book.paddlers.map(it => it.name) == ["A", "B"]
  expect book.squad().map(it => it.name) == ["B"]

  book.bring_back(id("A"))
  expect book.squad().map(it => it.name) == ["A", "B"]
}

test "sessions are sorted by date, however they were entered" {
  var book = Book()
  ids = [9, 2, 9].map(day => book.add_session(march(day)))
  expect book.sessions_by_date().map(it => it.id) == [ids[1], ids[0], ids[2]]
}

test "a book reads back from JSON" {
  var book = squad_of("LRE")
  log(edit book, [piece("A..B", "2:00"), piece("CB", "", direction: :back)])
  expect json.try_decode<Book>(json.encode(book)) == book
}

test "JSON that seats someone twice, or gives two paddlers one id, isn't a book" {
  var book = squad_of("LR")
  log(edit book, [piece("AB", "2:00")])
  text = json.encode(book)
  expect json.try_decode<Book>(text.replace("[1,2,", "[1,1,")) is none
  expect json.try_decode<Book>(text.replace(`"id":2`, `"id":1`)) is none
}

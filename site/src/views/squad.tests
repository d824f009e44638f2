import test_tabs { BrowserTab, css, open_tab, role }
import ../rules/backup { write_backup }
import ../rules/fixtures { log, piece, squad_of }
import ../rules/sample { sample_book }
import ../visits { boat, enter, open_book, open_copy }

with test_tabs

test "a coach clears the sample and pastes in a squad, which is there after a reload" {
  tab = open_tab("/")
  tab.click("Start my own book")
  expect tab.is_visible("Nobody yet. Add your paddlers to begin.")
  tab.type("Names", "Mei\nKa Ho, Tom")
  tab.type("Side they can paddle", "Left")
  tab.click("Add to the squad")
  expect tab.value("Names") == ""

  tab.click("Tom: Right")
  tab.reload()
  expect tab.texts(css(".tally")) == ["3 paddlers: 2 left, 0 either, 1 right"]
  expect not tab.is_visible("Start my own book")
}

test "a list with a name that's taken adds nobody, and stays to be mended" {
  tab = open_book(squad_of("L"), "squad")
  tab.click("Add to the squad")
  expect tab.texts(role(:alert)) == ["A paddler needs a name."]
  tab.type("Names", "Mei, a")
  tab.click("Add to the squad")
  expect tab.has_text(role(:alert), "“a” would be in the book twice.")
  expect tab.value("Names") == "Mei, a"
  expect tab.texts(css(".tally")) == ["1 paddler: 1 left, 0 either, 0 right"]
}

test "a paddler can be renamed, but not to someone else's name" {
  tab = open_book(squad_of("LR"), "squad")
  tab.type("Name of A", "B")
  tab.press("enter")
  expect tab.value("Name of A") == "A"
  tab.type("Name of A", "Mei")
  tab.press("enter")
  expect tab.value("Name of Mei") == "Mei"
}

test "each paddler's timed pieces are counted, and one who has raced can be brought back" {
  var book = squad_of("LRL")
  log(edit book, [piece("AB", "2:00"), piece("CB", "2:01"), piece("CB", "")])
  tab = open_book(book, "squad")
  expect tab.texts(css(".piece-count")) == ["1", "2", "1"]
  tab.click("Remove A")
  expect tab.texts(css(".piece-count")) == ["2", "1"]
  tab.click("Bring back A")
  expect tab.texts(css(".piece-count")) == ["1", "2", "1"]
}

test "a piece that's set aside isn't among a paddler's pieces" {
  var book = squad_of("LRL")
  log(edit book, [piece("AB", "2:00"), piece("CB", "2:01"), piece("CB", "3:01")])
  expect open_book(book, "squad").texts(css(".piece-count")) == ["1", "2", "1"]
}

test "a removal can be undone from its notice, until something else has changed" {
  tab = open_book(squad_of("LR"), "squad")
  tab.click("Remove A")
  tab.click("Undo")
  expect tab.is_visible("Remove A")

  tab.click("Remove A")
  tab.click("B: Either")
  expect not tab.is_visible("Undo")
  tab.click("Undo the last change")
  tab.press("control+z")
  expect tab.texts(css(".tally")) == ["2 paddlers: 1 left, 0 either, 1 right"]
  tab.click("Redo")
  expect not tab.is_visible("Remove A")
}

test "two tabs share the book, and neither can undo the other's work" {
  first = open_book(squad_of("LR"), "squad")
  second = open_tab("/?screen=squad")
  first.click("A: Either")
  second.click("B: Either")
  expect first.texts(css(".tally")) == ["2 paddlers: 0 left, 2 either, 0 right"]
  expect first.is_disabled("Undo the last change")
}

fn has_paddlers(tab: BrowserTab, count: Int) -> Bool {
  tab.texts(css(".tally"))[0].starts_with("{count} paddlers")
}

test "a name with other spaces between its words is taken, whether it's added or renamed to" {
  set_time_limit(120s)
  tab = open_tab("/?screen=squad")
  for names in ["Ka  Ho", "Mei\u{a0}Ling", "Ho\u{3000}Yin", "Amy Lau\nAmy  Lau"] {
    tab.type("Names", names)
    tab.click("Add to the squad")
    expect has_paddlers(tab, 25) and tab.has_text(css("form"), "would be in the book twice")
  }

  enter(tab, "Name of Winnie", "Ka  Ho")
  expect tab.value("Name of Winnie") == "Winnie"
  expect tab.has_text(css(".toast"), "would be in the book twice")
  tab.type("Names", "KaHo, Ka Ho C")
  tab.click("Add to the squad")
  expect has_paddlers(tab, 27)
}

test "a book or a copy that already has Ka Ho twice still opens, and can be put right" {
  set_time_limit(120s)
  twin = `{"id":26,"name":"Ka  Ho","sides":"either","is_away":false,"has_left":false}`
  text = write_backup(sample_book()).replace(`],"sessions"`, ",{twin}],\"sessions\"")
  tab = open_tab("/?screen=squad")
  if each("copy", "saved book") == "copy" {
    open_copy(tab, text.bytes)
  } else {
    tab.store(:unsent, "book", text)
    tab.reload()
  }

  tab.click("Log")
  expect tab.count(css(".session")) == 10
  tab.click("Effects")
  expect boat(tab) == [
    "Ka Ho", "Winnie", "Mei Ling", "Chun Kit", "Tsz Hin", "Carmen", "Fai", "Nok", "Bikash",
    "Marcus", "Jasmine", "Siu Ming", "Priya", "Grace", "Ah Keung", "Lok Yi", "Tom", "Sze Wai",
    "Ka Ho", "Desmond",
  ]

  tab.click("Squad")
  enter(tab, css("#name-26"), "Ka Ho C")
  expect has_paddlers(tab, 26) and tab.value("Name of Ka Ho C") == "Ka Ho C"
  tab.click("Undo the last change")
  tab.click(css("tr:has(#name-26) .ghost"))
  expect has_paddlers(tab, 25) and tab.value("Name of Ka Ho") == "Ka Ho"
}

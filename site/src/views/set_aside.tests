import test_tabs { BrowserTab, css, open_tab }
import ../rules/fixtures { log, march, piece, squad_of }
import ../rules/session { SessionId }
import ../visits { enter, has_safe_places, log_sample_trial, open_book, open_copy }

with test_tabs

const slipped: List<Str> = ["2:03.4", "2:05", "203.4", "2:05"]

// The notice's count and links, which have to be the same on both screens. This ends on Effects.
fn notice(tab: BrowserTab) -> List<Text> {
  shown = ["Next swap", "Effects"].map(screen => {
    tab.click(screen)
    tab.texts(css(".set-aside strong, .set-aside a"))
  })

  expect shown[0] == shown[1]
  shown[1]
}

test "both screens lead to a slip until it's corrected" {
  set_time_limit(120s)
  tab = log_sample_trial(slipped)
  expect notice(tab) == ["2 times are set aside", "Mar 1, 2027 · Ivy or Ho Yin?"]
  expect has_safe_places(tab, 9)

  tab.click(css(".set-aside a"))
  enter(tab, "Time of piece 3", "2:03.4")
  expect notice(tab) == [] and has_safe_places(tab, 8)
}

test "times that are confirmed count, after a reload and in a copy" {
  set_time_limit(120s)
  tab = log_sample_trial(slipped)
  tab.click("That time is right for piece 3")
  expect notice(tab)[0] == "1 time is set aside" and has_safe_places(tab, 9)

  tab.click(css(".set-aside a"))
  tab.click("That time is right for piece 1")
  expect notice(tab) == [] and has_safe_places(tab, 0)
  tab.reload()
  expect notice(tab) == [] and has_safe_places(tab, 0)

  tab.click("Squad")
  tab.click("Download")
  phone = open_tab("/?screen=squad", browser: "phone")
  open_copy(phone, tab.downloads()[0].body)
  expect notice(phone) == [] and has_safe_places(phone, 0)
}

test "the count is of the whole book, with no swap to suggest and during a replay" {
  var book = squad_of("LRLR")
  for times in [["2:00", "2:01", "3:01"], ["2:00", "2:01"], ["2:00", "2:10"]] {
    log(edit book, times.map(time => piece("AB", time)))
  }

  tab = open_book(book, "swap")
  expect tab.is_visible("No swap to suggest")
  expect notice(tab) == ["3 times are set aside", "Mar 1, 2026", "Mar 3, 2026"]
  tab.type("Sessions counted", "0")
  expect tab.is_visible("3 times are set aside")
  tab.click("Mar 3, 2026")
  expect tab.value("Time of piece 2") == "2:10.0"
}

test "a slower direction, or a slower session on the same date, sets nothing aside" {
  crew = "ABCDEFGHIJKLMNOPQRST"
  var book = squad_of("LR".repeat(10))
  log(edit book, [piece(crew, "2:00"), piece(crew, "2:01"), piece(crew, "2:40", direction: :back)])
  log(edit book, [piece(crew, "2:30"), piece(crew, "2:31")])
  book.change_session(SessionId(2), it => it.date = march(1))
  expect notice(open_book(book, "swap")) == []
}

import test_tabs { BrowserTab, css, open_tab, wait }
import ../rules/book { Book }
import ../rules/fixtures { id, log, march, piece, squad_of, trial }
import ../rules/session { SessionId }
import ../rules/stopwatch { Time }
import ../visits { enter_times, has_safe_places, log_sample_trial, open_book }

with test_tabs

fn two_sessions() -> Book {
  var book = squad_of("LRLRLR", rows: 2)
  log(edit book, trial("ABCD", "ABEF"))
  log(edit book, trial("ABCF", "ABEF"))
  book
}

fn names_shown(tab: BrowserTab) -> List<Text> { tab.texts(css(".who")) }

// estimate.tests has C's advantage as 0.681, with a variance of 0.227. Each has half of it, with a
// variance of (0.227 + 0.72) / 4, which makes a margin of 0.80. The scale runs from -2 to 2.
test "each effect is shown with its range, as figures and as a bar" {
  var book = squad_of("LRL", rows: 1)
  log(edit book, trial("AB", "CB"))
  tab = open_book(book, "effects")
  expect names_shown(tab) == ["C", "A"]
  expect tab.texts(css(".effect")) == ["+0.3", "−0.3"]
  expect tab.texts(css(".limits")) == ["−0.5 to +1.1", "−1.1 to +0.5"]
  expect tab.texts(css(".place")) == ["In", "Reserve"]
  expect tab.texts(css(".untested")) == ["B"]

  bar = `.range[aria-label="From −0.5 to +1.1 seconds"]`
  expect tab.attribute(css("{bar} .span"), "style") == "left: 38.5%; right: 21.5%;"
  expect tab.attribute(css("{bar} .dot"), "style") == "left: 58.5%;"
  expect tab.texts(css(".axis span")) == ["−2 s", "0", "+2 s"]
}

test "pairs are reported as groups until a later session splits them" {
  tab = open_book(two_sessions(), "effects")
  expect names_shown(tab) == ["E", "F", "D", "C"] and tab.count(css(".grouped")) == 0

  tab.type("Sessions counted", "1")
  expect tab.texts(css(".as-of")) == ["After session 1 of 2, Mar 1"]
  expect names_shown(tab) == ["E & F", "C & D"] and tab.count(css(".grouped")) == 2
  expect tab.texts(css(".effect")) == ["+0.2", "−0.2"]
  expect tab.texts(css(".untested")) == ["A & B"]
}

test "the replay runs from the first session to the last, and can be paused" {
  tab = open_book(two_sessions(), "effects")
  tab.click("Replay")
  expect tab.texts(css(".untested")) == ["A, B, C, D, E & F"]
  wait(900ms)
  tab.click("Pause")
  wait(2s)
  expect tab.texts(css(".as-of")) == ["After session 1 of 2, Mar 1"]
  tab.click("Replay")
  expect tab.texts(css(".as-of")) == ["After session 2 of 2, Mar 2"] and tab.is_visible("Replay")
}

test "the race crew, its safe places and the bars' colors follow the replay" {
  var book = squad_of("LRLR", rows: 1)
  for _ in 0..6 { log(edit book, trial("AB", "CB")) }
  tab = open_book(book, "effects")
  expect tab.texts(css(".seat.taken")) == ["C (safe)", "B"]
  expect tab.is_visible("A place turns green once it's safe: 1 of 2.")

  // However often two paddlers are swapped, either of them could be the ordinary one.
  expect tab.count(css(".helps, .hinders")) == 0
  tab.type("Sessions counted", "0")
  expect tab.texts(css(".seat.taken")) == ["A", "B"]
}

test "a bar is colored if its whole range is on one side of zero" {
  tab = open_tab("/?screen=effects")
  expect tab.texts(css("tr:has(.helps) .limits"))
    == ["+0.2 to +1.5", "+0.2 to +1.3", "+0.1 to +1.3"]
  expect tab.texts(css("tr:has(.hinders) .who")) == ["Wai Man", "Hei & Yan", "Kelvin"]
}

test "a faster day isn't credited to those who paddled in it" {
  var book = squad_of("LRLR")
  log(edit book, [piece("AB", "2:30"), piece("AB", "2:31")])
  log(edit book, [piece("CD", "1:50"), piece("CD", "1:51")])
  tab = open_book(book, "effects")
  expect names_shown(tab) == [] and tab.texts(css(".untested")) == ["A, B, C & D"]
}

test "no figure changes when one of a day's sessions was twice as slow, even in the replay" {
  figures = [1, 2].map(slowdown => {
    var book = two_sessions()
    log(edit book, trial("ABCD", "ABCF"))
    book.change_session(SessionId(2), it => {
      it.date = march(1)
      for edit each in it.pieces { each.time = each.time.map(time => Time(time * slowdown)) }
    })

    tab = open_book(book, "effects")
    var seen = tab.texts(css(".who, .effect, .limits, .place"))
    tab.type("Sessions counted", "2")
    seen += tab.texts(css(".who, .effect, .limits, .place"))
    tab.click("E")
    seen += tab.texts(css(".outings li"))
    seen.push(tab.attribute(css(".story svg[role=img] polygon"), "points") else panic("no plot"))
    tab.visit("/?screen=log&session=2")
    seen += tab.texts(css(".lesson .number"))
    tab.close()
    seen
  })

  // That's two tables of four rows, two outings, a plot and two lessons.
  expect figures[0].size == 37 and figures[1] == figures[0]
}

test "someone who has left is only shown as part of a group" {
  var book = two_sessions().after_sessions(1)
  for letter in ["A", "C", "D", "E"] { book.remove_paddler(id(letter)) }
  tab = open_book(book, "effects")
  expect names_shown(tab) == ["E & F"] and tab.texts(css(".untested")) == ["B"]
  expect tab.texts(css(".place")) == ["Reserve"]
}

test "a group that's only partly selected says so" {
  var book = squad_of("LLLLR", rows: 1)
  log(edit book, trial("A.BE", "C.DE"))
  expect open_book(book, "effects").texts(css(".who, .place"))
    == ["C & D", "1 of 2 in", "A & B", "Reserve"]
}

// The plot has zero at 90, and 40 to a second. A's range goes from ±0.99 to -0.34 ± 0.80.
test "a paddler's story draws the narrowing range, and links to the swaps behind it" {
  var book = squad_of("LRL")
  log(edit book, trial("AB", "CB"))
  tab = open_book(book, "effects")
  tab.click("A")
  expect tab.texts(css(".summary"))
    == ["−0.3 s in a two-minute race, and very likely from −1.1 to +0.5."]
  expect tab.attribute(css(".story svg[role=img] polyline"), "points") == "44,90 444,104"
  expect tab.attribute(css(".story svg[role=img] polygon"), "points")
    == "44,51 444,72 444,136 44,129"
  expect tab.texts(css(".outings li")) == ["Mar 1 against C 1.0 s slower"]

  tab.click("Close")
  tab.click("C")
  expect tab.texts(css(".outings li")) == ["Mar 1 against A 1.0 s faster"]
  tab.click("Mar 1")
  expect tab.value("Time of piece 1") == "2:01.0"
}

test "a swap between two times that are set aside tests nobody" {
  var book = squad_of("LRL")
  log(edit book, [piece("AB", "2:00"), piece("CB", "2:07.2")])
  expect names_shown(open_book(book, "effects")) == ["A", "C"]

  book.change_session(SessionId(1), it => it.pieces[1].time = 12_730)
  tab = open_book(book, "effects")
  expect names_shown(tab) == [] and tab.texts(css(".untested")) == ["A, B & C"]
}

test "a slip in one time leaves the effects as they'd be without that time" {
  figures = ["203.4", ""].map(third => {
    tab = log_sample_trial(["2:03.4", "2:05", third, "2:05"], browser: "with {third}")
    tab.click("Effects")
    expect tab.texts(css(".water .caption")) == ["A place turns green once it's safe: 9 of 20."]
    expect names_shown(tab)[0] == "Bikash" and tab.texts(css(".effect"))[0] == "+0.9"
    tab.texts(css(".who, .effect, .limits, .place, .seat"))
  })

  expect figures[0] == figures[1]
}

// Each row of the table, as its name, effect, range and place.
fn rows_shown(tab: BrowserTab) -> List<Text> {
  tab.texts(css(".who, .effect, .limits, .place")).chunks(4).map(row => row.join(" | "))
}

// README.md walks through this.
test "the sample's trial gives Ivy the place that Ho Yin had, and leads to another swap" {
  set_time_limit(120s)
  tab = open_tab("/?screen=effects")
  expect has_safe_places(tab, 8)
  tab.click("Next swap")
  expect tab.texts(css("h1")) == ["Try Ivy in place of Ho Yin"]
  expect tab.texts(css(".odds .sides p")) == ["53% Ho Yin", "Ivy 47%"]
  expect tab.texts(css(".legs li")) == ["Out Ho Yin", "Back Ivy", "Out Ivy", "Back Ho Yin"]

  tab.click("Log this trial")
  enter_times(tab, ["2:00", "2:10.5", "1:59", "2:11.5"])
  expect tab.texts(css(".verdict"))[2..]
    == ["1.0 s faster than piece 1", "1.0 s slower than piece 2"]
  expect tab.texts(css(".lesson strong, .lesson .number"))
    == ["Ivy", "−0.5 → −0.2", "Ho Yin", "−0.4 → −0.7"]

  tab.click("Effects")
  expect rows_shown(tab).has("Ivy | −0.2 | −0.7 to +0.4 | In")
  expect rows_shown(tab).has("Ho Yin | −0.7 | −1.2 to −0.2 | Reserve")
  expect has_safe_places(tab, 9)
  tab.click("Next swap")
  expect tab.texts(css("h1")) == ["Try Hei in place of Lok Yi"]
}

test "a very large gap is partly taken for luck, so a bigger win can give a smaller effect" {
  set_time_limit(120s)
  (slower, effect) = each([("2:03", "0.9"), ("2:05", "0.7"), ("2:07", "0.4")])
  tab = open_book(Book(), "squad")
  tab.type("Names", "Amy, Ben, Cho, Dee, Eve, Fay, Gus, Hal, Ian, Joy")
  tab.click("Add to the squad")
  tab.type("Seats to fill", "4 seats")
  tab.click("Next swap")
  expect tab.texts(css("h1")) == ["Try Eve in place of Amy"]

  tab.click("Log this trial")
  enter_times(tab, [slower, "2:00", "2:00", slower])
  tab.click("Effects")
  expect tab.texts(css(".who, .effect")) == ["Eve", "+{effect}", "Amy", "−{effect}"]
}

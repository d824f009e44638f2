import test_tabs { BrowserTab, css, open_tab, role, wait }
import ../rules/book { Book, Rows }
import ../rules/fixtures { id, squad_of }
import ../rules/sample { sample_book }
import ../visits { boat, changes_by_piece, enter, enter_times, open_book, open_copy }

with test_tabs

fn sample_with(choice: Str) -> BrowserTab {
  tab = open_tab("/")
  tab.click(choice)
  tab
}

fn choice(tab: BrowserTab) -> List<Text> { tab.texts(css(".what-to-plan [aria-pressed=true]")) }

fn swaps(tab: BrowserTab) -> List<Text> { tab.texts(css(".odds h3")) }

fn chart(tab: BrowserTab) -> List<Text> {
  tab.texts(css(".chart .paddler")).chunks(swaps(tab).size).map(trip => trip.join(", "))
}

fn crew_of_trip(tab: BrowserTab, trip: Int) -> List<Text> {
  tab.click("Trip {trip}")
  boat(tab)
}

test "the sample's 4 trips have three swaps, each with its odds and their caveats" {
  set_time_limit(120s)
  tab = sample_with("4 trips")
  expect tab.texts(css(".odds")) == [
    "Ivy for Ho Yin 53% Ho Yin Ivy 47% They share row 5 left.",
    "Hei for Lok Yi 75% Lok Yi Hei 25% Lok Yi has row 8 right, and Hei row 7 left. Bikash crosses between those seats. Hei has only been tested together with Yan.",
    "Yan for Nok 72% Nok Yan 28% They share row 4 right. Yan has only been tested together with Hei.",
  ]

  expect chart(tab)
    == ["Ho Yin, Lok Yi, Nok", "Ivy, Hei, Nok", "Ivy, Lok Yi, Yan", "Ho Yin, Hei, Yan"]
  expect tab.texts(css(".others"))
    == ["Everyone else in the boat paddles every trip. Ashore throughout: Wai Man & Kelvin."]
  expect tab.count(css(".fewer")) == 0
}

test "the boat shows any trip, and the changes lead from each to the next" {
  set_time_limit(120s)
  tab = sample_with("4 trips")
  for at, marked in [
    "Nok, Ho Yin, Bikash, Lok Yi",
    "Nok, Ivy, Hei, Bikash",
    "Yan, Ivy, Bikash, Lok Yi",
    "Yan, Ho Yin, Hei, Bikash",
  ] {
    crew = crew_of_trip(tab, at + 1)
    expect crew.size == 20 and not crew.has("Wai Man") and not crew.has("Kelvin")
    expect [7, 8, 12, 15].map(seat => crew[seat]).join(", ") == marked
    expect tab.texts(css(".seat.marked")).join(", ") == marked
  }

  expect tab.texts(css(".stop")) == [
    "Between trips 1 and 2 Ho Yin & Lok Yi get out. Bikash crosses to row 8 right. Ivy gets in at row 5 left. Hei gets in at row 7 left.",
    "Between trips 2 and 3 Nok & Hei get out. Bikash crosses to row 7 left. Yan gets in at row 4 right. Lok Yi gets in at row 8 right.",
    "Between trips 3 and 4 Ivy & Lok Yi get out. Bikash crosses to row 8 right. Ho Yin gets in at row 5 left. Hei gets in at row 7 left.",
  ]
}

test "only One swap says that nobody gets the fresher crew, and how far a range will narrow" {
  set_time_limit(120s)
  tab = open_tab("/")
  for each in ["4 trips", "6 trips", "One swap"] {
    tab.click(each)
    for word in ["fresher", "narrow"] { expect tab.screen().contains(word) == (each == "One swap") }
  }
}

test "a practice fits a phone, even with a long name" {
  set_time_limit(120s)
  var book = sample_book()
  book.rename(id("I"), each("Ho Yin", "Maximiliana Wolfeschlegelsteinhausen"))
  tab = open_book(book, "swap")
  for (width, each) in [(390, "4 trips"), (390, "6 trips"), (360, "6 trips")] {
    tab.resize(width, 800)
    tab.click(each)
    for part in ["html", ".chart", ".water"] { expect not tab.overflows_horizontally(css(part)) }
    expect tab.bounding_box(css("table")).width <= F64(width)
  }

  tab.click("Log this practice")
  expect not tab.overflows_horizontally(css("html"))
}

test "6 trips add a fourth swap with a crosser of its own, and end with the crew that began" {
  set_time_limit(120s)
  tab = sample_with("6 trips")
  expect swaps(tab) == ["Ivy for Ho Yin", "Hei for Lok Yi", "Yan for Nok", "Wai Man for Ka Ho"]
  expect tab.texts(css(".odds"))[3]
    == "Wai Man for Ka Ho 82% Ka Ho Wai Man 18% Ka Ho has row 1 left, and Wai Man row 7 right. Grace crosses between those seats. Ka Ho hasn't been tested yet."
  expect tab.texts(css(".how"))[1].ends_with("Bikash crosses between those seats.")
  expect chart(tab) == [
    "Ho Yin, Lok Yi, Nok, Ka Ho",
    "Ivy, Hei, Yan, Ka Ho",
    "Ivy, Lok Yi, Yan, Wai Man",
    "Ho Yin, Hei, Yan, Wai Man",
    "Ivy, Hei, Nok, Wai Man",
    "Ho Yin, Lok Yi, Nok, Ka Ho",
  ]

  expect crew_of_trip(tab, 1) == crew_of_trip(tab, 6) and tab.count(css(".stop")) == 5
  tab.click("4 trips")
  expect tab.is_visible("Crew for trip 1")
}

test "the choice starts on One swap, and is kept through a reload and in a copy" {
  set_time_limit(120s)
  tab = open_tab("/")
  expect choice(tab) == ["One swap"]
  tab.click("6 trips")
  tab.reload()
  expect choice(tab) == ["6 trips"]
  tab.click("Squad")
  tab.click("Download")

  phone = open_tab("/?screen=squad", browser: "phone")
  open_copy(phone, tab.downloads()[0].body)
  phone.click("Next swap")
  expect choice(phone) == ["6 trips"] and swaps(phone).size == 4
  phone.click("One swap")
  expect phone.texts(css("h1")) == ["Try Ivy in place of Ho Yin"]
  phone.click("Undo the last change")
  expect choice(phone) == ["6 trips"]
}

test "the close call that's pressed comes first" {
  set_time_limit(120s)
  tab = sample_with("4 trips")
  tab.click(css(".call strong", text: "Ivy for Carmen"))
  expect swaps(tab) == ["Ivy for Carmen", "Hei for Ho Yin", "Yan for Lok Yi"]
  expect not tab.screen().contains("crosses") and tab.is_focused(css("h1"))
}

test "with three away, the sample has fewer swaps, and keeps all six trips" {
  set_time_limit(120s)
  tab = sample_with("6 trips")
  for name in ["Bikash", "Fai", "Grace"] {
    tab.type("Away next practice", name)
    tab.click(role(:option, name))
  }

  tab.press("escape")
  expect swaps(tab) == ["Ivy for Ho Yin", "Hei for Lok Yi"] and chart(tab).size == 6
  expect tab.has_text(css(".fewer"), "fewer swaps than the 4 that there's room for")
  expect tab.texts(css(".others")) == ["Everyone else in the boat paddles every trip."]
  for trip in 1..=6 {
    crew = crew_of_trip(tab, trip)
    expect crew.size == 20 and ["Kelvin", "Wai Man", "Yan"].all(name => crew.has(name))
    expect not ["Bikash", "Fai", "Grace"].any(name => crew.has(name))
  }
}

// Gives "AB CD" for a boat with A and B on the left, whatever their rows.
fn sides(tab: BrowserTab, trip: Int) -> Text {
  crew = crew_of_trip(tab, trip)
  [0, 1].map(side => crew.chunks(2).map(row => row[side]).sorted().join("")).join(" ")
}

test "a pair who can't paddle on one side need a crosser of their own" {
  set_time_limit(120s)
  tab = open_book(squad_of("LLRERR", rows: 2), "swap")
  tab.click("4 trips")
  expect swaps(tab) == ["E for A", "F for C"]
  expect tab.texts(css(".how")).map(how => how.contains("D crosses")) == [true, false]
  expect [1, 2, 3, 4].map(trip => sides(tab, trip)) == ["AB CD", "BD EF", "BD CE", "AB DF"]

  tab.click("Squad")
  tab.click("C: Either")
  tab.click("Next swap")
  expect swaps(tab) == ["E for A", "F for B"] and sides(tab, 2) == "CD EF"
}

test "with one swap, two trips in a row may have the same crew" {
  set_time_limit(120s)
  tab = open_book(squad_of("LRL", rows: 1), "swap")
  tab.click("4 trips")
  expect tab.texts(css("h1")) == ["Try 1 swap in 4 trips"] and chart(tab) == ["A", "C", "C", "A"]
  expect tab.texts(css(".stop"))[1] == "Between trips 2 and 3 Everyone stays put."
}

test "with no swap to try, the screen is the same whatever was chosen" {
  var book = each([Book(), squad_of("LRLR")])
  screen = open_book(book, "swap").screen()
  book.trips = :six
  expect open_book(book, "swap").screen() == screen and not screen.contains("trips")
}

test "half of a practice leaves groups, and the whole of it tells everyone in its swaps apart" {
  set_time_limit(120s)
  var book = Book()
  for number in 1..=24 { book.add_paddler("P{number}", :either) }
  tab = open_book(book, "swap")
  tab.click("4 trips")
  expect swaps(tab) == ["P21 for P1", "P22 for P2", "P23 for P3"]
  tab.click("Log this practice")
  enter_times(tab, ["2:00", "2:10", "1:59", "2:09"])
  tab.click("Effects")
  expect tab.texts(css(".who, .effect")) == ["P21 & P22", "+0.2", "P1 & P2", "−0.2"]
  expect tab.count(css(".grouped")) == 2

  tab.back()
  enter_times(tab, ["2:01.5", "2:11.5", "2:01", "2:11"], first: 5)
  tab.click("Effects")
  expect tab.texts(css(".who, .effect")).join(" ")
    == "P22 +0.5 P3 +0.4 P21 +0.1 P1 −0.1 P23 −0.4 P2 −0.5"
  expect tab.count(css(".grouped")) == 0
  expect tab.texts(css(".untested")) == ["{List.filled_by(17, at => "P{at + 4}").join(", ")} & P24"]
}

test "a practice is logged as one session for today, in the seats that were drawn" {
  set_time_limit(120s)
  (count, note) = each([
    (4, "Ivy for Ho Yin, Hei for Lok Yi, Yan for Nok"),
    (6, "Ivy for Ho Yin, Hei for Lok Yi, Yan for Nok, Wai Man for Ka Ho"),
  ])

  tab = sample_with("{count} trips")
  crews = List.filled_by(count, at => crew_of_trip(tab, at + 1))
  tab.click("Log this practice")
  expect tab.value("Date") == "2027-03-01" and tab.value("Note") == note
  expect tab.count(css(".piece")) == 2 * count
  for at in 0..2 * count {
    tab.focus("Time of piece {at + 1}")
    expect tab.value("Direction of piece {at + 1}") == ["out", "back"][at % 2]
    expect boat(tab) == crews[at / 2]
  }

  tab.click("All sessions")
  expect tab.count(css(".session")) == 11
}

test "the session gives Next swap's changes until a piece is timed, and follows an edit" {
  set_time_limit(120s)
  tab = sample_with("4 trips")
  told =
    [2, 3, 4].map(trip => tab.texts(css("[aria-label='Changes for trip {trip}'] li")).join(" "))
  expect told.all(changes => changes.contains("Bikash crosses"))
  tab.click("Log this practice")
  expect changes_by_piece(tab) == ["", "", told[0], "", told[1], "", told[2], ""]
  enter_times(tab, ["2:00", "2:10", "1:59", "2:09"])
  expect changes_by_piece(tab) == ["", "", "", "", told[1], "", told[2], ""]

  tab.focus("Time of piece 5")
  tab.click("row 1 left: Ka Ho")
  tab.click("Kelvin ashore")
  expect changes_by_piece(tab)[4..] == [
    "Ka Ho, Nok & Hei get out. Bikash crosses to row 7 left. Kelvin gets in at row 1 left. Yan gets in at row 4 right. Lok Yi gets in at row 8 right.",
    "Kelvin gets out. Ka Ho gets in at row 1 left.",
    told[2],
    "",
  ]
}

fn ways_to_log(tab: BrowserTab) -> List<Text> {
  ["Log this trial", "Log this practice", "Enter the times", "Start a new session"]
    .filter(label => tab.is_visible(label))
    .map(label => "{label}")
}

test "a practice with no times waits for its own choice, until a seat in it is changed" {
  set_time_limit(120s)
  tab = sample_with("4 trips")
  plan = tab.texts(css(".odds, .paddler, .stop, .seat"))
  tab.click("Log this practice")
  tab.click("Next swap")
  expect tab.texts(css(".odds, .paddler, .stop, .seat")) == plan
  for (each, way) in [
    ("6 trips", "Log this practice"),
    ("One swap", "Log this trial"),
    ("4 trips", "Enter the times"),
  ] {
    tab.click(each)
    expect ways_to_log(tab) == [way]
  }

  wait(7 * 24h)
  tab.click("Enter the times")
  expect tab.value("Date") == "2027-03-08" and tab.address() == "/?screen=log&session=11"
  tab.focus("Time of piece 8")
  tab.click("row 1 left: Ka Ho")
  tab.click("Kelvin ashore")
  tab.click("All sessions")
  expect tab.count(css(".session")) == 11
  tab.click("Next swap")
  expect ways_to_log(tab) == ["Log this practice"]
}

test "a practice whose first trip is timed can be finished or begun again, on that day only" {
  set_time_limit(120s)
  tab = sample_with("4 trips")
  tab.click("Log this practice")
  enter_times(tab, ["2:00", "2:10"])
  tab.click("Next swap")
  expect ways_to_log(tab) == ["Enter the times", "Start a new session"]
  tab.click("Enter the times")
  expect tab.value("Time of piece 2") == "2:10.0"

  tab.back()
  tab.click("Start a new session")
  expect tab.address() == "/?screen=log&session=12" and tab.count(css(".piece")) == 8
  tab.click("Delete the session")
  wait(24h)
  tab.click("Next swap")
  expect ways_to_log(tab) == ["Log this practice"]
}

// In this practice, Nok crosses to row 1 left for the last trip.
fn time_one_of_4_trips_without_yan() -> BrowserTab {
  tab = sample_with("4 trips")
  tab.type("Away next practice", "Yan")
  tab.click(role(:option, "Yan"))
  tab.press("escape")
  expect crew_of_trip(tab, 4)[0] == "Nok"
  tab.click("Log this practice")
  enter_times(tab, ["2:00", "2:10"])
  tab
}

// Who has row 1 left, row 4 right, row 7 left and row 8 right.
fn in_crossers_seats(tab: BrowserTab) -> Text {
  crew = boat(tab)
  [0, 7, 12, 15].map(seat => crew[seat]).join(", ")
}

test "after 4 trips, One swap and the race crew have a crosser in the seat that they began in" {
  set_time_limit(120s)
  tab = time_one_of_4_trips_without_yan()
  tab.click("Next swap")
  for place in ["One swap", "Effects"] {
    tab.click(place)
    expect in_crossers_seats(tab) == "Ka Ho, Nok, Bikash, Lok Yi"
  }
}

test "with one piece more, a session isn't in trips, so the race crew goes by the last seats" {
  set_time_limit(120s)
  tab = time_one_of_4_trips_without_yan()
  tab.click("Effects")
  expect in_crossers_seats(tab) == "Ka Ho, Nok, Bikash, Lok Yi"
  tab.back()
  tab.click("Add a piece")
  tab.click("Effects")
  expect in_crossers_seats(tab) == "Nok, Lok Yi, Ka Ho, Bikash"
  tab.click("Undo the last change")
  expect in_crossers_seats(tab) == "Ka Ho, Nok, Bikash, Lok Yi"
}

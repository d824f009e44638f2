import test_tabs { BrowserTab, css, open_tab, role }
import ../rules/fixtures { squad_of }
import ../visits { boat, enter, enter_times, has_safe_places, open_book, open_copy, press_keys }

with test_tabs

fn name_strokes(tab: BrowserTab, left: Str, right: Str) {
  tab.click("Squad")
  tab.type("Left stroke", left)
  tab.type("Right stroke", right)
}

fn sample_with_strokes(left: Str, right: Str) -> BrowserTab {
  tab = open_tab("/")
  name_strokes(tab, left, right)
  tab
}

// The names that the two lists show as chosen.
fn strokes(tab: BrowserTab) -> List<Text> {
  tab.click("Squad")
  ["Left", "Right"].flat_map(side => {
    tab.texts(css(".{side.lower_ascii()}-stroke option[value='{tab.value("{side} stroke")}']"))
  })
}

test "the strokes start as Nobody, and are kept through a reload and in a copy" {
  set_time_limit(120s)
  tab = open_tab("/")
  expect strokes(tab) == ["Nobody", "Nobody"]
  name_strokes(tab, "Ka Ho", "Winnie")
  tab.reload()
  expect strokes(tab) == ["Ka Ho", "Winnie"]
  tab.click("Download")

  phone = open_tab("/?screen=squad", browser: "phone")
  open_copy(phone, tab.downloads()[0].body)
  expect strokes(phone) == ["Ka Ho", "Winnie"]
  phone.type("Left stroke", "Nobody")
  expect strokes(phone) == ["Nobody", "Winnie"]
  phone.click("Undo the last change")
  expect strokes(phone) == ["Ka Ho", "Winnie"]
  phone.click("Start again")
  phone.click("Replace")
  expect strokes(phone) == ["Nobody", "Nobody"]
}

test "a stroke follows a new name, and a removal leaves Nobody unless it's undone" {
  set_time_limit(120s)
  tab = sample_with_strokes("Ka Ho", "Winnie")
  enter(tab, "Name of Winnie", "Win")
  expect strokes(tab) == ["Ka Ho", "Win"]
  tab.click("Remove Win")
  expect strokes(tab) == ["Ka Ho", "Nobody"]
  tab.click("Undo the last change")
  expect strokes(tab) == ["Ka Ho", "Win"] and tab.is_visible("Remove Win")
  tab.click("Remove Win")
  tab.click("Bring back Win")
  expect strokes(tab) == ["Ka Ho", "Nobody"]
}

test "a stroke who's named as the other leaves Nobody in their first seat" {
  set_time_limit(120s)
  tab = sample_with_strokes("Tsz Hin", "Tsz Hin")
  expect strokes(tab) == ["Nobody", "Tsz Hin"]
  tab.click("Undo the last change")
  expect strokes(tab) == ["Tsz Hin", "Nobody"]
}

test "only those who can paddle on a side can be its stroke, and the page says when one can't" {
  tab = open_book(squad_of("LRE"), "squad")
  expect tab.texts(css(".left-stroke option")) == ["Nobody", "A", "C"]
  expect tab.texts(css(".right-stroke option")) == ["Nobody", "B", "C"]
  name_strokes(tab, "A", "B")
  tab.click("A: Either")
  expect strokes(tab) == ["A", "B"] and not tab.is_visible("Undo")
  tab.click("A: Right")
  expect strokes(tab) == ["Nobody", "B"] and tab.is_visible("A is no longer the left stroke.")
  tab.click("Undo")
  expect strokes(tab) == ["A", "B"]
}

test "two tabs can each name a stroke" {
  first = open_book(squad_of("EE"), "squad")
  second = open_tab("/?screen=squad")
  first.type("Left stroke", "A")
  second.type("Right stroke", "B")
  expect strokes(first) == ["A", "B"]
  first.type("Right stroke", "A")
  expect strokes(second) == ["Nobody", "A"]
}

fn race_crew(tab: BrowserTab) -> List<Text> {
  tab.click("Effects")
  boat(tab)
}

fn suggestion(tab: BrowserTab) -> Text {
  tab.click("Next swap")
  tab.texts(css("h1")).join("")
}

test "a name that the keys only pass isn't named, and the one that they end on takes one Undo" {
  set_time_limit(120s)
  tab = sample_with_strokes("Tsz Hin", "Nobody")
  press_keys(tab, "Right stroke", "down down down down tab")
  expect strokes(tab) == ["Tsz Hin", "Carmen"] and race_crew(tab)[..2] == ["Tsz Hin", "Carmen"]
  tab.click("Undo the last change")
  expect strokes(tab) == ["Tsz Hin", "Nobody"]

  press_keys(tab, "Right stroke", "down down down tab")
  expect strokes(tab) == ["Nobody", "Tsz Hin"]
  press_keys(tab, "Left stroke", "T o m tab")
  expect strokes(tab) == ["Tom", "Tsz Hin"]
  tab.reload()
  expect strokes(tab) == ["Tom", "Tsz Hin"]
}

test "naming the sample's own strokes makes their places safe, and changes nothing else on Effects" {
  set_time_limit(120s)
  tab = open_tab("/")
  crew = race_crew(tab)
  findings = tab.texts(css(".findings, .untested"))
  expect has_safe_places(tab, 8)

  name_strokes(tab, "Ka Ho", "Winnie")
  expect race_crew(tab) == crew and has_safe_places(tab, 10)
  expect tab.texts(css(".findings, .untested")) == findings
  expect tab.has_text(css(".untested"), "Ka Ho") and tab.has_text(css(".untested"), "Winnie")
  expect suggestion(tab) == "Try Ivy in place of Ho Yin"
}

test "the strokes have row 1 in all six trips, and in all twelve pieces once they're logged" {
  set_time_limit(120s)
  tab = sample_with_strokes("Ka Ho", "Winnie")
  tab.click("Next swap")
  tab.click("6 trips")
  expect tab.texts(css(".odds h3"))
    == ["Ivy for Ho Yin", "Hei for Lok Yi", "Yan for Nok", "Wai Man for Jasmine"]
  expect tab.texts(css(".odds .sides p"))[7] == "Wai Man 18%"
  for trip in 1..=6 {
    tab.click("Trip {trip}")
    expect boat(tab)[..2] == ["Ka Ho", "Winnie"]
  }

  tab.click("Log this practice")
  for number in 1..=12 {
    tab.focus("Time of piece {number}")
    expect boat(tab)[..2] == ["Ka Ho", "Winnie"]
  }
}

test "a slow stroke has a safe place in the race crew, even during a replay" {
  set_time_limit(120s)
  tab = sample_with_strokes("Kelvin", "Nobody")
  crew = race_crew(tab)
  expect crew[0] == "Kelvin" and crew[2..].has("Ka Ho") and not crew.has("Ho Yin")
  expect has_safe_places(tab, 7) and tab.texts(css(".seat.taken"))[0] == "Kelvin (safe)"
  lines = tab.texts(css(".who, .effect, .place")).chunks(3).map(line => line.join(" "))
  expect lines.has("Kelvin −1.0 In")
  expect lines.any(line => line.starts_with("Ho Yin") and line.ends_with("Reserve"))
  tab.type("Sessions counted", "0")
  expect tab.is_visible("Before the first session") and boat(tab)[0] == "Kelvin"

  expect suggestion(tab) == "Try Ho Yin in place of Lok Yi"
  expect tab.texts(css(".odds .sides p"))[1] == "Ho Yin 42%"
  tab.click("4 trips")
  expect tab.texts(css(".odds h3")) == ["Ho Yin for Lok Yi", "Ivy for Carmen", "Hei for Nok"]
}

test "Next swap fills the seat of a stroke who can't come, and the race crew keeps them" {
  set_time_limit(120s)
  tab = sample_with_strokes("Ka Ho", "Winnie")
  tab.click("Next swap")
  tab.type("Away next practice", "Ka Ho")
  tab.click(role(:option, "Ka Ho"))
  tab.press("escape")
  expect suggestion(tab) == "Try Ivy in place of Ho Yin"
  for choice in ["With Ho Yin", "With Ivy"] {
    tab.click(choice)
    expect boat(tab).size == 20 and boat(tab)[1] == "Winnie" and not boat(tab).has("Ka Ho")
  }

  expect race_crew(tab)[0] == "Ka Ho" and strokes(tab) == ["Ka Ho", "Winnie"]
  tab.click("Next swap")
  tab.click(css(".chip-remove"))
  for choice in ["With Ho Yin", "With Ivy"] {
    tab.click(choice)
    expect boat(tab)[..2] == ["Ka Ho", "Winnie"]
  }
}

// Close calls are only listed when there are several.
test "a stroke is in no close call, even if that leaves no swap to suggest" {
  set_time_limit(120s)
  tab = open_book(squad_of("LLLRR"), "squad")
  tab.type("Seats to fill", "4 seats")
  tab.type("Left stroke", "C")
  expect race_crew(tab) == ["C", "D", "A", "E"]
  expect suggestion(tab) == "Try B in place of A" and tab.count(css(".call")) == 0
  expect tab.texts(css(".how")) == ["They share row 2 left, and everyone else stays put."]

  tab.click("Squad")
  tab.type("Seats to fill", "2 seats")
  expect race_crew(tab) == ["C", "D"]
  expect suggestion(tab) == "Try E in place of D" and tab.count(css(".call")) == 0

  name_strokes(tab, "C", "E")
  expect race_crew(tab) == ["C", "E"]
  expect suggestion(tab) == "No seat is contested" and tab.count(css(".about-strokes")) == 1
}

test "with no crew, Next swap mentions the strokes only if there are any" {
  tab = open_book(squad_of("LE"), "swap")
  expect boat(tab) == ["A", "B"] and tab.count(css(".about-strokes")) == 0
  name_strokes(tab, "B", "Nobody")
  expect suggestion(tab) == "Start with your squad" and tab.count(css(".about-strokes")) == 1
}

test "the Log takes anyone in a stroke's seat, and the stroke still has it in the race crew" {
  set_time_limit(120s)
  tab = sample_with_strokes("Ka Ho", "Winnie")
  tab.click("Next swap")
  tab.click("Log this trial")
  tab.focus("Time of piece 1")
  tab.click("row 1 left: Ka Ho")
  tab.click("Kelvin ashore")
  expect boat(tab)[0] == "Kelvin" and strokes(tab) == ["Ka Ho", "Winnie"]

  tab.back()
  enter_times(tab, ["2:00", "2:10", "2:01", "2:11"])
  expect race_crew(tab)[0] == "Ka Ho"
}

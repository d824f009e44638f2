import test_tabs { BrowserTab, css, open_tab, role }
import ../rules/fixtures { squad_of }
import ../visits { enter, open_book, open_copy }

with test_tabs

fn name_strokes(tab: BrowserTab, left: Str, right: Str) {
  tab.click("Squad")
  tab.type("Left stroke", left)
  tab.type("Right stroke", right)
}

fn sample_with_strokes(left: Str, right: Str) -> BrowserTab {
  tab = open_tab("/")
  name_strokes(tab, left, right)
  tab
}

// The names that the two lists show as chosen.
fn strokes(tab: BrowserTab) -> List<Text> {
  tab.click("Squad")
  ["Left", "Right"].flat_map(side => {
    tab.texts(css(".{side.lower_ascii()}-stroke option[value='{tab.value("{side} stroke")}']"))
  })
}

test "the strokes start as Nobody, and are kept through a reload and in a copy" {
  set_time_limit(120s)
  tab = open_tab("/")
  expect strokes(tab) == ["Nobody", "Nobody"]
  name_strokes(tab, "Ka Ho", "Winnie")
  tab.reload()
  expect strokes(tab) == ["Ka Ho", "Winnie"]
  tab.click("Download")

  phone = open_tab("/?screen=squad", browser: "phone")
  open_copy(phone, tab.downloads()[0].body)
  expect strokes(phone) == ["Ka Ho", "Winnie"]
  phone.type("Left stroke", "Nobody")
  expect strokes(phone) == ["Nobody", "Winnie"]
  phone.click("Undo the last change")
  expect strokes(phone) == ["Ka Ho", "Winnie"]
  phone.click("Start again")
  phone.click("Replace")
  expect strokes(phone) == ["Nobody", "Nobody"]
}

test "a stroke follows a new name, and a removal leaves Nobody unless it's undone" {
  set_time_limit(120s)
  tab = sample_with_strokes("Ka Ho", "Winnie")
  enter(tab, "Name of Winnie", "Win")
  expect strokes(tab) == ["Ka Ho", "Win"]
  tab.click("Remove Win")
  expect strokes(tab) == ["Ka Ho", "Nobody"]
  tab.click("Undo the last change")
  expect strokes(tab) == ["Ka Ho", "Win"] and tab.is_visible("Remove Win")
  tab.click("Remove Win")
  tab.click("Bring back Win")
  expect strokes(tab) == ["Ka Ho", "Nobody"]
}

test "a stroke who's named as the other leaves Nobody in their first seat" {
  set_time_limit(120s)
  tab = sample_with_strokes("Tsz Hin", "Tsz Hin")
  expect strokes(tab) == ["Nobody", "Tsz Hin"]
  tab.click("Undo the last change")
  expect strokes(tab) == ["Tsz Hin", "Nobody"]
}

test "only those who can paddle on a side can be its stroke, and the page says when one can't" {
  tab = open_book(squad_of("LRE"), "squad")
  expect tab.texts(css(".left-stroke option")) == ["Nobody", "A", "C"]
  expect tab.texts(css(".right-stroke option")) == ["Nobody", "B", "C"]
  name_strokes(tab, "A", "B")
  tab.click("A: Either")
  expect strokes(tab) == ["A", "B"] and not tab.is_visible("Undo")
  tab.click("A: Right")
  expect strokes(tab) == ["Nobody", "B"] and tab.is_visible("A is no longer the left stroke.")
  tab.click("Undo")
  expect strokes(tab) == ["A", "B"]
}

test "two tabs can each name a stroke" {
  first = open_book(squad_of("EE"), "squad")
  second = open_tab("/?screen=squad")
  first.type("Left stroke", "A")
  second.type("Right stroke", "B")
  expect strokes(first) == ["A", "B"]
  first.type("Right stroke", "A")
  expect strokes(second) == ["Nobody", "A"]
}

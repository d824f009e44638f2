// Saving a field can move what's below it, just as the coach is pressing there.
import json
import test_tabs { BrowserTab, css, open_blank_tab, role }
import ../rules/fixtures { log, piece, squad_of }
import ../visits { enter_times, press_keys }

with test_tabs

type Device = mouse | touch

fn Device.press(self, tab: BrowserTab, target: Str) {
  if self == :touch { tab.tap(target) } else { tab.click(target) }
}

fn Device.open(self) -> BrowserTab {
  tab = open_blank_tab()
  if self == :touch { tab.add_touch_screen() }
  tab.resize(if self == :touch { 390 } else { 1280 }, 900)
  tab.visit("/")

  // This moves the test to Chromium, since only a browser with a layout can miss a control.
  expect not tab.overflows_horizontally(css("html"))
  tab
}

// Logs the sample's trial, and enters its first times.
fn Device.log_trial(self, times: [Str]) -> BrowserTab {
  tab = @open()
  tab.click("Log this trial")
  enter_times(tab, times)
  tab
}

test "Add a piece takes the first press after the last time is typed" {
  set_time_limit(120s)
  device = each(Device.all)
  tab = device.log_trial(["2:01", "2:05", "2:02"])
  tab.type("Time of piece 4", "2:06")
  device.press(tab, "Add a piece")
  expect tab.value("Time of piece 4") == "2:06.0" and tab.count(css(".piece")) == 5
  expect tab.value("Direction of piece 5") == "out"
}

test "a later piece's More and Crew take the first press after a time is typed" {
  set_time_limit(120s)
  device = each(Device.all)
  tab = device.log_trial(["2:01"])
  tab.type("Time of piece 2", "2:05")
  if each("More", "Crew") == "More" {
    device.press(tab, "More for piece 3")
    expect tab.count(role(:menuitem)) == 2
  } else {
    device.press(tab, "Crew of piece 3: Ivy for Ho Yin")
    expect tab.is_focused(css("#lineup")) and tab.is_visible("Crew for piece 3")
  }

  expect tab.value("Time of piece 2") == "2:05.0"
}

test "Undo takes back a time that's only been typed, and Redo gives it again" {
  set_time_limit(120s)
  device = each(Device.all)
  tab = device.log_trial(["2:07", "2:05", "2:01"])
  tab.type("Time of piece 4", "2:05")
  device.press(tab, "Undo the last change")
  expect tab.value("Time of piece 4") == "" and tab.value("Time of piece 3") == "2:01.0"
  tab.press("control+shift+z")
  expect tab.value("Time of piece 4") == "2:05.0"
}

test "a press on the bare page saves a time and takes the focus, and the shortcuts still work" {
  set_time_limit(120s)
  device = each(Device.all)
  tab = device.log_trial([])
  tab.type("Time of piece 1", "2:05")
  device.press(tab, css("h1"))
  expect tab.value("Time of piece 1") == "2:05.0" and tab.count(css(":focus")) == 0
  tab.press("control+z")
  expect tab.value("Time of piece 1") == ""
}

// Typing that makes the session taller or shorter when it's saved or refused.
table Resizing | field: Str          | keys: Str {
  time         | "Time of piece 2"   | "2 : 0 5"
  not_a_time   | "Time of piece 2"   | "2 : 7"
  meters       | "Meters in piece 1" | "end backspace"
  date         | "Date"              | "0 3 0 1 2 0 2 7"
}

fn controls() -> List<Text> {
  [
    "Add a piece",
    "More for piece 3",
    "Crew of piece 3: Starting crew",
    "That time is right for piece 4",
    "Meters in piece 4",
    "Next piece",
    "row 1 left: A",
    "All sessions",
    css(".pieces li:nth-child(3) > button"),
    css(".pieces li:nth-child(3) .position"),
  ]
}

// The saved book, the screen and the name of what has the focus, after a press in a fresh session.
fn outcome(tab: BrowserTab, resizing: Resizing, then: fn()) -> (Text?, Text, Text) {
  var book = squad_of("LRLR")
  log(edit book, [
    piece("AB", "2:01"),
    piece("AD", "", direction: :back),
    piece("AB", "2:02"),
    piece("AB", "3:00"),
    piece("AB", "2:00"),
  ])
  tab.store(:unsent, "book", json.encode(book))
  tab.visit("/?screen=log&session=1")
  press_keys(tab, resizing.field, resizing.keys)
  then()
  focus = if tab.count(css(":focus")) == 0 { "" } else { tab.name_of(css(":focus")) }
  (tab.stored(:unsent, "book"), tab.screen(), focus)
}

test "any press after typing does what it would have done after Enter" {
  set_time_limit(5m)
  (device, resizing) = (each(Device.all), each(Resizing.all))
  tab = device.open()
  for control in controls() {
    after_enter = outcome(tab, resizing, () => {
      tab.press("enter")

      // Enter in a time also moves on to the next piece, and so would the boat.
      tab.focus(resizing.field)
      device.press(tab, control)
    })

    expect outcome(tab, resizing, () => device.press(tab, control)) == after_enter
  }
}

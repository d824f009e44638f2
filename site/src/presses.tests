// Saving a field can move what's below it, just as the coach is pressing there.
import test_tabs { BrowserTab, css, open_blank_tab, role }
import ./visits { enter }

with test_tabs

type Device = mouse | touch

fn Device.press(self, tab: BrowserTab, target: Str) {
  if self == :touch { tab.tap(target) } else { tab.click(target) }
}

// Logs the sample's trial, and enters its first times.
fn Device.log_trial(self, times: [Str], browser: Str = "tab") -> BrowserTab {
  tab = open_blank_tab(browser: browser)
  if self == :touch { tab.add_touch_screen() }
  tab.resize(if self == :touch { 390 } else { 1280 }, 900)
  tab.visit("/")
  tab.click("Log this trial")

  // Only a browser with a layout can miss a control.
  expect not tab.overflows_horizontally(css("html"))
  for at, time in times { enter(tab, "Time of piece {at + 1}", time) }
  tab
}

test "Add a piece takes the first press after the last time is typed" {
  set_time_limit(120s)
  device = each(Device.all)
  tab = device.log_trial(["2:01", "2:05", "2:02"])
  tab.type("Time of piece 4", "2:06")
  device.press(tab, "Add a piece")
  expect tab.value("Time of piece 4") == "2:06.0" and tab.count(css(".piece")) == 5
  expect tab.value("Direction of piece 5") == "out"
}

test "a later piece's More and Crew take the first press after a time is typed" {
  set_time_limit(120s)
  device = each(Device.all)
  tab = device.log_trial(["2:01"])
  tab.type("Time of piece 2", "2:05")
  if each("More", "Crew") == "More" {
    device.press(tab, "More for piece 3")
    expect tab.count(role(:menuitem)) == 2
  } else {
    device.press(tab, "Crew of piece 3: Ivy for Ho Yin")
    expect tab.is_focused(css("#lineup")) and tab.is_visible("Crew for piece 3")
  }

  expect tab.value("Time of piece 2") == "2:05.0"
}

// Fields in which the keys pass through other values on the way to the one that's meant.
import test_tabs { BrowserTab, css, open_tab, role }
import ./visits { log_sample_trial, press_keys }

with test_tabs

fn type_date(tab: BrowserTab, digits: Str) {
  press_keys(tab, "Date", digits.chars.list().map(digit => "{digit}").join(" "))
}

const undo = "Undo the last change"

test "a date that's refused leaves the saved one, and a good one takes one Undo" {
  set_time_limit(120s)
  tab = open_tab("/?screen=log&session=10")
  type_date(tab, "04312026")
  tab.click("Note")
  expect tab.has_text(role(:alert), "Date: ")
  expect tab.value("Date") == "2026-05-31" and tab.is_disabled(undo)
  tab.reload()
  tab.click("All sessions")
  expect tab.texts(css(".when"))[0].starts_with("May 31, 2026")

  tab.click(css(".session", showing: "May 31, 2026"))
  type_date(tab, "04302026")
  tab.click("Note")
  expect tab.value("Date") == "2026-04-30"
  tab.click(undo)
  expect tab.value("Date") == "2026-05-31" and tab.is_disabled(undo)

  type_date(tab, "04302026")
  tab.back()
  expect tab.count(css(".when"), showing: "Apr 30, 2026") == 1
}

test "a date with a short year leaves the session dated today" {
  set_time_limit(120s)
  tab = log_sample_trial([])
  type_date(tab, "122026")
  tab.click("Note")
  expect tab.has_text(role(:alert), "Enter the year in full.") and tab.value("Date") == "2027-03-01"
  tab.click(undo)
  tab.click("Log")
  expect tab.count(css(".session")) == 10
}

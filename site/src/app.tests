import test_tabs { css, open_tab }

with test_tabs

test "the first visit suggests a swap from the sample, with a full boat" {
  tab = open_tab("/")
  expect tab.has_text(css("h1"), "in place of")
  expect tab.count(css(".seat.taken")) == 20
}

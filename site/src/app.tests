import test_tabs { css, open_tab }
import ./rules/fixtures { id }
import ./rules/sample { sample_book }
import ./visits { open_book }

with test_tabs

test "the first visit suggests a swap from the sample, with a full boat" {
  tab = open_tab("/")
  expect tab.texts(css("h1")) == ["Try Ivy in place of Ho Yin"]
  expect tab.count(css(".seat.taken")) == 20
}

test "an address that means nothing gets a screen all the same" {
  expect open_tab("/?screen=nowhere").is_visible("Log this trial")
  expect open_tab("/?screen=log&session=x").is_visible("Log a session")
  expect open_tab("/?screen=log&session=99").is_visible("That session isn't in the book")
}

test "every screen fits a small phone, even with a long name" {
  set_time_limit(120s)
  var book = sample_book()
  book.rename(id("I"), "Maximiliana Wolfeschlegelsteinhausen")
  tab = open_book(book, "swap")
  tab.resize(360, 740)
  for screen in Screen.all {
    tab.click(screen.label)
    expect not tab.overflows_horizontally(css("html"))
    if screen is :effects | :squad { expect tab.bounding_box(css("table")).width <= 360.0 }
  }

  tab.visit("/?screen=log&session=4")
  expect not tab.overflows_horizontally(css("html"))
}

test "pressing things at random never panics" {
  set_time_limit(120s)
  for address in ["/", "/?screen=effects", "/?screen=log&session=1", "/?screen=squad"] {
    open_tab(address).run_random_steps(30)
  }
}

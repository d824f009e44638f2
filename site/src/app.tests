import random
import test_tabs { css, open_tab }
import ./rules/fixtures { id, letters, log, piece, squad_of }
import ./rules/sample { sample_book }
import ./visits { enter_times, open_book }

with test_tabs

test "the first visit suggests a swap from the sample, with a full boat" {
  tab = open_tab("/")
  expect tab.texts(css("h1")) == ["Try Ivy in place of Ho Yin"]
  expect tab.count(css(".seat.taken")) == 20
}

test "an address that means nothing gets a screen all the same" {
  expect open_tab("/?screen=nowhere").is_visible("Log this trial")
  expect open_tab("/?screen=log&session=x").is_visible("Log a session")
  expect open_tab("/?screen=log&session=99").is_visible("That session isn't in the book")
}

test "every screen fits a small phone, even with a long name" {
  set_time_limit(120s)
  var book = sample_book()
  book.rename(id("I"), "Maximiliana Wolfeschlegelsteinhausen")
  tab = open_book(book, "swap")
  tab.resize(360, 740)
  for screen in Screen.all {
    tab.click(screen.label)
    expect not tab.overflows_horizontally(css("html"))
    if screen is :effects | :squad { expect tab.bounding_box(css("table")).width <= 360.0 }
  }

  tab.visit("/?screen=log&session=4")
  expect not tab.overflows_horizontally(css("html"))
}

test "the effects and their bars have room, at any width" {
  set_time_limit(120s)
  tab = open_tab("/?screen=effects")
  for width in [360, 700, 1000, 1100, 1280] {
    tab.resize(width, 800)
    expect tab.bounding_box(css("tbody .range[aria-label*='+1.5']")).width >= 100.0
    expect not tab.overflows_horizontally(css("td", text: "+0.9"))
  }
}

test "a book of several seasons still works" {
  set_time_limit(120s)
  var book = squad_of("LRE".repeat(10)), rng = random.new(1)
  everyone = book.paddlers.map(it => it.id)
  for _ in 0..150 {
    log(
      edit book,
      List.filled_by(10, _ => piece(letters(rng.sample(everyone, 20)), "2:0{rng.below(3)}")),
    )
  }

  tab = open_book(book, "swap")
  expect tab.count(css(".seat.taken")) == 20
  tab.click("Effects")
  expect tab.texts(css(".as-of")) == ["After session 150 of 150, Jul 28"]
  tab.visit("/?screen=log&session=150")
  enter_times(tab, ["2:05", "2:04"])
  expect tab.texts(css(".verdict"))[1] == "1.0 s faster than piece 1"
}

test "pressing things at random never panics" {
  set_time_limit(5m)
  for address in ["/", "/?screen=effects", "/?screen=log&session=1", "/?screen=squad"] {
    open_tab(address).run_random_steps(30)
  }
}

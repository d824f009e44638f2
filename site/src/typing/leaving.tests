import test_tabs { BrowserTab, css, open_tab }
import ../rules/fixtures { log, piece, squad_of }
import ../visits { open_book }

with test_tabs

const session_screen = "/?screen=log&session=1"
const squad_screen = "/?screen=squad"

// Every field that takes typing, apart from a date, which is in keys.tests.
table Field | address: Str   | selector: Str                | typed: Str {
  note      | session_screen | ".details input:not([type])" | "Ebb tide"
  meters    | session_screen | ".meters input"              | "250"
  time      | session_screen | ".time"                      | "2:03.4"
  name      | squad_screen   | ".name"                      | "Mei"
  new_names | squad_screen   | "textarea"                   | "Mei, Tom"
}

type Exit = link | back | reload | close | other_app

// Opens a book with one paddler and one piece, so that each field is drawn once.
fn open_at(address: Str) -> BrowserTab {
  var book = squad_of("L")
  log(edit book, [piece("A", "2:01")])
  tab = open_book(book, "log")
  tab.click(if address == squad_screen { "Squad" } else { css(".session") })
  tab
}

test "the list of fields here is complete" {
  for address in [session_screen, squad_screen] {
    expect open_at(address).count(css("main input:not([type=date], [type=file]), textarea"))
      == Field.all.count(field => field.address == address)
  }
}

test "what's typed in any field is kept, however the coach leaves it" {
  set_time_limit(5m)
  (field, exit) = (each(Field.all), each(Exit.all))
  tab = open_at(field.address)
  tab.type(css(field.selector), field.typed)
  match exit {
    :link => tab.click("Next swap")
    :back => tab.back()
    :reload => tab.reload()
    :close => tab.close()
    :other_app => tab.hide()
  }

  expect open_tab(field.address).value(css(field.selector)) == field.typed
}

test "text that a field refuses never changes the book" {
  set_time_limit(120s)
  (field, typed) = each([
    (Field.meters, "0"), (Field.meters, "far"), (Field.meters, ""), (Field.name, " "),
    (Field.time, "2:"), (Field.time, "2:60"), (Field.time, "fast"),
  ])

  tab = open_at(field.address)
  before = tab.stored(:unsent, "book")
  tab.type(css(field.selector), typed)
  tab.press("enter")
  expect tab.stored(:unsent, "book") == before
}

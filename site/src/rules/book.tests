import random
import ./fixtures { id, log, march, piece, squad_of }

test "a name is trimmed, and can't be blank or someone else's" {
  var book = Book()
  mei = book.add_paddler(" Mei ", :left_only)
  other = book.add_paddler("Ka Ho", :either)
  expect book.name_of(mei) == "Mei"
  expect book.add_paddler("  ", :either) fails :blank
  expect book.add_paddler("MEI", :either) fails :taken("MEI")
  expect book.rename(other, "mei") fails :taken("mei")

  book.rename(mei, "MEI")
  expect book.paddlers.map(it => it.name) == ["MEI", "Ka Ho"]
}

// Every kind of space in Unicode, and a tab.
const spaces = "\t \u{a0}\u{1680}\u{2000}\u{2001}\u{2002}\u{2003}\u{2004}\u{2005}\u{2006}\u{2007}\u{2008}\u{2009}\u{200a}\u{202f}\u{205f}\u{3000}"

// With so few words, two names often have the same ones, or the same letters.
fn draw_words(edit rng: random.Rng) -> List<Text> {
  words: List<Text> = ["Ka", "Ho", "KaHo"]
  List.filled_by(1 + rng.below(3), _ => words[rng.below(words.size)])
}

fn draw_spelling(words: [Text], edit rng: random.Rng) -> Text {
  kinds = spaces.chars.list()
  var name = ""
  for word in words {
    name.add(if rng.chance(0.2) { word.lower_ascii() } else { word })
    for _ in 0..=rng.below(3) { name.push_char(kinds[rng.below(kinds.size)]) }
  }

  name
}

test "however a name is spaced, it's taken exactly when someone else has the same words" (
  seed: u32,
) {
  var rng = random.new(seed), book = squad_of("E")
  var words_of: List<List<Text>> = [["A"]]
  for _ in 0..20 {
    words = draw_words(edit rng)
    name = draw_spelling(words, edit rng)

    // This is the paddler to rename, or else one past the last, to add.
    at = if rng.chance(0.5) { rng.below(words_of.size) } else { words_of.size }
    is_taken = words_of.find(words) is some(other) and other != at
    before = copy book
    {
      if at < words_of.size {
        book.rename(PaddlerId(at + 1), name)
      } else {
        book.add_paddlers(name, :either)
      }
    } catch _ {
      expect is_taken and book == before
      continue
    }

    expect not is_taken
    if at < words_of.size { words_of[at] = words } else { words_of.push(words) }
  }
}

test "a list of names can be split by lines or by any kind of comma" {
  var book = Book()
  book.add_paddlers("Mei, Ka Ho\r\n\n嘉欣，志明、Tom,", :either)
  expect book.paddlers.map(it => it.name) == ["Mei", "Ka Ho", "嘉欣", "志明", "Tom"]
  expect book.add_paddlers("Ivy, ivy", :either) fails :taken("ivy")
}

test "a paddler who has been in the boat is kept when they leave, and can come back" {
  var book = squad_of("LRE")
  log(edit book, [piece("AB", "2:00")])
  book.remove_paddler(id("A"))
  book.remove_paddler(id("C"))
  expect book.paddlers.map(it => it.name) == ["A", "B"]
  expect book.squad().map(it => it.name) == ["B"]

  book.bring_back(id("A"))
  expect book.squad().map(it => it.name) == ["A", "B"]
}

// Gives "A." for A on the left, and nobody on the right.
fn strokes(book: Book) -> Text {
  Side.all.map(side => book.stroke(side)?.name else ".").join("")
}

test "a side has one stroke, and a stroke who's named as the other gives up their first seat" {
  var book = squad_of("LRE")
  expect strokes(book) == ".."
  book.name_stroke(:left, id("A"))
  book.name_stroke(:right, id("B"))
  expect strokes(book) == "AB"
  book.name_stroke(:left, id("C"))
  expect strokes(book) == "CB"
  book.name_stroke(:right, id("C"))
  expect strokes(book) == ".C"
  book.name_stroke(:right, none)
  expect book == squad_of("LRE")
}

test "a stroke has to be in the squad, and able to paddle on that side" {
  var book = squad_of("LRL")
  log(edit book, [piece("CB", "2:00")])
  book.remove_paddler(id("C"))
  book.name_stroke(:left, id("A"))
  book.name_stroke(:left, id(each("B", "C", "D")))
  book.set_sides(id("A"), :either)
  expect strokes(book) == "A."
  book.set_sides(id("A"), :right_only)
  book.set_sides(id("A"), :left_only)
  expect strokes(book) == ".."
}

test "a stroke who's removed leaves nobody, even if they come back or their id is used again" {
  var book = squad_of("LR")
  log(edit book, [piece("A", "2:00")])
  for (side, letter) in [(Side.left, "A"), (Side.right, "B")] {
    book.name_stroke(side, id(letter))
    book.remove_paddler(id(letter))
  }

  book.bring_back(id("A"))
  expect book.add_paddler("Mei", :right_only) == id("B")
  expect strokes(book) == ".."
}

test "sessions are sorted by date, however they were entered" {
  var book = Book()
  ids = [9, 2, 9].map(day => book.add_session(march(day)))
  expect book.sessions_by_date().map(it => it.id) == [ids[1], ids[0], ids[2]]
}

test "a book reads back from JSON" {
  var book = squad_of("LRE")
  log(edit book, [piece("A..B", "2:00"), piece("CB", "", direction: :back)])
  expect json.try_decode<Book>(json.encode(book)) == book
}

test "JSON that seats someone twice, or gives two paddlers one id, isn't a book" {
  var book = squad_of("LR")
  log(edit book, [piece("AB", "2:00")])
  text = json.encode(book)
  expect json.try_decode<Book>(text.replace("[1,2,", "[1,1,")) is none
  expect json.try_decode<Book>(text.replace(`"id":2`, `"id":1`)) is none
}

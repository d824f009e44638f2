// A book as a file, to keep or to take to another device.
import json
import unicode
import ./book { Book }

pub fn write_backup(book: Book) -> Text { json.encode(book) }

// The file may have been edited by hand, so this also checks what the types can't.
pub fn read_backup(text: Str) -> Book? {
  book = try json.try_decode<Book>(text)
  pieces = book.sessions.flat_map(session => session.pieces)

  // Names that differ only in their spaces are let through, since an older book may have them.
  is_sound = are_distinct(book.paddlers.map(paddler => unicode.name_key(paddler.name)))
    and are_distinct(book.sessions.map(session => session.id))
    and book.sessions.all(session => are_distinct(session.pieces.map(piece => piece.id)))
    and pieces.all(piece => piece.lineup.aboard().all(id => book.paddler(id) is not none))
  if is_sound { book } else { none }
}

fn are_distinct<T: Key + Copy>(items: [T]) -> Bool { Set.of(items).size == items.size }

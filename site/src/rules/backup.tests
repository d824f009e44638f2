import ./fixtures { id, log, march, piece, squad_of }
import ./lineup { Lineup }
import ./sample { sample_book }

test "a backup reads back as the same book" {
  expect read_backup(write_backup(sample_book())) == sample_book()
}

test "a copy from before times could be confirmed opens with nothing confirmed" {
  seats = "[1{",null".repeat(19)}]"
  text = `{"paddlers":[{"id":1,"name":"A","sides":"left_only"}],"sessions":[{"id":1,`
    + `"date":"2026-03-01","pieces":[{"id":1,"direction":"out","meters":500,"time":12000,`
    + `"is_left_out":false,"lineup":{"seats":`
    + seats
    + "}}]}]}"
  expect read_backup(text)?.sessions.first()?.pieces.map(it => (it.time, it.is_confirmed))
    == [(some(12_000), false)]
}

test "a copy from before a whole practice could be planned opens on One swap" {
  book = read_backup(`{"paddlers":[],"sessions":[],"race_rows":10,"is_sample":false}`)
  expect book is some(it) and it.trips is none
}

test "a copy from before strokes could be named opens with none" {
  book = read_backup(`{"paddlers":[{"id":1,"name":"A","sides":"left_only"}],"sessions":[]}`)
  expect book == squad_of("L")
}

test "a copy keeps its strokes, and is refused if they couldn't have been named" {
  var book = squad_of("LE")
  book.name_stroke(:left, id("A"))
  book.name_stroke(:right, id("B"))
  text = write_backup(book)
  expect read_backup(text) == book
  damage = [
    (`"stroke":"right"`, `"stroke":"left"`),
    ("left_only", "right_only"),
    (`"has_left":false`, `"has_left":true`),
  ]

  for (sound, damaged) in damage { expect read_backup(text.replace(sound, damaged)) is none }
}

test "some other JSON isn't taken for an empty book" {
  for text in ["", "\{}", "[]", `{"name":"a package"}`] { expect read_backup(text) is none }
}

test "a backup that contradicts itself is refused" {
  var book = squad_of("LR")
  log(edit book, [piece("AB", "2:00"), piece("AB", "2:01")])
  log(edit book, [])
  text = write_backup(book)
  damage = [
    (`"name":"B"`, `"name":"a"`),
    ("[1,2,", "[1,9,"),
    (`"id":2,"date"`, `"id":1,"date"`),
    (`"id":2,"direction"`, `"id":1,"direction"`),
  ]

  for (sound, damaged) in damage { expect read_backup(text.replace(sound, damaged)) is none }
}

test "a paddler can be added to a copy that has the largest id" {
  text = write_backup(squad_of("L")).replace(`"id":1`, `"id":9223372036854775807`)
  var book = read_backup(text) else panic("the copy was refused")
  book.add_paddler("Mei", :either)
  expect book.paddlers.map(it => it.name) == ["A", "Mei"]
}

test "whatever ids a copy has, it can be added to, and downloaded and opened again" (
  first: Int,
  second: Int,
) {
  var written = squad_of("LR")
  for _ in 0..2 { log(edit written, [piece("", ""), piece("", "")]) }
  text = write_backup(written)
    .replace(`"id":1,`, "\"id\": {first},")
    .replace(`"id":2,`, "\"id\": {second},")
  expect (read_backup(text) is none) == (first == second)
  var book = read_backup(text) else return

  book.add_paddler("Mei", :either)
  _ = book.add_session(march(9))
  book.change_session(book.sessions[0].id, it => it.add_piece(:out, 500, Lineup.empty()))
  expect read_backup(write_backup(book)) == book
}

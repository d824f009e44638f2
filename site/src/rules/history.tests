import ./fixtures { id, log, piece, squad_of }

test "a long season is drawn in twelve steps, from before its start to after its end" {
  var book = squad_of("LRL")
  for _ in 0..30 { log(edit book, [piece("AB", "2:00"), piece("CB", "2:01")]) }
  expect stages_of([id("A")], book).map(stage => stage.session_count)
    == [0, 2, 5, 7, 10, 12, 15, 17, 20, 22, 25, 27, 30]
  expect stages_of([id("A")], squad_of("L")).size == 1
}

// Short ways for a test to write a book. Each paddler's name is one letter: "A" has id 1, and so
// on.
import random
import time { Date }
import ./book { Book, Rows }
import ./lineup { Lineup, Seat, row_count }
import ./outlook { Outlook }
import ./paddler { PaddlerId, Side, Sides }
import ./planner { practice_for }
import ./practice { Practice }
import ./session { Direction, Meters, Piece, PieceId }
import ./stopwatch { read_time }
import ./trips { Trips }

pub fn id(letter: Str) -> PaddlerId { PaddlerId(Int(letter[0]) - Int('A') + 1) }

pub fn letters(ids: [PaddlerId]) -> Text {
  ids.map(each => "{Char(u8(Int(each) - 1 + Int('A')))}").join("")
}

// "LRE" is a squad in which A paddles on the left, B on the right and C on either side.
pub fn squad_of(sides: Str, rows: Rows = row_count) -> Book {
  var book = Book()
  book.race_rows = rows
  for at, side in sides.bytes {
    book.add_paddler(letters([PaddlerId(at + 1)]), match side {
      'L' => Sides.left_only
      'R' => Sides.right_only
      else => Sides.either
    })
  }

  book
}

// The seats from the bow, with "." for an empty one.
pub fn lineup_of(seats: Str) -> Lineup {
  var lineup = Lineup.empty()
  for seat in 0..seats.size {
    if seats[seat] != '.' { lineup.put(id(seats[seat..seat + 1]), Seat(seat)) }
  }

  lineup
}

pub fn piece(seats: Str, time: Str, direction: Direction = :out, meters: Meters = 500) -> Piece {
  Piece { id: PieceId(0), direction, meters, lineup: lineup_of(seats), time: read_time(time) }
}

pub fn march(day: Int) -> Date { Date.of(2026, 3, day) else panic("March has no such day") }

// Adds a session, on the day after the last one.
pub fn log(edit book: Book, pieces: [Piece]) {
  session_id = book.add_session(march(1).plus_days(book.sessions.size) else panic("too late"))
  book.change_session(session_id, session => {
    for at, each in pieces { session.pieces.push(Piece { ..each, id: PieceId(at + 1) }) }
  })
}

// Four pieces in which the second crew is a second faster.
pub fn trial(first: Str, second: Str) -> List<Piece> {
  [
    piece(first, "2:01"),
    piece(second, "2:00", direction: :back),
    piece(second, "2:00"),
    piece(first, "2:01", direction: :back),
  ]
}

// Names two strokes, one or none.
pub fn draw_strokes(edit book: Book, edit rng: random.Rng) {
  if rng.chance(0.4) { return }
  for side in Side.all {
    able = book.squad().filter(it => it.can_paddle(side))
    if not able.is_empty() and rng.chance(0.75) {
      book.name_stroke(side, able[rng.below(able.size)].id)
    }
  }
}

// The practice that Next swap shows when the close call at this position is picked.
pub fn practice_of(book: Book, trips: Trips, rank: Int = 0) -> Practice {
  outlook = Outlook(book)
  practice_for(outlook.trials[rank], trips, book, outlook) else panic("no practice")
}

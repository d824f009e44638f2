// One practice, and the pieces that were timed in it.
import time { Date }
import ./ids { unused_id }
import ./lineup { Lineup }
import ./stopwatch { Time }

// No dragon boat is slower or faster than these, in meters a second, whatever the tide.
const slowest_speed = 0.5
const fastest_speed = 10.0

pub type SessionId = distinct Int
pub type PieceId = distinct Int
pub type Meters = Int where 1 <= it <= 50_000, "Give a distance from 1 to 50,000 meters."

pub table Direction | label: Str | opposite: Direction {
  out               | "Out"      | :back
  back              | "Back"     | :out
}

pub data Piece {
  key id: PieceId,
  direction: Direction,
  meters: Meters,
  lineup: Lineup,
  // A piece that's only planned has no time yet.
  time: Time? = none,
  // The coach leaves a piece out if, say, a ferry's wash spoiled it.
  is_left_out: Bool = false,
  // The coach has said that this time is right, so it counts even if it's far out.
  is_confirmed: Bool = false,
}

pub fn Piece.set_time(edit self, time: Time?) {
  // A confirmation is of one time, and lasts for just as long as that does.
  claim @is_confirmed == (old @is_confirmed and time == old @time)
  claim identical(self, Piece { ..old self, time, is_confirmed: @is_confirmed })

  if time != @time { @is_confirmed = false }
  @time = time
}

pub type Exclusion = left_out | untimed | empty_boat | impossible_time

// Why this piece can't be evidence, or none if it can.
pub fn Piece.exclusion(self) -> Exclusion? {
  claim if @is_left_out or @time is none { result is not none }

  if @is_left_out { return :left_out }
  hundredths = @time else return :untimed
  if @lineup.head_count() == 0 { return :empty_boat }
  speed = F64(@meters) * 100.0 / F64(hundredths)
  if slowest_speed <= speed <= fastest_speed { none } else { :impossible_time }
}

pub fn Piece.counts(self) -> Bool { @exclusion() is none }

// A boat goes differently against the tide, over another distance, or with fewer paddlers, and none
// of that should be put down to who was aboard.
pub fn are_alike(a: Piece, b: Piece) -> Bool {
  claim if result { a.direction == b.direction and a.meters == b.meters }
  claim if result { a.lineup.head_count() == b.lineup.head_count() }
  claim if result { not a.is_left_out and not b.is_left_out }
  claim if result { a.time is not none and b.time is not none }
  claim if a.counts() and b.counts() and a.direction == b.direction and a.meters == b.meters {
    result == (a.lineup.head_count() == b.lineup.head_count())
  }

  a.counts()
    and b.counts()
    and a.direction == b.direction
    and a.meters == b.meters
    and a.lineup.head_count() == b.lineup.head_count()
}

// What a trial or a practice says about one piece. The distance is left to the coach.
pub data PlannedPiece { direction: Direction, lineup: Lineup }

// The pieces are in the order that they were paddled.
pub data Session { key id: SessionId, date: Date, note: Text = "", pieces: List<Piece> = [] }

pub fn Session.positions(self) -> List<Int> { List.filled_by(@pieces.size, at => at) }

// Whether the session has these pieces and no others, with everyone in the seat that's planned.
pub fn Session.has_just(self, planned: [PlannedPiece]) -> Bool {
  if @pieces.size != planned.size { return false }
  for at, piece in @pieces {
    if piece.direction != planned[at].direction or piece.lineup != planned[at].lineup {
      return false
    }
  }

  true
}

pub fn Session.add_piece(
  edit self,
  direction: Direction,
  meters: Meters,
  lineup: Lineup,
) -> ignorable PieceId {
  id = PieceId(unused_id(@pieces.map(piece => Int(piece.id))))
  @pieces.push(Piece { id, direction, meters, lineup })
  id
}

// After a piece, a crew usually turns round and paddles the same stretch the other way.
pub fn Session.add_return_piece(edit self) -> PieceId? {
  last = copy (try @pieces.last())
  @add_piece(last.direction.opposite, last.meters, last.lineup)
}

// Does nothing if the piece has gone, as it may have from another tab.
pub fn Session.change_piece(edit self, id: PieceId, change: fn(edit Piece)) {
  if edit @pieces.first_where(piece => piece.id == id) is some(piece) { change(edit piece) }
}

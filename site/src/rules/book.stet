// Everything that the coach has written down.
import json { Json }
import time { Date }
import unicode
import ./far_out { is_set_aside }
import ./ids { unused_id }
import ./lineup { Lineup, row_count }
import ./paddler { Paddler, PaddlerId, Side, Sides }
import ./session { Meters, Piece, Session, SessionId }
import ./trips { Trips }

pub type Rows = Int where 1 <= it <= row_count
pub type NameProblem = blank | taken(name: Text)

pub type Book {
  pub readonly paddlers: List<Paddler>,
  pub readonly sessions: List<Session>,
  // How many rows the coach wants to fill in the race.
  pub race_rows: Rows = row_count,
  // How many trips Next swap plans, or none for one swap.
  pub trips: Trips? = none,
  pub is_sample: Bool = false,
}
  // allow(slow-guard): A squad has a few dozen paddlers.
  claim every i in 0..@paddlers.size {
    every j in 0..i { @paddlers[i].id != @paddlers[j].id }
  }

  // A side has one stroke at most, who is in the squad and can paddle there.
  // allow(slow-guard): A squad has a few dozen paddlers.
  claim every i, paddler in @paddlers {
    if paddler.stroke is some(side) {
      paddler.can_be_stroke(side) and every j in 0..i { @paddlers[j].stroke != side }
    }
  }

pub Book is Json

pub fn Book.new() -> Book { Book { paddlers: [], sessions: [] } }

pub fn Book.paddler(self, id: PaddlerId) -> Paddler? { @paddlers.first_where(it => it.id == id) }

pub fn Book.name_of(self, id: PaddlerId) -> Text { @paddler(id)?.name else "Unknown" }

// Those who can be selected.
pub fn Book.squad(self) -> List<Paddler> { @paddlers.filter(paddler => not paddler.has_left) }

pub fn Book.is_in_squad(self, id: PaddlerId) -> Bool {
  claim result == (@paddler(id) is some(paddler) and not paddler.has_left)

  @paddlers.any(paddler => paddler.id == id and not paddler.has_left)
}

pub fn Book.add_paddler(edit self, name: Str, sides: Sides) -> ignorable PaddlerId {
  claim if fails { identical(self, old self) }

  id = PaddlerId(unused_id(@paddlers.map(paddler => Int(paddler.id))))
  @paddlers.push(Paddler { id, name: @checked_name(name, id), sides })
  id
}

// Adds every name in a list that was typed or pasted, or none of them if one is taken.
pub fn Book.add_paddlers(edit self, list: Str, sides: Sides) {
  claim if fails { identical(self, old self) }

  commas_only = list.replace("\n", ",").replace("，", ",").replace("、", ",")
  names = commas_only.split(',').list().filter(name => not unicode.trim(name).is_empty())
  if names.is_empty() { fail NameProblem.blank }

  var grown = self
  for name in names { grown.add_paddler(name, sides) }
  self = grown
}

pub fn Book.rename(edit self, id: PaddlerId, name: Str) {
  checked = @checked_name(name, id)
  if @position_of(id) is some(at) { @paddlers[at].name = checked }
}

// A stroke who can no longer paddle on their side stops being one.
pub fn Book.set_sides(edit self, id: PaddlerId, sides: Sides) {
  at = @position_of(id) else return
  var paddler = Paddler { ..@paddlers[at], sides }
  if paddler.stroke is some(side) and not paddler.can_paddle(side) { paddler.stroke = none }
  @paddlers[at] = paddler
}

pub fn Book.stroke(self, side: Side) -> Paddler? { @paddlers.first_where(it => it.stroke == side) }

// Does nothing if they can't have that seat, as may happen after a change in another tab.
pub fn Book.name_stroke(edit self, side: Side, id: PaddlerId?) {
  // Nothing changes but who the strokes are.
  claim identical(self, Book { ..old self, paddlers: @paddlers })
  claim @paddlers.size == old @paddlers.size and every at, paddler in old @paddlers {
    identical(@paddlers[at], Paddler { ..paddler, stroke: @paddlers[at].stroke })
  }

  claim if id is none or old @paddlers.any(it => it.id == id and it.can_be_stroke(side)) {
    @stroke(side)?.id == id
  } else {
    identical(self, old self)
  }

  // The other stroke stays, unless they're the one who's named.
  claim every at, paddler in old @paddlers {
    if paddler.id != id and paddler.stroke != side { @paddlers[at].stroke == paddler.stroke }
  }

  if id is some(named) and @paddler(named)?.can_be_stroke(side) != true { return }
  @paddlers = @paddlers.map(paddler => Paddler {
    ..paddler,
    stroke: if paddler.id == id {
      side
    } else if paddler.stroke == side {
      none
    } else {
      paddler.stroke
    },
  })
}

pub fn Book.set_away(edit self, id: PaddlerId, is_away: Bool) {
  if @position_of(id) is some(at) { @paddlers[at].is_away = is_away }
}

// Someone who's in a logged lineup stays in the book, marked as having left.
pub fn Book.remove_paddler(edit self, id: PaddlerId) {
  claim not @is_in_squad(id)
  claim every paddler in old @paddlers { paddler.id == id or @paddlers.has(paddler) }
  claim every side: Side { @stroke(side)?.id != id }
  claim identical(@sessions, old @sessions)
  claim if old @has_seated(id) { @paddlers.size == old @paddlers.size }

  at = @position_of(id) else return
  if @has_seated(id) {
    @paddlers[at] = Paddler { ..@paddlers[at], has_left: true, stroke: none }
  } else {
    @paddlers.remove(at)
  }
}

pub fn Book.bring_back(edit self, id: PaddlerId) {
  claim every side: Side { @stroke(side)?.id == old @stroke(side)?.id }

  if @position_of(id) is some(at) { @paddlers[at].has_left = false }
}

// The lineup of every piece that counts.
pub fn Book.counted_lineups(self) -> List<Lineup> {
  @sessions.flat_map(session => {
    session.positions()
      .filter(at => session.pieces[at].counts() and not is_set_aside(session, at))
      .map(at => session.pieces[at].lineup)
  })
}

fn Book.has_seated(self, id: PaddlerId) -> Bool {
  @sessions.any(session => session.pieces.any(piece => piece.lineup.has(id)))
}

fn Book.position_of(self, id: PaddlerId) -> Int? { @paddlers.find_where(it => it.id == id) }

// A seat shows only a name, so no two paddlers may share one.
fn Book.checked_name(self, typed: Str, owner: PaddlerId) -> Text {
  name = unicode.trim(typed)
  if name.is_empty() { fail NameProblem.blank }
  key = as_read(name)
  if @paddlers.any(it => it.id != owner and as_read(it.name) == key) {
    fail NameProblem.taken(name)
  }

  name
}

// Names are the same if they differ only in case, or in the number or kind of their spaces.
fn as_read(name: Str) -> Text { unicode.name_key(unicode.words(name).join(" ")) }

pub fn Book.session(self, id: SessionId) -> Session? { @sessions.first_where(it => it.id == id) }

// The oldest comes first, and those of one day are in the order that they were added.
pub fn Book.sessions_by_date(self) -> List<Session> {
  // Two sessions of one date stay two sessions.
  claim is_permutation(result, @sessions)
  claim every i in 1..result.size { result[i - 1].date <= result[i].date }

  @sessions.sorted_by(session => session.date)
}

// The book with only its earliest sessions.
pub fn Book.after_sessions(self, count: Int) -> Book {
  claim identical(result.paddlers, @paddlers)
  claim if 0 <= count <= @sessions.size { identical(result.sessions, @sessions_by_date()[..count]) }

  Book { ..self, sessions: @sessions_by_date().first_items(count).list() }
}

fn Book.latest_piece(self) -> Piece? {
  @sessions_by_date().last_where(session => not session.pieces.is_empty())?.pieces.last()
}

// A new piece is most likely over the same stretch as the latest one.
pub fn Book.usual_meters(self) -> Meters { @latest_piece()?.meters else 500 }

// The latest lineup, without anyone who has left since.
pub fn Book.usual_lineup(self) -> Lineup? {
  var lineup = (try @latest_piece()).lineup
  for paddler in @paddlers {
    if paddler.has_left and lineup.seat_of(paddler.id) is some(seat) { lineup.vacate(seat) }
  }

  lineup
}

pub fn Book.add_session(edit self, date: Date) -> SessionId {
  // The session is always a new one, even if the book has another on that date.
  claim identical(@sessions, old @sessions + [Session { id: result, date }])
  claim every session in old @sessions { session.id != result }

  id = SessionId(unused_id(@sessions.map(session => Int(session.id))))
  @sessions.push(Session { id, date })
  id
}

// Does nothing if the session has gone, as it may have from another tab.
pub fn Book.change_session(edit self, id: SessionId, change: fn(edit Session)) {
  if edit @sessions.first_where(it => it.id == id) is some(session) { change(edit session) }
}

pub fn Book.remove_session(edit self, id: SessionId) { @sessions.retain(it => it.id != id) }

// One piece in a session's list: its direction, distance and time, and how it compares.
import icons { Icon }
import widgets/menus
import ../rules/changeover { Changeover }
import ../rules/far_out { agreeing_percent }
import ../rules/lineup { Lineup }
import ../rules/session { Direction, Exclusion, Meters, Piece, PieceId, Session }
import ../rules/stopwatch { Time, read_time, show_time }
import ../rules/verdict { Verdict, looks_mistyped, verdict_on }
import ../store
import ../wording { crew_change, faster_or_slower, piece_names }
import ./changes { Changes }

pub fn focus_time(id: PieceId) { Window.focus("time-{Int(id)}") }

// Tabbing there would pass the later pieces, and the boat would follow each of them.
fn go_to_boat() {
  Window.scroll_into_view("lineup")
  Window.focus("lineup")
}

pub view PieceRow(session: Session, position: Int, piece: Piece, is_shown: Bool, on.touch) {
  live name = "piece {position + 1}"
  live crew = describe_crew(piece.lineup, session.pieces.first()?.lineup else piece.lineup)

  fn set_direction(direction: Direction) {
    store.change_piece(session.id, piece.id, it => it.direction = direction)
  }

  fn set_meters(meters: Meters) {
    store.change_piece(session.id, piece.id, it => it.meters = meters)
  }

  fn set_time(time: Time?) {
    store.change_piece(session.id, piece.id, it => it.set_time(time))
  }

  fn confirm() {
    store.change_piece(session.id, piece.id, it => it.is_confirmed = true)
  }

  <div class="piece" class.shown={is_shown} on.focusin={on.touch()} on.click={on.touch()}>
    <b class="position">"{position + 1}"</b>
    <div class="fields">
      <select
        id="direction-{Int(piece.id)}"
        aria-label="Direction of {@name}"
        value={piece.direction}
        on.change={set_direction(value)}
      >
        for direction in Direction.all {
          <option value={direction.name}>{direction.label}</option>
        }
      </select>
      <span class="input meters">
        <input
          id="meters-{Int(piece.id)}"
          aria-label="Meters in {@name}"
          inputmode="numeric"
          value={piece.meters}
          on.change={set_meters(value)}
        />
        <span>"m"</span>
      </span>
      <TimeField
        piece={piece}
        label="Time of {@name}"
        on.set={set_time(value)}
        on.done={if session.pieces.get(position + 1) is some(next) { focus_time(next.id) }}
      />
      <button
        class="crew"
        aria-label="Crew of {@name}: {@crew}"
        aria-pressed={is_shown}
        on.click={go_to_boat()}
      >
        <Icon name={icons.users}/>
        <span>{@crew}</span>
      </button>
    </div>
    <PieceMenu session={session} piece={piece} name={@name}/>
    <VerdictLine
      verdict={verdict_on(session, position)}
      piece={piece}
      name={@name}
      on.confirm={confirm()}
    />
    if piece.time is none and session.pieces.get(position - 1) is some(before) {
      changeover = Changeover(before.lineup, piece.lineup)
      if not changeover.is_empty() {
        <div class="changeover">
          <small class="muted">"Before this piece"</small>
          <Changes changeover={changeover} label="Changes for {@name}"/>
        </div>
      }
    }
  </div>
}

fn describe_crew(lineup: Lineup, first: Lineup) -> Text {
  if lineup.head_count() == 0 { return "Nobody aboard" }
  (came_in, went_out) = (lineup.absent_from(first), first.absent_from(lineup))
  if came_in.is_empty() and went_out.is_empty() { return "Starting crew" }
  crew_change(store.book, came_in, went_out)
}

view TimeField(piece: Piece, label: Str, on.set: Time?, on.done) {
  // Text that isn't a time stays in the field, so that it can be mended. The book keeps the time
  // that it had.
  var unreadable: Text? = none

  task show_new_time {
    restart on piece.time

    @unreadable = none
  }

  fn enter(typed: Str) {
    time = read_time(typed)
    @unreadable = if time is none and not typed.is_blank() { typed } else { none }
    if @unreadable is none { on.set(time) }
  }

  <input
    id="time-{Int(piece.id)}"
    class="time"
    aria-label={label}
    aria-invalid={@unreadable is not none}
    inputmode="decimal"
    autocomplete="off"
    placeholder="m:ss.t"
    value={@unreadable else piece.time.map(show_time) else ""}
    on.change={enter(value)}
    on.keydown.enter={on.done()}
  />
  if @unreadable is not none {
    <small class="danger problem" role="alert">
      "Write the time as 2:03.4, 2.03.4 or 123.4."
      if piece.time is some(time) { " It's still {show_time(time)}." }
    </small>
  }
}

view PieceMenu(session: Session, piece: Piece, name: Str) {
  fn toggle_left_out() {
    store.change_piece(session.id, piece.id, it => it.is_left_out = not it.is_left_out)
  }

  fn delete() {
    (session_id, id) = (session.id, piece.id)
    store.change_with_notice("Deleted {name}.", book => {
      book.change_session(session_id, it => it.pieces.retain(other => other.id != id))
    })
  }

  <menus.Menu class="ghost icon more" aria-label="More for {name}">
    view label() { <Icon name={icons.ellipsis}/> }
    <menus.MenuItem on.click={toggle_left_out()}>
      if piece.is_left_out { "Count it again" } else { "Leave it out of the reckoning" }
    </menus.MenuItem>
    <menus.MenuItem on.click={delete()}>"Delete it"</menus.MenuItem>
  </menus.Menu>
}

view VerdictLine(verdict: Verdict, piece: Piece, name: Str, on.confirm) {
  // The line takes the focus when its button goes.
  <p class="verdict" tabindex="-1">
    match verdict {
      :excluded(reason) => <span class.warning={reason != :untimed}>{explain(reason, piece)}</span>
      :set_aside(others) => {
        <span class="warning reason">
          "Set aside, as its time is more than {agreeing_percent}% away from {piece_names(others)}. "
        </span>
        <button class="small" aria-label="That time is right for {name}" on.click={on.confirm()}>
          "That time is right"
        </button>
      }
      :alone => "Needs another piece {piece.direction.name}, over {piece.meters} m with {piece.lineup.head_count()} aboard"
      :baseline_for(position) => "Sets the mark for piece {position + 1}"
      :compared(comparison) => {
        <strong>{faster_or_slower(comparison.seconds_saved())}</strong>
        " than piece {comparison.first + 1}"
        if looks_mistyped(comparison) {
          <span class="warning">". That's a lot, so check both times."</span>
        }
      }
    }
  </p>
}

fn explain(reason: Exclusion, piece: Piece) -> Text {
  match reason {
    :left_out => "Left out of the reckoning"
    :untimed => "Waiting for a time"
    :empty_boat => "Not counted, as nobody is aboard"
    :impossible_time => "Not counted, as no boat takes that time over {piece.meters} m"
  }
}

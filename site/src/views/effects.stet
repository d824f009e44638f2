// Each paddler's effect, as it stands now or as it stood after an earlier session.
import fields
import icons { Icon }
import locale
import extra/data_table
import ../rules/book { Book }
import ../rules/findings { Finding, findings_of, untested_in }
import ../rules/outlook { Outlook }
import ../rules/paddler { PaddlerId }
import ../store
import ../wording { names, signed }
import ./race_boat { RaceBoat }
import ./range_bar { RangeAxis, RangeBar, range_text, reach_for }
import ./story { Story }

pub data Line { position: Int, names: Text, effect: F64, margin: F64, place: Text }
pub Line is fields.Fields

pub view Effects() {
  // How many sessions the coach has wound back to, if any.
  var rewound: Int? = none
  live book = if @rewound is some(count) { store.book.after_sessions(count) } else { store.book }
  live outlook = if @rewound is none { store.outlook } else { Outlook(@book) }

  <div class="beside-water">
    <div class="stack">
      <hgroup>
        <h1>"Who moves the boat"</h1>
        <p>
          "Seconds saved in a two-minute race, against an ordinary paddler in the same seat. The truth should be inside a bar nine times in ten. Press a name for the evidence."
        </p>
      </hgroup>
      if not store.book.sessions.is_empty() { <Replay rewound={edit @rewound}/> }
      <div class="stack findings">
        <EffectsTable book={@book} findings={findings_of(@book, @outlook)}/>
      </div>
      <Untested book={@book} outlook={@outlook}/>
    </div>
    <RaceBoat outlook={@outlook}/>
  </div>
}

view Replay(edit rewound: Int?) {
  live dates = store.book.sessions_by_date().map(session => session.date)
  live count = min(@rewound else @dates.size, @dates.size)

  fn wind_to(sessions: Int) {
    @rewound = if sessions < @dates.size { sessions } else { none }
  }

  action play() {
    restart if running

    wind_to(if @rewound is none { 0 } else { @count + 1 })
    while @rewound is some(sessions) {
      await sleep(800ms)
      wind_to(sessions + 1)
    }
  }

  <div class="replay card">
    <button on.click={if play.running { play.stop() } else { play() }}>
      if play.running {
        <Icon name={icons.pause}/> "Pause"
      } else {
        <Icon name={icons.play}/> "Replay"
      }
    </button>
    <input
      type="range"
      aria-label="Sessions counted"
      min="0"
      max={@dates.size}
      value={@count}
      on.input={
        play.stop()
        wind_to(value)
      }
    />
    <p class="as-of">
      if @dates.get(@count - 1) is some(date) {
        "After session {@count} of {@dates.size}, {locale.date(date, :month_and_day)}"
      } else {
        "Before the first session"
      }
    </p>
  </div>
}

view EffectsTable(book: Book, findings: List<Finding>) {
  var opened: List<PaddlerId>? = none
  live reach = reach_for(findings.map(finding => finding.effect))
  live lines =
    List.filled_by(findings.size, position => line_for(book, findings[position], position))
  live columns = [
    data_table.column("names", "Paddler", cell_class: "wrap"),
    data_table.column("bar", "Range of doubt", has_data: false),
    data_table.column("effect", "Effect"),
    data_table.column("margin", "Range"),
    data_table.column("place", "Place"),
  ]
  live table = data_table.table(@lines, line => line.names, @columns, is_paged: false)

  <data_table.Table
    table={@table}
    label="Effects"
    empty="No effects yet. Time two pieces in one session and one direction, with a swap between them."
    cards={false}
    class="effects"
  >
    view header(index, column) {
      if column.field == "bar" {
        <th scope="col" aria-label={column.label}><RangeAxis reach={@reach}/></th>
      } else {
        <data_table.Header table={@table} index={index} column={column}/>
      }
    }
    view cell(line, field) {
      finding = findings.get(line.position) else return
      match field {
        "names" => {
          <button class="plain who" on.click={@opened = finding.members}>{line.names}</button>
          if finding.members.size > 1 {
            <span class="badge warning grouped">"Group"</span>
          }
        }
        "bar" => <RangeBar effect={finding.effect} reach={@reach}/>
        "effect" => <strong class="effect">{signed(line.effect)}</strong>
        "margin" => <span class="muted limits">{range_text(finding.effect)}</span>
        else => <span class="place" class.muted={finding.selected == 0}>{line.place}</span>
      }
    }
  </data_table.Table>
  if findings.first_where(finding => finding.members == @opened) is some(finding) {
    <Story book={book} finding={finding} on.close={@opened = none}/>
  }
  if findings.any(finding => finding.members.size > 1) {
    <p class="muted">
      "A group has only ever been swapped in or out together, so the book can't tell its members apart. Its figures are their average."
    </p>
  }
}

fn line_for(book: Book, finding: Finding, position: Int) -> Line {
  Line {
    position,
    names: names(book, finding.members),
    effect: finding.effect.mean,
    margin: finding.effect.margin(),
    place: match finding.selected {
      0 => "Reserve"
      else => if finding.selected == finding.members.size {
        "In"
      } else {
        "{finding.selected} of {finding.members.size} in"
      }
    },
  }
}

view Untested(book: Book, outlook: Outlook) {
  live untested = untested_in(book, outlook)

  if not @untested.is_empty() {
    <section class="stack">
      <h2>"Not tested yet"</h2>
      <p class="untested">{names(book, @untested)}</p>
      <p class="muted">
        "They've never got in or out between two pieces that can be compared, so they count as ordinary for now."
      </p>
    </section>
  }
}

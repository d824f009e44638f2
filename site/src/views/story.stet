// A dialog that shows how the doubt about a paddler or a group has narrowed, and on what evidence.
import icons { Icon }
import locale
import widgets/dialog
import ../rules/book { Book }
import ../rules/findings { Finding }
import ../rules/history { Stage, outings_of, stages_of }
import ../screens
import ../wording { faster_or_slower, names, signed }
import ./range_bar { range_text, reach_for }

// The plot's edges, within a drawing that leaves room for the labels.
const left = 44.0
const width = 400.0
const middle = 90.0
const half_height = 80.0

pub view Story(book: Book, finding: Finding, on.close) {
  live who = names(book, finding.members)

  <dialog.Dialog class="story" aria-label={@who} on.close={on.close()}>
    <div class="stack">
      <div class="top">
        <h2>{@who}</h2>
        <button class="ghost icon" aria-label="Close" on.click={on.close()}>
          <Icon name={icons.x}/>
        </button>
      </div>
      <p class="summary">
        <strong>"{signed(finding.effect.mean)} s"</strong>
        if finding.members.size > 1 { " each on average" }
        " in a two-minute race, and very likely from {range_text(finding.effect)}."
      </p>
      <Funnel stages={stages_of(finding.members, book)}/>
      <h3>"The swaps behind it"</h3>
      <ul class="list outings">
        for outing in outings_of(finding.members[0], book) {
          <li>
            <div>
              <a href={screens.address_of(outing.session)}>
                {locale.date(outing.date, :month_and_day)}
              </a>
              " against {names(book, outing.against)} "
            </div>
            <b>{faster_or_slower(outing.gain.round_to(1))}</b>
          </li>
        }
      </ul>
      <small class="muted">
        "That's the boat with them aboard, scaled to a race. The effect also allows for how good the others are, for tiredness and for luck."
      </small>
    </div>
  </dialog.Dialog>
}

view Funnel(stages: List<Stage>) {
  live reach = reach_for(stages.map(stage => stage.effect))
  live last = max(1, stages.last()?.session_count else 1)

  fn x_of(stage: Stage) -> F64 {
    (left + width * F64(stage.session_count) / F64(@last)).round()
  }

  fn y_of(seconds: F64) -> F64 { (middle - half_height * seconds / F64(@reach)).round() }

  live highs = stages.map(stage => "{x_of(stage)},{y_of(stage.effect.high())}")
  live means = stages.map(stage => "{x_of(stage)},{y_of(stage.effect.mean)}")
  live lows = stages.map(stage => "{x_of(stage)},{y_of(stage.effect.low())}")

  <svg viewBox="0 0 456 208" role="img" aria-label="The effect and its range after each session">
    for seconds in [@reach, 0, -@reach] {
      <line
        class.zero={seconds == 0}
        x1={left}
        x2={left + width}
        y1={y_of(F64(seconds))}
        y2={y_of(F64(seconds))}
      />
      <text x={left - 6.0} y={y_of(F64(seconds)) + 4.0} text-anchor="end">
        {signed(F64(seconds))}
      </text>
    }
    <polygon points={(@highs + @lows.reversed()).join(" ")}/>
    <polyline points={@means.join(" ")}/>
    for stage in stages key stage.session_count {
      <circle cx={x_of(stage)} cy={y_of(stage.effect.mean)} r="3"/>
      <text x={x_of(stage)} y="186" text-anchor="middle">"{stage.session_count}"</text>
    }
    <text x={left + width / 2.0} y="204" text-anchor="middle">"Sessions logged"</text>
  </svg>
}

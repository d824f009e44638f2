// One trial: the swap, the doubt that it would settle, and the pieces to paddle.
import icons { Icon }
import locale
import router
import widgets/toasts
import ../rules/crew { Crew }
import ../rules/lineup { Seat, all_seats }
import ../rules/paddler { Paddler }
import ../rules/plan { Plan, log_plan, resume_plan, waiting_plan }
import ../rules/selection { Call }
import ../rules/trial { Leg, Trial }
import ../screens
import ../store
import ../wording { names, percent, seat_name, signed }
import ./boat { Boat }

pub view TrialPlan(trial: Trial, is_best: Bool) {
  <div class="stack">
    <hgroup>
      <p class="eyebrow">
        if is_best {
          "The most informative swap for next practice"
        } else {
          "Another swap worth trying"
        }
      </p>
      <h1 id="suggestion" tabindex="-1">
        "Try "
        <em>{trial.call.challenger.name}</em>
        " in place of "
        <em>{trial.call.holder.name}</em>
      </h1>
      <p class="how">{how_to_swap(trial)}</p>
    </hgroup>
    <Odds trial={trial}/>
    <Legs trial={trial}/>
  </div>
}

fn how_to_swap(trial: Trial) -> Text {
  seat = trial.before.seat_of(trial.call.holder.id) else panic("the holder isn't aboard")
  crosser = trial.crosser() else return "They share {seat_name(seat)}, and everyone else stays put."
  new_seat = trial.after.seat_of(trial.call.challenger.id) else panic("the challenger isn't aboard")
  "{crosser.name} crosses to {seat_name(seat)}, and {trial.call.challenger.name} takes {seat_name(new_seat)}."
}

view Legs(trial: Trial) {
  <section class="stack">
    <h2>"Paddle four pieces"</h2>
    <ol class="legs">
      for leg in Leg.all {
        <li class.swapped={leg.is_swapped}>
          <small>
            <Icon name={if leg.direction == :out { icons.arrow_right } else { icons.arrow_left }}/>
            "{leg.direction.label} "
          </small>
          <strong>
            if leg.is_swapped { {trial.call.challenger.name} } else { {trial.call.holder.name} }
          </strong>
        </li>
      }
    </ol>
    <div class="follow-up">
      <p class="muted">
        "In this order each goes once each way, and neither gets the fresher crew."
      </p>
      <WaysToLog plan={:trial(trial)}/>
    </div>
  </section>
}

pub view WaysToLog(plan: Plan) {
  var drawn_on = store.today()

  <div class="row">
    if waiting_plan(store.book, plan, @drawn_on) is some(session) {
      <button class="primary" on.click={resume(plan)}>
        <Icon name={icons.timer}/>"Enter the times"
      </button>
      // Only the coach knows whether this is a second practice on the same day.
      if session.pieces.any(piece => piece.time is not none) {
        <button on.click={start(plan)}>"Start a new session"</button>
      }
    } else {
      <button class="primary" on.click={start(plan)}>
        <Icon name={icons.timer}/>
        if plan is :trial(_) { "Log this trial" } else { "Log this practice" }
      </button>
    }
  </div>
}

// The page may have been open for days, so this looks again by the date on which it's pressed.
fn resume(plan: Plan) {
  today = store.today()
  if waiting_plan(store.book, plan, today) is some(session) and session.date != today {
    toasts.show("Moved the plan from {locale.date(session.date, :month_and_day)} to today.")
  }

  router.push(screens.address_of(store.change(book => resume_plan(edit book, plan, today))))
}

fn start(plan: Plan) {
  today = store.today()
  router.push(screens.address_of(store.change(book => log_plan(edit book, plan, today))))
}

view Odds(trial: Trial) {
  live advantage = trial.call.advantage

  <section class="card stack odds">
    <h2>"Who is faster?"</h2>
    <TugOfWar call={trial.call}/>
    <p class="muted doubt">
      "So far this swap looks worth {signed(@advantage.mean)} s in a two-minute race, give or take "
      "{@advantage.margin().to_fixed(1)}. The trial should narrow that to {trial.margin_after().to_fixed(1)}."
    </p>
    for caveat in caveats_about(trial.call) { <p class="muted caveat">{caveat}</p> }
  </section>
}

pub view TugOfWar(call: Call) {
  live chance = (100.0 * call.advantage.chance_above_zero()).round() / 100.0

  <div class="sides">
    <p><strong>{percent(1.0 - @chance)}</strong> " {call.holder.name}"</p>
    <p>"{call.challenger.name} " <strong>{percent(@chance)}</strong></p>
  </div>
  <div class="tug" aria-hidden="true"><div style.width="{100.0 * (1.0 - @chance)}%"></div></div>
}

// Odds are about two single paddlers, so wherever they're given, say when there's no evidence about
// one of them alone.
pub fn caveats_about(call: Call) -> List<Text> {
  [call.holder, call.challenger].filter_map(rival => caveat_about(rival))
}

fn caveat_about(paddler: Paddler) -> Text? {
  group = try store.outlook.groups.first_where(it => it.members.has(paddler.id))
  if not group.is_tested { return "{paddler.name} hasn't been tested yet." }
  others = group.members.filter(id => id != paddler.id)
  if others.is_empty() { return none }
  "{paddler.name} has only been tested together with {names(store.book, others)}."
}

pub view TrialBoat(trial: Trial) {
  var is_swapped = false
  live crew = if @is_swapped { trial.after } else { trial.before }

  <aside class="water">
    <div class="segmented" role="group" aria-label="Crew to show">
      <button aria-pressed={not @is_swapped} on.click={@is_swapped = false}>
        "With {trial.call.holder.name}"
      </button>
      <button aria-pressed={@is_swapped} on.click={@is_swapped = true}>
        "With {trial.call.challenger.name}"
      </button>
    </div>
    <CrewBoat
      label="The crew for the trial"
      crew={@crew}
      marked={all_seats.filter(seat => trial.before.seats.get(seat) != trial.after.seats.get(seat))}
    />
  </aside>
}

pub view CrewBoat(label: Str, crew: Crew, marked: List<Seat>) {
  <Boat label={label}>
    view seat(number) {
      if crew.seats.get(number) is some(paddler) {
        <div class="seat taken" class.marked={marked.has(number)}>
          <span>{paddler.name}</span>
        </div>
      } else {
        <div class="seat"></div>
      }
    }
  </Boat>
}

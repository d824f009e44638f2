// One trial: the swap, the doubt that it would settle, and the pieces to paddle.
import icons { Icon }
import ../rules/lineup { all_seats }
import ../rules/trial { Leg, Trial }
import ../wording { seat_name, signed }
import ./crew_boat { CrewBoat }
import ./odds { TugOfWar, caveats_about }
import ./ways_to_log { WaysToLog }

pub view TrialPlan(trial: Trial, is_best: Bool) {
  <div class="stack">
    <hgroup>
      <p class="eyebrow">
        if is_best {
          "The most informative swap for next practice"
        } else {
          "Another swap worth trying"
        }
      </p>
      <h1 id="suggestion" tabindex="-1">
        "Try "
        <em>{trial.call.reserve.name}</em>
        " in place of "
        <em>{trial.call.holder.name}</em>
      </h1>
      <p class="how">{how_to_swap(trial)}</p>
    </hgroup>
    <Odds trial={trial}/>
    <Legs trial={trial}/>
  </div>
}

fn how_to_swap(trial: Trial) -> Text {
  seat = trial.before.seat_of(trial.call.holder.id) else panic("the holder isn't aboard")
  crosser = trial.crosser() else return "They share {seat_name(seat)}, and everyone else stays put."
  new_seat = trial.after.seat_of(trial.call.reserve.id) else panic("the reserve isn't aboard")
  "{crosser.name} crosses to {seat_name(seat)}, and {trial.call.reserve.name} takes {seat_name(new_seat)}."
}

view Legs(trial: Trial) {
  <section class="stack">
    <h2>"Paddle four pieces"</h2>
    <ol class="legs">
      for leg in Leg.all {
        <li class.swapped={leg.is_swapped}>
          <small>
            <Icon name={if leg.direction == :out { icons.arrow_right } else { icons.arrow_left }}/>
            "{leg.direction.label} "
          </small>
          <strong>
            if leg.is_swapped { {trial.call.reserve.name} } else { {trial.call.holder.name} }
          </strong>
        </li>
      }
    </ol>
    <div class="follow-up">
      <p class="muted">
        "In this order each goes once each way, and neither gets the fresher crew."
      </p>
      <WaysToLog plan={:trial(trial)}/>
    </div>
  </section>
}

view Odds(trial: Trial) {
  live advantage = trial.call.advantage

  <section class="card stack odds">
    <h2>"Who is faster?"</h2>
    <TugOfWar call={trial.call}/>
    <p class="muted doubt">
      "So far this swap looks worth {signed(@advantage.mean)} s in a two-minute race, give or take "
      "{@advantage.margin().to_fixed(1)}. The trial should narrow that to {trial.margin_after().to_fixed(1)}."
    </p>
    for caveat in caveats_about(trial.call) { <p class="muted caveat">{caveat}</p> }
  </section>
}

pub view TrialBoat(trial: Trial) {
  var is_swapped = false
  live crew = if @is_swapped { trial.after } else { trial.before }

  <aside class="water">
    <div class="segmented" role="group" aria-label="Crew to show">
      <button aria-pressed={not @is_swapped} on.click={@is_swapped = false}>
        "With {trial.call.holder.name}"
      </button>
      <button aria-pressed={@is_swapped} on.click={@is_swapped = true}>
        "With {trial.call.reserve.name}"
      </button>
    </div>
    <CrewBoat
      label="The crew for the trial"
      seats={@crew.seats}
      marked={all_seats.filter(seat => trial.before.seats.get(seat) != trial.after.seats.get(seat))}
    />
  </aside>
}

// The first screen, which says what to try at the next practice and why.
import icons { Icon }
import ../rules/trial { Leg, Trial }
import ../store
import ../wording { percent, seat_name, signed }
import ./boat { Boat }

pub view NextSwap() {
  if store.outlook.trials.first() is some(trial) { <TrialPlan trial={trial}/> }
}

view TrialPlan(trial: Trial) {
  live holder = trial.call.holder.name
  live challenger = trial.call.challenger.name
  live seat = trial.before.seat_of(trial.call.holder.id) else panic("the holder isn't aboard")

  <div class="beside-water">
    <div class="lead stack">
      <hgroup>
        <p class="eyebrow">"The swap to try at the next practice"</p>
        <h1>"Try " <em>{@challenger}</em> " in place of " <em>{@holder}</em></h1>
        <p class="how">
          if trial.crosser() is some(crosser) {
            new_seat = trial.after.seat_of(trial.call.challenger.id) else return
            "{crosser.name} crosses to {seat_name(@seat)}, and {@challenger} takes {seat_name(new_seat)}."
          } else {
            "They share {seat_name(@seat)}, and everyone else stays put."
          }
        </p>
      </hgroup>
      <Odds trial={trial}/>
      <section class="stack">
        <h2>"Paddle four pieces"</h2>
        <ol class="legs">
          for leg in Leg.all {
            <li class.swapped={leg.is_swapped}>
              <small>
                <Icon
                  name={if leg.direction == :out { icons.arrow_right } else { icons.arrow_left }}
                />
                {leg.direction.label}
              </small>
              <strong>
                if leg.is_swapped { {@challenger} } else { {@holder} }
              </strong>
            </li>
          }
        </ol>
        <p class="muted">
          "In this order each goes once with the tide and once against it, and neither gets the fresher crew."
        </p>
      </section>
    </div>
    <TrialBoat trial={trial}/>
  </div>
}

view Odds(trial: Trial) {
  live advantage = trial.call.advantage
  live chance = (100.0 * @advantage.chance_above_zero()).round() / 100.0

  <section class="card stack odds">
    <h2>"Who is faster?"</h2>
    <div class="sides">
      <p><strong>{percent(1.0 - @chance)}</strong> " {trial.call.holder.name}"</p>
      <p>"{trial.call.challenger.name} " <strong>{percent(@chance)}</strong></p>
    </div>
    <div class="tug" aria-hidden="true"><div style.width="{100.0 * (1.0 - @chance)}%"></div></div>
    <p class="muted doubt">
      "So far this swap looks worth {signed(@advantage.mean)} s in a two-minute race, give or take "
      "{@advantage.margin().to_fixed(1)}. The trial should narrow that to {trial.margin_after().to_fixed(1)}."
    </p>
  </section>
}

view TrialBoat(trial: Trial) {
  var is_swapped = false
  live crew = if @is_swapped { trial.after } else { trial.before }

  <aside class="water">
    <div class="segmented" role="group" aria-label="Crew to show">
      <button aria-pressed={not @is_swapped} on.click={@is_swapped = false}>
        "With {trial.call.holder.name}"
      </button>
      <button aria-pressed={@is_swapped} on.click={@is_swapped = true}>
        "With {trial.call.challenger.name}"
      </button>
    </div>
    <Boat label="The crew for the trial">
      view seat(number) {
        if @crew.seats.get(number) is some(paddler) {
          <div
            class="seat taken"
            class.marked={trial.before.seats[number] != trial.after.seats[number]}
          >
            <span>{paddler.name}</span>
          </div>
        } else {
          <div class="seat"></div>
        }
      }
    </Boat>
  </aside>
}

// The first screen, which says what to try at the next practice and why.
import text_search
import widgets/combobox
import ../rules/paddler { Paddler, PaddlerId }
import ../rules/planner { practice_for }
import ../rules/trial { Trial }
import ../rules/trips { Trips }
import ../screens { Screen }
import ../store
import ../wording { percent }
import ./odds { caveats_about }
import ./practice_plan { PracticeBoat, PracticePlan }
import ./race_boat { RaceBoat }
import ./trial_plan { TrialBoat, TrialPlan }

pub view NextSwap() {
  // A trial is remembered by its rivals, since its crews are worked out afresh after each change.
  var picked: (PaddlerId, PaddlerId)? = none
  live trials = store.outlook.trials
  live shown = @trials.find_where(trial => rivals(trial) == @picked) else 0
  live practice = if store.book.trips is some(trips) and @trials.get(@shown) is some(first) {
    practice_for(first, trips, store.book, store.outlook)
  } else {
    none
  }

  fn pick(trial: Trial) {
    @picked = rivals(trial)
    Window.focus("suggestion")
  }

  if not @trials.is_empty() { <WhatToPlan/> }
  <div class="beside-water">
    if @practice is some(practice) {
      <PracticePlan practice={practice}/>
      <PracticeBoat practice={practice} key={(practice.trips, @picked)}/>
    } else if @trials.get(@shown) is some(trial) {
      <TrialPlan trial={trial} is_best={@shown == 0}/>
      <TrialBoat trial={trial} key={rivals(trial)}/>
    } else {
      <NothingToTry/>
      <RaceBoat outlook={store.outlook}/>
    }
    <div class="stack">
      if not store.outlook.calls.is_empty() { <WhoIsAway/> }
      if @trials.size > 1 {
        <CloseCalls trials={@trials} shown={@shown} on.pick={pick(value)}/>
      }
    </div>
  </div>
}

fn rivals(trial: Trial) -> (PaddlerId, PaddlerId) { (trial.call.holder.id, trial.call.reserve.id) }

view WhatToPlan() {
  fn choose(trips: Trips?) { store.change(book => book.trips = trips) }

  <div class="segmented what-to-plan" role="group" aria-label="What to plan">
    <button aria-pressed={store.book.trips is none} on.click={choose(none)}>"One swap"</button>
    for trips in Trips.all {
      <button aria-pressed={store.book.trips == trips} on.click={choose(trips)}>
        "{trips.count} trips"
      </button>
    }
  </div>
}

view CloseCalls(trials: List<Trial>, shown: Int, on.pick: Trial) {
  <section class="stack">
    <div class="calls-heading">
      <h2>"Close calls"</h2><small class="muted">"Worth of a trial"</small>
    </div>
    <ol class="calls">
      for at, trial in trials key rivals(trial) {
        <li>
          <button class="plain call" aria-pressed={at == shown} on.click={on.pick(trial)}>
            <strong>{trial.call.label()}</strong>
            <small>
              " {percent(trial.call.advantage.chance_above_zero())} likely to be faster"
            </small>
            <span class="worth" aria-hidden="true">
              <span style.width="{(100.0 * (trial.worth() / trials[0].worth())).ceil()}%"></span>
            </span>
            for caveat in caveats_about(trial.call) { <span class="proviso">" {caveat}"</span> }
          </button>
        </li>
      }
    </ol>
  </section>
}

view WhoIsAway() {
  var search = ""
  live squad = store.book.squad()

  fn set_away(chosen: [combobox.Option]) {
    store.change(
      book => for paddler in book.squad() {
        book.set_away(paddler.id, chosen.has(option_for(paddler)))
      }
    )
  }

  <section class="stack">
    <h2>"Who can't come?"</h2>
    <combobox.MultiSelect
      aria-label="Away next practice"
      placeholder="Type a name, and the swap will do without them"
      chosen={@squad.filter(it => it.is_away).map(option_for)}
      options={@squad.filter(it => text_search.contains(it.name, @search)).map(option_for)}
      on.search={@search = value}
      on.change={set_away(value)}
    />
  </section>
}

fn option_for(paddler: Paddler) -> combobox.Option {
  combobox.Option { value: "{Int(paddler.id)}", label: paddler.name }
}

view NothingToTry() {
  <div class="stack">
    <hgroup>
      <p class="eyebrow">"No swap to suggest"</p>
      if store.outlook.crew is none {
        <h1>"Start with your squad"</h1>
        <p class="why">
          "Add your paddlers, and the side that each can paddle. A boat needs someone for each side."
        </p>
      } else if not store.outlook.has_rivals {
        <h1>"No seat is contested"</h1>
        <p class="why">
          "There's no reserve who could take anyone's place. Add more paddlers, or fill fewer seats."
        </p>
      } else if store.outlook.calls.is_empty() {
        <h1>"The crew is settled"</h1>
        <p class="why">
          "Every reserve is very likely slower than everyone whose place they could take."
        </p>
      } else {
        <h1>"Too many are away"</h1>
        <p class="why">
          "There are close calls, but none can be tried with the paddlers who are coming."
        </p>
      }
    </hgroup>
    if not store.outlook.has_rivals {
      if store.book.paddlers.any(it => it.is_stroke()) {
        <p class="muted about-strokes">
          "A stroke keeps their seat, and never crosses over. You can change your strokes in Squad."
        </p>
      }
      <p><a class="button primary" href={Screen.squad.address()}>"Go to the squad"</a></p>
    }
  </div>
}

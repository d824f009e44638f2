// A whole practice: its swaps, who paddles which trip, and what changes at the pontoon.
import fields
import extra/data_table
import ../rules/changeover { Changeover }
import ../rules/lineup { all_seats }
import ../rules/practice { Practice, Swap }
import ../store
import ../wording { names, seat_name }
import ./changes { Changes }
import ./crew_boat { CrewBoat }
import ./odds { TugOfWar, caveats_about }
import ./ways_to_log { WaysToLog }

pub data TripLine { trip: Int }
pub TripLine is fields.Fields

pub view PracticePlan(practice: Practice) {
  live trips = practice.trips

  <div class="stack">
    <hgroup>
      <p class="eyebrow">"A plan for next practice"</p>
      <h1 id="suggestion" tabindex="-1">
        "Try {practice.swaps.size.with_noun("swap", "swaps")} in {@trips.count} trips"
      </h1>
      <p class="lead">"A trip is a piece out and a piece back, with one crew."</p>
    </hgroup>
    if practice.swaps.size < @trips.max_swaps {
      <p class="alert fewer">
        "That's fewer swaps than the {@trips.max_swaps} that there's room for, as no other close call fits in. Paddle all {@trips.count} trips anyway."
      </p>
    }
    <section class="stack">
      <h2>"Who is faster?"</h2>
      <div class="swaps">
        for at, swap in practice.swaps key at { <SwapCard practice={practice} swap={swap}/> }
      </div>
    </section>
    <section class="stack">
      <h2>"Who paddles which trip"</h2>
      <Chart practice={practice}/>
      <p class="muted others">{about_the_others(practice)}</p>
      <WaysToLog plan={:practice(practice)}/>
    </section>
    <Pontoon practice={practice}/>
  </div>
}

view SwapCard(practice: Practice, swap: Swap) {
  <div class="card stack odds">
    <h3>{swap.call.label()}</h3>
    <TugOfWar call={swap.call}/>
    <p class="how">{how_they_share(practice, swap)}</p>
    for caveat in caveats_about(swap.call) { <p class="muted caveat">{caveat}</p> }
  </div>
}

fn how_they_share(practice: Practice, swap: Swap) -> Text {
  crosser = practice.crosser(swap) else return "They share {seat_name(swap.holder_seat)}."
  "{swap.call.holder.name} has {seat_name(swap.holder_seat)}, and {swap.call.reserve.name} {seat_name(swap.reserve_seat)}. {crosser.name} crosses between those seats."
}

view Chart(practice: Practice) {
  live lines = practice.trips.numbers().map(trip => TripLine { trip })
  live columns = [data_table.column("trip", "Trip", sortable: false)]
    + List.filled_by(practice.swaps.size, at => {
      data_table.column("{at}", "Swap {at + 1}", cell_class: "wrap", has_data: false)
    })

  live table = data_table.table(@lines, line => "{line.trip}", @columns)

  <data_table.Table table={@table} label="Who paddles which trip" cards={false} class="chart">
    view cell(line, field) {
      if field == "trip" {
        <b>"{line.trip}"</b>
      } else {
        call = practice.swaps.get(field.to_int() else return)?.call else return
        if practice.crew(line.trip).has(call.reserve.id) {
          <span class="paddler reserve">{call.reserve.name}</span>
        } else {
          <span class="paddler">{call.holder.name}</span>
        }
      }
    }
  </data_table.Table>
}

fn about_the_others(practice: Practice) -> Text {
  ashore = store.book.squad().filter(it => {
    not it.is_away
      and not practice.start.has(it.id)
      and not practice.swaps.any(swap => swap.call.involves(it.id))
  })

  aboard = "Everyone else in the boat paddles every trip."
  if ashore.is_empty() { return aboard }
  "{aboard} Ashore throughout: {names(store.book, ashore.map(it => it.id))}."
}

view Pontoon(practice: Practice) {
  <section class="stack">
    <h2>"At the pontoon"</h2>
    <div class="stops">
      for trip in 2..=practice.trips.count {
        changeover = Changeover(practice.crew(trip - 1).lineup(), practice.crew(trip).lineup())
        <div class="stop">
          <h3>"Between trips {trip - 1} and {trip}"</h3>
          if changeover.is_empty() {
            <p>"Everyone stays put."</p>
          } else {
            <Changes changeover={changeover} label="Changes for trip {trip}"/>
          }
        </div>
      }
    </div>
  </section>
}

pub view PracticeBoat(practice: Practice) {
  var shown = 1

  <aside class="water">
    <h2>"Crew for trip {@shown}"</h2>
    <div class="segmented" role="group" aria-label="Trip to show">
      for trip in practice.trips.numbers() {
        <button aria-label="Trip {trip}" aria-pressed={trip == @shown} on.click={@shown = trip}>
          "{trip}"
        </button>
      }
    </div>
    <CrewBoat
      label="The crew for trip {@shown}"
      seats={practice.crew(@shown).seats}
      marked={all_seats.filter(seat => practice.swaps.any(swap => swap.uses(seat)))}
    />
  </aside>
}

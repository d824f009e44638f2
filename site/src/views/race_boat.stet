// The crew that the evidence favors, with the places that are safe painted in.
import ../rules/outlook { Outlook }
import ./crew_boat { CrewBoat }

pub view RaceBoat(outlook: Outlook) {
  live seats = outlook.crew?.seats else []
  live safe = @seats.filter(paddler => not outlook.calls.any(call => call.involves(paddler.id)))

  <aside class="water">
    <h2>"The race crew, so far"</h2>
    <CrewBoat label="The race crew" seats={@seats} safe={@safe}/>
    if not @seats.is_empty() {
      <p class="caption">"A place turns green once it's safe: {@safe.size} of {@seats.size}."</p>
    }
  </aside>
}

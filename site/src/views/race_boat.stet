// The crew that the evidence favors, with the places that are safe painted in.
import ../rules/outlook { Outlook }
import ./boat { Boat }

pub view RaceBoat(outlook: Outlook) {
  live seats = outlook.crew?.seats else []
  live safe = @seats.filter(paddler => not outlook.calls.any(call => call.involves(paddler.id)))

  <aside class="water">
    <h2>"The race crew, so far"</h2>
    <Boat label="The race crew">
      view seat(number) {
        if @seats.get(number) is some(paddler) {
          <div class="seat taken" class.safe={@safe.has(paddler)}>
            <span>{paddler.name}</span>
            if @safe.has(paddler) { <i class="sr-only">" (safe)"</i> }
          </div>
        } else {
          <div class="seat"></div>
        }
      }
    </Boat>
    if not @seats.is_empty() {
      <p class="caption">"A place turns green once it's safe: {@safe.size} of {@seats.size}."</p>
    }
  </aside>
}

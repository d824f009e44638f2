// What one session did to the estimates of those whom it tested.
import ../rules/history { revisions_by }
import ../rules/session { Session }
import ../screens { Screen }
import ../store
import ../wording { names, signed }
import ./range_bar { RangeAxis, RangeBar, reach_for }

pub view Lessons(session: Session) {
  live revisions = revisions_by(session, store.book)
  live reach = reach_for(@revisions.map(revision => revision.after))

  if not @revisions.is_empty() {
    <section class="stack card">
      <h2>"What this session showed"</h2>
      <div>
        <div class="line"><span></span><RangeAxis reach={@reach}/></div>
        for revision in @revisions key revision.members {
          <div class="line lesson">
            <strong>{names(store.book, revision.members)}</strong>
            <RangeBar effect={revision.after} reach={@reach}/>
            <span class="number">
              <span class="muted">"{signed(revision.before.mean)} → "</span>
              <b>{signed(revision.after.mean)}</b>
              if revision.members.size > 1 { <span class="muted">" each"</span> }
            </span>
          </div>
        }
      </div>
      <a href={Screen.swap.address()}>"See what to try next"</a>
    </section>
  }
}

// What the log has to say about each piece of a session.
import ./comparison { Comparison, comparisons_in, race_seconds }
import ./far_out { at_odds_with, is_set_aside }
import ./groups { was_swapped }
import ./paddler { PaddlerId }
import ./session { Exclusion, Session }

// A comparison that gains or loses more seconds than this in a race gets a warning, and still
// counts. It's not far_out.stet's `agreeing_percent`. A gain goes by the logarithm of the times'
// ratio, so this is a gap of about 6.2%: beside 2:00, the warning begins at 2:07.43.
//
// Times that far apart disagree, so they're only compared if each has been confirmed, or agrees
// with at least half of the other like pieces. Those are the cases that this is left to catch.
const max_quiet_gain = 0.06 * race_seconds

pub type Verdict =
  | excluded(Exclusion)
  // Its time is far out from those of the pieces at these positions.
  | set_aside(List<Int>)
  | alone
  // It's the first of its kind, and the piece at this position is the next.
  | baseline_for(Int)
  // It's set beside the latest piece like it. The estimate also uses the earlier ones.
  | compared(Comparison)

pub fn verdict_on(session: Session, position: Int) -> Verdict {
  claim if result is :compared(comparison) {
    comparison.is_within(session) and comparison.second == position
  }

  claim (result is :set_aside(_)) == is_set_aside(session, position)

  if session.pieces[position].exclusion() is some(reason) { return :excluded(reason) }
  if is_set_aside(session, position) { return :set_aside(at_odds_with(session, position)) }
  comparisons = comparisons_in(session)
  if comparisons.last_where(it => it.second == position) is some(latest) {
    return :compared(latest)
  }

  :baseline_for(comparisons.first_where(it => it.first == position)?.second else return :alone)
}

pub fn looks_mistyped(comparison: Comparison) -> Bool { comparison.gain().abs() > max_quiet_gain }

// Everyone whom a comparison in this session moved in or out.
pub fn tested_in(session: Session) -> List<PaddlerId> {
  claim every id: PaddlerId { result.has(id) == was_swapped(id, [session]) }

  var tested = List<PaddlerId>()
  comparisons = comparisons_in(session)
  for at, comparison in comparisons {
    invariant every id: PaddlerId {
      tested.has(id) == comparisons[..at].any(it => it.shift(id) != 0)
    }

    moved = comparison.came_in() + comparison.went_out()
    for done, paddler in moved {
      invariant every id: PaddlerId {
        tested.has(id) == (moved[..done].has(id) or comparisons[..at].any(it => it.shift(id) != 0))
      }

      tested.push_unique(paddler)
    }
  }

  tested
}

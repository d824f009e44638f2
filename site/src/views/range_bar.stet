// An effect and its range of doubt, drawn on a scale that has zero in the middle.
import ../rules/belief { Belief }
import ../wording { signed }

// The whole seconds that a scale needs on each side of zero to hold these ranges.
pub fn reach_for(effects: [Belief]) -> Int {
  effects.map(it => (it.mean.abs() + it.margin()).ceil().to_int_clamped(2, 1000)).max() else 2
}

fn percent_along(seconds: F64, reach: Int) -> F64 {
  (50.0 + 50.0 * seconds / F64(reach)).round_to(1)
}

pub fn range_text(effect: Belief) -> Text { "{signed(effect.low())} to {signed(effect.high())}" }

pub view RangeBar(effect: Belief, reach: Int) {
  <div
    class="range"
    class.helps={effect.low() > 0.0}
    class.hinders={effect.high() < 0.0}
    role="img"
    aria-label="From {range_text(effect)} seconds"
  >
    <div
      class="span"
      style.left="{percent_along(effect.low(), reach)}%"
      style.right="{percent_along(-effect.high(), reach)}%"
    ></div>
    <div class="dot" style.left="{percent_along(effect.mean, reach)}%"></div>
  </div>
}

pub view RangeAxis(reach: Int) {
  <div class="axis"><span>"−{reach} s"</span><span>"0"</span><span>"+{reach} s"</span></div>
}

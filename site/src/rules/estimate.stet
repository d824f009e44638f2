// Works out each paddler's effect from the comparisons, by Bayesian linear regression.
//
// A comparison's gain is taken to be the effects of those who got in, less the effects of those who
// got out, less what the crew faded in between, plus luck. Everyone starts out as an ordinary
// paddler, give or take, and only evidence moves them from there.
import ./belief { Belief }
import ./comparison { Comparison }
import ./matrix { Matrix, dot, inverse, times, zeros }
import ./paddler { PaddlerId }

// These standard deviations, in seconds over a race, are what's assumed before there's any
// evidence: how much paddlers differ, how much a crew fades with each piece, and the luck in one
// piece's time.
pub const paddler_spread = 0.6
const fade_spread = 0.3
const usual_luck = 0.6

// The usual luck counts for this many pieces, so that a few that agree by chance don't hide the
// doubt.
const usual_luck_weight = 6.0

// The luck and the effects depend on each other, and settle well within this many rounds.
const rounds = 12

// The unknowns are the fade, which comes first, and then an effect for each paddler.
const fade_index = 0

pub type Estimate {
  indexes: Map<PaddlerId, Int>,
  means: List<F64>,
  covariance: Matrix,
  // The standard deviation of a piece's time, with the same crew in the same conditions.
  pub readonly luck: F64,
}

// One unknown, and what it's multiplied by in a sum.
data Term { index: Int, factor: F64 }

// The sums of squares and products that a regression needs from its observations.
data Totals {
  products: Matrix,
  gains: List<F64>,
  squared_gains: F64 = 0.0,
  observations: F64 = 0.0,
}

pub fn Estimate.new(paddlers: [PaddlerId], comparisons: [Comparison]) -> Estimate {
  var indexes = Map<PaddlerId, Int>()
  for at, paddler in paddlers { indexes[paddler] = at + 1 }

  size = paddlers.size + 1
  var totals = Totals { products: zeros(size), gains: List.filled(size, 0.0) }
  for comparison in comparisons { totals.add(comparison, terms_of(comparison, indexes)) }

  var estimate = solve(totals, indexes, usual_luck)
  for _ in 0..rounds {
    estimate = solve(totals, indexes, estimate.unexplained(totals))
  }

  estimate
}

// The seconds that this paddler saves in a race, compared with an ordinary one in the same seat.
pub fn Estimate.effect(self, paddler: PaddlerId) -> Belief { @average_effect([paddler]) }

pub fn Estimate.average_effect(self, group: [PaddlerId]) -> Belief {
  @belief_in(group.map(paddler => Term { index: @indexes[paddler], factor: 1.0 / F64(group.size) }))
}

// The seconds that the boat would gain with one paddler in place of the other.
pub fn Estimate.advantage(self, paddler: PaddlerId, over: PaddlerId) -> Belief {
  @belief_in([
    Term { index: @indexes[paddler], factor: 1.0 },
    Term { index: @indexes[over], factor: -1.0 },
  ])
}

// The seconds that a crew loses from each piece to the next.
pub fn Estimate.fade(self) -> Belief { @belief_in([Term { index: fade_index, factor: 1.0 }]) }

fn Estimate.belief_in(self, terms: [Term]) -> Belief {
  variance = terms.sum(a => terms.sum(b => a.factor * b.factor * @covariance[a.index][b.index]))
  Belief { mean: terms.sum(term => term.factor * @means[term.index]), deviation: variance.sqrt() }
}

fn terms_of(comparison: Comparison, indexes: Map<PaddlerId, Int>) -> List<Term> {
  var terms: List<Term> = [
    Term { index: fade_index, factor: F64(comparison.first - comparison.second) },
  ]
  for paddler, index in indexes {
    shift = comparison.shift(paddler)
    if shift != 0 { terms.push(Term { index, factor: F64(shift) }) }
  }

  terms
}

// Each of n like pieces is in n - 1 comparisons. Weighting those by 1/n counts every piece once,
// and gives just the answer that fitting a baseline time for the n pieces would.
fn Totals.add(edit self, comparison: Comparison, terms: [Term]) {
  weight = 1.0 / F64(comparison.like_count)
  gain = comparison.gain()
  for a in terms {
    @gains[a.index] += weight * a.factor * gain
    for b in terms { @products[a.index][b.index] += weight * a.factor * b.factor }
  }

  @squared_gains += weight * gain * gain
  @observations += 2.0 * weight
}

fn prior_variance(index: Int) -> F64 {
  (if index == fade_index { fade_spread } else { paddler_spread }).powi(2)
}

fn solve(totals: Totals, indexes: Map<PaddlerId, Int>, luck: F64) -> Estimate {
  var precision = totals.products.map(row => row.map(product => product / luck.powi(2)))
  for i in 0..precision.size { precision[i][i] += 1.0 / prior_variance(i) }
  covariance = inverse(precision)
  means = times(covariance, totals.gains.map(gain => gain / luck.powi(2)))
  Estimate { indexes, means, covariance, luck }
}

// The luck that's left once the effects are allowed for. Each unknown that the data has pinned down
// uses up one observation.
fn Estimate.unexplained(self, totals: Totals) -> F64 {
  misfit = totals.squared_gains
    - 2.0 * dot(@means, totals.gains)
    + dot(@means, times(totals.products, @means))
  var spare = totals.observations
  for i, row in @covariance { spare -= 1.0 - row[i] / prior_variance(i) }
  ((usual_luck_weight * usual_luck.powi(2) + misfit) / (usual_luck_weight + spare)).sqrt()
}

// A number that's only known roughly, as a bell curve.

// Nine tenths of a bell curve is within this many standard deviations of its middle.
const range_in_deviations = 1.645

pub data Belief { mean: F64, deviation: F64 }

// The range of doubt reaches this far on each side of the mean.
pub fn Belief.margin(self) -> F64 { range_in_deviations * @deviation }

pub fn Belief.low(self) -> F64 { @mean - @margin() }

pub fn Belief.high(self) -> F64 { @mean + @margin() }

pub fn Belief.could_be_zero(self) -> Bool { @low() <= 0.0 <= @high() }

pub fn Belief.chance_above_zero(self) -> F64 { 0.5 * (-@mean / @deviation / 2.0.sqrt()).erfc() }

// The average of the number, if every outcome below zero is counted as zero.
pub fn Belief.expected_upside(self) -> F64 {
  z = @mean / @deviation
  density = (-z * z / 2.0).exp() / 360.0.to_radians().sqrt()
  @mean * @chance_above_zero() + @deviation * density
}

test "a belief agrees with a table of the normal distribution" {
  belief = Belief { mean: -2.0, deviation: 2.0 }
  expect belief.chance_above_zero().is_near(0.1587, 0.0001)
  expect belief.expected_upside().is_near(2.0 * 0.0833, 0.0001)
  expect Belief { mean: belief.low() - belief.mean, deviation: 2.0 }.chance_above_zero()
    .is_near(0.05, 0.0001)
}

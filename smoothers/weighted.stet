// The mean of the last `period` values, with weights from 1 for the oldest up to `period`.
import math { ExactSum }
import ./rounding { quotient }
import ./window { Window }

// When a value is kept, each weight falls by 1, so the weighted sum falls by the plain sum. That's
// stored negated, since one ExactSum can be added to another but not subtracted.
pub type Weighted {
  pub readonly period: Int,
  pub readonly earlier: Window,
  weighted_sum: ExactSum,
  negated_sum: ExactSum,
}

pub fn Weighted.new(period: Int) -> Weighted {
  require period >= 1

  Weighted {
    period,
    earlier: Window(period - 1),
    weighted_sum: ExactSum(),
    negated_sum: ExactSum(),
  }
}

pub fn Weighted.missing(self) -> Int { @earlier.missing() }

pub fn Weighted.value_with(self, newest: F64) -> F64? {
  if @missing() > 0 { return none }
  period = F64(@period)
  var sum = copy @weighted_sum
  sum.add_product(period, newest)

  // Past a period of 2^27, it takes two F64s to hold the total weight.
  mean_weight = (period + 1.0) / 2.0
  total_weight = period * mean_weight
  quotient(sum, total_weight, period.mul_add(mean_weight, -total_weight))
}

pub fn Weighted.keep(edit self, newest: F64) {
  @weighted_sum.add_product(F64(@period), newest)
  @negated_sum.add(-newest)
  @weighted_sum.merge(@negated_sum)
  if @earlier.push(newest) is some(leaving) { @negated_sum.add(leaving) }
}

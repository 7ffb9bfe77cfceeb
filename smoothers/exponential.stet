// Starts at the mean of the first `period` values, and then moves 2 / (period + 1) of the way to
// each new one.
import math { ExactSum }
import ./level { Level }

pub type Exponential { pub readonly period: Int, pub readonly phase: Phase }

pub type Phase = starting(missing: Count, sum: ExactSum) | running(previous: Level)
pub type Count = Int where it >= 0

pub fn Exponential.new(period: Int) -> Exponential {
  require period >= 1

  Exponential { period, phase: :starting(period - 1, ExactSum()) }
}

// Returns the weight that an exponential average with this period gives to the newest value.
pub fn newest_weight(period: Int) -> F64 {
  claim if period >= 1 { 0.0 < result <= 1.0 }
  claim if period >= 1 { (result * (F64(period) + 1.0) - 2.0).abs() <= 1e-15 }

  2.0 / (F64(period) + 1.0)
}

pub fn Exponential.missing(self) -> Int {
  match @phase {
    :starting(missing, _) => missing
    :running(_) => 0
  }
}

pub fn Exponential.value_with(self, newest: F64) -> F64? { @level_with(newest)?.value() }

fn Exponential.level_with(self, newest: F64) -> Level? {
  match @phase {
    :starting(0, earlier) => {
      var sum = copy earlier
      sum.add(newest)
      Level.mean(sum, F64(@period))
    }
    :starting(_, _) => none
    :running(previous) => previous.toward(newest, newest_weight(@period))
  }
}

pub fn Exponential.keep(edit self, newest: F64) {
  if @level_with(newest) is some(level) {
    @phase = :running(level)
  } else if edit @phase is :starting(missing, sum) {
    missing -= 1
    sum.add(newest)
  }
}

// Returns the average as it is once it has got to this level.
pub fn Exponential.running_at(self, level: Level) -> Exponential {
  Exponential { period: @period, phase: :running(level) }
}

// Returns a new average as it is partway through its start, or none if no values within `reach`
// could have added up to this sum.
pub fn Exponential.starting_at(
  self,
  missing: Count,
  take sum: ExactSum,
  reach: F64,
) -> Exponential? {
  count = @missing() - missing
  if count < 0 or not (sum.value().abs() <= F64(count) * reach) { return none }
  Exponential { period: @period, phase: :starting(missing, sum) }
}

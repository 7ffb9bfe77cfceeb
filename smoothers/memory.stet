// What a save holds of a smoother, and how a new one carries on from that.
import math { ExactSum }
import ./exponential { Count }
import ./level { Level }
import ./rounding { exact_terms }
import ./smoother { Smoother }

// A smoother's kind and numbers, as the plan gave them.
pub type Settings =
  | simple(Int)
  | weighted(Int)
  | exponential(Int)
  | adaptive(period: Int, fast: Int, slow: Int)
  | deviation(Int)

// The sums over a window are exact, so they're left out and worked out again. A forged save then
// can't make them disagree with the window.
pub type Memory =
  | window(List<F64>)
  | adapting(List<F64>, Level)
  | starting(missing: Count, terms: List<F64>)
  | running(Level)

pub fn settings_of(smoother: Smoother) -> Settings {
  match smoother {
    :simple(average) => :simple(average.period)
    :weighted(average) => :weighted(average.period)
    :exponential(average) => :exponential(average.period)
    :adaptive(average) => :adaptive(average.period, average.fast, average.slow)
    :deviation(spread) => :deviation(spread.period)
  }
}

pub fn memory_of(smoother: Smoother) -> Memory {
  match smoother {
    :simple(average) => :window(average.earlier.list())
    :weighted(average) => :window(average.earlier.list())
    :exponential(average) => match average.phase {
      :starting(missing, sum) => :starting(missing, exact_terms(sum))
      :running(level) => :running(level)
    }
    :adaptive(average) => match average.previous {
      none => :window(average.earlier.list())
      some(level) => :adapting(average.earlier.list(), level)
    }
    :deviation(spread) => :window(spread.earlier.list())
  }
}

// Gives a memory to a smoother that has had no values yet. Returns none if the memory doesn't fit
// it, or holds something that a source within `reach` couldn't have given.
pub fn resumed(fresh: Smoother, memory: Memory, reach: F64) -> Smoother? {
  claim if result is some(smoother) { smoother.missing() <= fresh.missing() }

  match memory {
    :window(values) => refilled(fresh, values, reach)
    :adapting(values, level) => {
      :adaptive(average) = try refilled(fresh, values, reach) else return none
      if level.is_within(reach) { :adaptive(average.running_at(level)) } else { none }
    }
    :starting(missing, terms) => {
      :exponential(average) = fresh else return none
      var sum = ExactSum()
      sum.add_all(terms)
      :exponential(try average.starting_at(missing, sum, reach))
    }
    :running(level) => {
      :exponential(average) = fresh else return none
      if level.is_within(reach) { :exponential(average.running_at(level)) } else { none }
    }
  }
}

fn refilled(take smoother: Smoother, values: [F64], reach: F64) -> Smoother? {
  if values.size > smoother.missing() { return none }
  if not values.all(value => value.abs() <= reach) { return none }
  for value in values { smoother.keep(value) }
  smoother
}

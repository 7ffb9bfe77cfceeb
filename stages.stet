// The stages of a network. Each works out one line, from the reading or from earlier stages.
import ./smoothers/smoother { Smoother }

// A stage names its inputs by their places in the list of stages.
pub type Formula =
  | readings
  | constant(F64)
  | smoothed(Size, Smoother)
  | scaled(Size, F64)
  | combined(Size, Operation, Size)

// `offset` adds a multiple of the right side's size, whatever its sign.
pub type Operation = plus | minus | offset(F64)

// Whatever the readings are, the stage's value is no further from 0 than `reach`, give or take
// some rounding.
pub data Stage { formula: Formula, warm_up: Int, reach: F64 }

// Whether the stages agree with their warm-ups, after this many final readings.
pub spec fn in_step(stages: [Stage], final_count: Int) -> Bool {
  every at in 0..stages.size { is_in_step(stages, at, final_count) }
}

// A stage's inputs come before it, and warm up no later than it does. A smoother has been given
// exactly the final values that its source has had.
spec fn is_in_step(stages: [Stage], at: Int, final_count: Int) -> Bool {
  warm_up = stages[at].warm_up
  warm_up >= 1 and match stages[at].formula {
    :readings | :constant(_) => warm_up == 1
    :smoothed(source, smoother) => source < at
      and warm_up >= stages[source].warm_up
      and smoother.missing() == max(warm_up - max(final_count + 1, stages[source].warm_up), 0)
    :scaled(source, _) => source < at and warm_up == stages[source].warm_up
    :combined(left, _, right) =>
      left < at and right < at and warm_up == max(stages[left].warm_up, stages[right].warm_up)
  }
}

// Whether just those stages have a value that should have warmed up by this reading.
pub spec fn are_ready(stages: [Stage], values: [F64?], reading_number: Int) -> Bool {
  values.size == stages.size and every at in 0..stages.size {
    (values[at] is not none) == (reading_number >= stages[at].warm_up)
  }
}

// Returns each stage's value at this reading, or none where it's still warming up.
pub fn values_at(stages: [Stage], reading: F64, final_count: ProofOnly<Size>) -> List<F64?> {
  proved require in_step(stages, final_count)

  claim are_ready(stages, result, final_count + 1)

  var values = List<F64?>()
  values.reserve(stages.size)
  for stage in stages { values.push(stage.formula.value(reading, values)) }

  values
}

fn Formula.value(self, reading: F64, earlier: [F64?]) -> F64? {
  proved require match self {
    :readings | :constant(_) => true
    :smoothed(source, _) | :scaled(source, _) => source < earlier.size
    :combined(left, _, right) => left < earlier.size and right < earlier.size
  }

  match self {
    :readings => reading
    :constant(value) => value
    :smoothed(source, smoother) => smoother.value_with(try earlier[source])
    :scaled(source, factor) => factor * (try earlier[source])
    :combined(left, operation, right) => operation.apply(try earlier[left], try earlier[right])
  }
}

fn Operation.apply(self, left: F64, right: F64) -> F64 {
  match self {
    :plus => left + right
    :minus => left - right
    :offset(factor) => left + factor * right.abs()
  }
}

// Returns how far from 0 the result can get, given how far each side can.
pub fn Operation.reach(self, left: F64, right: F64) -> F64 {
  match self {
    :plus | :minus => left + right
    :offset(factor) => left + factor.abs() * right
  }
}

// Has the stages remember a final reading, given the values that `values_at` returned for it.
pub fn keep(edit stages: [Stage], values: [F64?], final_count: ProofOnly<Size>) {
  proved require in_step(stages, final_count), are_ready(stages, values, final_count + 1)

  claim in_step(stages, final_count + 1)
  claim every at in 0..stages.size { stages[at].warm_up == (old stages)[at].warm_up }

  for at, edit stage in stages {
    invariant every done in 0..at { is_in_step(stages, done, final_count + 1) }

    if edit stage.formula is :smoothed(source, smoother) and values[source] is some(value) {
      smoother.keep(value)
    }
  }
}

// The stages of a network. Each works out one line, from the reading or from earlier stages.
import ./smoothers/smoother { Smoother }

// A stage names its inputs by their places in the list of stages.
pub type Formula =
  | readings
  | constant(F64)
  | smoothed(Size, Smoother)
  | scaled(Size, F64)
  | combined(Size, Operation, Size)

// `offset` adds a multiple of the right side's size, whatever its sign.
pub type Operation = plus | minus | offset(F64)

// Whatever the readings are, the stage's value is no further from 0 than `reach`, give or take
// some rounding.
pub data Stage { formula: Formula, warm_up: Int, reach: F64 }

// Returns each stage's value at this reading, or none where it's still warming up.
pub fn values_at(stages: [Stage], reading: F64) -> List<F64?> {
  var values = List<F64?>()
  values.reserve(stages.size)
  for stage in stages { values.push(stage.formula.value(reading, values)) }
  values
}

fn Formula.value(self, reading: F64, earlier: [F64?]) -> F64? {
  match self {
    :readings => reading
    :constant(value) => value
    :smoothed(source, smoother) => smoother.value_with(try earlier[source])
    :scaled(source, factor) => factor * (try earlier[source])
    :combined(left, operation, right) => operation.apply(try earlier[left], try earlier[right])
  }
}

fn Operation.apply(self, left: F64, right: F64) -> F64 {
  match self {
    :plus => left + right
    :minus => left - right
    :offset(factor) => left + factor * right.abs()
  }
}

// Returns how far from 0 the result can get, given how far each side can.
pub fn Operation.reach(self, left: F64, right: F64) -> F64 {
  match self {
    :plus | :minus => left + right
    :offset(factor) => left + factor.abs() * right
  }
}

// Has the stages remember a final reading, given the values that `values_at` returned for it.
pub fn keep(edit stages: [Stage], values: [F64?]) {
  for edit stage in stages {
    if edit stage.formula is :smoothed(source, smoother) and values[source] is some(value) {
      smoother.keep(value)
    }
  }
}

// The stages of a network. Each works out one line, from the reading or from earlier stages.
import ./smoothers/smoother { Smoother }

// A stage names its inputs by their places in the list of stages.
pub type Formula =
  | readings
  | constant(F64)
  | smoothed(Size, Smoother)
  | scaled(Size, F64)
  | combined(Size, Operation, Size)
  | repeated(Size)  // The same line as an earlier stage. Only a restore makes one.

// `offset` adds a multiple of the right side's size, whatever its sign.
pub type Operation = plus | minus | offset(F64)

// Whatever the readings are, the stage's value is no further from 0 than `reach`. Its warm-up is 0
// if it was already warm when it was restored.
pub data Stage { formula: Formula, warm_up: Int, reach: F64 }

pub spec fn Formula.is_within(self, stage_count: Int) -> Bool {
  match self {
    :readings | :constant(_) => true
    :smoothed(source, _) | :scaled(source, _) | :repeated(source) => source < stage_count
    :combined(left, _, right) => left < stage_count and right < stage_count
  }
}

pub spec fn Formula.has_input(self, at: Int) -> Bool {
  match self {
    :readings | :constant(_) => false
    :smoothed(source, _) | :scaled(source, _) | :repeated(source) => at == source
    :combined(left, _, right) => at == left or at == right
  }
}

// Whether the stages agree with their warm-ups. Here and below, `age` is how many final readings
// the network has had since it was started or restored.
pub spec fn in_step(stages: [Stage], age: Int) -> Bool {
  every at in 0..stages.size { is_in_step(stages, at, age) }
}

// A stage's inputs come before it, and warm up no later than it does. A smoother has been given
// exactly the final values that its source has had. This is kept apart from `Stage.with_warm_up`,
// so that a slip there can't change both.
spec fn is_in_step(stages: [Stage], at: Int, age: Int) -> Bool {
  warm_up = stages[at].warm_up
  warm_up >= 0 and match stages[at].formula {
    :readings | :constant(_) => warm_up <= 1
    :smoothed(source, smoother) => source < at
      and warm_up >= stages[source].warm_up
      and smoother.missing() == max(warm_up - max(age + 1, stages[source].warm_up), 0)
    :scaled(source, _) | :repeated(source) =>
      source < at and follows(warm_up, stages[source].warm_up)
    :combined(left, _, right) => left < at
      and right < at
      and follows(warm_up, max(stages[left].warm_up, stages[right].warm_up))
  }
}

// A stage with no memory warms up with its inputs, or at the next reading if it's new and they're
// warm.
spec fn follows(warm_up: Int, inputs: Int) -> Bool { inputs <= warm_up <= max(inputs, 1) }

// Returns the longest of the inputs' warm-ups, or 0 if there are no inputs.
pub fn Formula.slowest_input(self, stages: [Stage]) -> Int {
  proved require @is_within(stages.size)

  match self {
    :readings | :constant(_) => 0
    :smoothed(source, _) | :scaled(source, _) | :repeated(source) => stages[source].warm_up
    :combined(left, _, right) => max(stages[left].warm_up, stages[right].warm_up)
  }
}

// Returns how many more final values the inputs have to give before the next one has an answer.
pub fn Formula.missing(self) -> Int {
  if self is :smoothed(_, smoother) { smoother.missing() } else { 0 }
}

// Returns the stage with the warm-up that it has after these stages, if it has shown nothing yet.
pub fn Stage.with_warm_up(take self, earlier: [Stage]) -> Stage {
  proved require @formula.is_within(earlier.size)
  proved require max(@formula.slowest_input(earlier), 1) + @formula.missing() <= Int.max_value()

  warm_up = max(@formula.slowest_input(earlier), 1) + @formula.missing()
  Stage { ..self, warm_up }
}

// Whether just those stages have a value that should have warmed up by this reading.
pub spec fn are_ready(stages: [Stage], values: [F64?], reading_number: Int) -> Bool {
  values.size == stages.size and every at in 0..stages.size {
    (values[at] is not none) == (reading_number >= stages[at].warm_up)
  }
}

// Whether each stage's reach is within the limit, and covers all that its inputs can give it.
pub spec fn reaches_hold(stages: [Stage]) -> Bool {
  every at in 0..stages.size { reach_holds(stages, at) }
}

spec fn reach_holds(stages: [Stage], at: Int) -> Bool {
  reach = stages[at].reach
  0.0 <= reach <= 1e140 and match stages[at].formula {
    :readings => reach >= 1e100
    :constant(value) => reach >= value.abs()
    :smoothed(source, _) | :repeated(source) => source < at and reach >= stages[source].reach
    :scaled(source, factor) =>
      source < at and factor.abs() <= 1e100 and reach >= factor.abs() * stages[source].reach
    :combined(left, operation, right) => left < at
      and right < at
      and operation.is_in_range()
      and reach >= operation.reach(stages[left].reach, stages[right].reach)
  }
}

pub spec fn Operation.is_in_range(self) -> Bool {
  if self is :offset(factor) { factor.abs() <= 1e100 }
}

// Whether each value is a number that's within its stage's reach.
pub spec fn are_in_reach(stages: [Stage], values: [F64?]) -> Bool {
  values.size <= stages.size and every at in 0..values.size {
    if values[at] is some(value) { value.abs() <= stages[at].reach }
  }
}

// Returns each stage's value at this reading, or none where it's still warming up.
pub fn values_at(stages: [Stage], reading: F64, age: ProofOnly<Size>) -> List<F64?> {
  proved require in_step(stages, age), reaches_hold(stages), reading.abs() <= 1e100

  claim are_ready(stages, result, age + 1)
  claim are_in_reach(stages, result)

  var values = List<F64?>()
  values.reserve(stages.size)
  for stage in stages {
    proof arithmetic_in_reach(stages, values)

    values.push(stage.value(reading, values))
  }

  values
}

fn Stage.value(self, reading: F64, earlier: [F64?]) -> F64? {
  proved require @formula.is_within(earlier.size)

  match @formula {
    :readings => reading
    :constant(value) => value
    :smoothed(source, smoother) => confine(try smoother.value_with(try earlier[source]), @reach)
    :scaled(source, factor) => factor * (try earlier[source])
    :combined(left, operation, right) => operation.apply(try earlier[left], try earlier[right])
    :repeated(source) => earlier[source]
  }
}

// On paper a smoother stays within its source's reach, but a deviation can round to just past it.
// The prover can't see into an ExactSum, so the value is checked here. One that's NaN or far out
// can only come from a bug, which clamping would hide.
fn confine(value: F64, reach: F64) -> F64 {
  if not (value.abs() <= 2.0 * reach) { panic("only rounding takes a smoother past its reach") }
  value.clamp(-reach, reach)
}

fn Operation.apply(self, left: F64, right: F64) -> F64 {
  match self {
    :plus => left + right
    :minus => left - right
    :offset(factor) => left + factor * right.abs()
  }
}

// Returns how far from 0 the result can get, given how far each side can.
pub fn Operation.reach(self, left: F64, right: F64) -> F64 {
  term = match self {
    :plus | :minus => right
    :offset(factor) => factor.abs() * right
  }

  // The two are equal, but the prover doesn't know that a sum rounds alike on both sides of 0.
  max(left + term, -(-left + -term))
}

// Has the stages remember a final reading, given the values that `values_at` returned for it.
pub fn keep(edit stages: [Stage], values: [F64?], age: ProofOnly<Size>) {
  proved require in_step(stages, age), are_ready(stages, values, age + 1)

  claim in_step(stages, age + 1)
  claim if reaches_hold(old stages) { reaches_hold(stages) }
  claim every at in 0..stages.size { stages[at].warm_up == (old stages)[at].warm_up }

  for edit stage in stages {
    if edit stage.formula is :smoothed(source, smoother) and values[source] is some(value) {
      smoother.keep(value)
    }
  }
}

// The next stage's arithmetic keeps it within its reach, if the earlier stages are within theirs.
proof fn arithmetic_in_reach(stages: [Stage], values: [F64?]) {
  require reaches_hold(stages), are_in_reach(stages, values), values.size < stages.size

  spec stage = stages[values.size]
  claim if stage.formula is :scaled(source, factor) and values[source] is some(value) {
    (factor * value).abs() <= stage.reach
  }

  claim if stage.formula is :combined(left, operation, right)
      and values[left] is some(a)
      and values[right] is some(b) {
    operation.apply(a, b).abs() <= stage.reach
  }

  if stage.formula is :scaled(source, factor) and values[source] is some(value) {
    product_in_reach(factor, value, stages[source].reach)
  }

  if stage.formula is :combined(left, operation, right)
      and values[left] is some(a)
      and values[right] is some(b) {
    operation_in_reach(operation, a, b, stages[left].reach, stages[right].reach)
  }
}

proof fn operation_in_reach(operation: Operation, a: F64, b: F64, left: F64, right: F64) {
  require operation.is_in_range(), a.abs() <= left <= 1e140, b.abs() <= right <= 1e140

  claim operation.apply(a, b).abs() <= operation.reach(left, right)

  match operation {
    :plus => sum_in_reach(a, b, left, right)
    :minus => {
      prove a - b == a + -b
      sum_in_reach(a, -b, left, right)
    }
    :offset(factor) => {
      product_in_reach(factor, b.abs(), right)
      sum_in_reach(a, factor * b.abs(), left, factor.abs() * right)
    }
  }
}

// These two hold with no tolerance, because rounding never changes the order of two results.
proof fn product_in_reach(factor: F64, value: F64, reach: F64) {
  require factor.abs() <= 1e100, value.abs() <= reach <= 1e140

  claim (factor * value).abs() <= factor.abs() * reach <= 1e241

  prove factor.abs() * reach <= 1e100 * reach
  prove 1e100 * reach <= 1e100 * 1e140
  prove factor * -reach == -(factor * reach)
  prove -factor * reach == -(factor * reach)

  if factor >= 0.0 {
    prove factor * -reach <= factor * value <= factor * reach
  } else {
    prove factor * reach <= factor * value <= factor * -reach
  }
}

proof fn sum_in_reach(a: F64, b: F64, left: F64, right: F64) {
  require a.abs() <= left <= 1e241, b.abs() <= right <= 1e241

  claim -left + -right <= a + b <= left + right

  prove -left + b <= a + b <= left + b
  prove -left + -right <= -left + b and left + b <= left + right
}

// Awkward series of values, at every size that a line can have.
import averages { Line, Network, Plan, PlanError }
import random

// Values of a size are below 2^(size + 1). Those above 331 are too large to be readings.
pub const least_size = -1074
pub const largest_size = 463

pub type Shape =
  | steady
  | last_digits  // Values that are at most 3 F64s apart.
  | small_steps  // Steady runs, at levels that are at most 63 F64s apart.
  | noise        // Values of either sign.
  | climb
  | spikes    // Like `last_digits`, with a few values that are huge or 0.
  | any_size  // Each value has a size of its own, up to the series' size.

fn of_size(edit rng: random.Rng, size: Int) -> F64 {
  magnitude = (1.0 + rng.float()).ldexp(size)
  if rng.chance(0.5) { magnitude } else { -magnitude }
}

// Returns the F64 that's this many nearer to 0, or 0 if there's none.
fn nudged(value: F64, places: Int) -> F64 {
  F64.from_bits(u64(max(Int(value.abs().bits()) - places, 0))).copysign(value)
}

pub fn series(shape: Shape, size: Int, count: Int, seed: Int) -> List<F64> {
  var rng = random.new(seed), step = 0

  // Some levels are just above a power of 2, so that nearby values lie on both sides of it.
  level = if rng.chance(0.25) { (1.0 + F64.epsilon()).ldexp(size) } else { of_size(edit rng, size) }

  List.filled_by(count, at => match shape {
    :steady => level
    :last_digits => nudged(level, rng.below(4))
    :small_steps => {
      if rng.below(count) < 4 { step = rng.below(64) }
      nudged(level, step)
    }
    :noise => of_size(edit rng, size)
    :climb => level * (F64(at) / F64(count))
    :spikes => match rng.below(count) {
      0 | 1 => of_size(edit rng, rng.between(size, largest_size))
      2 => 0.0
      else => nudged(level, rng.below(4))
    }
    :any_size => of_size(edit rng, rng.between(least_size, size))
  })
}

// What a line was given at each reading, and what it showed.
pub data Run { given: List<F64>, shown: List<F64?> }

// Adds a line to a new plan, and has its source take these values. If they're too large to be
// readings, the source is a scaled line, and the least of them lose some digits on the way.
pub fn run(values: [F64], add: fn(edit Plan, Line) -> Line fails PlanError) -> Run {
  factor = if values.all(value => value.abs() <= 1e100) { 1.0 } else { F64(1.0).ldexp(132) }
  var plan = Plan()
  source = plan.scaled(plan.readings(), factor)
  line = add(edit plan, source)
  var network = Network(plan)
  reports = values.map(value => network.feed(value / factor, :final))
  Run {
    given: reports.filter_map(report => report.value(source)),
    shown: reports.map(report => report.value(line)),
  }
}

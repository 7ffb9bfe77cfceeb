// Saves and restores windows of a million values, a chain of 100,000 lines, a plan that has one
// long line 100,000 times, and 100,000 watches that are quiet.
import averages { LeftOut, Line, Network, Plan }
import random

const long = 1_000_000
const many = 100_000

type Fault =
  | too_large(Int)
  | different_value
  | different_save
  | wrong_crossing
  | wrong_side
  | wrong_left_out

fn feed_noise(edit network: Network, count: Int) {
  var rng = random.new(count)
  for _ in 0..count {
    network.feed((rng.float() - 0.5).ldexp(rng.between(-1074, 333)), :final)
  }
}

// Restores the network under the plan, where the second line of each pair is the same as the first.
fn check(take network: Network, plan: Plan, pairs: [(Line, Line)], size_limit: Int) {
  save = network.save()
  if save.size > size_limit { fail Fault.too_large(save.size) }
  var restored = Network.restore(plan, save)
  if restored.left_out != LeftOut { lines: 0, watches: 0 } { fail Fault.wrong_left_out }
  for reading in [0.1, -1e100, 7.0] {
    wanted = network.feed(reading, :final)
    report = restored.feed(reading, :final)
    for (line, kept) in pairs {
      if report.value(kept)?.bits() != wanted.value(line)?.bits() { fail Fault.different_value }
    }
  }

  if restored.save() != network.save() { fail Fault.different_save }
}

fn long_windows() {
  var plan = Plan()
  lines = [
    plan.simple(plan.readings(), long),
    plan.weighted(plan.readings(), long),
    plan.adaptive(plan.readings(), long),
    plan.deviation(plan.readings(), long),
    plan.exponential(plan.readings(), 2 * long + 2),  // This one is saved just before it's warm.
  ]

  var network = Network(plan)
  feed_noise(edit network, 2 * long)
  check(network, plan, lines.map(line => (line, line)), 10 * 4 * long + 1_000 * 6)
}

fn long_chain() {
  var plan = Plan(), line = plan.readings()
  for _ in 0..many {
    line = plan.exponential(line, 1)
    _ = plan.watch(line, plan.constant(0.0))
  }

  var network = Network(plan)
  feed_noise(edit network, 3)
  left_out = Network.restore(Plan(), network.save()).left_out
  if left_out != LeftOut { lines: many + 1, watches: many } { fail Fault.wrong_left_out }
  check(network, plan, [(line, line)], 1_000 * 3 * many)
}

// A window for each of these lines would take 800 GB.
fn repeated_line() {
  var once = Plan(), often = Plan()
  line = once.simple(once.readings(), long)
  pairs = List.filled_by(many, _ => (line, often.simple(often.readings(), long)))
  var network = Network(once)
  feed_noise(edit network, long)
  check(network, often, pairs, 10 * long + 1_000 * 2)
}

// They all cross up at the second reading, and then their line stays below.
fn quiet_watches() {
  var plan = Plan()
  ten = plan.constant(10.0)
  watches = List.filled_by(many, at => plan.watch(plan.readings(), ten, quiet_time: at))
  var network = Network(plan)
  for reading in [5.0, 15.0] { network.feed(reading, :final) }
  for waited in 0..3 {
    save = network.save()
    if save.size > 1_000 * many { fail Fault.too_large(save.size) }
    network = Network.restore(plan, save)
    report = network.feed(5.0, :final)
    for quiet_time, watch in watches {
      if (report.crossing(watch) == :down) != (quiet_time == waited) { fail Fault.wrong_crossing }
      is_quiet = quiet_time > waited
      if (report.held_crossing(watch) == :down) != is_quiet { fail Fault.wrong_crossing }
      if (report.side(watch) == :up) != is_quiet { fail Fault.wrong_side }
    }
  }
}

fn main() {
  long_windows()
  long_chain()
  repeated_line()
  quiet_watches()
}

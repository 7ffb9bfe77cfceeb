// Watches that have a quiet time. Each is of the readings against the constant 10.
import averages { Direction, Network, Plan, QuietTime, Watch }

fn watch_ten(edit plan: Plan, quiet_time: QuietTime?) -> Watch {
  ten = plan.constant(10.0)
  given = quiet_time else return plan.watch(plan.readings(), ten)
  plan.watch(plan.readings(), ten, quiet_time: given)
}

// Feeds the readings as final, and returns each crossing with the number of its reading.
fn crossings(take network: Network, watch: Watch, readings: [F64]) -> List<(Int, Direction)> {
  var found = List<(Int, Direction)>()
  for reading in readings {
    report = network.feed(reading, :final)
    if report.crossing(watch) is some(direction) { found.push((network.final_count, direction)) }
  }

  found
}

fn crossings_of_ten(quiet_time: QuietTime, readings: [F64]) -> List<(Int, Direction)> {
  var plan = Plan()
  watch = watch_ten(edit plan, quiet_time)
  crossings(Network(plan), watch, readings)
}

test "a quiet time holds back only its own watch, and one of 0 is the same as none" {
  var plan = Plan()
  watches = [watch_ten(edit plan, 3), watch_ten(edit plan, 0), watch_ten(edit plan, none)]
  found = watches.map(watch => crossings(Network(plan), watch, [5.0, 15.0, 5.0, 15.0, 15.0, 5.0]))
  expect found[0] == [(2, :up), (6, :down)]
  expect found[each(1, 2)] == [(2, :up), (3, :down), (4, :up), (6, :down)]
}

test "each crossing starts a quiet time" {
  expect crossings_of_ten(2, [5.0, 15.0, 5.0, 15.0, 5.0, 15.0, 5.0, 15.0])
    == [(2, :up), (5, :down), (8, :up)]
}

test "a quiet time can be as long as a period, but not negative" {
  expect crossings_of_ten(Int.max_value(), [15.0, 5.0, 15.0, 5.0]) == [(2, :down)]
  expect QuietTime.of(-1) is none
}

test "neither a first side nor a pending crossing starts a quiet time" {
  var plan = Plan()
  watch = watch_ten(edit plan, 2)
  var network = Network(plan)
  expect network.feed(5.0, :final).crossing(watch) is none
  expect network.feed(15.0, :provisional).pending_crossing(watch) == :up
  expect crossings(network, watch, [5.0, 15.0]) == [(3, :up)]
}

test "nothing is pending in a quiet time, and only final readings use it up" {
  var plan = Plan()
  watch = watch_ten(edit plan, 2)
  var network = Network(plan)
  expect network.feed(5.0, :final).crossing(watch) is none
  expect network.feed(15.0, :final).crossing(watch) == :up
  for _ in 0..3 {
    expect network.feed(5.0, :provisional).pending_crossing(watch) is none
  }

  expect network.feed(F64.nan(), :final) fails _
  expect network.feed(5.0, :final).crossing(watch) is none
  expect network.feed(15.0, :final).crossing(watch) is none
  expect network.feed(5.0, :provisional).pending_crossing(watch) == :down
  expect crossings(network, watch, [5.0]) == [(5, :down)]
}

test "a watch can have both a margin and a quiet time" {
  var plan = Plan()
  watch = plan.watch(plan.readings(), plan.constant(10.0), plan.constant(2.0), quiet_time: 2)
  expect crossings(Network(plan), watch, [9.0, 11.0, 13.0, 7.0, 13.0, 9.0, 7.0])
    == [(3, :up), (7, :down)]
}

test "a line that went across in a quiet time crosses after it, and that starts another" {
  expect crossings_of_ten(2, [5.0, 15.0, 5.0, 5.0, 5.0, 15.0, 15.0, 15.0])
    == [(2, :up), (5, :down), (8, :up)]
}

test "a line that's back or level by the end of a quiet time hasn't crossed" {
  expect crossings_of_ten(2, [5.0, 15.0, 5.0, 5.0, each(15.0, 10.0), 15.0]) == [(2, :up)]
}

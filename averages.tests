// Feeds the readings as final to a new network, and returns what the line showed at each.
fn shown(plan: Plan, line: Line, readings: [F64]) -> List<F64?> {
  var network = Network(plan)
  readings.map(reading => network.feed(reading, :final).value(line))
}

test "an average of an average waits for the first to warm up" {
  var plan = Plan()
  first = plan.simple(plan.readings(), 2)
  second = plan.simple(first, 3)
  expect plan.warm_up(plan.readings()) == 1 and plan.warm_up(first) == 2
  expect plan.warm_up(second) == 4

  readings = [1.0, 3.0, 5.0, 7.0, 15.0]
  expect shown(plan, first, readings) == [none, 2.0, 4.0, 6.0, 11.0]
  expect shown(plan, second, readings) == [none, none, none, 4.0, 7.0]
}

test "each link in a long chain of averages adds its own wait and lag" {
  var plan = Plan(), line = plan.readings()
  for _ in 0..500 { line = plan.simple(line, 2) }
  expect shown(plan, line, List.filled_by(502, at => F64(at)))[499..] == [none, 250.0, 251.0]
}

test "the newest reading can be revised until it's final" {
  var plan = Plan()
  mean = plan.simple(plan.readings(), 2)
  var network = Network(plan)
  network.feed(10.0, :final)
  expect network.feed(20.0, :provisional).value(mean) == 15.0
  expect network.feed(90.0, :provisional).value(mean) == 50.0
  expect network.feed(30.0, :final).value(mean) == 20.0
  expect network.feed(40.0, :provisional).value(mean) == 35.0
}

test "only final readings count toward a warm-up" {
  var plan = Plan()
  mean = plan.simple(plan.readings(), 2)
  var network = Network(plan)
  for _ in 0..5 { expect network.feed(1.0, :provisional).value(mean) is none }
  expect network.readings_left(mean) == 2 and network.final_count == 0
  for left in [1, 0, 0] {
    network.feed(1.0, :final)
    expect network.readings_left(mean) == left
  }

  expect network.final_count == 3
}

test "a reading that's out of range is refused, and changes nothing" {
  var plan = Plan()
  mean = plan.simple(plan.readings(), 2)
  var network = Network(plan)
  network.feed(1e100, :final)
  bad = each(F64.nan(), F64.infinity(), -F64.infinity(), 1.1e100, -1.1e100)
  expect network.feed(bad, each(Mark.all)) fails BadReading { .. }
  expect network.feed(-1e100, :final).value(mean) == 0.0 and network.final_count == 2
}

test "networks that share a plan don't share their readings" {
  var plan = Plan()
  mean = plan.simple(plan.readings(), 2)
  var north = Network(plan), south = Network(plan)
  north.feed(1.0, :final)
  south.feed(100.0, :final)
  expect north.feed(3.0, :final).value(mean) == 2.0
  expect south.feed(300.0, :final).value(mean) == 200.0
}

test "the longest period takes no memory up front, but can't be waited for twice" {
  var plan = Plan()
  longest = plan.simple(plan.readings(), Int.max_value())
  expect plan.warm_up(longest) == Int.max_value()
  expect plan.simple(longest, 2) fails :warm_up_too_long
  expect shown(plan, longest, [1.0, 2.0]) == [none, none]
}

test "an adaptive average needs one reading more than its period, and its speeds in order" {
  var plan = Plan()
  expect plan.adaptive(plan.readings(), 10, fast: 30, slow: 2) fails :fast_exceeds_slow
  adaptive = plan.adaptive(plan.readings(), 10)
  expect plan.warm_up(adaptive) == 11
}

test "an adaptive average's speeds default to Kaufman's" {
  var plan = Plan()
  usual = plan.adaptive(plan.readings(), 2)
  explicit = plan.adaptive(plan.readings(), 2, fast: 2, slow: 30)
  readings = [1.0, 5.0, 4.0, 9.0, 2.0]
  expect shown(plan, usual, readings) == shown(plan, explicit, readings)
}

test "a sum or a difference waits for the slower of its inputs" {
  var plan = Plan()
  fast = plan.simple(plan.readings(), 2)
  slow = plan.simple(plan.readings(), 3)
  gap = plan.difference(fast, slow)
  total = plan.sum(slow, fast)
  expect plan.warm_up(gap) == 3 and plan.warm_up(total) == 3

  readings = [0.0, 6.0, 12.0, 0.0]
  expect shown(plan, gap, readings) == [none, none, 3.0, 0.0]
  expect shown(plan, total, readings) == [none, none, 15.0, 12.0]
}

test "a constant is ready at once, and a scaled line as soon as its source" {
  var plan = Plan()
  level = plan.constant(-7.0)
  mean = plan.simple(plan.readings(), 2)
  flipped = plan.scaled(mean, -2.0)
  expect shown(plan, level, [1.0, 2.0]) == [-7.0, -7.0]
  expect shown(plan, flipped, [1.0, 2.0]) == [none, -3.0]
}

test "a Hull average, built from parts, tracks a steady climb without lag" {
  var plan = Plan()
  half = plan.weighted(plan.readings(), 2)
  whole = plan.weighted(plan.readings(), 4)
  doubled = plan.scaled(half, 2.0)
  ahead = plan.difference(doubled, whole)
  hull = plan.weighted(ahead, 2)
  expect shown(plan, hull, [3.0, 6.0, 9.0, 12.0, 15.0, 18.0])
    == [none, none, none, none, 15.0, 18.0]
}

test "a plan refuses a number that's out of range" {
  var plan = Plan()
  bad = each(F64.nan(), F64.infinity(), -1.1e100)
  expect plan.constant(bad) fails :bad_number(_)
  expect plan.scaled(plan.readings(), bad) fails :bad_number(_)
}

test "a plan refuses a line that some reading could overflow" {
  var plan = Plan()
  large = plan.scaled(plan.readings(), -9e39)
  mean = plan.simple(large, 2)
  expect plan.scaled(mean, -2.0) fails :could_overflow
  expect plan.sum(mean, large) fails :could_overflow
  expect plan.difference(mean, large) fails :could_overflow

  level = plan.constant(-1e100)
  expect plan.scaled(level, 1e41) fails :could_overflow
}

test "Bollinger bands lie some deviations from a mean" {
  var plan = Plan()
  middle = plan.simple(plan.readings(), 2)
  spread = plan.deviation(plan.readings(), 2)
  bands = plan.bands(middle, spread, 2.0)
  expect shown(plan, bands.lower, [1.0, 3.0, 9.0]) == [none, 0.0, 0.0]
  expect shown(plan, bands.upper, [1.0, 3.0, 9.0]) == [none, 4.0, 12.0]
}

test "an envelope's bands keep their places when the figure goes negative" {
  var plan = Plan()
  bands = plan.bands(plan.readings(), plan.readings(), each(0.25, -0.25))
  expect shown(plan, bands.lower, [8.0, -8.0]) == [6.0, -10.0]
  expect shown(plan, bands.upper, [8.0, -8.0]) == [10.0, -6.0]
}

test "bands that are refused add neither line" {
  var plan = Plan()
  expect plan.bands(plan.readings(), plan.readings(), F64.nan()) fails :bad_number(_)
  expect plan.bands(plan.readings(), plan.readings(), 1e41) fails :could_overflow
  expect plan.stages.size == 1
}

// Feeds the readings as final to a new network, and returns the crossing at each.
fn crossed(plan: Plan, watch: Watch, readings: [F64]) -> List<Direction?> {
  var network = Network(plan)
  readings.map(reading => network.feed(reading, :final).crossing(watch))
}

fn watch_zero(edit plan: Plan) -> Watch {
  zero = plan.constant(0.0)
  plan.watch(plan.readings(), zero)
}

test "a fast average overtakes a slow one, and falls back" {
  var plan = Plan()
  fast = plan.simple(plan.readings(), 2)
  slow = plan.simple(plan.readings(), 3)
  watch = plan.watch(fast, slow)
  opposite = plan.watch(slow, fast)
  readings = [9.0, 6.0, 3.0, 12.0, 15.0, 0.0]
  expect crossed(plan, watch, readings) == [none, none, none, :up, none, :down]
  expect crossed(plan, opposite, readings) == [none, none, none, :down, none, :up]
}

test "touching isn't crossing, but passing through is" {
  var plan = Plan()
  watch = watch_zero(edit plan)
  expect crossed(plan, watch, [-1.0, 0.0, -1.0, -0.0, -1.0]).all(crossing => crossing is none)
  expect crossed(plan, watch, [-1.0, 0.0, 0.0, 1.0]) == [none, none, none, :up]
}

test "lines that start level don't cross by parting" {
  var plan = Plan()
  watch = watch_zero(edit plan)
  expect crossed(plan, watch, [0.0, 0.0, 1.0, -1.0]) == [none, none, none, :down]
}

test "a provisional crossing is only pending, and can be taken back" {
  var plan = Plan()
  watch = watch_zero(edit plan)
  var network = Network(plan)
  network.feed(-1.0, :final)
  guess = network.feed(1.0, :provisional)
  expect guess.pending_crossing(watch) == :up and guess.crossing(watch) is none
  expect network.feed(-2.0, :provisional).pending_crossing(watch) is none
  expect network.feed(-2.0, :final).crossing(watch) is none

  settled = network.feed(1.0, :final)
  expect settled.crossing(watch) == :up and settled.pending_crossing(watch) is none
}

test "rounding makes up no crossing when a climb levels off" (tenths: u8) {
  var plan = Plan()
  fast = plan.weighted(plan.readings(), 3)
  slow = plan.simple(plan.readings(), 7)
  watch = plan.watch(fast, slow)
  readings = List.filled_by(60, i => 0.1 * F64(Int(tenths) + min(i, 20)))
  expect crossed(plan, watch, readings).all(crossing => crossing is none)
}

test "thin bands tell a turn from rounding, where two lines are level on paper" {
  var plan = Plan()
  price = plan.readings()
  macd = plan.difference(plan.exponential(price, 12), plan.exponential(price, 26))
  signal = plan.exponential(macd, 9)
  margin = plan.bands(signal, price, 1e-12)
  rises = plan.watch(macd, margin.upper)
  falls = plan.watch(macd, margin.lower)

  // The price climbs by a cent at a time, and then stops.
  readings = List.filled_by(5_001, at => F64(10_000 + min(at, 4_999)) / 100.0)
  expect crossed(plan, rises, readings).all(crossing => crossing is none)
  fallen = crossed(plan, falls, readings)
  expect fallen[..5_000].all(crossing => crossing is none) and fallen[5_000] == :down
}

test "each refusal of a line or a reading says what's wrong" {
  var plan = Plan(), network = Network(plan), told = List<Text>()
  _ = plan.constant(F64.nan()) catch error { told.push("{error}") }
  _ = plan.scaled(plan.readings(), 1e41) catch error { told.push("{error}") }
  _ = plan.adaptive(plan.readings(), 10, fast: 30, slow: 2) catch error { told.push("{error}") }
  _ = plan.adaptive(plan.readings(), Int.max_value()) catch error { told.push("{error}") }
  _ = network.feed(F64.nan(), :final) catch error { told.push("{error}") }
  expect told == [
    "a plan's numbers have to be between -1e100 and 1e100, but one was NaN",
    "the line could overflow, since readings of up to 1e100 could take it past 1e140",
    "an adaptive average's fast period can't be longer than its slow one",
    "the line would need more readings than an Int can count",
    "a reading has to be between -1e100 and 1e100, but was NaN",
  ]
}

test "a report keeps its mark and its answers after later readings" {
  var plan = Plan()
  mean = plan.simple(plan.readings(), 2)
  watch = plan.watch(plan.readings(), plan.constant(80.0), quiet_time: 2)
  var network = Network(plan)
  reports = [
    network.feed(20.0, :final),
    network.feed(90.0, :provisional),
    network.feed(100.0, :final),
    network.feed(40.0, :final),
  ]

  for _ in 0..2 { network.feed(0.0, :final) }
  expect reports.map(report => report.mark) == [:final, :provisional, :final, :final]
  expect reports.map(report => report.value(mean)) == [none, 55.0, 60.0, 70.0]
  expect reports.map(report => report.side(watch)) == [:down, :down, :up, :up]
  expect reports.map(report => report.pending_crossing(watch)) == [none, :up, none, none]
  expect reports.map(report => report.crossing(watch)) == [none, none, :up, none]
  expect reports.map(report => report.held_crossing(watch)) == [none, none, none, :down]
}

// Uses lines and watches with a plan that didn't give them out.
import averages { Line, Mark, Network, Plan, QuietTime, Report, Watch }
import random
import sim
import tasks

test "a mean from one plan doesn't read a deviation from another" {
  sim.allow_panics(1)
  var means = Plan(), spreads = Plan()
  mean = means.simple(means.readings(), 2)
  _ = spreads.deviation(spreads.readings(), 2)
  var network = Network(spreads)
  network.feed(100.0, :final)
  report = network.feed(102.0, :final)
  expect tasks.isolated(() => report.value(mean)) fails tasks.StopReport { .. }
}

test "a watch from a copy of a plan doesn't report a rise as a fall" {
  sim.allow_panics(1)
  var plan = Plan()
  limit = plan.constant(10.0)
  var variant = copy plan
  over_limit = variant.watch(variant.readings(), limit)
  _ = plan.watch(limit, plan.readings())
  var network = Network(plan)
  network.feed(5.0, :final)
  report = network.feed(15.0, :final)
  expect tasks.isolated(() => report.crossing(over_limit)) fails tasks.StopReport { .. }
}

// Returns a plan that watches the readings against 10, with the constant 1, 2 or neither as margin.
fn threshold_plan(margin: Int?, quiet_time: QuietTime = 0) -> (Plan, Watch) {
  var plan = Plan()
  ten = plan.constant(10.0)
  margins = [plan.constant(1.0), plan.constant(2.0)]
  watch = plan.watch(plan.readings(), ten, margin.map(size => margins[size - 1]), quiet_time)
  (plan, watch)
}

test "watches that differ only in their margins are different watches" {
  sim.allow_panics(2)
  (_, watch) = threshold_plan(1)
  (plan, own_watch) = threshold_plan(each(2, none))
  var network = Network(plan)
  report = network.feed(8.0, :final)
  expect watch != own_watch and report.crossing(own_watch) is none
  expect tasks.isolated(() => report.crossing(watch)) fails tasks.StopReport { .. }
  expect tasks.isolated(() => report.pending_crossing(watch)) fails tasks.StopReport { .. }
}

test "so are watches that differ only in their quiet times" {
  sim.allow_panics(3)
  margin: Int? = each(1, none)
  (_, watch) = threshold_plan(margin, 1)
  (plan, own_watch) = threshold_plan(margin, each(0, 2))
  var network = Network(plan)
  report = network.feed(8.0, :final)
  expect watch != own_watch and report.crossing(own_watch) is none
  expect tasks.isolated(() => report.crossing(watch)) fails tasks.StopReport { .. }
  expect tasks.isolated(() => report.pending_crossing(watch)) fails tasks.StopReport { .. }
  expect tasks.isolated(() => report.held_crossing(watch)) fails tasks.StopReport { .. }
}

test "a margin from another plan is refused, whether or not this one has a line in its place" {
  sim.allow_panics(1)
  var other = Plan()
  margins = [other.constant(1.0), other.constant(2.0)]
  margin = margins[each(0..2)]
  expect tasks.isolated(() => {
    var plan = Plan()
    ten = plan.constant(10.0)
    plan.watch(plan.readings(), ten, margin)
  }) fails tasks.StopReport { .. }
}

fn expect_refused(plan: Plan, line: Line) {
  sim.allow_panics(1)
  var network = Network(plan)
  report = network.feed(1.0, :final)
  expect tasks.isolated(() => report.value(line)) fails tasks.StopReport { .. }
}

test "the constant 0 doesn't read another plan's -0" {
  var first = Plan(), second = Plan()
  _ = second.constant(-0.0)
  expect_refused(second, first.constant(0.0))
}

test "nor does a line that's scaled by 0 read one that's scaled by -0" {
  var first = Plan(), second = Plan()
  _ = second.scaled(second.readings(), -0.0)
  expect_refused(second, first.scaled(first.readings(), 0.0))
}

test "an upper band of width 0 doesn't read a lower one that's in its place" {
  var first = Plan(), second = Plan()
  readings = first.readings()
  _ = (second.constant(1.0), second.bands(readings, readings, 0.0))
  expect_refused(second, first.bands(readings, readings, 0.0).upper)
}

test "bands whose widths differ only in sign work with each other's plans" {
  var first = Plan(), second = Plan()
  readings = first.readings()
  width = each(2.0, 0.0)
  pairs = [first.bands(readings, readings, width), second.bands(readings, readings, -width)]
  var network = Network(each(first, second))
  report = network.feed(1.0, :final)
  for bands in pairs {
    expect report.value(bands.lower) == 1.0 - width and report.value(bands.upper) == 1.0 + width
  }
}

const variant_count = 32

// Each of these lines differs from some other in just one thing: its kind, an input or a number.
fn add_variant(edit plan: Plan, variant: Int, a: Line, b: Line) -> Line {
  match variant {
    0 => plan.simple(a, 3)
    1 => plan.simple(b, 3)
    2 => plan.simple(a, 4)
    3 => plan.weighted(a, 3)
    4 => plan.weighted(a, 4)
    5 => plan.exponential(a, 3)
    6 => plan.exponential(a, 4)
    7 => plan.deviation(a, 3)
    8 => plan.deviation(a, 4)
    9 => plan.adaptive(a, 3)
    10 => plan.adaptive(a, 4)
    11 => plan.adaptive(a, 3, fast: 3)
    12 => plan.adaptive(a, 3, slow: 3)
    13 => plan.constant(3.0)
    14 => plan.constant(-3.0)
    15 => plan.scaled(a, 3.0)
    16 => plan.scaled(b, 3.0)
    17 => plan.scaled(a, -3.0)
    18 => plan.scaled(a, 3.0000000000000004)
    19 => plan.sum(a, b)
    20 => plan.sum(a, a)
    21 => plan.sum(b, b)
    22 => plan.difference(a, b)
    23 => plan.difference(b, a)
    24 => plan.bands(a, b, 1.0).lower
    25 => plan.bands(a, b, 2.0).lower
    26 => plan.bands(a, b, 1.0).upper
    27 => plan.bands(a, b, 2.0).upper
    28 => plan.constant(0.0)
    29 => plan.constant(-0.0)
    30 => plan.scaled(a, 0.0)
    31 => plan.scaled(a, -0.0)
    else => panic("there's no variant {variant}")
  }
}

data Sample { plan: Plan, lines: List<Line>, watches: List<Watch> }

// Apart from the variant, every sample is made by the same calls.
fn sample(variant: Int) -> Sample {
  var plan = Plan()
  mean = plan.simple(plan.readings(), 2)
  line = add_variant(edit plan, variant, plan.readings(), mean)
  lines: List<Line> = [mean, line, plan.simple(line, 2)]
  watches: List<Watch> = [
    plan.watch(line, mean),
    plan.watch(mean, line),
    plan.watch(plan.readings(), mean, margin: line),
  ]
  Sample { plan, lines, watches }
}

fn run(plan: Plan) -> List<Report> {
  var network = Network(plan), rng = random.new(1)
  List.filled_by(40, _ => network.feed(20.0 * rng.float() - 10.0, random_mark(edit rng)))
}

fn random_mark(edit rng: random.Rng) -> Mark {
  if rng.chance(0.3) { :provisional } else { :final }
}

// Asking the other plan either panics, or gives what the plan that was meant would have given.
fn expect_no_wrong_answer<T: Copy + Owned + Equal>(
  own: Plan,
  other: Plan,
  ask: concurrent fn(Plan) -> T,
) {
  wanted = ask(own)
  answer = tasks.isolated(() => ask(other)) catch tasks.StopReport(_) { return }
  expect answer == wanted
}

test "no line or watch gets a wrong answer from another plan" {
  sim.allow_panics(100)
  own = sample(each(0..variant_count))
  other = sample(each(0..variant_count)).plan
  for line in own.lines {
    expect_no_wrong_answer(own.plan, other, plan => plan.warm_up(line))
    expect_no_wrong_answer(own.plan, other, plan => Network(plan).readings_left(line))
    expect_no_wrong_answer(
      own.plan,
      other,
      plan => run(plan).map(report => report.value(line)?.bits()),
    )
    expect_no_wrong_answer(own.plan, other, plan => {
      var longer = copy plan
      doubled = longer.sum(line, line)
      run(longer).map(report => report.value(doubled)?.bits())
    })
  }

  for watch in own.watches {
    expect_no_wrong_answer(own.plan, other, plan => run(plan).map(report => report.crossing(watch)))
    expect_no_wrong_answer(own.plan, other, plan => {
      run(plan).map(report => report.pending_crossing(watch))
    })

    expect_no_wrong_answer(own.plan, other, plan => run(plan).map(report => report.side(watch)))
  }
}

test "lines and watches work with a plan that was made by the same calls, and then added to" {
  variant = each(0..variant_count)
  own = sample(variant)
  var twin = sample(variant).plan
  _ = twin.constant(1.0)
  twin_reports = run(twin)
  for at, report in run(own.plan) {
    for line in own.lines { expect twin_reports[at].value(line) == report.value(line) }
    for watch in own.watches {
      expect twin_reports[at].crossing(watch) == report.crossing(watch)
    }
  }
}

test "a restore keeps no line that differs in one kind, input or number" {
  (was, now) = (each(0..variant_count), each(0..variant_count))
  var network = Network(sample(was).plan)
  for count in 0..10 { network.feed(F64(count * count), :final) }

  // A plan that has one band has the other too, but not the average of it.
  is_kept = was == now or (was is 24..=27 and now is 24..=27 and (was - now).abs() == 2)
  changed = sample(now)
  restored = Network.restore(changed.plan, network.save())
  expect changed.lines.map(line => restored.readings_left(line) == 0) == [true, is_kept, was == now]
}

type Number = F64 where -1e39 <= it <= 1e39
type Numbered = constant | scaled | lower_band | upper_band

// Returns a plan, a line of it that's in the same place whatever its kind, and an average of that.
fn numbered(kind: Numbered, number: F64) -> (Plan, Line, Line) {
  var plan = Plan()
  readings = plan.readings()
  if kind is not :upper_band { _ = plan.constant(1.0) }
  line = match kind {
    :constant => plan.constant(number)
    :scaled => plan.scaled(readings, number)
    :lower_band => plan.bands(readings, readings, number).lower
    :upper_band => plan.bands(readings, readings, number).upper
  }

  mean = plan.simple(line, 1)
  (plan, line, mean)
}

test "two plans share a line exactly when a restore takes one's for the other's" (drawn: Number) {
  for number in [F64(drawn), 0.0, -0.0, 5e-324] {
    for near in [number, -number, F64.from_bits(number.bits() ^ 1)] {
      for kind in Numbered.all {
        (plan, line, _) = numbered(kind, number)
        var network = Network(plan)
        network.feed(1.0, :final)
        for other_kind in Numbered.all {
          (other_plan, other_line, mean) = numbered(other_kind, near)
          is_kept = Network.restore(other_plan, network.save()).readings_left(mean) == 0
          expect (line == other_line) == is_kept
        }
      }
    }
  }
}

test "a network doesn't have a line that was added after it started" {
  sim.allow_panics(1)
  var plan = Plan()
  network = Network(plan)
  late = plan.constant(1.0)
  expect tasks.isolated(() => network.readings_left(late)) fails tasks.StopReport { .. }
}

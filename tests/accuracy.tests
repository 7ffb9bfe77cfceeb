// Compares each average with its exact value, at every size and over long periods.
import averages { Network, Plan }
import big { Integer }
import random
import ./exact { Running, exact, is_within }
import ./series { Run, Shape, largest_size, least_size, run, series }

type Kind = simple | weighted | exponential | adaptive | deviation

// Compares a line with a formula of its last `period` values. Each comparison goes through a whole
// window, so long periods are sampled.
fn check_windows(run: Run, period: Int, places: Int, formula: fn([Integer]) -> Integer) {
  given = run.given.map(exact)
  for end in period..=given.size by 1 + period / 8 {
    wanted = formula(given[end - period..end])
    expect run.shown[end - 1] is some(shown) and is_within(shown, places, wanted)
  }
}

// Compares a line with the values that it should have had since its warm-up.
fn check_running(run: Run, wanted: [Running]) {
  shown = run.shown.filter_map(value => value)
  expect shown.size == wanted.size
  for at, average in wanted { expect is_within(shown[at], 1, average.value, average.slack) }
}

fn check_adaptive(period: Int, fast: Int, slow: Int, values: [F64]) {
  average = run(values, (edit plan, source) => plan.adaptive(source, period, fast, slow))
  check_running(average, exact.adaptive(average.given.map(exact), period, fast, slow))
}

fn check(kind: Kind, period: Int, values: [F64]) {
  match kind {
    :simple => {
      average = run(values, (edit plan, source) => plan.simple(source, period))
      check_windows(average, period, 1, exact.mean)
    }
    :weighted => {
      average = run(values, (edit plan, source) => plan.weighted(source, period))
      check_windows(average, period, 1, exact.weighted_mean)
    }
    :exponential => {
      average = run(values, (edit plan, source) => plan.exponential(source, period))
      check_running(average, exact.exponential(average.given.map(exact), period))
    }
    :adaptive => check_adaptive(period, 2, 30, values)
    :deviation => {
      spread = run(values, (edit plan, source) => plan.deviation(source, period))
      check_windows(spread, period, 2, exact.deviation)
    }
  }
}

test "each average is right at every size, from the least to the largest" {
  set_time_limit(120s)
  kind = each(Kind.all)
  shape = each(Shape.all)
  for size in least_size..=largest_size {
    check(kind, 2 + size.floor_mod(6), series(shape, size, 12, size))
  }
}

test "each average is right over a long period" {
  set_time_limit(120s)
  kind = each(Kind.all)
  period = each(41, 200, 1_100)
  for shape in Shape.all {
    for size in [-1060, -500, 0, largest_size] {
      check(kind, period, series(shape, size, 3 * period, period + size))
    }
  }
}

test "an adaptive average is right at any speeds" {
  (fast, slow) = each((1, 1), (1, 2), (1, Int.max_value()), (5, 200), (200, 200), (1_000, 1 << 40))
  for shape in Shape.all {
    for size in [-1060, -500, 0, largest_size] {
      check_adaptive(4, fast, slow, series(shape, size, 200, fast + size))
    }
  }
}

test "an exponential or adaptive average gets all the way to a figure that has stopped moving" {
  (start, level) = each((1.0, 2.0), (1.0, 1.0 + F64.epsilon()), (1e-320, 0.0), (-1e-300, 1e-310))
  values = List.filled(200, start) + List.filled(20_000, level)
  exponential = run(values, (edit plan, source) => plan.exponential(source, 200))
  adaptive = run(values, (edit plan, source) => plan.adaptive(source, 10, 30, 30))
  expect exponential.shown[values.size - 1] == level
  expect adaptive.shown[values.size - 1] == level
}

type Period = Int where 1 <= it <= 100

test "each average is right at a generated period and size" (
  shape: Shape,
  period: Period,
  seed: u32,
) {
  // Generated numbers lean toward 0, so the size comes from the seed.
  size = random.new(seed).between(least_size, largest_size)
  for kind in Kind.all {
    check(kind, period, series(shape, size, 3 * period + 20, Int(seed)))
  }
}

test "a steady figure of any size has no deviation, whatever came before" {
  period = each(1, 3, 7)
  for size in least_size..=largest_size {
    values = series(:any_size, largest_size, 3, size) + series(:steady, size, period, size)
    spread = run(values, (edit plan, source) => plan.deviation(source, period))
    expect spread.shown[values.size - 1] == 0.0
  }
}

test "sums, differences, scaled lines and bands are plain F64 arithmetic at every size" {
  var plan = Plan()
  left = plan.readings()
  right = plan.simple(left, 2)
  bands = plan.bands(left, right, 0.3)
  lines = [
    plan.sum(left, right),
    plan.difference(left, right),
    plan.scaled(right, -0.3),
    bands.lower,
    bands.upper,
  ]

  var network = Network(plan)
  network.feed(0.0, :final)
  shape = each(Shape.steady, :last_digits, :noise)
  for size in least_size..=331 {
    for a in series(shape, size, 4, size) {
      report = network.feed(a, :final)
      b = report.value(right) else panic("it has had two readings")
      expect lines.filter_map(line => report.value(line))
        == [a + b, a - b, -0.3 * b, a - 0.3 * b.abs(), a + 0.3 * b.abs()]
    }
  }
}

test "a constant, a factor or a width of any size is used as it was given" {
  for size in least_size..=331 {
    number = series(:noise, size, 1, size)[0]
    var plan = Plan()
    three = plan.constant(3.0)
    bands = plan.bands(plan.readings(), three, number)
    lines = [plan.constant(number), plan.scaled(three, number), bands.lower, bands.upper]
    var network = Network(plan)
    report = network.feed(0.0, :final)
    expect lines.filter_map(line => report.value(line))
      == [number, 3.0 * number, -3.0 * number.abs(), 3.0 * number.abs()]
  }
}

// Takes each kind of line up to the limit of ±1e140, and just past it.
import averages { Line, Network, Plan }
import ./series { Shape, series }

// Returns a line that the largest readings take to ±size, give or take a last digit.
fn reaching(edit plan: Plan, size: F64) -> Line { plan.scaled(plan.readings(), size / 1e100) }

test "bands are refused if the middle and the spread could overflow together" {
  var plan = Plan()
  sign = each(1.0, -1.0)
  middle = reaching(edit plan, 6e139 * each(1.0, -1.0))
  spread = reaching(edit plan, 1e139 * each(1.0, -1.0))
  expect plan.bands(middle, spread, 3.999 * sign) succeeds
  expect plan.bands(middle, spread, 4.001 * sign) fails :could_overflow
}

test "a band's own reach counts when another line is made from it" {
  var plan = Plan()
  middle = reaching(edit plan, 4e139)
  spread = reaching(edit plan, 5e138)
  bands = plan.bands(middle, spread, 2.0)
  band = each(bands.lower, bands.upper)
  expect plan.scaled(band, 1.999) succeeds
  expect plan.scaled(band, 2.001) fails :could_overflow
}

test "a sum or a difference is refused if its two sides could overflow together" {
  var plan = Plan()
  large = reaching(edit plan, 7e139)
  fitting = reaching(edit plan, 2.999e139)
  excess = reaching(edit plan, 3.001e139)
  expect plan.sum(large, fitting) succeeds
  expect plan.difference(fitting, large) succeeds
  expect plan.sum(excess, large) fails :could_overflow
  expect plan.difference(large, excess) fails :could_overflow
}

fn smoothed(edit plan: Plan, source: Line, period: Int) -> List<Line> {
  [
    plan.simple(source, period),
    plan.weighted(source, period),
    plan.exponential(source, period),
    plan.adaptive(source, period),
    plan.deviation(source, period),
  ]
}

test "an average or a deviation reaches as far as its source" {
  var plan = Plan()
  source = reaching(edit plan, 5e139)
  for line in smoothed(edit plan, source, 4) {
    expect plan.scaled(line, -1.999) succeeds
    expect plan.scaled(line, -2.001) fails :could_overflow
  }
}

test "a constant reaches as far as its own value" {
  var plan = Plan()
  level = plan.constant(-1e50)
  expect plan.scaled(level, 0.999e90) succeeds
  expect plan.scaled(level, 1.001e90) fails :could_overflow
}

// Returns the line, scaled as far as the plan will allow.
fn stretched(edit plan: Plan, line: Line) -> Line {
  var accepted = F64(1.0).bits(), refused = F64(1e100).bits()
  while refused - accepted > 1 {
    middle = accepted + (refused - accepted) / 2
    var trial = copy plan
    _ = trial.scaled(line, F64.from_bits(middle)) catch :could_overflow {
      refused = middle
      continue
    }

    accepted = middle
  }

  plan.scaled(line, F64.from_bits(accepted))
}

// This knows nothing of how a plan decides. It takes all that it's allowed, and looks at the harm.
test "no line that a plan accepts is ever NaN or beyond 1e140" {
  var plan = Plan()
  source = plan.scaled(plan.readings(), each(1.0, -0.7, 0.3, 1.1, 5.3))
  flipped = plan.scaled(source, -0.5)
  bands = plan.bands(source, flipped, 3.0)
  inner = [source, bands.lower, bands.upper, plan.difference(source, flipped)]
    + smoothed(edit plan, source, 6)

  var lines = List<Line>()
  for line in inner {
    widest = stretched(edit plan, line)
    lines.append(smoothed(edit plan, widest, 6) + [widest])
  }

  var readings = List.filled_by(30, at => if at % 2 == 0 { 1e100 } else { -1e100 })
    + List.filled(30, 1e100)
    + List.filled(30, -1e100)
  for shape in Shape.all {
    for size in [-1074, -1000, -630, -500, 0, 331] {
      readings.append(series(shape, size, 15, size).map(x => x.clamp(-1e100, 1e100)))
    }
  }

  var network = Network(plan)
  for reading in readings {
    report = network.feed(reading, :final)
    for line in lines {
      if report.value(line) is some(value) { expect value.abs() <= 1e140 }
    }
  }

  expect lines.all(line => network.readings_left(line) == 0)
}

test "rounding can't take a deviation past its source's reach" {
  for tenths in 1..=500 {
    var plan = Plan()
    source = plan.scaled(plan.readings(), F64(tenths) / 10.0)
    spread = plan.deviation(source, 6)
    var network = Network(plan)
    for reading in [1e100, -1e100, 1e100, -1e100, 1e100] { network.feed(reading, :final) }
    report = network.feed(-1e100, :final)
    expect report.value(spread) is some(value)
      and report.value(source) is some(low)
      and value <= -low
  }
}

test "averages and deviations keep to a reach that's 0, or only a few of the least F64s" {
  var plan = Plan()
  size = each(0.0, 5e-324, 1e-323, 1.5e-323, 1e-320)
  unit = reaching(edit plan, 1.0)
  source = plan.scaled(unit, size)
  lines = smoothed(edit plan, source, each(1..=7))
  var network = Network(plan)
  for sign in series(:noise, 0, 1_000, 1) {
    report = network.feed(F64(1e100).copysign(sign), :final)
    for line in lines {
      if report.value(line) is some(value) { expect value.abs() <= size }
    }
  }
}

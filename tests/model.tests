// Compares generated networks with the textbook formulas, worked out from the whole history.
//
// Each line is checked against what its inputs really showed. That keeps the tolerance tight,
// where a long chain would otherwise magnify the model's own rounding.
import averages { Direction, Line, Network, Plan, QuietTime, Report, Watch }
import ./generated { Choices, build, readings_from }
import ./textbook { expected, history }

fn run(plan: Plan, readings: [F64]) -> List<Report> {
  var network = Network(plan)
  readings.map(reading => network.feed(reading, :final))
}

test "every line follows its formula, from the reading that its warm-up names" (
  choices: Choices,
  seed: u32,
) {
  var plan = Plan()
  stages = build(edit plan, choices)
  reports = run(plan, readings_from(seed))
  for stage in stages {
    for at, report in reports {
      left = history(reports[..at + 1], stage.left)
      wanted = expected(stage.kind, left, history(reports[..at + 1], stage.right))
      expect (wanted is not none) == (at + 1 >= plan.warm_up(stage.line))
      expect (wanted is not none) == (report.value(stage.line) is not none)
      if wanted is some(model) and report.value(stage.line) is some(value) {
        expect (value - model).abs() <= 1e-13 * (left.map(x => x.abs()).max() else 0.0)
      }
    }
  }
}

test "crossings are the changes of sign in the gap between two lines" (
  choices: Choices,
  seed: u32,
) {
  var plan = Plan()
  stages = build(edit plan, choices)
  watches = stages.map(stage => plan.watch(stage.line, stage.right))
  reports = run(plan, readings_from(seed))
  for index, stage in stages {
    var last_gap = 0.0
    for report in reports {
      var wanted: Direction? = none
      if report.value(stage.line) is some(line) and report.value(stage.right) is some(other) {
        gap = line - other
        if last_gap < 0.0 < gap { wanted = :up }
        if last_gap > 0.0 > gap { wanted = :down }
        if gap != 0.0 { last_gap = gap }
      }

      expect report.crossing(watches[index]) == wanted
    }
  }
}

// Returns the crossing at each final reading, given the lines that show a watch's gap and margin.
fn crossings_past(
  reports: [Report],
  gaps: Line,
  margins: Line,
  quiet_time: QuietTime = 0,
) -> List<Direction?> {
  var crossings = List<Direction?>.filled(reports.size, none), side: Direction? = none
  for at, report in reports {
    if crossings[..at].last_items(quiet_time).any(crossing => crossing is not none) { continue }
    gap = report.value(gaps) else continue
    margin = report.value(margins) else continue
    if side == :down and gap > margin.abs() { crossings[at] = :up }
    if side == :up and gap < -margin.abs() { crossings[at] = :down }
    if side is none and gap != 0.0 {
      side = if gap > 0.0 { :up } else { :down }
    }

    side = crossings[at] else side
  }

  crossings
}

test "any line can be a margin, and its watch follows the rules and alternates" (
  choices: Choices,
  seed: u32,
) {
  var plan = Plan(), watched = List<(Watch, Line, Line)>()
  stages = build(edit plan, choices)
  for stage in stages {
    gap = plan.difference(stage.line, stage.right)
    for margin in stages.map(built => built.line) + [plan.readings(), gap] {
      watched.push((plan.watch(stage.line, stage.right, margin), gap, margin))
    }
  }

  reports = run(plan, readings_from(seed))
  for (watch, gap, margin) in watched {
    expect reports.map(report => report.crossing(watch)) == crossings_past(reports, gap, margin)
    reported = reports.filter_map(report => report.crossing(watch))
    for at in 1..reported.size { expect reported[at] != reported[at - 1] }
  }
}

test "a watch with a quiet time follows the rules, alternates and keeps its crossings apart" (
  choices: Choices,
  seed: u32,
) {
  var plan = Plan(), watched = List<(Watch, Line, Line, QuietTime)>()
  zero = plan.constant(0.0)
  for stage in build(edit plan, choices) {
    gap = plan.difference(stage.line, stage.right)
    for margin in [none, some(plan.scaled(stage.left, 0.1))] {
      for quiet_time in [0, 1, 2, 5, Int.max_value()] {
        watch = plan.watch(stage.line, stage.right, margin, quiet_time)
        watched.push((watch, gap, margin else zero, quiet_time))
      }
    }
  }

  reports = run(plan, readings_from(seed))
  for (watch, gap, margin, quiet_time) in watched {
    crossings = reports.map(report => report.crossing(watch))
    expect crossings == crossings_past(reports, gap, margin, quiet_time)
    for at, crossing in crossings {
      last = crossings[..at].find_last_where(earlier => earlier is not none) else continue
      if crossing is not none {
        expect crossing != crossings[last] and at - last > quiet_time
      }
    }
  }
}

type Reading = F64 where -1e100 <= it <= 1e100

test "revisions leave no trace, and the last one shows what the final reading will" (
  choices: Choices,
  seed: u32,
  guesses: List<Reading>,
) {
  var plan = Plan()
  stages = build(edit plan, choices)
  watches = stages.map(stage => plan.watch(stage.line, stage.right))
    + stages.map(stage => plan.watch(stage.left, stage.right, margin: stage.line))
    + stages.map(stage => plan.watch(stage.line, stage.right, quiet_time: 2))
  readings = readings_from(seed)
  var revised = Network(plan)
  for at, plain in run(plan, readings) {
    for guess in guesses.last_items(at % 4) { revised.feed(guess, :provisional) }
    preview = revised.feed(readings[at], :provisional)
    settled = revised.feed(readings[at], :final)
    for stage in stages {
      expect settled.value(stage.line) == plain.value(stage.line)
      expect preview.value(stage.line) == plain.value(stage.line)
    }

    for watch in watches {
      expect settled.crossing(watch) == plain.crossing(watch)
      expect preview.pending_crossing(watch) == plain.crossing(watch)
      expect settled.held_crossing(watch) == plain.held_crossing(watch)
      expect preview.held_crossing(watch) is none
    }
  }
}

test "no reading that's accepted makes a line infinite or NaN" (
  choices: Choices,
  others: List<Reading>,
) {
  var plan = Plan()
  stages = build(edit plan, choices)

  // These come as near to overflowing as a plan allows.
  huge = plan.scaled(plan.readings(), 9.9e39)
  extremes = [plan.deviation(huge, 5), plan.weighted(huge, 5), plan.adaptive(huge, 5)]

  limits = [1e100, -1e100, 1e100, 1e100, 5e-324, -1e100, 0.0, 1e-160, 3e-162, 0.0, 0.0, 5e-324]
  reports = run(plan, limits + others.map(x => F64(x)) + limits)
  for line in stages.map(stage => stage.line) + extremes {
    expect history(reports, line).all(value => value.is_finite())
  }
}

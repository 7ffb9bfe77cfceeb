// Runs 3.6 million readings through periods of up to a million. They climb by 1, then go wild, and
// then climb again. On a climb each formula has a short exact form, which is checked at every
// reading.
import averages { Line, Network, Plan }
import random

const stretch = 1_200_000

// On a climb, a line either stays a fixed way behind it, or stays level.
type Shape = lagging(lag: F64) | level(F64)

// The line should have its shape from the reading `first` of the first climb, and `again` of the
// second. Its source is the readings times `unit`.
data Check { name: Text, line: Line, unit: F64, shape: Shape, first: Int, again: Int }

type Mismatch { name: Text, reading: F64, shown: F64, wanted: F64 }

Mismatch is Shown {
  fn text(self) -> Text { "{@name} showed {@shown} at {@reading}, and not {@wanted}" }
}

fn checks_for(edit plan: Plan, unit: F64, period: Int) -> List<Check> {
  source = plan.scaled(plan.readings(), unit)
  n = F64(period)
  half = (n - 1.0) / 2.0
  spread = ((n * n - 1.0) / 12.0).sqrt()

  // A window forgets 1e100 at once. An exponential average takes 200 periods, so the longest is
  // only checked on the first climb. On a climb the adaptive average's weight is 1/4, so it lags
  // by 3.
  rows: List<(Text, Line, Shape, Int, Int)> = [
    ("simple", plan.simple(source, period), :lagging(half), period, period),
    ("weighted", plan.weighted(source, period), :lagging((n - 1.0) / 3.0), period, period),
    ("deviation", plan.deviation(source, period), :level(spread), period, period),
    ("exponential", plan.exponential(source, period), :lagging(half), period, 200 * period),
    ("adaptive", plan.adaptive(source, period, 3, 30), :lagging(3.0), period + 200, period + 1_000),
  ]

  rows.map(((name, line, shape, first, again)) => Check {
    name: "{name} of {period}, in units of {unit},",
    line,
    unit,
    shape,
    first,
    again,
  })
}

fn climb(edit network: Network, checks: [Check], start_of: fn(Check) -> Int) {
  for count in 1..=stretch {
    reading = F64(count)
    report = network.feed(reading, :final)
    for check in checks {
      if count < start_of(check) { continue }
      shown = report.value(check.line) else F64.nan()
      wanted = check.unit * match check.shape {
        :lagging(lag) => reading - lag
        :level(level) => level
      }

      if shown != wanted { fail Mismatch { name: check.name, reading, shown, wanted } }
    }
  }
}

fn main() {
  var plan = Plan(), checks = checks_for(edit plan, 1.0, 1_000_000)
  for size in [-1070, 0, 132] {
    checks.append(checks_for(edit plan, F64(1.0).ldexp(size), 7))
  }

  var network = Network(plan), rng = random.new(1)
  climb(edit network, checks, check => check.first)
  for _ in 0..stretch {
    network.feed((rng.float() - 0.5).ldexp(rng.between(-1074, 333)), :final)
  }

  climb(edit network, checks, check => check.again)
}

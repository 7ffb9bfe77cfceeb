// A dashboard of orders per hour. Some hours are estimated before they end, and those rows have a
// "?".
import averages { Direction, Line, Network, Plan, Report }

// Each hour's estimates, and then its final count.
const hours: List<(List<F64>, F64)> = [
  ([], 52.0),
  ([], 50.0),
  ([], 47.0),
  ([], 45.0),
  ([], 44.0),
  ([70.0, 51.0], 43.0),
  ([49.0, 58.0], 61.0),
  ([], 66.0),
  ([], 63.0),
  ([55.0, 44.0], 41.0),
]

fn column(report: Report, line: Line) -> Text {
  (report.value(line).map(value => value.to_fixed(1)) else "-").pad_start(7)
}

fn verb(direction: Direction) -> Str {
  match direction {
    :up => "rising"
    :down => "falling"
  }
}

fn main() {
  var plan = Plan()
  orders = plan.readings()
  fast = plan.exponential(orders, 2)
  slow = plan.simple(orders, 4)
  spread = plan.deviation(orders, 4)
  bands = plan.bands(slow, spread, 2.0)
  trend = plan.watch(fast, slow)
  lines = [orders, fast, slow, bands.lower, bands.upper]

  Console.print("hour  orders   fast   slow  lower  upper")
  var network = Network(plan)
  for index, (estimates, count) in hours {
    hour = "{index + 1}".pad_start(4)
    for estimate in estimates {
      report = network.feed(estimate, :provisional)
      note = report.pending_crossing(trend).map(direction => "  may be {verb(direction)}") else ""
      Console.print("{hour}?{lines.map(line => column(report, line)).join("")}{note}")
    }

    report = network.feed(count, :final)
    note = report.crossing(trend).map(direction => "  now {verb(direction)}") else ""
    Console.print("{hour} {lines.map(line => column(report, line)).join("")}{note}")
  }
}

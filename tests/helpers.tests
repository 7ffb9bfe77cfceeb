// What the examples of watches and saves share: a watch of a threshold, and ways to feed it.
import averages { Direction, Line, Network, Plan, QuietTime, Watch }

// Watches the readings against a constant, or their simple average if it's given a period. A quiet
// time of none is left out of the call, so that the package's own default is tested.
pub fn watch_threshold(
  edit plan: Plan,
  threshold: F64,
  period: Int? = none,
  margin: Line? = none,
  quiet_time: QuietTime? = none,
) -> Watch {
  line = period.map(n => plan.simple(plan.readings(), n)) else plan.readings()
  other = plan.constant(threshold)
  given = quiet_time else return plan.watch(line, other, margin)
  plan.watch(line, other, margin, given)
}

// A plan that has just one such watch, whose margin is a constant.
pub data Monitor { plan: Plan, watch: Watch }

pub fn monitor(
  threshold: F64,
  period: Int? = none,
  margin: F64? = none,
  quiet_time: QuietTime? = none,
) -> Monitor {
  var plan = Plan()
  margin_line = margin.map(size => plan.constant(size))
  watch = watch_threshold(edit plan, threshold, period, margin_line, quiet_time)
  Monitor { plan, watch }
}

// Returns a new network that has had these final readings.
pub fn fed(plan: Plan, readings: [F64]) -> Network {
  var network = Network(plan)
  for reading in readings { network.feed(reading, :final) }
  network
}

// Each crossing comes with the number of its reading.
pub type Crossings = List<(Int, Direction)>

// The side at each of some final readings, and the crossings that were reported or held.
pub data Heard { sides: List<Direction?>, crossings: Crossings = [], held: Crossings = [] }

// Feeds the readings as final.
pub fn hear(edit network: Network, watch: Watch, readings: [F64]) -> Heard {
  var heard = Heard { sides: [] }
  for reading in readings {
    report = network.feed(reading, :final)
    heard.sides.push(report.side(watch))
    if report.crossing(watch) is some(way) { heard.crossings.push((network.final_count, way)) }
    if report.held_crossing(watch) is some(way) { heard.held.push((network.final_count, way)) }
  }

  heard
}

pub fn crossings(take network: Network, watch: Watch, readings: [F64]) -> Crossings {
  hear(edit network, watch, readings).crossings
}

pub fn Monitor.crossings(self, readings: [F64]) -> Crossings {
  crossings(Network(@plan), @watch, readings)
}

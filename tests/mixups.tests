// Uses lines and watches with a plan that didn't give them out.
import averages { Network, Plan }
import sim
import tasks

test "a mean from one plan doesn't read a deviation from another" {
  sim.allow_panics(1)
  var means = Plan(), spreads = Plan()
  mean = means.simple(means.readings(), 2)
  _ = spreads.deviation(spreads.readings(), 2)
  var network = Network(spreads)
  network.feed(100.0, :final)
  report = network.feed(102.0, :final)
  expect tasks.isolated(() => report.value(mean)) fails tasks.StopReport { .. }
}

test "a watch from a copy of a plan doesn't report a rise as a fall" {
  sim.allow_panics(1)
  var plan = Plan()
  limit = plan.constant(10.0)
  var variant = copy plan
  over_limit = variant.watch(variant.readings(), limit)
  _ = plan.watch(limit, plan.readings())
  var network = Network(plan)
  network.feed(5.0, :final)
  report = network.feed(15.0, :final)
  expect tasks.isolated(() => report.crossing(over_limit)) fails tasks.StopReport { .. }
}

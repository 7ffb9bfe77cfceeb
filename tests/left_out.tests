// What a restore says that it left out.
import averages { LeftOut, Network, Plan }
import ./helpers { Heard, crossings, fed, hear }

// These are enough to warm up an average of 60.
const steady = List.filled(100, 20.0)

// It has this many of one simple average, and watches each against the constant 80.
fn load_plan(period: Int, copies: Int) -> Plan {
  var plan = Plan()
  means = List.filled_by(copies, _ => plan.simple(plan.readings(), period))
  limit = plan.constant(80.0)
  for mean in means { _ = plan.watch(mean, limit) }
  plan
}

fn left_out(plan: Plan, save: [u8]) -> LeftOut { Network.restore(plan, save).left_out }

test "a restore that keeps all of a save leaves nothing out, whatever else its plan has" {
  save = fed(load_plan(60, 2), steady).save()
  var changed = load_plan(60, 1)
  _ = changed.exponential(changed.readings(), 60)
  expect left_out(each(load_plan(60, 2), changed), save) == LeftOut { lines: 0, watches: 0 }
}

test "a line or a watch that's left out counts once, however often it was planned" {
  save = fed(load_plan(60, 2), steady).save()
  expect left_out(load_plan(30, 2), save) == LeftOut { lines: 1, watches: 1 }
  expect left_out(Plan(), save) == LeftOut { lines: 2, watches: 1 }
}

test "a watch that had no side isn't counted" {
  save = fed(load_plan(60, 2), steady[..10]).save()
  expect left_out(Plan(), save) == LeftOut { lines: 2, watches: 0 }
}

test "repeats in the new plan don't make up for what it leaves out" {
  var plan = load_plan(60, 1)
  _ = plan.watch(plan.readings(), plan.constant(70.0))
  expect left_out(load_plan(60, 3), fed(plan, steady).save()) == LeftOut { lines: 1, watches: 1 }
}

test "each of a pair of bands is a line, even if they have no width" {
  var plan = Plan()
  _ = plan.bands(plan.readings(), plan.readings(), each(2.0, 0.0))
  expect left_out(Plan(), fed(plan, [20.0]).save()) == LeftOut { lines: 2, watches: 0 }
}

test "the counts are of the restore that made the network, and aren't saved" {
  expect Network(load_plan(60, 2)).left_out == LeftOut { lines: 0, watches: 0 }

  var network = Network.restore(Plan(), fed(load_plan(60, 2), steady).save())
  network.feed(20.0, :final)
  expect network.left_out == LeftOut { lines: 2, watches: 1 }
  expect left_out(Plan(), network.save()) == LeftOut { lines: 0, watches: 0 }
}

test "a line that's watched against itself never has a side to lose" {
  var plan = Plan()
  watch = plan.watch(plan.readings(), plan.readings())
  var network = Network(plan)
  expect hear(edit network, watch, [20.0, 95.0, 20.0]) == Heard { sides: [none, none, none] }
  expect left_out(Plan(), network.save()) == LeftOut { lines: 0, watches: 0 }
}

test "to a restore, a quiet time of 0 is the same as none, but a margin of 0 isn't" {
  var plain = Plan()
  (readings, limit, zero) = (plain.readings(), plain.constant(80.0), plain.constant(0.0))
  var timed = copy plain, margined = copy plain
  _ = plain.watch(readings, limit)
  save = fed(plain, [20.0]).save()

  kept = timed.watch(readings, limit, quiet_time: 0)
  var network = Network.restore(timed, save)
  expect network.left_out == LeftOut { lines: 0, watches: 0 }
  expect crossings(network, kept, [95.0]) == [(2, :up)]

  fresh = margined.watch(readings, limit, margin: zero)
  network = Network.restore(margined, save)
  expect network.left_out == LeftOut { lines: 0, watches: 1 }
  expect hear(edit network, fresh, [95.0]) == Heard { sides: [:up] }
}

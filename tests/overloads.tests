// What a report says of an overload that makes no crossing. Each watch is against the constant 80.
import averages { Direction, LeftOut, Network, Plan }
import ./helpers { Heard, Monitor, hear, monitor }

fn sides(count: Int, side: Direction?) -> List<Direction?> { List.filled(count, side) }

test "an overload that's there from the start shows as a side, and not as a crossing" {
  Monitor { plan, watch } = monitor(80.0)
  (readings, wanted): (List<F64>, List<Direction?>) = each(
    ([95.0, 95.0, 95.0], [:up, :up, :up]),
    ([20.0, 20.0, 20.0], [:down, :down, :down]),
    ([80.0, 95.0, 95.0], [none, :up, :up]),
  )

  var network = Network(plan)
  expect hear(edit network, watch, readings) == Heard { sides: wanted }
}

test "a final reading gives the side after it, and a provisional one the side before" {
  Monitor { plan, watch } = monitor(80.0)
  var network = Network(plan)
  expect network.feed(95.0, :provisional).side(watch) is none
  expect hear(edit network, watch, [95.0, 95.0, 20.0, 80.0])
    == Heard { sides: [:up, :up, :down, :down], crossings: [(3, :down)] }

  guess = network.feed(95.0, :provisional)
  expect guess.pending_crossing(watch) == :up and guess.side(watch) == :down
  expect hear(edit network, watch, [95.0]) == Heard { sides: [:up], crossings: [(5, :up)] }
}

test "a side stays as it is within the margin" {
  Monitor { plan, watch } = monitor(80.0, margin: 5.0)
  var network = Network(plan)
  expect hear(edit network, watch, [20.0, 85.0, 86.0, 75.0, 74.0])
    == Heard { sides: [:down, :down, :up, :up, :down], crossings: [(3, :up), (5, :down)] }
}

test "an overload that begins while the margin warms up shows once it's warm" {
  var plan = Plan()
  margin = plan.deviation(plan.readings(), 20)
  watch = plan.watch(plan.readings(), plan.constant(80.0), margin)
  var network = Network(plan)
  expect hear(edit network, watch, List.filled(5, 20.0) + List.filled(100, 95.0))
    == Heard { sides: sides(19, none) + sides(86, :up) }
}

test "a kept watch has its side after a restart, and one with a new period finds its own" {
  before = monitor(80.0, period: 60)
  var network = Network(before.plan)
  expect hear(edit network, before.watch, List.filled(100, 20.0))
    == Heard { sides: sides(59, none) + sides(41, :down) }

  save = network.save()
  overload = List.filled(200, 95.0)
  network = Network.restore(before.plan, save)
  expect network.feed(95.0, :provisional).side(before.watch) == :down
  expect hear(edit network, before.watch, overload)
    == Heard { sides: sides(48, :down) + sides(152, :up), crossings: [(149, :up)] }

  after = monitor(80.0, period: 30)
  network = Network.restore(after.plan, save)
  expect hear(edit network, after.watch, overload)
    == Heard { sides: sides(29, none) + sides(171, :up) }
}

test "the sides show that the load fell between two ups, across a change of quiet time" {
  before = monitor(80.0, quiet_time: 2)
  var network = Network(before.plan)
  expect hear(edit network, before.watch, [20.0, 95.0, 95.0, 95.0])
    == Heard { sides: [:down, :up, :up, :up], crossings: [(2, :up)] }

  after = monitor(80.0, quiet_time: 3)
  network = Network.restore(after.plan, network.save())
  expect network.left_out == LeftOut { lines: 0, watches: 1 }
  expect network.feed(20.0, :provisional).side(after.watch) is none
  expect hear(edit network, after.watch, [20.0, 20.0, 95.0])
    == Heard { sides: [:down, :down, :up], crossings: [(7, :up)] }
}

test "an overload in a quiet time is held at every reading, whether or not it outlasts it" {
  Monitor { plan, watch } = monitor(80.0, quiet_time: 10)
  var network = Network(plan)
  expect hear(edit network, watch, [95.0, 20.0] + List.filled(10, 95.0)) == Heard {
    sides: sides(1, :up) + sides(11, :down),
    crossings: [(2, :down)],
    held: List.filled_by(10, at => (3 + at, Direction.up)),
  }

  (reading, wanted) =
    each((20.0, Heard { sides: [:down] }), (95.0, Heard { sides: [:up], crossings: [(13, :up)] }))

  expect hear(edit network, watch, [reading]) == wanted
}

test "only a final reading that's past the margin has a crossing held, even after a restart" {
  Monitor { plan, watch } = monitor(80.0, margin: 5.0, quiet_time: 3)
  var network = Network(plan)
  expect hear(edit network, watch, [20.0, 95.0, 75.0])
    == Heard { sides: [:down, :up, :up], crossings: [(2, :up)] }

  if each(false, true) { network = Network.restore(plan, network.save()) }
  guess = network.feed(74.0, :provisional)
  expect guess.held_crossing(watch) is none and guess.pending_crossing(watch) is none
  expect hear(edit network, watch, [74.0, 95.0, 74.0])
    == Heard { sides: [:up, :up, :down], crossings: [(6, :down)], held: [(4, :down)] }
}

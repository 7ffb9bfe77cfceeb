// Watches that have a quiet time.
import averages { LeftOut, Network, Plan, QuietTime }
import codec
import ./helpers { Crossings, Heard, Monitor, crossings, fed, hear, monitor, watch_threshold }

test "a quiet time holds back only its own watch, and one of 0 is the same as none" {
  var plan = Plan()
  quiet_times: List<QuietTime?> = [3, 0, none]
  watches = quiet_times.map(quiet_time => watch_threshold(edit plan, 10.0, quiet_time: quiet_time))
  found = watches.map(watch => crossings(Network(plan), watch, [5.0, 15.0, 5.0, 15.0, 15.0, 5.0]))
  expect found[0] == [(2, :up), (6, :down)]
  expect found[each(1, 2)] == [(2, :up), (3, :down), (4, :up), (6, :down)]
}

test "each crossing starts a quiet time" {
  expect monitor(10.0, quiet_time: 2).crossings([5.0, 15.0, 5.0, 15.0, 5.0, 15.0, 5.0, 15.0])
    == [(2, :up), (5, :down), (8, :up)]
}

test "a quiet time can be as long as a period, but not negative" {
  expect monitor(10.0, quiet_time: Int.max_value()).crossings([15.0, 5.0, 15.0, 5.0])
    == [(2, :down)]
  expect QuietTime.of(-1) is none
}

test "neither a first side nor a pending crossing starts a quiet time" {
  Monitor { plan, watch } = monitor(10.0, quiet_time: 2)
  var network = Network(plan)
  expect network.feed(5.0, :final).crossing(watch) is none
  expect network.feed(15.0, :provisional).pending_crossing(watch) == :up
  expect crossings(network, watch, [5.0, 15.0]) == [(3, :up)]
}

test "nothing is pending in a quiet time, and only final readings use it up" {
  Monitor { plan, watch } = monitor(10.0, quiet_time: 2)
  var network = Network(plan)
  expect network.feed(5.0, :final).crossing(watch) is none
  expect network.feed(15.0, :final).crossing(watch) == :up
  for _ in 0..3 {
    expect network.feed(5.0, :provisional).pending_crossing(watch) is none
  }

  expect network.feed(F64.nan(), :final) fails _
  expect network.feed(5.0, :final).crossing(watch) is none
  expect network.feed(15.0, :final).crossing(watch) is none
  expect network.feed(5.0, :provisional).pending_crossing(watch) == :down
  expect crossings(network, watch, [5.0]) == [(5, :down)]
}

test "a watch can have both a margin and a quiet time" {
  var plan = Plan()
  watch = plan.watch(plan.readings(), plan.constant(10.0), plan.constant(2.0), quiet_time: 2)
  expect crossings(Network(plan), watch, [9.0, 11.0, 13.0, 7.0, 13.0, 9.0, 7.0])
    == [(3, :up), (7, :down)]
}

test "a line that went across in a quiet time crosses after it, and that starts another" {
  expect monitor(10.0, quiet_time: 2).crossings([5.0, 15.0, 5.0, 5.0, 5.0, 15.0, 15.0, 15.0])
    == [(2, :up), (5, :down), (8, :up)]
}

test "a line that's back or level by the end of a quiet time hasn't crossed" {
  expect monitor(10.0, quiet_time: 2).crossings([5.0, 15.0, 5.0, 5.0, each(15.0, 10.0), 15.0])
    == [(2, :up)]
}

// Restores the save under a plan with a watch for each quiet time, and returns each one's
// crossings.
fn restored_crossings(save: [u8], quiet_times: [QuietTime?], readings: [F64]) -> List<Crossings> {
  var plan = Plan()
  watches = quiet_times.map(quiet_time => watch_threshold(edit plan, 10.0, quiet_time: quiet_time))
  watches.map(watch => crossings(Network.restore(plan, save), watch, readings))
}

test "a restore keeps only the watch that has the same quiet time" {
  save = fed(monitor(10.0, quiet_time: 2).plan, [5.0]).save()
  expect restored_crossings(save, [3, 2, none], [15.0]) == [[], [(2, :up)], []]
}

// The package wrote this before it had quiet times, after the reading 5.
const older_save = [
  "a741565382e8f2bf0100000034000000000000008322b9b5c7d8c7016283fc0188450aeb0001e0c0ac8464c03b9f82",
  "47751fd7e001c1b4ec1f00000000000024408247751fd7e001",
]

test "a watch that was saved before there were quiet times has one of 0, and is saved as it was" {
  save = codec.from_hex(older_save.join("")) else panic("it's written in hex")
  expect restored_crossings(save, [none, 0, 1], [15.0]) == [[(2, :up)], [(2, :up)], []]
  expect fed(monitor(10.0, quiet_time: each(0, none)).plan, [5.0]).save() == save
}

// Users hold saves like this one, so it has to go on being read.
const version_2 = [
  "a741565336235fdb020000003f0000000000000084314d22b9b5c7d8c7626283fc0188450aeb0001e00382e44916dc",
  "c0634802036064c03b9f8247751fd7e001c1b4ec1f00000000000024408247751fd7e001",
]

test "a kept watch has the rest of its quiet time, and a new one isn't quiet" {
  save = fed(monitor(10.0, quiet_time: 3).plan, [5.0, 15.0, 5.0]).save()
  expect codec.hex(save) == version_2.join("")
  expect restored_crossings(save, [3, 3, 4], [15.0, 5.0, 5.0])
    == [[(6, :down)], [(6, :down)], [(5, :down)]]
}

test "a restore says what it left out of a stored save, in either version" {
  (hex, quiet_time) = each((older_save.join(""), 0), (version_2.join(""), 3))
  save = codec.from_hex(hex) else panic("it's written in hex")
  var plan = Plan()
  expect Network.restore(plan, save).left_out == LeftOut { lines: 1, watches: 1 }
  _ = watch_threshold(edit plan, 10.0, quiet_time: 3 - quiet_time)
  expect Network.restore(plan, save).left_out == LeftOut { lines: 0, watches: 1 }
  _ = watch_threshold(edit plan, 10.0, quiet_time: quiet_time)
  expect Network.restore(plan, save).left_out == LeftOut { lines: 0, watches: 0 }
}

test "the longest quiet time is kept, and told from the next longest" {
  longest = Int.max_value()
  save = fed(monitor(10.0, quiet_time: longest).plan, [15.0, 5.0]).save()
  expect restored_crossings(save, [longest, longest - 1], [15.0, 5.0]) == [[], [(4, :down)]]
}

fn version_of(network: Network) -> u32? { network.save().le32(8) }

test "a save is in version 2 only while a watch with a quiet time has a side" {
  plain = monitor(80.0).plan
  var both = copy plain
  _ = watch_threshold(edit both, 80.0, quiet_time: 2)
  expect version_of(Network(both)) == 1 and version_of(fed(both, [20.0])) == 2

  network = Network.restore(plain, fed(both, [20.0]).save())
  expect network.left_out == LeftOut { lines: 0, watches: 1 }
  expect version_of(network) == 1 and network.save() == fed(plain, [20.0]).save()
}

test "each repeat of a kept watch has the rest of its quiet time, wherever its lines are" {
  before = monitor(80.0, period: 2, quiet_time: 2)
  var saved = Network(before.plan)
  expect hear(edit saved, before.watch, [20.0, 20.0, 160.0]).crossings == [(3, :up)]

  var plan = Plan()
  limit = plan.constant(80.0)
  means = [plan.simple(plan.readings(), 2), plan.simple(plan.readings(), 2)]
  watches = means.map(mean => plan.watch(mean, limit, quiet_time: 2))
  var network = Network.restore(plan, saved.save())
  expect network.left_out == LeftOut { lines: 0, watches: 0 }
  expect hear(edit network, watches[each(0, 1)], [20.0, 20.0, 20.0])
    == Heard { sides: [:up, :up, :down], crossings: [(6, :down)], held: [(5, :down)] }
}

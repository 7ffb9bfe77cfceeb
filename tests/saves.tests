// Examples of each rule for saving and restoring.
import averages { Direction, Line, Network, Plan, Report, Watch }
import ./helpers { fed }

data Sample { plan: Plan, lines: List<Line>, watches: List<Watch> = [] }

fn plan_a() -> Sample {
  var plan = Plan()
  lines: List<Line> = [plan.simple(plan.readings(), 3), plan.exponential(plan.readings(), 3)]
  watch = plan.watch(plan.readings(), lines[0])
  Sample { plan, lines, watches: [watch] }
}

fn plan_b() -> Sample {
  var plan = Plan()
  readings = plan.readings()
  short = plan.simple(readings, 2)
  exponential = plan.exponential(readings, 3)
  mean = plan.simple(readings, 3)
  chained = plan.simple(mean, 2)
  gap = plan.difference(readings, mean)
  one = plan.constant(1.0)
  watches: List<Watch> = [plan.watch(readings, mean, margin: one), plan.watch(readings, mean)]
  Sample { plan, lines: [short, exponential, mean, chained, gap, one], watches }
}

fn save_s() -> List<u8> { fed(plan_a().plan, [3.0, 6.0, 9.0]).save() }

fn Sample.left(self, network: Network) -> List<Int> {
  @lines.map(line => network.readings_left(line))
}

fn Sample.expect_shown(self, report: Report, values: [F64?], crossings: [Direction?]) {
  expect @lines.map(line => report.value(line)) == values
  expect @watches.map(watch => report.crossing(watch)) == crossings
}

test "a network carries on under a plan that was built anew, as often as it's restored" {
  a = plan_a()
  save = save_s()
  for _ in 0..2 {
    var network = Network.restore(a.plan, save)
    expect network.final_count == 3 and a.left(network) == [0, 0]
    expect network.feed(3.0, :provisional).pending_crossing(a.watches[0]) == :down
    a.expect_shown(network.feed(3.0, :final), [6.0, 4.5], [:down])
  }
}

test "a save ignores provisional and refused readings, and keeps a warm-up that's partly done" {
  a = plan_a()
  var original = fed(a.plan, [3.0, 6.0])
  save = original.save()
  original.feed(100.0, :provisional)
  expect original.feed(F64.nan(), :final) fails _
  expect original.save() == save

  var network = Network.restore(a.plan, save)
  expect a.left(network) == [1, 1]
  a.expect_shown(network.feed(9.0, :final), [6.0, 6.0], [none])
  a.expect_shown(network.feed(3.0, :final), [6.0, 4.5], [:down])
}

test "new lines and watches start beside the kept ones" {
  b = plan_b()
  var network = Network.restore(b.plan, save_s())
  expect b.left(network) == [2, 0, 0, 2, 1, 1]
  b.expect_shown(network.feed(3.0, :final), [none, 4.5, 6.0, none, -3.0, 1.0], [none, :down])
  b.expect_shown(network.feed(12.0, :final), [7.5, 8.25, 8.0, 7.0, 4.0, 1.0], [:up, :up])
  expect network.final_count == 5 and b.plan.warm_up(b.lines[3]) == 4
}

test "a restored network can be saved while its new lines warm up" {
  b = plan_b()
  var network = Network.restore(b.plan, save_s())
  network.feed(3.0, :final)
  network = Network.restore(b.plan, network.save())
  expect b.left(network) == [1, 0, 0, 1, 0, 0]
  b.expect_shown(network.feed(12.0, :final), [7.5, 8.25, 8.0, 7.0, 4.0, 1.0], [:up, :up])
}

test "a new line that's saved before any reading still has its readings left" {
  b = plan_b()
  save = Network.restore(b.plan, save_s()).save()
  expect b.left(Network.restore(b.plan, save)) == [2, 0, 0, 2, 1, 1]
  expect b.left(Network.restore(b.plan, Network(plan_a().plan).save())) == [2, 3, 3, 4, 3, 1]
}

test "what a plan leaves out is new when a later plan brings it back" {
  var smaller = Plan()
  _ = smaller.simple(smaller.readings(), 3)
  a = plan_a()
  var network = Network.restore(a.plan, Network.restore(smaller, save_s()).save())
  expect a.left(network) == [0, 3]
  a.expect_shown(network.feed(3.0, :final), [6.0, none], [none])
  a.expect_shown(network.feed(12.0, :final), [8.0, none], [:up])
  a.expect_shown(network.feed(6.0, :final), [7.0, 7.0], [:down])
}

test "a line is kept by its kind and numbers, as often as the plan has it" {
  var plan = Plan()
  lines: List<Line> = [
    plan.weighted(plan.readings(), 3),
    plan.simple(plan.readings(), 4),
    plan.simple(plan.readings(), 3),
    plan.simple(plan.readings(), 3),
  ]

  sample = Sample { plan, lines }
  var network = Network.restore(plan, save_s())
  expect sample.left(network) == [3, 4, 0, 0]
  sample.expect_shown(network.feed(3.0, :final), [none, none, 6.0, 6.0], [])
}

test "a spike that was saved leaves nothing behind" {
  var plan = Plan()
  lines: List<Line> = [
    plan.simple(plan.readings(), 3),
    plan.weighted(plan.readings(), 3),
    plan.deviation(plan.readings(), 3),
  ]

  var network = Network.restore(plan, fed(plan, [1e100, 0.1]).save())
  network.feed(0.1, :final)
  Sample { plan, lines }.expect_shown(network.feed(0.1, :final), [0.1, 0.1, 0.0], [])
}

test "bytes that aren't a save, or were cut short, added to or changed, are refused" {
  plan = each(plan_a(), plan_b()).plan
  save = save_s()
  expect Network.restore(plan, []) fails :not_a_save
  expect Network.restore(plan, "hello") fails :not_a_save
  for extra in 0..256 {
    expect Network.restore(plan, save + [u8(extra)]) fails :damaged
  }

  for at in 0..save.size {
    var spoiled = List.filled(255, save)
    for index in 0..255 { spoiled[index][at] ^= u8(index + 1) }
    spoiled.push(save[..at])
    for bad in spoiled {
      if at < 4 {
        expect Network.restore(plan, bad) fails :not_a_save
      } else {
        expect Network.restore(plan, bad) fails :damaged
      }
    }
  }
}

test "a new line can have the longest period, whatever the saved count" {
  var plan = Plan()
  longest = plan.simple(plan.readings(), Int.max_value())
  var network = Network.restore(plan, save_s())
  expect network.readings_left(longest) == Int.max_value()
  expect network.feed(1.0, :final).value(longest) is none
  expect Network.restore(plan, network.save()).readings_left(longest) == Int.max_value() - 1
}

test "numbers are compared exactly, except for the sign of a band's width" {
  var before = Plan(), plan = Plan()
  readings = plan.readings()
  _ = (before.constant(0.0), before.adaptive(readings, 1, slow: 1 << 60))
  _ = before.bands(readings, readings, 2.0)
  lines: List<Line> = [
    plan.constant(-0.0),
    plan.adaptive(readings, 1, slow: (1 << 60) + 1),
    plan.bands(readings, readings, -2.0).lower,
  ]

  network = Network.restore(plan, fed(before, [1.0, 2.0]).save())
  expect Sample { plan, lines }.left(network) == [1, 2, 0]
}

test "a line that a restored network has twice is saved once, with what's built on either" {
  var plan = plan_a().plan
  again = plan.simple(plan.readings(), 3)
  _ = plan.simple(again, 2)
  var network = Network.restore(plan, save_s())
  network.feed(3.0, :final)

  b = plan_b()
  network = Network.restore(b.plan, network.save())
  b.expect_shown(network.feed(12.0, :final), [none, 8.25, 8.0, 7.0, 4.0, 1.0], [none, :up])
}

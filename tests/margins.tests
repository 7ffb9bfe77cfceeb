// Watches that have a margin.
import averages { Network, Plan }
import ./helpers { crossings, monitor, watch_threshold }

test "a margin tells a turn from rounding, where two lines are level on paper" {
  var plan = Plan()
  price = plan.readings()
  macd = plan.difference(plan.exponential(price, 12), plan.exponential(price, 26))
  signal = plan.exponential(macd, 9)
  turns = plan.watch(macd, signal, margin: plan.scaled(price, 1e-12))
  plain = plan.watch(macd, signal)

  climb = List.filled_by(5_000, at => F64(10_000 + at) / 100.0)
  expect crossings(Network(plan), turns, climb) == []
  expect crossings(Network(plan), plain, climb).size == 2_705
  expect crossings(Network(plan), turns, climb + [149.99, 151.0]) == [(5_001, :down), (5_002, :up)]

  // Rounding set the first side to above, so a first real move upward is no crossing.
  expect crossings(Network(plan), turns, climb + [151.0]) == []
}

test "a line has to pass the margin and not just reach it, whatever the margin's sign" {
  readings = [8.0, 11.0, 9.0, 11.5, 9.5, 12.0, 9.0, 8.5]
  expect monitor(10.0, margin: each(1.0, -1.0)).crossings(readings) == [(4, :up), (8, :down)]
}

test "with a margin of 0, as with none, any gap counts" {
  readings = [8.0, 11.0, 9.0, 11.5, 9.5, 12.0, 9.0, 8.5]
  expect monitor(10.0, margin: each(0.0, -0.0, none)).crossings(readings)
    == [(2, :up), (3, :down), (4, :up), (5, :down), (6, :up), (7, :down)]
}

test "the first gap sets the side even within the margin, and later ones there don't move it" {
  expect monitor(10.0, margin: 1.0).crossings([10.0, 9.5, 10.5, 12.0, 8.0])
    == [(4, :up), (5, :down)]
  expect monitor(10.0, margin: 1.0).crossings([10.0, 10.5, 9.5, 8.0, 12.0])
    == [(4, :down), (5, :up)]
  expect monitor(10.0, margin: 1.0).crossings([10.0, 10.5, 9.5, 12.0]) == []
}

test "a watch ignores every reading until its margin has warmed up" {
  var plan = Plan()
  margin = plan.simple(plan.constant(1.0), 3)
  watch = watch_threshold(edit plan, 10.0, margin: margin)
  expect crossings(Network(plan), watch, [12.0, 12.0, 8.0, 12.0]) == [(4, :up)]
}

test "the margin is taken at the same reading, so a line can cross as it shrinks" {
  var plan = Plan()
  margin = plan.deviation(plan.readings(), 2)
  watch = watch_threshold(edit plan, 10.0, margin: margin)
  readings = [4.0, 4.0, 12.0, 12.0]
  var network = Network(plan)
  margins = readings.map(reading => network.feed(reading, :final).value(margin))
  expect margins == [none, 0.0, 4.0, 0.0]
  expect crossings(Network(plan), watch, readings) == [(4, :up)]
}

test "a provisional reading has a crossing pending only past the margin, and moves no side" {
  var plan = Plan()
  margin = plan.constant(1.0)
  watch = watch_threshold(edit plan, 10.0, margin: margin)
  var network = Network(plan)
  network.feed(8.0, :final)
  guess = network.feed(12.0, :provisional)
  expect guess.pending_crossing(watch) == :up and guess.crossing(watch) is none
  expect network.feed(10.5, :provisional).pending_crossing(watch) is none
  expect network.feed(10.5, :final).crossing(watch) is none
  expect network.feed(8.0, :final).crossing(watch) is none
  expect network.feed(12.0, :final).crossing(watch) == :up
}

test "a provisional reading doesn't set the first side" {
  var plan = Plan()
  margin = plan.constant(1.0)
  watch = watch_threshold(edit plan, 10.0, margin: margin)
  var network = Network(plan)
  expect network.feed(9.5, :provisional).pending_crossing(watch) is none
  expect network.feed(12.0, :final).crossing(watch) is none
}

test "the gap is rounded as a difference is, and not as a band is" {
  // 10 + 0.3 rounds to 10.3, but 10.3 - 10 is a little more than 0.3. The same goes for 9.7.
  expect monitor(10.0, margin: 0.3).crossings([8.0, 10.3, 9.7]) == [(2, :up), (3, :down)]

  // On paper the second gap is past the margin, but it rounds to -10.
  expect monitor(10.0, margin: 10.0).crossings([11.0, -1e-20, -1e-14]) == [(3, :down)]
}

test "a margin works at the smallest and the largest sizes that a line can have" {
  (size, factor) = each((5e-324, 1.0), (9e99, F64(1.0).ldexp(132)))
  var plan = Plan()
  line = plan.scaled(plan.readings(), factor)
  margin = plan.scaled(plan.constant(size), factor)
  watch = plan.watch(line, plan.constant(0.0), margin)
  next = F64.from_bits(size.bits() + 1)
  expect crossings(Network(plan), watch, [-size, size, next, -size, -next])
    == [(3, :up), (5, :down)]
}

test "two lines can be watched even if their gap is too large to be a line" {
  var plan = Plan()
  line = plan.scaled(plan.readings(), 9e39)
  opposite = plan.scaled(line, -1.0)
  expect plan.difference(line, opposite) fails :could_overflow
  watch = plan.watch(line, opposite, margin: each(line, none))
  expect crossings(Network(plan), watch, [-1e100, 1e100, -1e100]) == [(2, :up), (3, :down)]
}

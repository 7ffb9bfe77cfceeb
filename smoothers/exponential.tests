// It's built already running, since the longest periods would take centuries to warm up.
test "an exponential average moves by its weight at any period" {
  bits = each(1..=62)
  average = Exponential { period: (1 << bits) - 1, phase: :running(Level(0.0)) }
  expect average.value_with(1.0) == F64(2.0).ldexp(-bits)
}

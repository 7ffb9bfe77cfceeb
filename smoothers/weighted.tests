// Returns an average that has been given nothing but `value`. It's built without its window, which
// would take gigabytes.
fn steady(period: Int, value: F64) -> Weighted {
  var weighted_sum = ExactSum()
  earlier_weight = (period - 1) * period / 2
  weighted_sum.add_product(F64(earlier_weight - earlier_weight % 1024), value)
  weighted_sum.add_product(F64(earlier_weight % 1024), value)
  Weighted { period, earlier: Window(0), weighted_sum, negated_sum: ExactSum() }
}

test "a steady figure averages to itself even where no F64 holds the total weight" {
  period = each(1_000, 134_217_727, 134_217_729, 150_000_001, 2_000_000_011)
  for tenths in 1..100 {
    value = F64(tenths) / 10.0
    expect steady(period, value).value_with(value) == value
  }
}

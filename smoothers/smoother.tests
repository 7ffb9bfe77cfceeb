// Returns what the smoother shows at each value.
fn run(take smoother: Smoother, values: [F64]) -> List<F64?> {
  var shown = List<F64?>()
  for value in values {
    shown.push(smoother.value_with(value))
    smoother.keep(value)
  }

  shown
}

test "a simple average is the mean of the last few values" {
  expect run(:simple(Simple(3)), [1.0, 2.0, 6.0, 10.0, -1.0]) == [none, none, 3.0, 6.0, 5.0]
}

test "a weighted average counts the newest value most" {
  expect run(:weighted(Weighted(3)), [6.0, 12.0, 24.0, 0.0, 6.0]) == [none, none, 17.0, 10.0, 7.0]
}

test "an exponential average starts at a mean, and then closes part of each gap" {
  shown = run(:exponential(Exponential(3)), [1.0, 2.0, 6.0, 11.0, -1.0])
  expect shown == [none, none, 3.0, 7.0, 3.0]
}

test "an adaptive average follows a trend, and holds back in noise" {
  // The weights are 1 and 1/4. The efficiencies are 1, 0, 1/3, 1 and, standing still, 1.
  shown = run(:adaptive(Adaptive(2, 1, 7)), [0.0, 8.0, 24.0, 8.0, 16.0, 16.0, 16.0])
  expect shown == [none, none, 24.0, 23.0, 21.25, 16.0, 16.0]
}

test "an adaptive average starts from the value before its first" {
  // The weight is 1/2, squared.
  expect run(:adaptive(Adaptive(2, 3, 3)), [100.0, 8.0, 16.0]) == [none, none, 10.0]
}

// These give the mean of exactly `period` values, with weights of some kind.
fn windowed_averages(period: Int) -> List<Smoother> {
  [:simple(Simple(period)), :weighted(Weighted(period))]
}

fn all_averages(period: Int) -> List<Smoother> {
  windowed_averages(period)
    + [:exponential(Exponential(period)), :adaptive(Adaptive(period, 1, 30))]
}

type Period = Int where 1 <= it <= 40
type Value = F64 where -1e100 <= it <= 1e100

test "an average of one value is that value" (values: List<Value>) {
  for average in windowed_averages(1) + [:exponential(Exponential(1))] {
    expect run(average, values) == values.map(x => some(F64(x)))
  }
}

test "a steady figure averages to exactly itself" (period: Period, value: Value) {
  for average in all_averages(period) {
    shown = run(average, List.filled(period + 5, value))
    expect shown[period..].all(x => x == value)
  }
}

test "values that have left the window leave nothing behind" (gone: List<Value>, period: Period) {
  recent = List.filled_by(period, i => 0.1 * F64(i))
  for average in windowed_averages(period) {
    expect run(average, gone + [1e100] + recent).last() == run(average, recent).last()
  }
}

test "an average stays between the values that it was given" (period: Period, values: List<Value>) {
  for average in all_averages(period) {
    for at, shown in run(average, values + values) {
      value = shown else continue
      given = (values + values)[..at + 1]
      expect given.any(x => x <= value) and given.any(x => x >= value)
    }
  }
}

test "a deviation keeps its digits however far the values are from 0" {
  base = each(0.0, 1e9, -4e15)
  values = [50.0, 2.0, 4.0, 4.0, 4.0, 5.0, 5.0, 7.0, 9.0].map(x => base + x)
  expect run(:deviation(Deviation(8)), values)[8] == 2.0
}

test "a deviation is right even where no F64 holds the mean" {
  expect run(:deviation(Deviation(2)), [1.0, 1.0 + F64.epsilon()]) == [none, F64.epsilon() / 2.0]
}

test "a deviation is right where the squares are too small for an F64" {
  expect run(:deviation(Deviation(2)), [0.0, 2e-200]) == [none, 1e-200]
  expect run(:deviation(Deviation(2)), [-5e-324, 5e-324]) == [none, 5e-324]

  // The first of these once gave NaN, and the second 2e-162.
  value = each(5.695360174367407e-149, 8.439717098413978e-149)
  expect run(:deviation(Deviation(3)), [value, value, value]) == [none, none, 0.0]
}

test "a steady figure has no deviation, whatever came before" (
  before: List<Value>,
  period: Period,
  value: Value,
) {
  shown = run(:deviation(Deviation(period)), before + List.filled(period, value))
  expect shown[period - 1..].all(x => x is some(spread) and 0.0 <= spread <= 1.1e100)
  expect shown[shown.size - 1] == 0.0
}

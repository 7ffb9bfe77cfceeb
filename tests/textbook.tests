// The textbook formula for each kind of line. These share no code with the package.
import averages { Line, Report }
import ./generated { Kind, tenths }

// Returns the values that the line showed.
pub fn history(reports: [Report], line: Line) -> List<F64> {
  reports.filter_map(report => report.value(line))
}

fn mean(values: [F64]) -> F64 { values.sum() / F64(values.size) }

fn last_few(values: [F64], count: Int) -> List<F64>? {
  if values.size < count { none } else { copy values[values.size - count..] }
}

fn weighted_mean(values: [F64]) -> F64 {
  var total = 0.0, weights = 0.0
  for at, value in values {
    total += F64(at + 1) * value
    weights += F64(at + 1)
  }

  total / weights
}

fn deviation(values: [F64]) -> F64 { mean(values.map(x => (x - mean(values)).powi(2))).sqrt() }

fn exponential(values: [F64], period: Int) -> F64? {
  if values.size < period { return none }
  weight = 2.0 / F64(period + 1)
  var average = mean(values[..period])
  for value in values[period..] { average = weight * value + (1.0 - weight) * average }
  average
}

fn adaptive(values: [F64], period: Int, fast: Int, slow: Int) -> F64? {
  if values.size <= period { return none }
  var average = values[period - 1]
  for at in period..values.size {
    var noise = 0.0
    for step in at - period..at { noise += (values[step + 1] - values[step]).abs() }
    ratio = if noise == 0.0 { 1.0 } else { (values[at] - values[at - period]).abs() / noise }
    speed = ratio * (2.0 / F64(fast + 1) - 2.0 / F64(slow + 1)) + 2.0 / F64(slow + 1)
    average += speed * speed * (values[at] - average)
  }

  average
}

// Returns what a line of this kind should show, given all that its inputs have shown.
pub fn expected(kind: Kind, left: [F64], right: [F64]) -> F64? {
  match kind {
    :simple(period) => mean(try last_few(left, period))
    :weighted(period) => weighted_mean(try last_few(left, period))
    :exponential(period) => exponential(left, period)
    :adaptive(period, fast, more) => adaptive(left, period, fast, fast + more - 1)
    :deviation(period) => deviation(try last_few(left, period))
    :constant(value) => tenths(value)
    :scaled(factor) => (try left.last()) * tenths(factor)
    :sum => (try left.last()) + (try right.last())
    :difference => (try left.last()) - (try right.last())
    :lower_band(width) => (try left.last()) - (tenths(width) * (try right.last())).abs()
    :upper_band(width) => (try left.last()) + (tenths(width) * (try right.last())).abs()
  }
}

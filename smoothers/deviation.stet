// The population standard deviation of the last `period` values.
import math { ExactSum }
import ./rounding { quotient }
import ./window { Window }

pub type Deviation { period: Int, earlier: Window, sum: ExactSum, squares: ExactSum }

pub fn Deviation.new(period: Int) -> Deviation {
  require period >= 1

  Deviation { period, earlier: Window(period - 1), sum: ExactSum(), squares: ExactSum() }
}

pub fn Deviation.missing(self) -> Int { @earlier.missing() }

// For values that are large and close together, the terms here cancel in nearly every digit. So
// the cancelling is all done inside an exact sum.
pub fn Deviation.value_with(self, newest: F64) -> F64? {
  if @missing() > 0 { return none }
  count = F64(@period)
  var sum = copy @sum
  sum.add(newest)
  mean = quotient(sum, count)

  // The mean was rounded, so the values add up to count * mean + rest.
  sum.add_product(-mean, count)
  rest = sum.value()

  // The sum of (x - mean)^2 is the sum of x^2, less count * mean^2, less 2 * mean * rest. It takes
  // two F64s to hold count * mean exactly.
  high = count * mean
  low = count.mul_add(mean, -high)
  var squares = copy @squares
  squares.add_product(newest, newest)
  squares.add_product(-mean, high)
  squares.add_product(-mean, low)
  squares.add_product(-mean, 2.0 * rest)

  // This moves the center from the rounded mean to the true one. No value is nearer to the true
  // mean than the rounded one is, so it takes off at most half, and can't go below 0.
  squares.add_product(-rest, rest / count)
  (squares.value() / count).sqrt()
}

pub fn Deviation.keep(edit self, newest: F64) {
  @sum.add(newest)
  @squares.add_product(newest, newest)
  if @earlier.push(newest) is some(leaving) {
    @sum.add(-leaving)
    @squares.add_product(-leaving, leaving)
  }
}

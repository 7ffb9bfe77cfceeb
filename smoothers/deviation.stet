// The population standard deviation of the last `period` values.
import math { ExactSum }
import ./rounding { quotient }
import ./window { Window }

// An ExactSum rounds a product that's below 1e-291, so small values can't be squared as they are.
// While the whole window is below `least_large`, the answer comes from magnified copies of them.
const least_large = 1e-90
const magnifier = F64(1.0).ldexp(700)  // A power of 2 changes no digit.

// Beside a large value, one that's below this can't show in the answer, and so it counts as 0.
const least_plain = 1e-140

pub type Deviation {
  pub readonly period: Int,
  pub readonly earlier: Window,
  large_count: Int,
  plain: Sums,
  magnified: Box<Sums>,  // This is seldom used, and would double the size of every stage.
}
  claim @large_count == @earlier.items().count(is_large)

type Sums { values: ExactSum = ExactSum(), squares: ExactSum = ExactSum() }

pub fn Deviation.new(period: Int) -> Deviation {
  require period >= 1

  Deviation {
    period,
    earlier: Window(period - 1),
    large_count: 0,
    plain: Sums {},
    magnified: Box.of(Sums {}),
  }
}

pub fn Deviation.missing(self) -> Int { @earlier.missing() }

pub fn Deviation.value_with(self, newest: F64) -> F64? {
  if @missing() > 0 { return none }
  if @large_count > 0 or is_large(newest) {
    @plain.deviation_with(newest, F64(@period))
  } else {
    @magnified.deviation_with(newest * magnifier, F64(@period)) / magnifier
  }
}

pub fn Deviation.keep(edit self, newest: F64) {
  spec all = @earlier.items() + [newest]
  prove all.count(is_large) == @large_count + if is_large(newest) { 1 } else { 0 }

  if is_large(newest) { @large_count += 1 } else { @magnified.add(newest * magnifier) }
  if newest.abs() >= least_plain { @plain.add(newest) }
  if @earlier.push(newest) is some(leaving) {
    prove identical(all, [leaving] + @earlier.items())
    prove all.count(is_large)
      == @earlier.items().count(is_large) + if is_large(leaving) { 1 } else { 0 }

    if is_large(leaving) { @large_count -= 1 } else { @magnified.remove(leaving * magnifier) }
    if leaving.abs() >= least_plain { @plain.remove(leaving) }
  }
}

fn is_large(value: F64) -> Bool { value.abs() >= least_large }

fn Sums.add(edit self, value: F64) {
  @values.add(value)
  @squares.add_product(value, value)
}

fn Sums.remove(edit self, value: F64) {
  @values.add(-value)
  @squares.add_product(-value, value)
}

// For values that are large and close together, the terms here cancel in nearly every digit. So
// the cancelling is all done inside an exact sum.
fn Sums.deviation_with(self, newest: F64, count: F64) -> F64 {
  var sum = copy @values
  sum.add(newest)
  mean = quotient(sum, count)

  // The mean was rounded, so the values add up to count * mean + rest.
  sum.add_product(-mean, count)
  rest = sum.value()

  // The sum of (x - mean)^2 is the sum of x^2, less count * mean^2, less 2 * mean * rest. It takes
  // two F64s to hold count * mean exactly.
  high = count * mean
  low = count.mul_add(mean, -high)
  var squares = copy @squares
  squares.add_product(newest, newest)
  squares.add_product(-mean, high)
  squares.add_product(-mean, low)
  squares.add_product(-mean, 2.0 * rest)

  // This moves the center from the rounded mean to the true one. No value is nearer to the true
  // mean than the rounded one is, so it takes off at most half, and can't go below 0.
  squares.add_product(-rest, rest / count)
  (squares.value() / count).sqrt()
}

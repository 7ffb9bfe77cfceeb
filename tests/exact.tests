// The textbook formulas in big integers, which neither overflow nor lose digits. They share no
// arithmetic with the package.
import big { Integer }

// A number is held as a count of 2^-1300, which is far below the least F64, 2^-1074.
const unit_bits = 1300

pub fn exact(value: F64) -> Integer {
  (fraction, exponent) = value.frexp()
  digits = Integer.from_float(fraction.ldexp(53)) else panic("{value} isn't finite")
  digits.shl(unit_bits + exponent - 53)
}

fn divide(number: Integer, divisor: Integer) -> Integer {
  (number.div_rem_floor(divisor) else panic("divided by 0")).quotient
}

fn total(values: [Integer]) -> Integer {
  var sum = Integer.from_int(0)
  for value in values { sum = sum.add(value) }
  sum
}

pub fn mean(values: [Integer]) -> Integer { divide(total(values), Integer.from_int(values.size)) }

pub fn weighted_mean(values: [Integer]) -> Integer {
  weights = List.filled_by(values.size, at => at + 1)
  terms = List.filled_by(values.size, at => values[at].mul_int(weights[at]))
  divide(total(terms), Integer.from_int(weights.sum()))
}

pub fn deviation(values: [Integer]) -> Integer {
  center = mean(values)
  variance = mean(values.map(value => value.sub(center).pow(2)))
  variance.magnitude.sqrt().to_integer()
}

// A weight is held as a count of 2^-256.
const weight_bits = 256

fn ratio(part: Integer, whole: Integer) -> Integer { divide(part.shl(weight_bits), whole) }

fn times(weight: Integer, number: Integer) -> Integer { weight.mul(number).shr(weight_bits) }

fn weight_for(period: Int) -> Integer {
  ratio(Integer.from_int(2), Integer.from_int(period).add_int(1))
}

// The package's weights are F64s, so each move of an average may be out by 2^-48 of that move.
// `slack` adds those up, and lets each fade as the move itself does.
pub data Running { value: Integer, slack: Integer = Integer.from_int(0) }

fn Running.toward(self, target: Integer, weight: Integer) -> Running {
  step = times(weight, target.sub(@value))
  Running {
    value: @value.add(step),
    slack: @slack.sub(times(weight, @slack)).add(step.abs().shr(48)),
  }
}

// Returns the average at each value from the end of its warm-up.
pub fn exponential(values: [Integer], period: Int) -> List<Running> {
  var average = Running { value: mean(values[..period]) }
  var averages: List<Running> = [average]
  for value in values[period..] {
    average = average.toward(value, weight_for(period))
    averages.push(average)
  }

  averages
}

// Returns the average at each value from the end of its warm-up.
pub fn adaptive(values: [Integer], period: Int, fast: Int, slow: Int) -> List<Running> {
  // How far the values had traveled when they reached each one.
  var traveled: List<Integer> = [Integer.from_int(0)]
  for at in 1..values.size {
    traveled.push(traveled[at - 1].add(values[at].sub(values[at - 1]).abs()))
  }

  var average = Running { value: values[period - 1] }, averages = List<Running>()
  for at in period..values.size {
    noise = traveled[at].sub(traveled[at - period])
    speed = if noise.is_zero() {
      weight_for(fast)
    } else {
      efficiency = ratio(values[at].sub(values[at - period]).abs(), noise)
      times(efficiency, weight_for(fast).sub(weight_for(slow))).add(weight_for(slow))
    }

    average = average.toward(values[at], times(speed, speed))
    averages.push(average)
  }

  averages
}

// Whether `shown` is less than this many F64s away from `wanted`. So within 1 and with no slack, it
// has to be `wanted` itself if that's an F64, and otherwise one of the two on either side.
pub fn is_within(
  shown: F64,
  places: Int,
  wanted: Integer,
  slack: Integer = Integer.from_int(0),
) -> Bool {
  var below = shown, above = shown
  for _ in 0..places {
    below = below.nextafter(-F64.infinity())
    above = above.nextafter(F64.infinity())
  }

  exact(below).sub(slack).compare(wanted) < 0 and wanted.compare(exact(above).add(slack)) < 0
}

test "the model holds the least F64 and the largest" {
  expect exact(5e-324) == Integer.from_int(1).shl(unit_bits - 1074)
  expect exact(-3.0) == Integer.from_int(-3).shl(unit_bits)
  expect exact(F64.max_value()).shr(unit_bits).to_float() == F64.max_value()
}

test "the model tells neighboring F64s apart" {
  value = each(0.0, 5e-324, -1.0, 1e140)
  next = value.nextafter(F64.infinity())
  expect is_within(value, 1, exact(value)) and is_within(value, 2, exact(next))
  expect not is_within(value, 1, exact(next)) and not is_within(next, 1, exact(value))
}

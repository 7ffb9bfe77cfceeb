// The textbook formulas in big integers, which neither overflow nor lose digits. They share no
// arithmetic with the package.
import big { Integer }

// A number is held as a count of 2^-1300, which is far below the least F64, 2^-1074.
const unit_bits = 1300

pub fn exact(value: F64) -> Integer {
  (fraction, exponent) = value.frexp()
  digits = Integer.from_float(fraction.ldexp(53)) else panic("{value} isn't finite")
  digits.shl(unit_bits + exponent - 53)
}

fn divide(number: Integer, divisor: Integer) -> Integer {
  (number.div_rem_floor(divisor) else panic("divided by 0")).quotient
}

fn total(values: [Integer]) -> Integer {
  var sum = Integer.from_int(0)
  for value in values { sum = sum.add(value) }
  sum
}

pub fn mean(values: [Integer]) -> Integer { divide(total(values), Integer.from_int(values.size)) }

pub fn weighted_mean(values: [Integer]) -> Integer {
  weights = List.filled_by(values.size, at => at + 1)
  terms = List.filled_by(values.size, at => values[at].mul_int(weights[at]))
  divide(total(terms), Integer.from_int(weights.sum()))
}

pub fn deviation(values: [Integer]) -> Integer {
  center = mean(values)
  variance = mean(values.map(value => value.sub(center).pow(2)))
  variance.magnitude.sqrt().to_integer()
}

// Whether `shown` is less than this many F64s away from `wanted`. So within 1, it has to be
// `wanted` itself if that's an F64, and otherwise one of the two on either side.
pub fn is_within(shown: F64, places: Int, wanted: Integer) -> Bool {
  var below = shown, above = shown
  for _ in 0..places {
    below = below.nextafter(-F64.infinity())
    above = above.nextafter(F64.infinity())
  }

  exact(below).compare(wanted) < 0 and wanted.compare(exact(above)) < 0
}

test "the model holds the least F64 and the largest" {
  expect exact(5e-324) == Integer.from_int(1).shl(unit_bits - 1074)
  expect exact(-3.0) == Integer.from_int(-3).shl(unit_bits)
  expect exact(F64.max_value()).shr(unit_bits).to_float() == F64.max_value()
}

test "the model tells neighboring F64s apart" {
  value = each(0.0, 5e-324, -1.0, 1e140)
  next = value.nextafter(F64.infinity())
  expect is_within(value, 1, exact(value)) and is_within(value, 2, exact(next))
  expect not is_within(value, 1, exact(next)) and not is_within(next, 1, exact(value))
}

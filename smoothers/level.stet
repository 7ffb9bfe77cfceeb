// Where an exponential or adaptive average has got to. It has twice the digits of an F64, which
// would round away any move of under half its last digit, and so stall short of a steady figure.
import bytes { Bytes }
import math { ExactSum }
import ./rounding { quotient }

// A level is stored times this, so that the least values have digits to spare too. The largest,
// 1e140, comes to 3e290. Saves hold levels as they're stored, so this is part of their format.
const magnifier = F64(1.0).ldexp(500)

// A gap that's below this is far too small to show. If it were left to shrink, it would end up
// among the subnormal numbers, where arithmetic is slow.
const least_gap = F64(1.0).ldexp(-700)

// `low` is what was rounded off `high`.
pub type Level { high: F64, low: F64 }

pub Level is Bytes

pub fn Level.new(value: F64) -> Level { Level { high: value * magnifier, low: 0.0 } }

pub fn Level.mean(sum: ExactSum, count: F64) -> Level {
  mean = quotient(sum, count)
  var rest = copy sum
  rest.add_product(-mean, count)
  total(mean * magnifier, rest.value() * magnifier / count)
}

pub fn Level.value(self) -> F64 { @high / magnifier }

// Whether values within `reach` could have led to this level, with some room for rounding.
pub fn Level.is_within(self, reach: F64) -> Bool {
  @high.abs() <= reach * magnifier * (1.0 + 1e-12) and @high + @low == @high
}

// Moves toward `target`, by a weight from 0 to 1. It measures from the nearer end, so it never
// overshoots, and a weight of 1 gives exactly `target` however large the level was.
pub fn Level.toward(self, target: F64, weight: F64) -> Level {
  goal = target * magnifier
  gap = goal - @high - @low
  if gap.abs() < least_gap { return Level(target) }
  if weight < 0.5 { total(@high, @low + weight * gap) } else { total(goal, (weight - 1.0) * gap) }
}

// Adds two numbers without losing a digit, by Knuth's TwoSum.
fn total(left: F64, right: F64) -> Level {
  high = left + right
  right_part = high - left
  Level { high, low: (left - (high - right_part)) + (right - right_part) }
}

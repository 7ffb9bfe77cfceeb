// Arithmetic that takes care over its rounding. Two lines that ought to be level have to come out
// equal, or the last digit would decide which is on top, and make up a crossing.
import math { ExactSum }

// Divides a sum, and then corrects the quotient by what's left over. Without that, three readings
// of 0.1 would average to 0.10000000000000002. If the divisor was rounded, `divisor_rest` is what
// it lost.
pub fn quotient(sum: ExactSum, divisor: F64, divisor_rest: F64 = 0.0) -> F64 {
  estimate = sum.value() / divisor
  var rest = copy sum
  rest.add_product(-estimate, divisor)
  if divisor_rest != 0.0 { rest.add_product(-estimate, divisor_rest) }
  estimate + rest.value() / divisor
}

// Moves from `start` toward `target`, by a weight from 0 to 1. It measures from the nearer end, so
// it never overshoots, and a weight of 1 gives exactly `target` however large `start` is.
pub fn blend(start: F64, target: F64, weight: F64) -> F64 {
  gap = target - start
  if weight < 0.5 { start + weight * gap } else { target - (1.0 - weight) * gap }
}

// Returns F64s that add up to exactly this sum, largest first. Each takes 53 bits off what's left,
// and the F64s span 2,098 bits, so 40 are always enough.
pub fn exact_terms(sum: ExactSum) -> List<F64> {
  var terms = List<F64>(), rest = copy sum
  while rest.value() != 0.0 {
    if terms.size == 40 { panic("a finite sum has at most 40 terms") }
    term = rest.value()
    terms.push(term)
    rest.add(-term)
  }

  terms
}

// The mean of the last `period` values.
import math { ExactSum }
import ./rounding { quotient }
import ./window { Window }

// The window leaves out the newest value, which may still be revised. Its sum is exact, since a
// running F64 would drift, and would never recover the digits that a spike had pushed out.
pub type Simple { pub readonly period: Int, pub readonly earlier: Window, sum: ExactSum }

pub fn Simple.new(period: Int) -> Simple {
  require period >= 1

  Simple { period, earlier: Window(period - 1), sum: ExactSum() }
}

pub fn Simple.missing(self) -> Int { @earlier.missing() }

pub fn Simple.value_with(self, newest: F64) -> F64? {
  if @missing() > 0 { return none }
  var sum = copy @sum
  sum.add(newest)
  quotient(sum, F64(@period))
}

pub fn Simple.keep(edit self, newest: F64) {
  @sum.add(newest)
  if @earlier.push(newest) is some(leaving) { @sum.add(-leaving) }
}

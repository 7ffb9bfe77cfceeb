// Kaufman's adaptive average: an exponential one that speeds up when its source heads one way, and
// slows down when it wanders.
import math { ExactSum }
import ./exponential { newest_weight }
import ./level { Level }
import ./rounding { blend }
import ./window { Window }

pub type Adaptive {
  pub readonly period: Int,
  pub readonly fast: Int,
  pub readonly slow: Int,
  fast_weight: F64,
  slow_weight: F64,
  pub readonly earlier: Window,
  path: ExactSum,  // The total length of the steps between the values in `earlier`.
  pub readonly previous: Level?,
}
  claim @earlier.capacity == @period and @period >= 1

// It looks at `period` steps, and so at one value more than that.
pub fn Adaptive.new(period: Int, fast: Int, slow: Int) -> Adaptive {
  require period >= 1

  Adaptive {
    period,
    fast,
    slow,
    fast_weight: newest_weight(fast),
    slow_weight: newest_weight(slow),
    earlier: Window(period),
    path: ExactSum(),
    previous: none,
  }
}

pub fn Adaptive.missing(self) -> Int { @earlier.missing() }

pub fn Adaptive.value_with(self, newest: F64) -> F64? { @level_with(newest)?.value() }

fn Adaptive.level_with(self, newest: F64) -> Level? {
  if @missing() > 0 { return none }
  first = @earlier.first() else panic("a period is at least 1, so a full window isn't empty")
  last = @earlier.last() else panic("a window with a first value has a last")
  var path = copy @path
  path.add(distance(last, newest))

  // A source that stood still has no noise to filter, so it counts as fully efficient.
  length = path.value()
  efficiency = if length == 0.0 { 1.0 } else { min(distance(first, newest) / length, 1.0) }
  speed = blend(@slow_weight, @fast_weight, efficiency)
  (@previous else Level(last)).toward(newest, speed * speed)
}

pub fn Adaptive.keep(edit self, newest: F64) {
  @previous = @level_with(newest)
  if @earlier.last() is some(last) { @path.add(distance(last, newest)) }
  if @earlier.push(newest) is some(leaving) and @earlier.first() is some(first) {
    @path.add(-distance(leaving, first))
  }
}

// Returns the average as it is once it has got to this level.
pub fn Adaptive.running_at(take self, level: Level) -> Adaptive {
  Adaptive { ..self, previous: level }
}

// This is rounded, so a straight path can come out a hair shorter than the distance between its
// ends. But a step is rounded the same way when it leaves the path as when it joined.
fn distance(from: F64, to: F64) -> F64 { (to - from).abs() }

import ../tests/series { Shape, largest_size, least_size, series }
import ./adaptive { Adaptive }
import ./deviation { Deviation }
import ./exponential { Exponential }
import ./simple { Simple }
import ./weighted { Weighted }

fn smoothers(period: Int) -> List<Smoother> {
  [
    :simple(Simple(period)),
    :weighted(Weighted(period)),
    :exponential(Exponential(period)),
    :adaptive(Adaptive(period, 2, 30)),
    :deviation(Deviation(period)),
  ]
}

// One smoother is rebuilt from its memory before each value, with the least reach that fits.
fn expect_no_trace(fresh: Smoother, values: [F64]) {
  reach = values.map(value => value.abs()).max() else 0.0
  var plain = copy fresh, rebuilt = copy fresh
  for value in values {
    rebuilt = resumed(fresh, memory_of(rebuilt), reach) else panic("a true memory was refused")
    expect rebuilt.value_with(value)?.bits() == plain.value_with(value)?.bits()
    plain.keep(value)
    rebuilt.keep(value)
  }
}

test "a smoother carries on from its memory to the last bit, at every size" {
  shape = each(Shape.all)
  for size in least_size..=largest_size {
    values = series(shape, size, 16, size)
    for fresh in smoothers(1 + size.floor_mod(7)) { expect_no_trace(fresh, values) }
  }
}

test "so does one with a long period" {
  values = series(each(Shape.all), each(least_size, -1000, -960, -300, 0, largest_size), 300, 1)
  for fresh in smoothers(101) { expect_no_trace(fresh, values) }
}

test "so does one that's given zeros of either sign" (signs: List<Bool>) {
  values = signs.map(is_negative => if is_negative { -0.0 } else { 0.0 })
  for fresh in smoothers(each(1..=3)) { expect_no_trace(fresh, values) }
}

test "so does a starting sum whose large values cancel later" {
  large = List.filled_by(20, at => F64(1.1).ldexp(400 - 70 * at))
  expect_no_trace(:exponential(Exponential(41)), [1e-320] + large + large.map(value => -value))
}

test "a memory with a number that's out of reach is refused" {
  bad = each(F64.nan(), F64.infinity(), 10.1, -10.1)
  for fresh in smoothers(3) { expect resumed(fresh, :window([1.0, bad]), 10.0) is none }
  expect resumed(:exponential(Exponential(3)), :starting(1, [bad]), 10.0) is none
  expect resumed(:exponential(Exponential(3)), :running(Level(bad)), 10.0) is none
  expect resumed(:adaptive(Adaptive(1, 2, 30)), :adapting([1.0], Level(bad)), 10.0) is none
  expect resumed(:adaptive(Adaptive(1, 2, 30)), :adapting([bad], Level(1.0)), 10.0) is none
}

test "a memory of another length or kind is refused" {
  expect resumed(:simple(Simple(3)), :window([1.0, 1.0, 1.0]), 10.0) is none
  expect resumed(:simple(Simple(3)), :running(Level(1.0)), 10.0) is none
  expect resumed(:exponential(Exponential(3)), :starting(3, []), 0.0) is none
}

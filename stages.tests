import sim
import tasks

test "a smoother's value that's far out panics, and isn't shown as its line's reach" {
  sim.allow_panics(1)
  value = each(F64.nan(), F64.infinity(), 3e150, -2.1e100)
  expect tasks.isolated(() => confine(value, 1e100)) fails tasks.StopReport { .. }
}

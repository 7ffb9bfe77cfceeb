// Compares each average with its exact value, at every size and over long periods.
import big { Integer }
import random
import ./exact { exact, is_within }
import ./series { Run, Shape, largest_size, least_size, run, series }

type Kind = simple | weighted | deviation

// Compares a line with a formula of its last `period` values. Each comparison goes through a whole
// window, so long periods are sampled.
fn check_windows(run: Run, period: Int, places: Int, formula: fn([Integer]) -> Integer) {
  given = run.given.map(exact)
  for end in period..=given.size by 1 + period / 8 {
    wanted = formula(given[end - period..end])
    expect run.shown[end - 1] is some(shown) and is_within(shown, places, wanted)
  }
}

fn check(kind: Kind, period: Int, values: [F64]) {
  match kind {
    :simple => {
      average = run(values, (edit plan, source) => plan.simple(source, period))
      check_windows(average, period, 1, exact.mean)
    }
    :weighted => {
      average = run(values, (edit plan, source) => plan.weighted(source, period))
      check_windows(average, period, 1, exact.weighted_mean)
    }
    :deviation => {
      spread = run(values, (edit plan, source) => plan.deviation(source, period))
      check_windows(spread, period, 2, exact.deviation)
    }
  }
}

test "each average is right at every size, from the least to the largest" {
  set_time_limit(120s)
  kind = each(Kind.all)
  shape = each(Shape.all)
  for size in least_size..=largest_size {
    check(kind, 2 + size.floor_mod(6), series(shape, size, 12, size))
  }
}

test "each average is right over a long period" {
  set_time_limit(120s)
  kind = each(Kind.all)
  period = each(41, 200, 1_100)
  for shape in Shape.all {
    for size in [-1060, -500, 0, largest_size] {
      check(kind, period, series(shape, size, 3 * period, period + size))
    }
  }
}

type Period = Int where 1 <= it <= 100

test "each average is right at a generated period and size" (
  shape: Shape,
  period: Period,
  seed: u32,
) {
  // Generated numbers lean toward 0, so the size comes from the seed.
  size = random.new(seed).between(least_size, largest_size)
  for kind in Kind.all {
    check(kind, period, series(shape, size, 3 * period + 20, Int(seed)))
  }
}

test "a steady figure of any size has no deviation, whatever came before" {
  period = each(1, 3, 7)
  for size in least_size..=largest_size {
    values = series(:any_size, largest_size, 3, size) + series(:steady, size, period, size)
    spread = run(values, (edit plan, source) => plan.deviation(source, period))
    expect spread.shown[values.size - 1] == 0.0
  }
}

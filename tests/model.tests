// Compares generated networks with the textbook formulas, worked out from the whole history.
//
// Each line is checked against what its inputs really showed. That keeps the tolerance tight,
// where a long chain would otherwise magnify the model's own rounding.
import averages { Direction, LeftOut, Line, Mark, Network, Plan, QuietTime, Report, Watch }
import random

type Period = Int where 1 <= it <= 6
type Tenths = Int where -30 <= it <= 30

type Kind =
  | simple(Period)
  | weighted(Period)
  | exponential(Period)
  | adaptive(Period, Period, Period)  // The last is how much longer `slow` is than `fast`, plus 1.
  | deviation(Period)
  | constant(Tenths)
  | scaled(Tenths)
  | sum
  | difference
  | lower_band(Tenths)
  | upper_band(Tenths)

// Each pick chooses among the lines that were added earlier.
data Recipe { kind: Kind, left_pick: u8, right_pick: u8 }
type Recipes = List<Recipe> where it.size <= 20

data Built { kind: Kind, left: Line, right: Line, line: Line }

fn tenths(count: Int) -> F64 { F64(count) / 10.0 }

fn build(edit plan: Plan, recipes: [Recipe]) -> List<Built> {
  var lines: List<Line> = [plan.readings()], built = List<Built>()
  for recipe in recipes {
    left = lines[Int(recipe.left_pick) % lines.size]
    right = lines[Int(recipe.right_pick) % lines.size]
    line = match recipe.kind {
      :simple(period) => plan.simple(left, period)
      :weighted(period) => plan.weighted(left, period)
      :exponential(period) => plan.exponential(left, period)
      :adaptive(period, fast, more) => plan.adaptive(left, period, fast, fast + more - 1)
      :deviation(period) => plan.deviation(left, period)
      :constant(value) => plan.constant(tenths(value))
      :scaled(factor) => plan.scaled(left, tenths(factor))
      :sum => plan.sum(left, right)
      :difference => plan.difference(left, right)
      :lower_band(width) => plan.bands(left, right, tenths(width)).lower
      :upper_band(width) => plan.bands(left, right, tenths(width)).upper
    }

    lines.push(line)
    built.push(Built { kind: recipe.kind, left, right, line })
  }

  built
}

// Returns enough readings to warm up most chains. Many repeat, so that lines go flat and tie.
fn readings_from(seed: u32) -> List<F64> {
  var rng = random.new(seed), readings: List<F64> = [0.0]
  while readings.size < 40 {
    last = readings[readings.size - 1]
    readings.push(if rng.below(2) == 0 { last } else { tenths(rng.below(21) - 10) })
  }

  readings
}

fn run(plan: Plan, readings: [F64]) -> List<Report> {
  var network = Network(plan)
  readings.map(reading => network.feed(reading, :final))
}

fn history(reports: [Report], line: Line) -> List<F64> {
  reports.filter_map(report => report.value(line))
}

fn mean(values: [F64]) -> F64 { values.sum() / F64(values.size) }

fn last_few(values: [F64], count: Int) -> List<F64>? {
  if values.size < count { none } else { copy values[values.size - count..] }
}

fn weighted_mean(values: [F64]) -> F64 {
  var total = 0.0, weights = 0.0
  for at, value in values {
    total += F64(at + 1) * value
    weights += F64(at + 1)
  }

  total / weights
}

fn deviation(values: [F64]) -> F64 { mean(values.map(x => (x - mean(values)).powi(2))).sqrt() }

fn exponential(values: [F64], period: Int) -> F64? {
  if values.size < period { return none }
  weight = 2.0 / F64(period + 1)
  var average = mean(values[..period])
  for value in values[period..] { average = weight * value + (1.0 - weight) * average }
  average
}

fn adaptive(values: [F64], period: Int, fast: Int, slow: Int) -> F64? {
  if values.size <= period { return none }
  var average = values[period - 1]
  for at in period..values.size {
    var noise = 0.0
    for step in at - period..at { noise += (values[step + 1] - values[step]).abs() }
    ratio = if noise == 0.0 { 1.0 } else { (values[at] - values[at - period]).abs() / noise }
    speed = ratio * (2.0 / F64(fast + 1) - 2.0 / F64(slow + 1)) + 2.0 / F64(slow + 1)
    average += speed * speed * (values[at] - average)
  }

  average
}

fn expected(kind: Kind, left: [F64], right: [F64]) -> F64? {
  match kind {
    :simple(period) => mean(try last_few(left, period))
    :weighted(period) => weighted_mean(try last_few(left, period))
    :exponential(period) => exponential(left, period)
    :adaptive(period, fast, more) => adaptive(left, period, fast, fast + more - 1)
    :deviation(period) => deviation(try last_few(left, period))
    :constant(value) => tenths(value)
    :scaled(factor) => (try left.last()) * tenths(factor)
    :sum => (try left.last()) + (try right.last())
    :difference => (try left.last()) - (try right.last())
    :lower_band(width) => (try left.last()) - (tenths(width) * (try right.last())).abs()
    :upper_band(width) => (try left.last()) + (tenths(width) * (try right.last())).abs()
  }
}

test "every line follows its formula, from the reading that its warm-up names" (
  recipes: Recipes,
  seed: u32,
) {
  var plan = Plan()
  stages = build(edit plan, recipes)
  reports = run(plan, readings_from(seed))
  for stage in stages {
    for at, report in reports {
      left = history(reports[..at + 1], stage.left)
      wanted = expected(stage.kind, left, history(reports[..at + 1], stage.right))
      expect (wanted is not none) == (at + 1 >= plan.warm_up(stage.line))
      expect (wanted is not none) == (report.value(stage.line) is not none)
      if wanted is some(model) and report.value(stage.line) is some(value) {
        expect (value - model).abs() <= 1e-13 * (left.map(x => x.abs()).max() else 0.0)
      }
    }
  }
}

test "crossings are the changes of sign in the gap between two lines" (
  recipes: Recipes,
  seed: u32,
) {
  var plan = Plan()
  stages = build(edit plan, recipes)
  watches = stages.map(stage => plan.watch(stage.line, stage.right))
  reports = run(plan, readings_from(seed))
  for index, stage in stages {
    var last_gap = 0.0
    for report in reports {
      var wanted: Direction? = none
      if report.value(stage.line) is some(line) and report.value(stage.right) is some(other) {
        gap = line - other
        if last_gap < 0.0 < gap { wanted = :up }
        if last_gap > 0.0 > gap { wanted = :down }
        if gap != 0.0 { last_gap = gap }
      }

      expect report.crossing(watches[index]) == wanted
    }
  }
}

// Returns the crossing at each final reading, given the lines that show a watch's gap and margin.
fn crossings_past(
  reports: [Report],
  gaps: Line,
  margins: Line,
  quiet_time: QuietTime = 0,
) -> List<Direction?> {
  var crossings = List<Direction?>.filled(reports.size, none), side: Direction? = none
  for at, report in reports {
    if crossings[..at].last_items(quiet_time).any(crossing => crossing is not none) { continue }
    gap = report.value(gaps) else continue
    margin = report.value(margins) else continue
    if side == :down and gap > margin.abs() { crossings[at] = :up }
    if side == :up and gap < -margin.abs() { crossings[at] = :down }
    if side is none and gap != 0.0 {
      side = if gap > 0.0 { :up } else { :down }
    }

    side = crossings[at] else side
  }

  crossings
}

test "any line can be a margin, and its watch follows the rules and alternates" (
  recipes: Recipes,
  seed: u32,
) {
  var plan = Plan(), watched = List<(Watch, Line, Line)>()
  stages = build(edit plan, recipes)
  for stage in stages {
    gap = plan.difference(stage.line, stage.right)
    for margin in stages.map(built => built.line) + [plan.readings(), gap] {
      watched.push((plan.watch(stage.line, stage.right, margin), gap, margin))
    }
  }

  reports = run(plan, readings_from(seed))
  for (watch, gap, margin) in watched {
    expect reports.map(report => report.crossing(watch)) == crossings_past(reports, gap, margin)
    reported = reports.filter_map(report => report.crossing(watch))
    for at in 1..reported.size { expect reported[at] != reported[at - 1] }
  }
}

test "a watch with a quiet time follows the rules, alternates and keeps its crossings apart" (
  recipes: Recipes,
  seed: u32,
) {
  var plan = Plan(), watched = List<(Watch, Line, Line, QuietTime)>()
  zero = plan.constant(0.0)
  for stage in build(edit plan, recipes) {
    gap = plan.difference(stage.line, stage.right)
    for margin in [none, some(plan.scaled(stage.left, 0.1))] {
      for quiet_time in [0, 1, 2, 5, Int.max_value()] {
        watch = plan.watch(stage.line, stage.right, margin, quiet_time)
        watched.push((watch, gap, margin else zero, quiet_time))
      }
    }
  }

  reports = run(plan, readings_from(seed))
  for (watch, gap, margin, quiet_time) in watched {
    crossings = reports.map(report => report.crossing(watch))
    expect crossings == crossings_past(reports, gap, margin, quiet_time)
    for at, crossing in crossings {
      last = crossings[..at].find_last_where(earlier => earlier is not none) else continue
      if crossing is not none {
        expect crossing != crossings[last] and at - last > quiet_time
      }
    }
  }
}

type Reading = F64 where -1e100 <= it <= 1e100

test "revisions leave no trace, and the last one shows what the final reading will" (
  recipes: Recipes,
  seed: u32,
  guesses: List<Reading>,
) {
  var plan = Plan()
  stages = build(edit plan, recipes)
  watches = stages.map(stage => plan.watch(stage.line, stage.right))
    + stages.map(stage => plan.watch(stage.left, stage.right, margin: stage.line))
    + stages.map(stage => plan.watch(stage.line, stage.right, quiet_time: 2))
  readings = readings_from(seed)
  var revised = Network(plan)
  for at, plain in run(plan, readings) {
    for guess in guesses.last_items(at % 4) { revised.feed(guess, :provisional) }
    preview = revised.feed(readings[at], :provisional)
    settled = revised.feed(readings[at], :final)
    for stage in stages {
      expect settled.value(stage.line) == plain.value(stage.line)
      expect preview.value(stage.line) == plain.value(stage.line)
    }

    for watch in watches {
      expect settled.crossing(watch) == plain.crossing(watch)
      expect preview.pending_crossing(watch) == plain.crossing(watch)
      expect settled.held_crossing(watch) == plain.held_crossing(watch)
      expect preview.held_crossing(watch) is none
    }
  }
}

test "no reading that's accepted makes a line infinite or NaN" (
  recipes: Recipes,
  others: List<Reading>,
) {
  var plan = Plan()
  stages = build(edit plan, recipes)

  // These come as near to overflowing as a plan allows.
  huge = plan.scaled(plan.readings(), 9.9e39)
  extremes = [plan.deviation(huge, 5), plan.weighted(huge, 5), plan.adaptive(huge, 5)]

  limits = [1e100, -1e100, 1e100, 1e100, 5e-324, -1e100, 0.0, 1e-160, 3e-162, 0.0, 0.0, 5e-324]
  reports = run(plan, limits + others.map(x => F64(x)) + limits)
  for line in stages.map(stage => stage.line) + extremes {
    expect history(reports, line).all(value => value.is_finite())
  }
}

// The model of a restore knows a line by a name that spells out how it's made, and remembers what
// each line's first input has shown since the line was new.
data Model {
  given: Map<Text, List<F64>> = Map(),
  warm: Set<Text> = Set(),
  sides: Map<Text, Direction> = Map(),
  crossed_at: Map<Text, Int> = Map(),  // The number of the reading of each watch's last crossing.
}

data Watched {
  name: Text,
  watch: Watch,
  line: Line,
  other: Line,
  margin: Line?,
  quiet_time: QuietTime,
}

data Named { plan: Plan, stages: List<Built>, names: Map<Line, Text>, watches: List<Watched> }

fn name_of(kind: Kind, left: Str, right: Str) -> Text {
  match kind {
    :constant(_) => "{kind}"
    :sum | :difference => "{kind}({left}, {right})"
    :lower_band(width) => "lower {width.abs()}({left}, {right})"
    :upper_band(width) => "upper {width.abs()}({left}, {right})"
    else => "{kind}({left})"
  }
}

// There are few kinds and numbers, so that one plan often has another's lines.
fn random_recipe(edit rng: random.Rng) -> Recipe {
  period = 1 + 2 * rng.below(2)
  number = 5 - 10 * rng.below(2)
  kinds: List<Kind> = [
    :simple(period),
    :weighted(period),
    :exponential(period),
    :adaptive(period, 1 + rng.below(2), 1 + rng.below(2)),
    :deviation(period),
    :constant(number),
    :scaled(number),
    :sum,
    :difference,
    :lower_band(number * period),
    :upper_band(number * period),
  ]

  Recipe {
    kind: kinds[rng.below(kinds.size)],
    left_pick: if rng.chance(0.4) { 0 } else { u8(rng.below(256)) },
    right_pick: u8(rng.below(4)),
  }
}

fn named_plan(recipes: [Recipe], edit rng: random.Rng) -> Named {
  var plan = Plan(), stages = build(edit plan, recipes), watches = List<Watched>()

  // The plan has both of each pair of bands, so the model has to follow both.
  for stage in copy stages {
    if stage.kind is :lower_band(width) | :upper_band(width) {
      bands = plan.bands(stage.left, stage.right, tenths(width))
      stages.push(Built { ..stage, kind: :lower_band(width), line: bands.lower })
      stages.push(Built { ..stage, kind: :upper_band(width), line: bands.upper })
    }
  }

  var names = Map<Line, Text>.of_pairs([(plan.readings(), "readings")])
  for Built { kind, left, right, line } in stages {
    names[line] = name_of(kind, names[left], names[right])
    choices: List<(Line, Line, Line?)> = [
      (line, right, none),
      (right, line, none),
      (line, right, left),
      (line, right, line),
    ]
    for (watched, other, margin) in choices {
      lines = "{names[watched]} against {names[other]} by {margin.map(at => names[at]) else "none"}"
      for quiet_time in [0, 1, 4] {
        if rng.chance(0.2) { continue }
        name = "{lines} quiet for {quiet_time}"
        watch = plan.watch(watched, other, margin, quiet_time)
        watches.push(Watched { name, watch, line: watched, other, margin, quiet_time })
      }
    }
  }

  Named { plan, stages, names, watches }
}

fn Named.all_names(self) -> Set<Text> {
  Set.of(@names.values() + @watches.map(watched => watched.name))
}

// Returns what a change of plan loses: lines by their names, and watches only if they have a side.
fn Model.left_out(self, earlier: Named, named: Named) -> LeftOut {
  names = named.all_names()
  LeftOut {
    lines: Set.of(earlier.names.values()).difference(names).size,
    watches: @sides.count((name, _) => not names.has(name)),
  }
}

fn Model.forget_all_but(edit self, named: Named) {
  names = named.all_names()
  @given.retain((name, _) => names.has(name))
  @warm.retain(name => names.has(name))
  @sides.retain((name, _) => names.has(name))
  @crossed_at.retain((name, _) => names.has(name))
}

// This is README.md's table, less the values that a line has already been given.
fn Model.expect_readings_left(self, named: Named, network: Network) {
  expect network.readings_left(named.plan.readings()) == if @warm.has("readings") { 0 } else { 1 }
  for stage in named.stages {
    name = named.names[stage.line]
    given = @given.get(name)?.size else 0
    wait = max(network.readings_left(stage.left), 1)
    wanted = match stage.kind {
      :simple(n) | :weighted(n) | :exponential(n) | :deviation(n) => wait + n - 1 - given
      :adaptive(n, _, _) => wait + n - given
      :constant(_) => 1
      :scaled(_) => wait
      else => max(wait, network.readings_left(stage.right))
    }

    expect network.readings_left(stage.line) == if @warm.has(name) { 0 } else { wanted }
  }
}

fn Model.expect_values(edit self, named: Named, report: Report) {
  before = copy @given
  @warm.add("readings")
  for stage in named.stages {
    name = named.names[stage.line]
    @given[name] = (before.get(name) else []) + history([report], stage.left)
    wanted = expected(stage.kind, @given[name], history([report], stage.right))
    expect (wanted is not none) == (report.value(stage.line) is not none)
    if wanted is some(model) and report.value(stage.line) is some(value) {
      expect (value - model).abs() <= 1e-13 * (@given[name].map(x => x.abs()).max() else 0.0)
      @warm.add(name)
    }
  }
}

fn Model.expect_crossings(edit self, named: Named, report: Report, number: Int) {
  before = copy @sides
  crossed_before = copy @crossed_at
  for watched in named.watches {
    is_quiet =
      crossed_before.get(watched.name) is some(last) and number - last <= watched.quiet_time
    var wanted: Direction? = none
    margin: F64? = if watched.margin is some(line) { report.value(line) } else { 0.0 }
    if report.value(watched.line) is some(a)
        and report.value(watched.other) is some(b)
        and margin is some(size) {
      side = before.get(watched.name)
      if side == :down and a - b > size.abs() { wanted = :up }
      if side == :up and a - b < -size.abs() { wanted = :down }
      if not is_quiet and (wanted is not none or (side is none and a != b)) {
        @sides[watched.name] = if a > b { :up } else { :down }
      }
    }

    expect report.crossing(watched.watch) == if is_quiet { none } else { wanted }
    expect report.held_crossing(watched.watch) == if is_quiet { wanted } else { none }
    if not is_quiet and wanted is not none { @crossed_at[watched.name] = number }
  }
}

fn Model.expect_sides(self, named: Named, report: Report) {
  for Watched { name, watch, .. } in named.watches { expect report.side(watch) == @sides.get(name) }
}

// Returns all that a report says, by name, with each value as its bits.
fn Named.answers(self, report: Report) -> Map<Text, (u64?, Direction?, Direction?)> {
  var answers = Map<Text, (u64?, Direction?, Direction?)>()
  for line, name in @names { answers[name] = (report.value(line)?.bits(), none, none) }
  for Watched { name, watch, .. } in @watches {
    answers[name] = (none, report.crossing(watch), report.pending_crossing(watch))
  }

  answers
}

test "through a run of changed plans, what's kept is as it would have been, and the rest is new" (
  seed: u32,
) {
  var rng = random.new(seed), recipes = List.filled_by(8, _ => random_recipe(edit rng))
  var named = named_plan(recipes, edit rng), network = Network(named.plan), model = Model {}
  for _ in 0..8 {
    if rng.chance(0.5) { recipes[rng.below(8)] = random_recipe(edit rng) }
    if rng.chance(0.3) { recipes.swap(rng.below(8), rng.below(8)) }

    // The network that was saved carries on beside the restored one.
    earlier = replace(edit named, named_plan(recipes, edit rng))
    var saved = copy network
    network = Network.restore(named.plan, saved.save())
    expect network.left_out == model.left_out(earlier, named)
    model.forget_all_but(named)
    model.expect_readings_left(named, network)
    for _ in 0..rng.below(7) {
      reading = tenths(rng.below(21) - 10)
      mark: Mark = if rng.chance(0.25) { :provisional } else { :final }
      report = network.feed(reading, mark)
      unchanged = earlier.answers(saved.feed(reading, mark))
      for name, answer in named.answers(report) {
        if unchanged.get(name) is some(wanted) { expect answer == wanted }
      }

      if mark is :final {
        model.expect_values(named, report)
        model.expect_crossings(named, report, network.final_count)
      }

      model.expect_sides(named, report)
      model.expect_readings_left(named, network)
      expect network.final_count == saved.final_count
    }
  }
}

fn plan_from(recipes: [Recipe], seed: u32) -> Plan {
  var rng = random.new(seed)
  named_plan(recipes, edit rng).plan
}

test "if a restore says that it left nothing out, its save can safely replace the old one" (
  seed: u32,
) {
  var rng = random.new(seed), recipes = List.filled_by(2, _ => random_recipe(edit rng))
  right = plan_from(recipes, seed)
  var network = Network(right)
  for reading in readings_from(seed)[..rng.below(10)] { network.feed(reading, :final) }
  save = network.save()

  // Each of these plans has some of the lines, and half of them choose the same watches of those.
  for _ in 0..20 {
    more = List.filled_by(rng.below(2), _ => random_recipe(edit rng))
    plan = plan_from(recipes[..rng.below(3)] + more, if rng.chance(0.5) { seed } else { ~seed })
    restored = Network.restore(plan, save)
    if restored.left_out == LeftOut { lines: 0, watches: 0 } {
      expect Network.restore(right, restored.save()).save() == save
    }
  }
}

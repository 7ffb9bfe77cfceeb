// Compares networks that are restored under a run of changing plans with a model.
import averages { Direction, LeftOut, Line, Mark, Network, Plan, QuietTime, Report, Watch }
import random
import ./generated { Built, Choice, Kind, build, readings_from, tenths }
import ./helpers { fed }
import ./textbook { expected, history }

// The model of a restore knows a line by a name that spells out how it's made, and remembers what
// each line's first input has shown since the line was new.
data Model {
  given: Map<Text, List<F64>> = Map(),
  warm: Set<Text> = Set(),
  sides: Map<Text, Direction> = Map(),
  crossed_at: Map<Text, Int> = Map(),  // The number of the reading of each watch's last crossing.
}

data NamedWatch {
  name: Text,
  watch: Watch,
  line: Line,
  other: Line,
  margin: Line?,
  quiet_time: QuietTime,
}

data Named { plan: Plan, stages: List<Built>, names: Map<Line, Text>, watches: List<NamedWatch> }

fn name_of(kind: Kind, left: Str, right: Str) -> Text {
  match kind {
    :constant(_) => "{kind}"
    :sum | :difference => "{kind}({left}, {right})"
    :lower_band(width) => "lower {width.abs()}({left}, {right})"
    :upper_band(width) => "upper {width.abs()}({left}, {right})"
    else => "{kind}({left})"
  }
}

// There are few kinds and numbers, so that one plan often has another's lines.
fn random_choice(edit rng: random.Rng) -> Choice {
  period = 1 + 2 * rng.below(2)
  number = 5 - 10 * rng.below(2)
  kinds: List<Kind> = [
    :simple(period),
    :weighted(period),
    :exponential(period),
    :adaptive(period, 1 + rng.below(2), 1 + rng.below(2)),
    :deviation(period),
    :constant(number),
    :scaled(number),
    :sum,
    :difference,
    :lower_band(number * period),
    :upper_band(number * period),
  ]

  Choice {
    kind: kinds[rng.below(kinds.size)],
    left_pick: if rng.chance(0.4) { 0 } else { u8(rng.below(256)) },
    right_pick: u8(rng.below(4)),
  }
}

fn named_plan(choices: [Choice], edit rng: random.Rng) -> Named {
  var plan = Plan(), stages = build(edit plan, choices), watches = List<NamedWatch>()

  // The plan has both of each pair of bands, so the model has to follow both.
  for stage in copy stages {
    if stage.kind is :lower_band(width) | :upper_band(width) {
      bands = plan.bands(stage.left, stage.right, tenths(width))
      stages.push(Built { ..stage, kind: :lower_band(width), line: bands.lower })
      stages.push(Built { ..stage, kind: :upper_band(width), line: bands.upper })
    }
  }

  var names = Map<Line, Text>.of_pairs([(plan.readings(), "readings")])
  for Built { kind, left, right, line } in stages {
    names[line] = name_of(kind, names[left], names[right])
    triples: List<(Line, Line, Line?)> = [
      (line, right, none),
      (right, line, none),
      (line, right, left),
      (line, right, line),
    ]
    for (watched, other, margin) in triples {
      lines = "{names[watched]} against {names[other]} by {margin.map(at => names[at]) else "none"}"
      for quiet_time in [0, 1, 4] {
        if rng.chance(0.2) { continue }
        name = "{lines} quiet for {quiet_time}"
        watch = plan.watch(watched, other, margin, quiet_time)
        watches.push(NamedWatch { name, watch, line: watched, other, margin, quiet_time })
      }
    }
  }

  Named { plan, stages, names, watches }
}

fn Named.all_names(self) -> Set<Text> {
  Set.of(@names.values() + @watches.map(watched => watched.name))
}

// Returns what a change of plan loses: lines by their names, and watches only if they have a side.
fn Model.left_out(self, earlier: Named, named: Named) -> LeftOut {
  names = named.all_names()
  LeftOut {
    lines: Set.of(earlier.names.values()).difference(names).size,
    watches: @sides.count((name, _) => not names.has(name)),
  }
}

fn Model.forget_all_but(edit self, named: Named) {
  names = named.all_names()
  @given.retain((name, _) => names.has(name))
  @warm.retain(name => names.has(name))
  @sides.retain((name, _) => names.has(name))
  @crossed_at.retain((name, _) => names.has(name))
}

// This is README.md's table, less the values that a line has already been given.
fn Model.expect_readings_left(self, named: Named, network: Network) {
  expect network.readings_left(named.plan.readings()) == if @warm.has("readings") { 0 } else { 1 }
  for stage in named.stages {
    name = named.names[stage.line]
    given = @given.get(name)?.size else 0
    wait = max(network.readings_left(stage.left), 1)
    wanted = match stage.kind {
      :simple(n) | :weighted(n) | :exponential(n) | :deviation(n) => wait + n - 1 - given
      :adaptive(n, _, _) => wait + n - given
      :constant(_) => 1
      :scaled(_) => wait
      else => max(wait, network.readings_left(stage.right))
    }

    expect network.readings_left(stage.line) == if @warm.has(name) { 0 } else { wanted }
  }
}

fn Model.expect_values(edit self, named: Named, report: Report) {
  before = copy @given
  @warm.add("readings")
  for stage in named.stages {
    name = named.names[stage.line]
    @given[name] = (before.get(name) else []) + history([report], stage.left)
    wanted = expected(stage.kind, @given[name], history([report], stage.right))
    expect (wanted is not none) == (report.value(stage.line) is not none)
    if wanted is some(model) and report.value(stage.line) is some(value) {
      expect (value - model).abs() <= 1e-13 * (@given[name].map(x => x.abs()).max() else 0.0)
      @warm.add(name)
    }
  }
}

fn Model.expect_crossings(edit self, named: Named, report: Report, number: Int) {
  before = copy @sides
  crossed_before = copy @crossed_at
  for watched in named.watches {
    is_quiet =
      crossed_before.get(watched.name) is some(last) and number - last <= watched.quiet_time
    var wanted: Direction? = none
    margin: F64? = if watched.margin is some(line) { report.value(line) } else { 0.0 }
    if report.value(watched.line) is some(a)
        and report.value(watched.other) is some(b)
        and margin is some(size) {
      side = before.get(watched.name)
      if side == :down and a - b > size.abs() { wanted = :up }
      if side == :up and a - b < -size.abs() { wanted = :down }
      if not is_quiet and (wanted is not none or (side is none and a != b)) {
        @sides[watched.name] = if a > b { :up } else { :down }
      }
    }

    expect report.crossing(watched.watch) == if is_quiet { none } else { wanted }
    expect report.held_crossing(watched.watch) == if is_quiet { wanted } else { none }
    if not is_quiet and wanted is not none { @crossed_at[watched.name] = number }
  }
}

fn Model.expect_sides(self, named: Named, report: Report) {
  for NamedWatch { name, watch, .. } in named.watches {
    expect report.side(watch) == @sides.get(name)
  }
}

// Returns all that a report says, by name, with each value as its bits.
fn Named.answers(self, report: Report) -> Map<Text, (u64?, Direction?, Direction?)> {
  var answers = Map<Text, (u64?, Direction?, Direction?)>()
  for line, name in @names { answers[name] = (report.value(line)?.bits(), none, none) }
  for NamedWatch { name, watch, .. } in @watches {
    answers[name] = (none, report.crossing(watch), report.pending_crossing(watch))
  }

  answers
}

test "through a run of changed plans, what's kept is as it would have been, and the rest is new" (
  seed: u32,
) {
  var rng = random.new(seed), choices = List.filled_by(8, _ => random_choice(edit rng))
  var named = named_plan(choices, edit rng), network = Network(named.plan), model = Model {}
  for _ in 0..8 {
    if rng.chance(0.5) { choices[rng.below(8)] = random_choice(edit rng) }
    if rng.chance(0.3) { choices.swap(rng.below(8), rng.below(8)) }

    // The network that was saved carries on beside the restored one.
    earlier = replace(edit named, named_plan(choices, edit rng))
    var saved = copy network
    network = Network.restore(named.plan, saved.save())
    expect network.left_out == model.left_out(earlier, named)
    model.forget_all_but(named)
    model.expect_readings_left(named, network)
    for _ in 0..rng.below(7) {
      reading = tenths(rng.below(21) - 10)
      mark: Mark = if rng.chance(0.25) { :provisional } else { :final }
      report = network.feed(reading, mark)
      unchanged = earlier.answers(saved.feed(reading, mark))
      for name, answer in named.answers(report) {
        if unchanged.get(name) is some(wanted) { expect answer == wanted }
      }

      if mark is :final {
        model.expect_values(named, report)
        model.expect_crossings(named, report, network.final_count)
      }

      model.expect_sides(named, report)
      model.expect_readings_left(named, network)
      expect network.final_count == saved.final_count
    }
  }
}

fn plan_from(choices: [Choice], seed: u32) -> Plan {
  var rng = random.new(seed)
  named_plan(choices, edit rng).plan
}

test "if a restore says that it left nothing out, its save can safely replace the old one" (
  seed: u32,
) {
  var rng = random.new(seed), choices = List.filled_by(2, _ => random_choice(edit rng))
  right = plan_from(choices, seed)
  save = fed(right, readings_from(seed)[..rng.below(10)]).save()

  // Each of these plans has some of the lines, and half of them choose the same watches of those.
  for _ in 0..20 {
    more = List.filled_by(rng.below(2), _ => random_choice(edit rng))
    plan = plan_from(choices[..rng.below(3)] + more, if rng.chance(0.5) { seed } else { ~seed })
    restored = Network.restore(plan, save)
    if restored.left_out == LeftOut { lines: 0, watches: 0 } {
      expect Network.restore(right, restored.save()).save() == save
    }
  }
}

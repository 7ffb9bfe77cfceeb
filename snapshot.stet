// What a save holds, and how a plan's stages and watchers carry on from it.
//
// Snapshot and the types inside it are the format of a save's body. To change one, give the
// envelope a new version.
import bytes { Bytes }
import ./crossings { Direction, QuietTime, Watcher }
import ./envelope { RestoreError }
import ./smoothers/memory { Memory, Settings, memory_of, resumed, settings_of }
import ./stages { Formula, Stage, in_step, reaches_hold }

// Each line is here once, however often the network had it, and its position in `lines` is its id.
// A watch that has no side yet is left out, since a new one is no different.
pub data Snapshot {
  final_count: Size,
  lines: Map<Recipe, Progress>,
  sides: Map<Watched, Direction>,  // The watches that have no quiet time.
  quiet_watches: Map<(Watched, QuietTime), Standing> = Map(),  // Version 2 added these.
}

pub Snapshot is Bytes

// The body of a save in version 1.
data SnapshotV1 { final_count: Size, lines: Map<Recipe, Progress>, sides: Map<Watched, Direction> }

SnapshotV1 is Bytes

type Id = Size

// All that makes two lines the same. A handle's fingerprint won't do, since two can collide.
type Recipe =
  | readings
  | constant(value_bits: u64)
  | smoothed(Id, Settings)
  | scaled(source: Id, factor_bits: u64)
  | sum(Id, Id)
  | difference(Id, Id)
  | band(middle: Id, factor_bits: u64, spread: Id)

// A line is warm once it has had a final value. Only a smoothed one has a memory.
data Progress { is_warm: Bool, memory: Memory? }

data Watched { line: Id, other: Id, margin: Id? }

data Standing { side: Direction, quiet_left: QuietTime }

// How many of the saved lines and watches a plan doesn't keep.
pub data LeftOut { lines: Size, watches: Size }

// `ids` has the id of each stage's line. These two return none if a line that they need has none.
fn recipe_of(formula: Formula, ids: [Id?]) -> Recipe? {
  proved require formula.is_within(ids.size)

  match formula {
    :readings => :readings
    :constant(value) => :constant(value.bits())
    :smoothed(source, smoother) => :smoothed(try ids[source], settings_of(smoother))
    :scaled(source, factor) => :scaled(try ids[source], factor.bits())
    :combined(left, :plus, right) => :sum(try ids[left], try ids[right])
    :combined(left, :minus, right) => :difference(try ids[left], try ids[right])
    :combined(left, :offset(factor), right) => :band(try ids[left], factor.bits(), try ids[right])
    :repeated(_) => none  // It has no recipe of its own.
  }
}

fn watched_by(watcher: Watcher, ids: [Id?]) -> Watched? {
  proved require watcher.is_within(ids.size)

  margin: Id? = if watcher.margin is some(at) { try ids[at] } else { none }
  Watched { line: try ids[watcher.line], other: try ids[watcher.other], margin }
}

// `age` is how many of the final readings these stages have had.
pub fn Snapshot.new(
  stages: [Stage],
  watchers: [Watcher],
  final_count: Size,
  age: Size,
) -> Snapshot {
  proved require in_step(stages, age), every watcher in watchers { watcher.is_within(stages.size) }

  var lines = Map<Recipe, Progress>(), ids = List<Id?>()
  for stage in stages {
    if stage.formula is :repeated(first) {
      ids.push(ids[first])
      continue
    }

    recipe = recipe_of(stage.formula, ids) else panic("every earlier stage has an id")
    if not lines.has(recipe) { lines[recipe] = progress_of(stage, age) }
    ids.push(lines.position(recipe))
  }

  var sides = Map<Watched, Direction>(), quiet_watches = Map<(Watched, QuietTime), Standing>()
  for watcher in watchers {
    watched = watched_by(watcher, ids) else panic("every stage has an id")
    side = watcher.side else continue
    if watcher.quiet_time == 0 {
      sides[watched] = side
    } else {
      quiet_watches[(watched, watcher.quiet_time)] = Standing {
        side,
        quiet_left: watcher.quiet_left,
      }
    }
  }

  Snapshot { final_count, lines, sides, quiet_watches }
}

// Returns a save in the oldest version that can hold it, so that a program with no quiet times can
// still share its saves with older builds.
pub fn Snapshot.sealed(take self) -> List<u8> {
  if not @quiet_watches.is_empty() { return envelope.seal(bytes.encode(self)) }
  Snapshot { final_count, lines, sides, .. } = take self
  envelope.seal(bytes.encode(SnapshotV1 { final_count, lines, sides }), version: 1)
}

// Returns the snapshot that was sealed, in either version.
pub fn Snapshot.open(save: [u8]) -> Snapshot fails RestoreError {
  body = envelope.open(save)
  if envelope.version_of(save) != 1 { return bytes.try_decode<Snapshot>(body) else fail :damaged }
  SnapshotV1 { final_count, lines, sides } = bytes.try_decode<SnapshotV1>(body) else fail :damaged
  Snapshot { final_count, lines, sides }
}

fn progress_of(stage: Stage, age: Size) -> Progress {
  Progress {
    is_warm: stage.warm_up <= age,
    memory: if stage.formula is :smoothed(_, smoother) { memory_of(smoother) } else { none },
  }
}

// Returns a plan's stages and watchers, with those that were saved carrying on where they were, and
// what that leaves out. Warm-ups count from now. Returns none if what was saved of a kept line or
// watch isn't safe to run.
pub fn Snapshot.resume(
  take self,
  planned: [Stage],
  watchers: [Watcher],
) -> (List<Stage>, List<Watcher>, LeftOut)? {
  proved require every stage in planned { stage.warm_up >= 1 }
  proved require in_step(planned, 0), reaches_hold(planned)
  proved require every watcher in watchers { watcher.is_within(planned.size) }

  claim if result is some((stages, kept, _)) {
    stages.size == planned.size
      and can_stand_for(stages, planned)
      and kept.size == watchers.size
      and every at, watcher in watchers {
        kept[at] == Watcher { ..watcher, side: kept[at].side, quiet_left: kept[at].quiet_left }
      }
  }

  var ids = List<Id?>()
  for stage in planned { ids.push(@id_of(stage.formula, ids)) }
  stages = try @stages_for(planned, ids)
  var resumed_watchers = List<Watcher>()
  for watcher in watchers { resumed_watchers.push(try @watcher_for(watcher, ids)) }
  (stages, resumed_watchers, @left_out(watchers, ids))
}

// Counts the saved lines that aren't among `ids`, and the saved watches that aren't among these.
fn Snapshot.left_out(take self, watchers: [Watcher], ids: [Id?]) -> LeftOut {
  proved require every watcher in watchers { watcher.is_within(ids.size) }
  proved require every id in ids {
    if id is some(kept) { kept < @lines.size }
  }

  spec saved = old self
  claim (result.lines == 0) == every id in 0..saved.lines.size { ids.has(id) }
  claim (result.watches == 0) == saved.has_only(watchers, ids)

  var is_kept = List.filled(@lines.size, false)
  for at, id in ids {
    invariant is_kept.size == saved.lines.size
    invariant every line in 0..is_kept.size { is_kept[line] == ids[..at].has(line) }

    if id is some(kept) { is_kept[kept] = true }
  }

  for at, watcher in watchers {
    invariant every key: Watched {
      @sides.has(key) == (saved.sides.has(key) and not is_among(key, 0, watchers[..at], ids))
    }

    invariant every key: (Watched, QuietTime) {
      @quiet_watches.has(key)
        == (saved.quiet_watches.has(key)
          and not (key.1 > 0 and is_among(key.0, key.1, watchers[..at], ids)))
    }

    watched = watched_by(watcher, ids) else continue
    if watcher.quiet_time == 0 {
      @sides.swap_remove(watched)
    } else {
      @quiet_watches.swap_remove((watched, watcher.quiet_time))
    }
  }

  LeftOut { lines: is_kept.count(kept => not kept), watches: @sides.size + @quiet_watches.size }
}

// Whether each saved watch is one of these.
spec fn Snapshot.has_only(self, watchers: [Watcher], ids: [Id?]) -> Bool {
  (every watched, _ in @sides { is_among(watched, 0, watchers, ids) })
    and every (watched, quiet_time), _ in @quiet_watches {
      quiet_time > 0 and is_among(watched, quiet_time, watchers, ids)
    }
}

spec fn is_among(watched: Watched, quiet_time: Int, watchers: [Watcher], ids: [Id?]) -> Bool {
  any watcher in watchers {
    watcher.is_within(ids.size)
      and watched_by(watcher, ids) == watched
      and watcher.quiet_time == quiet_time
  }
}

// Only the first stage of a kept line gets its memory, and any others repeat that one. Otherwise
// the cost would be the size of the save times that of the plan.
fn Snapshot.stages_for(self, planned: [Stage], ids: [Id?]) -> List<Stage>? {
  proved require every stage in planned { stage.warm_up >= 1 }
  proved require in_step(planned, 0), reaches_hold(planned), ids.size == planned.size
  proved require every id in ids {
    if id is some(kept) { kept < @lines.size }
  }

  claim if result is some(stages) {
    stages.size == planned.size and can_stand_for(stages, planned)
  }

  // A new line has been given nothing, and waits for its inputs and then for values of its own.
  claim if result is some(stages) {
    every at, stage in planned {
      if ids[at] is none {
        identical(stages[at].formula, stage.formula)
          and stages[at].warm_up
            == max(stage.formula.slowest_input(stages), 1) + stage.formula.missing()
      }
    }
  }

  var stages = List<Stage>(), first_places = List<Size?>.filled(@lines.size, none)
  stages.reserve(planned.size)
  for at, stage in planned {
    invariant stages.size == at and can_stand_for(stages, planned)
    invariant first_places.size == @lines.size
    invariant every place in first_places {
      if place is some(first) { first < at }
    }

    id = ids[at] else {
      stages.push(stage.after(stages))
      continue
    }

    // Stages of one line always have the same warm-up and reach, but the prover can't tell that.
    if first_places[id] is some(first)
        and planned[first].warm_up == stage.warm_up
        and planned[first].reach.bits() == stage.reach.bits() {
      stages.push(repeat_of(stages, first))
    } else {
      stages.push(try kept_stage(stage, @lines.value_at(id), stages))
      first_places[id] = at
    }
  }

  stages
}

fn repeat_of(stages: [Stage], first: Size) -> Stage {
  proved require first < stages.size

  Stage { formula: :repeated(first), warm_up: stages[first].warm_up, reach: stages[first].reach }
}

fn Snapshot.id_of(self, formula: Formula, ids: [Id?]) -> Id? {
  proved require formula.is_within(ids.size)

  try @lines.position(try recipe_of(formula, ids))
}

// Returns none if the save would keep the watch quiet for longer than its quiet time.
fn Snapshot.watcher_for(self, planned: Watcher, ids: [Id?]) -> Watcher? {
  proved require planned.is_within(ids.size)

  watched = watched_by(planned, ids) else return planned
  if planned.quiet_time == 0 { return Watcher { ..planned, side: @sides.get(watched) } }
  saved = @quiet_watches.get((watched, planned.quiet_time)) else return planned
  if saved.quiet_left > planned.quiet_time { return none }
  Watcher { ..planned, side: saved.side, quiet_left: saved.quiet_left }
}

// The warm-up is worked out and not saved, so that a forged save can't put it out of step.
fn kept_stage(take stage: Stage, progress: Progress, earlier: [Stage]) -> Stage? {
  proved require stage.formula.is_within(earlier.size)
  proved require max(stage.formula.slowest_input(earlier), 1) + stage.formula.missing()
    <= Int.max_value()

  if edit stage.formula is :smoothed(_, smoother) {
    smoother = try resumed(smoother, try progress.memory, stage.reach)
  }

  if not progress.is_warm { return stage.after(earlier) }
  if stage.formula.slowest_input(earlier) > 0 or stage.formula.missing() > 0 { return none }
  Stage { ..stage, warm_up: 0 }
}

// Whether a network can run these stages in place of the plan's first ones, and waits no longer.
pub spec fn can_stand_for(stages: [Stage], planned: [Stage]) -> Bool {
  stages.size <= planned.size
    and in_step(stages, 0)
    and reaches_hold(stages)
    and every at, stage in stages {
      stage.warm_up <= planned[at].warm_up and identical(stage.reach, planned[at].reach)
    }
}

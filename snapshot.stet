// What a save holds, and how a plan's stages and watchers carry on from it.
//
// Snapshot and the types inside it are the format of a save's body. To change one, give the
// envelope a new version.
import bytes { Bytes }
import ./crossings { Direction, QuietTime, Watcher }
import ./envelope { RestoreError }
import ./smoothers/memory { Memory, Settings, memory_of, resumed, settings_of }
import ./stages { Formula, Stage, in_step, reaches_hold }

// Each line and each watch is here once, however often the network had it. A line's id is its
// position in `lines`, and watches have ids of their own, from 0 up to `watch_count`.
pub type Snapshot {
  pub final_count: Size,
  pub lines: Map<Recipe, Progress>,
  sides: Map<Watched, Direction>,  // The watches that have no quiet time.
  quiet_watches: Map<(Watched, QuietTime), Standing> = Map(),  // Version 2 added these.
}

pub Snapshot is Bytes

// The body of a save in version 1.
data SnapshotV1 { final_count: Size, lines: Map<Recipe, Progress>, sides: Map<Watched, Direction> }

SnapshotV1 is Bytes

type Id = Size

// All that makes two lines the same. A handle's fingerprint won't do, since two can collide.
type Recipe =
  | readings
  | constant(value_bits: u64)
  | smoothed(Id, Settings)
  | scaled(source: Id, factor_bits: u64)
  | sum(Id, Id)
  | difference(Id, Id)
  | band(middle: Id, factor_bits: u64, spread: Id)

// A line is warm once it has had a final value. Only a smoothed one has a memory.
data Progress { is_warm: Bool, memory: Memory? }

data Watched { line: Id, other: Id, margin: Id? }

// All that makes two watches the same.
data WatchRecipe { watched: Watched, quiet_time: QuietTime }

// All that a watch remembers, once it has a side.
data Standing { side: Direction, quiet_left: QuietTime }

// How many of the saved lines and watches a plan doesn't keep.
pub data LeftOut { lines: Size, watches: Size }

// `ids` has the id of each stage's line. These two return none if a line that they need has none.
fn recipe_of(formula: Formula, ids: [Id?]) -> Recipe? {
  proved require formula.is_within(ids.size)

  match formula {
    :readings => :readings
    :constant(value) => :constant(value.bits())
    :smoothed(source, smoother) => :smoothed(try ids[source], settings_of(smoother))
    :scaled(source, factor) => :scaled(try ids[source], factor.bits())
    :combined(left, :plus, right) => :sum(try ids[left], try ids[right])
    :combined(left, :minus, right) => :difference(try ids[left], try ids[right])
    :combined(left, :offset(factor), right) => :band(try ids[left], factor.bits(), try ids[right])
    :repeated(_) => none  // It has no recipe of its own.
  }
}

fn watch_recipe_of(watcher: Watcher, ids: [Id?]) -> WatchRecipe? {
  proved require watcher.is_within(ids.size)

  margin: Id? = if watcher.margin is some(at) { try ids[at] } else { none }
  watched = Watched { line: try ids[watcher.line], other: try ids[watcher.other], margin }
  WatchRecipe { watched, quiet_time: watcher.quiet_time }
}

fn Snapshot.watch_count(self) -> Size { @sides.size + @quiet_watches.size }

fn Snapshot.put_watch(edit self, recipe: WatchRecipe, standing: Standing) {
  WatchRecipe { watched, quiet_time } = recipe
  if quiet_time == 0 {
    @sides[watched] = standing.side
  } else {
    @quiet_watches[(watched, quiet_time)] = standing
  }
}

// Returns the id and the standing of the watch that was saved with this recipe, if one was.
fn Snapshot.find_watch(self, recipe: WatchRecipe) -> (Id, Standing)? {
  claim if result is some((id, _)) { id < @watch_count() }
  claim every id in 0..@watch_count() {
    (result is some((found, _)) and found == id) == @has_recipe(id, recipe)
  }

  WatchRecipe { watched, quiet_time } = recipe
  if quiet_time == 0 {
    at = try @sides.position(watched)
    (at, Standing { side: @sides.value_at(at), quiet_left: 0 })
  } else {
    at = try @quiet_watches.position((watched, quiet_time))
    (@sides.size + at, @quiet_watches.value_at(at))
  }
}

// Whether the watch with this id was saved with this recipe. One that's forged as a quiet watch
// with no quiet time has no recipe, so every plan leaves it out.
spec fn Snapshot.has_recipe(self, id: Int, recipe: WatchRecipe) -> Bool {
  0 <= id < @watch_count()
    and if id < @sides.size {
      recipe.quiet_time == 0 and @sides.key_at(id) == recipe.watched
    } else {
      recipe.quiet_time > 0
        and @quiet_watches.key_at(id - @sides.size) == (recipe.watched, recipe.quiet_time)
    }
}

// `age` is how many of the final readings these stages have had.
pub fn Snapshot.new(
  stages: [Stage],
  watchers: [Watcher],
  final_count: Size,
  age: Size,
) -> Snapshot {
  proved require in_step(stages, age), every watcher in watchers { watcher.is_within(stages.size) }

  var lines = Map<Recipe, Progress>(), ids = List<Id?>()
  for stage in stages {
    if stage.formula is :repeated(first) {
      ids.push(ids[first])
      continue
    }

    recipe = recipe_of(stage.formula, ids) else panic("every earlier stage has an id")
    if not lines.has(recipe) { lines[recipe] = progress_of(stage, age) }
    ids.push(lines.position(recipe))
  }

  var snapshot = Snapshot { final_count, lines, sides: Map() }
  for watcher in watchers {
    side = watcher.side else continue  // With no side, it's no different from a new one.
    recipe = watch_recipe_of(watcher, ids) else panic("every stage has an id")
    snapshot.put_watch(recipe, Standing { side, quiet_left: watcher.quiet_left })
  }

  snapshot
}

// Returns a save in the oldest version that can hold it, so that a program with no quiet times can
// still share its saves with older builds.
pub fn Snapshot.sealed(take self) -> List<u8> {
  if not @quiet_watches.is_empty() { return envelope.seal(bytes.encode(self)) }
  Snapshot { final_count, lines, sides, .. } = take self
  envelope.seal(bytes.encode(SnapshotV1 { final_count, lines, sides }), version: 1)
}

// Returns the snapshot that was sealed, in either version.
pub fn Snapshot.open(save: [u8]) -> Snapshot fails RestoreError {
  body = envelope.open(save)
  if envelope.version_of(save) != 1 { return bytes.try_decode<Snapshot>(body) else fail :damaged }
  SnapshotV1 { final_count, lines, sides } = bytes.try_decode<SnapshotV1>(body) else fail :damaged
  Snapshot { final_count, lines, sides }
}

fn progress_of(stage: Stage, age: Size) -> Progress {
  Progress {
    is_warm: stage.warm_up <= age,
    memory: if stage.formula is :smoothed(_, smoother) { memory_of(smoother) } else { none },
  }
}

// Returns a plan's stages and watchers, with those that were saved carrying on where they were, and
// what that leaves out. Warm-ups count from now. Returns none if what was saved of a kept line or
// watch isn't safe to run.
pub fn Snapshot.resume(
  self,
  planned: [Stage],
  watchers: [Watcher],
) -> (List<Stage>, List<Watcher>, LeftOut)? {
  proved require every stage in planned { stage.warm_up >= 1 }
  proved require in_step(planned, 0), reaches_hold(planned)
  proved require every watcher in watchers { watcher.is_within(planned.size) }

  claim if result is some((stages, kept, _)) {
    stages.size == planned.size
      and can_stand_for(stages, planned)
      and kept.size == watchers.size
      and every at, watcher in watchers {
        kept[at] == Watcher { ..watcher, side: kept[at].side, quiet_left: kept[at].quiet_left }
      }
  }

  var ids = List<Id?>()
  for stage in planned { ids.push(@id_of(stage.formula, ids)) }
  stages = try @stages_for(planned, ids)
  (resumed_watchers, watches) = try @watchers_for(watchers, ids)
  (stages, resumed_watchers, LeftOut { lines: count_left_out(@lines.size, ids), watches })
}

// Counts the saved ids, from 0 up to `saved_count`, that aren't among those that a plan matched.
fn count_left_out(saved_count: Size, matched: [Id?]) -> Size {
  proved require every id in matched {
    if id is some(kept) { kept < saved_count }
  }

  claim (result == 0) == every id in 0..saved_count { matched.has(id) }

  var is_kept = List.filled(saved_count, false)
  for at, id in matched {
    invariant is_kept.size == saved_count
    invariant every saved in 0..saved_count { is_kept[saved] == matched[..at].has(saved) }

    if id is some(kept) { is_kept[kept] = true }
  }

  is_kept.count(kept => not kept)
}

// Returns the watchers as they carry on, and how many saved watches aren't among them. Returns none
// if the save would keep one quiet for longer than its quiet time.
fn Snapshot.watchers_for(self, planned: [Watcher], ids: [Id?]) -> (List<Watcher>, Size)? {
  proved require every watcher in planned { watcher.is_within(ids.size) }

  claim if result is some((watchers, _)) {
    watchers.size == planned.size and every at, watcher in watchers {
      watcher == Watcher { ..planned[at], side: watcher.side, quiet_left: watcher.quiet_left }
    }
  }

  claim if result is some((_, left_out)) {
    (left_out == 0) == every id in 0..@watch_count() { @is_among(id, planned, ids) }
  }

  var watchers = copy planned, matched = List<Id?>.filled(planned.size, none)
  for at, watcher in planned {
    recipe = watch_recipe_of(watcher, ids) else continue
    (id, Standing { side, quiet_left }) = @find_watch(recipe) else continue
    if quiet_left > watcher.quiet_time { return none }
    watchers[at] = Watcher { ..watcher, side, quiet_left }
    matched[at] = id
  }

  (watchers, count_left_out(@watch_count(), matched))
}

// Whether the saved watch with this id is one of these.
spec fn Snapshot.is_among(self, id: Int, watchers: [Watcher], ids: [Id?]) -> Bool {
  any watcher in watchers {
    watcher.is_within(ids.size)
      and watch_recipe_of(watcher, ids) is some(recipe)
      and @has_recipe(id, recipe)
  }
}

// Only the first stage of a kept line gets its memory, and any others repeat that one. Otherwise
// the cost would be the size of the save times that of the plan.
fn Snapshot.stages_for(self, planned: [Stage], ids: [Id?]) -> List<Stage>? {
  proved require every stage in planned { stage.warm_up >= 1 }
  proved require in_step(planned, 0), reaches_hold(planned), ids.size == planned.size
  proved require every id in ids {
    if id is some(kept) { kept < @lines.size }
  }

  claim if result is some(stages) {
    stages.size == planned.size and can_stand_for(stages, planned)
  }

  // A new line has been given nothing, and waits for its inputs and then for values of its own.
  claim if result is some(stages) {
    every at, stage in planned {
      if ids[at] is none {
        identical(stages[at].formula, stage.formula)
          and stages[at].warm_up
            == max(stage.formula.slowest_input(stages), 1) + stage.formula.missing()
      }
    }
  }

  var stages = List<Stage>(), first_places = List<Size?>.filled(@lines.size, none)
  stages.reserve(planned.size)
  for at, stage in planned {
    invariant stages.size == at and can_stand_for(stages, planned)
    invariant first_places.size == @lines.size
    invariant every place in first_places {
      if place is some(first) { first < at }
    }

    id = ids[at] else {
      stages.push(stage.after(stages))
      continue
    }

    // Stages of one line always have the same warm-up and reach, but the prover can't tell that.
    if first_places[id] is some(first)
        and planned[first].warm_up == stage.warm_up
        and planned[first].reach.bits() == stage.reach.bits() {
      stages.push(repeat_of(stages, first))
    } else {
      stages.push(try kept_stage(stage, @lines.value_at(id), stages))
      first_places[id] = at
    }
  }

  stages
}

fn repeat_of(stages: [Stage], first: Size) -> Stage {
  proved require first < stages.size

  Stage { formula: :repeated(first), warm_up: stages[first].warm_up, reach: stages[first].reach }
}

fn Snapshot.id_of(self, formula: Formula, ids: [Id?]) -> Id? {
  proved require formula.is_within(ids.size)

  try @lines.position(try recipe_of(formula, ids))
}

// The warm-up is worked out and not saved, so that a forged save can't put it out of step.
fn kept_stage(take stage: Stage, progress: Progress, earlier: [Stage]) -> Stage? {
  proved require stage.formula.is_within(earlier.size)
  proved require max(stage.formula.slowest_input(earlier), 1) + stage.formula.missing()
    <= Int.max_value()

  if edit stage.formula is :smoothed(_, smoother) {
    smoother = try resumed(smoother, try progress.memory, stage.reach)
  }

  if not progress.is_warm { return stage.after(earlier) }
  if stage.formula.slowest_input(earlier) > 0 or stage.formula.missing() > 0 { return none }
  Stage { ..stage, warm_up: 0 }
}

// Whether a network can run these stages in place of the plan's first ones, and waits no longer.
pub spec fn can_stand_for(stages: [Stage], planned: [Stage]) -> Bool {
  stages.size <= planned.size
    and in_step(stages, 0)
    and reaches_hold(stages)
    and every at, stage in stages {
      stage.warm_up <= planned[at].warm_up and identical(stage.reach, planned[at].reach)
    }
}

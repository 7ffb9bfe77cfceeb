// How a plan's stages and watchers carry on from a snapshot.
import ./crossings { Watcher }
import ./recipes { recipe_of, watch_recipe_of }
import ./smoothers/memory { resumed }
import ./snapshot { Id, Progress, Snapshot, Standing }
import ./stages { Formula, Stage, in_step, reaches_hold }

// How many of the saved lines and watches a plan doesn't keep.
pub data LeftOut { lines: Size, watches: Size }

// Returns a plan's stages and watchers, with those that were saved carrying on where they were, and
// what that leaves out. Warm-ups count from now. Returns none if what was saved of a kept line or
// watch isn't safe to run.
pub fn carry_on(
  saved: Snapshot,
  planned: [Stage],
  watchers: [Watcher],
) -> (List<Stage>, List<Watcher>, LeftOut)? {
  proved require every stage in planned { stage.warm_up >= 1 }
  proved require in_step(planned, 0), reaches_hold(planned)
  proved require every watcher in watchers { watcher.is_within(planned.size) }

  claim if result is some((stages, kept, _)) {
    stages.size == planned.size
      and can_stand_for(stages, planned)
      and kept.size == watchers.size
      and every at, watcher in watchers {
        kept[at] == Watcher { ..watcher, side: kept[at].side, quiet_left: kept[at].quiet_left }
      }
  }

  var ids = List<Id?>()
  for stage in planned { ids.push(id_of(saved, stage.formula, ids)) }
  stages = try stages_for(saved, planned, ids)
  (resumed_watchers, watches) = try watchers_for(saved, watchers, ids)
  (stages, resumed_watchers, LeftOut { lines: count_left_out(saved.lines.size, ids), watches })
}

fn id_of(saved: Snapshot, formula: Formula, ids: [Id?]) -> Id? {
  proved require formula.is_within(ids.size)

  try saved.lines.position(try recipe_of(formula, place => try ids.get(place)))
}

// Only the first stage of a kept line gets its memory, and any others repeat that one. Otherwise
// the cost would be the size of the save times that of the plan.
fn stages_for(saved: Snapshot, planned: [Stage], ids: [Id?]) -> List<Stage>? {
  proved require every stage in planned { stage.warm_up >= 1 }
  proved require in_step(planned, 0), reaches_hold(planned), ids.size == planned.size
  proved require every id in ids {
    if id is some(kept) { kept < saved.lines.size }
  }

  claim if result is some(stages) {
    stages.size == planned.size and can_stand_for(stages, planned)
  }

  // A new line has been given nothing, and waits for its inputs and then for values of its own.
  claim if result is some(stages) {
    every at, stage in planned {
      if ids[at] is none {
        identical(stages[at].formula, stage.formula)
          and stages[at].warm_up
            == max(stage.formula.slowest_input(stages), 1) + stage.formula.missing()
      }
    }
  }

  var stages = List<Stage>(), first_places = List<Size?>.filled(saved.lines.size, none)
  stages.reserve(planned.size)
  for at, stage in planned {
    invariant stages.size == at and can_stand_for(stages, planned)
    invariant first_places.size == saved.lines.size
    invariant every place in first_places {
      if place is some(first) { first < at }
    }

    id = ids[at] else {
      stages.push(stage.with_warm_up(stages))
      continue
    }

    // Stages of one line always have the same warm-up and reach, but the prover can't tell that.
    if first_places[id] is some(first)
        and planned[first].warm_up == stage.warm_up
        and planned[first].reach.bits() == stage.reach.bits() {
      stages.push(repeat_of(stages, first))
    } else {
      stages.push(try kept_stage(stage, saved.lines.value_at(id), stages))
      first_places[id] = at
    }
  }

  stages
}

fn repeat_of(stages: [Stage], first: Size) -> Stage {
  proved require first < stages.size

  Stage { formula: :repeated(first), warm_up: stages[first].warm_up, reach: stages[first].reach }
}

// The warm-up is worked out and not saved, so that a forged save can't put it out of step.
fn kept_stage(take stage: Stage, progress: Progress, earlier: [Stage]) -> Stage? {
  proved require stage.formula.is_within(earlier.size)
  proved require max(stage.formula.slowest_input(earlier), 1) + stage.formula.missing()
    <= Int.max_value()

  if edit stage.formula is :smoothed(_, smoother) {
    smoother = try resumed(smoother, try progress.memory, stage.reach)
  }

  if not progress.is_warm { return stage.with_warm_up(earlier) }
  if stage.formula.slowest_input(earlier) > 0 or stage.formula.missing() > 0 { return none }
  Stage { ..stage, warm_up: 0 }
}

// Whether a network can run these stages in place of the plan's first ones, and waits no longer.
pub spec fn can_stand_for(stages: [Stage], planned: [Stage]) -> Bool {
  stages.size <= planned.size
    and in_step(stages, 0)
    and reaches_hold(stages)
    and every at, stage in stages {
      stage.warm_up <= planned[at].warm_up and identical(stage.reach, planned[at].reach)
    }
}

// Returns the watchers as they carry on, and how many saved watches aren't among them. Returns none
// if the save would keep one quiet for longer than its quiet time.
fn watchers_for(saved: Snapshot, planned: [Watcher], ids: [Id?]) -> (List<Watcher>, Size)? {
  proved require every watcher in planned { watcher.is_within(ids.size) }

  claim if result is some((watchers, _)) {
    watchers.size == planned.size and every at, watcher in watchers {
      watcher == Watcher { ..planned[at], side: watcher.side, quiet_left: watcher.quiet_left }
    }
  }

  claim if result is some((_, left_out)) {
    (left_out == 0) == every id in 0..saved.watch_count() { is_among(saved, id, planned, ids) }
  }

  var watchers = copy planned, matched = List<Id?>.filled(planned.size, none)
  for at, watcher in planned {
    recipe = watch_recipe_of(watcher, place => try ids.get(place)) else continue
    (id, Standing { side, quiet_left }) = saved.find_watch(recipe) else continue
    if quiet_left > watcher.quiet_time { return none }
    watchers[at] = Watcher { ..watcher, side, quiet_left }
    matched[at] = id
  }

  (watchers, count_left_out(saved.watch_count(), matched))
}

// Whether the saved watch with this id is one of these.
spec fn is_among(saved: Snapshot, id: Int, watchers: [Watcher], ids: [Id?]) -> Bool {
  any watcher in watchers {
    watcher.is_within(ids.size)
      and watch_recipe_of(watcher, place => try ids.get(place)) is some(recipe)
      and saved.has_recipe(id, recipe)
  }
}

// Counts the saved ids, from 0 up to `saved_count`, that aren't among those that a plan matched.
fn count_left_out(saved_count: Size, matched: [Id?]) -> Size {
  proved require every id in matched {
    if id is some(kept) { kept < saved_count }
  }

  claim (result == 0) == every id in 0..saved_count { matched.has(id) }

  var is_kept = List.filled(saved_count, false)
  for at, id in matched {
    invariant every other in 0..saved_count { is_kept[other] == matched[..at].has(other) }

    if id is some(kept) { is_kept[kept] = true }
  }

  is_kept.count(kept => not kept)
}

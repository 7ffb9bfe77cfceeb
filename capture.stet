// Takes a snapshot of a network's stages and watchers.
import ./crossings { Watcher }
import ./recipes { Recipe, recipe_of, watch_recipe_of }
import ./smoothers/memory { memory_of }
import ./snapshot { Id, Progress, Snapshot, Standing }
import ./stages { Stage, in_step }

// `age` is how many of the final readings came since the network was started or restored.
pub fn snapshot_of(stages: [Stage], watchers: [Watcher], final_count: Size, age: Size) -> Snapshot {
  proved require in_step(stages, age), every watcher in watchers { watcher.is_within(stages.size) }

  var lines = Map<Recipe<Id>, Progress>(), ids = List<Id>()
  for stage in stages {
    if stage.formula is :repeated(first) {
      ids.push(ids[first])
      continue
    }

    recipe = recipe_of(stage.formula, place => ids.get(place)) else panic("inputs come first")
    id = lines.position(recipe) else lines.size
    if id == lines.size { lines[recipe] = progress_of(stage, age) }
    ids.push(id)
  }

  var snapshot = Snapshot(final_count, lines)
  for watcher in watchers {
    side = watcher.side else continue  // With no side, it's no different from a new one.
    recipe = watch_recipe_of(watcher, place => ids.get(place)) else panic("every stage has an id")
    snapshot.put_watch(recipe, Standing { side, quiet_left: watcher.quiet_left })
  }

  snapshot
}

fn progress_of(stage: Stage, age: Size) -> Progress {
  Progress {
    is_warm: stage.warm_up <= age,
    memory: if stage.formula is :smoothed(_, smoother) { memory_of(smoother) } else { none },
  }
}

// What a save holds, and how each version of the format lays that out.
//
//   Version 1  has the count of final readings, the lines, and the side of each watch.
//   Version 2  adds the watches that have a quiet time, in a map of their own.
//
// Snapshot and the types inside it are the format of a save's body. To change one, add a version
// here and raise the envelope's `latest_version`.
import bytes { Bytes }
import ./crossings { Direction, QuietTime }
import ./envelope { RestoreError }
import ./recipes { Recipe, WatchRecipe, Watched }
import ./smoothers/memory { Memory }

// Each line and each watch is here once, however often the network had it. A line's id is its
// position in `lines`. To other modules a watch is a recipe and a standing, whichever map holds it,
// and its id is below `watch_count`.
pub type Snapshot {
  pub final_count: Size,
  pub lines: Map<Recipe<Id>, Progress>,
  sides: Map<Watched<Id>, Direction>,  // The watches that have no quiet time.
  quiet_watches: Map<(Watched<Id>, QuietTime), Standing> = Map(),
}

Snapshot is Bytes

// The body of a save in version 1.
data SnapshotV1 {
  final_count: Size,
  lines: Map<Recipe<Id>, Progress>,
  sides: Map<Watched<Id>, Direction>,
}

SnapshotV1 is Bytes

pub type Id = Size

// A line is warm once it has had a final value. Only a smoothed one has a memory.
pub data Progress { is_warm: Bool, memory: Memory? }

// All that a watch remembers, once it has a side.
pub data Standing { side: Direction, quiet_left: QuietTime }

// Returns a snapshot that has no watches yet.
pub fn Snapshot.new(final_count: Size, take lines: Map<Recipe<Id>, Progress>) -> Snapshot {
  Snapshot { final_count, lines, sides: Map() }
}

pub fn Snapshot.watch_count(self) -> Size { @sides.size + @quiet_watches.size }

pub fn Snapshot.put_watch(edit self, recipe: WatchRecipe<Id>, standing: Standing) {
  WatchRecipe { watched, quiet_time } = recipe
  if quiet_time == 0 {
    @sides[watched] = standing.side
  } else {
    @quiet_watches[(watched, quiet_time)] = standing
  }
}

// Returns the id and the standing of the watch that was saved with this recipe, if one was.
pub fn Snapshot.find_watch(self, recipe: WatchRecipe<Id>) -> (Id, Standing)? {
  claim if result is some((id, _)) { id < @watch_count() }
  claim every id in 0..@watch_count() {
    (result is some((found, _)) and found == id) == @has_recipe(id, recipe)
  }

  WatchRecipe { watched, quiet_time } = recipe
  if quiet_time == 0 {
    at = try @sides.position(watched)
    (at, Standing { side: @sides.value_at(at), quiet_left: 0 })
  } else {
    at = try @quiet_watches.position((watched, quiet_time))
    (@sides.size + at, @quiet_watches.value_at(at))
  }
}

// Whether the watch with this id was saved with this recipe. One that's forged as a quiet watch
// with no quiet time has no recipe, so every plan leaves it out.
pub spec fn Snapshot.has_recipe(self, id: Int, recipe: WatchRecipe<Id>) -> Bool {
  0 <= id < @watch_count()
    and if id < @sides.size {
      recipe.quiet_time == 0 and @sides.key_at(id) == recipe.watched
    } else {
      recipe.quiet_time > 0
        and @quiet_watches.key_at(id - @sides.size) == (recipe.watched, recipe.quiet_time)
    }
}

// Returns a save in the oldest version that can hold it, so that a program with no quiet times can
// still share its saves with older builds.
pub fn Snapshot.sealed(take self) -> List<u8> {
  if not @quiet_watches.is_empty() { return envelope.seal(bytes.encode(self), version: 2) }
  Snapshot { final_count, lines, sides, .. } = take self
  envelope.seal(bytes.encode(SnapshotV1 { final_count, lines, sides }), version: 1)
}

// Returns the snapshot that was sealed, in either version.
pub fn Snapshot.open(save: [u8]) -> Snapshot fails RestoreError {
  body = envelope.open(save)
  if envelope.version_of(save) != 1 { return bytes.try_decode<Snapshot>(body) else fail :damaged }
  SnapshotV1 { final_count, lines, sides } = bytes.try_decode<SnapshotV1>(body) else fail :damaged
  Snapshot { final_count, lines, sides }
}

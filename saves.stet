part of averages

// This is half of what a count can hold, and takes over a year at a billion readings a second. A
// forged count that was near the end would overflow at a reading.
const largest_saved_count = 1 << 55

// `:not_a_save`, `:damaged` or `:unknown_version(version)`.
pub type RestoreError = envelope.RestoreError

// How many of a save's `lines` and `watches` a restore didn't keep. Repeats count once, and a watch
// that had no side doesn't count.
pub type LeftOut = resume.LeftOut

// Returns all that the network remembers, as bytes that `Network.restore` takes on any machine.
pub fn Network.save(self) -> List<u8> {
  capture.snapshot_of(@stages, @watchers, @final_count, @age).sealed()
}

// Returns a network with the plan's lines and watches. Those that the saved network had too carry
// on where they were, wherever they are in the plan, and the others start from the next reading.
// What the plan doesn't keep is forgotten, so check `left_out` before you overwrite the save.
pub fn Network.restore(plan: Plan, save: [u8]) -> Network fails RestoreError {
  claim never panics
  claim every line: Line {
    if succeeds and plan.has(line) {
      result.has(line) and result.readings_left(line) <= plan.warm_up(line)
    }
  }

  saved = Snapshot.open(save)
  final_count = saved.final_count
  if final_count > largest_saved_count { fail :damaged }
  (stages, watchers, left_out) =
    resume.carry_on(saved, plan.stages, plan.watchers) else fail :damaged
  Network { stages, watchers, handles: Frozen.of(plan.handles), final_count, age: 0, left_out }
}

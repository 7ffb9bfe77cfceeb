// Moving averages that chain and combine, for a figure whose latest value is still changing.
//
// Describe the lines in a Plan, start a Network from it, and feed that each reading.

pub module

must only panic explicitly

part handles, plan, saves

import ./capture
import ./crossings { Status, Watcher }
import ./envelope
import ./recipes { line_fingerprint, recipe_of, watch_fingerprint, watch_recipe_of }
import ./resume
import ./smoothers/adaptive { Adaptive }
import ./smoothers/deviation { Deviation }
import ./smoothers/exponential { Exponential }
import ./smoothers/simple { Simple }
import ./smoothers/smoother { Smoother }
import ./smoothers/weighted { Weighted }
import ./snapshot { Snapshot }
import ./stages { Formula, Operation, Stage, in_step, keep, reaches_hold, values_at }

// An F64 ends near 1e308. This leaves room to scale a reading, square it and add up a window of
// the squares, so a reading that was accepted can't overflow later.
pub const largest_reading = 1e100

// No line may be able to get further from 0 than this. The sum of 2^63 of its squares is finite.
const largest_reach = 1e140

// A provisional reading is a guess at the next final one, and any number of them may come first.
pub type Mark = provisional | final

// `:up` or `:down`.
pub type Direction = crossings.Direction

// The reading was NaN, infinite, or further from 0 than `largest_reading`.
pub data BadReading { reading: F64 }

BadReading is Shown {
  fn text(self) -> Text {
    "a reading has to be between -1e100 and 1e100, but was {@reading}"
  }
}

// A plan at work on one series of readings. It remembers only the final ones.
pub type Network {
  stages: List<Stage>,
  watchers: List<Watcher>,
  handles: Frozen<Handles>,
  pub readonly final_count: Size,
  age: Size,  // The final readings since it was started or restored. Warm-ups count from then.
  pub readonly left_out: LeftOut,  // By the restore that made it, if one did.
}
  claim @handles.lines.size == @stages.size and @handles.watches.size == @watchers.size
  claim @age <= @final_count and in_step(@stages, @age)
  claim reaches_hold(@stages)
  claim every watcher in @watchers { watcher.is_within(@stages.size) }

// What a network showed at one reading.
pub type Report {
  pub readonly mark: Mark,
  values: List<F64?>,
  statuses: List<Status>,
  handles: Frozen<Handles>,
}
  claim @handles.lines.size == @values.size and @handles.watches.size == @statuses.size
  // No line is ever infinite or NaN.
  claim every shown in @values {
    if shown is some(value) { -1e140 <= value <= 1e140 }
  }

// One plan can start any number of networks, and its lines work with all of them.
pub fn Network.new(plan: Plan) -> Network {
  claim result.final_count == 0
  claim every line: Line {
    if plan.has(line) {
      result.has(line) and result.readings_left(line) == plan.warm_up(line)
    }
  }

  Network {
    stages: plan.stages,
    watchers: plan.watchers,
    handles: Frozen.of(plan.handles),
    final_count: 0,
    age: 0,
    left_out: LeftOut { lines: 0, watches: 0 },
  }
}

// Works out every line at this reading. Only a final reading changes the network.
pub fn Network.feed(edit self, reading: F64, mark: Mark) -> ignorable Report fails BadReading {
  claim fails == not (-1e100 <= reading <= 1e100)
  claim if fails BadReading { reading: refused } { identical(refused, reading) }
  claim if fails or mark is :provisional {
    identical(self, old self)
  } else {
    @final_count == old @final_count + 1
  }

  claim every line: Line {
    if succeeds and (old self).has(line) {
      (result.value(line) is not none) == ((old self).readings_left(line) <= 1)
    }
  }

  claim every line: Line {
    if succeeds and mark is :final and (old self).has(line) {
      @has(line) and @readings_left(line) == max((old self).readings_left(line) - 1, 0)
    }
  }

  claim if succeeds {
    result.mark == mark
      and result.values.size == old @stages.size
      and result.statuses.size == old @watchers.size
      and every at, watcher in old @watchers {
        result.statuses[at] == match mark {
          :provisional => watcher.provisional_status(result.values)
          :final => watcher.final_status(result.values)
        }
      }
  }

  claim if succeeds and mark is :final {
    @watchers.size == old @watchers.size and every at, watcher in old @watchers {
      @watchers[at] == watcher.having_reported(result.statuses[at])
    }
  }

  if not is_in_range(reading) { fail BadReading { reading } }
  values = values_at(@stages, reading, proof_only(@age))
  if mark is :provisional {
    statuses = @watchers.map(watcher => watcher.provisional_status(values))
    return Report { mark, values, statuses, handles: @handles }
  }

  statuses = @watchers.map(watcher => watcher.final_status(values))
  keep(edit @stages, values, proof_only(@age))
  for at, edit watcher in @watchers { watcher = watcher.having_reported(statuses[at]) }
  @final_count += 1
  @age += 1
  Report { mark, values, statuses, handles: @handles }
}

fn is_in_range(number: F64) -> Bool { number.abs() <= largest_reading }

// Returns how many more final readings the line needs for its first final value, or 0 once it has
// had one. At 1, a provisional reading already shows a value.
pub fn Network.readings_left(self, line: Line) -> Int {
  require @has(line)

  max(@stages[line.index].warm_up - @age, 0)
}

fn Network.has(self, line: Line) -> Bool { @handles.has(line) }

// Returns the line's value, or none if it's still warming up.
pub fn Report.value(self, line: Line) -> F64? {
  require @handles.has(line)

  claim if result is some(value) { -1e140 <= value <= 1e140 }

  @values[line.index]
}

// Returns the way that the watched line crossed the other at this reading. Only a final reading
// has crossings, so one is never repeated or taken back.
pub fn Report.crossing(self, watch: Watch) -> Direction? {
  require @handles.has_watch(watch)

  if @mark is :final { @statuses[watch.index].crossing } else { none }
}

// Returns the crossing that this provisional reading would make if it were final.
pub fn Report.pending_crossing(self, watch: Watch) -> Direction? {
  require @handles.has_watch(watch)

  if @mark is :provisional { @statuses[watch.index].crossing } else { none }
}

// Returns the crossing that this final reading would have made if the watch's quiet time were over.
// It's given at every quiet reading that would, and changes nothing.
pub fn Report.held_crossing(self, watch: Watch) -> Direction? {
  require @handles.has_watch(watch)

  @statuses[watch.index].held
}

// Returns the side of the other line that the watched one counts as being on, or none until it has
// one. A final reading gives the side after it, and a provisional one the side as it stood before.
pub fn Report.side(self, watch: Watch) -> Direction? {
  require @handles.has_watch(watch)

  @statuses[watch.index].side
}

// The rest of this file is for proofs, and is never compiled.

internal spec fn Plan.has_watch(self, watch: Watch) -> Bool { @handles.has_watch(watch) }

// Whether the plan has this watch, on these lines and with this margin and quiet time.
internal spec fn Plan.watches(
  self,
  watch: Watch,
  line: Line,
  other: Line,
  margin: Line?,
  quiet_time: Int,
) -> Bool {
  watch.index < @watchers.size
    and @watchers[watch.index].line == line.index
    and @watchers[watch.index].other == other.index
    and @watchers[watch.index].margin == margin?.index
    and @watchers[watch.index].quiet_time == quiet_time
}

// Whether the network works the line out from this one.
internal spec fn Network.has_input(self, line: Line, input: Line) -> Bool {
  @has(line) and @stages[line.index].formula.has_input(input.index)
}

// Which side of the other line the watched one counts as being on.
internal spec fn Network.side(self, watch: Watch) -> Direction? { @watchers.get(watch.index)?.side }

internal spec fn Network.quiet_time(self, watch: Watch) -> Int? {
  @watchers.get(watch.index)?.quiet_time
}

// For how many more final readings the watch is quiet.
internal spec fn Network.quiet_left(self, watch: Watch) -> Int? {
  @watchers.get(watch.index)?.quiet_left
}

// Whether the network has this watch, on these lines, with this margin and at this side.
internal spec fn Network.is_watching(
  self,
  watch: Watch,
  line: Line,
  other: Line,
  margin: Line?,
  side: Direction?,
) -> Bool {
  watch.index < @watchers.size
    and @watchers[watch.index].line == line.index
    and @watchers[watch.index].other == other.index
    and @watchers[watch.index].margin == margin?.index
    and @watchers[watch.index].side == side
}

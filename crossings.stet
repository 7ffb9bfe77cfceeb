// Decides when one line has crossed another.

pub type Direction = up | down

// A number of final readings at which a watch reports no crossing.
pub type QuietTime = Int where it >= 0

// Watches two stages, and may take a margin from a third. It names them by their places. `side` is
// `:up` if `line` counts as above `other`, and none until they've parted at a final reading.
pub data Watcher {
  line: Size,
  other: Size,
  margin: Size?,
  quiet_time: QuietTime,
  side: Direction? = none,
  quiet_left: QuietTime = 0,  // What remains of the quiet time that its last crossing started.
} where quiet_left <= quiet_time and (quiet_left == 0 or side is not none)

// What a report says of a watch. In a quiet time, a crossing is `held` and not reported.
pub data Status { side: Direction?, crossing: Direction? = none, held: Direction? = none }

pub spec fn Watcher.is_within(self, stage_count: Int) -> Bool {
  @line < stage_count
    and @other < stage_count
    and if @margin is some(margin) { margin < stage_count }
}

// Returns what a final reading with these values reports, with the side that it leaves.
pub fn Watcher.final_status(self, values: [F64?]) -> Status {
  proved require @is_within(values.size)

  now = @side_at(values)
  if now is none or now == @side { return Status { side: @side } }
  if @side is none { return Status { side: now } }  // Lines that first part haven't crossed.

  // The side stays as it was last reported, or the next crossing could go the same way again.
  if @quiet_left > 0 { return Status { side: @side, held: now } }
  Status { side: now, crossing: now }
}

// A provisional reading has the crossing that it would make if it were final, but moves no side.
pub fn Watcher.provisional_status(self, values: [F64?]) -> Status {
  proved require @is_within(values.size)

  Status { side: @side, crossing: @final_status(values).crossing }
}

// Returns the watcher as it is once it has reported this final status.
pub fn Watcher.having_reported(self, status: Status) -> Watcher {
  proved require status.side is not none or (@side is none and status.crossing is none)

  quiet_left = if status.crossing is none { max(@quiet_left - 1, 0) } else { @quiet_time }
  Watcher { ..self, side: status.side, quiet_left }
}

// Returns the side that these values put the line on, or none if they leave it where it was.
fn Watcher.side_at(self, values: [F64?]) -> Direction? {
  proved require @is_within(values.size)

  gap = (try values[@line]) - (try values[@other])
  margin = if @margin is some(at) { (try values[at]).abs() } else { 0.0 }

  // Any gap sets the first side, so that a figure that starts just under a threshold can cross it.
  needed = if @side is none { 0.0 } else { margin }
  if gap > needed { :up } else if gap < -needed { :down } else { none }
}

// Decides when one line has crossed another.

pub type Direction = up | down

// A number of final readings at which a watch reports no crossing.
pub type QuietTime = Int where it >= 0

// Watches two stages, and may take a margin from a third. It names them by their places. `side` is
// `:up` if `line` counts as above `other`, and none until they've parted at a final reading.
pub data Watcher {
  line: Size,
  other: Size,
  margin: Size?,
  quiet_time: QuietTime,
  side: Direction? = none,
  quiet_left: QuietTime = 0,  // What remains of the quiet time that its last crossing started.
} where quiet_left <= quiet_time and (quiet_left == 0 or side is not none)

// What a watch makes of one reading, if it's final. In a quiet time, its crossing is `held`
// instead.
pub data Status { side: Direction?, crossing: Direction? = none, held: Direction? = none }

pub spec fn Watcher.is_within(self, stage_count: Int) -> Bool {
  @line < stage_count
    and @other < stage_count
    and if @margin is some(margin) { margin < stage_count }
}

// Returns what the watch makes of these values, with the side that it had before them.
pub fn Watcher.status_at(self, values: [F64?]) -> Status {
  proved require @is_within(values.size)

  crossing = @crossing_at(values)
  if @quiet_left > 0 {
    Status { side: @side, held: crossing }
  } else {
    Status { side: @side, crossing }
  }
}

// Returns the crossing that these values would make, quiet time aside. Lines that are level haven't
// crossed yet, and nor have lines that part for the first time.
fn Watcher.crossing_at(self, values: [F64?]) -> Direction? {
  proved require @is_within(values.size)

  before = try @side
  now = try @side_at(values)
  if now == before { none } else { now }
}

// Returns the watcher as it is once these values are final.
pub fn Watcher.after(self, values: [F64?], crossing: Direction?) -> Watcher {
  proved require @is_within(values.size), crossing == @status_at(values).crossing

  // The side stays as it was last reported, or the next crossing could go the same way again.
  if @quiet_left > 0 { return Watcher { ..self, quiet_left: @quiet_left - 1 } }
  if @side is none { return Watcher { ..self, side: @side_at(values) } }
  side = crossing else return self
  Watcher { ..self, side, quiet_left: @quiet_time }
}

// Returns the side that these values put the line on, or none if they leave it where it was.
fn Watcher.side_at(self, values: [F64?]) -> Direction? {
  proved require @is_within(values.size)

  gap = (try values[@line]) - (try values[@other])
  margin = if @margin is some(at) { (try values[at]).abs() } else { 0.0 }

  // Any gap sets the first side, so that a figure that starts just under a threshold can cross it.
  needed = if @side is none { 0.0 } else { margin }
  if gap > needed { :up } else if gap < -needed { :down } else { none }
}

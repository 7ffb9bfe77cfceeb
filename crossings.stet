// Decides when one line has crossed another.

pub type Direction = up | down

// Watches two stages, which it names by their places. `side` is `:up` if `line` was above `other`
// at the last final reading where they differed, and none if there hasn't been one.
pub data Watcher { line: Size, other: Size, side: Direction? = none }

pub spec fn Watcher.is_within(self, stage_count: Int) -> Bool {
  @line < stage_count and @other < stage_count
}

// Returns the crossing that these values would make. Lines that are level haven't crossed yet, and
// nor have lines that part for the first time.
pub fn Watcher.crossing_at(self, values: [F64?]) -> Direction? {
  proved require @is_within(values.size)

  before = try @side
  now = try @side_at(values)
  if now == before { none } else { now }
}

// Returns the watcher as it is once these values are final.
pub fn Watcher.after(self, values: [F64?]) -> Watcher {
  proved require @is_within(values.size)

  Watcher { ..self, side: @side_at(values) else @side }
}

fn Watcher.side_at(self, values: [F64?]) -> Direction? {
  proved require @is_within(values.size)

  line = try values[@line]
  other = try values[@other]
  if line > other { :up } else if line < other { :down } else { none }
}

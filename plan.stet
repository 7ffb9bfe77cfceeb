part of averages

// How many values an average looks at.
pub type Period = Int where it >= 1

// How many final readings a watch lets pass after each crossing. It's an Int of 0 or more.
pub type QuietTime = crossings.QuietTime

pub data Bands { lower: Line, upper: Line }

// Describes a network. A line can only be made from lines that exist, so there are no cycles.
pub type Plan { stages: List<Stage>, watchers: List<Watcher> = [], handles: Handles }
  claim @handles.lines.size == @stages.size and @handles.watches.size == @watchers.size
  claim @stages.size > 0 and @stages[0].warm_up == 1 and in_step(@stages, 0)
  claim every stage in @stages { stage.warm_up >= 1 }
  claim reaches_hold(@stages) and @stages[0].reach == 1e100
  claim every watcher in @watchers { watcher.is_within(@stages.size) and watcher.side is none }
  claim every watcher in @watchers { watcher.quiet_left == 0 }
  claim every pub method {
    if fails { identical(self, old self) }
  }
  // A watch keeps its lines, its margin and its quiet time.
  claim every pub method {
    @watchers.size >= old @watchers.size
      and every at, watcher in old @watchers { @watchers[at] == watcher }
  }
  claim every pub method {
    every watch: Watch {
      if (old self).has_watch(watch) { @has_watch(watch) }
    }
  }
  // Adding a line changes no other line's warm-up or reach.
  claim every pub method {
    every line: Line {
      if (old self).has(line) {
        @has(line)
          and @warm_up(line) == (old self).warm_up(line)
          and @reach(line) == (old self).reach(line)
      }
    }
  }

// Why a line wasn't added. The plan is left as it was.
pub type PlanError = bad_number(F64) | could_overflow | fast_exceeds_slow | warm_up_too_long

PlanError is Shown {
  fn text(self) -> Text {
    match self {
      :bad_number(number) =>
        "a plan's numbers have to be between -1e100 and 1e100, but one was {number}"
      :could_overflow =>
        "the line could overflow, since readings of up to 1e100 could take it past 1e140"
      :fast_exceeds_slow => "an adaptive average's fast period can't be longer than its slow one"
      :warm_up_too_long => "the line would need more readings than an Int can count"
    }
  }
}

// Returns a plan whose only line is `readings()`.
pub fn Plan.new() -> Plan {
  Plan {
    stages: [Stage { formula: :readings, warm_up: 1, reach: largest_reading }],
    handles: Handles { lines: [line_fingerprint(:readings)] },
  }
}

// Returns the line of the readings themselves.
pub fn Plan.readings(self) -> Line {
  claim @has(result) and @warm_up(result) == 1 and @reach(result) == 1e100

  Line { index: 0, fingerprint: @handles.lines[0] }
}

// Returns the number of the reading at which the line first has a value, counting from 1.
pub fn Plan.warm_up(self, line: Line) -> Int {
  require @has(line)

  @stages[line.index].warm_up
}

// Adds the mean of the source's last `period` values.
pub fn Plan.simple(edit self, source: Line, period: Period) -> Line fails PlanError {
  require @has(source)

  claim fails == ((old self).warm_up(source) + period - 1 > Int.max_value())
  claim succeeds or fails :warm_up_too_long
  claim if succeeds {
    @has(result) and @warm_up(result) == @warm_up(source) + period - 1
  }

  claim if succeeds { @reach(result) == @reach(source) }

  @smooth(source, :simple(Simple(period)))
}

// Adds the mean of the source's last `period` values, weighted from 1 for the oldest up to `period`
// for the newest.
pub fn Plan.weighted(edit self, source: Line, period: Period) -> Line fails PlanError {
  require @has(source)

  claim fails == ((old self).warm_up(source) + period - 1 > Int.max_value())
  claim succeeds or fails :warm_up_too_long
  claim if succeeds {
    @has(result) and @warm_up(result) == @warm_up(source) + period - 1
  }

  claim if succeeds { @reach(result) == @reach(source) }

  @smooth(source, :weighted(Weighted(period)))
}

// Adds an average that starts at the mean of the source's first `period` values, and then moves
// 2 / (period + 1) of the way to each new one.
pub fn Plan.exponential(edit self, source: Line, period: Period) -> Line fails PlanError {
  require @has(source)

  claim fails == ((old self).warm_up(source) + period - 1 > Int.max_value())
  claim succeeds or fails :warm_up_too_long
  claim if succeeds {
    @has(result) and @warm_up(result) == @warm_up(source) + period - 1
  }

  claim if succeeds { @reach(result) == @reach(source) }

  @smooth(source, :exponential(Exponential(period)))
}

// Adds Kaufman's adaptive average. It compares how far the source got in its last `period` steps
// with how far it traveled. From that it picks a weight between those of exponential averages with
// the periods `slow` and `fast`, and squares it.
pub fn Plan.adaptive(
  edit self,
  source: Line,
  period: Period,
  fast: Period = 2,
  slow: Period = 30,
) -> Line fails PlanError {
  require @has(source)

  claim fails == (fast > slow or (old self).warm_up(source) + period > Int.max_value())
  claim if fast > slow { fails :fast_exceeds_slow } else { succeeds or fails :warm_up_too_long }
  claim if succeeds {
    @has(result) and @warm_up(result) == @warm_up(source) + period
  }

  claim if succeeds { @reach(result) == @reach(source) }

  // Swapped periods would give an average that chases noise and ignores trends.
  if fast > slow { fail :fast_exceeds_slow }
  @smooth(source, :adaptive(Adaptive(period, fast, slow)))
}

// Adds the population standard deviation of the source's last `period` values.
pub fn Plan.deviation(edit self, source: Line, period: Period) -> Line fails PlanError {
  require @has(source)

  claim fails == ((old self).warm_up(source) + period - 1 > Int.max_value())
  claim succeeds or fails :warm_up_too_long
  claim if succeeds {
    @has(result) and @warm_up(result) == @warm_up(source) + period - 1
  }

  claim if succeeds { @reach(result) == @reach(source) }

  @smooth(source, :deviation(Deviation(period)))
}

// Adds a level line, such as a threshold.
pub fn Plan.constant(edit self, value: F64) -> Line fails PlanError {
  claim succeeds == (-1e100 <= value <= 1e100)
  claim succeeds or (fails :bad_number(number) and identical(number, value))
  claim if succeeds {
    @has(result) and @warm_up(result) == 1 and @reach(result) == value.abs()
  }

  if not is_in_range(value) { fail :bad_number(value) }
  add_stage(edit @stages, edit @handles, Stage {
    formula: :constant(value),
    warm_up: 1,
    reach: value.abs(),
  })
}

// Adds `source` times `factor`.
pub fn Plan.scaled(edit self, source: Line, factor: F64) -> Line fails PlanError {
  require @has(source)

  spec furthest = factor.abs() * (old self).reach(source)
  claim succeeds == (-1e100 <= factor <= 1e100 and furthest <= 1e140)
  claim if -1e100 <= factor <= 1e100 {
    succeeds or fails :could_overflow
  } else {
    fails :bad_number(number) and identical(number, factor)
  }

  claim if succeeds {
    @has(result) and @warm_up(result) == @warm_up(source) and @reach(result) == furthest
  }

  if not is_in_range(factor) { fail :bad_number(factor) }
  reach = factor.abs() * @reach(source)
  add_stage(edit @stages, edit @handles, Stage {
    formula: :scaled(source.index, factor),
    warm_up: @warm_up(source),
    reach,
  })
}

// Adds `left` plus `right`.
pub fn Plan.sum(edit self, left: Line, right: Line) -> Line fails PlanError {
  require @has(left), @has(right)

  spec furthest = furthest_sum((old self).reach(left), (old self).reach(right))
  claim succeeds == (furthest <= 1e140)
  claim succeeds or fails :could_overflow
  claim if succeeds { @reach(result) == furthest }
  claim if succeeds {
    @has(result) and @warm_up(result) == max(@warm_up(left), @warm_up(right))
  }

  @combine(left, :plus, right)
}

// Adds `left` minus `right`.
pub fn Plan.difference(edit self, left: Line, right: Line) -> Line fails PlanError {
  require @has(left), @has(right)

  spec furthest = furthest_sum((old self).reach(left), (old self).reach(right))
  claim succeeds == (furthest <= 1e140)
  claim succeeds or fails :could_overflow
  claim if succeeds { @reach(result) == furthest }
  claim if succeeds {
    @has(result) and @warm_up(result) == max(@warm_up(left), @warm_up(right))
  }

  @combine(left, :minus, right)
}

// Adds a line on each side of `middle`, at `width` times `spread` from it. The signs of those two
// are ignored, so the bands never change places.
pub fn Plan.bands(edit self, middle: Line, spread: Line, width: F64) -> Bands fails PlanError {
  require @has(middle), @has(spread)

  spec furthest = furthest_sum((old self).reach(middle), width.abs() * (old self).reach(spread))
  claim succeeds == (-1e100 <= width <= 1e100 and furthest <= 1e140)
  claim if -1e100 <= width <= 1e100 {
    succeeds or fails :could_overflow
  } else {
    fails :bad_number(number) and identical(number, width)
  }

  claim if succeeds { @has(result.lower) and @has(result.upper) }
  claim if succeeds {
    @reach(result.lower) == furthest and @reach(result.upper) == furthest
  }

  claim if succeeds {
    @warm_up(result.lower) == max(@warm_up(middle), @warm_up(spread))
      and @warm_up(result.upper) == @warm_up(result.lower)
  }

  if not is_in_range(width) { fail :bad_number(width) }

  // The two have the same reach, so if the first is accepted then so is the second.
  lower = @combine(middle, :offset(-width.abs()), spread)
  upper = @combine(middle, :offset(width.abs()), spread)
  Bands { lower, upper }
}

// Asks for the crossings of two lines. `:up` means that `line` has gone from below `other` to above
// it. A line that only touches the other and turns back hasn't crossed it.
//
// With a margin, the line has crossed only once it's past the other by more than the margin's value
// at that reading, whose sign is ignored. The watch then waits for the margin to warm up too.
//
// With a quiet time, the watch reports no crossing at that many final readings after each one that
// it reports, and gives any that it would have as held. A line that went across meanwhile crosses
// at the next final reading, if it's still across.
pub fn Plan.watch(
  edit self,
  line: Line,
  other: Line,
  margin: Line? = none,
  quiet_time: QuietTime = 0,
) -> Watch {
  require @has(line), @has(other)
  require if margin is some(given) { @has(given) }

  claim @has_watch(result) and @watches(result, line, other, margin, quiet_time)

  watcher = Watcher { line: line.index, other: other.index, margin: margin?.index, quiet_time }
  @watchers.push(watcher)
  @handles.add_watch(watcher)
}

internal fn Plan.has(self, line: Line) -> Bool { @handles.has(line) }

fn Plan.reach(self, line: Line) -> F64 {
  require @has(line)

  @stages[line.index].reach
}

// A smoother is given nothing until its source has warmed up, so their waits add up.
fn Plan.smooth(edit self, source: Line, take smoother: Smoother) -> Line fails PlanError {
  require @has(source)

  warm_up = @warm_up(source).checked_add(smoother.missing()) else fail :warm_up_too_long
  add_stage(edit @stages, edit @handles, Stage {
    formula: :smoothed(source.index, smoother),
    warm_up,
    reach: @reach(source),
  })
}

// Two inputs warm up side by side, so the slower one decides.
fn Plan.combine(edit self, left: Line, operation: Operation, right: Line) -> Line fails PlanError {
  require @has(left), @has(right)
  proved require operation.is_in_range()

  add_stage(edit @stages, edit @handles, Stage {
    formula: :combined(left.index, operation, right.index),
    warm_up: max(@warm_up(left), @warm_up(right)),
    reach: operation.reach(@reach(left), @reach(right)),
  })
}

fn add_stage(edit stages: List<Stage>, edit handles: Handles, take stage: Stage) -> Line
    fails PlanError {
  proved require stage.formula.is_within(handles.lines.size)

  if stage.reach > largest_reach { fail :could_overflow }
  line = handles.add_line(stage.formula)
  stages.push(stage)
  line
}

// How far from 0 the sum of two numbers can get, given how far each can. This is for claims, and is
// kept apart from `Operation.reach` so that a slip there can't change both.
spec fn furthest_sum(left: F64, right: F64) -> F64 { max(left + right, -(-left + -right)) }

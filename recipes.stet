// What makes two lines the same, or two watches.
import ./crossings { QuietTime, Watcher }
import ./smoothers/memory { Settings, settings_of }
import ./stages { Formula }

pub type Id = Size

// All that makes two lines the same. A handle's fingerprint won't do, since two can collide.
pub type Recipe =
  | readings
  | constant(value_bits: u64)
  | smoothed(Id, Settings)
  | scaled(source: Id, factor_bits: u64)
  | sum(Id, Id)
  | difference(Id, Id)
  | band(middle: Id, factor_bits: u64, spread: Id)

pub data Watched { line: Id, other: Id, margin: Id? }

// All that makes two watches the same.
pub data WatchRecipe { watched: Watched, quiet_time: QuietTime }

// `ids` has the id of each stage's line. These two return none if a line that they need has none.
pub fn recipe_of(formula: Formula, ids: [Id?]) -> Recipe? {
  proved require formula.is_within(ids.size)

  match formula {
    :readings => :readings
    :constant(value) => :constant(value.bits())
    :smoothed(source, smoother) => :smoothed(try ids[source], settings_of(smoother))
    :scaled(source, factor) => :scaled(try ids[source], factor.bits())
    :combined(left, :plus, right) => :sum(try ids[left], try ids[right])
    :combined(left, :minus, right) => :difference(try ids[left], try ids[right])
    :combined(left, :offset(factor), right) => :band(try ids[left], factor.bits(), try ids[right])
    :repeated(_) => none  // It has no recipe of its own.
  }
}

pub fn watch_recipe_of(watcher: Watcher, ids: [Id?]) -> WatchRecipe? {
  proved require watcher.is_within(ids.size)

  margin: Id? = if watcher.margin is some(at) { try ids[at] } else { none }
  watched = Watched { line: try ids[watcher.line], other: try ids[watcher.other], margin }
  WatchRecipe { watched, quiet_time: watcher.quiet_time }
}

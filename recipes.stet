// What makes two lines the same, or two watches: they're the same just when their recipes are.
//
// A recipe refers to a line by a `Name` that doesn't depend on its place in a plan. A save names
// lines by their ids, and a restore compares whole recipes. A plan names them by their
// fingerprints, which are hashes of their recipes. Those can collide, so they won't do for a save.
//
// Recipe and Watched are part of a save's format, which is in snapshot.stet.
import bytes { Bytes }
import xxh { xxh64 }
import ./crossings { QuietTime, Watcher }
import ./smoothers/memory { Settings, settings_of }
import ./stages { Formula }

// An F64 is here by its bits, so that 0 and -0 make different lines.
pub type Recipe<Name> =
  | readings
  | constant(value_bits: u64)
  | smoothed(Name, Settings)
  | scaled(source: Name, factor_bits: u64)
  | sum(Name, Name)
  | difference(Name, Name)
  | band(middle: Name, factor_bits: u64, spread: Name)

pub data WatchRecipe<Name> { watched: Watched<Name>, quiet_time: QuietTime }

pub data Watched<Name> { line: Name, other: Name, margin: Name? }

// `name_at` gives the name of the line at a place. Returns none if one of the inputs has no name.
pub fn recipe_of<Name>(formula: Formula, name_at: fn(Size) -> Name?) -> Recipe<Name>? {
  match formula {
    :readings => :readings
    :constant(value) => :constant(value.bits())
    :smoothed(source, smoother) => :smoothed(try name_at(source), settings_of(smoother))
    :scaled(source, factor) => :scaled(try name_at(source), factor.bits())
    :combined(left, :plus, right) => :sum(try name_at(left), try name_at(right))
    :combined(left, :minus, right) => :difference(try name_at(left), try name_at(right))
    :combined(left, :offset(factor), right) =>
      :band(try name_at(left), factor.bits(), try name_at(right))
    :repeated(_) => none  // It has no recipe of its own.
  }
}

// Returns none if one of the watch's lines has no name.
pub fn watch_recipe_of<Name>(watcher: Watcher, name_at: fn(Size) -> Name?) -> WatchRecipe<Name>? {
  margin: Name? = if watcher.margin is some(at) { try name_at(at) } else { none }
  watched = Watched { line: try name_at(watcher.line), other: try name_at(watcher.other), margin }
  WatchRecipe { watched, quiet_time: watcher.quiet_time }
}

Recipe<Name: Bytes<For>> is Bytes
WatchRecipe<Name: Bytes<For>> is Bytes

// A fingerprint is never saved, so the hash is free to change.
pub fn line_fingerprint(recipe: Recipe<u64>) -> u64 { xxh64(bytes.encode(recipe)) }

pub fn watch_fingerprint(recipe: WatchRecipe<u64>) -> u64 { xxh64(bytes.encode(recipe)) }

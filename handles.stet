part of averages

// Refers to one line of a plan. Using it with a plan, a network or a report that doesn't have that
// line panics.
pub type Line { index: Size, fingerprint: u64 }

Line is Equal

// Refers to a pair of lines whose crossings are reported. It's checked as a Line is.
pub type Watch { index: Size, fingerprint: u64 }

Watch is Equal

// The fingerprints of the lines and watches that a plan has given out, in order. An index alone
// would find something else in another plan. A plan can be copied, so it can't have an id of its
// own, and a fingerprint is instead a hash of a recipe.
type Handles { lines: List<u64> = [], watches: List<u64> = [] }

fn Handles.add_line(edit self, formula: Formula) -> Line {
  proved require formula.is_within(@lines.size)

  recipe = recipe_of(formula, place => @lines.get(place)) else panic("a plan repeats no stage")
  line = Line { index: @lines.size, fingerprint: line_fingerprint(recipe) }
  @lines.push(line.fingerprint)
  line
}

fn Handles.add_watch(edit self, watcher: Watcher) -> Watch {
  proved require watcher.is_within(@lines.size)

  recipe = watch_recipe_of(watcher, place => @lines.get(place)) else panic("its lines come first")
  watch = Watch { index: @watches.size, fingerprint: watch_fingerprint(recipe) }
  @watches.push(watch.fingerprint)
  watch
}

fn Handles.has(self, line: Line) -> Bool { @lines.get(line.index) == line.fingerprint }

fn Handles.has_watch(self, watch: Watch) -> Bool { @watches.get(watch.index) == watch.fingerprint }

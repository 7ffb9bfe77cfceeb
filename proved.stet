// Laws about whole runs of readings. This file is only here for its proofs, and uses only the calls
// that a user has.
import ./averages { Direction, Line, Mark, Network, Plan, QuietTime, Watch }
import ./envelope
import ./stages

pub data Input { reading: F64, mark: Mark }

fn start(plan: Plan, save: [u8]?) -> Network {
  if save is some(bytes) { Network.restore(plan, bytes) } else { Network(plan) }
}

// ---- Starting a network ----

// A network takes its plan's lines and watches, whether it's started afresh or restored from any
// bytes. The other laws are about calls that return, so they'd allow one that refused them. Here
// only checks inside `feed` may panic, and it isn't given either.
pub fn lines_and_watches_are_accepted(
  plan: Plan,
  save: [u8]?,
  line: Line,
  watch: Watch,
  inputs: [Input],
) {
  proved require plan.has(line), plan.has_watch(watch)

  claim never panics except [Network.feed, stages.confine]

  _ = plan.warm_up(line)
  var network = start(plan, save) catch _ { return }
  for input in inputs {
    _ = network.readings_left(line)
    report = network.feed(input.reading, input.mark) catch _ { continue }
    _ = (report.value(line), report.crossing(watch), report.pending_crossing(watch))
    _ = (report.side(watch), report.held_crossing(watch))
  }
}

// A network watches what its plan asks for, so the laws below apply to it. A watch starts with no
// side and isn't quiet, unless it's restored.
pub fn watches_are_as_planned(
  plan: Plan,
  save: [u8]?,
  watch: Watch,
  line: Line,
  other: Line,
  margin: Line?,
  quiet_time: QuietTime,
) -> ProofOnly<Bool> {
  proved require plan.watches(watch, line, other, margin, quiet_time)

  claim if succeeds { result } else { save is not none }

  network = start(plan, save)
  spec side = if save is none { none } else { network.side(watch) }
  proof_only(
    network.is_watching(watch, line, other, margin, side)
      and network.quiet_time(watch) == quiet_time
      and (save is not none or network.quiet_left(watch) == 0)
  )
}

// ---- Warm-ups ----

// In any network, restored or not, a line has a value exactly from the reading that its count of
// readings left names. `Network.new` claims that this count starts as the line's warm-up.
// Provisional and refused readings don't move it on.
pub fn values_start_when_promised(take network: Network, line: Line, inputs: [Input]) -> Bool {
  claim result

  left = network.readings_left(line)
  var final_count = 0
  for input in inputs {
    invariant network.readings_left(line) == max(left - final_count, 0)

    report = network.feed(input.reading, input.mark) catch _ { continue }
    if (report.value(line) is not none) != (final_count + 1 >= left) { return false }
    if input.mark is :final { final_count += 1 }
  }

  true
}

// Nor does any line show a value while one of its inputs shows none.
pub fn no_line_outruns_an_input(
  take network: Network,
  line: Line,
  source: Line,
  input: Input,
) -> Bool {
  proved require network.has_input(line, source)

  claim if succeeds { result }

  report = network.feed(input.reading, input.mark)
  report.value(line) is none or report.value(source) is not none
}

// ---- Revisions ----

// Any number of provisional readings followed by a final one leaves exactly the state, and gives
// exactly the report, that the final one alone would.
pub fn revisions_leave_no_trace(network: Network, guesses: [F64], reading: F64) -> ProofOnly<Bool> {
  claim if succeeds { result }

  var revised = copy network, plain = copy network
  for guess in guesses {
    // There's nothing to undo, since a provisional reading never changes the network.
    invariant identical(revised, network)

    _ = revised.feed(guess, :provisional) catch _ { continue }
  }

  revised_report = revised.feed(reading, :final)
  plain_report = plain.feed(reading, :final)
  proof_only(identical(revised, plain) and identical(revised_report, plain_report))
}

// A provisional reading shows the values that it would if it were final, and has that reading's
// crossings as pending.
pub fn previews_come_true(
  take network: Network,
  reading: F64,
  line: Line,
  watch: Watch,
) -> ProofOnly<Bool> {
  claim if succeeds { result }

  preview = network.feed(reading, :provisional)
  settled = network.feed(reading, :final)
  previewed = (preview.value(line), preview.pending_crossing(watch))
  actual = (settled.value(line), settled.crossing(watch))
  proof_only(identical(previewed, actual))
}

// ---- The rule for a watch, and what it comes to with no margin ----

// The whole rule for a watch. Only final readings count, and only once both lines and any margin
// have values. The first at which the lines differ sets the side. After that, a crossing is due
// exactly when the gap is past the margin on the opposite side. In a quiet time it's held, and
// changes nothing. Otherwise it's reported, changes the side and starts a quiet time.
pub fn a_watch_follows_its_rule(
  take network: Network,
  watch: Watch,
  line: Line,
  other: Line,
  margin: Line?,
  quiet_time: QuietTime,
  first_side: Direction?,
  first_wait: QuietTime,
  inputs: [Input],
) -> Bool {
  proved require network.is_watching(watch, line, other, margin, first_side)
  proved require network.quiet_time(watch) == quiet_time, network.quiet_left(watch) == first_wait

  claim result

  var side = first_side, wait: Int = first_wait
  for input in inputs {
    invariant network.is_watching(watch, line, other, margin, side)
    invariant network.quiet_time(watch) == quiet_time and network.quiet_left(watch) == wait

    report = network.feed(input.reading, input.mark) catch _ { continue }
    shown_margin: F64? = if margin is some(given) { report.value(given) } else { 0.0 }
    var due: Direction? = none
    if input.mark is :final
        and report.value(line) is some(a)
        and report.value(other) is some(b)
        and shown_margin is some(size) {
      if side == :down and a - b > size.abs() { due = :up }
      if side == :up and a - b < -size.abs() { due = :down }
      if side is none and a != b {
        side = if a > b { :up } else { :down }
      }
    }

    var reported: Direction? = none, held: Direction? = none
    if input.mark is :final and wait > 0 {
      held = due
      wait -= 1
    } else if due is not none {
      reported = due
      side = due
      wait = quiet_time
    }

    if report.crossing(watch) != reported or report.side(watch) != side { return false }
    if report.held_crossing(watch) != held { return false }
  }

  true
}

// With no margin or quiet time, any gap counts. A crossing is reported exactly when a final reading
// shows the two lines in the opposite order from the last final reading at which they differed.
pub fn crossings_match_values(
  take network: Network,
  watch: Watch,
  line: Line,
  other: Line,
  first_side: Direction?,
  inputs: [Input],
) -> Bool {
  proved require network.is_watching(watch, line, other, none, first_side)
  proved require network.quiet_time(watch) == 0

  claim result

  var side = first_side
  for input in inputs {
    invariant network.is_watching(watch, line, other, none, side) and network.quiet_time(watch) == 0

    report = network.feed(input.reading, input.mark) catch _ { continue }
    var wanted: Direction? = none
    if input.mark is :final and report.value(line) is some(a) and report.value(other) is some(b) {
      if side == :down and a > b { wanted = :up }
      if side == :up and a < b { wanted = :down }
      if a > b { side = :up } else if a < b { side = :down }
    }

    if report.crossing(watch) != wanted { return false }
  }

  true
}

// A margin that has shown 0 at every reading has given the same crossings as none, pending or not.
pub fn a_zero_margin_is_none(
  plan: Plan,
  plain: Watch,
  with_margin: Watch,
  line: Line,
  other: Line,
  margin: Line,
  quiet_time: QuietTime,
  inputs: [Input],
) -> Bool {
  proved require plan.watches(plain, line, other, none, quiet_time)
  proved require plan.watches(with_margin, line, other, margin, quiet_time)

  claim result

  var network = Network(plan)
  for input in inputs {
    invariant network.is_watching(plain, line, other, none, network.side(plain))
    invariant network.is_watching(with_margin, line, other, margin, network.side(plain))
    invariant network.quiet_time(with_margin) == network.quiet_time(plain)
    invariant network.quiet_left(with_margin) == network.quiet_left(plain)

    report = network.feed(input.reading, input.mark) catch _ { continue }
    if report.value(margin) != 0.0 { return true }
    if report.crossing(with_margin) != report.crossing(plain) { return false }
    if report.pending_crossing(with_margin) != report.pending_crossing(plain) { return false }
  }

  true
}

// ---- What an alert can rely on, stated without that rule ----

// Returns the crossings that are reported in any run, from any state. No two in a row go the same
// way.
pub fn crossings_alternate(
  take network: Network,
  watch: Watch,
  inputs: [Input],
) -> List<Direction> {
  claim every at in 1..result.size { result[at] != result[at - 1] }

  var reported = List<Direction>()
  for input in inputs {
    invariant if reported.last() is some(last) { network.side(watch) == last }

    report = network.feed(input.reading, input.mark) catch _ { continue }
    if report.crossing(watch) is some(direction) { reported.push(direction) }
  }

  reported
}

// Once a watch has a side, that side changes exactly when the watch reports a crossing, and to that
// crossing's direction. A provisional reading gives it as it stood, even if that's none.
pub fn only_crossings_change_a_side(
  take network: Network,
  watch: Watch,
  first_side: Direction?,
  inputs: [Input],
) -> Bool {
  proved require network.side(watch) == first_side

  claim result

  var side = first_side
  for input in inputs {
    invariant network.side(watch) == side

    report = network.feed(input.reading, input.mark) catch _ { continue }
    if report.crossing(watch) is some(direction) {
      if side is none or side == direction or report.side(watch) != direction { return false }
    } else if side is not none or input.mark is :provisional {
      if report.side(watch) != side { return false }
    }

    side = report.side(watch)
  }

  true
}

// Nobody is flooded. Whatever the lines do, no crossing is reported or pending until as many final
// readings as the quiet time have followed the last one that was reported.
pub fn alerts_are_kept_apart(
  take network: Network,
  watch: Watch,
  quiet_time: QuietTime,
  inputs: [Input],
) -> Bool {
  proved require network.quiet_time(watch) == quiet_time

  claim result

  var has_crossed = false, finals_since = 0
  for input in inputs {
    invariant network.quiet_time(watch) == quiet_time
    invariant if has_crossed {
      network.quiet_left(watch) == max(quiet_time - finals_since, 0)
    }

    report = network.feed(input.reading, input.mark) catch _ { continue }
    alert = report.crossing(watch) else report.pending_crossing(watch)
    if alert is not none and has_crossed and finals_since < quiet_time { return false }
    if input.mark is :final { finals_since += 1 }
    if report.crossing(watch) is not none {
      has_crossed = true
      finals_since = 0
    }
  }

  true
}

// Whatever a margin does, nobody is told that a line has risen past another, or may have, unless
// the same report shows it above. The same goes for a fall.
pub fn alerts_are_never_backward(
  take network: Network,
  watch: Watch,
  line: Line,
  other: Line,
  margin: Line?,
  input: Input,
) -> Bool {
  proved require network.is_watching(watch, line, other, margin, network.side(watch))

  claim if succeeds { result }

  report = network.feed(input.reading, input.mark)
  alert = report.crossing(watch) else report.pending_crossing(watch) else return true
  a = report.value(line) else return false
  b = report.value(other) else return false
  if alert is :up { a > b } else { a < b }
}

// No overload goes unseen, however it began. A final report that shows the line above the other by
// more than the margin holds a crossing up, or else holds none and has the side up. The same goes
// for one below.
pub fn no_overload_goes_unseen(
  take network: Network,
  watch: Watch,
  line: Line,
  other: Line,
  margin: Line?,
  reading: F64,
) -> Bool {
  proved require network.is_watching(watch, line, other, margin, network.side(watch))

  claim if succeeds { result }

  report = network.feed(reading, :final)
  a = report.value(line) else return true
  b = report.value(other) else return true
  size = if margin is some(given) { report.value(given) else return true } else { 0.0 }
  told = report.held_crossing(watch) else report.side(watch)
  if a - b > size.abs() { told == :up } else if a - b < -size.abs() { told == :down } else { true }
}

// ---- Saves ----

// Under any plan, a restore gives the count of final readings that the saved network had.
pub fn the_count_is_restored(network: Network, plan: Plan) -> Bool {
  claim if succeeds { result }

  Network.restore(plan, network.save()).final_count == network.final_count
}

// A save that was cut short, or had anything added to its end, is refused.
pub fn a_resized_save_is_refused(network: Network, plan: Plan, other: [u8]) -> Bool {
  claim result

  save = network.save()
  common = min(save.size, other.size)
  if other.size == save.size or other[..common] != save[..common] { return true }
  _ = Network.restore(plan, other) catch _ { return true }
  false
}

// A save with any one byte changed is refused, and isn't taken for another version.
pub fn a_changed_byte_is_refused(network: Network, plan: Plan, at: Size, byte: u8) -> Bool {
  claim result

  var save = network.save()
  if at >= save.size or save[at] == byte { return true }
  proof envelope.a_changed_byte_shows(save, at, byte)

  save[at] = byte
  _ = Network.restore(plan, save) catch error { return error is not :unknown_version(_) }
  false
}

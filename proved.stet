// Laws about whole runs of readings. This file is only here for its proofs, and uses only the calls
// that a user has.
import ./averages { Line, Mark, Network, Plan }

pub data Input { reading: F64, mark: Mark }

// In any run, a line has a value exactly when the reading is at least the one that its warm-up
// names. Provisional and refused readings don't move the count on.
pub fn values_start_at_warm_up(plan: Plan, line: Line, inputs: [Input]) -> Bool {
  claim result

  warm_up = plan.warm_up(line)
  var network = Network(plan), final_count = 0
  for input in inputs {
    invariant network.readings_left(line) == max(warm_up - final_count, 0)

    report = network.feed(input.reading, input.mark) catch _ { continue }
    if (report.value(line) is not none) != (final_count + 1 >= warm_up) { return false }
    if input.mark is :final { final_count += 1 }
  }

  true
}

// Generated plans and readings, for the model of a fresh network and the model of restores.
import averages { Line, Plan }
import random

pub type Period = Int where 1 <= it <= 6
pub type Tenths = Int where -30 <= it <= 30

pub type Kind =
  | simple(Period)
  | weighted(Period)
  | exponential(Period)
  | adaptive(Period, Period, Period)  // The last is how much longer `slow` is than `fast`, plus 1.
  | deviation(Period)
  | constant(Tenths)
  | scaled(Tenths)
  | sum
  | difference
  | lower_band(Tenths)
  | upper_band(Tenths)

// One line to add to a plan. Each pick chooses among the lines that were added earlier.
pub data Choice { kind: Kind, left_pick: u8, right_pick: u8 }
pub type Choices = List<Choice> where it.size <= 20

pub data Built { kind: Kind, left: Line, right: Line, line: Line }

pub fn tenths(count: Int) -> F64 { F64(count) / 10.0 }

pub fn build(edit plan: Plan, choices: [Choice]) -> List<Built> {
  var lines: List<Line> = [plan.readings()], built = List<Built>()
  for choice in choices {
    left = lines[Int(choice.left_pick) % lines.size]
    right = lines[Int(choice.right_pick) % lines.size]
    line = match choice.kind {
      :simple(period) => plan.simple(left, period)
      :weighted(period) => plan.weighted(left, period)
      :exponential(period) => plan.exponential(left, period)
      :adaptive(period, fast, more) => plan.adaptive(left, period, fast, fast + more - 1)
      :deviation(period) => plan.deviation(left, period)
      :constant(value) => plan.constant(tenths(value))
      :scaled(factor) => plan.scaled(left, tenths(factor))
      :sum => plan.sum(left, right)
      :difference => plan.difference(left, right)
      :lower_band(width) => plan.bands(left, right, tenths(width)).lower
      :upper_band(width) => plan.bands(left, right, tenths(width)).upper
    }

    lines.push(line)
    built.push(Built { kind: choice.kind, left, right, line })
  }

  built
}

// Returns enough readings to warm up most chains. Many repeat, so that lines go flat and tie.
pub fn readings_from(seed: u32) -> List<F64> {
  var rng = random.new(seed), readings: List<F64> = [0.0]
  while readings.size < 40 {
    last = readings[readings.size - 1]
    readings.push(if rng.below(2) == 0 { last } else { tenths(rng.below(21) - 10) })
  }

  readings
}

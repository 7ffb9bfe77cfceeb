// A smoother works out one line from the recent values of another.
//
// Every kind splits its work in two. `value_with` looks at the newest value and changes nothing,
// so it can be called for each revision. `keep` remembers the value once it's final.
import ./adaptive { Adaptive }
import ./deviation { Deviation }
import ./exponential { Exponential }
import ./simple { Simple }
import ./weighted { Weighted }

pub type Smoother =
  | simple(Simple)
  | weighted(Weighted)
  | exponential(Exponential)
  | adaptive(Adaptive)
  | deviation(Deviation)

// Returns how many more values have to be kept before `value_with` has an answer.
pub fn Smoother.missing(self) -> Int {
  claim result >= 0

  match self {
    :simple(average) => average.missing()
    :weighted(average) => average.missing()
    :exponential(average) => average.missing()
    :adaptive(average) => average.missing()
    :deviation(spread) => spread.missing()
  }
}

pub fn Smoother.value_with(self, newest: F64) -> F64? {
  claim (result is not none) == (@missing() == 0)

  match self {
    :simple(average) => average.value_with(newest)
    :weighted(average) => average.value_with(newest)
    :exponential(average) => average.value_with(newest)
    :adaptive(average) => average.value_with(newest)
    :deviation(spread) => spread.value_with(newest)
  }
}

pub fn Smoother.keep(edit self, newest: F64) {
  claim @missing() == max((old self).missing() - 1, 0)

  match edit self {
    :simple(average) => average.keep(newest)
    :weighted(average) => average.keep(newest)
    :exponential(average) => average.keep(newest)
    :adaptive(average) => average.keep(newest)
    :deviation(spread) => spread.keep(newest)
  }
}

// The last few final values of a line, oldest first.

pub type Window { pub readonly capacity: Int, values: Deque<F64> } where values.size <= capacity

pub fn Window.new(capacity: Int) -> Window {
  require capacity >= 0

  Window { capacity, values: Deque() }
}

// Returns how many more values it takes to fill the window.
pub fn Window.missing(self) -> Int { @capacity - @values.size }

pub fn Window.first(self) -> F64? { @values.first() }

pub fn Window.last(self) -> F64? { @values.last() }

pub fn Window.list(self) -> List<F64> { @values.map(value => value) }

// Adds a value, and returns the one that has to leave to make room for it.
pub fn Window.push(edit self, newest: F64) -> F64? {
  claim @missing() == max((old self).missing() - 1, 0)

  // Values leave in the order that they came, and only from a full window.
  claim (result is not none) == ((old self).missing() == 0)
  claim identical(
    (old self).items() + [newest],
    if result is some(leaving) { [leaving] + @items() } else { @items() },
  )

  if @capacity == 0 { return newest }
  leaving = if @missing() == 0 { @values.pop_front() } else { none }
  @values.push_back(newest)
  leaving
}

pub spec fn Window.items(self) -> [F64] { range_list(0, @values.size).map(at => @values[at]) }

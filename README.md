# averages
This Stet package smooths a figure whose latest value is still changing, such as this hour's orders on a dashboard. You describe a small network of moving averages, differences and bands, and feed it readings marked as provisional or final. It gives each line's value once that line has had enough readings, and tells you when one line crosses another. You can save a network and restore it, even with different lines.

## A first program
In your program's folder, run `stet add PATH/TO/THIS/FOLDER local/averages`. Then put this in src/main.stet, and run it with `stet run src/main.stet`.

```stet
import local/averages { Network, Plan }

fn main() {
  var plan = Plan()
  fast = plan.exponential(plan.readings(), 2)
  slow = plan.simple(plan.readings(), 3)
  trend = plan.watch(fast, slow)
  Console.print("slow needs {plan.warm_up(slow)} readings")

  var network = Network(plan)
  for reading in [9.0, 6.0, 3.0] { network.feed(reading, :final) }

  // The fourth reading is first guessed, and then revised.
  guess = network.feed(30.0, :provisional)
  if guess.pending_crossing(trend) == :up { Console.print("fast may be overtaking") }

  report = network.feed(12.0, :final)
  if report.crossing(trend) == :up { Console.print("fast has overtaken") }
  if report.value(slow) is some(value) { Console.print("slow is {value}") }
}
```
```text
slow needs 3 readings
fast may be overtaking
fast has overtaken
slow is 7
```

For a longer example with bands, run `stet run demo/main.stet` in this folder.

## Planning the lines
Each of these calls on a `Plan` adds a `Line`, which can be the input of any later one. A line's *warm-up* is the number of the reading at which it first has a value, and `plan.warm_up(line)` returns it. In the table, w is the warm-up of the slowest input.

| Call | The line | Warm-up |
|-|-|-|
| `readings()` | The readings themselves | 1 |
| `constant(value)` | A level, such as a threshold | 1 |
| `simple(source, n)` | The mean of the last n values | w + n - 1 |
| `weighted(source, n)` | The same, with weights from 1 for the oldest to n for the newest | w + n - 1 |
| `exponential(source, n)` | Starts at the mean of the first n values, and then moves 2 / (n + 1) of the way to each new one | w + n - 1 |
| `adaptive(source, n, fast: 2, slow: 30)` | Kaufman's adaptive average, which speeds up in a trend and slows down in noise, judging by the last n steps | w + n |
| `deviation(source, n)` | The population standard deviation of the last n values | w + n - 1 |
| `sum(a, b)`, `difference(a, b)` | a + b, and a - b | w |
| `scaled(source, factor)` | The source times a number | w |
| `bands(middle, spread, width)` | Two lines, `.lower` and `.upper`, each the size of width × spread from the middle | w |

Familiar indicators take a few lines:

```stet
price = plan.readings()

// MACD, its signal line, and their crossings.
macd = plan.difference(plan.exponential(price, 12), plan.exponential(price, 26))
signal = plan.exponential(macd, 9)
turns = plan.watch(macd, signal)

// Bollinger bands, and an envelope of 5%.
mean = plan.simple(price, 20)
bollinger = plan.bands(mean, plan.deviation(price, 20), 2.0)
envelope = plan.bands(mean, mean, 0.05)
```

A period is at least 1, so check one from outside with `Period.of(n)`. A call fails with a `PlanError` if a number is NaN or beyond ±1e100, if `fast` is longer than `slow`, if the warm-up wouldn't fit in an Int, or if the line's *reach* is beyond 1e140. Its reach is how far from 0 it could get, with readings of up to 1e100 and each of its inputs at their worst.

## Feeding a network
`Network(plan)` starts a network with the lines and watches that the plan has then, and one plan can start many. **Using a line or a watch that was added later panics.** So does using another plan's, unless both plans made the same one in the same place.

| Call | What it does |
|-|-|
| `network.feed(reading, :final)` | Advances every line, and returns a `Report` |
| `network.feed(reading, :provisional)` | Returns a report of what this reading would give, and changes nothing |
| `network.readings_left(line)` | Says how many more final readings the line needs to warm up |
| `network.final_count` | Says how many final readings there have been |
| `report.value(line)` | Gives the line's value, or none while it warms up |

`feed` fails with `BadReading` if the reading is NaN or beyond ±1e100. Whatever the periods are, a reading takes about 0.3 µs for each average and 0.5 µs for each deviation, or up to 1 µs for values below 1e-308.

## Watching for crossings
`plan.watch(line, other)` returns a `Watch`. Each of these calls gives `:up` if the line is above the other, `:down` if it's below, or none.

| Call | What it gives |
|-|-|
| `report.crossing(watch)` | The crossing that this final reading made |
| `report.pending_crossing(watch)` | The crossing that this provisional reading would make if it were final, which the next revision may take back |
| `report.side(watch)` | The side that the line counts as being on. A provisional reading never moves it |
| `report.held_crossing(watch)` | The crossing that this final reading would have made if the watch's [quiet time](#quiet-times) were over |

A watch gets its first side at the first final reading at which its lines differ at all, once they and any margin have warmed up. That's no crossing, and from then on the side changes exactly when a crossing is reported. Lines that touch and turn back haven't crossed.

### Raising an alert
**Crossings alone never tell of a watch's first side.** So they miss an overload that's there from the start, or that begins while a line or a margin warms up, or at a restart that changes a period, threshold, margin or quiet time. To hear of those too, raise an alert whenever the side isn't the one that you last told of:

```stet
import local/averages { Direction, Network, Plan }

fn main() {
  var plan = Plan()
  overload = plan.watch(plan.readings(), plan.constant(80.0))

  var network = Network(plan), told: Direction? = none
  for reading in [95.0, 95.0, 20.0, 95.0] {
    report = network.feed(reading, :final)
    if report.side(overload) is some(side) and side != told {
      news = if side is :up { "overloaded" } else { "fine" }
      Console.print("reading {network.final_count}: {news}")
      told = side
    }
  }
}
```
```text
reading 1: overloaded
reading 3: fine
reading 4: overloaded
```

A side of none means "not known yet", and not "fine". On a restored network, this tells again of an overload that has lasted through the restart.

### Margins
**With no margin, rounding alone can make crossings.** On a price that climbs from 100 by a cent at a time, the MACD above crosses its signal line 2,705 times in 5,000 readings. With this margin, it doesn't cross at all:

```stet
turns = plan.watch(macd, signal, margin: plan.scaled(price, 1e-12))
```

A margin is any line of the plan, taken at the same reading and without its sign. The watched line crosses only when it's past the other by more than that.

**A real crossing is reported only once it passes the margin, and never if it doesn't.** So choose the smallest margin that covers the gaps that you don't care about. If two lines start out level on paper, rounding may still set their first side, and their first real move is then a crossing only if it goes the other way.

### Quiet times
A margin suits gaps that are too small to matter, and a quiet time suits crossings that come too often. A watch can have both. This one reports a crossing at once, and then none at the next 10 final readings:

```stet
limit = plan.constant(80.0)
overload = plan.watch(plan.readings(), limit, quiet_time: 10)
```

The side doesn't change while the watch is quiet. A quiet time is 0 or more, so check one from outside with `QuietTime.of(n)`.

**A line that goes across in a quiet time is reported late, and never if it comes back in time.** If it's still across at the first final reading afterward, and past any margin, it crosses then. If it comes back, only the held crossings tell of it, so log or count those if a short overload matters.

## Saving and restoring
`network.save()` returns bytes for you to store, and `Network.restore(plan, save)` carries on from them on any machine. A line is *kept* if the saved network had one of the same kind, with the same numbers and inputs, wherever it was in the plan. A watch is kept if it has the same lines, margin and quiet time. What's kept carries on exactly where it was. Any other line has to warm up from the restore, and any other watch has no side yet.

**A restore under the wrong plan succeeds, so check `network.left_out` before you overwrite the save.** It counts the saved lines and watches that the plan doesn't keep, which are forgotten. Here a dashboard restarts, gains a line, and checks that it lost nothing:

```stet
import local/averages { LeftOut, Network, Plan }

fn before_restart() -> List<u8> {
  var plan = Plan()
  _ = plan.watch(plan.readings(), plan.simple(plan.readings(), 3))
  var network = Network(plan)
  for reading in [3.0, 6.0, 9.0] { network.feed(reading, :final) }
  network.save()
}

fn main() -> u8 {
  save = before_restart()

  var plan = Plan()
  mean = plan.simple(plan.readings(), 3)
  smoother = plan.simple(mean, 2)  // This line is new.
  trend = plan.watch(plan.readings(), mean)

  var network = Network.restore(plan, save)
  LeftOut { lines, watches } = network.left_out
  if lines > 0 or watches > 0 {
    // Stop before anything is saved over that history.
    Log.line("this plan leaves out {lines} of the save's lines and {watches} of its watches")
    return 1
  }

  Console.print("mean needs {network.readings_left(mean)} more")
  Console.print("smoother needs {network.readings_left(smoother)} more")
  if network.feed(3.0, :final).crossing(trend) == :down { Console.print("fell below the mean") }
  0
}
```
```text
mean needs 0 more
smoother needs 2 more
fell below the mean
```

Changing a period or a threshold leaves the old line out too, so if you meant to, keep a copy of the save and carry on.

A restore fails with `:not_a_save` if the bytes don't begin as a save does, with `:damaged` if they were cut short, added to or changed, and with `:unknown_version(n)` if they're in a format that this build doesn't know. **An older build may refuse a newer save.** Once a watch with a quiet time has a side, the save is in version 2, which builds from before quiet times can't read. Every other save is in version 1.

**A save's checksum only notices accidents.** It's a CRC-32, which misses about 1 in 4 billion random changes to many bytes, and anyone can forge it. A forged save can make a network show wrong values and crossings, though not panic or show an infinite or NaN value. So if others can write to your saves, sign them.

## What's proved
The laws are in proved.stet and on the calls themselves, and `stet prove` checks them. These hold for every run of readings, whether the network was started afresh or restored, even from a forged save:
- Any number of provisional readings followed by a final one leaves exactly the state, and gives exactly the report, that the final one alone would. A provisional reading shows the values that it would if it were final, and has that reading's crossings as pending.
- A reading is refused exactly when it's NaN or beyond ±1e100, and one that's refused changes nothing.
- A line has no value before the reading that `readings_left` names, and has one at every reading from then on. In a network that's started afresh, that's its warm-up. No line has a value while a line that the network works it out from has none.
- A watch gives just the sides, crossings and held crossings that the rules above give from the values shown.
- Upward and downward crossings alternate, and only a crossing changes a side that has been set. After a crossing, no other is reported or pending until the quiet time has passed.
- A report with an upward crossing, even a pending one, shows the line above the other. A final report that shows it above by more than the margin has the side up, or else an upward crossing held. The same goes for a line that's below.

These hold for every plan:
- Warm-ups are as in the table. A plan refuses a line for the reasons given above and no others, names a reason that applies, and is then unchanged.
- A network and its reports accept every line and watch that the plan had when the network started.
- Restoring never panics. It refuses a save that was cut short, added to at its end or changed in any one byte, and never takes a changed byte for an unknown version.
- A restored network has the saved count of final readings. A line that it treats as new starts empty, and no line has more readings left than its warm-up.
- A restore counts no line as left out exactly when it matched every saved line with one of the plan's, and likewise for watches.

Two rules rest on checks that run on every call. No value is ever infinite or NaN, because each average and deviation is held to its reach, and `feed` panics if a bug takes one far past it. A line or a watch is checked by its place and by a 64-bit hash of how it was made.

## What's only tested
`stet test --scripts` runs the tests, including runs of millions of readings and restores of 100,000 lines. These aren't proved:
- Each line follows its formula, from the inputs that the plan gave it, restored or not. That's compared with the textbook formulas on generated networks, and with exact arithmetic at sizes from 5e-324 to 2e139, which allows the errors in the table below.
- A restore accepts a true save, keeps just the right lines and watches, carries them on exactly, and gives a new watch no side and no quiet time to wait out. So the rules for watches are proved from one restore to the next, and tested across them.
- `network.left_out` has the right counts. The proof covers neither how lines and watches are matched, nor counts above 0, nor their way into that field.
- A save is always the same bytes, and older saves still restore. It takes at most 10 bytes for each value in a window, plus 1,000 for each line and watch, and a restore takes time and memory in proportion to the save and the plan.
- The check on a value never panics, even after a forged save, and the hash tells different lines and watches apart.
- A watch that's given no quiet time gets one of 0.

A *last place* is the gap between neighboring F64s.

| Line | Largest error, against the values that its source showed |
|-|-|
| Simple, weighted | Under 1 last place. So a steady figure averages to exactly itself, and a spike that has left the window leaves nothing behind |
| Exponential, adaptive | Under 1 last place, plus 2^-48 of each earlier move, which fades as that move does. A figure that was always steady averages to exactly itself |
| Deviation | Under 2 last places. A steady figure's is exactly 0 |

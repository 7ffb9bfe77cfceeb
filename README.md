# averages
Moving averages for a figure whose latest value is still changing. You describe a small network of averages, differences and bands, and feed it readings marked as provisional or final. It returns each line's current value, knows how many readings each line needs before it can be trusted, and reports when one line crosses another, and [which side it's on](#raising-an-alert). A network can be [saved and restored](#saving-and-restoring), even under a changed plan.

Add it to a Stet program with `stet add PATH/TO/THIS/FOLDER local/averages`.

```stet
import local/averages { Network, Plan }

fn main() {
  var plan = Plan()
  fast = plan.exponential(plan.readings(), 2)
  slow = plan.simple(plan.readings(), 3)
  trend = plan.watch(fast, slow)
  Console.print("slow needs {plan.warm_up(slow)} readings")

  var network = Network(plan)
  for reading in [9.0, 6.0, 3.0] { network.feed(reading, :final) }

  // The fourth reading is first guessed, and then revised.
  guess = network.feed(30.0, :provisional)
  if guess.pending_crossing(trend) == :up { Console.print("fast may be overtaking") }

  report = network.feed(12.0, :final)
  if report.crossing(trend) == :up { Console.print("fast has overtaken") }
  if report.value(slow) is some(value) { Console.print("slow is {value}") }
}
```
```text
slow needs 3 readings
fast may be overtaking
fast has overtaken
slow is 7
```
demo/main.stet is a longer example, with bands.

## Planning
Each of these calls on a `Plan` returns a `Line`, which can be the input of any later one. A line's *warm-up* is the number of the reading at which it first has a value. Below, w is the warm-up of the slowest input.

| Call | The line | Warm-up |
|-|-|-|
| `readings()` | The readings themselves | 1 |
| `constant(value)` | A level, such as a threshold | 1 |
| `simple(source, n)` | The mean of the last n values | w + n - 1 |
| `weighted(source, n)` | The same, with weights from 1 for the oldest to n for the newest | w + n - 1 |
| `exponential(source, n)` | Starts at the mean of the first n values, and then moves 2 / (n + 1) of the way to each new one | w + n - 1 |
| `adaptive(source, n, fast: 2, slow: 30)` | Kaufman's adaptive average, which speeds up in a trend and slows down in noise, judging by the last n steps | w + n |
| `deviation(source, n)` | The population standard deviation of the last n values | w + n - 1 |
| `sum(a, b)`, `difference(a, b)` | a + b, and a - b | w |
| `scaled(source, factor)` | The source times a number | w |
| `bands(middle, spread, width)` | Two lines, `.lower` and `.upper`, each the size of width × spread from the middle | w |

`plan.warm_up(line)` returns a warm-up, and `plan.watch(line, other)` asks for a pair's crossings. To ignore small gaps, give the watch a [margin](#margins), and to space its crossings out, a [quiet time](#quiet-times). Familiar indicators take a few lines:

```stet
price = plan.readings()

// MACD, its signal line, and their crossings.
macd = plan.difference(plan.exponential(price, 12), plan.exponential(price, 26))
signal = plan.exponential(macd, 9)
turns = plan.watch(macd, signal)

// Bollinger bands, and an envelope of 5%.
mean = plan.simple(price, 20)
bollinger = plan.bands(mean, plan.deviation(price, 20), 2.0)
envelope = plan.bands(mean, mean, 0.05)
```

A call fails with a `PlanError` if a number is NaN or beyond ±1e100, if the line's *reach* is beyond 1e140, if `fast` is longer than `slow`, or if the warm-up wouldn't fit in an Int. A period is at least 1, so check one from outside with `Period.of(n)`.

A line's reach is how far from 0 it could get, with each of its inputs at their worst. It's 1e100 for the readings, a constant's own size, and the source's reach for an average or a deviation. Scaling multiplies it, a sum or a difference adds the two, and a band's is the middle's plus width × the spread's.

## Feeding
`Network(plan)` starts a network. One plan can start many, such as one for each server on a dashboard, and each takes the lines and watches that the plan had when it started. Using one that was added later panics. So does using another plan's, unless both plans made the same one in the same place. A constant or a factor of -0 isn't the same as one of 0.

| Call | What it does |
|-|-|
| `network.feed(reading, :final)` | Advances every line, and returns a `Report` |
| `network.feed(reading, :provisional)` | Returns the values that this reading would give, and changes nothing |
| `network.readings_left(line)` | How many more final readings the line needs to finish warming up |
| `network.final_count` | How many final readings there have been |
| `report.value(line)` | The line's value, or none while it warms up |
| `report.crossing(watch)` | `:up` if the line has just gone above the other, `:down` if below, or none. Only a final reading has crossings |
| `report.pending_crossing(watch)` | The crossing that a provisional reading would make if it were final. The next revision may take it back |
| `report.side(watch)` | `:up` if the line counts as above the other, `:down` if below, or none until the watch has a side. A final reading gives the side after it, and a provisional one the side as it stood before, even with a crossing pending |
| `report.held_crossing(watch)` | The crossing that a final reading would have made if the watch's [quiet time](#quiet-times) were over, or none |

`feed` fails with `BadReading` if the reading is NaN or beyond ±1e100. Lines that touch and turn back haven't crossed, and nor have lines that part for the first time.

Whatever the periods, a reading takes about 0.3 µs or less for each average and 0.5 µs for each deviation, or up to 1 µs for values below 1e-308. Sums are kept exactly, so simple and weighted averages and deviations don't drift, and forget a spike entirely once it leaves their window. Exponential and adaptive averages carry extra digits, so they get all the way to a figure that has stopped moving.

### Raising an alert
A watch gets its first *side* at the first final reading at which its lines differ, once they and any margin have warmed up. That's no crossing, and from then on the side changes exactly when a crossing is reported.

**Crossings alone never tell of a watch's first side.** So they miss an overload that's there from the start, or that begins while a line or a margin warms up, or at a restart that changes a period, threshold, margin or quiet time. To hear of those too, raise an alert whenever the side isn't the one that you last told of:

```stet
import local/averages { Direction, Network, Plan }

fn main() {
  var plan = Plan()
  overload = plan.watch(plan.readings(), plan.constant(80.0))

  var network = Network(plan), told: Direction? = none
  for reading in [95.0, 95.0, 20.0, 95.0] {
    report = network.feed(reading, :final)
    if report.side(overload) is some(side) and side != told {
      news = if side is :up { "overloaded" } else { "fine" }
      Console.print("reading {network.final_count}: {news}")
      told = side
    }
  }
}
```
```text
reading 1: overloaded
reading 3: fine
reading 4: overloaded
```
A side of none means "not known yet", and not "fine". This works the same on a restored network, where it tells again of an overload that has lasted through the restart. The side follows the watch's margin and quiet time, just as its crossings do.

### Margins
A watch compares the values that are shown, and unless it has a margin, any gap counts. Readings and lines are rounded to F64s, so two lines that are level on paper can differ in their last digits, and cross again and again. On a price that climbs from 100 by a cent at a time, the MACD above crosses its signal line 2,705 times in 5,000 readings. With this margin, it doesn't cross at all:

```stet
turns = plan.watch(macd, signal, margin: plan.scaled(price, 1e-12))
```
A margin is any line of the plan, such as a constant, a share of the price or a deviation. Its value at the same reading is used, and its sign is ignored.
- The watch ignores every reading until both lines and the margin have warmed up.
- From then on, the first final reading at which the lines differ at all sets the *side* that the watched line is on, even within the margin. That's no crossing, and after it only a crossing changes the side.
- The *gap* is the watched line minus the other, as a difference line would show it. A line whose side is below crosses up when the gap is more than the margin, and one whose side is above crosses down when it's less than minus the margin. A gap of exactly the margin isn't enough.

**A real crossing is reported only once it passes the margin, and never if it doesn't.** So choose the smallest margin that covers the gaps that you don't care about. And if two lines start out level on paper, rounding may set their first side. Their first real move is then a crossing only if it goes the other way.

### Quiet times
A load that jumps between 20 and 95 crosses a threshold of 80 at every reading. This watch reports the first crossing at once, and then at most one in every 11 final readings:

```stet
limit = plan.constant(80.0)
overload = plan.watch(plan.readings(), limit, quiet_time: 10)
```
A quiet time is a number of final readings, from 0 to the largest Int, so check one from outside with `QuietTime.of(n)`. One of 0 is the same as none. It has no effect on any line, or on any other watch.
- After the watch reports a crossing, it reports none at that many of the following final readings. With a quiet time of 3, a crossing at reading 2 means that the next comes at reading 6 at the earliest. A provisional reading that stands for a quiet one has no crossing pending.
- Only a reported crossing starts a quiet time. A pending one doesn't, and nor does the reading that sets the first side. Provisional and refused readings don't use one up.
- The side doesn't change while the watch is quiet, so crossings still alternate.
- At each final reading in a quiet time, `report.held_crossing(watch)` gives the crossing that the watch would have reported there if the quiet time were over, so any margin counts. No other reading has one, and that includes every provisional one. It changes no side, and starts no quiet time.

**A line that goes across in a quiet time is reported late, and never if it comes back in time.** If it's still across at the first reading afterward, and past any margin, it crosses then, and that starts another quiet time. If it comes back, only the held crossings tell of it, so log or count those if a short overload matters.

Choose a margin if the gaps that you don't care about are *small*, as when a figure hovers at a threshold. A large move is still reported at once, however often it comes. Choose a quiet time if crossings come *too often* whatever their size, as when a figure swings widely, and you can wait that long to hear of the next. A watch can have both, as in `plan.watch(load, limit, margin: slack, quiet_time: 10)`.

## Saving and restoring
`network.save()` returns bytes for you to store, and changes nothing. `Network.restore(plan, save)` returns a network with that plan's lines and watches, and the saved count of final readings. Here a dashboard restarts, gains a line, and checks that it lost nothing:

```stet
import local/averages { LeftOut, Network, Plan }

fn before_restart() -> List<u8> {
  var plan = Plan()
  _ = plan.watch(plan.readings(), plan.simple(plan.readings(), 3))
  var network = Network(plan)
  for reading in [3.0, 6.0, 9.0] { network.feed(reading, :final) }
  network.save()
}

fn main() -> u8 {
  save = before_restart()

  var plan = Plan()
  mean = plan.simple(plan.readings(), 3)
  smoother = plan.simple(mean, 2)  // This line is new.
  trend = plan.watch(plan.readings(), mean)

  var network = Network.restore(plan, save)
  LeftOut { lines, watches } = network.left_out
  if lines > 0 or watches > 0 {
    // Stop before anything is saved over that history.
    Log.line("this plan leaves out {lines} of the save's lines and {watches} of its watches")
    return 1
  }

  Console.print("mean needs {network.readings_left(mean)} more")
  Console.print("smoother needs {network.readings_left(smoother)} more")
  if network.feed(3.0, :final).crossing(trend) == :down { Console.print("fell below the mean") }
  0
}
```
```text
mean needs 0 more
smoother needs 2 more
fell below the mean
```
- A line is *kept* if the saved network had one of the same kind, with the same numbers, from the same inputs in the same order, all the way back to the readings. It doesn't matter where or how often either plan has it. It carries on to the last bit, even partway through its warm-up.
- Any other line is *new*, and sees only what its inputs show after the restore. Its readings left are as in the table of warm-ups, where w is the most that any of its inputs has left, and at least 1. `plan.warm_up` still answers for a network that's started afresh.
- A watch is kept, with its side and what's left of its quiet time, if the saved network watched the same line against the same other line, with the same margin and quiet time, or likewise with none. Any other watch has no side yet and isn't quiet, even on kept lines.
- Whatever the plan leaves out is forgotten, and is new if a later plan brings it back.

**A restore under the wrong plan succeeds, so check `network.left_out` before you overwrite the save.** Its `lines` and `watches` count the saved ones that the plan doesn't keep. Repeats of one line or watch count once, and each of a pair of bands is a line. A watch that had no side isn't counted, since nothing is lost. Changing a period or a threshold leaves the old line out too, so if you meant to, keep a copy of the save and carry on. This works for every save, however old, and both counts are 0 in a network that was started afresh.

A save depends only on the plans and final readings that the network has had, and can be restored any number of times, on any machine. It takes at most 10 bytes for each value in a line's window, plus 1,000 for each line and watch. An exponential average has no window. Restoring takes time and memory in proportion to the save and the plan, or fails with a `RestoreError`:

| Error | Why |
|-|-|
| `:not_a_save` | The bytes don't begin as a save does |
| `:damaged` | The save was cut short, added to or changed |
| `:unknown_version(n)` | The checksum is good, but this package doesn't know that version of the format |

Saves from before there were quiet times still restore. A network with no quiet times saves the same bytes as it did then, in version 1 of the format. Once a watch with a quiet time has a side, the save is in version 2, which an older build refuses with `:unknown_version(2)`.

**A save's checksum only notices accidents.** It's a CRC-32, which misses about 1 in 4 billion random changes to many bytes, and anyone can forge it. A forged save can make a network show wrong values and crossings, though it can't make one panic or show an infinite or NaN value. So if others can write to your saves, sign them. A count of over 2^55 final readings is taken for damage, which leaves a forged one no way to overflow.

## What's proved
These hold for every run of readings, in a network that's started afresh or restored, even from a forged save. proved.stet has the laws.

Readings and lines:
- Any number of provisional readings followed by a final one leaves exactly the state, and gives exactly the report, that the final one alone would.
- A provisional reading shows the values that it would if it were final, and has that reading's crossings as pending.
- A reading is refused exactly when it's NaN or beyond ±1e100, and one that's refused changes nothing.
- A line has no value before the reading that `readings_left` names, and has one at every reading from then on. In a network that's started afresh, that's its warm-up.
- No line has a value while one of its inputs has none. After a restore, this relies on each line still having the inputs that the plan gave it, which is only tested.
- Every value in a report is within ±1e140, and so is never infinite or NaN. For averages and deviations, that's because each value is [checked at run time](#whats-checked-at-run-time).

Crossings:
- A watch reports every crossing that the rules for [margins](#margins) and [quiet times](#quiet-times) give from the values shown, and no other. Its sides and held crossings are just what those rules give, too.
- With no margin and a quiet time of 0, it reports one exactly when a final reading shows the lines in the opposite order from the last final reading at which they differed. That a watch with no quiet time gets one of 0 is only tested.
- Once a watch has a side, that side changes exactly when the watch reports a crossing, and to that crossing's direction.
- A final report that shows the line above the other by more than the margin has the side up, or else an upward crossing held. The same goes for one below.
- Upward and downward crossings alternate, whatever the margin and the quiet time are.
- A report with an upward crossing, even a pending one, shows the line above the other. One with a downward crossing shows it below.
- After a crossing, no other is reported or pending until as many final readings as the quiet time have passed.
- In a network that's started afresh, a margin that shows 0 at every reading gives the same crossings as none.

Plans:
- Warm-ups are as in the table, and reaches are as described below it.
- A plan refuses a line for the reasons under [Planning](#planning) and no others, and is then unchanged. The `PlanError` names a reason that applies. It and `BadReading` hold the very number that was refused, if they hold one.
- A network and its reports accept every line and watch that the plan had when the network started.

Saves, under any plan:
- Restoring never panics, whatever the bytes are.
- A save that's cut short, added to at its end or changed in any one byte is refused. A changed byte is never taken for an unknown version.
- A restored network has the saved count of final readings, and no line has more readings left than its warm-up in the plan.
- A line that a restore treats as new starts empty, with the readings left that the table gives.
- A restore counts no line as left out exactly when it matched every saved line with one of the plan's, and likewise for the saved watches. Making those matches is only tested, and so are the counts above 0 and their way into `network.left_out`.

**What a restore carries over is only tested:** that a true save is accepted, that just the right lines and watches are kept, that they carry on exactly where they were, and that a new watch has no side and isn't quiet. So the rules for crossings and sides are proved from one restore to the next, and tested across them.

**The lines' formulas are only tested,** apart from two pieces. An exponential weight is proved to be 2 / (n + 1) to 15 digits at every period, and values are proved to leave a window in the order that they came, only once it's full.

## What's checked at run time
- Each value of an average or a deviation is held to its line's reach, which rounding could pass by a last digit. A bug that made one NaN, or more than twice that reach, would panic in `feed`, before the network changed.
- A line or a watch is one that its plan has given out. That's judged by its place and by a 64-bit hash of how it was made.
- A period is at least 1, and no count overflows.

## What's only tested
Besides what's named above, these are only tested:
- Each line is worked out from the inputs that it was given.
- The check on an average's or a deviation's value never panics, even after a forged save.
- The hash tells different lines and watches apart.
- A save keeps within its size, its bytes are always the same, and a restore takes time and memory in proportion.

tests/accuracy.tests compares the averages and the deviation with exact arithmetic, at every power of 2 from 5e-324 to 2e139. It uses steady runs, values that differ only in their last digits, noise, climbs, spikes and mixed sizes. At some of those sizes it tries periods of up to 1,100. It allows these errors, where a *last place* is the gap between neighboring F64s:

| Line | Error, against the values that its source showed |
|-|-|
| Simple, weighted | Under 1 last place. So a steady figure averages to exactly itself, and a spike leaves nothing behind |
| Exponential, adaptive | Under 1 last place, plus 2^-48 of each earlier move, which fades as that move does. A figure that was always steady averages to exactly itself |
| Deviation | Under 2 last places. A steady figure's is exactly 0 |

- test/long_run.stet runs 3.6 million readings at periods of 7 and 1,000,000, and expects exact values on a climb before and after a stretch of wild ones.
- tests/model.tests compares generated networks, at short periods, with the textbook formulas, and tries each of their lines as a margin, against the gap that a difference line shows. It does the same for quiet times, with and without a margin.
- tests/margins.tests has examples of each rule for margins, the MACD's climb, and margins from 5e-324 to 5e139.
- tests/quiet_times.tests has examples of each rule for quiet times, and holds a save from before there were any and one in version 2.
- tests/overloads.tests has examples of sides and held crossings, through warm-ups and restarts.
- tests/mixups.tests uses lines and watches with plans that differ from their own in one kind, input, number, margin or quiet time. It also checks that two plans share a line exactly when a restore would keep it, for numbers that differ only in their signs or last bits.
- tests/overflow.tests takes each kind of line up to the limit of 1e140, and tries to pass it.
- tests/saves.tests has examples of each rule for saves. tests/model.tests also restores under a run of changing plans, and compares every line and watch with a model, and each kept one bit for bit with the network that was saved. smoothers/memory.tests rebuilds each kind of average before every value, at every size.
- tests/left_out.tests has examples of what a restore leaves out, and tests/model.tests checks the counts at each change of plan.
- snapshot.tests forges saves with good checksums, and holds a save that later builds have to read.
- test/large_save.stet restores windows of a million values, a chain of 100,000 averages, a plan that has one long line 100,000 times, and 100,000 watches with different quiet times.

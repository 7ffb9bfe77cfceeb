# Reviews

## 2027-01-08, at da3d0ce
**No bug found.**

### What was tried
All of it went through a separate program that added the package as README.md says.
- 6,000 random runs, checked against a model in exact and 700-digit arithmetic: 3.8 million values and 177,000 crossings, reported or pending. They mixed every kind of line, repeated lines and watches, margins, quiet times up to the largest Int, ties, sizes from 5e-324 to 1e100, provisional and refused readings, and up to five restores under changed plans. Every crossing and count of readings left agreed, and every value was within README.md's errors.
- Saves from the build before quiet times, after 0 to 24 readings. They're the same bytes as today's, and carry on to the last bit.
- Saves cut short at each length, or doubled, which were all refused, and 100,000 forged ones with good checksums. 11,161 of those were accepted, and none panicked when it was fed and saved again.
- Periods up to the largest Int, full windows of 40 million values, and plans of 200,000 lines and watches. A reading takes the time that README.md says, and saving and restoring grow in proportion.
- README.md's examples, which print what it shows.

### For the owner to decide
Each of these follows README.md and NOTES.md, but could cost a user an alert or a save. The first four watch the readings against the constant 80.
1. **The quiet time after an all-clear can hide a whole overload.** With a quiet time of 10, the readings 95, 20, ten of 95 and then 20 report only "down" at reading 2. No call says that a watch is quiet, or that it held a crossing back.
2. **Changing a quiet time at a restart forgets the side,** as the ticket asks, and so does changing a margin. Save after 20, 20 with a quiet time of 2, and restore with 3: twenty readings of 95 report nothing. Save after 20, 95, 95, 95, restore the same way, and feed 20, 20, 95: the user hears "up" twice with no "down" between.
3. **A figure that starts over the threshold is never reported.** Neither 95, 95, 95 nor 80, 95, 95 has a crossing.
4. **A figure can stay over the threshold, but within the margin, for good.** With a margin of 5, a 20 and then twenty readings of 85 report nothing.
5. **With no margin, rounding alone makes crossings.** README.md's MACD crossed 3,159 times on the steady climb 100 + 0.01 × i, for i below 5,000. Its suggested margin stopped them all.
6. **Going back to an older build can lose every line's history.** Once one watch with a quiet time has a side, that build refuses the whole save as version 2.
7. **A forged save is believed.** With a 6 in a window changed to 6000 and the checksum redone, the mean of 3, 6, 9 came out as 2004.

Harmless, but uneven: a restore tells 0 from -0, and a `Line` doesn't. One plan's `constant(0.0)` reads another's `constant(-0.0)` in the same place with no panic, and shows -0.

### What's called proved
Each of these slips, made in a scratch copy, left all 157 claims proved. The tests caught all three, and README.md now lists them as only tested.
- A watch that's given no quiet time gets one of 1. README.md called "a quiet time of 0 gives the same crossings as none" proved.
- A restore turns a kept scaled line into a constant, which then shows a value while its input has none. README.md called that impossible by proof, "restored or not", but after a restore the law is about the inputs that the restore gave the line.
- A watch on a new line starts with a side, and quiet.

## 2027-01-08, at 0ad1713
**No bug found.** This review looked where the one above didn't.

### What was tried
All but the package's own release went through a separate program.
- Other targets. 4,000 random networks, with restores and sizes from 5e-324 to 1e100, gave the same values, crossings and save bytes natively and as JavaScript, and so did 1,000 of them as Wasm. No other processor was tried.
- Threads. Networks that were restored from one plan and save, or copied from one network, gave the same answers in parallel as one at a time.
- Ties. 3,000 runs of whole numbers had 94,307 exact ties between a simple and a weighted average, and every crossing agreed with integer arithmetic. In 1,500 more, negating the readings and swapping a watch's lines, or scaling the readings by a power of 2, changed no crossing, and changed the averages in just that way.
- Long runs. A weighted average and a deviation each had 2.2 billion readings, and matched a fresh network exactly at all 219 checks. A weighted average of 140,000,001 values gave the known answer after a save of 1.1 GB was restored.
- About 50 saves forged by hand, with good checksums: counts near 2^64, nesting millions deep, repeated keys, a line that's its own input, sums that overflow, and 400,000 keys in patterns that would upset a weak hash. None panicked, and the slowest, of 9.5 MB, took 0.12 s.
- Times. A period of 100,000 costs no more than one of 2. On a busy machine they were near README.md's, except that a weighted average of wildly mixed sizes took 0.55 µs, where it says about 0.3.
- `stet release` of the package, and of a program that adds it. Both pass.

### For the owner to decide
These add to the seven above. Each follows README.md, but could cost a user an alert. The first four watch for a crossing of the constant 80.

8. **Changing a period at a restart can hide an overload for good.** Save `simple(readings, 60)` after a hundred readings of 20, and feed two hundred of 95. Under the same plan it crosses up at 149. With a period of 30 it never does: the line starts empty, though the save held enough values, and is already above when it first shows.
9. **Changing a threshold at a restart forgets the side too.** Save that average after a hundred readings of 75, and lower the constant to 70. Two hundred readings of 95 then report nothing, though they pass both the old threshold and the new.
10. **A restore under the wrong plan succeeds, and doesn't say what it dropped.** Restore the save in 8 under an empty `Plan()`, save that, and go back to the right plan. `final_count` is still 100, but the window and the side are gone, and the readings of 95 report nothing. A program that overwrites its one save can't get them back.
11. **A crossing while the margin warms up is lost, not late.** With `deviation(readings, 20)` as the margin, five readings of 20 and then a hundred of 95 report nothing. With no margin they cross up at 6.
12. **With the suggested margin, rounding still decides whether the first real move is reported.** README.md's MACD was given 100 readings that climb by a cent, and then five of 10. It crosses down at 101 if the climb starts from 100, and not at all if it starts from 50.

Item 5 also reaches plain averages of ordinary prices. On a random walk of 200,000 steps of at most a cent, `simple` at 5 and at 20 crossed 12,349 times in whole cents, and 12,371 times in dollars. The suggested margin made the two agree.

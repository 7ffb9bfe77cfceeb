# Reviews

## 2027-01-08, at da3d0ce
**No bug found.**

### What was tried
All of it went through a separate program that added the package as README.md says.
- 6,000 random runs, checked against a model in exact and 700-digit arithmetic: 3.8 million values and 177,000 crossings, reported or pending. They mixed every kind of line, repeated lines and watches, margins, quiet times up to the largest Int, ties, sizes from 5e-324 to 1e100, provisional and refused readings, and up to five restores under changed plans. Every crossing and count of readings left agreed, and every value was within README.md's errors.
- Saves from the build before quiet times, after 0 to 24 readings. They're the same bytes as today's, and carry on to the last bit.
- Saves cut short at each length, or doubled, which were all refused, and 100,000 forged ones with good checksums. 11,161 of those were accepted, and none panicked when it was fed and saved again.
- Periods up to the largest Int, full windows of 40 million values, and plans of 200,000 lines and watches. A reading takes the time that README.md says, and saving and restoring grow in proportion.
- README.md's examples, which print what it shows.

### For the owner to decide
Each of these follows README.md and NOTES.md, but could cost a user an alert or a save. The first four watch the readings against the constant 80.
1. **The quiet time after an all-clear can hide a whole overload.** With a quiet time of 10, the readings 95, 20, ten of 95 and then 20 report only "down" at reading 2. No call says that a watch is quiet, or that it held a crossing back.
2. **Changing a quiet time at a restart forgets the side,** as the ticket asks, and so does changing a margin. Save after 20, 20 with a quiet time of 2, and restore with 3: twenty readings of 95 report nothing. Save after 20, 95, 95, 95, restore the same way, and feed 20, 20, 95: the user hears "up" twice with no "down" between.
3. **A figure that starts over the threshold is never reported.** Neither 95, 95, 95 nor 80, 95, 95 has a crossing.
4. **A figure can stay over the threshold, but within the margin, for good.** With a margin of 5, a 20 and then twenty readings of 85 report nothing.
5. **With no margin, rounding alone makes crossings.** README.md's MACD crossed 3,159 times on the steady climb 100 + 0.01 × i, for i below 5,000. Its suggested margin stopped them all.
6. **Going back to an older build can lose every line's history.** Once one watch with a quiet time has a side, that build refuses the whole save as version 2.
7. **A forged save is believed.** With a 6 in a window changed to 6000 and the checksum redone, the mean of 3, 6, 9 came out as 2004.

Harmless, but uneven: a restore tells 0 from -0, and a `Line` doesn't. One plan's `constant(0.0)` reads another's `constant(-0.0)` in the same place with no panic, and shows -0.

### What's called proved
Each of these slips, made in a scratch copy, left all 157 claims proved. The tests caught all three, and README.md now lists them as only tested.
- A watch that's given no quiet time gets one of 1. README.md called "a quiet time of 0 gives the same crossings as none" proved.
- A restore turns a kept scaled line into a constant, which then shows a value while its input has none. README.md called that impossible by proof, "restored or not", but after a restore the law is about the inputs that the restore gave the line.
- A watch on a new line starts with a side, and quiet.

# Notes

## Rules that must always hold
1. Revisions leave no trace: any number of provisional readings followed by a final one leaves exactly the state that the final one alone would. A provisional reading shows the values that it would show if it were final, and has the crossing that it would make as pending.
2. No line, kept or new, shows a value before its inputs have warmed up, and each shows one from the very reading that its count of readings left names. In a network that was started afresh, that's its warm-up.
3. Upward and downward crossings alternate, whatever a watch's margin and quiet time are, and across any number of restores that keep the watch. A watch gives the sides, crossings and held crossings that these rules give from the values shown, and no others:
   - Only final readings count, and only once both lines and the margin have warmed up. A final report gives the side after its reading, and a provisional one the side as it stood before.
   - The first reading at which the lines differ at all sets the watched line's side, even within the margin. That's no crossing, and until then the side is none. After it, the side changes exactly when the watch reports a crossing, and to that crossing's direction.
   - The gap is the watched line minus the other, as a difference line would show it. A line that's below crosses up when the gap is more than the margin, and one that's above crosses down when it's less than minus the margin. The margin is any line of the plan, taken at the same reading and without its sign, or 0 if there's none.
   - After it reports a crossing, the watch is quiet for as many final readings as its quiet time, which is 0 if it has none. Nothing else starts a quiet time.
   - At a quiet reading, the crossing that the watch would have reported is given as held instead. So a line that went across meanwhile crosses at the first reading after the quiet time if it's still past the margin then, and not at all if it has come back.
4. A reading beyond ±1e100 is refused, as are NaN and the infinities. One that's refused changes nothing, and one that's accepted never makes a line infinite or NaN.
5. Each average is what its formula says, however long it has run, and the adaptive one's is Kaufman's. A steady figure averages to exactly itself, and a spike that has left a window leaves nothing behind.
6. A line or a watch never reads a different one, whichever plan, network or report it's used with, and even as a margin. Two lines are the same if they're of the same kind, with the same numbers, from the same inputs in the same order, all the way back to the readings. Two watches are the same if they have the same line, other line, margin and quiet time, or likewise none.
7. A restore keeps each line and watch that's the same as a saved one, and says what it left out. Places and repeats in either plan don't matter.
   - On any later readings, provisional or final, what's kept answers exactly as it would have without the save and the restore, to the last bit. So a watch keeps its side and what's left of its quiet time.
   - Any other line is new, and sees only what its inputs show after the restore. Any other watch is new, has no side and isn't quiet.
   - Whatever the plan leaves out is forgotten, and is counted, whenever the save was made. Repeats count once, each of a pair of bands is a line, and a watch that had no side isn't counted.
8. A save depends only on the plans and final readings that the network has had, and works on any machine and in every later version of the package. It takes at most 10 bytes for each value in a window, plus 1,000 for each line and watch.
9. Bytes that aren't a save, or were cut short, added to or changed, are refused, and an unknown version is told apart from damage. Bytes forged to pass the checksum are refused, or give a network that never panics on a reading and never shows an infinite or NaN value. Restoring never panics, and takes time and memory in proportion to the save and the plan.

## Other rules
- An adaptive average starts from the source's value just before its own first one.
- If an adaptive average's source stood still for the whole period, it moves at its fast speed.
- A line's reach is 1e100 for the readings, a constant's own size, and the source's reach for an average or a deviation. Scaling multiplies it, a sum or a difference adds the two, and a band's is the middle's plus width × the spread's.
- A refusal of a number or a reading holds the very number that was refused.
- As a constant or a factor, 0 and -0 are different numbers, since their lines differ in a bit. The two bands of width 0 are different lines too. A band's width has no sign, so bands of width 2 and -2 are the same lines.
- A network's counts of what was left out are those of the restore that made it, however many readings it has had since. They aren't saved, and they're 0 in a network that was started afresh.
- A new line's readings left after a restore are as in README.md's table of warm-ups, where w is the most that any of its inputs has left, and at least 1. `plan.warm_up` still answers for a network that's started afresh.
- A save whose count of final readings is over 2^55 is taken for damaged, which leaves a forged count no way to overflow.

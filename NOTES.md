# Notes

## Open questions
None.

## Rules that must always hold
1. Revisions leave no trace: any number of provisional readings followed by a final one leaves exactly the state that the final one alone would.
2. No line, kept or new, shows a value before its inputs have warmed up, and each shows one from the very reading that its count of readings left names. In a network that was started afresh, that's its warm-up.
3. Upward and downward crossings alternate, whatever a watch's margin and quiet time are, and across any number of restores that keep the watch. A watch reports every crossing that these rules give from the values shown, and no other:
   - It ignores every reading until both lines and its margin have warmed up.
   - From then on, the first final reading at which the lines differ at all sets the watched line's side, even within the margin. That's no crossing, and after it only a crossing changes the side.
   - The gap is the watched line minus the other, as a difference line would show it. A line that's below crosses up when the gap is more than the margin, and one that's above crosses down when it's less than minus the margin. A gap of exactly the margin isn't enough.
   - The margin is any line of the plan, taken at the same reading and without its sign. With no margin any gap counts, just as with the constant 0.
   - After it reports a crossing, it reports none at as many final readings as its quiet time, so at least that many lie between any two of its crossings. Nothing else starts a quiet time, and only final readings use one up. A quiet time of 0 is the same as none.
   - Its side doesn't change while it's quiet. So a line that went across meanwhile crosses at the first reading after the quiet time if it's still past the margin then, and not at all if it has come back.
4. Only a final reading reports a crossing. A provisional reading shows the values that it would show if it were final, and has the crossing that it would make as pending.
5. A reading beyond ±1e100 is refused, as are NaN and the infinities. One that's refused changes nothing, and one that's accepted never makes a line infinite or NaN.
6. Each average is what its formula says, however long it has run, and the adaptive one's is Kaufman's. A steady figure averages to exactly itself, and a spike that has left a window leaves nothing behind.
7. A line or a watch never reads a different one, whichever plan, network or report it's used with. That goes for a line that's given as a margin, and watches that differ only in their margins or their quiet times are different watches.
8. Saving and restoring leaves no trace on what's kept. On any later readings, provisional or final, every kept line and watch answers exactly as it would have without them, to the last bit.
   - A line is kept if the saved network had one of the same kind, with the same numbers, from the same inputs in the same order, all the way back to the readings. A watch is kept if the saved network had one with the same line, other line, margin and quiet time, or likewise none. It keeps its side and what's left of its quiet time. Places and repeats in either plan don't matter.
   - Any other line is new, and sees only what its inputs show after the restore. Any other watch is new, has no side and isn't quiet. Whatever the plan leaves out is forgotten.
9. A save depends only on the plans and final readings that the network has had, and works on any machine and in every later version of the package. It takes at most 10 bytes for each value in a window, plus 1,000 for each line and watch.
10. Bytes that aren't a save, or were cut short, added to or changed, are refused, and an unknown version is told apart from damage. Bytes forged to pass the checksum are refused, or give a network that never panics on a reading and never shows an infinite or NaN value. Restoring never panics, and takes time and memory in proportion to the save and the plan.
11. Once a watch has a side, that side changes exactly when the watch reports a crossing, and to that crossing's direction. Every report gives the side that rule 3 sets, or none until there is one: after the reading if it's final, and as it stood before if it's provisional.
12. A quiet time hides nothing. At each final reading in one, the report gives as held the crossing that the watch would have reported there if the quiet time were over. No other reading has one held, and that includes every provisional one. A held crossing changes no side, and starts no quiet time.
13. A restore says how many saved lines and watches the plan doesn't keep, whenever the save was made. So it says that it left nothing out exactly when it kept every saved line, and every saved watch that had a side. Repeats of one line or watch count once, each of a pair of bands is a line, and a watch that had no side isn't counted.

## Other rules
- An adaptive average starts from the source's value just before its own first one.
- If an adaptive average's source stood still for the whole period, it moves at its fast speed.
- A network keeps the plan as it was when the network started. Lines that are added later are only in later networks.
- Only the newest reading can be revised, and only until it's final.
- To a restore, and to a line that's used with another plan, 0 and -0 are different numbers for a constant or a factor, since their lines differ in a bit. The two bands of width 0 are different lines too. A band's width has no sign, so bands of width 2 and -2 are the same lines.
- A network's counts of what was left out are those of the restore that made it, however many readings it has had since. They aren't saved, and they're 0 in a network that was started afresh.
- Bytes that don't begin with a save's first four are "not a save", even if they once were one.
- A save is in version 1 of the format, which the package could read before it had quiet times, unless a watch with a quiet time has a side. Then it's in version 2.

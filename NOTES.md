# Notes

## Open questions
- **Should a gap that's only rounding count as a crossing?** SPEC.md gives no tolerance, so any gap counts. On a price that climbs from 100 by a cent at a time, README.md's MACD and its signal line are level on paper, but cross 2,705 times in 5,000 readings, by about 1e-14. The alternative is a margin on each watch, which a line has to pass to have crossed. Crossings would still alternate, but a real one within the margin would be late or missed, and the right margin depends on the size of the readings. README.md shows a way around it with bands.
- **Does a provisional reading report a crossing?** SPEC.md wants crossings to alternate, and a provisional one can be taken back or repeated. So only a final reading reports a crossing. A provisional reading shows the one that it would make as *pending*.
- **Which adaptive average?** SPEC.md names none. It's Kaufman's (KAMA).
- **May a reading be any F64?** SPEC.md gives no range, but one huge reading would turn sums and squares infinite, and could do so long after it was accepted. So a reading beyond ±1e100 is refused, as are NaN and the infinities.

## Rules that must always hold
1. Revisions leave no trace: any number of provisional readings followed by a final one leaves exactly the state that the final one alone would.
2. No line shows a value before its inputs have warmed up, and every line shows one from the very reading that its warm-up names.
3. Upward and downward crossings alternate. They follow the values that are shown: none is reported unless those change order, and no such change is missed.
4. A provisional reading shows the values that it would show if it were final.
5. A reading that's refused changes nothing, and one that's accepted never makes a line infinite or NaN.
6. Each average is what its formula says, however long it has run. A steady figure averages to exactly itself, and a spike that has left a window leaves nothing behind.
7. A line or a watch never reads a different one, whichever plan, network or report it's used with.

## Other rules
- An adaptive average starts from the source's value just before its own first one.
- If an adaptive average's source stood still for the whole period, it moves at its fast speed.
- A network keeps the plan as it was when the network started. Lines that are added later are only in later networks.
- Only the newest reading can be revised, and only until it's final.

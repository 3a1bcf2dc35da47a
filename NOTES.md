# Notes

## Open questions
None.

## Rules that must always hold
1. Tightening never removes a minute that belongs to a workable schedule.
2. Every reported conflict lists requirements whose numbers really contradict one another.
3. Bounds derived from a withdrawn requirement never constrain the new round.
4. If we're told that we can make it, we can: every minute of every final window belongs to a workable schedule.
5. Lost, repeated and reordered messages may delay the answer, but never change the windows, or whether there's a conflict.
6. We're never told that we can make it, or offered a minute, on a schedule that puts B before A while `B at most D after A` is in force.
7. A conflict shows each gap in words that, written back into an order, mean the same limits.
8. A plan works: with its printed numbers the order is workable, at every minute of its windows, and nothing has given more than it's allowed.
9. Among plans that use whole blocks, a plan uses the least of the last allowance, then the least of the one before it, and so on, whatever the network does.
10. We're told that there's no plan only when there's none.
11. An allowance that comes in blocks is only ever used in whole blocks.
12. An order without blocks, or with only blocks of `1m`, gets exactly the answer that it got before there were blocks.
13. A line with a `#` inside a word, outside a comment, or with a leading zero in a time's days, is never answered.

## Other rules
- Both ends of every range are included.
- A step's hours are one unbroken stretch, which may cross midnight. They don't come round daily, so a truck at `09:00+1` conflicts with hours of `06:00 to 18:00`.
- A step happens in one minute, such as a handoff, and its work is part of the gap to the next step. If work has to end within the hours too, write its start and its end as two steps.
- Any requirement can be changed, added or withdrawn, except that a step always has hours.
- Any one conflict may be reported, and the network's seed may decide which. Its "miss by" is about the listed requirements alone.
- An order has no size limit. Memory grows with the square of the longest chain, and the speed and memory that README.md gives will do.
- The order in which steps are listed requires nothing of their times. But a step talks to those listed next to it, as well as those it shares a gap with, so that a round or a conflict reaches everyone.
- Both steps of a gap are told of a change to it in the same tick.
- Any change starts a fresh round, even one that repeats the same numbers. Each node counts rounds for itself, so changes at different steps may share a round.
- Only the state after the last change is answered. A conflict that a change mended shows only in the trace.
- A range that ends before it starts, or a gap from a step to itself, is a mistake in the order, and not a conflict.
- A line ends with LF or CR LF. A comment with text after any other line break, such as a bare CR, is a mistake in the order.
- White space is a space, a tab, a form feed or a CR. Anything else, such as a no-break space, is part of a word, so a comment can't start right after it.
- A time or a duration can be up to a billion minutes, and a tick up to 2^56. Loss stops at 99%, since nothing would settle at 100%, and the average delay at 100 ticks.
- A delivered message may leave a copy on the network, which can be lost, late or repeated in its turn. Repeats stop at 99%, since no message would ever leave at 100%.
- An allowance or a block is a duration like any other, so one of over a billion minutes is a mistake in the order.
- An allowance applies even if its end can't move, as with `0m`, a block that there's no room for, or `shorter` on an `at most` gap, whose lower limit is `0m`. So a "No" is then still followed by a plan or a remaining conflict.
- A time has no `shorter` or `longer` end, and a gap has no `earlier` or `later` one. So if a `change` turns one into the other, its old allowances don't apply, unless another turns it back.
- If several `at` or `exactly` requirements could each move whole by their blocks, but not together, those whose allowances are listed first do.
- A plan is worked out after the run, with no message lost or late. None of that is traced or counted, and the network's options don't decide which remaining conflict is shown.

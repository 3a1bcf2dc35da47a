# Notes

## Rules that must always hold
1. Tightening never removes a minute that belongs to a workable schedule.
2. Every reported conflict lists requirements whose numbers really contradict one another.
3. Bounds derived from a withdrawn requirement never constrain the new round.
4. If we're told that we can make it, with the order's own numbers or with a plan's printed ones, we can: every minute of every printed window belongs to a workable schedule.
5. Lost, repeated and reordered messages may delay the answer, but never change the windows, whether there's a conflict, or the plan.
6. We're never told that we can make it, or offered a minute, on a schedule that puts B before A while `B at most D after A` is in force.
7. A conflict shows each gap in words that, written back into an order, mean the same limits.
8. A plan uses each allowance only in whole blocks, and never more of it than is allowed. Among such plans, it uses the least of the last allowance, then the least of the one before it, and so on.
9. We're told that there's no plan only when there's none.
10. A line with a `#` inside a word, outside a comment, or with a leading zero in a time's days, is never answered.

## Other rules

### Orders
- Both ends of every range are included.
- A step's hours are one unbroken stretch, which may cross midnight. They don't come round daily, so a truck at `09:00+1` conflicts with hours of `06:00 to 18:00`.
- A step happens in one minute, such as a handoff, and its work is part of the gap to the next step. If work has to end within the hours too, write its start and its end as two steps.
- The order in which steps are listed requires nothing of their times. But a step talks to those listed next to it, as well as those it shares a gap with, so that a round or a conflict reaches everyone.
- A line ends with LF or CR LF. A comment with text after any other line break, such as a bare CR, is a mistake in the order.
- White space is a space, a tab, a form feed or a CR. Anything else, such as a no-break space, is part of a word, so a comment can't start right after it.

### Changes and the network
- Any requirement can be changed, added or withdrawn, except that a step's hours can only be changed.
- Any change starts a fresh round, even one that repeats the same numbers. Each node counts rounds for itself, so changes at different steps may share a round.
- Only the state after the last change is answered. A conflict that a change mended shows only in the trace.
- A delivered message may leave a copy on the network, which can be lost, late or repeated in its turn.

### Plans
- An allowance applies even if its end can't move, as with `0m`, a block that there's no room for, or `shorter` on an `at most` gap, whose lower limit is `0m`. So a "No" is then still followed by a plan or a remaining conflict.
- A time has no `shorter` or `longer` end, and a gap has no `earlier` or `later` one. So if a `change` turns one into the other, its old allowances don't apply, unless another turns it back.
- If several `at` or `exactly` requirements could each move whole by their blocks, but not together, those whose allowances are listed first do.
- The messages that work out a plan aren't counted, and the network's options don't decide which remaining conflict is shown.

### Limits
- An order has no size limit. Memory grows with the square of the longest chain, and the speed and memory that README.md gives will do.
- A time or a duration, including an allowance or a block, can be up to a billion minutes, and a tick up to 2^56. More is a mistake in the order.
- Loss and repeats stop at 99%, since at 100% nothing would settle, or no message would ever leave. The average delay stops at 100 ticks.

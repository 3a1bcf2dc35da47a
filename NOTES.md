# Notes

## Open questions
- **Can a step's hours have a break in them?** Here they're one unbroken stretch, which may cross midnight. With breaks, an earliest and a latest time would no longer describe a workable range.
- **Does a step take time?** Here it happens in one minute, such as a handoff, and the work is part of the gap to the next step. If work has to end within the hours too, write its start and its end as two steps.
- **Can anything but a departure change?** Here any requirement can be changed, added or withdrawn, except that a step always has hours.

## Rules that must always hold
1. Tightening never removes a minute that belongs to a workable schedule.
2. Every reported conflict lists requirements whose numbers really contradict one another.
3. Bounds derived from a withdrawn requirement never constrain the new round.
4. If we're told that we can make it, we can: every minute of every final window belongs to a workable schedule.
5. Lost, repeated and reordered messages may delay the answer, but never change the windows, or whether there's a conflict.

## Other rules

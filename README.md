# Can We Still Make It

Picking, packing, chilled storage and trucking run on separate systems, and each knows only its own hours and the permitted gaps to its neighbors. This command simulates them telling each other the earliest and latest times that are still possible, over a network that loses, reorders and repeats messages. It prints a workable window for every step, or a chain of requirements that can't all hold. If it's told what may give, it follows a "No" with the least that has to.

## Running it

`stet build` writes the program to tmp/main.

    $ tmp/main examples/groceries.order
    Yes, we can still make it.

    step     earliest  latest  slack
    pick     07:30     10:00   2h30m
    pack     07:50     10:20   2h30m
    chill    08:00     10:30   2h30m
    truck    11:00     11:00   0m
    deliver  12:30     13:00   30m

    Settled in round 1 at tick 45. Messages: 41 delivered, 13 lost.

Any minute of a window can be made to work, though choosing one may narrow the other windows. Now the truck is put back an hour, while the nodes are still talking:

    $ (cat examples/groceries.order; echo 'tick 5 change departure: truck at 12:00') | tmp/main
    No. These requirements can't all hold, and miss by 30m.

    line 17  departure: truck at 12:00                    so truck is no earlier than 12:00
    line 12  driving: deliver 1h30m to 2h30m after truck  so deliver is no earlier than 13:30
    line 16  promise: deliver by 13:00                    but deliver is due by 13:00

    Settled in round 2 at tick 46. Messages: 55 delivered, 16 lost.

`--loss PERCENT` (20), `--delay TICKS` (3, on average), `--repeat PERCENT` (0) and `--seed N` (1) set the network. `--trace` prints every message, such as this conflict that arrives after its cause was withdrawn:

    $ tmp/main examples/later-truck.order --trace --seed 3 --delay 2 | grep outdated
    tick 5    outdated   pack -> truck: #2, round 1, conflict of lines [1, 3, 4]

The exit code is 0 for windows, 1 for a conflict, even if a plan follows it, 2 for a bad order or option, and 3 if the answer couldn't be written. If its reader goes away, as with `| head`, it's 141.

## Writing an order

| Line | Meaning |
|-|-|
| `step pack 07:00 to 12:00` | A step and its hours. It has to come before any line that names it. |
| `promise: deliver by 13:00` | A named limit on one step. The others are `at 13:00`, `from 13:00` and `from 13:00 to 14:00`. |
| `picking: pack 20m to 1h30m after pick` | A named gap between any two steps. It can also be `at least 20m` or `exactly 1h`. |
| `packing: chill at most 20m after pack` | The same as `0m to 20m`, which is how a conflict or the trace shows it. Chilling may be in the same minute as packing, but never before it. |
| `billing: invoice by 2h after truck` | A gap with no lower limit. Unlike `at most 2h`, it also lets the invoice come any time before the truck. |
| `tick 5 change promise: deliver by 14:00` | Replaces a requirement during the run. `change step pack 08:00 to 12:00` replaces a step's hours. |
| `tick 8 add recall: pick from 09:00` | Adds one. |
| `tick 9 withdraw promise` | Withdraws one. |
| `allow promise 6h later` | Says what may give after a "No", and how far. |
| `allow promise 6h later in blocks of 15m` | The same, but only a quarter of an hour at a time. |

`06:00+1` is on the next day. All times are on one clock, and `+` never means a time zone. Days with a leading zero, as in `13:00+01`, `13:00+0100` or `13:00+00`, are a mistake in the order, but `+10` and `+1000` count days.

`#` starts a comment, at the start of a line or after white space. If a line's first `#` touches the word before it, as in `promise#2` or `13:00#note`, that's a mistake in the order.

Changes come last, in order. A tick is the network's unit of time, and has nothing to do with the schedule's minutes.

## Saying what may give

Put the truck back to 16:00, and mending one conflict only shows the next. List what may give, with the most willing first, and you get the whole plan:

    $ cat examples/groceries.order - <<END | tmp/main
    allow promise 6h later
    allow pack hours 2h later
    allow pick hours 3h later
    allow cooling 1h longer
    tick 5 change departure: truck at 16:00
    END
    No. These requirements can't all hold, and miss by 4h30m.

    line 21  departure: truck at 16:00                    so truck is no earlier than 16:00
    line 12  driving: deliver 1h30m to 2h30m after truck  so deliver is no earlier than 17:30
    line 16  promise: deliver by 13:00                    but deliver is due by 13:00

    Settled in round 2 at tick 46. Messages: 55 delivered, 16 lost.

    We can make it if these give:

    line 16  promise: deliver by 17:30             4h30m later
    line 3   pack hours: pack from 07:00 to 12:50  50m later
    line 2   pick hours: pick from 06:00 to 12:30  2h30m later

    step     earliest  latest  slack
    pick     12:30     12:30   0m
    pack     12:50     12:50   0m
    chill    13:00     13:10   10m
    truck    16:00     16:00   0m
    deliver  17:30     17:30   0m

The plan uses the least that it can of the last allowance, then of the one before it, and so on, so here the cooling doesn't give at all. Each row has the line that last set a requirement, its new numbers and the amount used. One whose two ends were equal, as with `at` or `exactly`, moves whole, unless a block would carry it too far (see below).

- For times and hours, `earlier` moves the start and `later` the end. For gaps, `shorter` moves the lower limit and `longer` the upper. An end stops at `00:00` on the first day, at `0m`, and at a billion minutes.
- An `allow` line may stand anywhere that its requirement is in force, even among the changes, and starts no round. The requirement has to have that end, and no other allowance in that direction.
- An allowance outlasts a `change`, and counts from the final numbers. It doesn't apply if the final requirement has no such end. A `withdraw` ends it for good.
- **If you carry out a plan, reduce its `allow` lines.** After a `change` to the plan's numbers, each allowance is offered afresh. So a promise that was allowed `1h later`, and has been put back that hour, may be put back another.
- Any `allow` line may end with `in blocks of 30m`, or another duration of at least `1m`, which is the same as leaving it out. The allowance has to be a whole number of blocks, as `0m` is.
- A plan uses whole blocks, or none, counted from the requirement's final numbers and not from the hour: in blocks of `15m`, a promise of `13:10` goes to `13:25`, then `13:40`. When a block is more than enough, an allowance that's listed before it may give less.
- A block that would take an end past where it stops can't be used. "Used in full" means with every block that can be.
- A block can carry an `at` or an `exactly` past every minute that works. Then only the allowed end moves, and the row is a range. If `truck at 12:00` gives a block of `1h`, but its hours start at 11:15, the row says `truck from 11:00 to 12:00`, and the windows say which of those minutes work. Blocks measure what's booked, so the step itself may fall between them.

If there's no plan, you're told "Even with every allowance used in full, these can't all hold", and shown one remaining conflict, with each requirement widened as far as it's allowed. After a "Yes", or if no allowance applies, nothing is added.

## How it works

Each node follows the rules in [src/node.stet](src/node.stet):

- It reports its window to its neighbors whenever that changes, and repeats the report until it's acknowledged.
- It tightens its window by each report from its own round. Every bound carries the chain of requirements that it came from, so an empty window, or a bound that comes back round tighter, is its own explanation.
- When one of its own requirements changes, it starts the next round, and the others join when they hear of it. A node that enters a round forgets every bound and conflict, and ignores reports from earlier rounds.

The simulator stops when all the changes have happened and every node's latest report has been acknowledged.

To find a plan, [src/plan.stet](src/plan.stet) asks fresh nodes whether the order is workable with every allowance used in full. If so, it takes one of their schedules as a draft ([src/draft.stet](src/draft.stet)), and cuts each allowance back, last first, adjusting the draft to fit. Fresh nodes then find the plan's windows. Those nodes follow the same rules, but take turns along their gaps, lose no message, and aren't traced.

## What's proved

These hold for any order and any changes, whichever messages are lost, repeated or reordered. They rely on both steps of a gap being told of a change to it at once, as the simulator does.

- **No workable minute is removed.** At every moment, each node in the newest round has a window that holds its step's time in every workable schedule. So do the final windows. A node that hasn't yet heard of the newest round can still hold and take in old bounds, even after a change of its own.
- **Every reported conflict is real.** The requirements that it lists are all in force, and no schedule meets them all.
- **A withdrawn requirement never constrains the new round.** Every bound and conflict that a node holds in the newest round adds up from requirements that are in force.
- **If we're told that we can make it, we can.** Every minute of every final window belongs to a workable schedule.
- **The network never changes the answer.** Any two runs of an order that finish give the same windows, or else both give a conflict, though perhaps not the same one.
- **When the nodes go quiet, they've finished.** Unless a report is from an earlier round, a node takes in all that it and the node's own requirements imply, and hearing it again changes nothing. Once every latest report is acknowledged, all the nodes are in the same round. Either none has anything left to tighten, or every one knows of a conflict.
- **A conflict is one loop, with nothing to spare.** Each requirement starts where the one before it ends, and no step is visited twice. Leave out any one, and the others that are listed can all hold. The order may still have another conflict, which may miss by more.
- **A conflict's numbers add up.** Each "no earlier than" follows from its own line and those above it, and "due by" from the last line alone. The last two are about the same step, and "miss by" is the difference between them.
- **A plan works.** With the numbers in its rows the order is workable, its windows hold just the minutes that belong to a workable schedule, and nothing gives more than it's allowed.
- **A plan uses whole blocks.** Each row's amount is a whole number of its allowance's blocks. An `at` or an `exactly` becomes a range only if its blocks are over `1m`, and moving it whole wouldn't work with the other rows. The minutes that work are then between two blocks, even if a plan that gives more could have moved it whole.
- **A plan is the least.** Any other plan in whole blocks uses more of the last allowance on which the two differ. The network's options play no part in it.
- **We're told that there's no plan only when there's none.** The remaining conflict is real, is one loop and adds up, as above, for the widened numbers.

Those proofs start from the order as it was read, and stop at the answer's numbers, before they're put into words. They say nothing of a run that panics or never ends. Of the reading, just five things are proved:

- An order has steps, and names no step that it doesn't have.
- No requirement has two allowances in the same direction.
- An order is refused if a `#` touches the word before it, outside a comment.
- A word whose days have a leading zero is never read as a time. That the order is then refused, wherever the time stands, is only tested.
- The requirement that's made from a gap's words, `B ... after A`, never lets B come before A, unless it's worded with `by`. Splitting a line into those words, and putting that requirement in the order, are only tested.

**Checked on every run:** every step has hours, a gap joins two different steps, no range ends before it starts, and an allowance is a whole number of its blocks. The parser refuses an order that breaks these, and the program would panic if one got past it.

**Only tested:**

- That the nodes do settle, without a panic. The tests run them over the simulated network, and over hostile ones that starve a node or hold messages back through several rounds. They compare thousands of verdicts with trying every schedule, and with a central solver.
- Reading the order, wording the answer, the trace and the exit codes. For thousands of random orders, a test works out each printed time, slack and "miss by" again from what the order said. Another writes gaps back into an order as they're shown, and gets the same limits.
- Which allowances apply: which end each direction names, whether the final requirement has that end, and that a `withdraw` ends an allowance. The proofs about plans, and about there being none, rely on that.
- That a plan is printed only after a "No". Thousands of plans are also compared with trying every plan, and their printed rows with what the order said, both with blocks and without.
- Which of two requirements moves whole, if they can't both.
- Speed. Scripts give ten seconds each to large orders that are listed in several ways, have an allowance on everything, or change everything at once.
- That the simulator loses, delays, reorders and repeats messages as it's asked to, and makes each change at its tick.

The owner has decided that tests are enough for settling, reading and wording.

An order of 1,000 steps in a line takes under a second on the default network. Every bound carries its whole chain, so 4,000 take about 16 s and 800 MB. Other networks can be much slower: the 1,000 take about 12 s with `--loss 0 --delay 1`, and minutes with `--loss 0 --repeat 99`.

A plan adds little to the time that its "No" takes. On the default network:

| Order | Time |
|-|-|
| 1,000 steps in a line, with 50 allowances or with 2,000 | 0.3 s, or 0.6 s if they're shuffled or every other one is listed first |
| 500 batches of a pick and a pack, listed either way, with 50 allowances | 0.4 s |
| 2,000 parcels on one truck, with an allowance on each promise | 0.1 s, or 0.2 s if they're all needed |
| 3,000 parcels on one truck, whose promises all change in one tick | 0.5 s |
| 4,000 steps in a line, in order or shuffled, with 50 allowances | about 16 s, nearly all for the "No" |

# Can We Still Make It

This command tells you whether an order can still be picked, packed, chilled and delivered on time. You list its steps, their hours, the permitted gaps between them and what you've promised. It prints the times at which each step can happen, or else the requirements that can't all hold. If you say what may give, it also finds the least that has to.

In a real warehouse each step runs on its own system, which knows only its own hours and the gaps to its neighbors. So the command simulates those systems, which work out the answer together over a network that loses, reorders and repeats messages.

## A first order

Run these commands from the top of the project. The first builds the program, the second writes an order, and the third asks about it.

```sh
stet build
cat > tmp/small.order <<END
step truck 09:00 to 18:00
step deliver 08:00 to 20:00
driving: deliver 1h30m to 2h30m after truck
departure: truck at 11:00
promise: deliver by 13:00
END
tmp/main tmp/small.order
```

The order has two steps, each with its hours, and three named requirements. This is its answer:

```text
Yes, we can still make it.

step     earliest  latest  slack
truck    11:00     11:00   0m
deliver  12:30     13:00   30m

Settled in round 1 at tick 44. Messages: 8 delivered, 3 lost.
```

Each row is a step's **window**. Any minute of a window can be made to work, though choosing one may narrow the other windows.

The last line is about the simulation, which has a few words of its own:

- A **node** is the simulated system that looks after one step. It tells its neighbors the earliest and latest times that are still possible. The nodes have **settled** when they have nothing left to tell each other.
- A **tick** is the network's unit of time, and a message takes a few of them to arrive. Ticks have nothing to do with the schedule's minutes.
- A **round** is one attempt by the nodes to work out the windows. When a requirement changes, they forget what they had worked out and start the next round.

### When the answer is no

Now put the truck back an hour at tick 5, while the nodes are still talking:

```sh
echo 'tick 5 change departure: truck at 12:00' >> tmp/small.order
tmp/main tmp/small.order
```

```text
No. These requirements can't all hold, and miss by 30m.

line 6  departure: truck at 12:00                    so truck is no earlier than 12:00
line 3  driving: deliver 1h30m to 2h30m after truck  so deliver is no earlier than 13:30
line 5  promise: deliver by 13:00                    but deliver is due by 13:00

Settled in round 2 at tick 31. Messages: 10 delivered, 4 lost.
```

Those three requirements are a **conflict**. If an order has several conflicts, any one of them may be shown, and its "miss by" is about the listed requirements alone. So mending one may only show you the next.

### Asking for a plan

To mend them all at once, list what may give, with the most willing first. Each of these lines is an **allowance**.

```sh
cat >> tmp/small.order <<END
allow promise 20m later
allow departure 25m earlier
allow driving 15m shorter
END
tmp/main tmp/small.order
```

The same "No" is printed again, and then a **plan**:

```text
We can make it if these give:

line 5  promise: deliver by 13:20  20m later
line 6  departure: truck at 11:50  10m earlier

step     earliest  latest  slack
truck    11:50     11:50   0m
deliver  13:20     13:20   0m
```

Each row has the line that last set a requirement, its new numbers and the amount used. A plan uses the least that it can of the last allowance, then of the one before it, and so on, so here the driving doesn't give at all.

**If you carry out a plan, reduce its `allow` lines.** After a `change` to the plan's numbers, each allowance is offered afresh. So a promise that was allowed `1h later`, and has been put back that hour, may be put back another.

## Writing an order

[examples/groceries.order](examples/groceries.order) is a fuller order, with five steps. These are the kinds of line that an order can have:

| Line | Meaning |
|-|-|
| `step pack 07:00 to 12:00` | This gives a step and its hours. It has to come before any line that names the step. |
| `promise: deliver by 13:00` | This is a named limit on one step. You can also write `at 13:00`, `from 13:00` or `from 13:00 to 14:00`. |
| `picking: pack 20m to 1h30m after pick` | This is a named gap between any two steps. You can also write `at least 20m` or `exactly 1h`. |
| `packing: chill at most 20m after pack` | This means `0m to 20m`, which is how it's printed. Chilling may be in the same minute as packing, but never before it. |
| `billing: invoice by 2h after truck` | This gap has no lower limit. Unlike `at most 2h`, it also lets the invoice come any time before the truck. |
| `tick 5 change promise: deliver by 14:00` | This replaces a requirement during the run. `change step pack 08:00 to 12:00` replaces a step's hours. |
| `tick 8 add recall: pick from 09:00` | This adds a requirement during the run. |
| `tick 9 withdraw promise` | This withdraws one. |
| `allow promise 6h later` | This says what may give after a "No", and how far. For a step's hours, write `allow pack hours 2h later`. |
| `allow promise 6h later in blocks of 15m` | This allows the same, but only a quarter of an hour at a time. |

- Changes come last, in the order of their ticks.
- `06:00+1` is on the next day. All times are on one clock, and `+` never means a time zone. Days with a leading zero, as in `13:00+01`, `13:00+0100` or `13:00+00`, are a mistake in the order, but `+10` and `+1000` count days.
- `#` starts a comment, at the start of a line or after white space. If a line's first `#` touches the word before it, as in `promise#2` or `13:00#note`, that's a mistake in the order.
- A range that ends before it starts, or a gap from a step to itself, is a mistake in the order, and not a conflict.

[NOTES.md](NOTES.md) has the rarer rules, and the largest numbers that an order can use.

### Saying what may give

- For times and hours, `earlier` moves the start and `later` the end. For gaps, `shorter` moves the lower limit and `longer` the upper. An end stops at `00:00` on the first day, at `0m`, and at a billion minutes.
- A requirement whose two ends are equal, as with `at` or `exactly`, moves whole, unless a [block](#fine-points-of-blocks) would carry it too far.
- An `allow` line may stand anywhere that its requirement is in force, even among the changes, and starts no round. The requirement has to have that end, and no other allowance in that direction.
- An allowance outlasts a `change`, and counts from the final numbers. It doesn't apply if the final requirement has no such end. A `withdraw` ends it for good.

If there's no plan, you're told "Even with every allowance used in full, these can't all hold", and shown one remaining conflict, with each requirement widened as far as it's allowed. After a "Yes", or if no allowance applies, nothing is added.

## Options and exit codes

The program reads the order from the file that you name, or else from standard input. Its options are all about the simulated network:

| Option | What it does | Default |
|-|-|-|
| `--loss PERCENT` | It loses this share of the messages. | 20 |
| `--delay TICKS` | It makes a message take this long, on average. | 3 |
| `--repeat PERCENT` | It makes this share of the delivered messages arrive again. | 0 |
| `--seed N` | It chooses which messages are lost, late or repeated, and so may decide which conflict is shown. | 1 |
| `--trace` | It prints every message and change before the answer. | off |

For example, this trace has news of a conflict that arrives after its cause was withdrawn:

```sh
tmp/main examples/later-truck.order --trace --seed 3 --delay 2 | grep outdated
```

```text
tick 5    outdated   pack -> truck: #2, round 1, conflict of lines [1, 3, 4]
```

The exit code is 0 for a "Yes", and 1 for a "No", even if a plan follows it. It's 2 for a bad order or option, and 3 if the answer couldn't be written. If the answer's reader goes away, as with `| head`, it's 141.

## What's proved

A schedule gives each step one minute, and is **workable** if it meets every requirement in force. A **bound** is an earliest or a latest time that a node has worked out.

The compiler proves the following for any order and any changes, whichever messages are lost, repeated or reordered. The proofs make three assumptions:

- Both steps of a gap are told of a change to it at once, as they are in the simulator.
- The order is read, and the answer is worded, correctly. The proofs start from the order as it was read, and stop at the answer's numbers.
- The run finishes. They say nothing of one that panics, which is to stop at an internal error, or of one that never ends.

### The answer

- **If we're told that we can make it, we can.** Every minute of every final window belongs to a workable schedule.
- **No workable minute is removed.** At every moment, each node in the newest round has a window that holds its step's time in every workable schedule. So do the final windows. A node that hasn't yet heard of the newest round can still hold and take in old bounds, even after a change of its own.
- **Every reported conflict is real.** The requirements that it lists are all in force, and no schedule meets them all.
- **A conflict is one loop, with nothing to spare.** Each requirement starts where the one before it ends, and no step is visited twice. Leave out any one, and the others that are listed can all hold. The order may still have another conflict, which may miss by more.
- **A conflict's numbers add up.** Each "no earlier than" follows from its own line and those above it, and "due by" from the last line alone. The last two are about the same step, and "miss by" is the difference between them.
- **A withdrawn requirement never constrains the new round.** Every bound and conflict that a node holds in the newest round adds up from requirements that are in force.
- **The network never changes the answer.** Any two runs of an order that finish give the same windows, or else both give a conflict, though perhaps not the same one.
- **When the nodes go quiet, they've finished.** Unless a neighbor's report is from an earlier round, a node takes in all that it and the node's own requirements imply, and hearing it again changes nothing. Once every latest report is acknowledged, all the nodes are in the same round. Either none has anything left to tighten, or every one knows of a conflict.

### Plans

- **A plan works.** With the numbers in its rows the order is workable, its windows hold just the minutes that belong to a workable schedule, and nothing gives more than it's allowed.
- **A plan uses whole blocks.** Each row's amount is a whole number of its allowance's blocks. An `at` or an `exactly` becomes a range only if its blocks are over `1m`, and moving it whole wouldn't work with the other rows.
- **A plan is the least.** Any other plan in whole blocks uses more of the last allowance on which the two differ. The network's options play no part in it.
- **We're told that there's no plan only when there's none.** The remaining conflict is real, is one loop and adds up, as above, for the widened numbers.

### Reading an order

Just five things are proved about the reading:

- An order has steps, and names no step that it doesn't have.
- No requirement has two allowances in the same direction.
- An order is refused if a `#` touches the word before it, outside a comment.
- A word whose days have a leading zero is never read as a time. That the order is then refused, wherever the time stands, is only tested.
- The requirement that's made from a gap's words, `B ... after A`, never lets B come before A, unless it's worded with `by`. Splitting a line into those words, and putting that requirement in the order, are only tested.

Four more rules are checked on every run: every step has hours, a gap joins two different steps, no range ends before it starts, and an allowance is a whole number of its blocks. An order that breaks one is refused, and the program would panic if one slipped through.

## What's only tested

- **The nodes do settle, without a panic.** The tests run them over the simulated network, and over hostile ones that starve a node or hold messages back through several rounds. They compare thousands of answers with trying every schedule, and with a central solver.
- **The order is read correctly, and the answer's words, the trace and the exit code are right.** For thousands of random orders, a test works out each printed time, slack and "miss by" again from what the order said. Another writes gaps back into an order as they're shown, and gets the same limits.
- **The right allowances apply.** This covers which end each direction names, whether the final requirement has that end, and that a `withdraw` ends an allowance. The proofs about plans, and about there being none, rely on it.
- **A plan is printed only after a "No".** Thousands of plans are also compared with trying every plan, and their printed rows with what the order said, both with blocks and without.
- **The right requirement moves whole,** when two can't both.
- **The simulator does as it's asked.** It loses, delays, reorders and repeats messages, and makes each change at its tick.
- **Large orders are answered in time.** Scripts give ten seconds each to large orders that are listed in several ways, have an allowance on everything, or change everything at once.

## More detail

### Fine points of blocks

You need these only if an `allow` line ends with `in blocks of`, as any of them may.

- A block is any duration of at least `1m`, and blocks of `1m` are the same as none. The allowance has to be a whole number of blocks, as `0m` is.
- A plan uses whole blocks, or none. They count from the requirement's final numbers and not from the hour, so in blocks of `15m` a promise of `13:10` goes to `13:25`, and then to `13:40`.
- When a block is more than enough, an allowance that's listed before it may give less.
- A block that would take an end past where it stops can't be used. "Used in full" means with every block that can be.
- A block can carry an `at` or an `exactly` past every minute that works. Then only the allowed end moves, and the row is a range. If `truck at 12:00` gives a block of `1h`, but its hours start at 11:15, the row says `truck from 11:00 to 12:00`, and the windows say which of those minutes work. They lie between two blocks, even if a plan that gives more could have moved the truck whole.
- Blocks measure what's booked, so the step itself may fall between them.

### Speed and memory

An order of 1,000 steps in a line takes under a second on the default network. Every bound carries the whole chain of requirements that it came from, so 4,000 steps take about 16 s and 800 MB. Other networks can be much slower: the 1,000 take about 12 s with `--loss 0 --delay 1`, and minutes with `--loss 0 --repeat 99`.

A plan adds little to the time that its "No" takes. These times are on the default network:

| Order | Time |
|-|-|
| 1,000 steps in a line, with 50 allowances or with 2,000 | 0.3 s, or 0.6 s if they're shuffled or every other one is listed first |
| 500 batches of a pick and a pack, listed either way, with 50 allowances | 0.4 s |
| 2,000 parcels on one truck, with an allowance on each promise | 0.1 s, or 0.2 s if they're all needed |
| 3,000 parcels on one truck, whose promises all change in one tick | 0.5 s |
| 4,000 steps in a line, in order or shuffled, with 50 allowances | about 16 s, nearly all for the "No" |

### How it works

Each node follows the rules in [src/node.stet](src/node.stet):

- It reports its window to its neighbors whenever that changes, and repeats the report until it's acknowledged.
- It tightens its window by each report from its own round. Since a bound carries its chain of requirements, an empty window, or a bound that comes back tighter, is its own explanation.
- When one of its own requirements changes, it starts the next round, and the others join when they hear of it. A node that enters a round forgets every bound and conflict, and ignores reports from earlier rounds.

The simulator stops when all the changes have happened and every node's latest report has been acknowledged.

[src/plan.stet](src/plan.stet) says what a right plan is. To find one, [src/plan/search.stet](src/plan/search.stet) asks fresh nodes whether the order is workable with every allowance used in full. If so, it takes one of their schedules as a draft ([src/draft.stet](src/draft.stet)), and cuts each allowance back, last first, adjusting the draft to fit. Fresh nodes then find the plan's windows. Those nodes follow the same rules, but take turns along their gaps, lose no message, and aren't traced.

`stet prove` checks the proofs, and `stet test --scripts` runs the tests. A module's own tests are beside it. Those in [src/command](src/command) run the whole command, those in [src/printed](src/printed) check what's printed for random orders, and the scripts in [test](test) try the built program.

# Reviews

## 2027-01-08, at 5b82de2

I found one bug, which is about speed, and no wrong answer or panic.

### What I tried
- 30,000 random orders, on mixed networks, against a separate solver that tries every plan. They had changes, allowances, blocks, numbers up to a billion minutes, and names such as `after`, `hours` and `allow`. Every window, conflict and plan was as README.md says.
- Malformed and odd text, an order cut at every byte, the same order twice, the output piped back in, a link, a full disk, and the largest ticks and options.
- Large orders: lines listed in many ways, a star of 16,000 steps, a gap between every pair of 200, and 100,000 changes.

### Bug: a plan takes minutes instead of seconds if a long line's steps are listed out of order
This is 1,000 steps in a line with 50 allowances. Every other step is listed first, as when all the jobs' starts are listed and then all their ends:

    awk 'BEGIN {
      for (j = 0; j < 2; j++) for (i = j; i < 1000; i += 2) print "step s" i " 00:00 to 00:00+30"
      for (i = 1; i < 1000; i++) print "g" i ": s" i " 10m to 20m after s" (i - 1)
      print "promise: s999 by 19:11+6"
      for (i = 1; i <= 50; i++) print "allow g" (3 * i) " 4m shorter"
    }' | tmp/main

- **The right answer** is the plan, within seconds. An order has no size limit, and its steps may be listed in any way. The same lines with the steps in order give the same plan in 4.5 s, and this order's "No" takes 0.8 s without its `allow` lines.
- **The program** took 560 s. I stopped a like order with shuffled steps after 60 s.

With 200 steps listed this way it takes 4.1 s, or 6.1 s with `exactly` gaps in blocks. That meets the ticket's ten seconds, but is twice the most that README.md gives.

### For the owner to decide
1. **Should a plan leave an `at` or an `exactly` between two blocks?** This is the open question in NOTES.md. It's deliberate, but it could hurt:

       step truck 11:45 to 18:00
       step deliver 08:00 to 20:00
       driving: deliver at least 1h30m after truck
       departure: truck at 12:00
       promise: deliver by 13:20
       allow truck hours 1h earlier
       allow departure 1h earlier in blocks of 30m

   The plan's one row is `departure: truck from 11:30 to 12:00  30m earlier`, and the truck's window is 11:45 to 11:50. A dispatcher who books it "30m earlier" has it leave before its hours start. Yet a plan on the block exists, and isn't shown: `truck at 11:30`, with its hours 15m earlier. Likewise `promise: deliver at 13:00` in blocks of 15m can come out as `from 13:00 to 13:45`, with delivery at 13:37 alone, the kind of time that the ticket wanted to be rid of.

2. **Should a time that looks as if it has a time zone be refused?** `13:00+01` is read as the next day, and `13:00+0100` as 100 days later. With `promise: deliver by 13:00+01` and the truck at 12:00, the groceries get a "Yes" with delivery from 13:30, and nothing shows how the promise was read.

## 2027-01-08, a second look, at 5f2f3c7

I found two more bugs, both about speed, and another input for the one above. I found no wrong answer or panic.

### What I tried
- 4,000 random orders of up to 30 steps, on mixed networks. Without blocks, or with blocks of `1m`, every byte of the answer and the trace was the same as from the build before blocks (cc97a31).
- Their traces: the counts, ticks and rounds agree with the answer, and no report in the last round leaves out a minute of its final window.
- Their 2,166 plans, with blocks added. Each row cites the right line. Written back into the order, the rows give a "Yes" with the same windows. Shuffling the steps and requirements gives the same plan.
- A slow pipe, a folder, closed input, odd file names, UTF-16, names in other scripts, and misspelt options.
- Large orders with an allowance or a change for every step, batches that queue through five stages, rings, and gaps that skip steps.

### Bug 1: a one-row plan takes minutes if every promise has an allowance
One truck carries 2,000 parcels. Each promise may be put back, and just one has to be:

    awk 'BEGIN {
      print "step truck 06:00 to 18:00\ndeparture: truck at 12:00"
      for (i = 0; i < 2000; i++) {
        print "step parcel" i " 08:00 to 20:00"
        print "driving" i ": parcel" i " at least " (i ? 30 : 90) "m after truck"
        print "promise" i ": parcel" i " by 13:00"
        print "allow promise" i " 2h later"
      }
    }' | tmp/main

- **The right answer** is `promise0` 30m later, within seconds, since an order has no size limit. With only the first `allow` line, the very same output takes 0.25 s.
- **The program** took 173 s. With 1,000 parcels it takes 22 s, and with 500, 2.8 s.

Likewise, 1,000 steps in a line, listed in order, with an allowance on each gap and each later step's hours, took 107 s to find 3 minutes.

### Bug 2: changing every promise in one tick takes minutes
This needs no allowance or conflict. All 3,000 promises are put back an hour at once:

    awk 'BEGIN {
      print "step truck 06:00 to 18:00"
      for (i = 0; i < 3000; i++) {
        print "step parcel" i " 08:00 to 20:00"
        print "driving" i ": parcel" i " at least 30m after truck"
        print "promise" i ": parcel" i " by 13:00"
      }
      for (i = 0; i < 3000; i++) print "tick 5 change promise" i ": parcel" i " by 14:00"
    }' | tmp/main

- **The right answer** is "Yes", within seconds. The run has just two rounds and 65,000 messages. With `by 14:00` from the start, the same windows take 41,000 messages and 0.13 s.
- **The program** took 159 s. With 1,000 parcels it takes 5 s.

### The first review's slow plan also happens with the steps in time order
Here 500 batches are listed as they happen, each pick and then its pack:

    awk 'BEGIN {
      for (i = 0; i < 500; i++) print "step pick" i " 00:00 to 00:00+30\nstep pack" i " 00:00 to 00:00+30"
      for (i = 0; i < 500; i++) print "w" i ": pack" i " 5m to 10m after pick" i
      for (i = 1; i < 500; i++) print "g" i ": pack" i " at least 30m after pick" (i - 1)
      print "promise: pack499 by 19:11+6"
      for (i = 1; i <= 50; i++) print "allow g" i " 4m shorter"
    }' | tmp/main

- **The right answer** is the plan, within seconds. With each pack listed before its pick, the same plan takes 3 s.
- **The program** took 369 s.

The ticket's ten seconds for 200 steps in a line held for every listing that I tried. The slowest took 6.2 s.

### For the owner to decide
1. **Should an allowance be given afresh once its plan has been carried out?** README.md says that it counts from the final numbers, so this is deliberate. But add these lines to the groceries:

       allow promise 1h later
       tick 5 change promise: deliver by 14:00
       tick 6 change departure: truck at 13:30

   The dispatcher has already spent the hour, and the plan offers it again: `deliver by 15:00  1h later`. That's two hours after the 13:00 that the allowance was written for, and nothing says so.

2. **Should a `#` in the middle of a word start a comment?** Add `tick 1 withdraw promise#2` to the groceries. No requirement has that name, but the line isn't refused: `promise` is withdrawn, and we get a "Yes" with delivery until 13:30.

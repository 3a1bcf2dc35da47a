# Reviews

## 2027-01-08, at 5b82de2

I found one bug, which is about speed, and no wrong answer or panic.

### What I tried
- 30,000 random orders, on mixed networks, against a separate solver that tries every plan. They had changes, allowances, blocks, numbers up to a billion minutes, and names such as `after`, `hours` and `allow`. Every window, conflict and plan was as README.md says.
- Malformed and odd text, an order cut at every byte, the same order twice, the output piped back in, a link, a full disk, and the largest ticks and options.
- Large orders: lines listed in many ways, a star of 16,000 steps, a gap between every pair of 200, and 100,000 changes.

### Bug: a plan takes minutes instead of seconds if a long line's steps are listed out of order
This is 1,000 steps in a line with 50 allowances. Every other step is listed first, as when all the jobs' starts are listed and then all their ends:

    awk 'BEGIN {
      for (j = 0; j < 2; j++) for (i = j; i < 1000; i += 2) print "step s" i " 00:00 to 00:00+30"
      for (i = 1; i < 1000; i++) print "g" i ": s" i " 10m to 20m after s" (i - 1)
      print "promise: s999 by 19:11+6"
      for (i = 1; i <= 50; i++) print "allow g" (3 * i) " 4m shorter"
    }' | tmp/main

- **The right answer** is the plan, within seconds. An order has no size limit, and its steps may be listed in any way. The same lines with the steps in order give the same plan in 4.5 s, and this order's "No" takes 0.8 s without its `allow` lines.
- **The program** took 560 s. I stopped a like order with shuffled steps after 60 s.

With 200 steps listed this way it takes 4.1 s, or 6.1 s with `exactly` gaps in blocks. That meets the ticket's ten seconds, but is twice the most that README.md gives.

### For the owner to decide
1. **Should a plan leave an `at` or an `exactly` between two blocks?** This is the open question in NOTES.md. It's deliberate, but it could hurt:

       step truck 11:45 to 18:00
       step deliver 08:00 to 20:00
       driving: deliver at least 1h30m after truck
       departure: truck at 12:00
       promise: deliver by 13:20
       allow truck hours 1h earlier
       allow departure 1h earlier in blocks of 30m

   The plan's one row is `departure: truck from 11:30 to 12:00  30m earlier`, and the truck's window is 11:45 to 11:50. A dispatcher who books it "30m earlier" has it leave before its hours start. Yet a plan on the block exists, and isn't shown: `truck at 11:30`, with its hours 15m earlier. Likewise `promise: deliver at 13:00` in blocks of 15m can come out as `from 13:00 to 13:45`, with delivery at 13:37 alone, the kind of time that the ticket wanted to be rid of.

2. **Should a time that looks as if it has a time zone be refused?** `13:00+01` is read as the next day, and `13:00+0100` as 100 days later. With `promise: deliver by 13:00+01` and the truck at 12:00, the groceries get a "Yes" with delivery from 13:30, and nothing shows how the promise was read.

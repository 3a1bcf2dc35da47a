// Plans whose allowances come in blocks.
import server/scenarios
import ../main { expect_remedy, expect_whole_output, groceries, late_truck }

test "a promise is put back by whole blocks" with scenarios {
  lines = """
    allow promise 2h later in blocks of 15m
    tick 5 change departure: truck at 12:07
    """
  expect_remedy(groceries, lines, """
    We can make it if these give:

    line 16  promise: deliver by 13:45  45m later

    step     earliest  latest  slack
    pick     08:37     10:00   1h23m
    pack     08:57     10:45   1h48m
    chill    09:07     11:05   1h58m
    truck    12:07     12:07   0m
    deliver  13:37     13:45   8m
    """)
}

test "each allowance has its own blocks" with scenarios {
  lines = """
    allow promise 6h later in blocks of 15m
    allow pack hours 2h later in blocks of 30m
    allow pick hours 3h later in blocks of 1h
    allow cooling 1h longer in blocks of 1h
    tick 5 change departure: truck at 16:00
    """
  expect_remedy(groceries, lines, """
    We can make it if these give:

    line 16  promise: deliver by 17:30             4h30m later
    line 3   pack hours: pack from 07:00 to 13:00  1h later
    line 2   pick hours: pick from 06:00 to 13:00  3h later

    step     earliest  latest  slack
    pick     12:30     12:40   10m
    pack     12:50     13:00   10m
    chill    13:00     13:20   20m
    truck    16:00     16:00   0m
    deliver  17:30     17:30   0m
    """)
}

test "when a block is more than enough, an earlier allowance gives less" with scenarios {
  order = late_truck(departure: "12:05")
  lines = """
    allow driving 10m shorter
    allow promise 1h later in blocks of 15m
    """
  expect_remedy(order, lines, """
    We can make it if these give:

    line 3  driving: deliver 1h25m to 2h30m after truck  5m shorter
    line 5  promise: deliver by 13:30                    30m later

    step     earliest  latest  slack
    truck    12:05     12:05   0m
    deliver  13:30     13:30   0m
    """)
}

test "blocks count from the final numbers, and not from the hour" with scenarios {
  order = late_truck(promise: "14:00")
  lines = """
    allow promise 1h later in blocks of 15m
    allow driving 0m shorter in blocks of 5m
    tick 5 change promise: deliver by 13:10
    """
  expect_remedy(order, lines, """
    We can make it if these give:

    line 8  promise: deliver by 13:40  30m later

    step     earliest  latest  slack
    truck    12:00     12:00   0m
    deliver  13:30     13:40   10m
    """)
}

test "a later allowance is spared, even if that takes another block" with scenarios {
  order = """
    step chill 06:00 to 08:00
    step truck 12:10 to 18:00
    cooling: truck 30m to 3h after chill
    """
  lines = """
    allow cooling 2h longer in blocks of 1h
    allow chill hours 30m later in blocks of 1m
    """
  expect_remedy(order, lines, """
    We can make it if these give:

    line 3  cooling: truck 30m to 5h after chill  2h longer

    step   earliest  latest  slack
    chill  07:10     08:00   50m
    truck  12:10     13:00   50m
    """)
}

test "a block that would go past 00:00 isn't used" with scenarios {
  order = """
    step pick 00:40 to 04:00
    step pack 00:00 to 00:25
    picking: pack 20m to 45m after pick
    """
  lines = "allow pick hours 1h earlier in blocks of 30m"
  expect_remedy(order, lines, """
    Even with every allowance used in full, these can't all hold, and miss by 5m.

    line 1  pick hours: pick from 00:10 to 04:00  so pick is no earlier than 00:10
    line 3  picking: pack 20m to 45m after pick   so pack is no earlier than 00:30
    line 2  pack hours: pack from 00:00 to 00:25  but pack is due by 00:25
    """)
}

test "'at' moves whole by a block, unless that's too far" with scenarios {
  lines = "allow departure 2h earlier in blocks of 1h"
  expect_remedy(late_truck(opens: "11:00"), lines, """
    We can make it if these give:

    line 4  departure: truck at 11:00  1h earlier

    step     earliest  latest  slack
    truck    11:00     11:00   0m
    deliver  12:30     13:00   30m
    """)
  expect_remedy(late_truck(opens: "11:01"), lines, """
    We can make it if these give:

    line 4  departure: truck from 11:00 to 12:00  1h earlier

    step     earliest  latest  slack
    truck    11:01     11:30   29m
    deliver  12:31     13:00   29m
    """)
}

test "an 'at' that stretches offers only the minutes that work" with scenarios {
  order = late_truck(opens: "11:15") + "\nallow departure 2h earlier in blocks of 1h"
  expect_whole_output(order, "", 1, """
    No. These requirements can't all hold, and miss by 30m.

    line 4  departure: truck at 12:00                    so truck is no earlier than 12:00
    line 3  driving: deliver 1h30m to 2h30m after truck  so deliver is no earlier than 13:30
    line 5  promise: deliver by 13:00                    but deliver is due by 13:00

    Settled in round 1 at tick 27. Messages: 8 delivered, 3 lost.

    We can make it if these give:

    line 4  departure: truck from 11:00 to 12:00  1h earlier

    step     earliest  latest  slack
    truck    11:15     11:30   15m
    deliver  12:45     13:00   15m
    """)
}

test "if two gaps can't both move whole, the more willing one does" with scenarios {
  order = """
    step pick 06:00 to 06:00
    step pack 06:00 to 12:00
    step chill 07:40 to 07:50
    picking: pack exactly 30m after pick
    packing: chill exactly 30m after pack
    """
  lines = """
    allow packing 30m longer in blocks of 30m
    allow picking 30m longer in blocks of 30m
    """
  expect_remedy(order, lines, """
    We can make it if these give:

    line 5  packing: chill exactly 1h after pack  30m longer
    line 4  picking: pack 30m to 1h after pick    30m longer

    step   earliest  latest  slack
    pick   06:00     06:00   0m
    pack   06:40     06:50   10m
    chill  07:40     07:50   10m
    """)
}

test "one plan can move a gap whole by a block, stretch the next, and move a third by minutes"
    with scenarios {
  order = """
    step pick 06:00 to 06:00
    step pack 06:00 to 12:00
    step chill 07:10 to 07:15
    step truck 07:22 to 18:00
    picking: pack exactly 20m after pick
    packing: chill exactly 20m after pack
    cooling: truck exactly 5m after chill
    allow picking 20m longer in blocks of 20m
    allow packing 20m longer in blocks of 20m
    allow cooling 10m longer
    """
  expect_whole_output(order, "", 1, """
    No. These requirements can't all hold, and miss by 30m.

    line 3  chill hours: chill from 07:10 to 07:15  so chill is no earlier than 07:10
    line 6  packing: chill exactly 20m after pack   so pack is no earlier than 06:50
    line 5  picking: pack exactly 20m after pick    so pick is no earlier than 06:30
    line 1  pick hours: pick at 06:00               but pick is due by 06:00

    Settled in round 1 at tick 39. Messages: 28 delivered, 9 lost.

    We can make it if these give:

    line 5  picking: pack exactly 40m after pick   20m longer
    line 6  packing: chill 20m to 40m after pack   20m longer
    line 7  cooling: truck exactly 7m after chill  2m longer

    step   earliest  latest  slack
    pick   06:00     06:00   0m
    pack   06:40     06:40   0m
    chill  07:15     07:15   0m
    truck  07:22     07:22   0m
    """)
}

// The "Yes" or "No" that an order gets.
import server/scenarios { CommandResult, run_command }
import ../main { expect_on_any_network, expect_whole_output, run_groceries, with_tool }

test "a workable order prints its windows" with scenarios {
  expect_on_any_network("", 0, """
    Yes, we can still make it.

    step     earliest  latest  slack
    pick     07:30     10:00   2h30m
    pack     07:50     10:20   2h30m
    chill    08:00     10:30   2h30m
    truck    11:00     11:00   0m
    deliver  12:30     13:00   30m
    """)
}

test "a late departure breaks the promise" with scenarios {
  expect_on_any_network("tick 5 change departure: truck at 12:00", 1, """
    No. These requirements can't all hold, and miss by 30m.

    line 17  departure: truck at 12:00                    so truck is no earlier than 12:00
    line 12  driving: deliver 1h30m to 2h30m after truck  so deliver is no earlier than 13:30
    line 16  promise: deliver by 13:00                    but deliver is due by 13:00
    """)
}

test "gaps that contradict each other are explained without clock times" with scenarios {
  order = """
    step pick 00:00 to 00:00+9999
    step pack 00:00 to 00:00+9999
    slow: pack at least 31m after pick
    fresh: pack at most 30m after pick
    """
  with_tool(() => {
    expect run_command("--loss 0 --delay 1", input: order) == CommandResult {
      exit_code: 1,
      stdout: """
        No. These requirements can't all hold, and miss by 1m.

        line 3  slow: pack at least 31m after pick  so pack is no earlier than 31m after pick
        line 4  fresh: pack 0m to 30m after pick    but pack is due by 30m after pick

        Settled in round 1 at tick 4. Messages: 12 delivered, 0 lost.

        """,
    }
  })
}

test "a comment may hold a '#' or a time zone, and plain days still count" with scenarios {
  order = """
    #order#2, due 13:00+01
    step truck 09:00+0 to 18:00+1 #dock#4
    step deliver 08:00 to 20:00+1000\t# any day
    driving: deliver at least 1h30m after truck
    departure: truck at 12:00+1
    promise: deliver by 13:00+1
    limit: deliver by 13:00+10
    tick 1 withdraw promise #2
    """
  expect_whole_output(order, "", 0, """
    Yes, we can still make it.

    step     earliest  latest    slack
    truck    12:00+1   12:00+1   0m
    deliver  13:30+1   13:00+10  215h30m

    Settled in round 2 at tick 31. Messages: 10 delivered, 4 lost.
    """)
}

test "withdrawing the promise ends the conflict, and nothing is left of the old departure"
    with scenarios {
  expect_on_any_network("tick 5 change departure: truck at 12:00\ntick 40 withdraw promise", 0, """
    Yes, we can still make it.

    step     earliest  latest  slack
    pick     08:30     10:00   1h30m
    pack     08:50     10:45   1h55m
    chill    09:00     11:05   2h5m
    truck    12:00     12:00   0m
    deliver  13:30     14:30   1h
    """)
}

test "a change that repeats the same numbers still starts a fresh round" with scenarios {
  with_tool(() => {
    expect run_groceries("tick 500 change departure: truck at 11:00").stdout
      .contains("\nSettled in round 2 ")
  })
}

test "each change in one tick starts a round at its own step" with scenarios {
  order = """
    step truck 06:00 to 18:00
    step parcel0 08:00 to 20:00
    driving0: parcel0 at least 30m after truck
    promise0: parcel0 by 13:00
    step parcel1 08:00 to 20:00
    driving1: parcel1 at least 45m after truck
    promise1: parcel1 by 13:00
    step parcel2 08:00 to 20:00
    driving2: parcel2 at least 60m after truck
    promise2: parcel2 by 13:00
    tick 5 change promise0: parcel0 by 14:00
    tick 5 change promise1: parcel1 by 14:00
    tick 5 change promise2: parcel2 by 14:00
    tick 5 change promise0: parcel0 by 13:20
    """
  expect_whole_output(order, "", 0, """
    Yes, we can still make it.

    step     earliest  latest  slack
    truck    06:00     12:50   6h50m
    parcel0  08:00     13:20   5h20m
    parcel1  08:00     14:00   6h
    parcel2  08:00     14:00   6h

    Settled in round 3 at tick 20. Messages: 50 delivered, 15 lost.
    """)
}

test "goods can't be chilled before they're packed to catch an early truck" with scenarios {
  order = """
    step pack 11:30 to 12:00
    step chill 06:00 to 14:00
    step truck 09:00 to 18:00
    packing: chill at most 20m after pack
    cooling: truck 30m to 3h after chill
    departure: truck at 11:00
    """
  expect_whole_output(order, "", 1, """
    No. These requirements can't all hold, and miss by 1h.

    line 1  pack hours: pack from 11:30 to 12:00  so pack is no earlier than 11:30
    line 4  packing: chill 0m to 20m after pack   so chill is no earlier than 11:30
    line 5  cooling: truck 30m to 3h after chill  so truck is no earlier than 12:00
    line 6  departure: truck at 11:00             but truck is due by 11:00

    Settled in round 1 at tick 27. Messages: 20 delivered, 5 lost.
    """)
}

test "'at most' offers no minute before the other step" with scenarios {
  order = """
    step pack 08:00 to 09:00
    step chill 06:00 to 14:00
    packing: chill at most 20m after pack
    """
  expect_whole_output(order, "", 0, """
    Yes, we can still make it.

    step   earliest  latest  slack
    pack   08:00     09:00   1h
    chill  08:00     09:20   1h20m

    Settled in round 1 at tick 44. Messages: 8 delivered, 3 lost.
    """)
}

test "'at most' allows the same minute" with scenarios {
  order = """
    step pack 08:00 to 09:00
    step chill 06:00 to 08:00
    packing: chill at most 0m after pack
    """
  expect_whole_output(order, "", 0, """
    Yes, we can still make it.

    step   earliest  latest  slack
    pack   08:00     08:00   0m
    chill  08:00     08:00   0m

    Settled in round 1 at tick 27. Messages: 8 delivered, 3 lost.
    """)
}

test "an 'at most' that's added later keeps its steps in order too" with scenarios {
  order = """
    step pick 14:00 to 16:00
    step deliver 08:00 to 20:00
    promise: deliver by 13:00
    tick 6 add freshness: deliver at most 5h after pick
    """
  expect_whole_output(order, "", 1, """
    No. These requirements can't all hold, and miss by 1h.

    line 1  pick hours: pick from 14:00 to 16:00    so pick is no earlier than 14:00
    line 4  freshness: deliver 0m to 5h after pick  so deliver is no earlier than 14:00
    line 3  promise: deliver by 13:00               but deliver is due by 13:00

    Settled in round 2 at tick 23. Messages: 8 delivered, 3 lost.
    """)
}

test "'by' lets a step come first" with scenarios {
  order = """
    step truck 11:00 to 12:00
    step invoice 06:00 to 18:00
    billing: invoice by 2h after truck
    """
  expect_whole_output(order, "", 0, """
    Yes, we can still make it.

    step     earliest  latest  slack
    truck    11:00     12:00   1h
    invoice  06:00     14:00   8h

    Settled in round 1 at tick 44. Messages: 8 delivered, 3 lost.
    """)
}

test "a conflict words a gap with no lower limit as 'by'" with scenarios {
  order = """
    step truck 11:00 to 12:00
    step invoice 14:01 to 18:00
    billing: invoice by 2h after truck
    """
  expect_whole_output(order, "", 1, """
    No. These requirements can't all hold, and miss by 1m.

    line 2  invoice hours: invoice from 14:01 to 18:00  so invoice is no earlier than 14:01
    line 3  billing: invoice by 2h after truck          so truck is no earlier than 12:01
    line 1  truck hours: truck from 11:00 to 12:00      but truck is due by 12:00

    Settled in round 1 at tick 27. Messages: 8 delivered, 3 lost.
    """)
}

test "two 'by' gaps keep steps close, in either order" with scenarios {
  order = """
    step dry 08:00 to 08:30
    step frozen 06:00 to 12:00
    wait: frozen by 15m after dry
    thaw: dry by 10m after frozen
    """
  expect_whole_output(order, "", 0, """
    Yes, we can still make it.

    step    earliest  latest  slack
    dry     08:00     08:30   30m
    frozen  07:50     08:45   55m

    Settled in round 1 at tick 44. Messages: 8 delivered, 3 lost.
    """)
}

test "changing 'at most' to 'by' withdraws the lower limit" with scenarios {
  order = """
    step truck 11:00 to 12:00
    step invoice 06:00 to 10:00
    billing: invoice at most 2h after truck
    tick 4 change billing: invoice by 2h after truck
    """
  expect_whole_output(order, "--loss 50 --seed 7", 0, """
    Yes, we can still make it.

    step     earliest  latest  slack
    truck    11:00     12:00   1h
    invoice  06:00     10:00   4h

    Settled in round 2 at tick 31. Messages: 8 delivered, 6 lost.
    """)
}

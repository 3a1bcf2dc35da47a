// What follows a "No" when the order says what may give. blocks.tests has the plans in blocks.
import server/scenarios
import ../main { expect_remedy, expect_whole_output, groceries, late_truck }

test "a plan mends every conflict, and not just the one that's shown" with scenarios {
  lines = """
    allow promise 6h later
    allow pack hours 2h later
    allow pick hours 3h later
    allow cooling 1h longer
    tick 5 change departure: truck at 16:00
    """
  expect_remedy(groceries, lines, """
    We can make it if these give:

    line 16  promise: deliver by 17:30             4h30m later
    line 3   pack hours: pack from 07:00 to 12:50  50m later
    line 2   pick hours: pick from 06:00 to 12:30  2h30m later

    step     earliest  latest  slack
    pick     12:30     12:30   0m
    pack     12:50     12:50   0m
    chill    13:00     13:10   10m
    truck    16:00     16:00   0m
    deliver  17:30     17:30   0m
    """)
}

test "the most willing allowances are used first, and 'at' moves whole" with scenarios {
  lines = """
    allow promise 20m later
    allow departure 25m earlier
    allow driving 15m shorter
    """
  expect_remedy(late_truck(), lines, """
    We can make it if these give:

    line 5  promise: deliver by 13:20  20m later
    line 4  departure: truck at 11:50  10m earlier

    step     earliest  latest  slack
    truck    11:50     11:50   0m
    deliver  13:20     13:20   0m
    """)
}

test "listing the allowances in another order changes the plan" with scenarios {
  lines = """
    allow driving 15m shorter
    allow departure 1h later
    allow departure 25m earlier
    allow promise 20m later
    """
  expect_remedy(late_truck(), lines, """
    We can make it if these give:

    line 3  driving: deliver 1h15m to 2h30m after truck  15m shorter
    line 4  departure: truck at 11:45                    15m earlier

    step     earliest  latest  slack
    truck    11:45     11:45   0m
    deliver  13:00     13:00   0m
    """)
}

test "gaps that contradict each other can give, and 'exactly' moves whole" with scenarios {
  order = """
    step pick 06:00 to 10:00
    step pack 06:00 to 12:00
    step chill 06:00 to 14:00
    picking: pack exactly 45m after pick
    packing: chill at least 30m after pack
    cold: chill at most 1h after pick
    """
  lines = """
    allow cold 5m longer
    allow picking 1000h shorter
    """
  expect_remedy(order, lines, """
    We can make it if these give:

    line 6  cold: chill 0m to 1h5m after pick     5m longer
    line 4  picking: pack exactly 35m after pick  10m shorter

    step   earliest  latest  slack
    pick   06:00     10:00   4h
    pack   06:35     10:35   4h
    chill  07:05     11:05   4h
    """)
}

test "a plan follows the gaps, however the steps are listed" with scenarios {
  steps = [0, 2, 4, 1, 3, 5].map(step => "step s{step} 06:00 to 18:00\n")
  gaps = [1, 2, 3, 4, 5].map(step => "g{step}: s{step} 10m to 20m after s{step - 1}\n")
  order = "{steps.join("")}{gaps.join("")}promise: s5 by 06:43"
  lines = "allow g4 4m shorter\nallow g1 4m shorter\nallow g3 4m shorter"
  expect_remedy(order, lines, """
    We can make it if these give:

    line 10  g4: s4 6m to 20m after s3  4m shorter
    line 7   g1: s1 7m to 20m after s0  3m shorter

    step  earliest  latest  slack
    s0    06:00     06:00   0m
    s2    06:17     06:17   0m
    s4    06:33     06:33   0m
    s1    06:07     06:07   0m
    s3    06:27     06:27   0m
    s5    06:43     06:43   0m
    """)
}

test "allowances that aren't needed have no row" with scenarios {
  var parcels = ""
  for at, minutes in [30, 90, 60, 70, 30] {
    blocks = if at == 3 { " in blocks of 15m" } else { "" }
    parcels.add("""
      step parcel{at} 08:00 to 20:00
      driving{at}: parcel{at} at least {minutes}m after truck
      promise{at}: parcel{at} by 13:00
      allow promise{at} 2h later{blocks}

      """)
  }

  truck = "step truck 06:00 to 18:00\ndeparture: truck at 12:00"
  expect_remedy(
    truck,
    "{parcels}allow departure 1h earlier",
    """
      We can make it if these give:

      line 9   promise1: parcel1 by 13:30  30m later
      line 17  promise3: parcel3 by 13:15  15m later

      step     earliest  latest  slack
      truck    12:00     12:00   0m
      parcel0  12:30     13:00   30m
      parcel1  13:30     13:30   0m
      parcel2  13:00     13:00   0m
      parcel3  13:10     13:15   5m
      parcel4  12:30     13:00   30m
      """,
  )
}

test "with no plan, a conflict is shown with its requirements widened" with scenarios {
  lines = """
    allow promise 10m later
    allow departure 15m earlier
    """
  expect_remedy(late_truck(), lines, """
    Even with every allowance used in full, these can't all hold, and miss by 5m.

    line 4  departure: truck from 11:45 to 12:00         so truck is no earlier than 11:45
    line 3  driving: deliver 1h30m to 2h30m after truck  so deliver is no earlier than 13:15
    line 5  promise: deliver by 13:10                    but deliver is due by 13:10
    """)
}

test "an allowance of 0m still applies" with scenarios {
  expect_remedy(
    late_truck(),
    "allow promise 0m later",
    """
      Even with every allowance used in full, these can't all hold, and miss by 30m.

      line 4  departure: truck at 12:00                    so truck is no earlier than 12:00
      line 3  driving: deliver 1h30m to 2h30m after truck  so deliver is no earlier than 13:30
      line 5  promise: deliver by 13:00                    but deliver is due by 13:00
      """,
  )
}

test "no allowance lets 'at most' put its steps the wrong way round" with scenarios {
  order = """
    step pack 08:01 to 09:00
    step chill 06:00 to 08:00
    packing: chill at most 20m after pack
    """
  expect_remedy(
    order,
    "allow packing 1h shorter\nallow packing 5m longer",
    """
      Even with every allowance used in full, these can't all hold, and miss by 1m.

      line 1  pack hours: pack from 08:01 to 09:00    so pack is no earlier than 08:01
      line 3  packing: chill 0m to 25m after pack     so chill is no earlier than 08:01
      line 2  chill hours: chill from 06:00 to 08:00  but chill is due by 08:00
      """,
  )
}

test "nothing follows a yes" with scenarios {
  expect_remedy(groceries, "allow promise 6h later\nallow pick hours 1h earlier", "")
}

test "an allowance outlasts a change, but not a withdrawal" with scenarios {
  lines = """
    allow departure 1h earlier
    allow promise 15m later
    tick 2 withdraw departure
    tick 3 add departure: truck at 12:10
    allow driving 30m shorter
    tick 4 change promise: deliver by 13:05
    """
  expect_remedy(late_truck(), lines, """
    We can make it if these give:

    line 11  promise: deliver by 13:20                    15m later
    line 3   driving: deliver 1h10m to 2h30m after truck  20m shorter

    step     earliest  latest  slack
    truck    12:10     12:10   0m
    deliver  13:20     13:20   0m
    """)
}

test "an allowance that has been spent is offered afresh" with scenarios {
  lines = """
    allow promise 1h later
    tick 5 change promise: deliver by 14:00
    tick 6 change departure: truck at 13:30
    """
  expect_whole_output("{late_truck()}\n{lines}", "", 1, """
    No. These requirements can't all hold, and miss by 1h.

    line 8  departure: truck at 13:30                    so truck is no earlier than 13:30
    line 3  driving: deliver 1h30m to 2h30m after truck  so deliver is no earlier than 15:00
    line 7  promise: deliver by 14:00                    but deliver is due by 14:00

    Settled in round 2 at tick 32. Messages: 12 delivered, 4 lost.

    We can make it if these give:

    line 7  promise: deliver by 15:00  1h later

    step     earliest  latest  slack
    truck    13:30     13:30   0m
    deliver  15:00     15:00   0m
    """)
}

test "an allowance applies only if the final requirement has its end" with scenarios {
  other_limit = each("from 21:00", "by 1h after truck")
  lines = "allow promise 9h later\ntick 1 change promise: deliver {other_limit}"
  expect_remedy(late_truck(), lines, "")
  expect_remedy(
    late_truck(),
    "{lines}\ntick 2 change promise: deliver by 13:29",
    """
      We can make it if these give:

      line 8  promise: deliver by 13:30  1m later

      step     earliest  latest  slack
      truck    12:00     12:00   0m
      deliver  13:30     13:30   0m
      """,
  )
}

test "nothing follows a no if the only allowance is for a time that has become a gap"
    with scenarios {
  lines = """
    allow promise 9h later
    tick 2 change promise: deliver by 1h after truck
    """
  expect_whole_output("{late_truck()}\n{lines}", "", 1, """
    No. These requirements can't all hold, and miss by 30m.

    line 3  driving: deliver 1h30m to 2h30m after truck  so deliver is no earlier than 1h30m after truck
    line 7  promise: deliver by 1h after truck           but deliver is due by 1h after truck

    Settled in round 2 at tick 30. Messages: 12 delivered, 4 lost.
    """)
}

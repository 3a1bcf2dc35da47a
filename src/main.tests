// These tests run the real main on a simulated machine. So do those in command/, which has a file
// for each subject and uses the helpers here.
import server/scenarios { CommandResult, run_command, start_command }

pub const groceries: Str = embed "../examples/groceries.order"

// An order that misses its promise by 30m, unless it's given other times.
pub fn late_truck(opens: Str = "09:00", departure: Str = "12:00", promise: Str = "13:00") -> Text {
  """
    step truck {opens} to 18:00
    step deliver 08:00 to 20:00
    driving: deliver 1h30m to 2h30m after truck
    departure: truck at {departure}
    promise: deliver by {promise}
    """
}

pub fn with_tool(scene: fn()) {
  scenarios.run(main, autostart: false, files: [("groceries", groceries)], scene)
}

pub fn run_groceries(more_lines: Str, options: Str = "") -> CommandResult {
  run_command(options, input: groceries + more_lines)
}

// Adds lines to the groceries, and checks the answer on several networks. It leaves out the last
// line, "Settled in ...", which depends on the network.
fn expect_on_any_network(more_lines: Str, exit_code: u8, answer: Str) {
  with_tool(() => {
    for options in ["", "--loss 0 --delay 1", "--loss 90 --delay 20 --seed 5", "--repeat 80"] {
      ran = run_groceries(more_lines, options)
      expect ran.stdout.cut_text("\n\nSettled").0 == answer
      expect ran.exit_code == exit_code and ran.stderr == ""
    }
  })
}

// Checks every line that one run prints.
pub fn expect_whole_output(order: Str, options: Str, exit_code: u8, output: Str) {
  with_tool(() => {
    expect run_command(options, input: order) == CommandResult { exit_code, stdout: "{output}\n" }
  })
}

// First comes just what's printed if the `allow` lines are comments, and then `remedy`, if any.
pub fn expect_remedy(order: Str, more_lines: Str, remedy: Str) {
  input = "{order.trim_end()}\n{more_lines}"
  ending = if remedy.is_empty() { "" } else { "\n{remedy}\n" }
  with_tool(() => {
    for options in ["", "--trace", "--loss 60 --repeat 30 --seed 7"] {
      plain = run_command(options, input: input.replace("\nallow ", "\n# allow "))
      expect plain.stderr == ""
      expect run_command(options, input: input)
        == CommandResult { ..plain, stdout: plain.stdout + ending }
    }
  })
}

// The order is refused with this message, and nothing else is printed.
pub fn expect_mistake(order: [u8], message: Str) {
  with_tool(() => {
    expect run_command("", input: order)
      == CommandResult { exit_code: 2, stderr: "makeit: {message}\n" }
  })
}

test "a workable order prints its windows" with scenarios {
  expect_on_any_network("", 0, """
    Yes, we can still make it.

    step     earliest  latest  slack
    pick     07:30     10:00   2h30m
    pack     07:50     10:20   2h30m
    chill    08:00     10:30   2h30m
    truck    11:00     11:00   0m
    deliver  12:30     13:00   30m
    """)
}

test "a late departure breaks the promise" with scenarios {
  expect_on_any_network("tick 5 change departure: truck at 12:00", 1, """
    No. These requirements can't all hold, and miss by 30m.

    line 17  departure: truck at 12:00                    so truck is no earlier than 12:00
    line 12  driving: deliver 1h30m to 2h30m after truck  so deliver is no earlier than 13:30
    line 16  promise: deliver by 13:00                    but deliver is due by 13:00
    """)
}

test "withdrawing the promise ends the conflict, and nothing is left of the old departure"
    with scenarios {
  expect_on_any_network("tick 5 change departure: truck at 12:00\ntick 40 withdraw promise", 0, """
    Yes, we can still make it.

    step     earliest  latest  slack
    pick     08:30     10:00   1h30m
    pack     08:50     10:45   1h55m
    chill    09:00     11:05   2h5m
    truck    12:00     12:00   0m
    deliver  13:30     14:30   1h
    """)
}

test "gaps that contradict each other are explained without clock times" with scenarios {
  order = """
    step pick 00:00 to 00:00+9999
    step pack 00:00 to 00:00+9999
    slow: pack at least 31m after pick
    fresh: pack at most 30m after pick
    """
  with_tool(() => {
    expect run_command("--loss 0 --delay 1", input: order) == CommandResult {
      exit_code: 1,
      stdout: """
        No. These requirements can't all hold, and miss by 1m.

        line 3  slow: pack at least 31m after pick  so pack is no earlier than 31m after pick
        line 4  fresh: pack 0m to 30m after pick    but pack is due by 30m after pick

        Settled in round 1 at tick 4. Messages: 12 delivered, 0 lost.

        """,
    }
  })
}

test "goods can't be chilled before they're packed to catch an early truck" with scenarios {
  order = """
    step pack 11:30 to 12:00
    step chill 06:00 to 14:00
    step truck 09:00 to 18:00
    packing: chill at most 20m after pack
    cooling: truck 30m to 3h after chill
    departure: truck at 11:00
    """
  expect_whole_output(order, "", 1, """
    No. These requirements can't all hold, and miss by 1h.

    line 1  pack hours: pack from 11:30 to 12:00  so pack is no earlier than 11:30
    line 4  packing: chill 0m to 20m after pack   so chill is no earlier than 11:30
    line 5  cooling: truck 30m to 3h after chill  so truck is no earlier than 12:00
    line 6  departure: truck at 11:00             but truck is due by 11:00

    Settled in round 1 at tick 27. Messages: 20 delivered, 5 lost.
    """)
}

test "'at most' offers no minute before the other step" with scenarios {
  order = """
    step pack 08:00 to 09:00
    step chill 06:00 to 14:00
    packing: chill at most 20m after pack
    """
  expect_whole_output(order, "", 0, """
    Yes, we can still make it.

    step   earliest  latest  slack
    pack   08:00     09:00   1h
    chill  08:00     09:20   1h20m

    Settled in round 1 at tick 44. Messages: 8 delivered, 3 lost.
    """)
}

test "'at most' allows the same minute" with scenarios {
  order = """
    step pack 08:00 to 09:00
    step chill 06:00 to 08:00
    packing: chill at most 0m after pack
    """
  expect_whole_output(order, "", 0, """
    Yes, we can still make it.

    step   earliest  latest  slack
    pack   08:00     08:00   0m
    chill  08:00     08:00   0m

    Settled in round 1 at tick 27. Messages: 8 delivered, 3 lost.
    """)
}

test "an 'at most' that's added later keeps its steps in order too" with scenarios {
  order = """
    step pick 14:00 to 16:00
    step deliver 08:00 to 20:00
    promise: deliver by 13:00
    tick 6 add freshness: deliver at most 5h after pick
    """
  expect_whole_output(order, "", 1, """
    No. These requirements can't all hold, and miss by 1h.

    line 1  pick hours: pick from 14:00 to 16:00    so pick is no earlier than 14:00
    line 4  freshness: deliver 0m to 5h after pick  so deliver is no earlier than 14:00
    line 3  promise: deliver by 13:00               but deliver is due by 13:00

    Settled in round 2 at tick 23. Messages: 8 delivered, 3 lost.
    """)
}

test "'by' lets a step come first" with scenarios {
  order = """
    step truck 11:00 to 12:00
    step invoice 06:00 to 18:00
    billing: invoice by 2h after truck
    """
  expect_whole_output(order, "", 0, """
    Yes, we can still make it.

    step     earliest  latest  slack
    truck    11:00     12:00   1h
    invoice  06:00     14:00   8h

    Settled in round 1 at tick 44. Messages: 8 delivered, 3 lost.
    """)
}

test "a conflict words a gap with no lower limit as 'by'" with scenarios {
  order = """
    step truck 11:00 to 12:00
    step invoice 14:01 to 18:00
    billing: invoice by 2h after truck
    """
  expect_whole_output(order, "", 1, """
    No. These requirements can't all hold, and miss by 1m.

    line 2  invoice hours: invoice from 14:01 to 18:00  so invoice is no earlier than 14:01
    line 3  billing: invoice by 2h after truck          so truck is no earlier than 12:01
    line 1  truck hours: truck from 11:00 to 12:00      but truck is due by 12:00

    Settled in round 1 at tick 27. Messages: 8 delivered, 3 lost.
    """)
}

test "two 'by' gaps keep steps close, in either order" with scenarios {
  order = """
    step dry 08:00 to 08:30
    step frozen 06:00 to 12:00
    wait: frozen by 15m after dry
    thaw: dry by 10m after frozen
    """
  expect_whole_output(order, "", 0, """
    Yes, we can still make it.

    step    earliest  latest  slack
    dry     08:00     08:30   30m
    frozen  07:50     08:45   55m

    Settled in round 1 at tick 44. Messages: 8 delivered, 3 lost.
    """)
}

test "changing 'at most' to 'by' withdraws the lower limit" with scenarios {
  order = """
    step truck 11:00 to 12:00
    step invoice 06:00 to 10:00
    billing: invoice at most 2h after truck
    tick 4 change billing: invoice by 2h after truck
    """
  expect_whole_output(order, "--loss 50 --seed 7", 0, """
    Yes, we can still make it.

    step     earliest  latest  slack
    truck    11:00     12:00   1h
    invoice  06:00     10:00   4h

    Settled in round 2 at tick 31. Messages: 8 delivered, 6 lost.
    """)
}

test "a change that repeats the same numbers still starts a fresh round" with scenarios {
  with_tool(() => {
    expect run_groceries("tick 500 change departure: truck at 11:00").stdout
      .contains("\nSettled in round 2 ")
  })
}

test "a damaged order is refused or answered, with no panic or hang" (
  position: u16,
  new_byte: u8?,
) {
  var input = copy groceries.bytes
  index = Int(position) % input.size
  if new_byte is some(byte) { input[index] = byte } else { input.truncate(index) }
  order = parser.parse(input.utf8_lossy()) catch _ { return }
  conditions = Conditions { seed: position, loss_percent: 20, delay: 3 }
  outcome = simulation.run(order, conditions, (_, _) => {})
  expect report.outcome_text(outcome, order.steps).contains("\nSettled in round 1 ")
}

test "a reader that goes away ends the tool with 141" with scenarios {
  with_tool(() => {
    process = start_command("groceries")
    process.close_output()
    expect process.wait_for_exit(1m) == 141
  })
}

test "a plan mends every conflict, and not just the one that's shown" with scenarios {
  lines = """
    allow promise 6h later
    allow pack hours 2h later
    allow pick hours 3h later
    allow cooling 1h longer
    tick 5 change departure: truck at 16:00
    """
  expect_remedy(groceries, lines, """
    We can make it if these give:

    line 16  promise: deliver by 17:30             4h30m later
    line 3   pack hours: pack from 07:00 to 12:50  50m later
    line 2   pick hours: pick from 06:00 to 12:30  2h30m later

    step     earliest  latest  slack
    pick     12:30     12:30   0m
    pack     12:50     12:50   0m
    chill    13:00     13:10   10m
    truck    16:00     16:00   0m
    deliver  17:30     17:30   0m
    """)
}

test "the most willing allowances are used first, and 'at' moves whole" with scenarios {
  lines = """
    allow promise 20m later
    allow departure 25m earlier
    allow driving 15m shorter
    """
  expect_remedy(late_truck(), lines, """
    We can make it if these give:

    line 5  promise: deliver by 13:20  20m later
    line 4  departure: truck at 11:50  10m earlier

    step     earliest  latest  slack
    truck    11:50     11:50   0m
    deliver  13:20     13:20   0m
    """)
}

test "listing the allowances in another order changes the plan" with scenarios {
  lines = """
    allow driving 15m shorter
    allow departure 1h later
    allow departure 25m earlier
    allow promise 20m later
    """
  expect_remedy(late_truck(), lines, """
    We can make it if these give:

    line 3  driving: deliver 1h15m to 2h30m after truck  15m shorter
    line 4  departure: truck at 11:45                    15m earlier

    step     earliest  latest  slack
    truck    11:45     11:45   0m
    deliver  13:00     13:00   0m
    """)
}

test "with no plan, a conflict is shown with its requirements widened" with scenarios {
  lines = """
    allow promise 10m later
    allow departure 15m earlier
    """
  expect_remedy(late_truck(), lines, """
    Even with every allowance used in full, these can't all hold, and miss by 5m.

    line 4  departure: truck from 11:45 to 12:00         so truck is no earlier than 11:45
    line 3  driving: deliver 1h30m to 2h30m after truck  so deliver is no earlier than 13:15
    line 5  promise: deliver by 13:10                    but deliver is due by 13:10
    """)
}

test "an allowance outlasts a change, but not a withdrawal" with scenarios {
  lines = """
    allow departure 1h earlier
    allow promise 15m later
    tick 2 withdraw departure
    tick 3 add departure: truck at 12:10
    allow driving 30m shorter
    tick 4 change promise: deliver by 13:05
    """
  expect_remedy(late_truck(), lines, """
    We can make it if these give:

    line 11  promise: deliver by 13:20                    15m later
    line 3   driving: deliver 1h10m to 2h30m after truck  20m shorter

    step     earliest  latest  slack
    truck    12:10     12:10   0m
    deliver  13:20     13:20   0m
    """)
}

test "gaps that contradict each other can give, and 'exactly' moves whole" with scenarios {
  order = """
    step pick 06:00 to 10:00
    step pack 06:00 to 12:00
    step chill 06:00 to 14:00
    picking: pack exactly 45m after pick
    packing: chill at least 30m after pack
    cold: chill at most 1h after pick
    """
  lines = """
    allow cold 5m longer
    allow picking 1000h shorter
    """
  expect_remedy(order, lines, """
    We can make it if these give:

    line 6  cold: chill 0m to 1h5m after pick     5m longer
    line 4  picking: pack exactly 35m after pick  10m shorter

    step   earliest  latest  slack
    pick   06:00     10:00   4h
    pack   06:35     10:35   4h
    chill  07:05     11:05   4h
    """)
}

test "an allowance of 0m still applies" with scenarios {
  expect_remedy(
    late_truck(),
    "allow promise 0m later",
    """
      Even with every allowance used in full, these can't all hold, and miss by 30m.

      line 4  departure: truck at 12:00                    so truck is no earlier than 12:00
      line 3  driving: deliver 1h30m to 2h30m after truck  so deliver is no earlier than 13:30
      line 5  promise: deliver by 13:00                    but deliver is due by 13:00
      """,
  )
}

test "no allowance lets 'at most' put its steps the wrong way round" with scenarios {
  order = """
    step pack 08:01 to 09:00
    step chill 06:00 to 08:00
    packing: chill at most 20m after pack
    """
  expect_remedy(
    order,
    "allow packing 1h shorter\nallow packing 5m longer",
    """
      Even with every allowance used in full, these can't all hold, and miss by 1m.

      line 1  pack hours: pack from 08:01 to 09:00    so pack is no earlier than 08:01
      line 3  packing: chill 0m to 25m after pack     so chill is no earlier than 08:01
      line 2  chill hours: chill from 06:00 to 08:00  but chill is due by 08:00
      """,
  )
}

test "nothing follows a yes" with scenarios {
  expect_remedy(groceries, "allow promise 6h later\nallow pick hours 1h earlier", "")
}

test "an allowance applies only if the final requirement has its end" with scenarios {
  other_limit = each("from 21:00", "by 1h after truck")
  lines = "allow promise 9h later\ntick 1 change promise: deliver {other_limit}"
  expect_remedy(late_truck(), lines, "")
  expect_remedy(
    late_truck(),
    "{lines}\ntick 2 change promise: deliver by 13:29",
    """
      We can make it if these give:

      line 8  promise: deliver by 13:30  1m later

      step     earliest  latest  slack
      truck    12:00     12:00   0m
      deliver  13:30     13:30   0m
      """,
  )
}

test "a comment may hold a '#' or a time zone, and plain days still count" with scenarios {
  order = """
    #order#2, due 13:00+01
    step truck 09:00+0 to 18:00+1 #dock#4
    step deliver 08:00 to 20:00+1000\t# any day
    driving: deliver at least 1h30m after truck
    departure: truck at 12:00+1
    promise: deliver by 13:00+1
    limit: deliver by 13:00+10
    tick 1 withdraw promise #2
    """
  expect_whole_output(order, "", 0, """
    Yes, we can still make it.

    step     earliest  latest    slack
    truck    12:00+1   12:00+1   0m
    deliver  13:30+1   13:00+10  215h30m

    Settled in round 2 at tick 31. Messages: 10 delivered, 4 lost.
    """)
}

test "each change in one tick starts a round at its own step" with scenarios {
  order = """
    step truck 06:00 to 18:00
    step parcel0 08:00 to 20:00
    driving0: parcel0 at least 30m after truck
    promise0: parcel0 by 13:00
    step parcel1 08:00 to 20:00
    driving1: parcel1 at least 45m after truck
    promise1: parcel1 by 13:00
    step parcel2 08:00 to 20:00
    driving2: parcel2 at least 60m after truck
    promise2: parcel2 by 13:00
    tick 5 change promise0: parcel0 by 14:00
    tick 5 change promise1: parcel1 by 14:00
    tick 5 change promise2: parcel2 by 14:00
    tick 5 change promise0: parcel0 by 13:20
    """
  expect_whole_output(order, "", 0, """
    Yes, we can still make it.

    step     earliest  latest  slack
    truck    06:00     12:50   6h50m
    parcel0  08:00     13:20   5h20m
    parcel1  08:00     14:00   6h
    parcel2  08:00     14:00   6h

    Settled in round 3 at tick 20. Messages: 50 delivered, 15 lost.
    """)
}

test "a plan follows the gaps, however the steps are listed" with scenarios {
  steps = [0, 2, 4, 1, 3, 5].map(step => "step s{step} 06:00 to 18:00\n")
  gaps = [1, 2, 3, 4, 5].map(step => "g{step}: s{step} 10m to 20m after s{step - 1}\n")
  order = "{steps.join("")}{gaps.join("")}promise: s5 by 06:43"
  lines = "allow g4 4m shorter\nallow g1 4m shorter\nallow g3 4m shorter"
  expect_remedy(order, lines, """
    We can make it if these give:

    line 10  g4: s4 6m to 20m after s3  4m shorter
    line 7   g1: s1 7m to 20m after s0  3m shorter

    step  earliest  latest  slack
    s0    06:00     06:00   0m
    s2    06:17     06:17   0m
    s4    06:33     06:33   0m
    s1    06:07     06:07   0m
    s3    06:27     06:27   0m
    s5    06:43     06:43   0m
    """)
}

test "allowances that aren't needed have no row" with scenarios {
  var parcels = ""
  for at, minutes in [30, 90, 60, 70, 30] {
    blocks = if at == 3 { " in blocks of 15m" } else { "" }
    parcels.add("""
      step parcel{at} 08:00 to 20:00
      driving{at}: parcel{at} at least {minutes}m after truck
      promise{at}: parcel{at} by 13:00
      allow promise{at} 2h later{blocks}

      """)
  }

  truck = "step truck 06:00 to 18:00\ndeparture: truck at 12:00"
  expect_remedy(
    truck,
    "{parcels}allow departure 1h earlier",
    """
      We can make it if these give:

      line 9   promise1: parcel1 by 13:30  30m later
      line 17  promise3: parcel3 by 13:15  15m later

      step     earliest  latest  slack
      truck    12:00     12:00   0m
      parcel0  12:30     13:00   30m
      parcel1  13:30     13:30   0m
      parcel2  13:00     13:00   0m
      parcel3  13:10     13:15   5m
      parcel4  12:30     13:00   30m
      """,
  )
}

test "an allowance that has been spent is offered afresh" with scenarios {
  lines = """
    allow promise 1h later
    tick 5 change promise: deliver by 14:00
    tick 6 change departure: truck at 13:30
    """
  expect_whole_output("{late_truck()}\n{lines}", "", 1, """
    No. These requirements can't all hold, and miss by 1h.

    line 8  departure: truck at 13:30                    so truck is no earlier than 13:30
    line 3  driving: deliver 1h30m to 2h30m after truck  so deliver is no earlier than 15:00
    line 7  promise: deliver by 14:00                    but deliver is due by 14:00

    Settled in round 2 at tick 32. Messages: 12 delivered, 4 lost.

    We can make it if these give:

    line 7  promise: deliver by 15:00  1h later

    step     earliest  latest  slack
    truck    13:30     13:30   0m
    deliver  15:00     15:00   0m
    """)
}

test "nothing follows a no if the only allowance is for a time that has become a gap"
    with scenarios {
  lines = """
    allow promise 9h later
    tick 2 change promise: deliver by 1h after truck
    """
  expect_whole_output("{late_truck()}\n{lines}", "", 1, """
    No. These requirements can't all hold, and miss by 30m.

    line 3  driving: deliver 1h30m to 2h30m after truck  so deliver is no earlier than 1h30m after truck
    line 7  promise: deliver by 1h after truck           but deliver is due by 1h after truck

    Settled in round 2 at tick 30. Messages: 12 delivered, 4 lost.
    """)
}

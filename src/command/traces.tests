// What --trace shows of the messages and the changes.
import server/scenarios { CommandResult, run_command, write_file }
import ../main { run_groceries, with_tool }

// Its truck leaves too early, until a change at tick 2.
const mended_conflict: Str = embed "../../examples/later-truck.order"

test "a trace shows an old round's conflict arriving late, and being ignored" with scenarios {
  events = """
    tick 2    delivered  truck -> pack: #1, round 1, 07:00 to 07:00
    tick 2    delivered  pack -> truck: #1, round 1, 07:00 to 12:00
    tick 2    required   departure: truck at 11:00
    tick 3    delivered  truck -> pack: #3, round 2, 11:00 to 11:00
    tick 3    delivered  truck -> pack: got #1
    tick 4    lost       pack -> truck: got #1
    tick 5    outdated   pack -> truck: #2, round 1, conflict of lines [1, 3, 4]
    tick 6    delivered  pack -> truck: #4, round 2, 07:00 to 10:30
    tick 8    delivered  truck -> pack: got #4
    tick 8    delivered  pack -> truck: got #3
    """
  with_tool(() => {
    plain = run_command("--seed 3 --delay 2", input: mended_conflict)
    traced = run_command("--seed 3 --delay 2 --trace", input: mended_conflict)
    expect traced == CommandResult { stdout: "{events}\n\n{plain.stdout}" }
    expect run_groceries("tick 7 withdraw promise", "--trace").stdout
      .contains("\ntick 7    withdrawn  promise\n")
  })
}

test "an overnight order is read from a file, and traced through two changes in one tick"
    with scenarios {
  order = """
    step pack 22:00 to 03:00+1
    step truck 23:00 to 06:00+1
    loading: truck 30m to 2h after pack
    departure: truck at 23:30
    tick 1 withdraw departure
    tick 1 add night: truck at 01:15+1
    """
  output = """
    tick 1    withdrawn  departure
    tick 1    required   night: truck at 01:15+1
    tick 2    delivered  truck -> pack: #3, round 3, 01:15+1 to 01:15+1
    tick 2    outdated   truck -> pack: #1, round 1, 23:30 to 23:30
    tick 2    outdated   pack -> truck: #1, round 1, 22:00 to 03:00+1
    tick 3    delivered  truck -> pack: got #1
    tick 4    lost       pack -> truck: got #1
    tick 5    delivered  pack -> truck: got #3
    tick 9    delivered  pack -> truck: #3, round 3, 23:15 to 00:45+1
    tick 11   delivered  truck -> pack: got #3
    tick 11   delivered  pack -> truck: #3, round 3, 23:15 to 00:45+1

    Yes, we can still make it.

    step   earliest  latest   slack
    pack   23:15     00:45+1  1h30m
    truck  01:15+1   01:15+1  0m

    Settled in round 3 at tick 11. Messages: 8 delivered, 1 lost.
    """
  with_tool(() => {
    write_file("night.order", order)
    expect run_command("night.order --trace --seed 3 --delay 2")
      == CommandResult { stdout: "{output}\n" }
  })
}

test "a message arrives twice only if --repeat asks for it" with scenarios {
  with_tool(() => {
    // Nothing is lost or late, so no node sends anything twice.
    first_report = "deliver -> truck: #1, round 1, 08:00 to 13:00\n"
    options = "--trace --loss 0 --delay 1"
    expect run_groceries("", options).stdout.count(first_report) == 1
    expect run_groceries("", "{options} --repeat 99").stdout.count(first_report) > 1
  })
}

test "a trace tells 'by' from 'at most'" with scenarios {
  changes = """
    tick 5 add billing: chill by 0m after truck
    tick 6 change billing: chill at most 0m after truck
    """
  with_tool(() => {
    expect run_groceries(changes, "--trace").stdout
        .lines()
        .filter(line => line.contains("required"))
      == [
        "tick 5    required   billing: chill by 0m after truck",
        "tick 6    required   billing: chill exactly 0m after truck",
      ]
  })
}

test "'at most D' prints just what '0m to D' does, with the trace" with scenarios {
  statement = each("wait:", "tick 5 add wait:", "tick 5 change cooling:")
  limit = each("0m", "20m", "3h")
  with_tool(() => {
    ran = run_groceries("{statement} truck at most {limit} after chill", "--trace")
    expect ran == run_groceries("{statement} truck 0m to {limit} after chill", "--trace")
    expect ran.stderr == ""
  })
}

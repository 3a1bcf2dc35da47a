// Orders and options that are refused, with exit code 2.
import server/scenarios { CommandResult, run_command }
import ../main { expect_mistake, groceries, late_truck, with_tool }

test "a missing file or a bad option exits with 2" with scenarios {
  with_tool(() => {
    expect run_command("x")
      == CommandResult { exit_code: 2, stderr: "makeit: \"x\": no such file or folder\n" }
    expect run_command("groceries --loss 100").exit_code == 2
    expect run_command("groceries --delay 0").exit_code == 2
    expect run_command("groceries --repeat 100").exit_code == 2
    expect run_command("--help").stdout.contains("usage")
  })
}

test "bad input exits with 2" with scenarios {
  expect_mistake("", "the order has no steps")
  expect_mistake(concat([groceries, [0xFF], ": pack by 10:00"]), "the order isn't UTF-8")
  expect_mistake("{groceries}due: van by 10:00", "line 17: no step called 'van' is listed above")
}

test "a late departure isn't lost in a comment that ends with a bare CR" with scenarios {
  expect_mistake(
    "{groceries}# The truck is late\rtick 5 change departure: truck at 12:00\r",
    "line 17: the comment runs past a line break that isn't LF or CR LF",
  )
}

test "a '#' inside a word doesn't start a comment" with scenarios {
  problem = "a word can't contain '#'; put a space before a comment"
  expect_mistake("{late_truck()}\ntick 1 withdraw promise#2", "line 6: {problem}")
  expect_mistake(late_truck(promise: "14:00#note"), "line 5: {problem}")
}

test "a time zone isn't read as days" with scenarios {
  problem = "has a leading zero in its days; '+' never means a time zone"
  expect_mistake(late_truck(promise: "13:00+01"), "line 5: '13:00+01' {problem}")
  expect_mistake(
    "{late_truck(promise: "22:00")}\ntick 3 change step deliver 08:00 to 13:00+0100",
    "line 6: '13:00+0100' {problem}",
  )
}

test "an allowance may follow a change, but a requirement may not" with scenarios {
  lines = """
    tick 5 withdraw promise
    allow truck hours 1h earlier in blocks of 30m
    slot: deliver by 14:00
    """
  expect_mistake(
    "{late_truck()}\n{lines}",
    "line 8: changes have to come last, in the order of their ticks",
  )
}

test "an allowance for an end that isn't there exits with 2" with scenarios {
  expect_mistake(
    "{late_truck()}\nallow promise 20m earlier",
    "line 6: 'promise' has no end that can be made earlier",
  )
}

test "an end can't have two allowances, even if only one is in blocks" with scenarios {
  lines = """
    allow promise 1h later in blocks of 15m
    allow promise 10m later
    """
  expect_mistake("{late_truck()}\n{lines}", "line 7: 'promise' is already allowed to be later")
}

test "a mistake in an allowance's blocks exits with 2" with scenarios {
  (allowed, problem) = each(
    ("50m later in blocks of 15m", "the allowance isn't a whole number of blocks"),
    ("0m later in blocks of 0m", "a block has to be at least 1m"),
  )
  order = late_truck().replace("departure: truck at 12:00\n", "")
  expect_mistake("{order}\nallow promise {allowed}", "line 5: {problem}")
}

test "a mistake in the block is reported before one earlier in its line" with scenarios {
  expect_mistake(
    "{late_truck()}\nallow promise 50m sooner in blocks of 0m",
    "line 6: a block has to be at least 1m",
  )
}

// These tests run the real main on a simulated machine. So do those in command/, which has a file
// for each subject and uses the helpers here.
import server/scenarios { CommandResult, run_command, start_command }

pub const groceries: Str = embed "../examples/groceries.order"

// An order that misses its promise by 30m, unless it's given other times.
pub fn late_truck(opens: Str = "09:00", departure: Str = "12:00", promise: Str = "13:00") -> Text {
  """
    step truck {opens} to 18:00
    step deliver 08:00 to 20:00
    driving: deliver 1h30m to 2h30m after truck
    departure: truck at {departure}
    promise: deliver by {promise}
    """
}

pub fn with_tool(scene: fn()) {
  scenarios.run(main, autostart: false, files: [("groceries", groceries)], scene)
}

pub fn run_groceries(more_lines: Str, options: Str = "") -> CommandResult {
  run_command(options, input: groceries + more_lines)
}

// Adds lines to the groceries, and checks the answer on several networks. It leaves out the last
// line, "Settled in ...", which depends on the network.
pub fn expect_on_any_network(more_lines: Str, exit_code: u8, answer: Str) {
  with_tool(() => {
    for options in ["", "--loss 0 --delay 1", "--loss 90 --delay 20 --seed 5", "--repeat 80"] {
      ran = run_groceries(more_lines, options)
      expect ran.stdout.cut_text("\n\nSettled").0 == answer
      expect ran.exit_code == exit_code and ran.stderr == ""
    }
  })
}

// Checks every line that one run prints.
pub fn expect_whole_output(order: Str, options: Str, exit_code: u8, output: Str) {
  with_tool(() => {
    expect run_command(options, input: order) == CommandResult { exit_code, stdout: "{output}\n" }
  })
}

// First comes just what's printed if the `allow` lines are comments, and then `remedy`, if any.
pub fn expect_remedy(order: Str, more_lines: Str, remedy: Str) {
  input = "{order.trim_end()}\n{more_lines}"
  ending = if remedy.is_empty() { "" } else { "\n{remedy}\n" }
  with_tool(() => {
    for options in ["", "--trace", "--loss 60 --repeat 30 --seed 7"] {
      plain = run_command(options, input: input.replace("\nallow ", "\n# allow "))
      expect plain.stderr == ""
      expect run_command(options, input: input)
        == CommandResult { ..plain, stdout: plain.stdout + ending }
    }
  })
}

// The order is refused with this message, and nothing else is printed.
pub fn expect_mistake(order: [u8], message: Str) {
  with_tool(() => {
    expect run_command("", input: order)
      == CommandResult { exit_code: 2, stderr: "makeit: {message}\n" }
  })
}

test "a damaged order is refused or answered, with no panic or hang" (
  position: u16,
  new_byte: u8?,
) {
  var input = copy groceries.bytes
  index = Int(position) % input.size
  if new_byte is some(byte) { input[index] = byte } else { input.truncate(index) }
  order = parser.parse(input.utf8_lossy()) catch _ { return }
  conditions = Conditions { seed: position, loss_percent: 20, delay: 3 }
  outcome = simulation.run(order, conditions, (_, _) => {})
  expect report.outcome_text(outcome, order.steps).contains("\nSettled in round 1 ")
}

test "a reader that goes away ends the tool with 141" with scenarios {
  with_tool(() => {
    process = start_command("groceries")
    process.close_output()
    expect process.wait_for_exit(1m) == 141
  })
}

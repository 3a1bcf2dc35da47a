// makeit [ORDER]: reads an order, simulates its nodes, and prints what they settle on.
import cli
import io
import system
import ./allowance { allows_no_end_twice }
import ./order { Order }
import ./parser
import ./plan { Remedy }
import ./report
import ./simulation { Conditions, Delay, Loss, Outcome, Repeats }

// Finds a workable window for each step of an order, or the requirements that conflict.
data Options {
  order: cli.File?,     // the order's file, or else standard input
  loss: Loss = 20,      // the percentage of messages that are lost
  delay: Delay = 3,     // the ticks that a message takes, on average
  repeat: Repeats = 0,  // the percentage of delivered messages that arrive again
  seed: Int = 1,        // chooses which messages are lost, late or repeated
  trace: Bool,          // print each message and change first
}

Options is cli.Cli {
  order as "ORDER", loss as "--loss PERCENT", delay as "--delay TICKS", repeat as "--repeat PERCENT"
}

table Exit    | code: u8 {
  workable    | 0
  conflict    | 1
  bad_input   | 2
  output_lost | 3
}

type BadInput { message: Text }

fn read_order(file: cli.File?) -> Order {
  input = io.reader_or_stdin(file?.path()).read_all() catch e { fail BadInput { message: "{e}" } }
  text = input.utf8() else fail BadInput { message: "the order isn't UTF-8" }
  parser.parse(text) catch invalid { fail BadInput { message: invalid.message() } }
}

fn simulate_and_print(order: Order, options: Options) -> Outcome {
  proved require order.is_well_formed() and allows_no_end_twice(order.allowances)

  conditions = Conditions {
    seed: options.seed,
    loss_percent: options.loss,
    delay: options.delay,
    repeat_percent: options.repeat,
  }

  outcome = simulation.run(order, conditions, (tick, event) => {
    if options.trace { print(report.event_text(tick, event, order.steps)) }
  })

  if options.trace { print("\n") }
  print(report.outcome_text(outcome, order.steps))
  if outcome.verdict is :conflict(_) and Remedy.of(order) is some(remedy) {
    print("\n{report.remedy_text(remedy, order.steps)}")
  }

  outcome
}

fn print(text: Str) { io.with_stdout(add => add(text)) }

fn give_up(exit: Exit, message: Str) -> u8 {
  io.report(exit.code, "makeit: {system.unquoted_line(message)}")
}

fn main() -> u8 {
  options = cli.read<Options>("makeit") catch e { return cli.report(e) }
  order = read_order(options.order) catch e { return give_up(:bad_input, e.message) }

  outcome = simulate_and_print(order, options) catch e {
    return give_up(:output_lost, "the output is incomplete: {e}")
  }

  match outcome.verdict {
    :workable(_) => Exit.workable.code
    :conflict(_) => Exit.conflict.code
  }
}

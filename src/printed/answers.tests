// Checks the printed "Yes" or "No" of random orders as a reader would, from the order's text.
import random
import ../parser
import ../report { outcome_text }
import ../requirement { Requirement }
import ../simulation { Conditions }
import ../solver { solve }
import ./orders { Statement, clock, label, moment, names, random_order, span }

pub fn can_all_hold(requirements: [Requirement]) -> Bool {
  solve(requirements, names.size) is not none
}

// Columns are at least two spaces apart.
pub fn cells(row: Str) -> List<Text> {
  row.split_text("  ").filter_map(cell => if cell.is_blank() { none } else { Text(cell.trim()) })
}

pub fn expect_windows(rows: [List<Text>], requirements: [Requirement]) {
  expect rows.size == names.size + 1
  windows = solve(requirements, names.size) else panic("windows were printed for a conflict")
  for step, name in names {
    (earliest, latest) = (windows.earliest[step], windows.latest[step])
    expect rows[step + 1] == [name, clock(earliest), clock(latest), span(latest - earliest)]
  }
}

// Follows the rows from the start, and works out each one's number from the requirement beside it.
// Returns whether they were counted from midnight.
pub fn expect_conflict(
  subject: Str,
  heading: Str,
  rows: [List<Text>],
  statements: [Statement],
) -> Bool {
  quoted = rows.map(row => {
    statements.first_where(
      stated => row[..2] == ["line {stated.requirement.line}", stated.words]
    )?.requirement else panic("{row} isn't in force")
  })

  first = quoted[0]
  start = if rows[0][2].starts_with("so {label(first.to)} ") { first.from } else { first.to }
  var reached = start, earliest = 0
  for at, rule in quoted {
    expect reached == rule.from or reached == rule.to
    is_forward = reached == rule.from
    next = if is_forward { rule.to } else { rule.from }
    limit = (if is_forward { rule.least } else { rule.most }) else panic("{rule.name} has no limit")
    step = if is_forward { limit } else { -limit }
    if at < quoted.size - 1 {
      (reached, earliest) = (next, earliest + step)
      expect rows[at][2] == "so {label(reached)} is no earlier than {moment(start, earliest)}"
    } else {
      due = -step
      expect next == start and earliest > due
      expect rows[at][2] == "but {label(reached)} is due by {moment(start, due)}"
      expect heading == "{subject} can't all hold, and miss by {span(earliest - due)}."
    }

    expect can_all_hold(quoted[..at] + quoted[at + 1..])
  }

  start is :midnight
}

type Answer = windows | conflict_of_times | conflict_of_gaps

fn expect_right_answer(seed: Int) -> Answer {
  var rng = random.new(seed)
  written = random_order(edit rng)
  order = parser.parse(written.lines.join("\n"))
  conditions = Conditions { seed, loss_percent: rng.below(70), delay: 3, repeat_percent: 20 }
  printed = outcome_text(simulation.run(order, conditions, (_, _) => {}), order.steps)
  [heading, body, _settled] = printed.split_text("\n\n").list() else panic("got {printed}")
  rows = body.lines().map(row => cells(row))

  statements = written.in_force.values()
  requirements = statements.map(stated => stated.requirement)
  if not can_all_hold(requirements) {
    return if expect_conflict("No. These requirements", heading, rows, statements) {
      :conflict_of_times
    } else {
      :conflict_of_gaps
    }
  }

  expect heading == "Yes, we can still make it."
  expect_windows(rows, requirements)
  :windows
}

test "every printed number follows from the order's text" (seed: u32) {
  _ = expect_right_answer(seed)
}

test "thousands of printed answers are right, and each kind is common" {
  set_time_limit(120s)
  answers = List.filled_by(3000, seed => expect_right_answer(seed))
  for kind in Answer.all { expect answers.count(answer => answer == kind) > 500 }
}

import random
import ./parser
import ./requirement { Minutes }
import ./samples { gap, hours, two_different }
import ./simulation { Conditions }
import ./solver { solve }

test "a requirement is shown as it would be written" {
  text = "due: pack " + each(
    "at 01:00",
    "by 01:00+1",
    "from 01:00",
    "from 01:00 to 01:05",
    "exactly 1h after pick",
    "by 1h after pick",
    "at least 1h after pick",
    "0m to 1h5m after pick",
  )
  order = parser.parse("step pick 06:00 to 10:00\nstep pack 06:00 to 10:00\n{text}")
  expect requirement_text(order.requirements[2], order.steps) == text
}

test "a gap's words, written back into an order, mean the same limits" (a: Minutes, b: Minutes) {
  steps = "step pick 06:00 to 10:00\nstep pack 06:00 to 10:00\n"
  (low, high) = ("{min(a.abs(), b.abs())}m", "{max(a.abs(), b.abs())}m")
  for limit in ["{low} to {high}", "exactly {low}", "at least {low}", "at most {low}", "by {low}"] {
    order = parser.parse("{steps}due: pack {limit} after pick")
    expect parser.parse(steps + requirement_text(order.requirements[2], order.steps)) == order
  }
}

expect offset_text(:step(0), -65, ["pick"]) == "1h5m before pick"

// The rest of this file writes random orders as text, and checks the printed answer as a reader
// would. It has its own notation, so that a slip in the program's can't cancel out.
const names: List<Text> = ["pick", "pack", "chill", "truck", "deliver"]

fn clock(minutes: Int) -> Text {
  days = if minutes >= 1440 { "+{minutes / 1440}" } else { "" }
  "{(minutes % 1440 / 60).zero_pad(2)}:{(minutes % 60).zero_pad(2)}{days}"
}

fn span(minutes: Int) -> Text {
  whole_hours = if minutes >= 60 { "{minutes / 60}h" } else { "" }
  if minutes > 0 and minutes % 60 == 0 { whole_hours } else { "{whole_hours}{minutes % 60}m" }
}

// A requirement, and the words in which an answer should quote it.
data Statement { requirement: Requirement, words: Text }

data Draft { lines: List<Text> = [], in_force: Map<Text, Statement> = Map() }

fn Draft.state_hours(edit self, edit rng: random.Rng, prefix: Str, step: Size) {
  (opens, closes) = (rng.below(1500), 1500 + rng.below(3000))
  times = "{clock(opens)} to {clock(closes)}"
  @lines.push("{prefix}step {names[step]} {times}")
  @in_force["{names[step]} hours"] = Statement {
    requirement: hours(@lines.size, step, opens, closes),
    words: "{names[step]} hours: {names[step]} from {times}",
  }
}

fn Draft.state_limit(edit self, edit rng: random.Rng, prefix: Str, name: Str) {
  line = @lines.size + 1
  (step, other) = two_different(edit rng, names.size)
  after = "after {names[other]}"
  time = 30 * rng.below(120)
  low: Minutes = 5 * rng.below(60)
  high: Minutes = low + 1 + rng.below(300)
  (requirement, limit) = match rng.below(13) {
    0 => (hours(line, step, time, time), "at {clock(time)}")
    1 => (hours(line, step, time, none), "from {clock(time)}")
    2 => (hours(line, step, none, time), "by {clock(time)}")
    3 | 4 => (gap(line, other, step, low, low), "exactly {span(low)} {after}")
    5 | 6 => (gap(line, other, step, low, none), "at least {span(low)} {after}")
    7 | 8 => (gap(line, other, step, 0, low), "at most {span(low)} {after}")
    9 | 10 => (gap(line, other, step, none, low), "by {span(low)} {after}")
    else => (gap(line, other, step, low, high), "{span(low)} to {span(high)} {after}")
  }

  from_zero = if low == 0 { "exactly 0m" } else { "0m to {span(low)}" }
  quoted = if limit.starts_with("at most") { "{from_zero} {after}" } else { limit }
  @lines.push("{prefix}{name}: {names[step]} {limit}")
  @in_force[name] = Statement { requirement, words: "{name}: {names[step]} {quoted}" }
}

fn random_draft(edit rng: random.Rng) -> Draft {
  var draft = Draft {}, tick = 0
  for step in 0..names.size { draft.state_hours(edit rng, "", step) }
  for number in 0..2 + rng.below(6) { draft.state_limit(edit rng, "", "limit{number}") }
  for _ in 0..rng.below(5) {
    tick += rng.below(12)
    name = "limit{rng.below(8)}"
    if rng.chance(0.2) {
      draft.state_hours(edit rng, "tick {tick} change ", rng.below(names.size))
    } else if not draft.in_force.has(name) {
      draft.state_limit(edit rng, "tick {tick} add ", name)
    } else if rng.chance(0.5) {
      draft.state_limit(edit rng, "tick {tick} change ", name)
    } else {
      draft.lines.push("tick {tick} withdraw {name}")
      _ = draft.in_force.swap_remove(name)
    }
  }

  draft
}

fn can_all_hold(requirements: [Requirement]) -> Bool { solve(requirements, names.size) is not none }

// Columns are at least two spaces apart.
fn cells(row: Str) -> List<Text> {
  row.split_text("  ").filter_map(cell => if cell.is_blank() { none } else { Text(cell.trim()) })
}

fn expect_windows(rows: [List<Text>], requirements: [Requirement]) {
  expect rows.size == names.size + 1
  windows = solve(requirements, names.size) else panic("windows were printed for a conflict")
  for step, name in names {
    (earliest, latest) = (windows.earliest[step], windows.latest[step])
    expect rows[step + 1] == [name, clock(earliest), clock(latest), span(latest - earliest)]
  }
}

fn label(point: Point) -> Text {
  if point is :step(step) { names[step] } else { "midnight" }
}

fn moment(start: Point, minutes: Int) -> Text {
  if start is :midnight { return clock(minutes) }
  "{span(minutes.abs())} {if minutes < 0 { "before" } else { "after" }} {label(start)}"
}

// Follows the rows from the start, and works out each one's number from the requirement beside it.
// Returns whether they were counted from midnight.
fn expect_conflict(
  subject: Str,
  heading: Str,
  rows: [List<Text>],
  statements: [Statement],
) -> Bool {
  quoted = rows.map(row => {
    statements.first_where(
      stated => row[..2] == ["line {stated.requirement.line}", stated.words]
    )?.requirement else panic("{row} isn't in force")
  })

  first = quoted[0]
  start = if rows[0][2].starts_with("so {label(first.to)} ") { first.from } else { first.to }
  var reached = start, earliest = 0
  for at, rule in quoted {
    expect reached == rule.from or reached == rule.to
    is_forward = reached == rule.from
    next = if is_forward { rule.to } else { rule.from }
    limit = (if is_forward { rule.least } else { rule.most }) else panic("{rule.name} has no limit")
    step = if is_forward { limit } else { -limit }
    if at < quoted.size - 1 {
      (reached, earliest) = (next, earliest + step)
      expect rows[at][2] == "so {label(reached)} is no earlier than {moment(start, earliest)}"
    } else {
      due = -step
      expect next == start and earliest > due
      expect rows[at][2] == "but {label(reached)} is due by {moment(start, due)}"
      expect heading == "{subject} can't all hold, and miss by {span(earliest - due)}."
    }

    expect can_all_hold(quoted[..at] + quoted[at + 1..])
  }

  start is :midnight
}

type Answer = windows | conflict_of_times | conflict_of_gaps

fn expect_right_answer(seed: Int) -> Answer {
  var rng = random.new(seed)
  draft = random_draft(edit rng)
  order = parser.parse(draft.lines.join("\n"))
  conditions = Conditions { seed, loss_percent: rng.below(70), delay: 3, repeat_percent: 20 }
  printed = outcome_text(simulation.run(order, conditions, (_, _) => {}), order.steps)
  [heading, body, _settled] = printed.split_text("\n\n").list() else panic("got {printed}")
  rows = body.lines().map(row => cells(row))

  statements = draft.in_force.values()
  requirements = statements.map(stated => stated.requirement)
  if not can_all_hold(requirements) {
    return if expect_conflict("No. These requirements", heading, rows, statements) {
      :conflict_of_times
    } else {
      :conflict_of_gaps
    }
  }

  expect heading == "Yes, we can still make it."
  expect_windows(rows, requirements)
  :windows
}

test "every printed number follows from the order's text" (seed: u32) {
  _ = expect_right_answer(seed)
}

test "thousands of printed answers are right, and each kind is common" {
  set_time_limit(120s)
  answers = List.filled_by(3000, seed => expect_right_answer(seed))
  for kind in Answer.all { expect answers.count(answer => answer == kind) > 500 }
}

// The rest adds allowances to those orders, and checks what's printed after a "No".
data Leeway { name: Text, is_lower: Bool, direction: Text, blocks: Int, block_size: Int }

fn Leeway.minutes(self) -> Int { @blocks * @block_size }

fn Draft.allow_at_random(edit self, edit rng: random.Rng, has_blocks: Bool) -> List<Leeway> {
  var leeways = List<Leeway>()
  for name, stated in @in_force {
    rule = stated.requirement
    (down, up) = if rule.from is :midnight { ("earlier", "later") } else { ("shorter", "longer") }
    for (is_lower, limit, direction) in [(true, rule.least, down), (false, rule.most, up)] {
      if limit is none or rng.chance(0.4) { continue }
      block_size = if has_blocks and rng.chance(0.7) { 1 + rng.below(300) } else { 1 }
      blocks = rng.below(500).ceil_div(block_size)
      leeways.push(Leeway { name, is_lower, direction, blocks, block_size })
    }
  }

  rng.shuffle(edit leeways)
  for it in leeways {
    ending = if it.block_size > 1 { " in blocks of {span(it.block_size)}" } else { "" }
    @lines.push("allow {it.name} {span(it.minutes())} {it.direction}{ending}")
  }

  leeways
}

fn restated(name: Str, rule: Requirement) -> Statement {
  is_time = rule.from is :midnight
  low = rule.least.map(limit => if is_time { clock(limit) } else { span(limit) }) else ""
  high = rule.most.map(limit => if is_time { clock(limit) } else { span(limit) }) else ""
  (as_time, as_gap) = match (rule.least, rule.most) {
    (none, _) => ("by {high}", "by {high}")
    (_, none) => ("from {low}", "at least {low}")
    _ if low == high => ("at {low}", "exactly {low}")
    else => ("from {low} to {high}", "{low} to {high}")
  }

  limits = if is_time { as_time } else { "{as_gap} after {label(rule.from)}" }
  Statement { requirement: rule, words: "{name}: {label(rule.to)} {limits}" }
}

fn Draft.after_using(self, leeways: [Leeway]) -> Map<Text, Requirement> {
  var rules = Map.of_pairs(@in_force.map((name, stated) => (Text(name), stated.requirement)))
  for leeway in leeways {
    edit rule = rules.get(leeway.name) else panic("it's in force")
    if leeway.is_lower {
      if rule.least is some(least) {
        rule.least = max(least - leeway.minutes(), least % leeway.block_size)
      }
    } else if rule.most is some(most) {
      rule.most = most + leeway.minutes()
    }
  }

  rules
}

// Finds each amount by halving, from the last to the first.
fn expect_plan(rows: [List<Text>], windows: [List<Text>], draft: Draft, allowed: [Leeway]) {
  var plan = copy allowed
  for at in reverse 0..plan.size {
    var too_little = -1, enough = plan[at].blocks
    while too_little + 1 < enough {
      middle = (too_little + enough) / 2
      plan[at].blocks = middle
      if can_all_hold(draft.after_using(plan).values()) {
        enough = middle
      } else {
        too_little = middle
      }
    }

    plan[at].blocks = enough
  }

  var rules = draft.after_using(plan), expected = List<List<Text>>()
  for used in plan.filter(leeway => leeway.blocks > 0) {
    stated = draft.in_force.get(used.name)?.requirement else panic("it's in force")
    wider = rules.get(used.name) else panic("it's in force")
    limit = if used.is_lower { wider.least } else { wider.most }
    whole = Requirement { ..wider, least: limit, most: limit }
    moves_whole = stated.least == stated.most
      and (used.block_size == 1 or can_all_hold(rules.values() + [whole]))
    rule = if moves_whole { whole } else { wider }
    rules[used.name] = rule

    amount = "{span(used.minutes())} {used.direction}"
    expected.push(["line {rule.line}", restated(used.name, rule).words, amount])
  }

  expect rows == expected and can_all_hold(rules.values())
  expect_windows(windows, rules.values())
}

// Returns whether there was a plan, or none if the order didn't call for one.
fn expect_right_remedy(seed: Int, has_blocks: Bool) -> Bool? {
  var rng = random.new(seed)
  var draft = random_draft(edit rng)
  allowed = draft.allow_at_random(edit rng, has_blocks)
  if allowed.is_empty() or can_all_hold(draft.after_using([]).values()) { return none }

  order = parser.parse(draft.lines.join("\n"))
  printed = remedy_text(Remedy.of(order) else panic("every allowance applies"), order.steps)
  parts = printed.split_text("\n\n").list()
  tables = parts[1..].map(part => part.lines().map(row => cells(row)))
  widest = draft.after_using(allowed)
  if can_all_hold(widest.values()) {
    expect parts[0] == "We can make it if these give:" and tables.size == 2
    expect_plan(tables[0], tables[1], draft, allowed)
    return true
  }

  expect tables.size == 1
  subject = "Even with every allowance used in full, these"
  _ = expect_conflict(
    subject,
    parts[0],
    tables[0],
    widest.map((name, rule) => restated(name, rule)),
  )
  false
}

test "thousands of printed plans and remaining conflicts follow from the order's text" {
  set_time_limit(120s)
  has_blocks = each(false, true)
  answers = List.filled_by(4000, seed => expect_right_remedy(seed, has_blocks))
  for has_plan in [true, false] { expect answers.count(answer => answer == has_plan) > 500 }
}

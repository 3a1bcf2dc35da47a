import ./samples { gap, hours }

const two_steps = "step pick 06:00 to 10:00\nstep pack 22:00 to 02:00+1\n"

test "each way of writing a requirement" {
  (text, expected) = each(
    ("pack at 01:00", hours(3, 1, 60, 60)),
    ("pack by 01:00", hours(3, 1, none, 60)),
    ("pack from 01:00", hours(3, 1, 60, none)),
    ("pick from 01:00 to 01:05", hours(3, 0, 60, 65)),
    ("pick from 01:00 to 01:00", hours(3, 0, 60, 60)),
    ("pack 1h to 60m after pick", gap(3, 0, 1, 60, 60)),
    ("pack exactly 1h after pick", gap(3, 0, 1, 60, 60)),
    ("pack at most 1h after pick", gap(3, 0, 1, 0, 60)),
    ("pack by 1h after pick", gap(3, 0, 1, none, 60)),
    ("pack at least 1h after pick", gap(3, 0, 1, 60, none)),
    ("pick 0m to 1h5m after pack", gap(3, 1, 0, 0, 65)),
  )
  expect parse("{two_steps}r3: {text}").requirements[2] == expected
}

test "comments, blank lines, CR LF and a byte-order mark are skipped" {
  order = parse("\u{FEFF}# An order\r\n\r\n\tstep kühlen  22:00 to 02:00+1  # nights\r\n")
  expect order.steps == ["kühlen"]
  expect order.requirements == [Requirement { ..hours(3, 0, 1320, 1560), name: "kühlen hours" }]
}

// Everything that Unicode counts as the end of a line.
table Ending          | text: Str {
  line_feed           | "\n"
  return_and_feed     | "\r\n"
  carriage_return     | "\r"
  vertical_tab        | "\u{B}"
  form_feed           | "\u{C}"
  next_line           | "\u{85}"
  line_separator      | "\u{2028}"
  paragraph_separator | "\u{2029}"
}

data Line { has_requirement: Bool, comment_size: u8?, ending: Ending }

test "however its lines end, an order is read whole or else refused" (lines: List<Line>) {
  var text = Text(two_steps), written = List<Text>()
  for at, line in lines {
    if line.has_requirement {
      written.push("r{at}")
      text.add("r{at}: pack by 23:00")
    }

    if line.comment_size is some(size) {
      if line.has_requirement { text.add(" ") }
      text.add("#" + "x".repeat(size))
    }

    text.add(line.ending.text)
  }

  order = parse(text) catch _ {
    expect lines.any(line => line.ending is not (:line_feed | :return_and_feed))
    return
  }

  expect order.requirements[2..].map(stated => stated.name) == written
}

test "a comment may end with any line break, if only spaces follow it" {
  expect parse("{two_steps}# nights{each(Ending.all).text} ") == parse(two_steps)
}

test "wherever a '#' is put, no word is cut short" {
  lines = """
    step load 06:00 to 07:00+10
    due12:\tpack by 23:00  # bay #2
    due1: pack at least 1h30m after load
    allow due12 1h later in blocks of 15m
    tick 1 change due1: pack by 23:30
    tick 2 withdraw due12
    """
  at = each(0..=lines.size)
  text = "{two_steps}{lines[..at]}#{each("", "2", " note", "#")}"

  // A comment is a word that starts with '#', and all that follows it.
  words = (text.lines().last() else "").words().list()
  kept = words[..words.find_where(word => word.starts_with("#")) else words.size]
  if kept.any(word => word.has('#')) {
    expect order_in(text) is none
  } else {
    plain = "{text.cut_last('\n').0}\n{kept.join(" ")}"
    expect order_in(text) == order_in(plain)
  }
}

fn order_in(text: Str) -> Order? {
  parse(text) catch _ { return none }
}

test "a name can be added, changed, withdrawn and added again" {
  changes = """
    tick 0 add due: pack by 23:00
    tick 4 change due: pack by 23:30
    tick 4 withdraw due
    tick 9 add due: pack by 23:45
    tick 9 change step pick 07:00 to 08:00
    """
  expect parse(two_steps + changes).changes.map(change => {
    "{change.tick} {change.name} {change.replacement?.line else 0}"
  }) == ["0 due 3", "4 due 4", "4 due 0", "9 due 6", "9 pick hours 7"]
}

test "a mistake is refused, with its line" {
  (text, problem) = each(
    ("pack by 10:00", Problem.not_a_statement),
    ("step load 10:00", Problem.not_a_statement),
    ("due: pack until 10:00", Problem.not_a_requirement),
    ("due: pack after pick", Problem.not_a_requirement),
    (": pack by 10:00", Problem.bad_name("")),
    ("step a\u{1B}b 06:00 to 07:00", Problem.bad_name("a\u{1B}b")),
    ("due: pack by noon", Problem.bad_time("noon")),
    ("due: pack at most 5 after pick", Problem.bad_duration("5")),
    ("due: pack by 1h", Problem.bad_time("1h")),
    ("due: pack by 10:00 after pick", Problem.bad_duration("10:00")),
    ("due: load by 10:00", Problem.unknown_step("load")),
    ("step pick 07:00 to 08:00", Problem.already_in_force("pick hours")),
    ("step load 22:00 to 02:00", Problem.backward_times),
    ("due: pack 2h to 1h after pick", Problem.backward_gap),
    ("due: pack at least 1h after pack", Problem.gap_to_itself),
    ("due: pack by 1h after pack", Problem.gap_to_itself),
    ("tick -1 withdraw due", Problem.bad_tick("-1")),
    ("tick 1 withdraw due", Problem.not_in_force("due")),
    ("tick 1 change due: pack by 10:00", Problem.not_in_force("due")),
    ("tick 1 withdraw pick hours", Problem.not_a_change),
    ("tick 1 add step load 06:00 to 07:00", Problem.unknown_step("load")),
    ("due: pack by 10:00\ntick 1 add due: pack by 11:00", Problem.already_in_force("due")),
    ("tick 2 add due: pack by 10:00\ntick 1 withdraw due", Problem.out_of_order),
    ("tick 2 add due: pack by 10:00\nlate: pack by 11:00", Problem.out_of_order),
  )
  expect parse(two_steps + text) fails Invalid.line(2 + text.lines().size, problem)
}

expect parse("# Nothing yet\n") fails Invalid.no_steps

// A node can't start without its step's hours, and they're withdrawn by name like anything else.
test "no choice of names lets a change take a step's hours away" {
  step = each("pick", "hours", "hours:", "step", "tick")
  name = each(step, "hours", "{step} hours", "{step}\thours", "{step}\u{A0}hours", "{step} hours:")
  change = each(
    "withdraw {name}",
    "change {name}: {step} by 09:00",
    "add {name}: {step} by 09:00\ntick 1 withdraw {name}",
    "change step {name} 07:00 to 08:00",
  )
  order = parse("step {step} 06:00 to 10:00\ntick 1 {change}") catch _ { return }
  var in_force = copy order.requirements
  for made in order.changes { in_force = made.applied_to(in_force) }
  expect in_force.any(stated => stated.least is not none and stated.most is not none)
}

fn allowances_in(lines: Str) -> List<Text> {
  parse(two_steps + lines).allowances.map(it => "{it.name} {it.minutes} {it.direction.name}")
}

test "an allowance may stand wherever its requirement is in force" {
  lines = """
    allow pick hours 30m earlier
    hours: pack at most 1h after pick
    allow hours 0m shorter
    allow: pack by 23:00
    tick 1 add due: pack by 23:00
    allow due 1h30m later  # if we must
    tick 2 change due: pack at least 1h after pick
    allow due 5m shorter
    allow hours 1000000000m longer
    allow allow 1m later
    """
  expect allowances_in(lines) == [
    "pick hours 30 earlier",
    "hours 0 shorter",
    "due 90 later",
    "due 5 shorter",
    "hours 1000000000 longer",
    "allow 1 later",
  ]
  expect parse(two_steps + lines).changes.size == 2
}

test "any allowance may end with the size of its blocks" {
  lines = """
    allow pick hours 2h later in blocks of 30m
    in: pack at most 1h after pick
    allow in 0m shorter in blocks of 1000000000m
    allow in 90m longer in blocks of 1h30m  # all or nothing
    allow pack hours 7m earlier
    """
  expect allowances_in(lines)
    == ["pick hours 120 later", "in 0 shorter", "in 90 longer", "pack hours 7 earlier"]
  expect parse(two_steps + lines).allowances.map(it => it.block) == [30, 1_000_000_000, 90, 1]
  expect parse("{two_steps}{lines} in blocks of 1m") == parse(two_steps + lines)
}

test "a withdrawal ends that name's allowances for good" {
  lines = """
    pick: pack at 23:00
    allow pick 1m earlier
    allow pick hours 2m later
    allow pick 3m later
    tick 1 withdraw pick
    tick 1 add pick: pack at 23:00
    allow pick 4m later
    """
  expect allowances_in(lines) == ["pick hours 2 later", "pick 4 later"]
}

test "only an end that the requirement has on that line can be allowed to move" {
  (limit, ends) = each(
    ("at 23:00", "earlier later"),
    ("from 00:00 to 23:00", "earlier later"),
    ("from 23:00", "earlier"),
    ("by 23:00", "later"),
    ("exactly 1h after pick", "shorter longer"),
    ("1h to 2h after pick", "shorter longer"),
    ("at most 1h after pick", "shorter longer"),
    ("at least 1h after pick", "shorter"),
    ("by 1h after pick", "longer"),
  )
  before = each("\n", "\ntick 1 add ", "due: pack by 23:00\ntick 1 change ")
  direction = each(Direction.all)
  lines = "{before}due: pack {limit}\nallow due 5m {direction.name}"
  if ends.contains(direction.name) {
    expect allowances_in(lines) == ["due 5 {direction.name}"]
  } else {
    expect allowances_in(lines) fails Invalid.line(5, :no_such_end("due", direction))
  }
}

test "a mistake in an allowance is refused, with its line" {
  due = "due: pack by 23:00\n"
  (text, problem) = each(
    ("allow", Problem.not_an_allowance),
    ("allow due 5m", Problem.not_an_allowance),
    ("allow due 5m sooner", Problem.not_an_allowance),
    ("allow pick times 5m later", Problem.not_an_allowance),
    ("tick 1 allow due 5m later", Problem.not_a_change),
    ("allow due -5m later", Problem.bad_duration("-5m")),
    ("allow due 1000000001m later", Problem.bad_duration("1000000001m")),
    ("allow due 50m later in blocks of 15m", Problem.not_whole_blocks),
    ("allow due 5m later in blocks of 10m", Problem.not_whole_blocks),
    ("allow due 0m later in blocks of 0m", Problem.empty_block),
    ("allow due 5m later in blocks of 5", Problem.bad_duration("5")),
    ("allow due 5m later in blocks of -5m", Problem.bad_duration("-5m")),
    ("allow due 0m later in blocks of 1000000001m", Problem.bad_duration("1000000001m")),
    ("allow due 5m later in blocks of", Problem.not_an_allowance),
    ("allow due 5m later in blocks 5m", Problem.not_an_allowance),
    ("allow due 5m in blocks of 5m later", Problem.not_an_allowance),
    ("allow due 5m later in blocks of 5m in blocks of 5m", Problem.not_an_allowance),
    ("allow in blocks of 5m", Problem.not_an_allowance),
    ("allow pick 5m later", Problem.not_in_force("pick")),
    ("allow load hours 5m later", Problem.not_in_force("load hours")),
    ("tick 1 withdraw due\nallow due 5m later", Problem.not_in_force("due")),
    ("allow due 0m later\nallow due 5m later", Problem.already_allowed("due", :later)),
    (
      "allow due 5m later\ntick 1 change due: pack at 23:00\nallow due 5m later",
      Problem.already_allowed("due", :later),
    ),
  )
  expect parse(two_steps + due + text) fails Invalid.line(3 + text.lines().size, problem)
}

test "wherever a time stands, its days are read only if they're written as a count is" (
  digits: List<u8>,
) {
  days = digits.first_items(5).map(digit => "{digit % 3}").join("")
  statements = [
    "step load 00:00 to TIME",
    "step load TIME to 23:00+99999",
    "due: pack at TIME",
    "due: pack by TIME",
    "due: pack from TIME",
    "due: pack from 00:00 to TIME",
    "due: pack from TIME to 23:00+99999",
    "tick 1 add due: pack by TIME",
    "tick 1 change step pack 00:00 to TIME",
  ]

  for statement in statements {
    text = two_steps + statement.replace("TIME", "13:00+{days}")
    if days.to_int() is some(count) and "{count}" == days {
      minute = (24 * count + 13) * 60
      expect parse(text).final_requirements().last() is some(stated)
        and (stated.least == minute or stated.most == minute)
    } else {
      expect parse(text) fails Invalid.line(3, _)
    }
  }
}

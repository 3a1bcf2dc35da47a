// Adds allowances to random orders, and checks what's printed after a "No" from the order's text.
import random
import ../parser
import ../plan { Remedy }
import ../report { remedy_text }
import ../requirement { Requirement }
import ./answers { can_all_hold, cells, expect_conflict, expect_windows }
import ./orders { Statement, WrittenOrder, clock, label, random_order, span }

data Leeway { name: Text, is_lower: Bool, direction: Text, blocks: Int, block_size: Int }

fn Leeway.minutes(self) -> Int { @blocks * @block_size }

fn WrittenOrder.allow_at_random(edit self, edit rng: random.Rng, has_blocks: Bool) -> List<Leeway> {
  var leeways = List<Leeway>()
  for name, stated in @in_force {
    rule = stated.requirement
    (down, up) = if rule.from is :midnight { ("earlier", "later") } else { ("shorter", "longer") }
    for (is_lower, limit, direction) in [(true, rule.least, down), (false, rule.most, up)] {
      if limit is none or rng.chance(0.4) { continue }
      block_size = if has_blocks and rng.chance(0.7) { 1 + rng.below(300) } else { 1 }
      blocks = rng.below(500).ceil_div(block_size)
      leeways.push(Leeway { name, is_lower, direction, blocks, block_size })
    }
  }

  rng.shuffle(edit leeways)
  for it in leeways {
    ending = if it.block_size > 1 { " in blocks of {span(it.block_size)}" } else { "" }
    @lines.push("allow {it.name} {span(it.minutes())} {it.direction}{ending}")
  }

  leeways
}

fn restated(name: Str, rule: Requirement) -> Statement {
  is_time = rule.from is :midnight
  low = rule.least.map(limit => if is_time { clock(limit) } else { span(limit) }) else ""
  high = rule.most.map(limit => if is_time { clock(limit) } else { span(limit) }) else ""
  (as_time, as_gap) = match (rule.least, rule.most) {
    (none, _) => ("by {high}", "by {high}")
    (_, none) => ("from {low}", "at least {low}")
    _ if low == high => ("at {low}", "exactly {low}")
    else => ("from {low} to {high}", "{low} to {high}")
  }

  limits = if is_time { as_time } else { "{as_gap} after {label(rule.from)}" }
  Statement { requirement: rule, words: "{name}: {label(rule.to)} {limits}" }
}

fn WrittenOrder.after_using(self, leeways: [Leeway]) -> Map<Text, Requirement> {
  var rules = Map.of_pairs(@in_force.map((name, stated) => (Text(name), stated.requirement)))
  for leeway in leeways {
    edit rule = rules.get(leeway.name) else panic("it's in force")
    if leeway.is_lower {
      if rule.least is some(least) {
        rule.least = max(least - leeway.minutes(), least % leeway.block_size)
      }
    } else if rule.most is some(most) {
      rule.most = most + leeway.minutes()
    }
  }

  rules
}

// Finds each amount by halving, from the last to the first.
fn expect_plan(
  rows: [List<Text>],
  windows: [List<Text>],
  written: WrittenOrder,
  allowed: [Leeway],
) {
  var plan = copy allowed
  for at in reverse 0..plan.size {
    var too_little = -1, enough = plan[at].blocks
    while too_little + 1 < enough {
      middle = (too_little + enough) / 2
      plan[at].blocks = middle
      if can_all_hold(written.after_using(plan).values()) {
        enough = middle
      } else {
        too_little = middle
      }
    }

    plan[at].blocks = enough
  }

  var rules = written.after_using(plan), expected = List<List<Text>>()
  for used in plan.filter(leeway => leeway.blocks > 0) {
    stated = written.in_force.get(used.name)?.requirement else panic("it's in force")
    wider = rules.get(used.name) else panic("it's in force")
    limit = if used.is_lower { wider.least } else { wider.most }
    whole = Requirement { ..wider, least: limit, most: limit }
    moves_whole = stated.least == stated.most
      and (used.block_size == 1 or can_all_hold(rules.values() + [whole]))
    rule = if moves_whole { whole } else { wider }
    rules[used.name] = rule

    amount = "{span(used.minutes())} {used.direction}"
    expected.push(["line {rule.line}", restated(used.name, rule).words, amount])
  }

  expect rows == expected and can_all_hold(rules.values())
  expect_windows(windows, rules.values())
}

// Returns whether there was a plan, or none if the order didn't call for one.
fn expect_right_remedy(seed: Int, has_blocks: Bool) -> Bool? {
  var rng = random.new(seed)
  var written = random_order(edit rng)
  allowed = written.allow_at_random(edit rng, has_blocks)
  if allowed.is_empty() or can_all_hold(written.after_using([]).values()) { return none }

  order = parser.parse(written.lines.join("\n"))
  printed = remedy_text(Remedy.of(order) else panic("every allowance applies"), order.steps)
  parts = printed.split_text("\n\n").list()
  tables = parts[1..].map(part => part.lines().map(row => cells(row)))
  widest = written.after_using(allowed)
  if can_all_hold(widest.values()) {
    expect parts[0] == "We can make it if these give:" and tables.size == 2
    expect_plan(tables[0], tables[1], written, allowed)
    return true
  }

  expect tables.size == 1
  subject = "Even with every allowance used in full, these"
  _ = expect_conflict(
    subject,
    parts[0],
    tables[0],
    widest.map((name, rule) => restated(name, rule)),
  )
  false
}

test "thousands of printed plans and remaining conflicts follow from the order's text" {
  set_time_limit(120s)
  has_blocks = each(false, true)
  answers = List.filled_by(4000, seed => expect_right_remedy(seed, has_blocks))
  for has_plan in [true, false] { expect answers.count(answer => answer == has_plan) > 500 }
}

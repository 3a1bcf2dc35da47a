// Writes random orders as text, for answers.tests and plans.tests. It has its own notation, so that
// a slip in the program's can't cancel out.
import random
import ../requirement { Minutes, Point, Requirement }
import ../samples { gap, hours, two_different }

pub const names: List<Text> = ["pick", "pack", "chill", "truck", "deliver"]

pub fn clock(minutes: Int) -> Text {
  days = if minutes >= 1440 { "+{minutes / 1440}" } else { "" }
  "{(minutes % 1440 / 60).zero_pad(2)}:{(minutes % 60).zero_pad(2)}{days}"
}

pub fn span(minutes: Int) -> Text {
  whole_hours = if minutes >= 60 { "{minutes / 60}h" } else { "" }
  if minutes > 0 and minutes % 60 == 0 { whole_hours } else { "{whole_hours}{minutes % 60}m" }
}

pub fn label(point: Point) -> Text {
  if point is :step(step) { names[step] } else { "midnight" }
}

pub fn moment(start: Point, minutes: Int) -> Text {
  if start is :midnight { return clock(minutes) }
  "{span(minutes.abs())} {if minutes < 0 { "before" } else { "after" }} {label(start)}"
}

// A requirement, and the words in which an answer should quote it.
pub data Statement { requirement: Requirement, words: Text }

pub data WrittenOrder { lines: List<Text> = [], in_force: Map<Text, Statement> = Map() }

fn WrittenOrder.state_hours(edit self, edit rng: random.Rng, prefix: Str, step: Size) {
  (opens, closes) = (rng.below(1500), 1500 + rng.below(3000))
  times = "{clock(opens)} to {clock(closes)}"
  @lines.push("{prefix}step {names[step]} {times}")
  @in_force["{names[step]} hours"] = Statement {
    requirement: hours(@lines.size, step, opens, closes),
    words: "{names[step]} hours: {names[step]} from {times}",
  }
}

fn WrittenOrder.state_limit(edit self, edit rng: random.Rng, prefix: Str, name: Str) {
  line = @lines.size + 1
  (step, other) = two_different(edit rng, names.size)
  after = "after {names[other]}"
  time = 30 * rng.below(120)
  low: Minutes = 5 * rng.below(60)
  high: Minutes = low + 1 + rng.below(300)
  (requirement, limit) = match rng.below(13) {
    0 => (hours(line, step, time, time), "at {clock(time)}")
    1 => (hours(line, step, time, none), "from {clock(time)}")
    2 => (hours(line, step, none, time), "by {clock(time)}")
    3 | 4 => (gap(line, other, step, low, low), "exactly {span(low)} {after}")
    5 | 6 => (gap(line, other, step, low, none), "at least {span(low)} {after}")
    7 | 8 => (gap(line, other, step, 0, low), "at most {span(low)} {after}")
    9 | 10 => (gap(line, other, step, none, low), "by {span(low)} {after}")
    else => (gap(line, other, step, low, high), "{span(low)} to {span(high)} {after}")
  }

  from_zero = if low == 0 { "exactly 0m" } else { "0m to {span(low)}" }
  quoted = if limit.starts_with("at most") { "{from_zero} {after}" } else { limit }
  @lines.push("{prefix}{name}: {names[step]} {limit}")
  @in_force[name] = Statement { requirement, words: "{name}: {names[step]} {quoted}" }
}

pub fn random_order(edit rng: random.Rng) -> WrittenOrder {
  var written = WrittenOrder {}, tick = 0
  for step in 0..names.size { written.state_hours(edit rng, "", step) }
  for number in 0..2 + rng.below(6) { written.state_limit(edit rng, "", "limit{number}") }
  for _ in 0..rng.below(5) {
    tick += rng.below(12)
    name = "limit{rng.below(8)}"
    if rng.chance(0.2) {
      written.state_hours(edit rng, "tick {tick} change ", rng.below(names.size))
    } else if not written.in_force.has(name) {
      written.state_limit(edit rng, "tick {tick} add ", name)
    } else if rng.chance(0.5) {
      written.state_limit(edit rng, "tick {tick} change ", name)
    } else {
      written.lines.push("tick {tick} withdraw {name}")
      _ = written.in_force.swap_remove(name)
    }
  }

  written
}

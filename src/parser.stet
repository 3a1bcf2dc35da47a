// Reads an order from its text, which README.md describes.
import ./allowance { Allowance, Block, Direction, allows_no_end_twice }
import ./notation
import ./order { Change, Order }
import ./requirement { Minutes, Point, Requirement, time_of }

pub type Invalid = no_steps | line(number: Size, problem: Problem)

pub type Problem =
  | not_a_statement
  | not_a_requirement
  | not_a_change
  | not_an_allowance
  | bad_name(Text)
  | bad_time(Text)
  | padded_days(Text)
  | bad_duration(Text)
  | bad_tick(Text)
  | unknown_step(Text)
  | already_in_force(Text)
  | not_in_force(Text)
  | no_such_end(Text, Direction)
  | already_allowed(Text, Direction)
  | empty_block
  | not_whole_blocks
  | backward_times
  | backward_gap
  | gap_to_itself
  | out_of_order
  | hash_in_word
  | line_in_comment

pub fn Invalid.message(self) -> Text {
  match self {
    :no_steps => "the order has no steps"
    :line(number, problem) => "line {number}: {problem.message()}"
  }
}

fn Problem.message(self) -> Text {
  match self {
    :not_a_statement => "expected 'step NAME TIME to TIME' or 'NAME: REQUIREMENT'"
    :not_a_requirement =>
      "expected a requirement such as 'truck at 11:00' or 'pack 20m to 1h after pick'"
    :not_a_change => "expected 'tick N add ...', 'tick N change ...' or 'tick N withdraw NAME'"
    :not_an_allowance => "expected 'allow NAME DURATION' and then earlier, later, shorter or longer"
    :bad_name(word) => "'{word}' can't be a name"
    :bad_time(word) => "'{word}' isn't a time such as 06:30 or 06:30+1, up to a billion minutes"
    :padded_days(word) => "'{word}' has a leading zero in its days; '+' never means a time zone"
    :bad_duration(word) => "'{word}' isn't a duration such as 45m or 1h30m, up to a billion minutes"
    :bad_tick(word) => "'{word}' isn't a tick from 0 to 2^56"
    :unknown_step(name) => "no step called '{name}' is listed above"
    :already_in_force(name) => "'{name}' is already in force"
    :not_in_force(name) => "no requirement called '{name}' is in force"
    :no_such_end(name, direction) => "'{name}' has no end that can be made {direction.name}"
    :already_allowed(name, direction) => "'{name}' is already allowed to be {direction.name}"
    :empty_block => "a block has to be at least 1m"
    :not_whole_blocks => "the allowance isn't a whole number of blocks"
    :backward_times => "the second time is before the first; for the next day, add +1 to it"
    :backward_gap => "the second duration is shorter than the first"
    :gap_to_itself => "a gap needs two different steps"
    :out_of_order => "changes have to come last, in the order of their ticks"
    :hash_in_word => "a word can't contain '#'; put a space before a comment"
    :line_in_comment => "the comment runs past a line break that isn't LF or CR LF"
  }
}

type Parser {
  order: Order = Order {},
  line: Size = 0,
  in_force: Map<Text, Requirement> = Map(),  // By name, as of this line.
}
  claim @order.names_only_its_steps()
  claim allows_no_end_twice(@order.allowances)

// Any '#' is at the start of the line, after white space, or within a comment.
spec fn keeps_words_whole(line: Str) -> Bool {
  every at in 1..line.size {
    if line[at] == '#' {
      line[at - 1].is_space() or any earlier in 0..at { line[earlier] == '#' }
    }
  }
}

pub fn parse(text: Str) -> Order {
  claim if succeeds { result.is_well_formed() }
  claim if succeeds { allows_no_end_twice(result.allowances) }
  claim if succeeds {
    every line in text.trim_prefix("\u{FEFF}").lines() { keeps_words_whole(line) }
  }

  var parser = Parser {}
  for line in text.trim_prefix("\u{FEFF}").lines() {
    parser.line += 1
    parser.read_line(line) catch problem { fail Invalid.line(parser.line, problem) }
  }

  if parser.order.steps.is_empty() { fail Invalid.no_steps }
  parser.order
}

fn Parser.read_line(edit self, line: Str) {
  claim if succeeds { keeps_words_whole(line) }

  words = without_comment(line).words().list()
  match words {
    [] => {}
    ["tick", ..] => @read_change(words[1..])
    ["allow", ..] => @add_allowance(read_allowance(words[1..]))
    else => @read_opening_statement(words)
  }
}

fn without_comment(line: Str) -> Str {
  (content, some(comment)) = line.cut('#') else return line
  if content.bytes.last() is some(byte) and not byte.is_space() { fail Problem.hash_in_word }
  if hides_a_line(comment) { fail Problem.line_in_comment }
  content
}

// An editor may start a new line at any of these, so what follows can't be skipped as a comment.
fn hides_a_line(comment: Str) -> Bool {
  var is_past_break = false
  for c in comment.chars {
    if c is '\r' | '\u{B}' | '\u{C}' | '\u{85}' | '\u{2028}' | '\u{2029}' { is_past_break = true }
    if is_past_break and not c.is_space() { return true }
  }

  false
}

// A step or a requirement that the order starts with, before any change.
fn Parser.read_opening_statement(edit self, words: [Str]) {
  if not @order.changes.is_empty() { fail Problem.out_of_order }
  if words is ["step", name, ..] { @order.steps.push(read_name(name)) }
  requirement = @read_statement(words)
  @introduce(requirement)
  @order.requirements.push(requirement)
}

fn Parser.read_change(edit self, words: [Str]) {
  [digits, ..] = words else fail Problem.not_a_change
  tick = parse_tick(digits) else fail Problem.bad_tick(digits)
  if @order.changes.last() is some(last) and tick < last.tick { fail Problem.out_of_order }

  match words[1..] {
    ["add", ..] => {
      added = @read_statement(words[2..])
      @introduce(added)
      @order.changes.push(Change { tick, name: added.name, replacement: added })
    }
    ["change", ..] => {
      changed = @read_statement(words[2..])
      if not @in_force.has(changed.name) { fail Problem.not_in_force(changed.name) }
      @in_force[changed.name] = changed
      @order.changes.push(Change { tick, name: changed.name, replacement: changed })
    }
    ["withdraw", name] => {
      if @in_force.swap_remove(name) is none { fail Problem.not_in_force(name) }
      @order.allowances.retain(allowance => allowance.name != name)
      @order.changes.push(Change { tick, name, replacement: none })
    }
    else => fail Problem.not_a_change
  }
}

// Reads what follows `allow`, such as `pack hours 2h later in blocks of 30m`.
fn read_allowance(words: [Str]) -> Allowance {
  // The block is read first, so a mistake in it is reported before any other in the line.
  block: Block = if words is [.., "in", "blocks", "of", size] { read_block(size) } else { 1 }
  (name, amount, way) = match words {
    [label, amount, way] | [label, amount, way, "in", "blocks", "of", _] =>
      (Text(label), amount, way)
    [step, "hours", amount, way] | [step, "hours", amount, way, "in", "blocks", "of", _] =>
      (hours_name(step), amount, way)
    else => fail Problem.not_an_allowance
  }

  direction = Direction.from_name(way) else fail Problem.not_an_allowance
  minutes = read_duration(amount)
  if minutes % block != 0 { fail Problem.not_whole_blocks }
  Allowance { name, direction, minutes, block }
}

fn Parser.add_allowance(edit self, allowance: Allowance) {
  Allowance { name, direction, .. } = allowance
  requirement = @in_force.get(name) else fail Problem.not_in_force(name)
  if direction.side_of(requirement) is none { fail Problem.no_such_end(name, direction) }
  if @order.allowances.any(other => other.name == name and other.direction == direction) {
    fail Problem.already_allowed(name, direction)
  }

  @order.allowances.push(allowance)
}

// `withdraw` takes one word, so the space in this name keeps a step from losing its hours.
fn hours_name(step: Str) -> Text { "{step} hours" }

fn Parser.introduce(edit self, requirement: Requirement) {
  if @in_force.has(requirement.name) { fail Problem.already_in_force(requirement.name) }
  @in_force[requirement.name] = requirement
}

fn Parser.read_statement(self, words: [Str]) -> Requirement {
  if words is ["step", step, opens, "to", closes] {
    return @read_requirement(hours_name(step), step, ["from", opens, "to", closes])
  }

  [label, step, ..] = words else fail Problem.not_a_statement
  name = label.strip_suffix(":") else fail Problem.not_a_statement
  @read_requirement(read_name(name), step, words[2..])
}

fn Parser.read_requirement(self, name: Str, step: Str, words: [Str]) -> Requirement {
  // A step that's "after" another never comes before it, unless the gap is worded with "by".
  claim if succeeds and words is [first_word, .., "after", other] and first_word != "by" {
    @order.steps.find(other) is some(earlier)
      and @order.steps.find(step) is some(later)
      and every schedule: [Int] {
        if result.is_met(schedule) {
          time_of(schedule, :step(earlier)) <= time_of(schedule, :step(later))
        }
      }
  }

  to = @find_step(step)
  if words is [.., "after", other] {
    from = @find_step(other)
    if from == to { fail Problem.gap_to_itself }
    (least, most) = read_gap(words[..words.size - 2])
    return Requirement { name, line: @line, from, to, least, most }
  }

  (least, most) = read_times(words)
  Requirement { name, line: @line, from: :midnight, to, least, most }
}

fn Parser.find_step(self, name: Str) -> Point {
  :step(@order.steps.find(name) else fail Problem.unknown_step(name))
}

// A requirement's `least` and `most`.
type Limits = (Minutes?, Minutes?)

fn read_times(words: [Str]) -> Limits {
  match words {
    ["at", time] => exactly(read_time(time))
    ["by", last] => (none, read_time(last))
    ["from", first] => (read_time(first), none)
    ["from", first, "to", last] => between(read_time(first), read_time(last), :backward_times)
    else => fail Problem.not_a_requirement
  }
}

fn read_gap(words: [Str]) -> Limits {
  match words {
    ["exactly", gap] => exactly(read_duration(gap))
    ["at", "most", most] => (0, read_duration(most))
    ["by", most] => (none, read_duration(most))
    ["at", "least", least] => (read_duration(least), none)
    [least, "to", most] => between(read_duration(least), read_duration(most), :backward_gap)
    else => fail Problem.not_a_requirement
  }
}

fn exactly(minutes: Minutes) -> Limits { (minutes, minutes) }

fn between(least: Minutes, most: Minutes, if_backward: Problem) -> Limits {
  if least > most { fail if_backward }
  (least, most)
}

fn read_time(word: Str) -> Minutes {
  if notation.parse_time(word) is some(minutes) { return minutes }
  if notation.has_padded_days(word) { fail Problem.padded_days(word) }
  fail Problem.bad_time(word)
}

fn read_duration(word: Str) -> Minutes {
  notation.parse_duration(word) else fail Problem.bad_duration(word)
}

fn read_block(word: Str) -> Block { Block.of(read_duration(word)) else fail Problem.empty_block }

// Names are printed as they are, so they mustn't be able to drive a terminal.
fn read_name(word: Str) -> Text {
  if word.is_empty() or word.chars.any(c => c.is_unsafe_to_print()) { fail Problem.bad_name(word) }
  word
}

fn parse_tick(digits: Str) -> Size? { Size.of(try digits.parse_digits(10)) }

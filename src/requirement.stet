// What an order asks of its steps, and what it means for a schedule to meet that.

// About 1,900 years, which keeps any sum along a chain far from overflowing.
pub const max_minutes = 1_000_000_000

pub type Minutes = Int where -max_minutes <= it <= max_minutes

// Something that has a time. Clock times are counted from the midnight that begins the order's
// first day, so a step's hours are just a gap between that midnight and the step.
pub type Point = midnight | step(Size)

// `to` happens between `least` and `most` minutes after `from`. The line that stated it tells it
// apart from an earlier requirement of the same name.
pub data Requirement {
  name: Text,
  line: Size,
  from: Point,
  to: Point,
  least: Minutes?,
  most: Minutes?,
} where from != to and (if least is some(low) and most is some(high) { low <= high } else { true })

// One side of the requirement on `line`: `to` happens at least `minutes` after `from`. An upper
// limit points backward, so "pack by 45m after pick" is "pick at least -45m after pack".
pub data Link { line: Size, from: Point, to: Point, minutes: Minutes } where from != to

pub spec fn Point.is_among(self, step_count: Int) -> Bool {
  if self is :step(step) { step < step_count }
}

// It names no step that doesn't exist, so some node is told of it.
pub spec fn Requirement.is_among(self, step_count: Int) -> Bool {
  @from.is_among(step_count) and @to.is_among(step_count)
}

pub fn Requirement.names(self, step: Size) -> Bool { @from == :step(step) or @to == :step(step) }

// A schedule lists the minute at which each step happens.
pub spec fn time_of(schedule: [Int], point: Point) -> Int {
  match point {
    :midnight => 0
    :step(step) => schedule.get(step) else 0
  }
}

pub spec fn Requirement.is_met(self, schedule: [Int]) -> Bool {
  gap = time_of(schedule, @to) - time_of(schedule, @from)
  (if @least is some(least) { least <= gap }) and (if @most is some(most) { gap <= most })
}

pub spec fn is_workable(schedule: [Int], requirements: [Requirement]) -> Bool {
  every requirement in requirements { requirement.is_met(schedule) }
}

pub spec fn Link.is_met(self, schedule: [Int]) -> Bool {
  time_of(schedule, @from) + @minutes <= time_of(schedule, @to)
}

pub spec fn Link.span_in(self, schedule: [Int]) -> Int {
  time_of(schedule, @to) - time_of(schedule, @from)
}

// It's negative if the schedule misses the link.
pub fn Link.slack_in(self, schedule: [Int]) -> Int {
  start = if @from is :step(step) { schedule[step] } else { 0 }
  end = if @to is :step(step) { schedule[step] } else { 0 }
  end - start - @minutes
}

pub spec fn Link.is_among(self, step_count: Int) -> Bool {
  @from.is_among(step_count) and @to.is_among(step_count)
}

pub spec fn Link.joins(self, from: Point, to: Point) -> Bool { @from == from and @to == to }

pub fn Requirement.lower_link(self) -> Link? {
  Link { line: @line, from: @from, to: @to, minutes: try @least }
}

pub fn Requirement.upper_link(self) -> Link? {
  Link { line: @line, from: @to, to: @from, minutes: -(try @most) }
}

pub fn Requirement.gives(self, link: Link) -> Bool {
  claim every schedule: [Int] {
    if result and @is_met(schedule) { link.is_met(schedule) }
  }

  @lower_link() == link or @upper_link() == link
}

pub spec fn is_given(link: Link, requirements: [Requirement]) -> Bool {
  any requirement in requirements { requirement.gives(link) }
}

// No side of a requirement that names the step is missing from `links`.
pub spec fn has_all_links(step: Size, links: [Link], requirements: [Requirement]) -> Bool {
  every requirement in requirements {
    if requirement.from == :step(step) or requirement.to == :step(step) {
      (if requirement.lower_link() is some(link) { links.has(link) })
        and (if requirement.upper_link() is some(link) { links.has(link) })
    }
  }
}

// All that one step's system is told: its own times, and its gaps to other steps.
pub fn local_links(step: Size, requirements: [Requirement]) -> List<Link> {
  claim every link in result { is_given(link, requirements) }
  claim every link in result { link.from == :step(step) or link.to == :step(step) }
  claim has_all_links(step, result, requirements)

  var links = List<Link>()
  for requirement in requirements {
    if not requirement.names(step) { continue }
    if requirement.lower_link() is some(link) { links.push(link) }
    if requirement.upper_link() is some(link) { links.push(link) }
  }

  links
}

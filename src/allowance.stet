// What may give after a "No", and how far.
import ./requirement { Link, Minutes, Requirement, max_minutes }

pub type End = lower | upper

pub table Direction | end: End | is_for_gaps: Bool {
  earlier           | :lower   | false
  later             | :upper   | false
  shorter           | :lower   | true
  longer            | :upper   | true
}

// An `allow` line: one end of the requirement called `name` may move outward by up to `minutes`.
pub data Allowance { name: Text, direction: Direction, minutes: Minutes } where minutes >= 0

// The side of the requirement that would move this way, if it has one.
pub fn Direction.side_of(self, requirement: Requirement) -> Link? {
  if @is_for_gaps != (requirement.from is :step(_)) { return none }
  match @end {
    :lower => requirement.lower_link()
    :upper => requirement.upper_link()
  }
}

// One end of a requirement, moved outward by `minutes`.
pub data Give { requirement: Requirement, direction: Direction, minutes: Minutes }
  where direction.side_of(requirement) is not none
    and 0 <= minutes <= room_at(direction.end, requirement)

// A lower end stops at 00:00 or 0m, and an upper one at a billion minutes.
fn room_at(end: End, requirement: Requirement) -> Int {
  match end {
    :lower => max(requirement.least else 0, 0)
    :upper => max_minutes - (requirement.most else max_minutes)
  }
}

// The most that this allowance lets give, or none if it doesn't apply to these requirements.
pub fn Allowance.in_full(self, requirements: [Requirement]) -> Give? {
  requirement = try requirements.first_where(known => known.name == @name)
  if @direction.side_of(requirement) is none { return none }

  minutes = min(@minutes, room_at(@direction.end, requirement))
  Give { requirement, direction: @direction, minutes }
}

pub fn Give.side(self) -> Link {
  @direction.side_of(@requirement) else panic("only an end that's there can give")
}

fn Give.moves(self, end: End, requirement: Requirement) -> Bool {
  @direction.end == end and @requirement == requirement
}

fn Give.new_limit(self) -> Minutes? {
  match @direction.end {
    :lower => (try @requirement.least) - @minutes
    :upper => (try @requirement.most) + @minutes
  }
}

// The requirement as a plan states it. If its two ends were equal, it moves whole.
pub fn Give.amended(self) -> Requirement {
  limit = @new_limit()
  if @requirement.least == @requirement.most {
    return Requirement { ..@requirement, least: limit, most: limit }
  }

  match @direction.end {
    :lower => Requirement { ..@requirement, least: limit }
    :upper => Requirement { ..@requirement, most: limit }
  }
}

// Moves each end that gives and no other, so whatever was workable still is.
pub fn widened(requirements: [Requirement], gives: [Give]) -> List<Requirement> {
  requirements.map(requirement => widen(requirement, gives))
}

fn widen(requirement: Requirement, gives: [Give]) -> Requirement {
  lower = gives.first_where(give => give.moves(:lower, requirement))
  upper = gives.first_where(give => give.moves(:upper, requirement))
  Requirement {
    ..requirement,
    least: if lower is some(give) { give.new_limit() } else { requirement.least },
    most: if upper is some(give) { give.new_limit() } else { requirement.most },
  }
}

// What may give after a "No", and how far.
import ./requirement { Link, Minutes, Requirement, is_workable, max_minutes, time_of }

pub type End = lower | upper

pub table Direction | end: End | is_for_gaps: Bool {
  earlier           | :lower   | false
  later             | :upper   | false
  shorter           | :lower   | true
  longer            | :upper   | true
}

// The minutes in each of an allowance's blocks.
pub type Block = Int where 1 <= it <= max_minutes

// An `allow` line: one end of the requirement called `name` may move outward by up to `minutes`,
// a block at a time.
pub data Allowance { name: Text, direction: Direction, minutes: Minutes, block: Block = 1 }
  where minutes >= 0 and minutes % block == 0

// The side of the requirement that would move this way, if it has one.
pub fn Direction.side_of(self, requirement: Requirement) -> Link? {
  if @is_for_gaps != (requirement.from is :step(_)) { return none }
  match @end {
    :lower => requirement.lower_link()
    :upper => requirement.upper_link()
  }
}

// One end of a requirement, moved outward by `minutes`. If the other end was equal to it, that
// follows, unless the give `stretches` the requirement into a range.
pub data Give {
  requirement: Requirement,
  direction: Direction,
  minutes: Minutes,
  block: Block = 1,
  stretches: Bool = false,
}
  where direction.side_of(requirement) is not none
    and 0 <= minutes <= room_at(direction.end, requirement)

// A lower end stops at 00:00 or 0m, and an upper one at a billion minutes.
fn room_at(end: End, requirement: Requirement) -> Int {
  match end {
    :lower => max(requirement.least else 0, 0)
    :upper => max_minutes - (requirement.most else max_minutes)
  }
}

pub spec fn allows_no_end_twice(allowances: [Allowance]) -> Bool {
  every at, one in allowances {
    every other in allowances[..at] { one.name != other.name or one.direction != other.direction }
  }
}

// Each moves a different end of one of these requirements.
pub spec fn are_ends_of(gives: [Give], requirements: [Requirement]) -> Bool {
  every at, give in gives {
    requirements.has(give.requirement) and every earlier in 0..at {
      not gives[earlier].moves(give.direction.end, give.requirement)
    }
  }
}

pub spec fn Give.is_in_whole_blocks(self) -> Bool { @minutes % @block == 0 }

// How far past this end the schedule goes. It's negative if the schedule stops short.
pub spec fn Give.overrun(self, schedule: [Int]) -> Int {
  gap = time_of(schedule, @requirement.to) - time_of(schedule, @requirement.from)
  match @direction.end {
    :lower => (@requirement.least else gap) - gap
    :upper => gap - (@requirement.most else gap)
  }
}

// The schedule goes past no end, except one that gives, and then no further than it gives.
pub spec fn works_if(gives: [Give], schedule: [Int], requirements: [Requirement]) -> Bool {
  (every give in gives { give.overrun(schedule) <= give.minutes })
    and every requirement in requirements {
      requirement.is_met(schedule) or any give in gives {
        give.requirement == requirement and give.overrun(schedule) > 0
      }
    }
}

// The most that this allowance lets give, or none if it doesn't apply to these requirements.
pub fn Allowance.in_full(self, requirements: [Requirement]) -> Give? {
  claim if result is some(give) {
    requirements.has(give.requirement)
      and give.requirement.name == @name
      and give.direction == @direction
      and give.block == @block
      and give.minutes <= @minutes
      and give.is_in_whole_blocks()
      and not give.stretches
  }

  // It gives less only where one more block would take the end past where it has to stop.
  claim if result is some(give) and give.minutes < @minutes {
    give.new_limit() is some(limit)
      and if @direction.end is :lower { limit - @block < 0 } else { limit + @block > 1_000_000_000 }
  }

  claim if requirements.first_where(known => known.name == @name) is some(named) {
    (result is none) == (@direction.side_of(named) is none)
  }

  requirement = try requirements.first_where(known => known.name == @name)
  if @direction.side_of(requirement) is none { return none }

  room = room_at(@direction.end, requirement)
  minutes = min(@minutes, room - room % @block)
  Give { requirement, direction: @direction, minutes, block: @block }
}

pub fn all_in_full(allowances: [Allowance], requirements: [Requirement]) -> List<Give> {
  proved require allows_no_end_twice(allowances)
  claim result == allowances.filter_map(allowance => allowance.in_full(requirements))
  claim are_ends_of(result, requirements)
  claim every give in result { give.is_in_whole_blocks() and not give.stretches }

  var gives = List<Give>()
  for at, allowance in allowances {
    // No allowance that's still to come is for an end that already gives.
    invariant every give in gives {
      every later in at..allowances.size {
        give.requirement.name != allowances[later].name
          or give.direction != allowances[later].direction
      }
    }

    if allowance.in_full(requirements) is some(give) { gives.push(give) }
  }

  gives
}

pub fn Give.side(self) -> Link {
  claim every schedule: [Int] {
    result.minutes - result.span_in(schedule) == @overrun(schedule)
  }

  @direction.side_of(@requirement) else panic("only an end that's there can give")
}

// The side once it has given.
pub fn Give.moved_side(self) -> Link {
  claim every schedule: [Int] {
    result.minutes - result.span_in(schedule) == @overrun(schedule) - @minutes
  }

  side = @side()
  Link { ..side, minutes: side.minutes - @minutes }
}

fn Give.moves(self, end: End, requirement: Requirement) -> Bool {
  @direction.end == end and @requirement == requirement
}

fn Give.new_limit(self) -> Minutes? {
  // Nothing can be made to come before the step that it's after, or before the first day.
  claim if @requirement.least is some(least) and least >= 0 { result is some(limit) and limit >= 0 }

  match @direction.end {
    :lower => (try @requirement.least) - @minutes
    :upper => (try @requirement.most) + @minutes
  }
}

// Moved whole, its requirement could land beyond every minute that works.
pub fn Give.can_overshoot(self) -> Bool {
  @block > 1 and @minutes > 0 and @requirement.least == @requirement.most
}

// The requirement as a plan states it.
pub fn Give.amended(self) -> Requirement {
  // It lets a schedule go this far past this end, and no further, and past no other.
  claim every schedule: [Int] {
    if @overrun(schedule) == @minutes { result.is_met(schedule) }
  }

  claim every schedule: [Int] {
    if result.is_met(schedule) {
      @requirement.is_met(schedule) or 0 < @overrun(schedule) <= @minutes
    }
  }

  // Equal ends stay equal, unless it stretches.
  claim if @requirement.least == @requirement.most and not @stretches {
    result.least == result.most
  }

  limit = @new_limit()
  if @requirement.least == @requirement.most and not @stretches {
    return Requirement { ..@requirement, least: limit, most: limit }
  }

  match @direction.end {
    :lower => Requirement { ..@requirement, least: limit }
    :upper => Requirement { ..@requirement, most: limit }
  }
}

// Moves each end that gives and no other, so whatever was workable still is.
pub fn widened(requirements: [Requirement], gives: [Give]) -> List<Requirement> {
  proved require are_ends_of(gives, requirements)
  claim every schedule: [Int] {
    is_workable(schedule, result) == works_if(gives, schedule, requirements)
  }

  requirements.map(requirement => widen(requirement, gives))
}

fn widen(requirement: Requirement, gives: [Give]) -> Requirement {
  lower = gives.first_where(give => give.moves(:lower, requirement))
  upper = gives.first_where(give => give.moves(:upper, requirement))
  Requirement {
    ..requirement,
    least: if lower is some(give) { give.new_limit() } else { requirement.least },
    most: if upper is some(give) { give.new_limit() } else { requirement.most },
  }
}

// What may give after a "No", and how far.
import ./requirement { Link, Minutes, Requirement }

pub type End = lower | upper

pub table Direction | end: End | is_for_gaps: Bool {
  earlier           | :lower   | false
  later             | :upper   | false
  shorter           | :lower   | true
  longer            | :upper   | true
}

// An `allow` line: one end of the requirement called `name` may move outward by up to `minutes`.
pub data Allowance { name: Text, direction: Direction, minutes: Minutes } where minutes >= 0

// The side of the requirement that would move this way, if it has one.
pub fn Direction.side_of(self, requirement: Requirement) -> Link? {
  if @is_for_gaps != (requirement.from is :step(_)) { return none }
  match @end {
    :lower => requirement.lower_link()
    :upper => requirement.upper_link()
  }
}

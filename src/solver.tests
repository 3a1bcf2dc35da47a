// A central solver for the tests to compare with. It shares no code with the nodes.
import ./requirement { Point, Requirement }
import ./verdict { Windows }

// This doesn't call `Requirement.is_met`, so that one slip can't fool both tests and proofs.
pub fn meets(schedule: [Int], rule: Requirement) -> Bool {
  apart = minute_in(schedule, rule.to) - minute_in(schedule, rule.from)
  (rule.least else apart) <= apart <= (rule.most else apart)
}

fn minute_in(schedule: [Int], point: Point) -> Int {
  if point is :step(step) { schedule[step] } else { 0 }
}

// Returns none if the requirements can't all hold.
pub fn solve(requirements: [Requirement], step_count: Size) -> Windows? {
  most = longest_gaps(requirements, step_count)
  if has_negative_loop(most) { return none }

  midnight = index_of(:midnight, step_count)
  Windows {
    earliest: List.filled_by(step_count, step => -most[step][midnight]),
    latest: List.filled_by(step_count, step => most[midnight][step]),
  }
}

// How long after `from` a workable schedule can put `to`.
pub fn longest_gap(requirements: [Requirement], step_count: Size, from: Point, to: Point) -> Int {
  longest_gaps(requirements, step_count)[index_of(from, step_count)][index_of(to, step_count)]
}

fn index_of(point: Point, step_count: Size) -> Size {
  if point is :step(step) { step } else { step_count }
}

// Floyd and Warshall's method. `most[a][b]` is how long after a that b can be, by their `index_of`.
fn longest_gaps(requirements: [Requirement], step_count: Size) -> List<List<Int>> {
  size = step_count + 1
  var most = List.filled_by(size, a => List.filled_by(size, b => if a == b { 0 } else { 1 << 40 }))
  for rule in requirements {
    a = index_of(rule.from, step_count)
    b = index_of(rule.to, step_count)
    if rule.most is some(limit) { most[a][b] = min(most[a][b], limit) }
    if rule.least is some(limit) { most[b][a] = min(most[b][a], -limit) }
  }

  for via in 0..size {
    for a in 0..size {
      for b in 0..size { most[a][b] = min(most[a][b], most[a][via] + most[via][b]) }
    }
  }

  most
}

fn has_negative_loop(most: [List<Int>]) -> Bool {
  for point, row in most {
    if row[point] < 0 { return true }
  }

  false
}

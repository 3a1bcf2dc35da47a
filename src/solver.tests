// A central solver for the tests to compare with. It shares no code with the nodes.
import ./requirement { Requirement }

// Floyd and Warshall's method. `most[a][b]` is how long after a that b can be, and midnight is
// last.
pub fn longest_gaps(requirements: [Requirement], step_count: Size) -> List<List<Int>> {
  size = step_count + 1
  var most = List.filled_by(size, a => List.filled_by(size, b => if a == b { 0 } else { 1 << 40 }))
  for rule in requirements {
    a = if rule.from is :step(step) { step } else { step_count }
    b = if rule.to is :step(step) { step } else { step_count }
    if rule.most is some(limit) { most[a][b] = min(most[a][b], limit) }
    if rule.least is some(limit) { most[b][a] = min(most[b][a], -limit) }
  }

  for via in 0..size {
    for a in 0..size {
      for b in 0..size { most[a][b] = min(most[a][b], most[a][via] + most[via][b]) }
    }
  }

  most
}

pub fn has_negative_loop(most: [List<Int>]) -> Bool {
  for point, row in most {
    if row[point] < 0 { return true }
  }

  false
}

// Asks fresh nodes "what if?", about requirements that may not be those in force.
import graph
import ./finding { Window }
import ./network { Network }
import ./requirement { Requirement, is_workable }
import ./verdict { Verdict, Windows }

// The nodes take turns to report, and no message is lost or late. If the turns follow the gaps, a
// bound crosses the whole order in one pass, where the simulator needs a tick a step.
pub fn settle(requirements: [Requirement], step_count: Size) -> Verdict {
  proved require every requirement in requirements { requirement.is_among(step_count) }
  claim result.is_right_for(requirements, step_count)

  var network = Network(step_count, requirements)
  take_turns(edit network, List.filled_by(step_count, step => step))
  loop {
    if Verdict.of(network) is some(verdict) { return verdict }
    take_turns(edit network, along_tight_gaps(network, window => window.earliest()))
    take_turns(edit network, along_tight_gaps(network, window => window.latest()))
  }
}

// Goes down the list of steps, and back up.
fn take_turns(edit network: Network, steps: [Size]) {
  for step in steps + steps.reversed() {
    network.send(step)
    while not network.in_flight.is_empty() { network.deliver(0) }
  }
}

// Chooses the order of the next turns, so that a bound travels far in one pass however the steps
// were listed. A gap is tight if it has no slack when every step is at this `end` of its window.
// It passes a new bound straight on, so its two steps should take their turns one after the other.
// Once there's a conflict, that only has to spread, and the order's own list of steps will do.
fn along_tight_gaps(network: Network, end: fn(Window) -> Int) -> List<Size> {
  steps = network.nodes.map(node => node.step)
  var times = List<Int>()
  for node in network.nodes {
    :window(window) = node.finding else return steps
    times.push(end(window))
  }

  tight = graph.Graph.of(network.nodes, (edges, node) => {
    for link in node.links {
      if link.from == :step(node.step) and link.to is :step(next) {
        if times[node.step] + link.minutes >= times[next] { edges.add(next) }
      }
    }
  })

  // A postorder follows each run of tight gaps to its end, and lists its steps on the way back.
  // allow(slow-guard): checking the steps costs less than visiting them.
  turns = tight.postorder(steps)
  turns.map(step => Size(step))  // The graph numbers its nodes with u32s.
}

// The windows of requirements that are known to be workable.
pub fn windows_of(requirements: [Requirement], step_count: Size) -> Windows {
  proved require every requirement in requirements { requirement.is_among(step_count) }
  proved require any schedule: [Int] { is_workable(schedule, requirements) }
  claim result.earliest.size == step_count and result.are_exact(requirements)

  :workable(windows) = settle(requirements, step_count) else {
    prove false  // Every conflict is real.
    never
  }

  windows
}

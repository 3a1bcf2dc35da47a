// Asks fresh nodes "what if?", about requirements that may not be those in force.
import ./network { Network }
import ./requirement { Link, Requirement }
import ./verdict { Verdict, Windows }

// The nodes take turns to report, down the list of steps and back up, and no message is lost or
// late. So a bound can cross the whole order in one pass, where the simulator needs a tick a step.
pub fn settle(requirements: [Requirement], step_count: Size) -> Verdict {
  var network = Network(step_count, requirements)
  loop {
    if Verdict.of(network) is some(verdict) { return verdict }
    for step in 0..step_count { take_turn(edit network, step) }
    for step in reverse 0..step_count { take_turn(edit network, step) }
  }
}

fn take_turn(edit network: Network, step: Size) {
  network.send(step)
  while not network.in_flight.is_empty() { network.deliver(0) }
}

// The windows of requirements that are known to be workable.
pub fn windows_of(requirements: [Requirement], step_count: Size) -> Windows {
  :workable(windows) = settle(requirements, step_count) else panic("they're workable")
  windows
}

// Of all the workable schedules, one that comes closest to meeting `link`. That has the link's
// end as late as it can be, and then its start as early as it can be.
pub fn closest_schedule(link: Link, requirements: [Requirement], step_count: Size) -> List<Int> {
  windows = windows_of(requirements, step_count)
  :step(step) = link.to else return windows.earliest
  if link.from is :midnight { return windows.latest }

  held_back = Requirement {
    name: "",
    line: 0,
    from: :midnight,
    to: link.to,
    least: windows.latest[step],
    most: none,
  }

  windows_of(requirements + [held_back], step_count).earliest
}

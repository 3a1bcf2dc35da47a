// Asks fresh nodes "what if?", about requirements that may not be those in force.
import ./network { Network }
import ./requirement { Link, Requirement, is_workable }
import ./verdict { Verdict, Windows }

// The nodes take turns to report, down the list of steps and back up, and no message is lost or
// late. So a bound can cross the whole order in one pass, where the simulator needs a tick a step.
pub fn settle(requirements: [Requirement], step_count: Size) -> Verdict {
  proved require every requirement in requirements { requirement.is_among(step_count) }
  claim result.is_right_for(requirements, step_count)

  var network = Network(step_count, requirements)
  loop {
    if Verdict.of(network) is some(verdict) { return verdict }
    for step in 0..step_count { take_turn(edit network, step) }
    for step in reverse 0..step_count { take_turn(edit network, step) }
  }
}

fn take_turn(edit network: Network, step: Size) {
  network.send(step)
  while not network.in_flight.is_empty() { network.deliver(0) }
}

// The windows of requirements that are known to be workable.
pub fn windows_of(requirements: [Requirement], step_count: Size) -> Windows {
  proved require every requirement in requirements { requirement.is_among(step_count) }
  proved require any schedule: [Int] { is_workable(schedule, requirements) }
  claim result.earliest.size == step_count and result.are_exact(requirements)

  :workable(windows) = settle(requirements, step_count) else {
    prove false  // Every conflict is real.
    never
  }

  windows
}

// Of all the workable schedules, one that comes closest to meeting `link`. That has the link's
// end as late as it can be, and then its start as early as it can be.
pub fn closest_schedule(link: Link, requirements: [Requirement], step_count: Size) -> List<Int> {
  proved require every requirement in requirements { requirement.is_among(step_count) }
  proved require any schedule: [Int] { is_workable(schedule, requirements) }
  proved require link.from.is_among(step_count) and link.to.is_among(step_count)
  claim is_workable(result, requirements)
  claim every schedule: [Int] {
    if is_workable(schedule, requirements) { link.span_in(schedule) <= link.span_in(result) }
  }

  windows = windows_of(requirements, step_count)
  :step(step) = link.to else return windows.earliest
  if link.from is :midnight { return windows.latest }

  held_back = Requirement {
    name: "",
    line: 0,
    from: :midnight,
    to: link.to,
    least: windows.latest[step],
    most: none,
  }

  narrowed = requirements + [held_back]
  closest = windows_of(narrowed, step_count).earliest

  // Any workable schedule can be put off until the link's end is that late. Its start moves no
  // further than its end does, so that loses nothing.
  prove every schedule: [Int] {
    if is_workable(schedule, requirements) { link.span_in(schedule) <= link.span_in(closest) }
  } by {
    spec delay = windows.latest[step] - (schedule.get(step) else 0)
    spec later = put_off(schedule, delay, windows.latest)
    prove is_workable(later, narrowed)
  }

  closest
}

// Each step stops at its latest time.
spec fn put_off(schedule: [Int], delay: Int, latest: [Int]) -> [Int] {
  range_list(0, latest.size).map(step => min((schedule.get(step) else 0) + delay, latest[step]))
}

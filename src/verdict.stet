// The answer, as it's read from the nodes once they've settled.
import ./chain { Conflict, conflict_is_real, is_path, leaves_nothing_twice }
import ./network {
  Network, no_workable_minute_is_removed, quiet_nodes_agree, quiet_nodes_have_finished,
  withdrawn_is_never_cited,
}
import ./requirement { Link, Point, Requirement, is_given, is_workable }

pub type Verdict = workable(Windows) | conflict(List<Reason>)

// Each step's first and last possible minute.
pub data Windows { earliest: List<Int>, latest: List<Int> }

// A link of a conflict, and the requirement that it's a side of.
pub data Reason { requirement: Requirement, link: Link }

pub spec fn Verdict.is_right_for(self, requirements: [Requirement], step_count: Int) -> Bool {
  match self {
    :workable(windows) => windows.earliest.size == step_count and windows.are_exact(requirements)
    :conflict(reasons) => is_real_conflict(reasons, requirements) and is_one_loop(reasons)
  }
}

// No workable schedule is left out, and both ends work. See `every_minute_works` for the middle.
pub spec fn Windows.are_exact(self, requirements: [Requirement]) -> Bool {
  @earliest.size == @latest.size
    and is_workable(@earliest, requirements)
    and is_workable(@latest, requirements)
    and every schedule: [Int] {
      if is_workable(schedule, requirements) {
        every step in 0..@earliest.size {
          @earliest[step] <= (schedule.get(step) else 0) <= @latest[step]
        }
      }
    }
}

// The listed requirements are all in force, and no schedule meets them all.
pub spec fn is_real_conflict(reasons: [Reason], requirements: [Requirement]) -> Bool {
  are_in_force = every reason in reasons {
    requirements.has(reason.requirement) and reason.requirement.gives(reason.link)
  }

  are_in_force and every schedule: [Int] {
    any reason in reasons { not reason.requirement.is_met(schedule) }
  }
}

pub spec fn links_of(reasons: [Reason]) -> [Link] { reasons.map(reason => reason.link) }

// Each reason starts where the one before it ends, and the last gets back to the start too late.
pub spec fn is_one_loop(reasons: [Reason]) -> Bool {
  links = links_of(reasons)
  links.size >= 2
    and is_path(links, links[0].from, links[0].from)
    and leaves_nothing_twice(links)
    and links.sum(link => link.minutes) > 0
    and every reason in reasons { reason.requirement.gives(reason.link) }
}

// The same windows, or else two conflicts, which needn't be the same one.
pub spec fn Verdict.agrees_with(self, other: Verdict) -> Bool {
  match self {
    :workable(_) => self == other
    :conflict(_) => other is :conflict(_)
  }
}

// Returns none while any node has news that a neighbor hasn't acknowledged.
pub fn Verdict.of(network: Network) -> Verdict? {
  claim if result is some(verdict) {
    verdict.is_right_for(network.requirements, network.nodes.size)
  }

  claim (result is not none) == network.is_quiet()

  // By then every node is in the newest round, and has come to the same kind of answer.
  claim if result is some(verdict) {
    every node in network.nodes {
      network.is_in_newest_round(node)
        and (node.finding is :conflict(_)) == (verdict is :conflict(_))
    }
  }

  if not network.is_quiet() { return none }
  proof quiet_nodes_agree(network)

  var earliest = List<Int>(), latest = List<Int>()
  for step, node in network.nodes {
    invariant earliest.size == step and latest.size == step

    match node.finding {
      :conflict(conflict) => {
        proof withdrawn_is_never_cited(network, node)
        return :conflict(reasons_for(conflict, network.requirements))
      }
      :window(window) => {
        prove every schedule: [Int] {
          if is_workable(schedule, network.requirements) { window.has(schedule.get(step) else 0) }
        } by {
          no_workable_minute_is_removed(network, node, schedule)
        }

        earliest.push(window.earliest())
        latest.push(window.latest())
      }
    }
  }

  proof quiet_nodes_have_finished(network, earliest, latest)
  :workable(Windows { earliest, latest })
}

fn reasons_for(conflict: Conflict, requirements: [Requirement]) -> List<Reason> {
  proved require every link in conflict.chain.links { is_given(link, requirements) }
  claim is_real_conflict(result, requirements) and is_one_loop(result)

  var reasons = List<Reason>()
  for at, link in conflict.chain.links {
    invariant links_of(reasons) == conflict.chain.links[..at]

    requirement = requirements.first_where(known => known.gives(link))
      else panic("a conflict cites only requirements in force")
    reasons.push(Reason { requirement, link })
  }

  prove every schedule: [Int] {
    any reason in reasons { not reason.requirement.is_met(schedule) }
  } by {
    conflict_is_real(conflict, schedule)
  }

  reasons
}

// The earliest schedule put off by `delay` minutes, with each step stopping at its latest time.
pub spec fn Windows.delayed(self, delay: Int) -> [Int] {
  range_list(0, @earliest.size).map(step => min(@earliest[step] + delay, @latest.get(step) else 0))
}

// Each minute of a step's window is that step's time in some workable schedule.
pub proof fn every_minute_works(
  windows: Windows,
  requirements: [Requirement],
  step: Size,
  minute: Int,
) {
  require windows.are_exact(requirements)
  require step < windows.earliest.size and windows.earliest[step] <= minute <= windows.latest[step]

  spec schedule = windows.delayed(minute - windows.earliest[step])
  claim schedule[step] == minute and is_workable(schedule, requirements)
}

// The requirements alone decide the answer, so nothing that happened on the way can change it.
pub proof fn right_verdicts_agree(
  one: Verdict,
  other: Verdict,
  requirements: [Requirement],
  step_count: Int,
) {
  require one.is_right_for(requirements, step_count), other.is_right_for(requirements, step_count)
  claim one.agrees_with(other)
}

// Where `point` falls if the loop is cut open at one link, and all the others are met exactly.
pub spec fn place_in(links: [Link], cut: Int, point: Point) -> Int {
  at = links.find_where(link => link.from == point) else return 0
  before = links[..at].sum(link => link.minutes)
  if at <= cut { before } else { before - links.sum(link => link.minutes) }
}

pub spec fn schedule_without(links: [Link], cut: Int, step_count: Size) -> [Int] {
  midnight = place_in(links, cut, :midnight)
  range_list(0, step_count).map(step => place_in(links, cut, :step(step)) - midnight)
}

// A conflict lists no bystander: leave out any one requirement, and a schedule meets the rest.
pub proof fn no_reason_is_spare(reasons: [Reason], step_count: Size, left_out: Size) {
  require is_one_loop(reasons), left_out < reasons.size
  require every reason in reasons { reason.requirement.is_among(step_count) }

  spec schedule = schedule_without(links_of(reasons), left_out, step_count)
  claim every at, reason in reasons { at == left_out or reason.requirement.is_met(schedule) }

  prove every at, reason in reasons {
    if at != left_out { reason.requirement.is_met(schedule) }
  } by {
    link_is_met_exactly(links_of(reasons), left_out, at)
  }
}

proof fn link_is_met_exactly(links: [Link], cut: Size, at: Size) {
  require at < links.size, cut < links.size, at != cut
  require is_path(links, links[0].from, links[0].from), leaves_nothing_twice(links)
  claim place_in(links, cut, links[at].to) - place_in(links, cut, links[at].from)
    == links[at].minutes
}

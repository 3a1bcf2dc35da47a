// The nodes of one order, and the messages on their way between them. The caller chooses what's
// delivered, lost or repeated and when, so the claims here hold whatever the network does.
import ./chain { conflict_is_real }
import ./finding { window_holds }
import ./node { Message, Node }
import ./order { Change, changed }
import ./requirement {
  Link, Requirement, has_all_links, is_given, is_workable, local_links, time_of,
}

pub type Network {
  pub readonly requirements: List<Requirement>,  // Those in force. No node sees them all.
  pub readonly nodes: List<Node>,
  pub readonly in_flight: List<Message> = [],
}
  claim every step, node in @nodes { node.step == step }
  claim every requirement in @requirements { requirement.is_among(@nodes.size) }
  claim every node in @nodes {
    every link in node.links { is_given(link, @requirements) }
  }

  // Each node is told just its own requirements, and talks to every step that it has to.
  claim every node in @nodes {
    every link in node.links { link.from == :step(node.step) or link.to == :step(node.step) }
  }
  claim every node in @nodes { has_all_links(node.step, node.links, @requirements) }
  claim every node in @nodes { is_connected(node, @nodes.size) }

  // Whatever a node believes or a message says is either up to date or from an outdated round.
  claim every node in @nodes {
    every link: Link {
      if node.finding.cites(link) { is_accounted_for(link, node.round, @nodes) }
    }
  }
  claim every message in @in_flight {
    every link: Link {
      if message.body is :report(report) and report.finding.cites(link) {
        is_accounted_for(link, report.round, @nodes)
      }
    }
  }

  // An acknowledgment can be trusted, however late it is and however often it arrives.
  claim acknowledgments_are_true(@nodes)
  claim every message in @in_flight { is_true(message, @nodes) }

pub spec fn is_connected(node: Node, step_count: Int) -> Bool {
  every other: Size {
    if other < step_count and must_talk(node.step, other, node.links) { node.talks_to(other) }
  }
}

// The two steps are listed next to each other, or share a gap.
pub spec fn must_talk(step: Size, other: Size, links: [Link]) -> Bool {
  other == step - 1 or other == step + 1 or any link in links {
    link.joins(:step(step), :step(other)) or link.joins(:step(other), :step(step))
  }
}

// A neighbor that has acknowledged a node's latest report has nothing left to learn from that node.
pub spec fn acknowledgments_are_true(nodes: [Node]) -> Bool {
  every node in nodes {
    every other in nodes {
      if node.is_acknowledged_by(other.step) { other.has_taken_in(node.round, node.finding) }
    }
  }
}

// A message is about an earlier version of a node's report, or else it's true of the latest.
pub spec fn is_true(message: Message, nodes: [Node]) -> Bool {
  sender = nodes.get(message.from) else return false
  receiver = nodes.get(message.to) else return true  // It can never be delivered.
  match message.body {
    :report(report) => report.version < sender.version
      or (report.version == sender.version
        and report.round == sender.round
        and report.finding == sender.finding)
    :acknowledgment(version) => version < receiver.version
      or (version == receiver.version and sender.has_taken_in(receiver.round, receiver.finding))
  }
}

// Some node in this round still has the link, or else a later round has begun.
pub spec fn is_accounted_for(link: Link, round: Int, nodes: [Node]) -> Bool {
  any node in nodes {
    node.round > round or (node.round == round and node.links.has(link))
  }
}

pub fn Network.new(step_count: Size, requirements: [Requirement]) -> Network {
  proved require every requirement in requirements { requirement.is_among(step_count) }
  claim result.requirements == requirements and result.nodes.size == step_count

  var nodes = List<Node>()
  for step in 0..step_count {
    invariant every node in nodes { is_connected(node, step_count) }

    links = local_links(step, requirements)
    nodes.push(Node(step, links, neighbors_of(step, step_count, links)))
  }

  Network { requirements, nodes }
}

// Only the steps that the old or the new requirement names are told of a change.
pub fn Network.revise(edit self, change: Change) {
  proved require if change.replacement is some(added) { added.is_among(@nodes.size) }
  claim @requirements == changed(old @requirements, change) and @nodes.size == old @nodes.size

  var affected = @requirements.filter(requirement => requirement.name == change.name)
  if change.replacement is some(added) { affected.push(added) }

  spec before = @requirements
  @requirements = change.applied_to(@requirements)
  for step in 0..@nodes.size {
    invariant every at, node in @nodes {
      is_told(node, if at < step { @requirements } else { before })
    }

    if not affected.any(requirement => requirement.names(step)) {
      proof others_are_up_to_date(@nodes[step], before, change)
      continue
    }

    links = local_links(step, @requirements)
    @nodes[step].revise(links, neighbors_of(step, @nodes.size, links))
  }
}

spec fn is_told(node: Node, requirements: [Requirement]) -> Bool {
  has_all_links(node.step, node.links, requirements)
    and every link in node.links { is_given(link, requirements) }
}

proof fn others_are_up_to_date(node: Node, before: [Requirement], change: Change) {
  require is_told(node, before)
  require every link in node.links { link.from == :step(node.step) or link.to == :step(node.step) }
  require every gone in before {
    if gone.name == change.name { not gone.names(node.step) }
  }

  require if change.replacement is some(added) { not added.names(node.step) }
  claim is_told(node, changed(before, change))
}

pub fn Network.send(edit self, step: Size) {
  claim @requirements == old @requirements and @nodes.size == old @nodes.size

  @in_flight.append(@nodes[step].send())
}

pub fn Network.time_out(edit self, step: Size) {
  claim @requirements == old @requirements and @nodes.size == old @nodes.size

  @nodes[step].time_out()
}

// Delivers `in_flight[at]`. Like `lose`, it leaves the messages before that one in their places.
pub fn Network.deliver(edit self, at: Size) {
  claim @requirements == old @requirements and @nodes.size == old @nodes.size
  claim if (old @in_flight).get(at) is some(sent) and sent.body is :report(report) {
    @nodes[sent.to].has_taken_in(report.round, report.finding)
  }

  message = @in_flight.swap_remove(at)
  if @nodes[message.to].receive(message) is some(reply) { @in_flight.push(reply) }
}

pub fn Network.lose(edit self, at: Size) {
  claim @requirements == old @requirements and @nodes.size == old @nodes.size

  _ = @in_flight.swap_remove(at)
}

// Adds a copy of `in_flight[at]`, which may be delivered at any later time.
pub fn Network.repeat(edit self, at: Size) {
  claim @requirements == old @requirements and @nodes.size == old @nodes.size

  @in_flight.push(@in_flight[at])
}

// Every node's latest report has been acknowledged by all its neighbors.
pub spec fn Network.is_all_acknowledged(self) -> Bool {
  every node in @nodes {
    every other: Size {
      if node.talks_to(other) { node.is_acknowledged_by(other) }
    }
  }
}

pub fn Network.is_quiet(self) -> Bool {
  claim if result { @is_all_acknowledged() }

  @nodes.all(node => node.is_quiet())
}

// A step talks to those that it shares a gap with, and to those listed just before and after it.
// So a new round or a conflict reaches every step, even if the gaps don't join them all.
fn neighbors_of(step: Size, step_count: Size, links: [Link]) -> List<Size> {
  claim every other in 0..step_count {
    if must_talk(step, other, links) { result.has(other) }
  }

  var neighbors = Set<Size>()
  if step > 0 { neighbors.add(step - 1) }
  if step + 1 < step_count { neighbors.add(step + 1) }
  for link in links {
    for end in [link.from, link.to] {
      if end is :step(other) and other != step { neighbors.add(other) }
    }
  }

  neighbors.keys()
}

pub spec fn Network.is_in_newest_round(self, node: Node) -> Bool {
  @nodes.has(node) and every other in @nodes { other.round <= node.round }
}

// Bounds derived from a withdrawn requirement never constrain the new round.
pub proof fn withdrawn_is_never_cited(network: Network, node: Node) {
  require network.is_in_newest_round(node)
  claim every link: Link {
    if node.finding.cites(link) { is_given(link, network.requirements) }
  }
}

// Tightening never removes a minute that belongs to a workable schedule, at any moment of a run.
pub proof fn no_workable_minute_is_removed(network: Network, node: Node, schedule: [Int]) {
  require network.is_in_newest_round(node), is_workable(schedule, network.requirements)
  claim node.finding is :window(window) and window.has(time_of(schedule, :step(node.step)))

  // The node cites only what's in force, and the schedule meets all of that.
  withdrawn_is_never_cited(network, node)
  prove every link: Link {
    if node.finding.cites(link) { link.is_met(schedule) }
  }

  match node.finding {
    :window(window) => window_holds(window, schedule)
    :conflict(conflict) => conflict_is_real(conflict, schedule)
  }
}

// Quiet nodes are all in one round, and if any has a conflict, every one has heard of a conflict.
pub proof fn quiet_nodes_agree(network: Network) {
  require network.is_all_acknowledged()
  claim every node in network.nodes {
    every other in network.nodes { agree(node, other) }
  }

  // Each step talks to the next, so agreement spreads down the list.
  prove every step in 0..network.nodes.size { agree(network.nodes[0], network.nodes[step]) } by {
    agrees_with_first(network, step)
  }
}

pub spec fn agree(node: Node, other: Node) -> Bool {
  node.round == other.round and (node.finding is :conflict(_)) == (other.finding is :conflict(_))
}

proof fn agrees_with_first(network: Network, step: Size) {
  require network.is_all_acknowledged(), step < network.nodes.size
  claim agree(network.nodes[0], network.nodes[step])

  if step > 0 {
    agrees_with_first(network, step - 1)
    neighbor_has_heard(network, step - 1, step)  // So this step is at least as far along.
    neighbor_has_heard(network, step, step - 1)  // And it's no further.
  }
}

proof fn neighbor_has_heard(network: Network, step: Size, other: Size) {
  require network.is_all_acknowledged(), step < network.nodes.size, other < network.nodes.size
  require must_talk(step, other, network.nodes[step].links)
  claim network.nodes[other].has_taken_in(network.nodes[step].round, network.nodes[step].finding)
}

// Every node has a window, and these are their ends.
pub spec fn Network.has_windows(self, earliest: [Int], latest: [Int]) -> Bool {
  earliest.size == @nodes.size
    and latest.size == @nodes.size
    and every step, node in @nodes { node.finding.runs(earliest[step], latest[step]) }
}

// Quiet nodes have nothing left to tighten: their earliest times form a workable schedule, and so
// do their latest.
pub proof fn quiet_nodes_have_finished(network: Network, earliest: [Int], latest: [Int]) {
  require network.is_all_acknowledged(), network.has_windows(earliest, latest)
  claim is_workable(earliest, network.requirements) and is_workable(latest, network.requirements)

  prove every requirement in network.requirements {
    requirement.is_met(earliest) and requirement.is_met(latest)
  } by {
    if requirement.lower_link() is some(link) { link_is_met(network, earliest, latest, link) }
    if requirement.upper_link() is some(link) { link_is_met(network, earliest, latest, link) }
  }
}

proof fn link_is_met(network: Network, earliest: [Int], latest: [Int], link: Link) {
  require network.is_all_acknowledged(), network.has_windows(earliest, latest)
  require is_given(link, network.requirements)
  claim link.is_met(earliest) and link.is_met(latest)

  // A time of day is kept by its own step. A gap is kept because each end has heard from the other.
  if link.from is :step(from) {
    prove from < network.nodes.size and network.nodes[from].links.has(link)
  }

  if link.to is :step(to) {
    prove to < network.nodes.size and network.nodes[to].links.has(link)
  }

  if link.from is :step(from) and link.to is :step(to) {
    neighbor_has_heard(network, from, to)
    neighbor_has_heard(network, to, from)
  }
}

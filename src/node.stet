// The rules that each step's system follows. A node sees only its own links and its messages.
//
// - When its requirements change, it starts the next round.
// - When it hears of a later round, it joins it. Either way, it forgets all that it had concluded.
// - It tightens its window by a report from its own round, and ignores one from an earlier round.
// - It reports any news to each neighbor, and again after each timeout until that's acknowledged.
import ./finding { Finding }
import ./requirement { Link }

// A report holds all that its sender knows, so a later one makes up for any that were lost.
// `version` counts the changes to what the sender knows, and doesn't start again with a new round.
pub data Report { round: Int, version: Int, finding: Finding }

pub type Body = report(Report) | acknowledgment(version: Int)
pub data Message { from: Size, to: Size, body: Body }

// `sent` and `acknowledged` are versions of our own report.
type Neighbor { step: Size, sent: Int = 0, acknowledged: Int = 0 }

pub type Node {
  pub readonly step: Size,
  pub readonly links: List<Link>,
  pub readonly round: Int = 1,
  pub readonly version: Int = 1,
  pub readonly finding: Finding,
  neighbors: List<Neighbor>,
}
  claim @finding.concerns(@step) and @finding.keeps_own_times(@links)
  claim @version > 0 and every neighbor in @neighbors { neighbor.acknowledged <= @version }

pub spec fn Message.cites(self, round: Int, link: Link) -> Bool {
  @body is :report(report) and report.round == round and report.finding.cites(link)
}

// The node has nothing left to learn from a finding that was made in `round`.
pub spec fn Node.has_taken_in(self, round: Int, finding: Finding) -> Bool {
  @round > round or (@round == round and @finding.has_taken_in(finding, @links))
}

pub spec fn Node.talks_to(self, step: Size) -> Bool {
  any neighbor in @neighbors { neighbor.step == step }
}

// That step has acknowledged this node's latest report.
pub spec fn Node.is_acknowledged_by(self, step: Size) -> Bool {
  any neighbor in @neighbors { neighbor.step == step and neighbor.acknowledged == @version }
}

// The node's latest report is waiting to be sent to that step.
pub spec fn Node.owes(self, step: Size) -> Bool {
  any neighbor in @neighbors { neighbor.step == step and neighbor.sent != @version }
}

// How a node may change over time. Within a round it only tightens, and all news has a new version.
pub spec fn Node.follows(self, earlier: Node) -> Bool {
  is_same_round = @round == earlier.round and @links == earlier.links
  is_unchanged = @version == earlier.version and is_same_round and @finding == earlier.finding
  has_advanced =
    @round > earlier.round or (is_same_round and @finding.is_as_tight_as(earlier.finding))

  @step == earlier.step and (is_unchanged or (@version > earlier.version and has_advanced))
}

pub spec fn Node.differs_only_in_sending(self, earlier: Node) -> Bool {
  self == Node { ..earlier, neighbors: @neighbors }
    and @neighbors.size == earlier.neighbors.size
    and every at, neighbor in @neighbors {
      neighbor == Neighbor { ..earlier.neighbors[at], sent: neighbor.sent }
    }
}

pub fn Node.new(step: Size, links: [Link], neighbors: [Size]) -> Node {
  claim result.step == step and result.links == links
  claim every other in neighbors { result.talks_to(other) }
  claim every other: Size { not result.is_acknowledged_by(other) }
  claim every link: Link {
    if result.finding.cites(link) { links.has(link) }
  }

  Node { step, links, finding: Finding.alone(step, links), neighbors: uninformed(neighbors) }
}

// Gives the node its requirements as they now stand. If they differ, it starts a fresh round.
pub fn Node.revise(edit self, links: [Link], neighbors: [Size]) {
  claim @follows(old self) and @links == links
  claim if links == old @links { self == old self } else { @round > old @round }
  claim every link: Link {
    if links != old @links and @finding.cites(link) { links.has(link) }
  }

  claim if links != old @links {
    (every other in neighbors { @talks_to(other) })
      and every other: Size { not @is_acknowledged_by(other) }
  }

  if links == @links { return }
  @neighbors = uninformed(neighbors)
  @start_round(@round + 1, links)
}

// Takes in a message, and returns the reply if it needs one.
pub fn Node.receive(edit self, message: Message) -> Message? {
  proved require if message.body is :acknowledgment(version) { version <= @version }
  claim @follows(old self) and @links == old @links
  claim every other: Size { @talks_to(other) == (old self).talks_to(other) }

  // Every report is acknowledged, and nothing else.
  claim match message.body {
    :report(report) => result
      == Message { from: @step, to: message.from, body: :acknowledgment(report.version) }
    :acknowledgment(_) => result is none
  }

  // An acknowledgment of the latest report counts for its sender, and nothing else counts.
  claim if message.body == :acknowledgment(@version) and @talks_to(message.from) {
    @is_acknowledged_by(message.from)
  }

  claim every other: Size {
    if @is_acknowledged_by(other) {
      @version == old @version
        and ((old self).is_acknowledged_by(other)
          or (other == message.from and message.body == :acknowledgment(@version)))
    }
  }

  claim if message.body is :report(report) and report.round < old @round { self == old self }

  // One delivery is enough, and a second changes nothing.
  claim if message.body is :report(report) {
    @has_taken_in(report.round, report.finding)
      and (self == old self) == (old self).has_taken_in(report.round, report.finding)
  }

  // Nothing carries over from one round to another, whether it was remembered or heard.
  claim every link: Link {
    if @finding.cites(link) {
      @links.has(link)
        or message.cites(@round, link)
        or (@round == old @round and (old @finding).cites(link))
    }
  }

  match message.body {
    :report(report) => {
      if report.round > @round { @start_round(report.round, @links) }
      if report.round == @round and @finding.tighten(report.finding, @links) { @version += 1 }
      Message { from: @step, to: message.from, body: :acknowledgment(report.version) }
    }
    :acknowledgment(version) => {
      // If the sender is no longer a neighbor, nothing is waiting for its answer.
      if edit @neighbors.first_where(known => known.step == message.from) is some(neighbor) {
        neighbor.acknowledged = max(neighbor.acknowledged, version)
      }

      none
    }
  }
}

// Returns a report for each neighbor that is owed one.
pub fn Node.send(edit self) -> List<Message> {
  claim @differs_only_in_sending(old self)
  claim every message in result {
    message.from == @step
      and message.body == :report(Report { round: @round, version: @version, finding: @finding })
  }

  claim every other: Size {
    if (old self).owes(other) {
      any message in result { message.to == other }
    }
  }

  var messages = List<Message>()
  for edit neighbor in @neighbors {
    if neighbor.sent == @version { continue }
    neighbor.sent = @version
    report = Report { round: @round, version: @version, finding: @finding }
    messages.push(Message { from: @step, to: neighbor.step, body: :report(report) })
  }

  messages
}

// Treats every report that hasn't been acknowledged as lost, so that `send` repeats it.
pub fn Node.time_out(edit self) {
  claim @differs_only_in_sending(old self)
  claim every other: Size {
    if @talks_to(other) { @is_acknowledged_by(other) or @owes(other) }
  }

  for edit neighbor in @neighbors { neighbor.sent = neighbor.acknowledged }
}

// Whether every neighbor has acknowledged all that this node knows.
pub fn Node.is_quiet(self) -> Bool {
  claim every other: Size {
    if result and @talks_to(other) { @is_acknowledged_by(other) }
  }

  @neighbors.all(neighbor => neighbor.acknowledged == @version)
}

fn Node.start_round(edit self, round: Int, links: [Link]) {
  @round = round
  @links = links
  @version += 1
  @finding = Finding.alone(@step, @links)
}

fn uninformed(steps: [Size]) -> List<Neighbor> { steps.map(step => Neighbor { step }) }

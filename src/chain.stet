// A bound never travels without its reasons. They form a chain of links, each starting where the
// one before it ends, and a chain that gets back to its start with minutes to spare is a conflict.
import ./requirement { Link, Point, time_of }

// `to` happens at least `minutes` after `from`, because of `links`.
pub type Chain {
  pub readonly from: Point,
  pub readonly to: Point,
  pub readonly minutes: Int,
  pub readonly links: List<Link>,
}
  claim is_path(@links, @from, @to)
  claim @minutes == @links.sum(link => link.minutes)

// A loop of links, by which something would have to happen later than itself.
pub type Conflict { pub readonly chain: Chain }
  claim @chain.from == @chain.to and @chain.minutes > 0

pub spec fn is_path(links: [Link], from: Point, to: Point) -> Bool {
  links.size > 0
    and links[0].from == from
    and links[links.size - 1].to == to
    and every at in 1..links.size { links[at - 1].to == links[at].from }
}

pub fn Chain.of(link: Link) -> Chain {
  claim result.links == [link]

  Chain { from: link.from, to: link.to, minutes: link.minutes, links: [link] }
}

pub fn Chain.then(self, next: Chain) -> Chain {
  require @to == next.from
  claim result.links == @links + next.links
  claim result.from == @from and result.to == next.to and result.minutes == @minutes + next.minutes

  Chain { from: @from, to: next.to, minutes: @minutes + next.minutes, links: @links + next.links }
}

// The part of the chain that leaves `point` and comes back to it, if that part is a conflict.
pub fn Chain.conflict_at(self, point: Point) -> Conflict? {
  claim if result is some(conflict) {
    every link in conflict.chain.links { @links.has(link) }
  }

  first = try @links.find_where(link => link.from == point)
  last = try @links.find_last_where(link => link.to == point)
  if last < first { return none }

  links = @links[first..last + 1]
  minutes = links.sum(link => link.minutes)
  if minutes <= 0 { return none }

  Conflict { chain: Chain { from: point, to: point, minutes, links } }
}

// Blames a smaller loop inside this one, if that's enough, so that no bystander is listed.
pub fn Conflict.within(whole: Chain) -> Conflict {
  require whole.from == whole.to and whole.minutes > 0
  claim every link in result.chain.links { whole.links.has(link) }

  var reached = Set<Point>()
  for link in whole.links {
    if reached.has(link.to) and whole.conflict_at(link.to) is some(conflict) { return conflict }
    reached.add(link.to)
  }

  Conflict { chain: whole }
}

// A schedule that meets each of a chain's links meets the bound that they add up to.
pub proof fn bound_holds(chain: Chain, schedule: [Int]) {
  require every link in chain.links { link.is_met(schedule) }
  claim time_of(schedule, chain.from) + chain.minutes <= time_of(schedule, chain.to)

  path_holds(chain.links, chain.from, chain.to, schedule)
}

// No schedule meets all of a conflict's links.
pub proof fn conflict_is_real(conflict: Conflict, schedule: [Int]) {
  claim any link in conflict.chain.links { not link.is_met(schedule) }

  if every link in conflict.chain.links { link.is_met(schedule) } {
    bound_holds(conflict.chain, schedule)
  }
}

proof fn path_holds(links: [Link], from: Point, to: Point, schedule: [Int]) {
  require is_path(links, from, to)
  require every link in links { link.is_met(schedule) }
  claim time_of(schedule, from) + links.sum(link => link.minutes) <= time_of(schedule, to)

  last = links.size - 1
  if last > 0 { path_holds(links[..last], from, links[last].from, schedule) }
}

// A bound never travels without its reasons. They form a chain of links, each starting where the
// one before it ends, and a chain that gets back to its start with minutes to spare is a conflict.
import ./requirement { Link, Point, time_of }

// `to` happens at least `minutes` after `from`, because of `links`.
pub type Chain {
  pub readonly from: Point,
  pub readonly to: Point,
  pub readonly minutes: Int,
  pub readonly links: List<Link>,
}
  claim is_path(@links, @from, @to)
  claim @minutes == @links.sum(link => link.minutes)

// A loop of links, by which something would have to happen later than itself.
pub type Conflict { pub readonly chain: Chain }
  claim @chain.from == @chain.to and @chain.minutes > 0
  claim leaves_nothing_twice(@chain.links)

pub spec fn is_path(links: [Link], from: Point, to: Point) -> Bool {
  links.size > 0
    and links[0].from == from
    and links[links.size - 1].to == to
    and every at in 1..links.size { links[at - 1].to == links[at].from }
}

pub spec fn leaves_nothing_twice(links: [Link]) -> Bool {
  every later in 0..links.size {
    every earlier in 0..later { links[earlier].from != links[later].from }
  }
}

pub fn Chain.of(link: Link) -> Chain {
  claim result.links == [link]

  Chain { from: link.from, to: link.to, minutes: link.minutes, links: [link] }
}

pub fn Chain.then(self, next: Chain) -> Chain {
  require @to == next.from
  claim result.links == @links + next.links
  claim result.from == @from and result.to == next.to and result.minutes == @minutes + next.minutes

  Chain { from: @from, to: next.to, minutes: @minutes + next.minutes, links: @links + next.links }
}

// The conflict in the part of the chain that leaves `point` and comes back, if that part is over.
pub fn Chain.conflict_at(self, point: Point) -> Conflict? {
  claim if result is some(conflict) {
    every link in conflict.chain.links { @links.has(link) }
  }

  first = try @links.find_where(link => link.from == point)
  last = try @links.find_last_where(link => link.to == point)
  if last < first { return none }

  links = @links[first..last + 1]
  minutes = links.sum(link => link.minutes)
  if minutes <= 0 { return none }

  Conflict.within(Chain { from: point, to: point, minutes, links })
}

// Finds a loop inside this one that visits nothing twice, so that no bystander is listed.
pub fn Conflict.within(whole: Chain) -> Conflict {
  require whole.from == whole.to and whole.minutes > 0
  claim every link in result.chain.links { whole.links.has(link) }

  // The links so far, less the detours that came back without gaining a minute.
  var route = List<Link>()
  for at, link in whole.links {
    invariant if route.is_empty() {
      point_at(whole, at) == whole.from
    } else {
      is_path(route, whole.from, point_at(whole, at))
    }

    invariant leaves_nothing_twice(route)
    invariant every kept in route { whole.links.has(kept) and kept.from != point_at(whole, at) }
    invariant route.sum(kept => kept.minutes) >= whole.links[..at].sum(kept => kept.minutes)

    route.push(link)
    start = route.find_where(kept => kept.from == link.to) else continue
    links = route.split_off(start)
    minutes = links.sum(kept => kept.minutes)
    if minutes > 0 {
      return Conflict { chain: Chain { from: link.to, to: link.to, minutes, links } }
    }
  }

  prove false  // Loops that gain nothing can't add up to one that's over.
  never
}

// Where the chain is after `count` of its links.
spec fn point_at(chain: Chain, count: Int) -> Point {
  chain.links.get(count - 1)?.to else chain.from
}

// A schedule that meets each of a chain's links meets the bound that they add up to.
pub proof fn bound_holds(chain: Chain, schedule: [Int]) {
  require every link in chain.links { link.is_met(schedule) }
  claim time_of(schedule, chain.from) + chain.minutes <= time_of(schedule, chain.to)

  path_holds(chain.links, chain.from, chain.to, schedule)
}

// No schedule meets all of a conflict's links.
pub proof fn conflict_is_real(conflict: Conflict, schedule: [Int]) {
  claim any link in conflict.chain.links { not link.is_met(schedule) }

  if every link in conflict.chain.links { link.is_met(schedule) } {
    bound_holds(conflict.chain, schedule)
  }
}

proof fn path_holds(links: [Link], from: Point, to: Point, schedule: [Int]) {
  require is_path(links, from, to)
  require every link in links { link.is_met(schedule) }
  claim time_of(schedule, from) + links.sum(link => link.minutes) <= time_of(schedule, to)

  last = links.size - 1
  if last > 0 { path_holds(links[..last], from, links[last].from, schedule) }
}

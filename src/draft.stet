// One workable schedule, which is adjusted as the limits on it are tightened. A plan asks about
// each allowance in turn, and this answers without working the whole order out again.
import ./requirement { Link, Point, Requirement, is_workable, time_of }

pub type Draft {
  pub readonly schedule: List<Int>,
  links_from: List<List<Link>>,  // For each point, at its `slot_of`.
}
  claim is_filed(@links_from, @schedule.size)
  claim are_met(@links_from, @schedule)

fn slot_of(point: Point) -> Int {
  if point is :step(step) { step + 1 } else { 0 }
}

spec fn is_filed(links_from: [List<Link>], step_count: Int) -> Bool {
  links_from.size == step_count + 1 and every slot, links in links_from {
    every link in links { slot_of(link.from) == slot and link.to.is_among(step_count) }
  }
}

spec fn are_met(links_from: [List<Link>], schedule: [Int]) -> Bool {
  every links in links_from {
    every link in links { link.is_met(schedule) }
  }
}

// The schedule is within all of the draft's limits.
pub spec fn Draft.allows(self, schedule: [Int]) -> Bool { are_met(@links_from, schedule) }

pub fn Draft.new(requirements: [Requirement], schedule: [Int]) -> Draft {
  proved require every requirement in requirements { requirement.is_among(schedule.size) }
  proved require is_workable(schedule, requirements)
  claim result.schedule == schedule
  claim every other: [Int] { result.allows(other) == is_workable(other, requirements) }

  var draft = Draft { schedule, links_from: List.filled(schedule.size + 1, List<Link>()) }
  for requirement in requirements {
    if requirement.lower_link() is some(link) { draft.add(link) }
    if requirement.upper_link() is some(link) { draft.add(link) }
  }

  draft
}

// Makes a limit of a link that the schedule already meets.
pub fn Draft.add(edit self, link: Link) {
  proved require link.is_among(@schedule.size) and link.is_met(@schedule)
  claim @schedule == old @schedule
  claim every other: [Int] {
    @allows(other) == ((old self).allows(other) and link.is_met(other))
  }

  @links_from[slot_of(link.from)].push(link)
}

// Moves the schedule as close to meeting `link` as the limits allow, and returns what it's missed
// by.
pub fn Draft.approach(edit self, link: Link) -> Int {
  proved require link.is_among(@schedule.size)
  claim @schedule.size == old @schedule.size
  claim every other: [Int] { @allows(other) == (old self).allows(other) }
  claim result == max(link.minutes - link.span_in(@schedule), 0)
  claim every other: [Int] {
    if @allows(other) { result <= max(link.minutes - link.span_in(other), 0) }
  }

  if link.slack_in(@schedule) >= 0 { return 0 }
  delays = @delays_after(link.to, -link.slack_in(@schedule))

  // Times count from midnight, so putting that off makes every step earlier.
  @schedule = List.filled_by(@schedule.size, step => @schedule[step] + delays[step + 1] - delays[0])
  max(-link.slack_in(@schedule), 0)
}

// How long each point has to be put off, by its slot, if `start` is put off by `minutes`.
fn Draft.delays_after(self, start: Point, minutes: Int) -> List<Int> {
  proved require start.is_among(@schedule.size) and minutes > 0
  claim result.size == @links_from.size and result[slot_of(start)] >= minutes
  claim every slot in 0..result.size { @has_passed_on(slot, result) }
  claim @are_forced(result, start, minutes)

  var delays = List.filled(@links_from.size, 0), waiting = Heap<Delay>()
  delays[slot_of(start)] = minutes
  waiting.push(Delay { slot: slot_of(start), minutes }, is_longer)

  // A delay only shrinks as it's passed on. So if the longest goes first, each point goes once.
  while waiting.pop(is_longer) is some(delay) {
    invariant (every other in waiting.items() { other.minutes > 0 })
      and every other in delays { other >= 0 }
    invariant every slot in 0..delays.size {
      @has_passed_on(slot, delays) or waiting.items().has(Delay { slot, minutes: delays[slot] })
    }

    if delay.minutes != delays[delay.slot] { continue }
    links = @links_from[delay.slot]
    for at, link in links {
      invariant delays[slot_of(start)] >= minutes and @are_forced(delays, start, minutes)
      invariant (every other in waiting.items() { other.minutes > 0 })
        and every other in delays { other >= 0 }
      invariant delays[delay.slot] == delay.minutes
      invariant every done in links[..at] { @still_meets(done, delays) }
      invariant every slot in 0..delays.size {
        slot == delay.slot
          or @has_passed_on(slot, delays)
          or waiting.items().has(Delay { slot, minutes: delays[slot] })
      }

      next = Delay { slot: slot_of(link.to), minutes: delay.minutes - link.slack_in(@schedule) }
      if next.minutes > delays[next.slot] {
        delays[next.slot] = next.minutes
        waiting.push(next, is_longer)
      }
    }
  }

  delays
}

data Delay { slot: Int, minutes: Int }

fn is_longer(one: Delay, other: Delay) -> Bool { one.minutes > other.minutes }

// With these delays, every link from the point in `slot` is still met.
spec fn Draft.has_passed_on(self, slot: Int, delays: [Int]) -> Bool {
  links = @links_from.get(slot) else return true
  every link in links { @still_meets(link, delays) }
}

spec fn Draft.still_meets(self, link: Link, delays: [Int]) -> Bool {
  @delayed(link.from, delays) + link.minutes <= @delayed(link.to, delays)
}

spec fn Draft.delayed(self, point: Point, delays: [Int]) -> Int {
  time_of(@schedule, point) + (delays.get(slot_of(point)) else 0)
}

// Measured from `start`, no schedule within the limits has a delayed point any earlier.
spec fn Draft.are_forced(self, delays: [Int], start: Point, minutes: Int) -> Bool {
  every other: [Int] {
    every point: Point {
      if @allows(other) and delays.get(slot_of(point)) is some(delay) and delay != 0 {
        time_of(@schedule, point) + delay - (time_of(@schedule, start) + minutes)
          <= time_of(other, point) - time_of(other, start)
      }
    }
  }
}

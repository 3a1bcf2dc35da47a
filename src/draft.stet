// One workable schedule, which is adjusted as the limits on it are tightened. A plan asks about
// each allowance in turn, and this answers without working the whole order out again.
import ./requirement { Link, Point, Requirement, is_workable, time_of }

pub type Draft {
  pub readonly schedule: List<Int>,
  links_from: List<List<Link>>,  // For each point, at its `slot_of`.
}
  claim is_filed(@links_from, @schedule.size)
  claim are_met(@links_from, @schedule)

// Where a point is in a list that has an item for each: midnight first, and then the steps.
fn slot_of(point: Point) -> Int {
  if point is :step(step) { step + 1 } else { 0 }
}

spec fn is_filed(links_from: [List<Link>], step_count: Int) -> Bool {
  links_from.size == step_count + 1 and every slot, links in links_from {
    every link in links { slot_of(link.from) == slot and link.to.is_among(step_count) }
  }
}

spec fn are_met(links_from: [List<Link>], schedule: [Int]) -> Bool {
  every links in links_from {
    every link in links { link.is_met(schedule) }
  }
}

// The schedule is within all of the draft's limits.
pub spec fn Draft.allows(self, schedule: [Int]) -> Bool { are_met(@links_from, schedule) }

pub fn Draft.new(requirements: [Requirement], schedule: [Int]) -> Draft {
  proved require every requirement in requirements { requirement.is_among(schedule.size) }
  proved require is_workable(schedule, requirements)
  claim result.schedule == schedule
  claim every other: [Int] { result.allows(other) == is_workable(other, requirements) }

  var draft = Draft { schedule, links_from: List.filled(schedule.size + 1, List<Link>()) }
  for requirement in requirements {
    if requirement.lower_link() is some(link) { draft.add(link) }
    if requirement.upper_link() is some(link) { draft.add(link) }
  }

  draft
}

// Makes a limit of a link that the schedule already meets.
pub fn Draft.add(edit self, link: Link) {
  proved require link.is_among(@schedule.size) and link.is_met(@schedule)
  claim @schedule == old @schedule
  claim every other: [Int] {
    @allows(other) == ((old self).allows(other) and link.is_met(other))
  }

  @links_from[slot_of(link.from)].push(link)
}

// Moves the schedule as close to meeting `link` as the limits allow, and returns what it's missed
// by.
pub fn Draft.approach(edit self, link: Link) -> Int {
  proved require link.is_among(@schedule.size)
  claim @schedule.size == old @schedule.size
  claim every other: [Int] { @allows(other) == (old self).allows(other) }
  claim result == max(link.minutes - link.span_in(@schedule), 0)
  claim every other: [Int] {
    if @allows(other) { result <= max(link.minutes - link.span_in(other), 0) }
  }

  if link.slack_in(@schedule) >= 0 { return 0 }
  put_off = @postponements_after(link.to, -link.slack_in(@schedule))

  // Times count from midnight, so putting that off makes every step earlier.
  @schedule = List.filled_by(@schedule.size, step => {
    @schedule[step] + put_off[slot_of(:step(step))] - put_off[slot_of(:midnight)]
  })

  max(-link.slack_in(@schedule), 0)
}

// How long each point has to be put off, by its slot, if `start` is put off by `minutes`.
fn Draft.postponements_after(self, start: Point, minutes: Int) -> List<Int> {
  proved require start.is_among(@schedule.size) and minutes > 0
  claim result.size == @links_from.size and result[slot_of(start)] >= minutes
  claim every slot in 0..result.size { @has_passed_on(slot, result) }
  claim @are_forced(result, start, minutes)

  var put_off = List.filled(@links_from.size, 0), waiting = Heap<Postponement>()
  put_off[slot_of(start)] = minutes
  waiting.push(Postponement { slot: slot_of(start), minutes }, is_longer)

  // A postponement only shrinks as it's passed on, so taking the longest first visits a point once.
  while waiting.pop(is_longer) is some(longest) {
    invariant (every other in waiting.items() { other.minutes > 0 })
      and every other in put_off { other >= 0 }
    invariant every slot in 0..put_off.size {
      @has_passed_on(slot, put_off)
        or waiting.items().has(Postponement { slot, minutes: put_off[slot] })
    }

    if longest.minutes != put_off[longest.slot] { continue }
    links = @links_from[longest.slot]
    for at, link in links {
      invariant put_off[slot_of(start)] >= minutes and @are_forced(put_off, start, minutes)
      invariant (every other in waiting.items() { other.minutes > 0 })
        and every other in put_off { other >= 0 }
      invariant put_off[longest.slot] == longest.minutes
      invariant every done in links[..at] { @still_meets(done, put_off) }
      invariant every slot in 0..put_off.size {
        slot == longest.slot
          or @has_passed_on(slot, put_off)
          or waiting.items().has(Postponement { slot, minutes: put_off[slot] })
      }

      next = Postponement {
        slot: slot_of(link.to),
        minutes: longest.minutes - link.slack_in(@schedule),
      }

      if next.minutes > put_off[next.slot] {
        put_off[next.slot] = next.minutes
        waiting.push(next, is_longer)
      }
    }
  }

  put_off
}

// The point in `slot` has to be put off by `minutes`.
data Postponement { slot: Int, minutes: Int }

fn is_longer(one: Postponement, other: Postponement) -> Bool { one.minutes > other.minutes }

// With the points put off this much, every link from the point in `slot` is still met.
spec fn Draft.has_passed_on(self, slot: Int, put_off: [Int]) -> Bool {
  links = @links_from.get(slot) else return true
  every link in links { @still_meets(link, put_off) }
}

spec fn Draft.still_meets(self, link: Link, put_off: [Int]) -> Bool {
  @postponed_time(link.from, put_off) + link.minutes <= @postponed_time(link.to, put_off)
}

spec fn Draft.postponed_time(self, point: Point, put_off: [Int]) -> Int {
  time_of(@schedule, point) + (put_off.get(slot_of(point)) else 0)
}

// Measured from `start`, no schedule within the limits has a postponed point any earlier.
spec fn Draft.are_forced(self, put_off: [Int], start: Point, minutes: Int) -> Bool {
  every other: [Int] {
    every point: Point {
      if @allows(other) and put_off.get(slot_of(point)) is some(later_by) and later_by != 0 {
        time_of(@schedule, point) + later_by - (time_of(@schedule, start) + minutes)
          <= time_of(other, point) - time_of(other, start)
      }
    }
  }
}

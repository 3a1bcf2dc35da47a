// Tightening: what a step concludes from its own requirements and from what its neighbors report.
import ./chain { Chain, Conflict, bound_holds }
import ./requirement { Link, Point, time_of }

// The times that are still possible for one step. `opening` leads from midnight to the step, and
// `closing` leads back.
pub type Window { pub readonly opening: Chain, pub readonly closing: Chain }
  claim @opening.from == :midnight and @opening.to == @closing.from and @closing.to == :midnight
  claim @opening.minutes + @closing.minutes <= 0

pub type Finding = window(Window) | conflict(Conflict)

pub fn Window.point(self) -> Point { @opening.to }
pub fn Window.earliest(self) -> Int { @opening.minutes }
pub fn Window.latest(self) -> Int { -@closing.minutes }

pub spec fn Window.has(self, minute: Int) -> Bool {
  @opening.minutes <= minute <= -@closing.minutes
}

pub spec fn Finding.cites(self, link: Link) -> Bool {
  match self {
    :window(window) => window.opening.links.has(link) or window.closing.links.has(link)
    :conflict(conflict) => conflict.chain.links.has(link)
  }
}

pub spec fn Finding.runs(self, earliest: Int, latest: Int) -> Bool {
  self is :window(window)
    and window.opening.minutes == earliest
    and -window.closing.minutes == latest
}

// A conflict concerns every step.
pub spec fn Finding.concerns(self, step: Size) -> Bool {
  if self is :window(window) { window.point() == :step(step) }
}

// A conflict leaves no minute, so it's as tight as anything.
pub spec fn Finding.is_as_tight_as(self, other: Finding) -> Bool {
  if self is :window(mine) {
    other is :window(theirs)
      and mine.point() == theirs.point()
      and mine.opening.minutes >= theirs.opening.minutes
      and mine.closing.minutes >= theirs.closing.minutes
  }
}

// The window is inside the step's hours, and any other limit on its time of day.
pub spec fn Finding.keeps_own_times(self, links: [Link]) -> Bool {
  if self is :window(window) {
    every link in links {
      (if link.joins(:midnight, window.point()) { link.minutes <= window.opening.minutes })
        and (if link.joins(window.point(), :midnight) { link.minutes <= window.closing.minutes })
    }
  }
}

// A neighbor's window and a link between the two steps rule out no minute of this window.
pub spec fn Window.has_taken_in(self, theirs: Window, link: Link) -> Bool {
  (if link.joins(theirs.point(), @point()) {
    theirs.opening.minutes + link.minutes <= @opening.minutes
  })
    and (if link.joins(@point(), theirs.point()) {
      link.minutes + theirs.closing.minutes <= @closing.minutes
    })
}

// Nothing is left to learn from `heard`, be it a conflict or a bound across any of `links`.
pub spec fn Finding.has_taken_in(self, heard: Finding, links: [Link]) -> Bool {
  if self is :window(mine) {
    heard is :window(theirs) and every link in links { mine.has_taken_in(theirs, link) }
  }
}

// What a step knows before it has heard from anyone.
pub fn Finding.alone(step: Size, links: [Link]) -> Finding {
  claim result.concerns(step) and result.keeps_own_times(links)
  claim every link: Link {
    if result.cites(link) { links.has(link) }
  }

  opening = tightest(links, :midnight, :step(step)) else panic("every step has an opening time")
  closing = tightest(links, :step(step), :midnight) else panic("every step has a closing time")
  judge(Chain.of(opening), Chain.of(closing))
}

// Takes in a neighbor's finding, through whichever of `links` join the two steps. Returns whether
// it was news.
pub fn Finding.tighten(edit self, heard: Finding, links: [Link]) -> Bool {
  claim every step: Size {
    if (old self).concerns(step) { @concerns(step) }
  }

  claim every link: Link {
    if @cites(link) {
      (old self).cites(link) or heard.cites(link) or links.has(link)
    }
  }

  // It takes in all that's implied, and gives nothing back. So hearing the same again isn't news.
  claim @has_taken_in(heard, links) and @is_as_tight_as(old self)
  claim result == not (old self).has_taken_in(heard, links)
  claim result or self == old self

  if self is :conflict(_) { return false }
  :window(theirs) = heard else {
    self = heard
    return true
  }

  var is_news = false
  for at, link in links {
    invariant @has_taken_in(heard, links[..at]) and @is_as_tight_as(old self)
    invariant if is_news { not (old self).has_taken_in(heard, links) } else { self == old self }

    if self is :window(mine) and mine.across(link, theirs) is some(tighter) {
      self = tighter
      is_news = true
    }
  }

  is_news
}

// What's left of this window, given a neighbor's and a link. It's none if that takes nothing away.
fn Window.across(self, link: Link, theirs: Window) -> Finding? {
  claim if result is some(:window(window)) { window.point() == @point() }
  claim (result is none) == @has_taken_in(theirs, link)
  claim if result is some(finding) { finding.is_as_tight_as(:window(self)) }
  claim if result is some(:window(window)) { window.has_taken_in(theirs, link) }

  claim every cited: Link {
    if result is some(finding) and finding.cites(cited) {
      cited == link or Finding.window(self).cites(cited) or Finding.window(theirs).cites(cited)
    }
  }

  leads_here = link.from == theirs.point() and link.to == @point()
  if leads_here and theirs.earliest() + link.minutes > @earliest() {
    return judge(theirs.opening.then(Chain.of(link)), @closing)
  }

  leads_there = link.from == @point() and link.to == theirs.point()
  if leads_there and theirs.latest() - link.minutes < @latest() {
    return judge(@opening, Chain.of(link).then(theirs.closing))
  }

  none
}

// Decides whether two bounds leave a window.
fn judge(opening: Chain, closing: Chain) -> Finding {
  require opening.from == :midnight and opening.to == closing.from and closing.to == :midnight
  claim if result is :window(window) { window.opening == opening and window.closing == closing }
  claim every link: Link {
    if result.cites(link) { opening.links.has(link) or closing.links.has(link) }
  }

  // A bound that left this step and came back tighter would keep going round until the hours ran
  // out. The gaps that it went through contradict each other, whatever the hours are.
  if opening.conflict_at(opening.to) is some(conflict) { return :conflict(conflict) }
  if closing.conflict_at(closing.from) is some(conflict) { return :conflict(conflict) }
  if opening.minutes + closing.minutes <= 0 { return :window(Window { opening, closing }) }

  :conflict(Conflict.within(opening.then(closing)))
}

fn tightest(links: [Link], from: Point, to: Point) -> Link? {
  claim if result is some(link) { links.has(link) and link.from == from and link.to == to }
  claim every other in links {
    if other.joins(from, to) { result is some(link) and other.minutes <= link.minutes }
  }

  links.filter(link => link.from == from and link.to == to).max_by(link => link.minutes)
}

// A window keeps the minute of any schedule that meets the links that it cites.
pub proof fn window_holds(window: Window, schedule: [Int]) {
  require every link in window.opening.links { link.is_met(schedule) }
  require every link in window.closing.links { link.is_met(schedule) }
  claim window.has(time_of(schedule, window.point()))

  bound_holds(window.opening, schedule)  // The step is no earlier than its window.
  bound_holds(window.closing, schedule)  // And it's no later.
}

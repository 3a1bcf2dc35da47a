// The numbers that lead a reader through a conflict, a line at a time.
import ./requirement { Point, time_of }
import ./verdict { Reason, is_one_loop, links_of }

// A limit on when `point` happens, in minutes after the explanation's start.
pub data Bound { point: Point, minutes: Int }

// Each reason but the last gives one of `earliest`, and the last gives the `deadline`.
pub data Explanation { start: Point, earliest: List<Bound>, deadline: Bound, missed_by: Int }

pub fn explain(reasons: [Reason]) -> Explanation {
  proved require is_one_loop(reasons)
  claim result.start == reasons[0].link.from and result.earliest.size == reasons.size - 1

  // "So ... is no earlier than" follows from its own line and those above it.
  claim every at, bound in result.earliest {
    every schedule: [Int] {
      if every reason in reasons[..at + 1] { reason.requirement.is_met(schedule) } {
        time_of(schedule, bound.point) >= time_of(schedule, result.start) + bound.minutes
      }
    }
  }

  // "But ... is due by" follows from the last line alone.
  claim every schedule: [Int] {
    if reasons[reasons.size - 1].requirement.is_met(schedule) {
      time_of(schedule, result.deadline.point)
        <= time_of(schedule, result.start) + result.deadline.minutes
    }
  }

  // Those two are about the same step, and "miss by" is how far apart they are.
  claim result.earliest.last() is some(arrival)
    and arrival.point == result.deadline.point
    and result.missed_by == arrival.minutes - result.deadline.minutes
    and result.missed_by > 0

  // No bound is looser than the requirements' own numbers make it.
  claim every at, bound in result.earliest { bound.totals(reasons[..at + 1]) }
  claim result.missed_by == links_of(reasons).sum(link => link.minutes)

  start = reasons[0].link.from
  last = reasons[reasons.size - 1].link
  var earliest = List<Bound>(), total = 0
  for at in 0..reasons.size - 1 {
    invariant earliest.size == at and total == links_of(reasons)[..at].sum(link => link.minutes)

    total += reasons[at].link.minutes
    earliest.push(Bound { point: reasons[at].link.to, minutes: total })
  }

  deadline = Bound { point: last.from, minutes: -last.minutes }
  Explanation { start, earliest, deadline, missed_by: total - deadline.minutes }
}

// The bound is on the step where these reasons end, and is their sum.
pub spec fn Bound.totals(self, reasons: [Reason]) -> Bool {
  reasons.last()?.link.to == @point and links_of(reasons).sum(link => link.minutes) == @minutes
}

import random
import ./samples { gap, hours }
import ./solver { has_negative_loop, longest_gaps }
import ./trial { settle }

const step_count = 6

// The central solver numbers midnight after the steps.
fn point_at(at: Size) -> Point {
  if at == step_count { :midnight } else { :step(at) }
}

fn minute_in(schedule: [Int], point: Point) -> Int {
  if point is :step(step) { schedule[step] } else { 0 }
}

test "as its limits tighten, a draft puts a link's ends as far apart as a central solver can" {
  var rng = random.new(1), workable = 0
  for _ in 0..1000 {
    var requirements =
      List.filled_by(step_count, step => hours(step, step, rng.below(40), 40 + rng.below(40)))
    for _ in 0..rng.below(9) {
      from = rng.below(step_count)
      to = (from + 1 + rng.below(step_count - 1)) % step_count
      requirements.push(gap(requirements.size, from, to, rng.below(10), 10 + rng.below(20)))
    }

    verdict = settle(requirements, step_count)
    expect (verdict is :conflict(_)) == has_negative_loop(longest_gaps(requirements, step_count))
    :workable(windows) = verdict else continue

    workable += 1
    var draft = Draft(requirements, windows.earliest)
    for minutes in [100, rng.below(20), -rng.below(20), rng.below(40), 100] {
      from = rng.below(step_count + 1)
      to = (from + 1 + rng.below(step_count)) % (step_count + 1)
      link = Link { line: 99, from: point_at(from), to: point_at(to), minutes }
      best = min(longest_gaps(requirements, step_count)[from][to], minutes)
      expect draft.approach(link) == minutes - best

      draft.add(Link { ..link, minutes: best })
      requirements.push(Requirement {
        name: "",
        line: 99,
        from: link.from,
        to: link.to,
        least: best,
        most: none,
      })

      for rule in requirements {
        apart = minute_in(draft.schedule, rule.to) - minute_in(draft.schedule, rule.from)
        expect (rule.least else apart) <= apart <= (rule.most else apart)
      }
    }
  }

  expect 300 < workable < 900
}

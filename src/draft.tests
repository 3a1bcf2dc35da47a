import random
import ./samples { gap, hours, two_different }
import ./solver { longest_gap, meets, solve }
import ./trial { settle }

const step_count = 6

// Numbers the steps and midnight, so that any of them can be drawn.
fn point_at(at: Size) -> Point {
  if at == step_count { :midnight } else { :step(at) }
}

test "as its limits tighten, a draft puts a link's ends as far apart as a central solver can" {
  var rng = random.new(1), workable = 0
  for _ in 0..1000 {
    var requirements =
      List.filled_by(step_count, step => hours(step, step, rng.below(40), 40 + rng.below(40)))
    for _ in 0..rng.below(9) {
      (from, to) = two_different(edit rng, step_count)
      requirements.push(gap(requirements.size, from, to, rng.below(10), 10 + rng.below(20)))
    }

    verdict = settle(requirements, step_count)
    expect (verdict is :conflict(_)) == (solve(requirements, step_count) is none)
    :workable(windows) = verdict else continue

    workable += 1
    var draft = Draft(requirements, windows.earliest)
    for minutes in [100, rng.below(20), -rng.below(20), rng.below(40), 100] {
      (from, to) = two_different(edit rng, step_count + 1)
      link = Link { line: 99, from: point_at(from), to: point_at(to), minutes }
      best = min(longest_gap(requirements, step_count, link.from, link.to), minutes)
      expect draft.approach(link) == minutes - best

      draft.add(Link { ..link, minutes: best })
      requirements.push(Requirement {
        name: "",
        line: 99,
        from: link.from,
        to: link.to,
        least: best,
        most: none,
      })

      expect requirements.all(rule => meets(draft.schedule, rule))
    }
  }

  expect 300 < workable < 900
}

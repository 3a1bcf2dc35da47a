import random
import ./requirement { Point }
import ./samples { gap, hours, three_steps }
import ./solver { has_negative_loop, longest_gaps }

expect settle(three_steps(100, 300), 3)
  == :workable(Windows { earliest: [100, 130, 300], latest: [240, 270, 300] })

expect settle(three_steps(241, 300), 3) is :conflict(reasons)
  and reasons.map(reason => reason.link.line) == [1, 4, 5, 3]

const step_count = 6

// The central solver numbers midnight after the steps.
fn point_at(at: Size) -> Point {
  if at == step_count { :midnight } else { :step(at) }
}

test "the closest schedule puts a link's ends as far apart as a central solver can" {
  var rng = random.new(1), workable = 0
  for _ in 0..1000 {
    var requirements =
      List.filled_by(step_count, step => hours(step, step, rng.below(40), 40 + rng.below(40)))
    for _ in 0..rng.below(9) {
      from = rng.below(step_count)
      to = (from + 1 + rng.below(step_count - 1)) % step_count
      requirements.push(gap(requirements.size, from, to, rng.below(10), 10 + rng.below(20)))
    }

    most = longest_gaps(requirements, step_count)
    expect (settle(requirements, step_count) is :conflict(_)) == has_negative_loop(most)
    if has_negative_loop(most) { continue }

    workable += 1
    from = rng.below(step_count + 1)
    to = (from + 1 + rng.below(step_count)) % (step_count + 1)
    link = Link { line: 99, from: point_at(from), to: point_at(to), minutes: 100 }
    times = closest_schedule(link, requirements, step_count) + [0]
    expect times[to] - times[from] == most[from][to]
  }

  expect 300 < workable < 900
}

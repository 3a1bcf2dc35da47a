import ./samples { gap, hours }

test "a step is told its own hours and gaps, and nothing else" {
  requirements = [
    hours(1, 0, 60, 90),
    hours(2, 1, 0, 500),
    gap(3, 0, 1, none, 45),
    gap(4, 1, 2, 5, 9),
  ]
  expect local_links(0, requirements) == [
    Link { line: 1, from: :midnight, to: :step(0), minutes: 60 },
    Link { line: 1, from: :step(0), to: :midnight, minutes: -90 },
    Link { line: 3, from: :step(1), to: :step(0), minutes: -45 },
  ]
}

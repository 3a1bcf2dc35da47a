import ./samples { gap, hours }

fn widened_by(requirement: Requirement, allowed: [(Direction, Minutes)]) -> Requirement {
  bystander = Requirement { ..requirement, name: "bystander" }
  gives = allowed.filter_map(((direction, minutes)) => {
    Allowance { name: requirement.name, direction, minutes }.in_full([bystander, requirement])
  })

  both = widened([bystander, requirement], gives)
  expect both[0] == bystander
  both[1]
}

test "each direction moves its own end outward" {
  expect widened_by(hours(1, 0, 60, 60), [(:earlier, 15)]) == hours(1, 0, 45, 60)
  expect widened_by(hours(1, 0, none, 60), [(:later, 15)]) == hours(1, 0, none, 75)
  expect widened_by(gap(1, 0, 1, 60, none), [(:shorter, 15)]) == gap(1, 0, 1, 45, none)
  expect widened_by(gap(1, 0, 1, 60, 90), [(:longer, 15), (:shorter, 5)]) == gap(1, 0, 1, 55, 105)
}

test "an end stops at 00:00, at 0m and at a billion minutes" {
  everything = Direction.all.map(direction => (direction, Minutes(1_000_000_000)))
  expect widened_by(hours(1, 0, 60, 90), everything) == hours(1, 0, 0, 1_000_000_000)
  expect widened_by(gap(1, 0, 1, each(0, 60), 90), everything) == gap(1, 0, 1, 0, 1_000_000_000)
}

test "a block that would take an end past its stop isn't used" {
  (requirement, direction, usable) = each(
    (hours(1, 0, 60, 90), Direction.earlier, 60),
    (hours(1, 0, 59, 90), Direction.earlier, 30),
    (gap(1, 0, 1, 29, 90), Direction.shorter, 0),
    (gap(1, 0, 1, 0, 7), Direction.longer, 90),
    (gap(1, 0, 1, 0, 999_999_940), Direction.longer, 60),
    (hours(1, 0, 0, 999_999_941), Direction.later, 30),
  )
  allowance = Allowance { name: "r1", direction, minutes: 90, block: 30 }
  expect allowance.in_full([requirement]) is some(give) and give.minutes == usable
}

test "an allowance doesn't apply to a requirement with no such end" {
  allowance = Allowance { name: "r1", direction: :later, minutes: 5 }
  expect allowance.in_full([each(hours(1, 0, 60, none), gap(1, 0, 1, 0, 60))]) is none
}

test "in a plan, a requirement moves whole only if its ends were equal" {
  (requirement, direction, expected) = each(
    (hours(1, 0, 60, 60), Direction.earlier, hours(1, 0, 50, 50)),
    (hours(1, 0, 60, 61), Direction.earlier, hours(1, 0, 50, 61)),
    (gap(1, 0, 1, 0, 0), Direction.longer, gap(1, 0, 1, 10, 10)),
    (gap(1, 0, 1, none, 0), Direction.longer, gap(1, 0, 1, none, 10)),
  )
  expect Give { requirement, direction, minutes: 10 }.amended() == expected
}

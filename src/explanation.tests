import ./requirement { Requirement }
import ./samples { gap, hours }

fn lower(requirement: Requirement) -> Reason {
  Reason { requirement, link: requirement.lower_link() else panic("expected a lower limit") }
}

fn upper(requirement: Requirement) -> Reason {
  Reason { requirement, link: requirement.upper_link() else panic("expected an upper limit") }
}

test "a loop of gaps is counted from its first step, even if it leads backward" {
  reasons = [upper(gap(1, 1, 0, 5, 40)), lower(gap(2, 1, 2, 15, 60)), lower(gap(3, 2, 0, 30, 60))]
  expect explain(reasons) == Explanation {
    start: :step(0),
    earliest: [Bound { point: :step(1), minutes: -40 }, Bound { point: :step(2), minutes: -25 }],
    deadline: Bound { point: :step(2), minutes: -30 },
    missed_by: 5,
  }
}

test "a loop through midnight gives clock times" {
  expect explain([lower(hours(1, 0, 600, 700)), upper(hours(2, 0, none, 599))]) == Explanation {
    start: :midnight,
    earliest: [Bound { point: :step(0), minutes: 600 }],
    deadline: Bound { point: :step(0), minutes: 599 },
    missed_by: 1,
  }
}

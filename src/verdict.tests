import ./samples { departing_at, drain, three_steps }

test "there's no verdict until the nodes settle, and a change takes it back" {
  var network = Network(3, three_steps(100, 300))
  expect Verdict.of(network) is none

  drain(edit network)
  expect Verdict.of(network)
    == :workable(Windows { earliest: [100, 130, 300], latest: [240, 270, 300] })

  network.revise(departing_at(160))
  expect Verdict.of(network) is none

  drain(edit network)
  expect Verdict.of(network)
    == :workable(Windows { earliest: [100, 130, 160], latest: [100, 130, 160] })
}

test "a conflict of one minute lists its requirements in order, and no others" {
  var network = Network(3, three_steps(100, 159))
  drain(edit network)
  expect Verdict.of(network) is some(:conflict(reasons))
    and reasons.map(reason => (reason.requirement.line, reason.link.minutes))
      == [(1, 100), (4, 30), (5, 30), (3, -159)]
}

import ./samples { departing_at, drain, hours, three_steps }

fn Network.windows(self) -> List<(Int, Int)> {
  @nodes.filter_map(node => {
    :window(window) = node.finding else return none
    (window.earliest(), window.latest())
  })
}

test "only the truck is told of a new departure, and the rest hear of it by message" {
  var network = Network(3, three_steps(100, 300))
  drain(edit network)
  expect network.windows() == [(100, 240), (130, 270), (300, 300)]

  network.revise(departing_at(400))
  expect network.nodes.map(node => node.round) == [1, 1, 2]

  drain(edit network)
  expect network.nodes.map(node => node.round) == [2, 2, 2]
  expect network.windows() == [(100, 340), (130, 370), (400, 400)]
}

test "two steps start the same round at once, while old reports are still on their way" {
  var network = Network(3, three_steps(200, 300))
  for step in 0..3 { network.send(step) }
  network.revise(departing_at(400))
  network.send(2)
  network.deliver(network.in_flight.size - 1)
  network.revise(Change { tick: 0, name: "r1", replacement: hours(1, 0, 100, 900) })
  expect network.nodes.map(node => node.round) == [2, 2, 2]

  drain(edit network)
  expect network.windows() == [(100, 340), (130, 370), (400, 400)]
}

test "a conflict reaches a step that shares no gap with the others" {
  var network = Network(4, three_steps(100, 159) + [hours(6, 3, 0, 900)])
  drain(edit network)
  expect network.nodes.all(node => node.finding is :conflict(_) and node.is_quiet())
}

test "copies of a round's reports and acknowledgments change nothing in the next round" {
  var network = Network(3, three_steps(100, 159))

  // Every delivery leaves its copy behind, at the front of the list.
  var copies = 0
  loop {
    for step in 0..3 { network.send(step) }
    if copies == network.in_flight.size { break }
    network.repeat(copies)
    network.deliver(copies)
    copies += 1
  }

  expect network.nodes.all(node => node.finding is :conflict(_) and node.is_quiet())

  // The truck's new report is lost, and no copy passes for its acknowledgment.
  network.revise(departing_at(400))
  network.send(2)
  network.lose(copies)
  drain(edit network)
  expect not network.nodes[2].is_quiet()

  network.time_out(2)
  drain(edit network)
  expect network.windows() == [(100, 340), (130, 370), (400, 400)]
}

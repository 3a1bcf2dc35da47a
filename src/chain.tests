import ./requirement { Minutes }

// A chain from step 0. Each hop gives its minutes and the step that it leads to.
fn hops(stops: [(Minutes, Size)]) -> Chain {
  var chain = Chain.of(Link { line: 1, from: :step(0), to: :step(stops[0].1), minutes: stops[0].0 })
  for (minutes, step) in stops[1..] {
    link = Link { line: chain.links.size + 1, from: chain.to, to: :step(step), minutes }
    chain = chain.then(Chain.of(link))
  }

  chain
}

test "a loop is a conflict only if it's over by at least a minute" {
  expect hops([(30, 1), (-31, 0)]).conflict_at(:step(0)) is none
  expect hops([(30, 1), (-30, 0)]).conflict_at(:step(0)) is none
  expect hops([(30, 1), (-29, 0)]).conflict_at(:step(0))?.chain.minutes == 1
}

test "a conflict leaves out the links before and after its loop" {
  chain = hops([(500, 1), (20, 2), (-15, 1), (7, 3)])
  expect chain.conflict_at(:step(1)) is some(conflict)
    and conflict.chain.links.map(link => link.line) == [2, 3]
    and conflict.chain.minutes == 5
  expect chain.conflict_at(:step(each(0, 2, 3, 4))) is none
}

fn lines_blamed(stops: [(Minutes, Size)]) -> List<Size> {
  Conflict.within(hops(stops)).chain.links.map(link => link.line)
}

test "an inner loop takes the blame if it's a conflict by itself, and is left out if it isn't" {
  expect lines_blamed([(5, 1), (20, 2), (-15, 1), (-6, 0)]) == [2, 3]
  expect lines_blamed([(7, 1), (20, 2), (-20, 1), (-6, 0)]) == [1, 4]
  expect lines_blamed([(7, 1), (-7, 0), (3, 2), (-2, 0)]) == [3, 4]
}

import ./requirement { Requirement, local_links }
import ./samples { gap, hours }

// Starts at the first step of `route`, and has each later step tighten by the one before it.
fn passed_along(route: [Size], requirements: [Requirement]) -> Finding {
  var heard = Finding.alone(route[0], local_links(route[0], requirements))
  for step in route[1..] {
    links = local_links(step, requirements)
    var finding = Finding.alone(step, links)
    _ = finding.tighten(heard, links)
    heard = finding
  }

  heard
}

fn summary(finding: Finding) -> Text {
  match finding {
    :window(window) => "{window.earliest()} to {window.latest()}"
    :conflict(conflict) => "lines {conflict.chain.links.map(link => link.line)}"
  }
}

test "a step starts from the tightest of its own requirements" {
  expect summary(passed_along([0], [hours(1, 0, 10, 90), hours(2, 0, 20, 99)])) == "20 to 90"
  expect summary(passed_along([0], [hours(1, 0, 10, 90), hours(2, 0, none, 10)])) == "10 to 10"
  expect summary(passed_along([0], [hours(1, 0, 10, 90), hours(2, 0, none, 9)])) == "lines [1, 2]"
}

test "a gap tightens both bounds, in both directions" {
  requirements = [
    hours(1, 0, 0, 999),
    hours(2, 1, 100, 200),
    hours(3, 2, 0, 999),
    gap(4, 0, 1, 20, 45),
    gap(5, 1, 2, 5, 10),
  ]
  expect summary(passed_along([1, 0], requirements)) == "55 to 180"
  expect summary(passed_along([1, 2], requirements)) == "105 to 210"
  expect summary(passed_along([1, 0, 2], requirements)) == "0 to 999"
}

test "an empty window becomes the chain that emptied it" {
  requirements = [hours(1, 0, 100, 200), gap(2, 0, 1, 21, none), hours(3, 1, 0, 120)]
  expect summary(passed_along(each([0, 1], [1, 0]), requirements)) == "lines [1, 2, 3]"
}

test "gaps that contradict each other are caught in one lap, however long the hours are" {
  requirements = [
    hours(1, 0, 0, 1_000_000),
    hours(2, 1, 0, 1_000_000),
    gap(3, 0, 1, 31, none),
    gap(4, 0, 1, none, 30),
  ]
  expect summary(passed_along([0, 1, 0], requirements)) == "lines [3, 4]"
}

test "one report is taken across every link, whichever is the tightest" {
  (first, second) = each(((20, 90), (30, 80)), ((30, 80), (20, 90)), ((20, 80), (30, 90)))
  requirements = [
    hours(1, 0, 100, 200),
    hours(2, 1, 0, 999),
    gap(3, 0, 1, first.0, first.1),
    gap(4, 0, 1, second.0, second.1),
  ]
  expect summary(passed_along([0, 1], requirements)) == "130 to 280"
}

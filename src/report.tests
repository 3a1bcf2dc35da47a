import ./parser
import ./requirement { Minutes }

test "a requirement is shown as it would be written" {
  text = "due: pack " + each(
    "at 01:00",
    "by 01:00+1",
    "from 01:00",
    "from 01:00 to 01:05",
    "exactly 1h after pick",
    "by 1h after pick",
    "at least 1h after pick",
    "0m to 1h5m after pick",
  )
  order = parser.parse("step pick 06:00 to 10:00\nstep pack 06:00 to 10:00\n{text}")
  expect requirement_text(order.requirements[2], order.steps) == text
}

test "a gap's words, written back into an order, mean the same limits" (a: Minutes, b: Minutes) {
  steps = "step pick 06:00 to 10:00\nstep pack 06:00 to 10:00\n"
  (low, high) = ("{min(a.abs(), b.abs())}m", "{max(a.abs(), b.abs())}m")
  for limit in ["{low} to {high}", "exactly {low}", "at least {low}", "at most {low}", "by {low}"] {
    order = parser.parse("{steps}due: pack {limit} after pick")
    expect parser.parse(steps + requirement_text(order.requirements[2], order.steps)) == order
  }
}

expect offset_text(:step(0), -65, ["pick"]) == "1h5m before pick"

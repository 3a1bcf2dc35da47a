import ./parser

test "a requirement is shown as it would be written" {
  text = "due: pack " + each(
    "at 01:00",
    "by 01:00+1",
    "from 01:00",
    "from 01:00 to 01:05",
    "exactly 1h after pick",
    "at most 1h after pick",
    "at least 1h after pick",
    "0m to 1h5m after pick",
  )
  order = parser.parse("step pick 06:00 to 10:00\nstep pack 06:00 to 10:00\n{text}")
  expect requirement_text(order.requirements[2], order.steps) == text
}

expect offset_text(:step(0), -65, ["pick"]) == "1h5m before pick"

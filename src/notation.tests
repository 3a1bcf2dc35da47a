expect parse_time("06:30") == 390 and parse_time("6:30") == 390
expect parse_time("23:59") == 1439 and parse_time("00:00+1") == 1440
expect parse_duration("90m") == 90 and parse_duration("2h") == 120 and parse_duration("1h5m") == 65
expect time_text(390) == "06:30" and time_text(2885) == "00:05+2" and time_text(-1) == "23:59-1"
expect duration_text(0) == "0m" and duration_text(120) == "2h" and duration_text(65) == "1h5m"

test "what's written reads back" (minutes: Minutes) {
  expect parse_time(time_text(minutes.abs())) == minutes.abs()
  expect parse_duration(duration_text(minutes.abs())) == minutes.abs()
}

test "a malformed or enormous time is refused" {
  text =
    each("", "6", "6:3", ":30", "24:00", "06:60", "-1:00", "06:00+", "06:00+-1", "06:00+700000")
  expect parse_time(text) is none
}

test "a malformed or enormous duration is refused" {
  text =
    each("", "5", "m", "h", "1h5", "5m1h", "-5m", "1.5h", "1000000001m", "99999999999999999999h")
  expect parse_duration(text) is none
}

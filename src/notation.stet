// How times and durations are written, in an order and in a report.
import ./requirement { Minutes }

const minutes_per_day = 24 * 60

// Reads 06:30, or 06:30+1 for the next day.
pub fn parse_time(text: Str) -> Minutes? {
  // Days are written as a count is, so a time zone such as +01 or +0100 can't pass for them.
  claim if result is not none and text.cut('+').1 is some(written) {
    written == "0" or written.get(0) is some('1'..='9')
  }

  if has_padded_days(text) { return none }

  (clock, later_days) = text.cut('+')
  (hour_digits, some(minute_digits)) = clock.cut(':') else return none
  days = try parse_number(later_days else "0")
  hour = try parse_number(hour_digits)
  minute = try parse_number(minute_digits)
  if hour > 23 or minute > 59 or minute_digits.size != 2 { return none }

  Minutes.of(days * minutes_per_day + hour * 60 + minute)
}

// Such days look like a time zone, as in 13:00+01.
pub fn has_padded_days(time: Str) -> Bool {
  time.cut('+').1 is some(days) and days.size > 1 and days[0] == '0'
}

// Reads 90m, 2h or 1h30m.
pub fn parse_duration(text: Str) -> Minutes? {
  (hours, some(rest)) = text.cut('h') else return parse_number(try text.strip_suffix("m"))
  minutes = if rest.is_empty() { 0 } else { try parse_number(try rest.strip_suffix("m")) }
  Minutes.of((try parse_number(hours)) * 60 + minutes)
}

fn parse_number(digits: Str) -> Minutes? { Minutes.of(try digits.parse_digits(10)) }

pub fn time_text(minutes: Int) -> Text {
  day = minutes.floor_div(minutes_per_day)
  within_day = minutes.floor_mod(minutes_per_day)
  clock = "{(within_day / 60).zero_pad(2)}:{(within_day % 60).zero_pad(2)}"
  if day == 0 { clock } else if day > 0 { "{clock}+{day}" } else { "{clock}{day}" }
}

pub fn duration_text(minutes: Size) -> Text {
  if minutes < 60 { return "{minutes}m" }
  if minutes % 60 == 0 { "{minutes / 60}h" } else { "{minutes / 60}h{minutes % 60}m" }
}

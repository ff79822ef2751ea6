// XMLTV's times, such as 20270518193000 -0400.
import time
import zone

// `offset` is how far the written time is ahead of UTC.
pub data Stamp { moment: Moment, offset: Duration }

// As XMLTV allows, the later fields may be left off, and a time with no zone is in UTC.
pub fn parse(text: Str) -> Stamp? {
  trimmed = text.trim()
  size = trimmed.bytes.find_where(byte => not byte.is_digit()) else trimmed.size
  if size is not 4 | 6 | 8 | 10 | 12 | 14 { return none }

  digits = trimmed[..size] + "00000101000000"[size..]
  date = try time.Date.of(number(digits, 0, 4), number(digits, 4, 6), number(digits, 6, 8))
  clock =
    try time.TimeOfDay.of(number(digits, 8, 10), number(digits, 10, 12), number(digits, 12, 14))
  offset = try parse_offset(trimmed[size..].trim())
  Stamp { moment: date.at(clock) - offset, offset }
}

// Other names, such as BST and IST, mean different things in different countries.
fn parse_offset(text: Str) -> Duration? {
  if text is "" | "UTC" | "GMT" | "Z" { return 0s }
  if text.size != 5 or text[0] is not '+' | '-' { return none }
  if not text.bytes[1..].all(byte => byte.is_digit()) { return none }

  hours = number(text, 1, 3)
  minutes = number(text, 3, 5)
  if hours > 23 or minutes > 59 { return none }
  1m * (hours * 60 + minutes) * if text[0] == '-' { -1 } else { 1 }
}

fn number(text: Str, from: Size, to: Size) -> Int {
  text[from..to].to_int() else panic("the caller has checked that these are digits")
}

// Returns none if the year doesn't have four digits in that zone.
pub fn format(stamp: Stamp) -> Text? {
  text = "{zone.format("%Y%m%d%H%M%S", stamp.moment + stamp.offset)} {format_offset(stamp.offset)}"
  if parse(text) == stamp { text } else { none }
}

// Words a stretch of time for people, as in "Tue 2027-05-18 19:30 to 22:00 -0400". The stop's day
// is given only if it's a day or more later.
pub fn describe(start: Moment, stop: Moment?, offset: Duration) -> Text {
  var text = zone.format("%a %F %R", start + offset)
  if stop is some(end) {
    text.add(zone.format(if end - start < 24h { " to %R" } else { " to %a %F %R" }, end + offset))
  }

  "{text} {format_offset(offset)}"
}

fn format_offset(offset: Duration) -> Text {
  minutes = offset.seconds().abs() / 60
  sign = if offset < 0s { "-" } else { "+" }
  "{sign}{(minutes / 60).zero_pad(2)}{(minutes % 60).zero_pad(2)}"
}

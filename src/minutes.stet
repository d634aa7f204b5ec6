// Everything is planned in whole minutes. This module has lengths of time and points in time.

// Minutes since 1970-01-01 00:00 UTC. The calendar covers the years 0 to 9999, and this range stops
// a day short of each end, so that every Instant has a date in every time zone.
pub const first_instant = -719_527 * 24 * 60
pub const last_instant = 2_932_896 * 24 * 60
pub type Instant = Int where first_instant <= it <= last_instant

// A number of minutes that fits in the calendar.
pub const longest_length = last_instant - first_instant
pub type Length = Int where 1 <= it <= longest_length

table Unit | letter: Str | minutes: Int {
  day      | "d"         | 1440
  hour     | "h"         | 60
  minute   | "m"         | 1
}

// Reads a length such as 45m, 10h30m or 8d. Larger units come first.
pub fn parse_length(text: Str) -> Length? {
  var unread = text, total = 0
  for unit in Unit.all {
    (digits, some(after)) = unread.cut_text(unit.letter) else continue
    count = try Int.of(try digits.parse_digits(10))
    total = try total.checked_add(try count.checked_mul(unit.minutes))
    unread = after
  }

  if unread.is_empty() { Length.of(total) } else { none }
}

// Writes a number of minutes as a logbook does, as in 10:30.
pub fn format_length(minutes: Int) -> Text {
  require minutes >= 0

  "{minutes / 60}:{(minutes % 60).zero_pad(2)}"
}

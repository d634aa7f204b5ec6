// Times as people write them, in a time zone. Planning uses Instants, so a change to or from
// daylight saving time can't shorten a rest.
import time
import tzdata
import zone { LocalTime, Zone }
import ./minutes { Instant }
import ./source { Line }

// A zone, and the name that its `zone` line gave.
pub data NamedZone { name: Text, zone: Zone }

pub fn read_zone(edit line: Line) -> NamedZone {
  name = line.word()

  // These two have no summer time, so someone who means New York or Denver would be an hour out.
  found = if name is "EST" | "MST" { none } else { tzdata.load(name) }
  local_zone = found else fail line.expected("a time zone such as America/Chicago or UTC", name)
  NamedZone { name, zone: local_zone }
}

// Reads a date and a time of day, in the zone of the file's latest `zone` line.
pub fn read_instant(edit line: Line, current: NamedZone?) -> Instant {
  local = current else fail line.error("a time needs a `zone` line above it")
  date_word = line.word()
  date = time.Date.parse(date_word) else fail line.expected("a date such as 2027-03-01", date_word)
  wall = LocalTime { date, time: read_time_of_day(edit line) }

  // Guessing at either odd case could credit the driver with an hour of rest that they never had.
  seconds = match local.zone.to_moment(wall) {
    :unique(moment) => moment.seconds()
    :skipped(_, _) => fail line.error("this zone skips that time")
    :ambiguous(_, _) => fail line.error(
      "that time comes twice in this zone, so give this line's times under `zone UTC`, "
        + "and repeat `zone {local.name}` after it"
    )
  }

  if seconds % 60 != 0 {
    fail line.error("this zone wasn't a whole number of minutes from UTC then")
  }

  Instant.of(seconds / 60) else fail line.error("that time is outside the calendar")
}

fn read_time_of_day(edit line: Line) -> time.TimeOfDay {
  word = line.word()
  if word.size == "HH:MM".size and time.TimeOfDay.parse(word) is some(parsed) { return parsed }
  fail line.expected("a time of day such as 06:30", word)
}

pub fn format_instant(instant: Instant, local_zone: Zone) -> Text {
  local_zone.format("%a %Y-%m-%d %H:%M %Z", Moment.from_seconds(instant * 60))
}

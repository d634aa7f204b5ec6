import ./source

// The time in UTC, or why it's refused.
fn in_utc(text: Str, zone_name: Str) -> Text {
  var line = copy source.statements(text)[0]
  current = tzdata.load(zone_name).map(found => NamedZone { name: zone_name, zone: found })
  instant = read_instant(edit line, current) catch e { return e.message }
  format_instant(instant, Zone.new_utc())
}

const chicago = "America/Chicago"

test in_utc {
  "2027-03-14 01:59", chicago  => "Sun 2027-03-14 07:59 UTC"
  "2027-03-14 03:00", chicago  => "Sun 2027-03-14 08:00 UTC"
  "2027-03-14 02:30", chicago  => "this zone skips that time"
  "2027-11-07 01:30", chicago  => "that time comes twice in this zone, so give this line's times under `zone UTC`, and repeat `zone America/Chicago` after it"
  "1827-03-01 06:00", chicago  => "this zone wasn't a whole number of minutes from UTC then"
  "9999-12-31 23:59", chicago  => "that time is outside the calendar"
  "0000-01-01 00:00", "UTC"    => "that time is outside the calendar"
  "1969-12-31 23:59", "UTC"    => "Wed 1969-12-31 23:59 UTC"
  "2027-02-29 06:00", "UTC"    => "expected a date such as 2027-03-01, but found `2027-02-29`"
  "2027-03-01 24:00", "UTC"    => "expected a time of day such as 06:30, but found `24:00`"
  "2027-03-01 06:00:30", "UTC" => "expected a time of day such as 06:30, but found `06:00:30`"
}

fn is_accepted(zone_name: Str) -> Bool {
  var line = copy source.statements(zone_name)[0]
  found = read_zone(edit line) catch _ { return false }
  found.name == zone_name and found.zone.name() == zone_name
}

test "every zone in the database is accepted but EST and MST" {
  expect tzdata.names().filter(name => not is_accepted(name)) == ["EST", "MST"]
}

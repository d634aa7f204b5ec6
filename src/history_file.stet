// Reads the driver's history, which has a line for each change of activity.
import ./history { Change, is_in_order }
import ./local_time { NamedZone, read_instant, read_zone }
import ./minutes { Instant }
import ./source

pub fn parse(text: Str, trip_start: Instant) -> List<Change> {
  claim if succeeds { is_in_order(result, trip_start) }

  var changes = List<Change>(), current: NamedZone? = none
  var lines = source.statements(text)
  for edit line in lines {
    if line.accept("zone") {
      current = read_zone(edit line)
    } else {
      at = read_instant(edit line, current)
      if at > trip_start { fail line.error("this is after the trip starts") }
      if changes.last() is some(previous) and at <= previous.at {
        fail line.error("this isn't later than the change before it")
      }

      changes.push(Change { at, activity: line.activity() })
    }

    line.finish()
  }

  changes
}

// Reads the dispatcher's trip script.
import ./local_time { NamedZone, read_instant, read_zone }
import ./rules { Activity }
import ./source { Line, SourceError }
import ./trip { Appointment, Step, Task, Trip }

pub fn parse(text: Str) -> Trip {
  var started: Trip? = none, current: NamedZone? = none
  var lines = source.statements(text)
  for edit line in lines {
    if line.accept("zone") {
      current = read_zone(edit line)
    } else if edit started is some(trip) {
      task = read_task(edit line, current)
      trip.steps.push(Step { task, label: line.label() })
    } else {
      started = read_start(edit line, current)
    }

    line.finish()
  }

  started else fail SourceError { line: none, message: "there's no `start` line" }
}

fn read_start(edit line: Line, current: NamedZone?) -> Trip {
  home = current?.zone else fail line.expected("`zone`", "")
  line.keyword("start")
  start = read_instant(edit line, current)
  has_sleeper = line.accept("with")
  if has_sleeper { line.keyword("sleeper") }
  Trip { start, zone: home, time_off: if has_sleeper { :sleeper } else { :off }, steps: [] }
}

fn read_task(edit line: Line, current: NamedZone?) -> Task {
  keyword = line.word()
  if keyword == "appointment" { return :appointment(read_appointment(edit line, current)) }
  activity = Activity.from_name(keyword) else fail line.expected(
    "`drive`, `work`, `wait`, `off`, `sleeper`, `appointment` or `zone`",
    keyword,
  )

  if line.accept("until") {
    :spend_until(activity, read_instant(edit line, current))
  } else {
    :spend(activity, line.length())
  }
}

fn read_appointment(edit line: Line, current: NamedZone?) -> Appointment {
  keyword = line.word()
  match keyword {
    "by" => {
      closes = read_instant(edit line, current)
      if line.accept("resting") { fail line.error("`appointment by` has no wait to rest in") }
      Appointment { opens: none, closes }
    }
    "at" => {
      instant = read_instant(edit line, current)
      Appointment { opens: instant, closes: instant, is_resting: line.accept("resting") }
    }
    "from" => {
      opens = read_instant(edit line, current)
      line.keyword("to")
      closes = read_instant(edit line, current)
      if closes < opens { fail line.error("the appointment closes before it opens") }
      Appointment { opens, closes, is_resting: line.accept("resting") }
    }
    else => fail line.expected("`at`, `by` or `from`", keyword)
  }
}

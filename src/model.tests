// Compares the program, from the text of its files to the text of its schedule, with a slow model.
// The model shares no code or types with it, and counts each clock afresh for every minute.
import ./history
import ./history_file
import ./planner
import ./report
import ./rules_file
import ./trip_file

// Lengths are a few minutes, so that limits, windows and rests often meet.
type Few = Int where 1 <= it <= 7
type Doing = drive | work | wait | off
type Resting = off | wait | work

data ModelRest { length: Few, kinds: (Resting, Resting) }

data ModelClock { limit: Few, counts: [Doing; 4], window_past_limit: Few?, is_reset_by: [Bool; 2] }

type ModelStep =
  | leg(Few)
  | spend(Doing, Few)
  | off_until(Few)
  | appointment(opens: Few, open_for: Few)

type Clocks = List<ModelClock> where 1 <= it.size <= 3
type Past = List<(Doing, Few)> where it.size <= 5
type Steps = List<ModelStep> where it.size <= 6

data World { rests: [ModelRest; 2], clocks: Clocks, past: Past, steps: Steps }

fn hours(minutes: Int) -> Text { "{minutes / 60}:{(minutes % 60).zero_pad(2)}" }

// Minute 0 is when the history begins.
fn stamp(minute: Int) -> Text {
  "2027-03-{(1 + minute / 1440).zero_pad(2)} {hours(minute % 1440).pad_start(5, '0')}"
}

fn shown(minute: Int) -> Text { "{["Mon", "Tue", "Wed"][minute / 1440]} {stamp(minute)} UTC" }

fn World.rules_text(self) -> Text {
  var text = ""
  for index, rest in @rests {
    text += "rest r{index} is {rest.length}m of {rest.kinds.0.name}, {rest.kinds.1.name}\n"
  }

  for index, clock in @clocks {
    text += "clock c{index}\nlimit {clock.limit}m\n"
    text += "counts {clock.counts.map(doing => doing.name).join(", ")}\n"
    if clock.window_past_limit is some(extra) { text += "window {clock.limit + extra}m\n" }
    resets = [0, 1].filter(rest => clock.is_reset_by[rest]).map(rest => "r{rest}")
    if not resets.is_empty() { text += "reset by {resets.join(", ")}\n" }
  }

  text
}

fn World.real_output(self) -> Text? {
  var past = "zone UTC\n", start = 0
  for (doing, length) in @past {
    past += "{stamp(start)} {doing.name}\n"
    start += length
  }

  steps = @steps.map(step => match step {
    :leg(third) => "drive {3 * third}m"
    :spend(doing, length) => "{doing.name} {length}m"
    :off_until(tens) => "off until {stamp(10 * tens)}"
    :appointment(tens, span) =>
      "appointment from {stamp(10 * tens)} to {stamp(10 * tens + span - 1)}"
  })

  trip = trip_file.parse("zone UTC\nstart {stamp(start)}\n{steps.join("\n")}")
  changes = history_file.parse(past, trip.start)
  before = history.replay(rules_file.parse(@rules_text()), changes, trip.start)
  var book = copy before
  stages = planner.plan(edit book, trip.steps) catch :stuck(_, _) { return none }
  report.format(before, stages, trip.zone)
}

// Walks back from the end of the log, until it leaves the window or meets the end of a rest.
fn World.used(self, clock: ModelClock, log: [Doing]) -> Int {
  var total = 0
  for at in reverse 0..log.size {
    if clock.window_past_limit is some(extra) and log.size - at > clock.limit + extra { break }
    for index, rest in @rests {
      kinds = [rest.kinds.0.name, rest.kinds.1.name]
      rested = log[..at + 1].last_items(rest.length).count(doing => kinds.has(doing.name))
      if clock.is_reset_by[index] and rested == rest.length { return total }
    }

    if clock.counts.has(log[at]) { total += 1 }
  }

  total
}

fn World.objectors(self, log: [Doing]) -> List<Text> {
  var names = List<Text>()
  for index, clock in @clocks {
    if @used(clock, log + [Doing.drive]) > clock.limit { names.push("c{index}") }
  }

  names
}

fn World.columns(self, log: [Doing]) -> Text {
  @clocks.map(clock => hours(@used(clock, log))).join(" ")
}

// The row for the part of the log from `start` on.
fn World.row(self, log: [Doing], start: Int) -> Text {
  "{shown(start)} {log[start].name} {hours(log.size - start)} {@columns(log)}"
}

// Returns the leg's rows, or none if resting for much longer than any rest or window doesn't help.
fn World.drive(self, edit log: List<Doing>, length: Int) -> List<Text>? {
  var rows = List<Text>(), left = length
  while left > 0 {
    start = log.size
    causes = @objectors(log)
    if causes.is_empty() {
      while left > 0 and @objectors(log).is_empty() {
        log.push(:drive)
        left -= 1
      }

      rows.push(@row(log, start))
    } else {
      while @objectors(log).any(name => causes.has(name)) {
        if log.size - start > 30 { return none }
        log.push(:off)
      }

      rows.push("{@row(log, start)} rest forced by {causes.join(", ")}")
    }
  }

  rows
}

fn World.stay(self, edit log: List<Doing>, doing: Doing, end: Int) -> List<Text> {
  start = log.size
  while log.size < end { log.push(doing) }
  if end > start { [@row(log, start)] } else { [] }
}

fn World.model_lines(self) -> List<Text>? {
  var log = @past.flat_map(((doing, length)) => List.filled(length, doing))
  var rows: List<Text> = ["Before the trip {@columns(log)}"], visits = List<Text>()
  for step in @steps {
    now = log.size
    rows += match step {
      :leg(third) => try @drive(edit log, 3 * third)
      :spend(:drive, length) => try @drive(edit log, length)
      :spend(doing, length) => @stay(edit log, doing, now + length)
      :off_until(tens) => @stay(edit log, :off, 10 * tens)
      :appointment(tens, span) => {
        due = 10 * tens + span - 1
        verdict = if now > due { "MISSED by {hours(now - due)}" } else { "kept" }
        visits.push("No. {visits.size + 1} {shown(due)} {shown(now)} {verdict}")
        @stay(edit log, :wait, 10 * tens)
      }
    }
  }

  rows.push("{shown(log.size)} end")
  rows + visits
}

// The output's lines without their padding, leaving out headings and warnings.
fn figures(output: Str) -> List<Text> {
  output.lines()
    .filter(line => line.cut(' ').0 is not "" | "Time" | "Limits" | "Appointment" | "Warning:")
    .map(line => line.words().list().join(" "))
}

test "the schedule matches a slow model" (worlds: [World; 5]) {
  for world in worlds {
    expect world.real_output().map(output => figures(output)) == world.model_lines()
  }
}

// Runs main on generated files, and compares its exit code and its output with a slow model's.
// The model shares no code or types with the program, and counts each clock afresh every minute.
import server/scenarios { CommandResult, run_command, write_file }
import ./main

// Lengths are a few minutes, so that limits, windows and rests often meet.
type Few = Int where 1 <= it <= 7
type Doing = drive | work | wait | off
type Resting = off | wait | work

data ModelRest { length: Few, kinds: (Resting, Resting) }

data ModelClock { limit: Few, counts: [Doing; 4], window_past_limit: Few?, is_reset_by: [Bool; 2] }

type ModelStep =
  | leg(Few)
  | spend(Doing, Few)
  | off_until(Few)
  | appointment(opens: Few, open_for: Few)

type Clocks = List<ModelClock> where 1 <= it.size <= 3
type Past = List<(Doing, Few)> where it.size <= 5
type Steps = List<ModelStep> where it.size <= 6

data World { rests: [ModelRest; 2], clocks: Clocks, past: Past, steps: Steps }

type Impossible { why: Text }

fn hours(minutes: Int) -> Text { "{minutes / 60}:{(minutes % 60).zero_pad(2)}" }

// Minute 0 is when the history begins.
fn stamp(minute: Int) -> Text {
  "2027-03-{(1 + minute / 1440).zero_pad(2)} {hours(minute % 1440).pad_start(5, '0')}"
}

fn shown(minute: Int) -> Text { "{["Mon", "Tue", "Wed"][minute / 1440]} {stamp(minute)} UTC" }

fn World.rules_text(self) -> Text {
  var text = ""
  for index, rest in @rests {
    text += "rest r{index} is {rest.length}m of {rest.kinds.0.name}, {rest.kinds.1.name}\n"
  }

  for index, clock in @clocks {
    text += "clock c{index}\nlimit {clock.limit}m\n"
    text += "counts {clock.counts.map(doing => doing.name).join(", ")}\n"
    if clock.window_past_limit is some(extra) { text += "window {clock.limit + extra}m\n" }
    resets = [0, 1].filter(rest => clock.is_reset_by[rest]).map(rest => "r{rest}")
    if not resets.is_empty() { text += "reset by {resets.join(", ")}\n" }
  }

  text
}

fn World.write_files(self) {
  var past = "zone UTC\n", start = 0
  for (doing, length) in @past {
    past += "{stamp(start)} {doing.name}\n"
    start += length
  }

  steps = @steps.map(step => match step {
    :leg(third) => "drive {3 * third}m"
    :spend(doing, length) => "{doing.name} {length}m"
    :off_until(tens) => "off until {stamp(10 * tens)}"
    :appointment(tens, span) =>
      "appointment from {stamp(10 * tens)} to {stamp(10 * tens + span - 1)}"
  })

  write_file("rules", @rules_text())
  write_file("history", past)
  write_file("trip", "zone UTC\nstart {stamp(start)}\n{steps.join("\n")}")
}

fn World.has_just_rested(self, clock: ModelClock, log: [Doing]) -> Bool {
  for index, rest in @rests {
    kinds = [rest.kinds.0.name, rest.kinds.1.name]
    rested = log.last_items(rest.length).count(doing => kinds.has(doing.name))
    if clock.is_reset_by[index] and rested == rest.length { return true }
  }

  false
}

// Walks back from the end of the log, until it leaves the window or meets the end of a rest.
fn World.used(self, clock: ModelClock, log: [Doing]) -> Int {
  var total = 0
  for at in reverse 0..log.size {
    if clock.window_past_limit is some(extra) and log.size - at > clock.limit + extra { break }
    if @has_just_rested(clock, log[..at + 1]) { break }
    if clock.counts.has(log[at]) { total += 1 }
  }

  total
}

fn World.objectors(self, log: [Doing]) -> List<Text> {
  var names = List<Text>()
  for index, clock in @clocks {
    if @used(clock, log + [Doing.drive]) > clock.limit { names.push("c{index}") }
  }

  names
}

fn World.columns(self, log: [Doing]) -> Text {
  @clocks.map(clock => hours(@used(clock, log))).join(" ")
}

// The row for the part of the log from `start` on.
fn World.row(self, log: [Doing], start: Int) -> Text {
  "{shown(start)} {log[start].name} {hours(log.size - start)} {@columns(log)}"
}

// Returns the leg's rows, or fails if resting for much longer than any rest or window doesn't help.
fn World.drive(self, edit log: List<Doing>, length: Int) -> List<Text> {
  var rows = List<Text>(), left = length
  while left > 0 {
    start = log.size
    causes = @objectors(log)
    if causes.is_empty() {
      while left > 0 and @objectors(log).is_empty() {
        log.push(:drive)
        left -= 1
      }

      rows.push(@row(log, start))
    } else {
      while @objectors(log).first_where(name => causes.has(name)) is some(name) {
        if log.size - start > 30 {
          fail Impossible {
            why: "clock `{name}` stops the driver at {shown(start)}, and no time off clears it",
          }
        }

        log.push(:off)
      }

      rows.push("{@row(log, start)} rest forced by {causes.join(", ")}")
    }
  }

  rows
}

fn World.stay(self, edit log: List<Doing>, doing: Doing, end: Int) -> List<Text> {
  start = log.size
  while log.size < end { log.push(doing) }
  if end > start { [@row(log, start)] } else { [] }
}

fn World.warnings(self, history: [Doing]) -> List<Text> {
  var lines = List<Text>()
  for index, clock in @clocks {
    var is_known = clock.window_past_limit is some(extra) and history.size >= clock.limit + extra
    for end in 0..=history.size {
      is_known = is_known or @has_just_rested(clock, history[..end])
    }

    if is_known { continue }
    lines.push(
      "Warning: the history is too short for clock c{index}, "
        + "which is taken to be empty at {shown(0)}."
    )
  }

  lines
}

fn World.schedule(self) -> CommandResult {
  var log = @past.flat_map(((doing, length)) => List.filled(length, doing))
  warnings = @warnings(log)
  var visits = List<Text>(), exit_code: u8 = 0
  var rows: List<Text> = [
    "Time Activity Length {List.filled_by(@clocks.size, index => "c{index}").join(" ")} Note",
    "Limits {@clocks.map(clock => hours(clock.limit)).join(" ")}",
    "Before the trip {@columns(log)}",
  ]

  for step in @steps {
    now = log.size
    rows += match step {
      :leg(third) => @drive(edit log, 3 * third)
      :spend(:drive, length) => @drive(edit log, length)
      :spend(doing, length) => @stay(edit log, doing, now + length)
      :off_until(tens) => @stay(edit log, :off, 10 * tens)
      :appointment(tens, span) => {
        due = 10 * tens + span - 1
        if now > due { exit_code = 1 }
        verdict = if now > due { "MISSED by {hours(now - due)}" } else { "kept" }
        visits.push("No. {visits.size + 1} {shown(due)} {shown(now)} {verdict}")
        @stay(edit log, :wait, 10 * tens)
      }
    }
  }

  rows.push("{shown(log.size)} end")
  if not visits.is_empty() { rows += ["", "Appointment Due by Arrival Result"] + visits }
  if not warnings.is_empty() { rows += [""] + warnings }
  CommandResult { exit_code, stdout: "{rows.join("\n")}\n" }
}

fn World.expected(self) -> CommandResult {
  @schedule() catch e {
    CommandResult { exit_code: 3, stderr: "driveclock: {e.why}\n" }
  }
}

fn without_padding(output: Str) -> Text {
  output.split('\n').map(line => line.words().list().join(" ")).join("\n")
}

test "the command matches a slow model" (worlds: [World; 5]) with scenarios {
  scenarios.run(main.main, autostart: false, () => {
    for world in worlds {
      world.write_files()
      actual = run_command("rules history trip")
      expect CommandResult { ..actual, stdout: without_padding(actual.stdout) } == world.expected()
    }
  })
}

// Runs main on generated files, and compares its exit code and its output with a slow model's.
// The model shares no code or types with the program, and counts each clock afresh every minute.
import time
import server/scenarios { CommandResult, run_command, write_file }
import ./main

// Lengths are a few minutes, so that limits, windows and rests often meet.
type Few = Int where 1 <= it <= 7
type Doing = drive | work | wait | off | sleeper
type Resting = off | sleeper | wait | work

data ModelRest { length: Few, kinds: (Resting, Resting) }

type Brief = Int where 1 <= it <= 3

data ModelSplit { total: Few, kinds: (Resting, Resting), part: Brief, sleeper: Brief? }

// A `with` clause is refused unless the rest takes in the sleeper.
fn ModelSplit.with_length(self) -> Brief? {
  if is_among(@kinds, :sleeper) { @sleeper } else { none }
}

type SplitIndex = Int where 0 <= it <= 1

data ModelClock {
  limit: Few,
  counts: [Doing; 4],
  window_past_limit: Few?,
  is_reset_by: [Bool; 2],
  split: SplitIndex?,
}

// When the history begins.
table Era   | begins: Str {
  new_month | "2027-02-28T23:30:00Z"
  spring    | "2027-03-14T07:30:00Z"  // Chicago's clocks go forward at minute 30.
  fall      | "2027-11-07T05:24:00Z"  // They go back at minute 96.
  epoch     | "1969-12-31T23:30:00Z"
  last_day  | "9999-12-30T22:40:00Z"  // The calendar ends at minute 80.
}

table Place | zone: Str {
  chicago   | "America/Chicago"
  kolkata   | "Asia/Kolkata"
  utc       | "UTC"
}

table Label | words: Str {
  unlabeled | ""
  empty     | ""
  plain     | "to Denver"
  awkward   | "Dock #4, Québec"
}

type Kind =
  | leg
  | spend(Doing)
  | off_until
  | sleeper_until
  | work_until
  | wait_until
  | drive_until
  | appointment_from
  | appointment_at
  | appointment_by

data ModelStep { kind: Kind, length: Few, tens: Few, is_resting: Bool, place: Place, label: Label }

fn ModelStep.opens(self) -> Int { 10 * @tens }

fn ModelStep.closes(self) -> Int {
  if @kind == :appointment_from { @opens() + @length - 1 } else { @opens() }
}

type Clocks = List<ModelClock> where 1 <= it.size <= 3
type Past = List<(Doing, Few, Place)> where it.size <= 5
type Steps = List<ModelStep> where it.size <= 6

data World {
  era: Era,
  home: Place,
  rests: [ModelRest; 2],
  splits: [ModelSplit; 2],
  clocks: Clocks,
  past: Past,
  confirmation: (Doing, Place)?,  // A last line for the history, at the trip's start.
  has_sleeper: Bool,
  steps: Steps,
}

fn World.time_off(self) -> Doing {
  if @has_sleeper { :sleeper } else { :off }
}

type Impossible { why: Text, blames_clock: Bool = false }

fn hours(minutes: Int) -> Text { "{minutes / 60}:{(minutes % 60).zero_pad(2)}" }

// The place's minutes ahead of UTC, and what its time is called. Minute 0 is when the history
// begins.
fn World.offset(self, place: Place, minute: Int) -> (Int, Str) {
  is_summer = (@era == :spring and minute >= 30) or (@era == :fall and minute < 96)
  match place {
    :utc => (0, "UTC")
    :kolkata => (330, "IST")
    :chicago => if is_summer { (-300, "CDT") } else { (-360, "CST") }
  }
}

// The day of the week, and the date and time.
fn World.wall_clock(self, place: Place, minute: Int) -> (Str, Text) {
  began = time.parse(@era.begins) else panic("every era has a time")
  seconds = began.seconds() + 60 * (minute + @offset(place, minute).0)
  weekday =
    ["Thu", "Fri", "Sat", "Sun", "Mon", "Tue", "Wed"][seconds.floor_div(86_400).floor_mod(7)]
  (weekday, "{Moment.from_seconds(seconds)}".first_bytes(16).replace("T", " "))
}

fn World.stamp(self, place: Place, minute: Int) -> Text { @wall_clock(place, minute).1 }

fn World.shown(self, minute: Int) -> Text {
  (weekday, stamp) = @wall_clock(@home, minute)
  "{weekday} {stamp} {@offset(@home, minute).1}"
}

// A time that comes twice in its own zone is refused, and has to be written in UTC.
fn World.place_for(self, wanted: Place, minutes: [Int]) -> Place {
  is_repeated = @era == :fall and wanted == :chicago and minutes.any(minute => 36 <= minute < 156)
  if is_repeated { :utc } else { wanted }
}

fn World.check_calendar(self, minute: Int) {
  if @era == :last_day and minute > 80 {
    fail Impossible { why: "the trip runs past the end of the calendar" }
  }
}

fn World.rules_text(self) -> Text {
  var text = ""
  for index, rest in @rests {
    text += "rest r{index} is {rest.length}m of {rest.kinds.0.name}, {rest.kinds.1.name}\n"
  }

  for index, split in @splits {
    text += "rest s{index} is {split.total}m of {split.kinds.0.name}, {split.kinds.1.name} "
    text += "in two parts of {split.part}m"
    text += if split.with_length() is some(length) { " with {length}m of sleeper\n" } else { "\n" }
  }

  for index, clock in @clocks {
    text += "clock c{index}\nlimit {clock.limit}m\n"
    text += "counts {clock.counts.map(doing => doing.name).join(", ")}\n"
    if clock.window_past_limit is some(extra) { text += "window {clock.limit + extra}m\n" }
    var resets = [0, 1].filter(rest => clock.is_reset_by[rest]).map(rest => "r{rest}")
    if clock.split is some(split) { resets.push("s{split}") }
    if not resets.is_empty() { text += "reset by {resets.join(", ")}\n" }
  }

  text
}

fn World.history_text(self) -> Text {
  var text = "", minute = 0
  for (doing, length, wanted) in @past {
    text += @history_line(minute, doing, wanted)
    minute += length
  }

  if @confirmation is some((doing, wanted)) { text += @history_line(minute, doing, wanted) }
  text
}

fn World.history_line(self, minute: Int, doing: Doing, wanted: Place) -> Text {
  place = @place_for(wanted, [minute])
  "zone {place.zone}\n{@stamp(place, minute)} {doing.name}\n"
}

fn World.trip_text(self) -> Text {
  var text = "zone {@home.zone}\nstart {@stamp(@home, @history().size)}", place = @home
  text += if @has_sleeper { " with sleeper\n" } else { "\n" }
  for step in @steps {
    next = @place_for(step.place, [step.opens(), step.closes()])
    if next != place { text += "zone {next.zone}\n" }
    place = next

    opens = @stamp(place, step.opens())
    text += match step.kind {
      :leg => "drive {3 * step.length}m"
      :spend(doing) => "{doing.name} {step.length}m"
      :off_until => "off until {opens}"
      :sleeper_until => "sleeper until {opens}"
      :work_until => "work until {opens}"
      :wait_until => "wait until {opens}"
      :drive_until => "drive until {opens}"
      :appointment_from => "appointment from {opens} to {@stamp(place, step.closes())}"
      :appointment_at => "appointment at {opens}"
      :appointment_by => "appointment by {opens}"
    }

    if step.is_resting and step.kind is :appointment_from | :appointment_at { text += " resting" }
    text += if step.label == :unlabeled { "\n" } else { " \"{step.label.words}\"\n" }
  }

  text
}

fn World.history(self) -> List<Doing> {
  @past.flat_map(((doing, length, _)) => List.filled(length, doing))
}

// Whether a word in one of the rules' lists takes in this activity.
fn includes(word: Str, doing: Doing) -> Bool {
  word == doing.name or (word == "off" and doing == :sleeper)
}

fn is_among(kinds: (Resting, Resting), doing: Doing) -> Bool {
  includes(kinds.0.name, doing) or includes(kinds.1.name, doing)
}

fn World.has_just_rested(self, clock: ModelClock, log: [Doing]) -> Bool {
  for index, rest in @rests {
    rested = log.last_items(rest.length).count(doing => is_among(rest.kinds, doing))
    if clock.is_reset_by[index] and rested == rest.length { return true }
  }

  false
}

data Part { start: Int, minutes: List<Doing> }

fn Part.end(self) -> Int { @start + @minutes.size }

fn Part.holds_sleeper(self, length: Int) -> Bool {
  @minutes.split_where(doing => doing != :sleeper).any(sleep => sleep.size >= length)
}

// Every complete pair of the clock's split rest, anywhere in the log.
fn World.pairs(self, clock: ModelClock, log: [Doing]) -> List<(Part, Part)> {
  split = @splits[clock.split else return []]
  var parts = List<Part>(), start = 0
  for stretch in log.split_where(doing => not is_among(split.kinds, doing)) {
    if stretch.size >= split.part { parts.push(Part { start, minutes: copy stretch }) }
    start += stretch.size + 1
  }

  var pairs = List<(Part, Part)>()
  for index in 1..parts.size {
    (first, second) = (parts[index - 1], parts[index])
    if first.minutes.size + second.minutes.size < split.total { continue }
    if split.with_length() is some(length)
        and not (first.holds_sleeper(length) or second.holds_sleeper(length)) {
      continue
    }

    pairs.push((first, second))
  }

  pairs
}

// Walks back from the end of the log, until it leaves the window or meets the end of a rest. It
// skips the minutes that any pair drops.
fn World.used(self, clock: ModelClock, log: [Doing]) -> Int {
  pairs = @pairs(clock, log)
  var total = 0
  for at in reverse 0..log.size {
    if clock.window_past_limit is some(extra) and log.size - at > clock.limit + extra { break }
    if @has_just_rested(clock, log[..at + 1]) { break }
    if pairs.any(((first, second)) => at < first.end() or second.start <= at < second.end()) {
      continue
    }

    if clock.counts.any(counted => includes(counted.name, log[at])) { total += 1 }
  }

  total
}

fn World.objectors(self, log: [Doing]) -> List<Text> {
  var names = List<Text>()
  for index, clock in @clocks {
    if @used(clock, log + [Doing.drive]) > clock.limit { names.push("c{index}") }
  }

  names
}

fn World.columns(self, log: [Doing]) -> Text {
  @clocks.map(clock => hours(@used(clock, log))).join(" ")
}

// The row for the part of the log from `start` on.
fn World.row(self, log: [Doing], start: Int, note: Str) -> Text {
  "{@shown(start)} {log[start].name} {hours(log.size - start)} {@columns(log)} {note}".trim_end()
}

// Returns the leg's rows, or fails if resting for much longer than any rest or window doesn't help.
fn World.drive(self, edit log: List<Doing>, length: Int, label: Str) -> List<Text> {
  var rows = List<Text>(), left = length
  while left > 0 {
    start = log.size
    @check_calendar(start + left)
    causes = @objectors(log)
    if causes.is_empty() {
      while left > 0 and @objectors(log).is_empty() {
        log.push(:drive)
        left -= 1
      }

      rows.push(@row(log, start, label))
    } else {
      while @objectors(log).first_where(name => causes.has(name)) is some(name) {
        if log.size - start > 30 {
          fail Impossible {
            why: "clock `{name}` stops the driver at {@shown(start)}, and no time off clears it",
            blames_clock: true,
          }
        }

        log.push(@time_off())
      }

      rows.push(@row(log, start, "rest forced by {causes.join(", ")}"))
    }
  }

  rows
}

// Settles each minute up to `end` by itself. A row ends once its reason for being no longer holds.
fn World.shuttle(self, edit log: List<Doing>, end: Int, label: Str) -> List<Text> {
  var rows = List<Text>(), start = log.size
  while log.size < end {
    log.push(if @objectors(log).is_empty() { :drive } else { @time_off() })
    (causes, next) = (@objectors(log[..start]), @objectors(log))
    goes_on = if causes.is_empty() { next.is_empty() } else { next.any(name => causes.has(name)) }
    if goes_on and log.size < end { continue }

    note = if causes.is_empty() { label } else { "rest forced by {causes.join(", ")}" }
    rows.push(@row(log, start, note))
    start = log.size
  }

  rows
}

fn World.stay(self, edit log: List<Doing>, doing: Doing, end: Int, label: Str) -> List<Text> {
  @check_calendar(end)
  start = log.size
  while log.size < end { log.push(doing) }
  if end > start { [@row(log, start, label)] } else { [] }
}

fn World.history_warnings(self, history: [Doing]) -> List<Text> {
  var lines = List<Text>()
  for index, clock in @clocks {
    var is_known = clock.window_past_limit is some(extra) and history.size >= clock.limit + extra
    for end in 0..=history.size {
      is_known = is_known or @has_just_rested(clock, history[..end])
    }

    if is_known or not @pairs(clock, history).is_empty() { continue }
    lines.push(
      "Warning: the history is too short for clock c{index}, "
        + "which is taken to be empty at {@shown(0)}."
    )
  }

  if @confirmation is none and @past.last() is some((doing, length, _)) {
    lines.push(
      "Warning: the history stops at {@shown(history.size - length)}, "
        + "and the {hours(length)} until the trip starts is taken to be {doing.name}."
    )
  }

  lines
}

// The step's warning, if it has one. It began at minute `start`, and ends the log.
fn World.step_warnings(self, step: ModelStep, log: [Doing], start: Int) -> List<Text> {
  doing: Doing = match step.kind {
    :work_until => :work
    :drive_until => :drive
    else => return []
  }

  if log[start..].has(doing) { return [] }
  label = if step.label is :unlabeled | :empty { "" } else { "\"{step.label.words}\" " }
  [
    "Warning: {doing.name} until {@shown(step.opens())} {label}is reached at {@shown(start)}, "
      + "and none of it is done.",
  ]
}

fn World.schedule(self) -> CommandResult {
  var log = @history()
  var warnings = @history_warnings(log)
  var visits = List<Text>(), exit_code: u8 = 0
  var rows: List<Text> = [
    "Time Activity Length {List.filled_by(@clocks.size, index => "c{index}").join(" ")} Note",
    "Limits {@clocks.map(clock => hours(clock.limit)).join(" ")}",
    "Before the trip {@columns(log)}",
  ]

  for step in @steps {
    now = log.size
    label = step.label.words
    rows += match step.kind {
      :leg => @drive(edit log, 3 * step.length, label)
      :spend(:drive) => @drive(edit log, step.length, label)
      :spend(doing) => @stay(edit log, doing, now + step.length, label)
      :off_until => @stay(edit log, :off, step.opens(), label)
      :sleeper_until => @stay(edit log, :sleeper, step.opens(), label)
      :work_until => @stay(edit log, :work, step.opens(), label)
      :wait_until => @stay(edit log, :wait, step.opens(), label)
      :drive_until => @shuttle(edit log, step.opens(), label)
      :appointment_from | :appointment_at =>
        @stay(edit log, if step.is_resting { @time_off() } else { :wait }, step.opens(), label)
      :appointment_by => []
    }

    warnings += @step_warnings(step, log, now)
    if step.kind is :appointment_from | :appointment_at | :appointment_by {
      due = step.closes()
      if now > due { exit_code = 1 }
      name = if label.is_empty() { "No. {visits.size + 1}" } else { label }
      verdict = if now > due { "MISSED by {hours(now - due)}" } else { "kept" }
      visits.push("{name} {@shown(due)} {@shown(now)} {verdict}")
    }
  }

  rows.push("{@shown(log.size)} end")
  if not visits.is_empty() { rows += ["", "Appointment Due by Arrival Result"] + visits }
  if not warnings.is_empty() { rows += [""] + warnings }
  CommandResult { exit_code, stdout: "{rows.join("\n")}\n" }
}

fn World.has_schedule(self) -> Bool {
  _ = @schedule() catch _ { return false }
  true
}

// The first split rest that's too short to hold two of its parts.
fn World.short_split(self) -> Int? {
  @splits.find_where(split => split.total - split.part < split.part)
}

fn World.expected(self) -> CommandResult {
  if @short_split() is some(index) {
    return CommandResult {
      exit_code: 2,
      stderr: "driveclock: rules:{@rests.size + index + 1}: "
        + "rest `s{index}` needs a total that's at least twice its part length\n",
    }
  }

  @schedule() catch e {
    var lines: List<Text> = ["driveclock: {e.why}"]
    if e.blames_clock {
      in_sleeper = World { ..self, has_sleeper: true }
      if in_sleeper.has_schedule() {
        lines[0] += "; the trip can be finished if it starts with sleeper"
      }

      lines += @history_warnings(@history())
    }

    CommandResult { exit_code: 3, stderr: "{lines.join("\n")}\n" }
  }
}

fn without_padding(output: Str) -> Text {
  output.split('\n').map(line => line.words().list().join(" ")).join("\n")
}

fn expect_match(world: World) {
  write_file("rules", world.rules_text())
  write_file("history", world.history_text())
  write_file("trip", world.trip_text())
  actual = run_command("rules history trip")
  expect CommandResult { ..actual, stdout: without_padding(actual.stdout) } == world.expected()
}

test "the command matches a slow model" (worlds: [World; 5]) with scenarios {
  scenarios.run(main.main, autostart: false, () => {
    for drawn in worlds {
      var world = copy drawn
      expect_match(world)

      // Refused rules are mended, so that every world's trip gets planned.
      while world.short_split() is some(index) {
        world.splits[index].total = 2 * world.splits[index].part
        expect_match(world)
      }
    }
  })
}

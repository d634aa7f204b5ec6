// driveclock RULES HISTORY TRIP
//
// Reads the three files, plans the trip and prints its schedule.
must not panic

import cli
import io
import system
import ./history
import ./history_file
import ./local_time { format_instant }
import ./planner
import ./report
import ./rules_file
import ./source { SourceError }
import ./trip_file

// Plans a truck trip, and inserts the rests that the company's limits require.
data Options {
  rules: cli.File,    // the safety office's clocks and rests
  history: cli.File,  // what the driver did before the trip
  trip: cli.File,     // the legs, work and appointments to plan
}

Options is cli.Cli { rules as "RULES", history as "HISTORY", trip as "TRIP" }

// The ways that a run can fail. Each one holds the message for the user.
type Failure = bad_input(Text) | impossible_trip(Text) | lost_output(Text)

fn load<T: Owned>(file: cli.File, parse: fn(Str) -> T fails SourceError) -> T {
  text = io.read_text(file.path()) catch e { fail Failure.bad_input("{e.unquoted()}") }
  parse(text) catch e {
    line = if e.line is some(number) { ":{number}" } else { "" }
    fail Failure.bad_input("{file.text()}{line}: {e.message}")
  }
}

// Prints the schedule, and returns whether it keeps every appointment.
fn run(options: Options) -> Bool {
  rules = load(options.rules, text => rules_file.parse(text))
  trip = load(options.trip, text => trip_file.parse(text))
  changes = load(options.history, text => history_file.parse(text, trip.start))

  before = history.replay(rules, changes, trip.start)
  var book = copy before
  stages = planner.plan(edit book, trip.steps) catch e {
    fail Failure.impossible_trip(match e {
      :stuck(clock, at) => "clock `{clock}` stops the driver at {format_instant(at, trip.zone)}, and no time off clears it"
      :past_calendar => "the trip runs past the end of the calendar"
    })
  }

  io.with_stdout(print => print(report.format(before, stages, trip.zone))) catch e {
    fail Failure.lost_output("the output is incomplete: {e.text()}")
  }

  stages.all(stage => stage.lateness() is none)
}

// Prints the message on standard error, with any control characters escaped, and returns the code.
fn report_error(exit_code: u8, message: Str) -> u8 {
  io.report(exit_code, "driveclock: {system.unquoted_line(message)}")
}

fn main() -> u8 {
  options = cli.read<Options>("driveclock") catch e { return cli.report(e) }
  is_on_time = run(options) catch failure {
    return match failure {
      :bad_input(message) => report_error(2, message)
      :impossible_trip(message) => report_error(3, message)
      :lost_output(message) => report_error(4, message)
    }
  }

  if is_on_time { 0 } else { 1 }
}

// driveclock RULES HISTORY TRIP
//
// Reads the three files, plans the trip and prints its schedule.
must not panic

import cli
import io
import system
import unix { Stderr }
import ./history
import ./history_file
import ./planner
import ./refusal { Refusal }
import ./report
import ./rules_file
import ./schedule { Stage, is_planned }
import ./source { SourceError }
import ./trip_file

// Plans a truck trip, and inserts the rests that the company's limits require.
data Options {
  rules: cli.File,    // the safety office's clocks and rests
  history: cli.File,  // what the driver did before the trip
  trip: cli.File,     // the legs, work and appointments to plan
}

Options is cli.Cli { rules as "RULES", history as "HISTORY", trip as "TRIP" }

// The ways that a run can fail. Each one holds the message for the user.
type Failure = bad_input(Text) | impossible_trip(Refusal) | lost_output(Text)

fn load<T: Owned>(file: cli.File, parse: fn(Str) -> T fails SourceError) -> T {
  text = io.read_text(file.path()) catch e { fail Failure.bad_input("{e.unquoted()}") }
  parse(text) catch e {
    line = if e.line is some(number) { ":{number}" } else { "" }
    fail Failure.bad_input("{file.text()}{line}: {e.message}")
  }
}

fn print(text: Str) {
  io.with_stdout(add => add(text)) catch e {
    fail Failure.lost_output("the output is incomplete: {e.text()}")
  }
}

spec fn keeps_appointments(stages: [Stage]) -> Bool {
  every stage in stages {
    if stage.step.task is :appointment(slot) { stage.start <= slot.closes }
  }
}

// Prints the schedule, and returns whether it keeps every appointment.
fn run(options: Options) -> Bool {
  // What's printed is the report of a right plan for the three files, as they were read.
  claim if succeeds {
    any report.format(before, gap, stages, home) returned text {
      io.printed() == text.bytes
        and result == keeps_appointments(stages)
        and (any rules_file.parse(_) returned rules { before.rules == rules })
        and (any history_file.parse(_, _) returned changes {
          identical(before, history.replay(before.rules, changes, before.now()))
            and gap == history.gap(changes, before.now())
        })
        and any trip_file.parse(_) returned trip {
          before.now() == trip.start
            and identical(home, trip.zone)
            and stages.map(stage => stage.step) == trip.steps
            and is_planned(stages, before.log, before.terms(trip.time_off))
        }
    }
  }

  // A refusal explains the planner's error, for the same three files.
  claim if fails :impossible_trip(refused) {
    any refusal.explain(error, before, gap, trip) returned explained {
      refused == explained
        and (any planner.plan(_, _, _) failed cause { cause == error })
        and (any rules_file.parse(_) returned rules { before.rules == rules })
        and (any trip_file.parse(_) returned parsed { identical(trip, parsed) })
        and any history_file.parse(_, _) returned changes {
          identical(before, history.replay(before.rules, changes, trip.start))
            and gap == history.gap(changes, trip.start)
        }
    }
  }

  // It fails only for these causes, and blames the right one.
  claim (fails :bad_input(_))
    == (io.read_text failed _
      or rules_file.parse failed _
      or trip_file.parse failed _
      or history_file.parse failed _)
  claim (fails :impossible_trip(_)) == (planner.plan failed _)
  claim (fails :lost_output(_)) == (io.with_stdout failed _)

  rules = load(options.rules, text => rules_file.parse(text))
  trip = load(options.trip, text => trip_file.parse(text))
  changes = load(options.history, text => history_file.parse(text, trip.start))

  before = history.replay(rules, changes, trip.start)
  gap = history.gap(changes, trip.start)
  var book = copy before
  stages = planner.plan(edit book, trip.steps, trip.time_off) catch e {
    fail Failure.impossible_trip(refusal.explain(e, before, gap, trip))
  }

  print(report.format(before, gap, stages, trip.zone))
  stages.all(stage => stage.lateness() is none)
}

// Prints the message on standard error, with any control characters escaped, and returns the code.
fn report_error(exit_code: u8, message: Str) -> u8 {
  io.report(exit_code, "driveclock: {system.unquoted_line(message)}")
}

fn report_failure(failure: Failure) -> u8 {
  match failure {
    :bad_input(message) => report_error(2, message)
    :impossible_trip(refused) => {
      exit_code = report_error(3, refused.message)

      // These are safe to print as they are. If they're lost, there's nowhere left to say so.
      _ = Stderr.write(refused.warnings)
      exit_code
    }
    :lost_output(message) => report_error(4, message)
  }
}

fn main() -> u8 {
  claim cli.read failed _ or any cli.read<Options>(_) returned options { run(options) called }
  claim every run(_) returned kept {
    result == if kept { 0 } else { 1 }
  }

  claim if run failed _ { result >= 2 }
  claim if run failed :bad_input(_) { result == 2 }
  claim if run failed :lost_output(_) { result == 4 }
  claim (result == 3) == (planner.plan failed _)
  claim after run(_) failed :impossible_trip(refused) {
    report_error(_, refused.message) called and Stderr.write(refused.warnings.bytes) called
  }

  // Lost output always exits with 4. So the cli library, which wouldn't tell, mustn't print any.
  claim (result == 4) == (io.with_stdout failed _)
  claim never uses Stdout except [io.with_stdout, cli.read, cli.report]
  claim before cli.read(prints_help: prints) { not prints }
  claim before cli.report(error) { error.reason != :help }

  options = cli.read<Options>("driveclock", prints_help: false) catch e {
    if e.reason != :help { return cli.report(e) }
    help = e.help.map(line => "{line.unquoted()}\n").join("")
    print(help) catch failure { return report_failure(failure) }
    return 0
  }

  is_on_time = run(options) catch failure { return report_failure(failure) }
  if is_on_time { 0 } else { 1 }
}

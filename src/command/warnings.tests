// The warnings that end a schedule: for a short history, for assumed time and for undone steps.
import server/scenarios { CommandResult, run_command }
import ./fixtures { company_rules, driving_and_cycle_rules, off_9d_chicago, salt_lake_trip }
import ./tool { arguments, expect_answer, with_files }

test "a history that doesn't settle a clock gets a warning" with scenarios {
  history = "zone America/Chicago\n2027-02-28 20:00 off"
  with_files(company_rules, history, salt_lake_trip, () => {
    warnings =
      run_command(arguments).stdout.lines().filter(line => line.starts_with("Warning")).join("\n")
    expect warnings
      == "Warning: the history is too short for clock cycle, "
        + "which is taken to be empty at Sun 2027-02-28 20:00 CST.\n"
        + "Warning: the history stops at Sun 2027-02-28 20:00 CST, "
        + "and the 10:00 until the trip starts is taken to be off."
  })
}

test "an empty history gets a warning for every clock" with scenarios {
  with_files(company_rules, "", salt_lake_trip, () => {
    warnings = ["stint", "driving", "shift", "cycle"].map(name => {
      "Warning: the history is too short for clock {name}, "
        + "which is taken to be empty at Mon 2027-03-01 06:00 CST.\n"
    })

    expect run_command(arguments).stdout.ends_with("\n\n{warnings.join("")}")
  })
}

test "a history with no timed line is too short, but isn't stale" with scenarios {
  history = "zone America/Chicago"

  trip = "zone America/Chicago\nstart 2027-03-01 06:00\ndrive 1h"

  stdout = """
    Time                      Activity  Length  driving  cycle  Note
    Limits                                        11:00  70:00
    Before the trip                                0:00   0:00
    Mon 2027-03-01 06:00 CST  drive       1:00     1:00   1:00
    Mon 2027-03-01 07:00 CST  end

    Warning: the history is too short for clock driving, which is taken to be empty at Mon 2027-03-01 06:00 CST.
    Warning: the history is too short for clock cycle, which is taken to be empty at Mon 2027-03-01 06:00 CST.

    """

  expect_answer(driving_and_cycle_rules, history, trip, CommandResult { stdout })
}

test "a stale history gets a warning, until a line at the start confirms it" with scenarios {
  stale = """
    zone America/Chicago
    2027-02-25 18:00 off
    2027-02-28 07:00 drive
    2027-02-28 15:00 work
    2027-02-28 17:00 off
    """

  timetable = """
    Time                      Activity  Length  driving  cycle  Note
    Limits                                        11:00  70:00
    Before the trip                                0:00   0:00
    Tue 2027-03-02 06:00 CST  drive       2:00     2:00   2:00  to Joliet
    Tue 2027-03-02 08:00 CST  end

    """

  warning = "Warning: the history stops at Sun 2027-02-28 17:00 CST, "
    + "and the 37:00 until the trip starts is taken to be off."

  (last_line, stdout) = each(
    ("", "{timetable}\n{warning}\n"),
    ("zone UTC", "{timetable}\n{warning}\n"),
    ("# 2027-03-02 06:00 off", "{timetable}\n{warning}\n"),
    ("2027-03-02 06:00 off", "{timetable}"),
  )
  trip = "zone America/Chicago\nstart 2027-03-02 06:00\ndrive 2h \"to Joliet\""
  expect_answer(driving_and_cycle_rules, "{stale}\n{last_line}", trip, CommandResult { stdout })
}

test "one assumed minute gets the last warning, in the schedule's zone" with scenarios {
  history = """
    zone America/New_York
    2027-03-01 04:00 drive
    2027-03-01 06:00 work
    2027-03-01 06:59 work
    """

  trip = """
    zone America/Chicago
    start 2027-03-01 06:00
    drive 1h
    appointment by 2027-03-01 06:45 "Joliet pickup"
    """

  stdout = """
    Time                      Activity  Length  driving  cycle  Note
    Limits                                        11:00  70:00
    Before the trip                                2:00   3:00
    Mon 2027-03-01 06:00 CST  drive       1:00     3:00   4:00
    Mon 2027-03-01 07:00 CST  end

    Appointment    Due by                    Arrival                   Result
    Joliet pickup  Mon 2027-03-01 06:45 CST  Mon 2027-03-01 07:00 CST  MISSED by 0:15

    Warning: the history is too short for clock driving, which is taken to be empty at Mon 2027-03-01 03:00 CST.
    Warning: the history is too short for clock cycle, which is taken to be empty at Mon 2027-03-01 03:00 CST.
    Warning: the history stops at Mon 2027-03-01 05:59 CST, and the 0:01 until the trip starts is taken to be work.

    """

  expect_answer(driving_and_cycle_rules, history, trip, CommandResult { exit_code: 1, stdout })
}

test "loading that's over before the truck comes gets a warning" with scenarios {
  trip = """
    zone America/Chicago
    start 2027-03-01 06:00
    drive 9h
    appointment from 2027-03-01 12:00 to 2027-03-01 16:00 "pickup"
    work until 2027-03-01 14:00 "loading"
    drive 2h
    appointment by 2027-03-01 18:00 "drop"
    """

  stdout = """
    Time                      Activity  Length  stint  driving  shift  cycle  Note
    Limits                                       8:00    11:00  14:00  70:00
    Before the trip                              0:00     0:00   0:00   0:00
    Mon 2027-03-01 06:00 CST  drive       8:00   8:00     8:00   8:00   8:00
    Mon 2027-03-01 14:00 CST  off         0:30   0:00     8:00   8:30   8:00  rest forced by stint
    Mon 2027-03-01 14:30 CST  drive       1:00   1:00     9:00   9:30   9:00
    Mon 2027-03-01 15:30 CST  drive       2:00   3:00    11:00  11:30  11:00
    Mon 2027-03-01 17:30 CST  end

    Appointment  Due by                    Arrival                   Result
    pickup       Mon 2027-03-01 16:00 CST  Mon 2027-03-01 15:30 CST  kept
    drop         Mon 2027-03-01 18:00 CST  Mon 2027-03-01 17:30 CST  kept

    Warning: work until Mon 2027-03-01 14:00 CST "loading" is reached at Mon 2027-03-01 15:30 CST, and none of it is done.

    """

  expect_answer(company_rules, off_9d_chicago, trip, CommandResult { stdout })
}

test "shuttles that are all forced rest get a warning, unless a minute is driven" with scenarios {
  trip = """
    zone America/Chicago
    start 2027-03-01 06:00
    drive 11h
    drive until 2027-03-02 02:00 "shuttles"
    drive until 2027-03-02 03:31 "one minute"
    """

  stdout = """
    Time                      Activity  Length  stint  driving  shift  cycle  Note
    Limits                                       8:00    11:00  14:00  70:00
    Before the trip                              0:00     0:00   0:00   0:00
    Mon 2027-03-01 06:00 CST  drive       8:00   8:00     8:00   8:00   8:00
    Mon 2027-03-01 14:00 CST  off         0:30   0:00     8:00   8:30   8:00  rest forced by stint
    Mon 2027-03-01 14:30 CST  drive       3:00   3:00    11:00  11:30  11:00
    Mon 2027-03-01 17:30 CST  off         8:30   0:00    11:00  20:00  11:00  rest forced by driving
    Tue 2027-03-02 02:00 CST  off         1:30   0:00     0:00   0:00  11:00  rest forced by driving, shift
    Tue 2027-03-02 03:30 CST  drive       0:01   0:01     0:01   0:01  11:01  one minute
    Tue 2027-03-02 03:31 CST  end

    Warning: drive until Tue 2027-03-02 02:00 CST "shuttles" is reached at Mon 2027-03-01 17:30 CST, and none of it is done.

    """

  expect_answer(company_rules, off_9d_chicago, trip, CommandResult { stdout })
}

test "a mistyped year gets the last warning, but not for waiting or time off" with scenarios {
  trip = """
    zone America/Chicago
    start 2027-03-01 06:00
    zone America/Denver
    work until 2026-03-01 14:00
    wait until 2026-03-01 14:00 "gate"
    off until 2026-03-01 14:00
    sleeper until 2026-03-01 14:00
    drive 2h
    appointment by 2027-03-01 06:30
    """

  stdout = """
    Time                      Activity  Length  stint  driving  shift  cycle  Note
    Limits                                       8:00    11:00  14:00  70:00
    Before the trip                              0:00     0:00   0:00   0:00
    Mon 2027-03-01 06:00 CST  drive       2:00   2:00     2:00   2:00   2:00
    Mon 2027-03-01 08:00 CST  end

    Appointment  Due by                    Arrival                   Result
    No. 1        Mon 2027-03-01 07:30 CST  Mon 2027-03-01 08:00 CST  MISSED by 0:30

    Warning: the history stops at Sat 2027-02-20 06:00 CST, and the 216:00 until the trip starts is taken to be off.
    Warning: work until Sun 2026-03-01 15:00 CST is reached at Mon 2027-03-01 06:00 CST, and none of it is done.

    """

  expect_answer(company_rules, "zone America/Chicago\n2027-02-20 06:00 off", trip, CommandResult {
    exit_code: 1,
    stdout,
  })
}

test "a label or a name can't hide a warning with a terminal escape" with scenarios {
  conceal = "\u{1b}[8m"
  trip = """
    zone UTC
    start 2027-03-01 06:00
    appointment at 2027-03-01 07:00 "{conceal}"
    work until 2027-03-01 07:00 "{conceal}"
    """

  with_files("clock a{conceal}\nlimit 8h\ncounts drive", "", trip, () => {
    stdout = run_command(arguments).stdout
    expect stdout.contains("Warning") and not stdout.contains("\u{1b}")
  })
}

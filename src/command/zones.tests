// Time zones, and the changes to and from daylight saving time.
import server/scenarios { CommandResult, run_command, write_file }
import ./fixtures {
  company_rules, daily_rules, dana_history, driving_and_cycle_rules, off_11h_utc, salt_lake_trip,
}
import ./tool { arguments, expect_answer, input_error, with_example_files, with_files }

test "EST and MST are refused like CST and PST, wherever a zone is named" with scenarios {
  name = each("EST", "MST", "CST", "PST", "est", "Mst")
  (file, text, number) = each(
    ("history", "zone {name}\n{dana_history}", 1),
    ("history", "{dana_history}zone {name}# Unused.", 15),
    ("trip", salt_lake_trip.replace("America/Chicago", name), 1),
    ("trip", salt_lake_trip.replace("America/Denver", name), 8),
  )
  with_example_files(() => {
    write_file(file, text)
    expect run_command(arguments) == input_error(
      "{file}:{number}: expected a time zone such as America/Chicago or UTC, but found `{name}`"
    )
  })
}

test "Phoenix still shows MST, and is an hour behind Albuquerque in July" with scenarios {
  history = "zone America/Phoenix\n2027-06-28 18:00 off\n2027-07-01 06:00 drive"

  trip = """
    zone America/Phoenix
    start 2027-07-01 06:00
    drive 7h30m
    zone America/Denver
    appointment by 2027-07-01 14:00 "Albuquerque drop"
    """

  stdout = """
    Time                      Activity  Length  driving  cycle  Note
    Limits                                        11:00  70:00
    Before the trip                                0:00   0:00
    Thu 2027-07-01 06:00 MST  drive       7:30     7:30   7:30
    Thu 2027-07-01 13:30 MST  end

    Appointment       Due by                    Arrival                   Result
    Albuquerque drop  Thu 2027-07-01 13:00 MST  Thu 2027-07-01 13:30 MST  MISSED by 0:30

    """

  expect_answer(driving_and_cycle_rules, history, trip, CommandResult { exit_code: 1, stdout })
}

test "a rest keeps its full length when daylight saving time begins" with scenarios {
  history = "zone America/Chicago\n2027-03-11 00:00 off\n2027-03-13 09:00 drive"

  trip = """
    zone America/Chicago
    start 2027-03-13 20:00
    drive 1h
    appointment by 2027-03-14 08:00
    """

  stdout = """
    Time                      Activity  Length  stint  driving  shift  cycle  Note
    Limits                                       8:00    11:00  14:00  70:00
    Before the trip                             11:00    11:00  11:00  11:00
    Sat 2027-03-13 20:00 CST  off        10:00   0:00     0:00   0:00  11:00  rest forced by stint, driving
    Sun 2027-03-14 07:00 CDT  drive       1:00   1:00     1:00   1:00  12:00
    Sun 2027-03-14 08:00 CDT  end

    Appointment  Due by                    Arrival                   Result
    No. 1        Sun 2027-03-14 08:00 CDT  Sun 2027-03-14 08:00 CDT  kept

    Warning: the history stops at Sat 2027-03-13 09:00 CST, and the 11:00 until the trip starts is taken to be drive.

    """

  expect_answer(company_rules, history, trip, CommandResult { stdout })
}

test "a rest keeps its full length when daylight saving time ends" with scenarios {
  rules = """
    rest overnight is 10h of off
    clock driving
      limit 11h
      counts drive
      reset by overnight
    """

  history = "zone UTC\n2027-11-06 02:00 off\n2027-11-06 14:00 off"
  trip = """
    zone America/Chicago
    start 2027-11-06 09:00
    zone UTC
    drive 12h
    appointment by 2027-11-07 11:59
    work 1h "unloading"
    appointment from 2027-11-07 14:00 to 2027-11-07 15:00
    """

  stdout = """
    Time                      Activity  Length  driving  Note
    Limits                                        11:00
    Before the trip                                0:00
    Sat 2027-11-06 09:00 CDT  drive      11:00    11:00
    Sat 2027-11-06 20:00 CDT  off        10:00     0:00  rest forced by driving
    Sun 2027-11-07 05:00 CST  drive       1:00     1:00
    Sun 2027-11-07 06:00 CST  work        1:00     1:00  unloading
    Sun 2027-11-07 07:00 CST  wait        1:00     1:00
    Sun 2027-11-07 08:00 CST  end

    Appointment  Due by                    Arrival                   Result
    No. 1        Sun 2027-11-07 05:59 CST  Sun 2027-11-07 06:00 CST  MISSED by 0:01
    No. 2        Sun 2027-11-07 09:00 CST  Sun 2027-11-07 07:00 CST  kept

    """

  expect_answer(rules, history, trip, CommandResult { exit_code: 1, stdout })
}

test "the assumed time is what really passes when daylight saving time begins" with scenarios {
  history = """
    zone America/Chicago
    2027-03-11 18:00 off
    2027-03-13 09:00 drive
    2027-03-13 20:00 off
    """

  trip = "zone America/Chicago\nstart 2027-03-14 06:00\ndrive 2h"

  stdout = """
    Time                      Activity  Length  driving  cycle  Note
    Limits                                        11:00  70:00
    Before the trip                               11:00  11:00
    Sun 2027-03-14 06:00 CDT  off         1:00     0:00  11:00  rest forced by driving
    Sun 2027-03-14 07:00 CDT  drive       2:00     2:00  13:00
    Sun 2027-03-14 09:00 CDT  end

    Warning: the history stops at Sat 2027-03-13 20:00 CST, and the 9:00 until the trip starts is taken to be off.

    """

  expect_answer(driving_and_cycle_rules, history, trip, CommandResult { stdout })
}

test "a set time is in its own zone, and the minutes until it are real ones" with scenarios {
  trip = """
    zone America/Chicago
    start 2027-03-14 00:00
    work until 2027-03-14 04:00 "loading"
    zone America/Denver
    drive until 2027-03-14 06:00 "shuttles"
    wait until 2027-03-14 06:45
    """

  stdout = """
    Time                      Activity  Length  stint  driving  shift  Note
    Limits                                       8:00    11:00  14:00
    Before the trip                              0:00     0:00   0:00
    Sun 2027-03-14 00:00 CST  work        3:00   0:00     0:00   3:00  loading
    Sun 2027-03-14 04:00 CDT  drive       3:00   3:00     3:00   6:00  shuttles
    Sun 2027-03-14 07:00 CDT  wait        0:45   0:00     3:00   6:45
    Sun 2027-03-14 07:45 CDT  end

    """

  expect_answer(
    daily_rules,
    "zone UTC\n2027-03-13 19:00 off\n2027-03-14 06:00 off",
    trip,
    CommandResult { stdout },
  )
}

test "a set time that daylight saving skips is refused" with scenarios {
  expect_answer(
    daily_rules,
    off_11h_utc,
    "zone America/Chicago\nstart 2027-03-01 06:00\ndrive until 2027-03-14 02:30",
    input_error("trip:3: this zone skips that time"),
  )
}

test "the advice for a repeated hour says to switch back" with scenarios {
  history = """
    zone America/Denver
    2027-11-01 06:00 off
    2027-11-06 17:30 drive
    2027-11-07 01:30 work
    2027-11-07 08:00 off
    """

  expect_answer(
    company_rules,
    history,
    "zone America/Chicago\nstart 2027-11-07 12:00\ndrive 8h",
    input_error(
      "history:4: that time comes twice in this zone, so give this line's times under `zone UTC`, "
        + "and repeat `zone America/Denver` after it"
    ),
  )
}

// Does as an error says: the first `zone` line in it goes above the line, and any other below.
fn as_advised(error: Str, line: Str) -> Text {
  var lines: List<Text> =
    error.split('`').filter(quoted => quoted.starts_with("zone ")).map(quoted => copy quoted)
  lines.insert(1, line)
  lines.join("\n")
}

test "following the advice for a repeated hour moves no other line's time" with scenarios {
  // The repeated hour is never in a file's first zone, which is Chicago's.
  (name, repeated, in_utc) = each(
    ("America/Denver", "2027-11-07 01:30", "2027-11-07 07:30"),
    ("US/Eastern", "2027-11-07 01:00", "2027-11-07 06:00"),
    ("Europe/Berlin", "2027-10-31 02:59", "2027-10-31 00:59"),
  )
  start = "start 2027-10-30 06:00"
  (file, above, line, below) = each(
    ("history", "2027-10-01 06:00 off", "TIME work", "2027-11-07 08:00 off"),
    ("trip", "", "start TIME", "work until 2027-11-07 12:00"),
    ("trip", start, "work until TIME", "off until 2027-11-07 12:00"),
    ("trip", start, "appointment by TIME", "off until 2027-11-07 12:00"),
    ("trip", start, "appointment at TIME", "off until 2027-11-07 12:00"),
    ("trip", start, "appointment from TIME to TIME", "appointment by 2027-11-07 12:00"),
  )
  text = "zone America/Chicago\n{above}\nzone {name}\nLINE\n{below}"
  mended = line.replace("TIME", in_utc)
  trip = "zone America/Chicago\nstart 2027-11-07 12:00\ndrive 8h"
  with_files(company_rules, dana_history, trip, () => {
    write_file(file, text.replace("LINE", "zone UTC\n{mended}\nzone {name}"))
    meant = run_command(arguments)
    expect meant.exit_code == 0

    write_file(file, text.replace("LINE", line.replace("TIME", repeated)))
    error = run_command(arguments).stderr
    write_file(file, text.replace("LINE", as_advised(error, mended)))
    expect run_command(arguments) == meant
  })
}

// Trips that can't be finished, and the advice and warnings that come with a refusal.
import server/scenarios
import ./fixtures { dana_history, off_9d_chicago, salt_lake_trip, sleeper_10h_chicago }
import ./tool { expect_answer, refusal }

test "a trip that can't be finished gets no schedule" with scenarios {
  rules = "clock total\nlimit 33h\ncounts drive"
  stopped = refusal(
    "clock `total` stops the driver at Mon 2027-03-01 08:15 CST, and no time off clears it",
    [
      "Warning: the history is too short for clock total, "
        + "which is taken to be empty at Tue 2027-02-23 18:00 CST.",
      "Warning: the history stops at Sun 2027-02-28 17:00 CST, "
        + "and the 13:00 until the trip starts is taken to be off.",
    ],
  )
  too_long = refusal("the trip runs past the end of the calendar")
  (trip, answer) =
    each((salt_lake_trip, stopped), ("zone UTC\nstart 2027-03-02 00:00\ndrive 3000000d", too_long))
  expect_answer(rules, dana_history, trip, answer)
}

test "a leg that's longer than the calendar is refused, though time off clears its clock"
    with scenarios {
  rules = """
    rest overnight is 10h of off
    clock driving
      limit 11h
      counts drive
      reset by overnight
    """

  trip = """
    zone America/Chicago
    start 2027-03-01 06:00
    drive 3000000d
    """

  answer = refusal("the trip runs past the end of the calendar")
  expect_answer(rules, off_9d_chicago, trip, answer)
}

test "a trip is refused if what's between the parts would still fill the clock" with scenarios {
  expect_answer(
    "rest split is 10h of sleeper in two parts of 2h\n"
      + "clock driving\nlimit 11h\ncounts drive\nreset by split",
    "zone UTC\n2027-03-01 01:00 sleeper\n2027-03-01 06:00 sleeper",
    "zone UTC\nstart 2027-03-01 06:00 with sleeper\ndrive 12h",
    refusal(
      "clock `driving` stops the driver at Mon 2027-03-01 17:00 UTC, and no time off clears it",
      [
        "Warning: the history is too short for clock driving, "
          + "which is taken to be empty at Mon 2027-03-01 01:00 UTC.",
      ],
    ),
  )
}

test "a refusal has the history's warnings, and none for a step" with scenarios {
  first_step = each("", "work until 2027-03-01 06:00")
  expect_answer(
    "rest check is 15m of work\nclock load\nlimit 3h\ncounts drive\nreset by check",
    "zone America/Chicago\n2027-02-28 06:00 work\n2027-02-28 10:00 drive",
    "zone America/Chicago\nstart 2027-03-01 06:00\n{first_step}\ndrive 1h",
    refusal(
      "clock `load` stops the driver at Mon 2027-03-01 06:00 CST, and no time off clears it",
      [
        "Warning: the history stops at Sun 2027-02-28 10:00 CST, "
          + "and the 20:00 until the trip starts is taken to be drive.",
      ],
    ),
  )
}

test "a refusal warns of a clock that it doesn't blame" with scenarios {
  rules = """
    rest sleep is 8h of sleeper
    rest check is 15m of work
    clock driving
      limit 11h
      counts drive
      reset by sleep
    clock load
      limit 12h
      counts drive
      reset by check
    """

  history = "zone UTC\n2027-03-01 02:00 sleeper"
  trip = """
    zone America/Chicago
    start 2027-03-01 06:00
    zone UTC
    drive 13h
    """

  answer = refusal(
    "clock `driving` stops the driver at Mon 2027-03-01 17:00 CST, and no time off clears it",
    [
      "Warning: the history is too short for clock load, "
        + "which is taken to be empty at Sun 2027-02-28 20:00 CST.",
      "Warning: the history stops at Sun 2027-02-28 20:00 CST, "
        + "and the 10:00 until the trip starts is taken to be sleeper.",
    ],
  )
  expect_answer(rules, history, trip, answer)
}

const bunk_rules =
  "rest sleep is 8h of sleeper\nclock driving\nlimit 11h\ncounts drive\nreset by sleep"

const stopped_at_five =
  "clock `driving` stops the driver at Mon 2027-03-01 17:00 CST, and no time off clears it"

test "a refusal says that the sleeper would finish the trip, even late" with scenarios {
  last_step = each("", "appointment by 2027-03-01 18:00")
  expect_answer(
    bunk_rules,
    sleeper_10h_chicago,
    "zone America/Chicago\nstart 2027-03-01 06:00\ndrive 12h\n{last_step}",
    refusal("{stopped_at_five}; the trip can be finished if it starts with sleeper"),
  )
}

test "the sleeper isn't advised if another clock or the calendar would stop the trip"
    with scenarios {
  (clock, last_step) =
    each(("clock load\nlimit 12h\ncounts drive\nreset by check", "drive 1m"), ("", "work 3000000d"))
  expect_answer(
    "rest check is 15m of work\n{bunk_rules}\n{clock}",
    "zone UTC\n2027-02-28 12:00 work\n{sleeper_10h_chicago}",
    "zone America/Chicago\nstart 2027-03-01 06:00\ndrive 12h\n{last_step}",
    refusal(stopped_at_five),
  )
}

test "the sleeper is advised if it would have kept a clock from filling" with scenarios {
  // Time off takes ten hours to clear `driving`, where the sleeper takes eight.
  rules = """
    rest night is 10h of off
    rest check is 15m of work
    {bunk_rules}, night
    clock load
    limit 32h
    counts drive, off
    reset by check
    """

  expect_answer(
    rules,
    "zone UTC\n2027-02-28 12:00 work\n{sleeper_10h_chicago}",
    "zone America/Chicago\nstart 2027-03-01 06:00\ndrive 13h",
    refusal(
      "clock `load` stops the driver at Tue 2027-03-02 04:00 CST, and no time off clears it; "
        + "the trip can be finished if it starts with sleeper"
    ),
  )
}

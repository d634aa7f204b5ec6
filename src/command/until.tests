// Steps that last until a set time.
import server/scenarios { CommandResult }
import ./fixtures { daily_rules, off_11h_utc }
import ./tool { expect_answer }

test "loading until a set time fills the shift, and is no appointment" with scenarios {
  trip = """
    zone UTC
    start 2027-03-01 06:00
    drive 2h "to the dock"
    appointment from 2027-03-01 09:00 to 2027-03-01 10:00 "pickup"
    work until 2027-03-01 14:00 "loading"
    drive 8h "to the drop"
    appointment by 2027-03-02 09:00 "drop"
    """

  stdout = """
    Time                      Activity  Length  stint  driving  shift  Note
    Limits                                       8:00    11:00  14:00
    Before the trip                              0:00     0:00   0:00
    Mon 2027-03-01 06:00 UTC  drive       2:00   2:00     2:00   2:00  to the dock
    Mon 2027-03-01 08:00 UTC  wait        1:00   0:00     2:00   3:00  pickup
    Mon 2027-03-01 09:00 UTC  work        5:00   0:00     2:00   8:00  loading
    Mon 2027-03-01 14:00 UTC  drive       6:00   6:00     8:00  14:00  to the drop
    Mon 2027-03-01 20:00 UTC  off        10:00   0:00     0:00   0:00  rest forced by shift
    Tue 2027-03-02 06:00 UTC  drive       2:00   2:00     2:00   2:00  to the drop
    Tue 2027-03-02 08:00 UTC  end

    Appointment  Due by                    Arrival                   Result
    pickup       Mon 2027-03-01 10:00 UTC  Mon 2027-03-01 08:00 UTC  kept
    drop         Tue 2027-03-02 09:00 UTC  Tue 2027-03-02 08:00 UTC  kept

    """

  expect_answer(daily_rules, off_11h_utc, trip, CommandResult { stdout })
}

test "work until a set time can make the truck late" with scenarios {
  trip = """
    zone UTC
    start 2027-03-01 06:00
    drive 12h "to the dock"
    work until 2027-03-02 18:00 "unloading"
    appointment by 2027-03-02 17:30 "release"
    """

  stdout = """
    Time                      Activity  Length  stint  driving  shift  Note
    Limits                                       8:00    11:00  14:00
    Before the trip                              0:00     0:00   0:00
    Mon 2027-03-01 06:00 UTC  drive       8:00   8:00     8:00   8:00  to the dock
    Mon 2027-03-01 14:00 UTC  off         0:30   0:00     8:00   8:30  rest forced by stint
    Mon 2027-03-01 14:30 UTC  drive       3:00   3:00    11:00  11:30  to the dock
    Mon 2027-03-01 17:30 UTC  off        10:00   0:00     0:00   0:00  rest forced by driving
    Tue 2027-03-02 03:30 UTC  drive       1:00   1:00     1:00   1:00  to the dock
    Tue 2027-03-02 04:30 UTC  work       13:30   0:00     1:00  14:30  unloading
    Tue 2027-03-02 18:00 UTC  end

    Appointment  Due by                    Arrival                   Result
    release      Tue 2027-03-02 17:30 UTC  Tue 2027-03-02 18:00 UTC  MISSED by 0:30

    """

  expect_answer(daily_rules, off_11h_utc, trip, CommandResult { exit_code: 1, stdout })
}

test "a wait until the gate opens is no night's rest" with scenarios {
  trip = """
    zone UTC
    start 2027-03-01 06:00
    drive 8h "to the gate"
    wait until 2027-03-02 06:00 "gate"
    drive 1h "to the yard"
    """

  stdout = """
    Time                      Activity  Length  stint  driving  shift  Note
    Limits                                       8:00    11:00  14:00
    Before the trip                              0:00     0:00   0:00
    Mon 2027-03-01 06:00 UTC  drive       8:00   8:00     8:00   8:00  to the gate
    Mon 2027-03-01 14:00 UTC  wait       16:00   0:00     8:00  24:00  gate
    Tue 2027-03-02 06:00 UTC  off        10:00   0:00     0:00   0:00  rest forced by shift
    Tue 2027-03-02 16:00 UTC  drive       1:00   1:00     1:00   1:00  to the yard
    Tue 2027-03-02 17:00 UTC  end

    """

  expect_answer(daily_rules, off_11h_utc, trip, CommandResult { stdout })
}

test "shuttles until a set time fill the clocks for the leg after them" with scenarios {
  trip = """
    zone UTC
    start 2027-03-01 06:00 with sleeper
    drive until 2027-03-01 11:20 "shuttles"
    work 15m "hook up"
    drive 7h "to the drop"
    """

  stdout = """
    Time                      Activity  Length  stint  driving  shift  Note
    Limits                                       8:00    11:00  14:00
    Before the trip                              0:00     0:00   0:00
    Mon 2027-03-01 06:00 UTC  drive       5:20   5:20     5:20   5:20  shuttles
    Mon 2027-03-01 11:20 UTC  work        0:15   5:20     5:20   5:35  hook up
    Mon 2027-03-01 11:35 UTC  drive       2:40   8:00     8:00   8:15  to the drop
    Mon 2027-03-01 14:15 UTC  sleeper     0:30   0:00     8:00   8:45  rest forced by stint
    Mon 2027-03-01 14:45 UTC  drive       3:00   3:00    11:00  11:45  to the drop
    Mon 2027-03-01 17:45 UTC  sleeper    10:00   0:00     0:00   0:00  rest forced by driving
    Tue 2027-03-02 03:45 UTC  drive       1:20   1:20     1:20   1:20  to the drop
    Tue 2027-03-02 05:05 UTC  end

    """

  expect_answer(daily_rules, off_11h_utc, trip, CommandResult { stdout })
}

test "shuttles stop for the clocks, and end on time in the middle of a rest" with scenarios {
  trip = """
    zone UTC
    start 2027-03-01 06:00
    drive until 2027-03-01 19:00 "shuttles"
    appointment by 2027-03-01 19:00 "release"
    drive 1h "to the drop"
    """

  stdout = """
    Time                      Activity  Length  stint  driving  shift  Note
    Limits                                       8:00    11:00  14:00
    Before the trip                              0:00     0:00   0:00
    Mon 2027-03-01 06:00 UTC  drive       8:00   8:00     8:00   8:00  shuttles
    Mon 2027-03-01 14:00 UTC  off         0:30   0:00     8:00   8:30  rest forced by stint
    Mon 2027-03-01 14:30 UTC  drive       3:00   3:00    11:00  11:30  shuttles
    Mon 2027-03-01 17:30 UTC  off         1:30   0:00    11:00  13:00  rest forced by driving
    Mon 2027-03-01 19:00 UTC  off         8:30   0:00     0:00   0:00  rest forced by driving
    Tue 2027-03-02 03:30 UTC  drive       1:00   1:00     1:00   1:00  to the drop
    Tue 2027-03-02 04:30 UTC  end

    Appointment  Due by                    Arrival                   Result
    release      Mon 2027-03-01 19:00 UTC  Mon 2027-03-01 19:00 UTC  kept

    """

  expect_answer(daily_rules, off_11h_utc, trip, CommandResult { stdout })
}

test "shuttles rest until their time for a clock that only work resets" with scenarios {
  rules = """
    rest check is 15m of work
    clock load
      limit 3h
      counts drive
      reset by check
    """

  history = "zone UTC\n2027-03-01 11:00 work\n2027-03-01 12:00 work"
  trip = """
    zone America/Chicago
    start 2027-03-01 06:00
    zone UTC
    drive until 2027-03-01 21:00 "shuttles"
    work 15m "load check"
    drive 1h "to the yard"
    """

  stdout = """
    Time                      Activity  Length  load  Note
    Limits                                      3:00
    Before the trip                             0:00
    Mon 2027-03-01 06:00 CST  drive       3:00  3:00  shuttles
    Mon 2027-03-01 09:00 CST  off         6:00  3:00  rest forced by load
    Mon 2027-03-01 15:00 CST  work        0:15  0:00  load check
    Mon 2027-03-01 15:15 CST  drive       1:00  1:00  to the yard
    Mon 2027-03-01 16:15 CST  end

    """

  expect_answer(rules, history, trip, CommandResult { stdout })
}

test "a step whose time has come takes no time, and has no row" with scenarios {
  trip = """
    zone UTC
    start 2027-03-01 06:00
    drive 3h
    work until 2027-03-01 09:00 "just come"
    wait until 2027-03-01 08:59 "passed"
    drive until 2027-03-01 05:00 "before the start"
    drive until 2027-03-01 09:00
    drive until 2027-03-01 09:01 "one minute"
    appointment by 2027-03-01 09:01 "drop"
    """

  stdout = """
    Time                      Activity  Length  stint  driving  shift  Note
    Limits                                       8:00    11:00  14:00
    Before the trip                              0:00     0:00   0:00
    Mon 2027-03-01 06:00 UTC  drive       3:00   3:00     3:00   3:00
    Mon 2027-03-01 09:00 UTC  drive       0:01   3:01     3:01   3:01  one minute
    Mon 2027-03-01 09:01 UTC  end

    Appointment  Due by                    Arrival                   Result
    drop         Mon 2027-03-01 09:01 UTC  Mon 2027-03-01 09:01 UTC  kept

    Warning: work until Mon 2027-03-01 09:00 UTC "just come" is reached at Mon 2027-03-01 09:00 UTC, and none of it is done.
    Warning: drive until Mon 2027-03-01 05:00 UTC "before the start" is reached at Mon 2027-03-01 09:00 UTC, and none of it is done.
    Warning: drive until Mon 2027-03-01 09:00 UTC is reached at Mon 2027-03-01 09:00 UTC, and none of it is done.

    """

  expect_answer(daily_rules, off_11h_utc, trip, CommandResult { stdout })
}

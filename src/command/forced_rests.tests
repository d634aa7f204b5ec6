// How long an inserted rest lasts, and which clock it names.
import server/scenarios { CommandResult }
import ./fixtures { off_9d_chicago }
import ./tool { expect_answer }

test "a window frees driving a minute at a time, as old driving leaves it" with scenarios {
  rules = """
    clock day
      limit 10h
      counts drive
      window 1d
    """

  trip = """
    zone America/Chicago
    start 2027-03-01 06:00
    zone UTC
    drive 4h "to the dock"
    work 2h "loading"
    drive 12h "to the drop"
    """

  stdout = """
    Time                      Activity  Length    day  Note
    Limits                                      10:00
    Before the trip                              0:00
    Mon 2027-03-01 06:00 CST  drive       4:00   4:00  to the dock
    Mon 2027-03-01 10:00 CST  work        2:00   4:00  loading
    Mon 2027-03-01 12:00 CST  drive       6:00  10:00  to the drop
    Mon 2027-03-01 18:00 CST  off        12:00  10:00  rest forced by day
    Tue 2027-03-02 06:00 CST  drive       4:00  10:00  to the drop
    Tue 2027-03-02 10:00 CST  off         2:00  10:00  rest forced by day
    Tue 2027-03-02 12:00 CST  drive       2:00  10:00  to the drop
    Tue 2027-03-02 14:00 CST  end

    """

  expect_answer(rules, off_9d_chicago, trip, CommandResult { stdout })
}

test "a clock that fills during a break gets a row of its own" with scenarios {
  rules = """
    rest break is 30m of off, wait, work
    rest overnight is 10h of off
    clock stint
      limit 8h
      counts drive
      reset by break
    clock shift
      limit 14h
      counts drive, work, wait, off
      reset by overnight
    """

  trip = """
    zone America/Chicago
    start 2027-03-01 06:00
    zone UTC
    work 5h45m "loading"
    drive 9h "to the drop"
    """

  stdout = """
    Time                      Activity  Length  stint  shift  Note
    Limits                                       8:00  14:00
    Before the trip                              0:00   0:00
    Mon 2027-03-01 06:00 CST  work        5:45   0:00   5:45  loading
    Mon 2027-03-01 11:45 CST  drive       8:00   8:00  13:45  to the drop
    Mon 2027-03-01 19:45 CST  off         0:30   0:00  14:15  rest forced by stint
    Mon 2027-03-01 20:15 CST  off         9:30   0:00   0:00  rest forced by shift
    Tue 2027-03-02 05:45 CST  drive       1:00   1:00   1:00  to the drop
    Tue 2027-03-02 06:45 CST  end

    """

  expect_answer(rules, off_9d_chicago, trip, CommandResult { stdout })
}

test "an inserted rest continues a wait, but only for the rests that list waiting" with scenarios {
  rules = """
    rest layover is 10h of off, wait
    rest overnight is 10h of off
    clock driving
      limit 11h
      counts drive
      reset by layover
    clock duty
      limit 20h
      counts drive, work
      reset by overnight
    """

  trip = """
    zone America/Chicago
    start 2027-03-01 06:00
    zone UTC
    drive 11h "to the dock"
    appointment at 2027-03-02 06:00 "pickup"
    drive 1h "to the yard"
    """

  stdout = """
    Time                      Activity  Length  driving   duty  Note
    Limits                                        11:00  20:00
    Before the trip                                0:00   0:00
    Mon 2027-03-01 06:00 CST  drive      11:00    11:00  11:00  to the dock
    Mon 2027-03-01 17:00 CST  wait        7:00    11:00  11:00  pickup
    Tue 2027-03-02 00:00 CST  off         3:00     0:00  11:00  rest forced by driving
    Tue 2027-03-02 03:00 CST  drive       1:00     1:00  12:00  to the yard
    Tue 2027-03-02 04:00 CST  end

    Appointment  Due by                    Arrival                   Result
    pickup       Tue 2027-03-02 00:00 CST  Mon 2027-03-01 17:00 CST  kept

    """

  expect_answer(rules, off_9d_chicago, trip, CommandResult { stdout })
}

// Rests that are taken in two parts.
import server/scenarios { CommandResult }
import ./fixtures { off_35h_utc, off_9d_chicago, split_rules }
import ./tool { expect_answer, input_error }

test "three hours at the dock and seven in the sleeper make a pair" with scenarios {
  trip = """
    zone UTC
    start 2027-03-01 06:00 with sleeper
    drive 5h "to the dock"
    appointment from 2027-03-01 14:00 to 2027-03-01 15:00 resting "pickup"
    drive 11h "to the drop"
    appointment by 2027-03-02 09:00 "drop"
    """

  stdout = """
    Time                      Activity  Length  driving  shift  cycle  Note
    Limits                                        11:00  14:00  70:00
    Before the trip                                0:00   0:00   0:00
    Mon 2027-03-01 06:00 UTC  drive       5:00     5:00   5:00   5:00  to the dock
    Mon 2027-03-01 11:00 UTC  sleeper     3:00     5:00   8:00   5:00  pickup
    Mon 2027-03-01 14:00 UTC  drive       6:00    11:00  14:00  11:00  to the drop
    Mon 2027-03-01 20:00 UTC  sleeper     7:00     6:00   6:00  11:00  rest forced by driving, shift
    Tue 2027-03-02 03:00 UTC  drive       5:00    11:00  11:00  16:00  to the drop
    Tue 2027-03-02 08:00 UTC  end

    Appointment  Due by                    Arrival                   Result
    pickup       Mon 2027-03-01 15:00 UTC  Mon 2027-03-01 11:00 UTC  kept
    drop         Tue 2027-03-02 09:00 UTC  Tue 2027-03-02 08:00 UTC  kept

    """

  expect_answer(split_rules, off_35h_utc, trip, CommandResult { stdout })
}

test "without the sleeper the same trip takes ten hours off, and is late" with scenarios {
  trip = """
    zone UTC
    start 2027-03-01 06:00
    drive 5h "to the dock"
    appointment from 2027-03-01 14:00 to 2027-03-01 15:00 resting "pickup"
    drive 11h "to the drop"
    appointment by 2027-03-02 09:00 "drop"
    """

  stdout = """
    Time                      Activity  Length  driving  shift  cycle  Note
    Limits                                        11:00  14:00  70:00
    Before the trip                                0:00   0:00   0:00
    Mon 2027-03-01 06:00 UTC  drive       5:00     5:00   5:00   5:00  to the dock
    Mon 2027-03-01 11:00 UTC  off         3:00     5:00   8:00   5:00  pickup
    Mon 2027-03-01 14:00 UTC  drive       6:00    11:00  14:00  11:00  to the drop
    Mon 2027-03-01 20:00 UTC  off        10:00     0:00   0:00  11:00  rest forced by driving, shift
    Tue 2027-03-02 06:00 UTC  drive       5:00     5:00   5:00  16:00  to the drop
    Tue 2027-03-02 11:00 UTC  end

    Appointment  Due by                    Arrival                   Result
    pickup       Mon 2027-03-01 15:00 UTC  Mon 2027-03-01 11:00 UTC  kept
    drop         Tue 2027-03-02 09:00 UTC  Tue 2027-03-02 11:00 UTC  MISSED by 2:00

    """

  expect_answer(split_rules, off_35h_utc, trip, CommandResult { exit_code: 1, stdout })
}

test "a rest pairs with the part just before it, and not with a shorter stretch" with scenarios {
  trip = """
    zone UTC
    start 2027-03-01 06:00 with sleeper
    drive 1h
    off 3h "a part"
    drive 1h
    off 2h "the part just before"
    drive 1h
    off 1h59m "no part"
    drive 5h
    """

  stdout = """
    Time                      Activity  Length  driving  shift  cycle  Note
    Limits                                        11:00  14:00  70:00
    Before the trip                                0:00   0:00   0:00
    Mon 2027-03-01 06:00 UTC  drive       1:00     1:00   1:00   1:00
    Mon 2027-03-01 07:00 UTC  off         3:00     1:00   4:00   1:00  a part
    Mon 2027-03-01 10:00 UTC  drive       1:00     2:00   5:00   2:00
    Mon 2027-03-01 11:00 UTC  off         2:00     2:00   7:00   2:00  the part just before
    Mon 2027-03-01 13:00 UTC  drive       1:00     3:00   8:00   3:00
    Mon 2027-03-01 14:00 UTC  off         1:59     3:00   9:59   3:00  no part
    Mon 2027-03-01 15:59 UTC  drive       4:01     7:01  14:00   7:01
    Mon 2027-03-01 20:00 UTC  sleeper     8:00     5:01   7:00   7:01  rest forced by shift
    Tue 2027-03-02 04:00 UTC  drive       0:59     6:00   7:59   8:00
    Tue 2027-03-02 04:59 UTC  end

    """

  expect_answer(split_rules, off_35h_utc, trip, CommandResult { stdout })
}

test "a pair waits for seven unbroken hours in the sleeper" with scenarios {
  trip = """
    zone UTC
    start 2027-03-01 06:00
    drive 1h
    sleeper 4h
    off 1m
    sleeper 4h "not seven unbroken"
    drive 1h
    off 3h
    drive 30m
    sleeper until 2027-03-02 02:30
    sleeper 1m "seven at last"
    off 1h
    """

  stdout = """
    Time                      Activity  Length  driving  shift  cycle  Note
    Limits                                        11:00  14:00  70:00
    Before the trip                                0:00   0:00   0:00
    Mon 2027-03-01 06:00 UTC  drive       1:00     1:00   1:00   1:00
    Mon 2027-03-01 07:00 UTC  sleeper     4:00     1:00   5:00   1:00
    Mon 2027-03-01 11:00 UTC  off         0:01     1:00   5:01   1:00
    Mon 2027-03-01 11:01 UTC  sleeper     4:00     1:00   9:01   1:00  not seven unbroken
    Mon 2027-03-01 15:01 UTC  drive       1:00     2:00  10:01   2:00
    Mon 2027-03-01 16:01 UTC  off         3:00     2:00  13:01   2:00
    Mon 2027-03-01 19:01 UTC  drive       0:30     2:30  13:31   2:30
    Mon 2027-03-01 19:31 UTC  sleeper     6:59     2:30  20:30   2:30
    Tue 2027-03-02 02:30 UTC  sleeper     0:01     0:30   0:30   2:30  seven at last
    Tue 2027-03-02 02:31 UTC  off         1:00     0:30   0:30   2:30
    Tue 2027-03-02 03:31 UTC  end

    """

  expect_answer(split_rules, off_35h_utc, trip, CommandResult { stdout })
}

test "a pair in the history counts, and spares its clocks the warning" with scenarios {
  history = """
    zone UTC
    2027-02-28 10:00 drive
    2027-02-28 15:00 sleeper
    2027-02-28 23:00 drive
    2027-03-01 03:00 off
    2027-03-01 05:00 sleeper
    """

  trip = """
    zone UTC
    start 2027-03-01 06:00 with sleeper
    drive 8h
    """

  stdout = """
    Time                      Activity  Length  driving  shift  cycle  Note
    Limits                                        11:00  14:00  70:00
    Before the trip                                4:00   4:00   9:00
    Mon 2027-03-01 06:00 UTC  drive       7:00    11:00  11:00  16:00
    Mon 2027-03-01 13:00 UTC  sleeper     7:00     7:00   7:00  16:00  rest forced by driving
    Mon 2027-03-01 20:00 UTC  drive       1:00     8:00   8:00  17:00
    Mon 2027-03-01 21:00 UTC  end

    Warning: the history is too short for clock cycle, which is taken to be empty at Sun 2027-02-28 10:00 UTC.
    Warning: the history stops at Mon 2027-03-01 05:00 UTC, and the 1:00 until the trip starts is taken to be sleeper.

    """

  expect_answer(split_rules, history, trip, CommandResult { stdout })
}

test "a part that was also an ordinary rest pairs, and a rest may outlast its pair" with scenarios {
  history = """
    zone UTC
    2027-02-27 19:00 sleeper
    2027-03-01 06:00 sleeper
    """

  trip = """
    zone UTC
    start 2027-03-01 06:00 with sleeper
    work 1h
    appointment at 2027-03-01 10:00 resting "pairs with last night"
    drive 12h
    """

  stdout = """
    Time                      Activity  Length  driving  shift  cycle  Note
    Limits                                        11:00  14:00  70:00
    Before the trip                                0:00   0:00   0:00
    Mon 2027-03-01 06:00 UTC  work        1:00     0:00   1:00   1:00
    Mon 2027-03-01 07:00 UTC  sleeper     3:00     0:00   1:00   1:00  pairs with last night
    Mon 2027-03-01 10:00 UTC  drive      11:00    11:00  12:00  12:00
    Mon 2027-03-01 21:00 UTC  sleeper    10:00     0:00   0:00  12:00  rest forced by driving
    Tue 2027-03-02 07:00 UTC  drive       1:00     1:00   1:00  13:00
    Tue 2027-03-02 08:00 UTC  end

    Appointment            Due by                    Arrival                   Result
    pairs with last night  Mon 2027-03-01 10:00 UTC  Mon 2027-03-01 07:00 UTC  kept

    """

  expect_answer(split_rules, history, trip, CommandResult { stdout })
}

fn rules_with_split_of(total: Str) -> Text {
  """
    rest overnight is 10h of off
    rest split is {total} of off in two parts of 2h
    clock driving
      limit 11h
      counts drive
      reset by overnight, split
    """
}

const long_day = "zone America/Chicago\nstart 2027-03-01 06:00\ndrive 5h\noff 2h\ndrive 10h"

test "a split rest that's shorter than its two parts is refused" with scenarios {
  expect_answer(
    rules_with_split_of(each("10m", "3h59m")),
    off_9d_chicago,
    long_day,
    input_error("rules:2: rest `split` needs a total that's at least twice its part length"),
  )
}

test "a split rest may be just as long as its two parts" with scenarios {
  stdout = """
    Time                      Activity  Length  driving  Note
    Limits                                        11:00
    Before the trip                                0:00
    Mon 2027-03-01 06:00 CST  drive       5:00     5:00
    Mon 2027-03-01 11:00 CST  off         2:00     5:00
    Mon 2027-03-01 13:00 CST  drive       6:00    11:00
    Mon 2027-03-01 19:00 CST  off         2:00     6:00  rest forced by driving
    Mon 2027-03-01 21:00 CST  drive       4:00    10:00
    Tue 2027-03-02 01:00 CST  end

    """

  expect_answer(rules_with_split_of("4h"), off_9d_chicago, long_day, CommandResult { stdout })
}

test "a clock can't name two split rests" with scenarios {
  rules = """
    rest a is 10h of off in two parts of 2h
    rest b is 10h of off in two parts of 3h
    clock driving
      limit 11h
      counts drive
      reset by a, b
    """

  trip = """
    zone America/Chicago
    start 2027-03-01 06:00
    drive 1h
    """

  answer = input_error("rules:6: a clock can have only one split rest, but `a` and `b` are two")
  expect_answer(rules, off_9d_chicago, trip, answer)
}

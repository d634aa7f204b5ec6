import ./mistakes { mistake_from }

const heading = "zone UTC\nstart 1970-01-01 00:00"

fn mistake(text: Str) -> Text { mistake_from(() => parse(text)) }

test "reads every kind of step" {
  trip = parse("""
    zone UTC
    start 1970-01-01 01:00
    work 15m "Dock #4, Québec"  # A comment.
    drive 10h30m
    drive until 1970-01-01 13:00 "Shuttles"
    work until 1970-01-01 14:00 "Loading"
    wait 1h
    wait until 1970-01-01 16:00
    off 2h
    off until 1970-01-02 00:00 "Motel"
    sleeper 7h
    sleeper until 1970-01-03 00:00 "Rest area"
    appointment at 1970-01-01 02:00
    appointment by 1970-01-01 03:00
    zone America/Chicago
    appointment from 1970-01-01 04:00 to 1970-01-01 05:00
    """)

  expect trip.start == 60 and trip.zone.name() == "UTC"
  expect trip.steps == [
    Step { task: :spend(:work, 15), label: "Dock #4, Québec" },
    Step { task: :spend(:drive, 630) },
    Step { task: :spend_until(:drive, 780), label: "Shuttles" },
    Step { task: :spend_until(:work, 840), label: "Loading" },
    Step { task: :spend(:wait, 60) },
    Step { task: :spend_until(:wait, 960) },
    Step { task: :spend(:off, 120) },
    Step { task: :spend_until(:off, 1440), label: "Motel" },
    Step { task: :spend(:sleeper, 420) },
    Step { task: :spend_until(:sleeper, 2880), label: "Rest area" },
    Step { task: :appointment(Appointment { opens: 120, closes: 120 }) },
    Step { task: :appointment(Appointment { opens: none, closes: 180 }) },
    Step { task: :appointment(Appointment { opens: 600, closes: 660 }) },
  ]
}

test "only a start with sleeper puts the driver's rests there" {
  expect parse(heading).time_off == :off
  expect parse("{heading} # with sleeper\nsleeper 1h").time_off == :off
  expect parse("{heading} with sleeper").time_off == :sleeper
  expect mistake("{heading} with") == "2: expected `sleeper`"
  expect mistake("{heading} with off") == "2: expected `sleeper`, but found `off`"
  expect mistake("{heading} sleeper") == "2: expected the end of the line, but found `sleeper`"
}

test "an appointment with a wait may say resting, before its label" {
  time = "1970-01-01 01:00"
  line = "{heading}\nappointment {each("at {time}", "from {time} to {time}")}"
  slot = Appointment { opens: 60, closes: 60 }
  expect parse("{line} resting \"Dock\"").steps
    == [Step { task: :appointment(Appointment { ..slot, is_resting: true }), label: "Dock" }]
  expect parse("{line} \"resting\"").steps == [Step { task: :appointment(slot), label: "resting" }]
  expect mistake("{line} \"Dock\" resting")
    == "3: expected the end of the line, but found `resting`"
  expect mistake("{heading}\nappointment by {time} resting \"drop\"")
    == "3: `appointment by` has no wait to rest in"
}

test "a slip after until is refused as it is for time off" {
  step = "{heading}\nzone America/Chicago\n{each(Activity.all).name} until"
  expect mistake(step) == "4: expected a date such as 2027-03-01"
  expect mistake("{step} 14:00") == "4: expected a date such as 2027-03-01, but found `14:00`"
  expect mistake("{step} 2027-03-01") == "4: expected a time of day such as 06:30"
  expect mistake("{step} 2027-03-14 02:30") == "4: this zone skips that time"
  expect mistake("{step} 2027-11-07 01:30").starts_with("4: that time comes twice")
  expect mistake("{step} 9999-12-31 00:00") == "4: that time is outside the calendar"
  expect mistake("{step} 2027-03-01 14:00 resting")
    == "4: expected the end of the line, but found `resting`"
}

test "a trip begins with its zone and its start" {
  expect mistake("") == "0: there's no `start` line"
  expect mistake("start 2027-03-01 06:00")
    == "1: expected `zone`, but found `start 2027-03-01 06:00`"
  expect mistake("zone Mars").ends_with("but found `Mars`")
  expect mistake("zone UTC\ndrive 1h") == "2: expected `start`, but found `drive`"
  expect mistake("{heading}\nstart 2027-03-01 06:00").ends_with("but found `start`")
}

test "a slip in a step is refused" {
  expect mistake("{heading}\ndrive 1h 30m") == "3: expected the end of the line, but found `30m`"
  expect mistake("{heading}\ndrive 1h \"Omaha") == "3: the label has no closing quote"
  expect mistake("{heading}\nappointment") == "3: expected `at`, `by` or `from`"
  expect mistake("{heading}\nappointment from 2027-03-01 08:00 to 2027-03-01 07:59")
    == "3: the appointment closes before it opens"
}

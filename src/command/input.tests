// Which files are accepted, and how a mistake is reported. Each reader's own tests have more cases.
import server/scenarios { CommandResult, run_command, write_file }
import ./fixtures {
  company_rules, daily_rules, dana_history, off_11h_utc, off_35h_utc, salt_lake_schedule,
  salt_lake_trip, split_rules,
}
import ./tool { arguments, expect_answer, input_error, with_example_files }

test "a mistake in the input names its file and line" with scenarios {
  with_example_files(() => {
    expect run_command("trip history rules")
      == input_error("trip:1: expected `rest` or `clock`, but found `zone`")
    expect run_command("rules lost trip") == input_error("lost: no such file or folder")
    expect run_command("rules trip").exit_code == 2

    write_file("rules", "")
    expect run_command(arguments) == input_error("rules: there are no clocks")
  })
}

test "a deadline can't say resting" with scenarios {
  trip = """
    zone UTC
    start 2027-03-01 06:00 with sleeper
    drive 1h
    appointment by 2027-03-01 12:00 resting "drop"
    """

  expect_answer(
    split_rules,
    off_35h_utc,
    trip,
    input_error("trip:4: `appointment by` has no wait to rest in"),
  )
}

test "a wait until a set time can't say resting" with scenarios {
  expect_answer(
    daily_rules,
    off_11h_utc,
    "zone America/Chicago\nstart 2027-03-01 06:00\nwait until 2027-03-01 09:00 resting \"gate\"",
    input_error("trip:3: expected the end of the line, but found `resting \"gate\"`"),
  )
}

test "a rest or a clock may still be named sleeper" with scenarios {
  rules = company_rules.replace("overnight", "sleeper").replace("driving", "sleeper")
  stdout = salt_lake_schedule.replace("driving", "sleeper")
  expect_answer(rules, dana_history, salt_lake_trip, CommandResult { exit_code: 1, stdout })
}

test "a comment that ends with a lone carriage return doesn't hide a clock" with scenarios {
  pasted = "# From the insurer.\rclock leg\rlimit 4h\rcounts drive\rreset by break\r"
  answer = input_error("rules:27: this line has a line break that isn't LF or CR LF")
  expect_answer(company_rules + pasted, dana_history, salt_lake_trip, answer)
}

// Besides LF, these are all the characters at which Unicode says that a line must end.
const odd_endings: List<Text> = ["\r", "\u{b}", "\u{c}", "\u{85}", "\u{2028}", "\u{2029}"]

test "no line of any file is lost, however the one before it ends" with scenarios {
  (file, text) = each(("rules", company_rules), ("history", dana_history), ("trip", salt_lake_trip))
  comment = each("", " # A comment.")
  odd = each(odd_endings)
  lines = text.lines().filter(line => not line.is_empty())
  with_example_files(() => {
    for number in 1..lines.size {
      above = lines[..number].join("\n") + comment
      below = lines[number..].join("\n")
      write_file(file, "{above}{odd}{below}")
      expect run_command(arguments)
        == input_error("{file}:{number}: this line has a line break that isn't LF or CR LF")

      // Beside an LF, it leaves no doubt about where the line ends.
      write_file(file, "{above}{odd}\r\n{odd}{below}")
      expect run_command(arguments) == CommandResult { exit_code: 1, stdout: salt_lake_schedule }
    }
  })
}

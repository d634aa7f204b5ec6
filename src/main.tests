// The examples, the help and a closed pipe. The command's other tests are in command/, by subject.
import server/scenarios { CommandResult, run_command, start_command }
import ./command/fixtures {
  company_rules, dallas_schedule, dallas_trip, dana_history, lee_history, salt_lake_schedule,
  salt_lake_trip, sleeper_rules,
}
import ./command/tool { arguments, expect_answer, with_example_files }

test "the example misses an appointment" with scenarios {
  answer = CommandResult { exit_code: 1, stdout: salt_lake_schedule }
  expect_answer(company_rules, dana_history, salt_lake_trip, answer)
}

test "the example of a split rest keeps its appointments" with scenarios {
  answer = CommandResult { stdout: dallas_schedule }
  expect_answer(sleeper_rules, lee_history, dallas_trip, answer)
}

const readme: Str = embed "../README.md"

test "README.md shows the examples as they are" {
  text = each(company_rules, dana_history, salt_lake_trip, salt_lake_schedule, dallas_schedule)
  expect readme.contains("```text\n{text}```")
}

test "the help is printed on standard output" with scenarios {
  stdout = """
    usage: driveclock RULES HISTORY TRIP
    Plans a truck trip, and inserts the rests that the company's limits require.
      RULES    the safety office's clocks and rests
      HISTORY  what the driver did before the trip
      TRIP     the legs, work and appointments to plan
      -h, --help

    """

  command = each("--help", "-h", "{arguments} --help")
  with_example_files(() => { expect run_command(command) == CommandResult { stdout } })
}

test "a reader that goes away ends the tool with 141" with scenarios {
  command = each(arguments, "--help")
  with_example_files(() => {
    process = start_command(command)
    process.close_output()
    expect process.wait_for_exit(1m) == 141
  })
}

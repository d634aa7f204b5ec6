// Runs the real main on a simulated machine. The other files in this folder each test one subject
// that way.
import server/scenarios { CommandResult, run_command }
import ../main
import ./fixtures { company_rules, dana_history, salt_lake_trip }

// The names of the machine's three files, as the command takes them.
pub const arguments = "rules history trip"

// Expects the command to give exactly this answer for these files.
pub fn expect_answer(rules: Str, history: Str, trip: Str, answer: CommandResult) {
  with_files(rules, history, trip, () => { expect run_command(arguments) == answer })
}

// For a test that runs other commands or several, or that looks at just a part of an answer.
pub fn with_files(rules: Str, history: Str, trip: Str, scene: fn()) {
  files = [("rules", rules.bytes), ("history", history.bytes), ("trip", trip.bytes)]
  scenarios.run(main.main, autostart: false, files: files, scene)
}

pub fn with_example_files(scene: fn()) {
  with_files(company_rules, dana_history, salt_lake_trip, scene)
}

// The answer for a file that can't be read, or that has a mistake.
pub fn input_error(message: Str) -> CommandResult {
  CommandResult { exit_code: 2, stderr: "driveclock: {message}\n" }
}

// The answer for a trip that can't be finished. Each warning is a whole line.
pub fn refusal(message: Str, warnings: [Text] = []) -> CommandResult {
  warning_lines = warnings.map(warning => "{warning}\n").join("")
  CommandResult { exit_code: 3, stderr: "driveclock: {message}\n{warning_lines}" }
}

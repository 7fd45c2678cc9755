// Runs the real main on a simulated machine, for main.tests and the main_….tests beside it.
import server/scenarios { CommandResult, run_command }
import ./main

const valve_log: Str = embed "../examples/valve.csv"
const conductivity_log: Str = embed "../examples/conductivity.csv"

pub const header = "time,source,value\n"
pub const both = "--flow 40 valve.csv conductivity.csv"

pub fn with_tool(scene: fn()) {
  files = [("valve.csv", valve_log), ("conductivity.csv", conductivity_log), ("bad.csv", "a,b\n")]
  scenarios.run(main.main, autostart: false, files: files.map(x => (x.0, x.1.bytes)), scene)
}

pub fn refusal(exit_code: u8, message: Str) -> CommandResult {
  CommandResult { exit_code, stderr: "blowdown: {message}\n" }
}

pub fn span_refusal(earliest: Str, latest: Str) -> CommandResult {
  refusal(1, "the logs span more than the limit of 200,000 hours, from {earliest} to {latest}")
}

pub fn where_options(conditions: [Text]) -> Text {
  conditions.map(text => "--where '{text}'").join(" ")
}

// Gives each log a header and a file of its own, and runs the tool on them.
pub fn run_on(logs: [Str], options: Str = "") -> CommandResult {
  names = List.filled_by(logs.size, i => "{i}.csv")
  for i, name in names { scenarios.write_file(name, "{header}{logs[i]}") }
  run_command("--flow 40 {names.join(" ")} {options}")
}

pub fn expect_table_and_no_warning(result: CommandResult, expected: Str) {
  expect result.exit_code == 0
  expect result.stdout == "{expected}\n"
  expect not result.stderr.contains("warning")
}

pub fn warnings_in(result: CommandResult) -> List<Text> {
  result.stderr.lines().filter(line => line.contains("warning")).map(line => copy line)
}

pub fn expect_table_and_warnings(result: CommandResult, expected: Str, warnings: [Text]) {
  expect result.exit_code == 0
  expect result.stdout == "{expected}\n"
  expect warnings_in(result) == warnings
}

pub fn date_in(start: Str) -> Text { start.cut('T').0 }

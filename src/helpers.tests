import server/scenarios { run_command }

// Runs a command that has to succeed with no warning, and returns what it prints.
pub fn picks(arguments: Str, input: Str = "") -> Text {
  outcome = run_command("db {arguments}", input: input)
  expect outcome.exit_code == 0 and outcome.stderr == ""
  outcome.stdout
}

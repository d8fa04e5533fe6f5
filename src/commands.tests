// Runs one command on a scenario's simulated machine.
import server/scenarios { read_file, run_command }

// Runs a command that has to succeed, and returns what it printed.
pub fn papers(arguments: Str) -> Text {
  result = run_command(arguments)
  expect (result.exit_code, result.stderr) == (0, "")
  result.stdout
}

// Runs a command that has to be refused without changing the log, and returns its message.
pub fn refusal(arguments: Str) -> Text {
  before = read_file("log.csv")
  result = run_command(arguments)
  expect (result.exit_code, result.stdout) == (1, "")
  expect read_file("log.csv") == before
  result.stderr.trim_prefix("papers: ").trim_end()
}

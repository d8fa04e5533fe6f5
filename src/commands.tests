// What the tests of the commands share: ways to run one on a simulated machine, and sample rows.
import server/scenarios { read_file, run_command }

// Runs a command that has to succeed, and returns what it printed.
pub fn papers(arguments: Str) -> Text {
  result = run_command(arguments)
  expect (result.exit_code, result.stderr) == (0, "")
  result.stdout
}

// Runs a command that has to be refused without changing the log, and returns its message.
pub fn refusal(arguments: Str) -> Text {
  before = read_file("log.csv")
  result = run_command(arguments)
  expect (result.exit_code, result.stdout) == (1, "")
  expect read_file("log.csv") == before
  result.stderr.trim_prefix("papers: ").trim_end()
}

pub fn last_row() -> Text {
  (read_file("log.csv") else panic("there's a log")).lines().last() else panic("it has a header")
}

pub const header = "client,entry,what,account,issuer,period,note\n"

pub const last_year = "al,arrival,W-2,,Acme,2025,\n"

// Al changed jobs and sold his rental, Bo has sent everything, and Cy is new.
pub const season = """
  ortiz,client,Bo Ortiz,,,,
  cy,client,Cy Young,,,,
  ortiz,arrival,W-2,,Initech,2025,
  ortiz,arrival,W-2,,Initech,2026,
  al,arrival,W-2,,Acme,2025,
  al,arrival,1098,12 Elm St,Chase,2025,
  al,arrival,rent-statement,12 Elm St,Keystone,2025,
  al,event,left-job,Acme,,2025-12-19,
  al,event,new-job,Globex,,2026-01-05,
  al,event,sold-rental,12 Elm St,,2026-06-30,
  al,arrival,rent-statement,12 Elm St,Keystone,2026-02,
  al,arrival,sale-statement,12 Elm St,Title Co,2026-06-30,
  al,waiver,insurance,12 Elm St,,2026,paid from escrow
  al,arrival,W-2,Acme,Acme,2026,

  """

pub const closed_in_march = """
  al,arrival,bank-statement,Checking,Chase,2025..2026-03,
  al,event,closed,Checking,,2026-03-31,

  """

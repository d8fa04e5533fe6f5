// papers: works out which papers each client still owes, and asks for just those.
import cli
import csv
import io
import system
import ./corrections
import ./entries
import ./folder
import ./periods
import ./refusals
import ./renaming
import ./reports
import ./rows { Row }
import ./rules

// No command changes a file in any other way. Each of these says what it may do.
claim never uses files except [files.read, folder.create, folder.change_log, folder.write_requests]

// Builds each client's checklist of tax papers, and asks only for what's missing.
// A PERIOD is 2026, 2026-Q1, 2026-03, 2026-03-15, or two of those with .. between them.
data Options {
  folder: cli.File?,  // where the firm's files are, if not in the current folder
  command: Command,
}

type Command =
  | init  // start a folder, with sample rules and an empty log
  | add_client(id: Text, name: Text)  // add a client, under a short id such as lee-ann
  | end_client(client: Text, last_year: Year)  // stop asking a client who has left
  | receive(client: Text, kind: Text, issuer: Text, period: Text, Receive)  // log a paper's arrival
  | event(client: Text, event: Text, account: Text, date: Text)  // log a change, such as a new job
  // log a change of issuer
  | switch(client: Text, kind: Text, account: Text, old: Text, new: Text, date: Text)
  | waive(client: Text, kind: Text, account: Text, period: Text, Waive)  // do without a paper
  | history(client: Text)  // list what's logged for a client, by row
  | assign(client: Text, account: Text, rows: RowNumbers)  // name the account of logged papers
  | rename(client: Text, old: Text, new: Text)  // rename an account, or join it to another
  | undo(client: Text, row: Int)  // take back a row that was logged by mistake
  | checklist(client: Text, year: Year)  // show all that's expected of one client
  | status(year: Year)  // list the files that are ready, and those that aren't
  | requests(year: Year)  // write a request for each client who owes something

type Year = periods.Year where it >= 1000, "needs four digits"
type RowNumbers = List<Int> where it.size > 0

data Receive {
  account: Text?,  // the job, account or property that the paper is about
}

data Waive {
  reason: Text,   // why it isn't needed
  issuer: Text?,  // waive only this issuer's paper
}

Options is cli.Cli { folder as "-f --folder FOLDER", command as "COMMAND" }
Receive is cli.Cli { account as "-a --account NAME" }
Waive is cli.Cli { reason as "-r --reason TEXT", issuer as "-i --issuer NAME" }

// Returns what to print.
fn run(place: Path, command: Command) -> Text {
  match command {
    :init => {
      folder.create(place)
      "Ready. Edit rules.txt to suit the firm.\n"
    }
    :add_client(client, what) => add(place, Row { client, entry: "client", what })
    :end_client(client, year) => add(place, Row { client, entry: "departure", period: "{year}" })
    :receive(client, what, issuer, period, options) => add(place, Row {
      client,
      entry: "arrival",
      what,
      account: options.account else "",
      issuer,
      period,
    })
    :event(client, what, account, period) =>
      add(place, Row { client, entry: "event", what, account, period })
    // The log has one column for an issuer, so the old one goes in the note.
    :switch(client, what, account, from, to, period) =>
      add(place, Row { client, entry: "switch", what, account, issuer: to, period, note: from })
    :waive(client, what, account, period, options) => add(place, Row {
      client,
      entry: "waiver",
      what,
      account,
      issuer: options.issuer else "",
      period,
      note: options.reason,
    })
    :history(client) => reports.history(corrections.rows_of(folder.log_text(place), client))
    :assign(client, account, numbers) =>
      folder.change_log(place, (_, text) => corrections.assign(text, client, account, numbers))
    :rename(client, from, to) =>
      folder.change_log(place, (firm, text) => renaming.rename(firm, text, client, from, to))
    :undo(client, row) => folder.change_log(place, (_, text) => corrections.undo(text, client, row))
    :checklist(client, year) => {
      book = folder.read(place)
      reports.checklist(book.client(client), book.rules, year)
    }
    :status(year) => reports.status(folder.read(place), year)
    :requests(year) => {
      (book, count) = folder.write_requests(place, year)
      "Wrote {count.with_noun("request", "requests")} in requests/{year}.\n{reports.status(book, year)}"
    }
  }
}

fn add(place: Path, row: Row) -> Text {
  folder.change_log(place, (firm, text) => entries.add(firm, text, row))
}

const refused: u8 = 1
const file_trouble: u8 = 3

fn report(code: u8, message: Str) -> u8 {
  io.report(code, "papers: {system.unquoted_line(message)}")
}

fn main() -> u8 {
  options = cli.read<Options>("papers") catch e { return cli.report(e) }
  place: Path = if options.folder is some(named) { named.path() } else { "." }
  output = run(place, options.command) catch failure {
    return match failure {
      refusals.Refusal(e) => report(refused, e.message)
      rules.BadRule(e) => report(refused, "rules.txt, line {e.line}: {e.message}")
      rows.BadRow(e) => report(refused, "log.csv, row {e.number}: {e.message}")
      csv.ParseError(e) => report(refused, "log.csv: {e}")
      csv.RecordError(e) => report(refused, "log.csv: {e}")
      csv.MissingRow(_) => panic("only rows that were just read are changed")
      io.Error(e) if e.reason is :missing =>
        report(file_trouble, "{e}. `papers init` starts a folder")
      io.Error(e) => report(file_trouble, "{e}")
    }
  }

  io.with_stdout(print => print(output)) catch e {
    return report(file_trouble, "output was lost: {e}")
  }

  0
}

// Adds what staff type to the log, as a new row.
import unicode
import ./feedback
import ./filing
import ./log { Log }
import ./refusals
import ./rows { Numbered, Outcome, Row }
import ./rules { Rules }

// Adding the same row twice changes nothing, so a command that was interrupted can be run again.
pub fn add(firm: Rules, text: Str, typed: Row) -> Outcome {
  all = rows.parse(text)
  var book = Log(firm, all)
  var row = trimmed(typed)
  if log.is_unassigned(row) { row.account = account_cell(book, row) }

  if all.first_where(one => one.row == row) is some(same) {
    return Outcome { text, message: "That's already logged, in row {same.number}.\n" }
  }

  changed = rows.with_row(text, row)
  added = Numbered { number: rows.last_number(changed), row }
  book.add(added)
  logged = "Logged in row {added.number}.\n"
  (name, fact) = log.fact_in(firm, added) else return Outcome { text: changed, message: logged }

  // The rest looks at the account as it is with the new row. A refusal leaves the file as it was.
  client = book.client(row.client)
  account = client.account(name) else panic("the row is in the log")
  refusals.check_new_fact(client, firm, account, fact)

  // A waiver can't give its account a use for another paper.
  if fact is not :waiver(_) { filing.check_earlier_papers(client, firm, account) }

  Outcome { text: changed, message: logged + feedback.describe(client, firm, account, fact) }
}

// The cell stays empty for the account that's named after the issuer.
fn account_cell(book: Log, row: Row) -> Text {
  arrival = log.arrival_in(book.rules, row)
  account = filing.account_for(book.client(row.client), book.rules, arrival)
  if account.key == arrival.issuer.key { "" } else { account.text }
}

// Cells are trimmed when they're read, so this makes the row that's checked the one that's read
// back.
fn trimmed(row: Row) -> Row {
  Row {
    client: unicode.trim(row.client).lower_ascii(),
    entry: row.entry,
    what: unicode.trim(row.what),
    account: unicode.trim(row.account),
    issuer: unicode.trim(row.issuer),
    period: unicode.trim(row.period),
    note: unicode.trim(row.note),
  }
}

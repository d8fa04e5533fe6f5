// Adds what staff type to the log.
import unicode
import ./log { Log }
import ./rows { Row }
import ./rules { Rules }

// The log's new text, and what to tell the person who changed it.
pub data Outcome { text: Text, message: Text }

// Adding the same row twice changes nothing, so a command that was interrupted can be run again.
pub fn add(firm: Rules, text: Str, typed: Row) -> Outcome {
  all = rows.parse(text)
  var book = Log(firm, all)
  row = trimmed(typed)
  if all.first_where(one => one.row == row) is some(same) {
    return Outcome { text, message: "That's already logged, in row {same.number}.\n" }
  }

  book.add(row)
  changed = rows.with_row(text, row)
  added = rows.parse(changed).last() else panic("a row was just added")
  Outcome { text: changed, message: "Logged in row {added.number}.\n" }
}

// Cells are trimmed when they're read, so this makes the row that's checked the one that's read
// back.
fn trimmed(row: Row) -> Row {
  Row {
    client: unicode.trim(row.client).lower_ascii(),
    entry: row.entry,
    what: unicode.trim(row.what),
    account: unicode.trim(row.account),
    issuer: unicode.trim(row.issuer),
    period: unicode.trim(row.period),
    note: unicode.trim(row.note),
  }
}

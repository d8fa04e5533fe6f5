// Adds what staff type to the log, and undoes their mistakes.
import unicode
import ./accounts { Account }
import ./advice
import ./clients { Client, Id }
import ./feedback
import ./filing
import ./log { Log }
import ./names { Name }
import ./refusals { refusal }
import ./reports
import ./rows { Numbered, Row }
import ./rules { Rules }

// The log's new text, and what to tell the person who changed it.
pub data Outcome { text: Text, message: Text }

// Adding the same row twice changes nothing, so a command that was interrupted can be run again.
pub fn add(firm: Rules, text: Str, typed: Row) -> Outcome {
  all = rows.parse(text)
  var book = Log(firm, all)
  var row = trimmed(typed)
  if log.is_unassigned(row) { row.account = account_cell(book, row) }

  if all.first_where(one => one.row == row) is some(same) {
    return Outcome { text, message: "That's already logged, in row {same.number}.\n" }
  }

  changed = rows.with_row(text, row)
  added = Numbered { number: rows.last_number(changed), row }
  book.add(added)
  logged = "Logged in row {added.number}.\n"
  (name, fact) = log.fact_in(firm, added) else return Outcome { text: changed, message: logged }

  // The rest looks at the account as it is with the new row. A refusal leaves the file as it was.
  client = book.client(row.client)
  account = client.account(name) else panic("the row is in the log")
  refusals.check_new_fact(client, firm, account, fact)

  // A waiver can't give its account a use for another paper.
  if fact is not :waiver(_) {
    unassigned = all.filter(
      one => clients.parse_id(one.row.client) == client.id and log.is_unassigned(one.row)
    )
    filing.check_earlier_papers(client, firm, account, unassigned)
  }

  Outcome { text: changed, message: logged + feedback.describe(client, firm, account, fact) }
}

// The cell stays empty for the account that's named after the issuer.
fn account_cell(book: Log, row: Row) -> Text {
  arrival = log.arrival_in(book.rules, row)
  account = filing.account_for(book.client(row.client), book.rules, arrival)
  if account.key == arrival.issuer.key { "" } else { account.text }
}

// Cells are trimmed when they're read, so this makes the row that's checked the one that's read
// back.
fn trimmed(row: Row) -> Row {
  Row {
    client: unicode.trim(row.client).lower_ascii(),
    entry: row.entry,
    what: unicode.trim(row.what),
    account: unicode.trim(row.account),
    issuer: unicode.trim(row.issuer),
    period: unicode.trim(row.period),
    note: unicode.trim(row.note),
  }
}

// `client` needn't be an id, so that a row which lacks one can be listed and undone.
pub fn rows_of(text: Str, client: Str) -> List<Numbered> {
  key = clients.key_of(client)
  found = rows.parse(text).filter(one => clients.key_of(one.row.client) == key)
  if found.is_empty() { fail log.no_client(client) }
  found
}

// The client has to be named too, so that a mistyped number can't change someone else's row.
fn numbered(theirs: [Numbered], client: Str, number: Int) -> Numbered {
  theirs.first_where(one => one.number == number)
    else fail refusal("row {number} isn't one of {client}'s")
}

// Names the account of papers that were logged without one. It only ever fills an empty cell.
pub fn assign(text: Str, client: Str, typed: Str, numbers: [Int]) -> Outcome {
  name = log.name_in("account", typed)
  account = name.text
  id = clients.parse_id(client) else fail log.no_client(client)
  theirs = rows_of(text, client)
  var blank = List<Size>()
  for number in numbers {
    target = numbered(theirs, client, number)
    if log.is_unassigned(target.row) {
      _ = blank.push_unique(target.number)
    } else if log.entry_of(target.row) != log.Entry.arrival or target.row.account != account {
      fail refusal("row {number} isn't a paper with no account")
    }
  }

  changed = rows.with_cells(text, blank, "account", account)
  after = rows_of(changed, client)
  assigned = reports.history(after.filter(one => numbers.has(one.number)))
  left = left_behind(id, theirs.filter(one => blank.has(one.number)), after, name)
  Outcome { text: changed, message: "Assigned to {account}:\n{assigned}{left}" }
}

// An event, a waiver or a switch stays in the account that papers leave, and only staff can say
// whose it is. `moved` has those papers as they were, and `after` has the client's rows now.
fn left_behind(id: Id, moved: [Numbered], after: [Numbered], to: Name) -> Text {
  by_account = after.group_by(one => log.account_of(one.row)?.key)
  var text = "", seen = Set.of([copy to.key])
  for paper in moved {
    from = log.account_of(paper.row) else continue
    if seen.has(from.key) { continue }
    seen.add(from.key)
    left = by_account.get(from.key) else continue
    if left.all(one => log.entry_of(one.row) == log.Entry.arrival) { continue }

    command = "papers rename {id} {advice.operands([from, to])}"
    text.add("Still under {from.text}:\n{reports.history(left)}")
    text.add("If all of these belong to {to.text} too, run `{command}`.\n")
  }

  text
}

// Writes `to` as the account of each of the client's rows that's in the account `from`.
pub fn rename(firm: Rules, text: Str, id: Str, from: Str, to: Str) -> Outcome {
  all = rows.parse(text)
  book = Log(firm, all)
  client = book.client(id)

  // A Name reads a tab or a line break as a space, but this cell is written as it was typed.
  cell = unicode.trim(to)
  if cell.is_empty() or cell.chars.any(c => c.is_unsafe_to_print()) {
    fail refusal("the new name is blank, or has a control character")
  }

  account = account_named(client, from)
  name = log.name_in("new name", cell)
  if client.account(name) is some(target) and target.name.key != account.name.key {
    refusals.check_join(account, target)
  }

  // A renamed paper has its account named for good, so nobody would be asked about it again.
  unassigned = account.arrivals.filter(paper => paper.unassigned_row is not none)
  doubts = client.rows_ever_in_doubt(unassigned, name, firm)
  if not doubts.is_empty() {
    fail refusal(
      "another account could own what's in {rows.describe(doubts)}. "
        + "First name each row's account with `papers assign`"
    )
  }

  renamed = log.renamed_rows(firm, all, client.id, account.name, cell)
  Outcome {
    text: rows.with_cells(text, renamed.map(one => one.number), "account", cell),
    message: "Renamed to {cell}:\n{reports.history(renamed)}",
  }
}

fn account_named(client: Client, typed: Str) -> read Account {
  if Name.of(typed) is some(name) and client.account(name) is some(account) { return account }
  fail refusals.no_account(client, typed)
}

// It doesn't load the log, so that bad rows can be undone one at a time.
pub fn undo(text: Str, client: Str, number: Int) -> Outcome {
  theirs = rows_of(text, client)
  target = numbered(theirs, client, number)
  if target.row.is_undone() {
    return Outcome { text, message: "Row {number} is already undone.\n" }
  }

  // The only row that others depend on is the one that adds their client.
  left = theirs.filter(one => one.number != number and not one.row.is_undone())
  if adds_client(target) and not left.any(adds_client) and left.first() is some(orphan) {
    fail refusal(
      "without row {number}, row {orphan.number} would be wrong: no client has the id \"{client}\""
    )
  }

  Outcome {
    text: rows.with_undone(text, target),
    message: "Undid this row:\n{reports.history([target])}",
  }
}

fn adds_client(one: Numbered) -> Bool {
  log.entry_of(one.row) == log.Entry.client and clients.parse_id(one.row.client) is not none
}

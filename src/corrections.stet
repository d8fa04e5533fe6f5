// Lists a client's rows, undoes one, or names the account of a paper. None of these loads the log,
// so they still work when it has a bad row.
import ./advice
import ./clients { Id }
import ./log
import ./names { Name }
import ./refusals { refusal }
import ./reports
import ./rows { Numbered, Outcome }

// `client` needn't be an id, so that a row which lacks one can be listed and undone.
pub fn rows_of(text: Str, client: Str) -> List<Numbered> {
  key = clients.key_of(client)
  found = rows.parse(text).filter(one => clients.key_of(one.row.client) == key)
  if found.is_empty() { fail log.no_client(client) }
  found
}

// The client has to be named too, so that a mistyped number can't change someone else's row.
fn numbered(theirs: [Numbered], client: Str, number: Int) -> Numbered {
  theirs.first_where(one => one.number == number)
    else fail refusal("row {number} isn't one of {client}'s")
}

pub fn undo(text: Str, client: Str, number: Int) -> Outcome {
  theirs = rows_of(text, client)
  target = numbered(theirs, client, number)
  if target.row.is_undone() {
    return Outcome { text, message: "Row {number} is already undone.\n" }
  }

  // The only row that others depend on is the one that adds their client.
  left = theirs.filter(one => one.number != number and not one.row.is_undone())
  if adds_client(target) and not left.any(adds_client) and left.first() is some(orphan) {
    fail refusal(
      "without row {number}, row {orphan.number} would be wrong: no client has the id \"{client}\""
    )
  }

  Outcome {
    text: rows.with_undone(text, target),
    message: "Undid this row:\n{reports.history([target])}",
  }
}

fn adds_client(one: Numbered) -> Bool {
  log.entry_of(one.row) == log.Entry.client and clients.parse_id(one.row.client) is not none
}

// Names the account of papers that were logged without one. It only ever fills an empty cell.
pub fn assign(text: Str, client: Str, typed: Str, numbers: [Int]) -> Outcome {
  name = log.name_in("account", typed)
  account = name.text
  id = clients.parse_id(client) else fail log.no_client(client)
  theirs = rows_of(text, client)
  var blank = List<Size>()
  for number in numbers {
    target = numbered(theirs, client, number)
    if log.is_unassigned(target.row) {
      _ = blank.push_unique(target.number)
    } else if log.entry_of(target.row) != log.Entry.arrival or target.row.account != account {
      fail refusal("row {number} isn't a paper with no account")
    }
  }

  changed = rows.with_cells(text, blank, "account", account)
  after = rows_of(changed, client)
  assigned = reports.history(after.filter(one => numbers.has(one.number)))
  left = left_behind(id, theirs.filter(one => blank.has(one.number)), after, name)
  Outcome { text: changed, message: "Assigned to {account}:\n{assigned}{left}" }
}

// An event, a waiver or a switch stays in the account that papers leave, and only staff can say
// whose it is. `moved` has those papers as they were, and `after` has the client's rows now.
fn left_behind(id: Id, moved: [Numbered], after: [Numbered], to: Name) -> Text {
  by_account = after.group_by(one => log.account_of(one.row)?.key)
  var text = "", seen = Set.of([copy to.key])
  for paper in moved {
    from = log.account_of(paper.row) else continue
    if seen.has(from.key) { continue }
    seen.add(from.key)
    left = by_account.get(from.key) else continue
    if left.all(one => log.entry_of(one.row) == log.Entry.arrival) { continue }

    command = "papers rename {id} {advice.operands([from, to])}"
    text.add("Still under {from.text}:\n{reports.history(left)}")
    text.add("If all of these belong to {to.text} too, run `{command}`.\n")
  }

  text
}

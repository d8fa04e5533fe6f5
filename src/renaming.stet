// Renames one of a client's accounts, or joins it to another.
import unicode
import ./accounts { Account }
import ./clients { Client }
import ./doubts
import ./log { Log }
import ./names { Name }
import ./refusals { refusal }
import ./reports
import ./rows { Outcome }
import ./rules { Rules }

// Writes `to` as the account of each of the client's rows that's in the account `from`.
pub fn rename(firm: Rules, text: Str, id: Str, from: Str, to: Str) -> Outcome {
  all = rows.parse(text)
  book = Log(firm, all)
  client = book.client(id)

  // A Name reads a tab or a line break as a space, but this cell is written as it was typed.
  cell = unicode.trim(to)
  if cell.is_empty() or cell.chars.any(c => c.is_unsafe_to_print()) {
    fail refusal("the new name is blank, or has a control character")
  }

  account = account_named(client, from)
  name = log.name_in("new name", cell)
  if client.account(name) is some(target) and target.name.key != account.name.key {
    refusals.check_join(account, target)
  }

  in_doubt = doubts.hidden_by_rename(client, firm, account, name)
  if not in_doubt.is_empty() {
    fail refusal(
      "another account could own what's in {rows.describe(in_doubt)}. "
        + "First name each row's account with `papers assign`"
    )
  }

  renamed = log.renamed_rows(firm, all, client.id, account.name, cell)
  Outcome {
    text: rows.with_cells(text, renamed.map(one => one.number), "account", cell),
    message: "Renamed to {cell}:\n{reports.history(renamed)}",
  }
}

fn account_named(client: Client, typed: Str) -> read Account {
  if Name.of(typed) is some(name) and client.account(name) is some(account) { return account }
  fail refusals.no_account(client, typed)
}

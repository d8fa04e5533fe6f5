// What staff read: one client's checklist, and where every file stands.
import time { Date }
import unicode
import ./accounts { Account }
import ./checklists { Item, Standing }
import ./clients { Client, Id }
import ./days { Span }
import ./doubts
import ./expectations
import ./log { Log }
import ./periods { Year }
import ./relevance { Extra }
import ./reviews
import ./rows { Numbered }
import ./rules { Rules }

pub fn checklist(client: Client, firm: Rules, year: Year) -> Text {
  title = "{client.name} ({client.id}), {year}"
  if client.has_left_by(year) { return "{title}: no longer a client\n" }

  review = reviews.review(client, firm, year)
  summary = match review.standing {
    :ready => "ready to start"
    :waiting => "waiting for {item_count(review.owed.size)}"
    :nothing_expected => "nothing is expected"
    :to_check => "to check, {rows.describe(review.rows_in_doubt)}"
  }

  lines = client.accounts.flat_map(account => account_lines(account, firm, year))
  "{title}: {summary}\n{checklist_table(lines)}"
}

fn item_count(count: Int) -> Text { count.with_noun("item", "items") }

// Returns one account's part of a checklist, which is empty if it has no lines.
pub fn account_table(account: Account, firm: Rules, year: Year) -> Text {
  checklist_table(account_lines(account, firm, year))
}

fn checklist_table(take lines: List<List<Text>>) -> Text {
  if lines.is_empty() { return "" }
  lines.insert(0, ["STATUS", "ACCOUNT", "PAPER", "ISSUER", "NOTE"])
  indented_table(lines)
}

fn account_lines(account: Account, firm: Rules, year: Year) -> List<List<Text>> {
  span = periods.days_of(year)
  items = checklists.items_of(account, firm.implications, span)
  items.map(item => item_line(account, item, span))
    + relevance.extras(account, items, span).map(extra => extra_line(account, extra))
}

fn item_line(account: Account, item: Item, year: Span) -> List<Text> {
  (status, note) = match item.status {
    :received => ("received", "")
    :waived => ("waived", waiver_reasons(account, item, year))
    :missing(_) => ("MISSING", why_expected(item))
    :gaps(spans) => ("MISSING", spans.map(periods.describe).join("; "))
  }

  [status, item.account, item.paper.kind.name, item.paper.issuer?.text else "(any)", note]
}

fn why_expected(item: Item) -> Text {
  match item.paper.reason {
    :supplied => "supplied in an earlier year"
    :event(event) => "{event.what.name} on {Date.from_day_number(event.day)}"
    :switch(day) => "switch on {Date.from_day_number(day)}"
    :implied_by(kind) => "implied by {kind.name}"
  }
}

fn waiver_reasons(account: Account, item: Item, year: Span) -> Text {
  var reasons = List<Text>()
  for waiver in account.waivers {
    is_this_year = waiver.period.first <= year.last and waiver.period.last >= year.first
    if is_this_year and checklists.is_waiver_of(waiver, item.paper) {
      _ = reasons.push_unique(waiver.reason)
    }
  }

  reasons.join("; ")
}

fn extra_line(account: Account, extra: Extra) -> List<Text> {
  note = match extra.cause {
    :account_closed => "the account is closed"
    :issuer_switched => "the issuer was switched"
  }

  ["extra", account.name.text, extra.kind.name, extra.issuer.text, note]
}

table heading(standing: Standing) -> Str {
  :ready            => "Ready to start"
  :waiting          => "Waiting"
  :nothing_expected => "Nothing expected"
  :to_check         => "To check"
}

// Where one client's file stands, how many items they owe, and which rows are in doubt.
data File { id: Id, name: Text, standing: Standing, owed: Size, rows_in_doubt: List<Size> }

// Returns a file for each client who hasn't left.
fn files(book: Log, year: Year) -> List<File> {
  spec span = periods.days_of(year)
  spec implications = book.rules.implications

  claim every id, client in book.clients {
    result.count(file => file.id == id) == if client.has_left_by(year) { 0 } else { 1 }
  }

  claim every file in result { book.clients.get(file.id)?.name == file.name }

  // A file is ready exactly when it expects some paper, and each that it expects is settled. If
  // one isn't, it's either to be checked or waiting, and only then does its client get a letter.
  claim every _, client in book.clients {
    expects_any = any account in client.accounts {
      not expectations.expected(account, implications, span).is_empty()
    }

    lacks_none = every account in client.accounts {
      every paper in expectations.expected(account, implications, span) {
        checklists.is_settled(account, paper, span)
      }
    }

    has_doubt = any row: Size { doubts.is_in_doubt(client, row, book.rules, span) }
    every file in result {
      if file.id == client.id {
        (file.standing is :ready) == (expects_any and lacks_none)
          and (file.standing is :waiting) == (not lacks_none and not has_doubt)
          and (file.standing is :to_check) == has_doubt
      }
    }
  }

  // Staff are pointed to each row that's in doubt, and to no other.
  claim every _, client in book.clients {
    every file in result {
      if file.id == client.id {
        every row: Size {
          file.rows_in_doubt.has(row) == doubts.is_in_doubt(client, row, book.rules, span)
        }
      }
    }
  }

  var found = List<File>()
  for _, client in book.clients {
    if client.has_left_by(year) { continue }
    review = reviews.review(client, book.rules, year)
    found.push(File {
      id: client.id,
      name: client.name,
      standing: review.standing,
      owed: review.owed.size,
      rows_in_doubt: review.rows_in_doubt,
    })
  }

  found
}

// Returns the lines that go under one heading.
fn lines_for(all: [File], standing: Standing) -> List<List<Text>> {
  claim result.size == all.count(file => file.standing == standing)
  claim every id: Text {
    (any line in result { line.first() == id })
      == any file in all { file.id == id and file.standing == standing }
  }

  all.filter(file => file.standing == standing).map(file => {
    var line: List<Text> = [file.id, file.name]
    if standing is :waiting { line.push(item_count(file.owed)) }
    if standing is :to_check { line.push(rows.describe(file.rows_in_doubt)) }
    line
  })
}

pub fn status(book: Log, year: Year) -> Text {
  all = files(book, year)
  var text = if all.any(file => file.standing is :ready) {
    ""
  } else {
    "No file is ready to start.\n"
  }

  for standing in Standing.all {
    lines = lines_for(all, standing)
    if lines.is_empty() { continue }
    text.add("{heading(standing)} ({lines.size}):\n{indented_table(lines.sorted())}")
    if standing is :to_check { text.add("Name each row's account with `papers assign`.\n") }
  }

  text
}

pub fn history(all: [Numbered]) -> Text {
  var lines: List<List<Text>> = [["ROW", "ENTRY", "WHAT", "ACCOUNT", "ISSUER", "PERIOD", "NOTE"]]
  for one in all {
    row = one.row
    lines.push(["{one.number}", row.entry, row.what, row.account, row.issuer, row.period, row.note])
  }

  indented_table(lines)
}

fn indented_table(lines: [List<Text>]) -> Text {
  unicode.format_table(lines, []).lines().map(line => "  {line.trim_end()}\n").join("")
}

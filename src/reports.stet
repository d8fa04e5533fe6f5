// What staff read: one client's checklist, and where every file stands.
import time { Date }
import unicode
import ./accounts { Account, Arrival }
import ./checklists { Item, Standing }
import ./clients { Client }
import ./days { Span }
import ./expectations
import ./log { Log }
import ./periods { Year }
import ./rows { Numbered }
import ./rules { Rules }

pub fn checklist(client: Client, firm: Rules, year: Year) -> Text {
  title = "{client.name} ({client.id}), {year}"
  if client.has_left_by(year) { return "{title}: no longer a client\n" }

  items = client.checklist(firm, year)
  summary = match checklists.standing(items) {
    :ready => "ready to start"
    :waiting => "waiting for {owed_count(items)}"
    :nothing_expected => "nothing is expected"
  }

  "{title}: {summary}\n{table_of(client.accounts, firm, year)}"
}

fn owed_count(items: [Item]) -> Text { checklists.owed(items).size.with_noun("item", "items") }

// Has a line for each of these accounts' items.
pub fn table_of(all: [Account], firm: Rules, year: Year) -> Text {
  span = periods.days_of(year)
  var lines = List<List<Text>>()
  for account in all {
    for item in checklists.items_of(account, firm.implications, span) {
      lines.push(item_line(account, item, span))
    }

    lines.append(late_lines(account, span))
  }

  if lines.is_empty() { return "" }
  lines.insert(0, ["STATUS", "ACCOUNT", "PAPER", "ISSUER", "NOTE"])
  indented_table(lines)
}

fn item_line(account: Account, item: Item, year: Span) -> List<Text> {
  (status, note) = match item.status {
    :received => ("received", "")
    :waived => ("waived", waiver_reasons(account, item, year))
    :missing => ("MISSING", why_expected(item))
    :gaps(spans) => ("MISSING", spans.map(periods.describe).join("; "))
  }

  [status, item.account, item.paper.kind.name, item.paper.issuer?.text else "(any)", note]
}

fn why_expected(item: Item) -> Text {
  match item.paper.reason {
    :supplied => "supplied in an earlier year"
    :event(event) => "{event.what.name} on {Date.from_day_number(event.day)}"
    :implied_by(kind) => "implied by {kind.name}"
  }
}

fn waiver_reasons(account: Account, item: Item, year: Span) -> Text {
  var reasons = List<Text>()
  for waiver in account.waivers {
    is_this_year = waiver.period.first <= year.last and waiver.period.last >= year.first
    if is_this_year and checklists.is_waiver_of(waiver, item.paper) {
      _ = reasons.push_unique(waiver.reason)
    }
  }

  reasons.join("; ")
}

// A closed account expects nothing, but whoever prepares the return should know what came for it.
fn late_lines(account: Account, year: Span) -> List<List<Text>> {
  if not account.unclosed_days(year).is_empty() { return [] }
  account.arrivals.filter(arrival => is_for(arrival, year)).map(arrival => {
    line: List<Text> = [
      "extra",
      account.name.text,
      arrival.kind.name,
      arrival.issuer.text,
      "the account is closed",
    ]
    line
  })
}

// A last statement that only runs on into the year doesn't count.
fn is_for(arrival: Arrival, year: Span) -> Bool {
  if arrival.kind.cadence is :day_for_day { return year.has(arrival.period.first) }
  expectations.counts_for(arrival.period, year)
}

table heading(standing: Standing) -> Str {
  :ready            => "Ready to start"
  :waiting          => "Waiting"
  :nothing_expected => "Nothing expected"
}

pub fn status(book: Log, year: Year) -> Text {
  var groups = Map<Standing, List<List<Text>>>()
  for _, client in book.clients {
    if client.has_left_by(year) { continue }
    items = client.checklist(book.rules, year)
    standing = checklists.standing(items)
    var line: List<Text> = [client.id, client.name]
    if standing is :waiting { line.push(owed_count(items)) }
    groups.get_or_insert(standing, []).push(line)
  }

  var text = if groups.has(:ready) { "" } else { "No file is ready to start.\n" }
  for standing in Standing.all {
    lines = groups.get(standing) else continue
    text.add("{heading(standing)} ({lines.size}):\n{indented_table(lines.sorted())}")
  }

  text
}

pub fn history(all: [Numbered]) -> Text {
  var lines: List<List<Text>> = [["ROW", "ENTRY", "WHAT", "ACCOUNT", "ISSUER", "PERIOD", "NOTE"]]
  for one in all {
    row = one.row
    lines.push(["{one.number}", row.entry, row.what, row.account, row.issuer, row.period, row.note])
  }

  indented_table(lines)
}

fn indented_table(lines: [List<Text>]) -> Text {
  unicode.format_table(lines, []).lines().map(line => "  {line.trim_end()}\n").join("")
}

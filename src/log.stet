// Turns the log's rows into clients and their accounts, and refuses any row that makes no sense.
import ./accounts { Arrival, Event, Fact, Waiver }
import ./clients { Client }
import ./names { Name }
import ./periods
import ./rows { BadRow, Numbered, Row }
import ./rules { Kind, Rules }

// The words that can be in the column `entry`.
pub type Entry = client | departure | arrival | event | waiver

pub data Refusal { message: Text }

pub fn refusal(take message: Text) -> Refusal { Refusal { message } }

pub type Log { pub readonly rules: Rules, pub readonly clients: Map<Text, Client> = Map() }
  // Each client is kept under their own id, so no two share one, or a request's file.
  claim every id, client in @clients { client.id == id }

// Clients are added first, so that the rows can be in any order.
pub fn Log.new(take firm: Rules, all: [Numbered]) -> Log {
  var log = Log { rules: firm }
  for is_client in [true, false] {
    for one in all {
      if one.row.is_undone() or (entry_of(one.row) == Entry.client) != is_client { continue }
      log.add(one.row) catch e { fail BadRow { number: one.number, message: e.message } }
    }
  }

  log
}

pub fn entry_of(row: Row) -> Entry? { Entry.from_name(row.entry.lower_ascii()) }

pub fn Log.add(edit self, row: Row) {
  entry = entry_of(row) else fail refusal(
    "the entry \"{row.entry}\" isn't one of {Entry.all.map(one => one.name).join(", ")}"
  )

  match entry {
    :client => @add_client(row)
    :departure => @add_departure(row)
    :arrival | :event | :waiver => {
      (account, fact) = @fact_in(row) else panic("these entries are facts")
      edit client = @clients[@client(row.client).id]
      client.add(account, fact)
    }
  }
}

fn Log.add_client(edit self, row: Row) {
  id = clients.parse_id(row.client)
    else fail refusal("a client's id is up to 100 letters, digits and hyphens, such as lee-ann")

  if @clients.get(id) is some(other) { fail refusal("the id {id} belongs to {other.name}") }
  @clients[id] = Client(id, name_in("client's name", row.what).text)
}

fn Log.add_departure(edit self, row: Row) {
  year = periods.parse_year(row.period) else fail refusal("\"{row.period}\" isn't a year")
  edit client = @clients[@client(row.client).id]
  if client.last_year is some(last) { fail refusal("{client.id}'s last year is already {last}") }
  client.last_year = year
}

// Returns what the row says, and of which account, or none if it isn't about an account.
pub fn Log.fact_in(self, row: Row) -> (Name, Fact)? {
  fact: Fact = match try entry_of(row) {
    :client | :departure => return none
    :arrival => :arrival(@arrival_in(row))
    :event => :event(@event_in(row))
    :waiver => :waiver(@waiver_in(row))
  }

  // An arrival with no account belongs to one that's named after its issuer.
  if fact is :arrival(arrival) and row.account.is_empty() { return (copy arrival.issuer, fact) }
  (name_in("account", row.account), fact)
}

pub fn Log.arrival_in(self, row: Row) -> Arrival {
  Arrival {
    kind: @kind(row.what),
    issuer: name_in("issuer", row.issuer),
    period: periods.parse(row.period) else fail not_a_period(row.period),
  }
}

fn Log.event_in(self, row: Row) -> Event {
  what = @rules.event(row.what) else {
    known = @rules.events.map((_, one) => one.name).join(", ")
    fail refusal("rules.txt has no event \"{row.what}\". It has {known}")
  }

  day = periods.parse_day(row.period)
    else fail refusal("\"{row.period}\" isn't a date such as 2026-03-15")
  Event { what, day }
}

fn Log.waiver_in(self, row: Row) -> Waiver {
  Waiver {
    kind: @kind(row.what),
    issuer: if row.issuer.is_empty() { none } else { name_in("issuer", row.issuer) },
    period: periods.parse_open_ended(row.period) else fail not_a_period(row.period),
    reason: name_in("reason", row.note).text,
  }
}

pub fn Log.client(self, typed: Str) -> read Client {
  if clients.parse_id(typed) is some(id) and @clients.get(id) is some(client) { return client }
  fail refusal("no client has the id \"{typed}\"")
}

fn Log.kind(self, typed: Str) -> Kind {
  @rules.kind(typed) else {
    known = @rules.kinds.map((_, one) => one.name).join(", ")
    fail refusal("rules.txt has no paper \"{typed}\". It has {known}")
  }
}

fn name_in(column: Str, typed: Str) -> Name {
  Name.of(typed) else fail refusal("the {column} is blank, or has a control character")
}

fn not_a_period(typed: Str) -> Refusal {
  refusal("\"{typed}\" isn't a period such as 2026, 2026-Q1, 2026-03 or 2026-03-15..2026-04-14")
}

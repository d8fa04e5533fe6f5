// Turns the log's rows into clients and their accounts, and refuses any row that makes no sense.
import ./accounts { Arrival, Event, Fact, Switch, Waiver }
import ./clients { Client }
import ./days { Day }
import ./names { Name }
import ./periods { Year }
import ./refusals { Refusal, refusal }
import ./rows { BadRow, Numbered, Row }
import ./rules { Kind, Rules }

// The words that can be in the column `entry`.
pub type Entry = client | departure | arrival | event | waiver | switch

pub type Log {
  pub readonly rules: Rules,
  pub readonly clients: Map<Text, Client> = Map(),
  undone_ids: Set<clients.Id>,
}
  // Each client is kept under their own id, so no two share one, or a request's file.
  claim every id, client in @clients { client.id == id }

// What a row can say of the client with some id. An account is given by its name's key.
type Statement =
  | client(id: Text)
  | last_year(id: Text, year: Year)
  | fact(id: Text, account: Text, fact: Fact)

spec fn Log.has(self, statement: Statement) -> Bool {
  match statement {
    :client(id) => @clients.has(id)
    :last_year(id, year) => @clients.get(id) is some(client) and client.last_year == year
    :fact(id, account, fact) => @clients.get(id) is some(client) and client.has(account, fact)
  }
}

spec fn says(firm: Rules, one: Numbered, statement: Statement) -> Bool {
  opaque
  row = one.row
  match statement {
    :client(id) => clients.parse_id(row.client) == id and entry_of(row) == Entry.client
    :last_year(id, year) => clients.parse_id(row.client) == id
      and entry_of(row) == Entry.departure
      and periods.parse_year(row.period) == year
    :fact(id, account, fact) => clients.parse_id(row.client) == id
      and fact_in(firm, one) returns some((name, given))
      and name.key == account
      and given == fact
  }
}

// Clients are added first, so that the rows can be in any order.
pub fn Log.new(take firm: Rules, all: [Numbered]) -> Log {
  // It has all that the rows say, apart from those that are undone, and nothing else.
  claim if succeeds {
    identical(result.rules, old firm) and every statement: Statement {
      result.has(statement) == any one in all {
        not one.row.is_undone() and says(result.rules, one, statement)
      }
    }
  }

  undone_ids = Set.of(
    all.filter(one => one.row.is_undone()).filter_map(one => clients.parse_id(one.row.client))
  )
  var log = Log { rules: firm, undone_ids }
  log.add_rows(all, are_clients: true)
  log.add_rows(all, are_clients: false)
  log
}

// Adds the rows that add a client, or else all of the others.
fn Log.add_rows(edit self, all: [Numbered], are_clients: Bool) {
  claim identical(@rules, old @rules)
  claim if succeeds {
    every statement: Statement {
      @has(statement)
        == ((old self).has(statement) or any one in all {
          is_in_pass(one.row, are_clients) and says(old @rules, one, statement)
        })
    }
  }

  for one in all {
    if not is_in_pass(one.row, are_clients) { continue }
    @add(one) catch e { fail BadRow { number: one.number, message: e.message } }
  }
}

fn is_in_pass(row: Row, are_clients: Bool) -> Bool {
  not row.is_undone() and (entry_of(row) == Entry.client) == are_clients
}

pub fn entry_of(row: Row) -> Entry? { Entry.from_name(row.entry.lower_ascii()) }

// Whether the row is a paper that nobody has named an account for, and that isn't undone.
pub fn is_unassigned(row: Row) -> Bool { entry_of(row) == Entry.arrival and row.account.is_empty() }

// Returns the account that the row is under, even if its other cells are bad. A paper with no
// account is under its issuer's name.
pub fn account_of(row: Row) -> Name? {
  if (try entry_of(row)) is :client | :departure { return none }
  Name.of(if is_unassigned(row) { row.issuer } else { row.account })
}

pub fn Log.add(edit self, added: Numbered) {
  claim identical(@rules, old @rules)

  claim if succeeds {
    every statement: Statement {
      @has(statement) == ((old self).has(statement) or says(@rules, added, statement))
    }
  }

  if added.is_ragged {
    fail refusal("it has a different number of cells than the header")
  }

  row = added.row
  entry = entry_of(row) else fail refusal(
    "the entry \"{row.entry}\" isn't one of {Entry.all.map(one => one.name).join(", ")}"
  )

  match entry {
    :client => @add_client(row)
    :departure => @add_departure(row)
    :arrival | :event | :waiver | :switch => {
      (account, fact) = fact_in(@rules, added) else panic("these entries are facts")
      edit client = @clients[@client(row.client).id]
      if fact is :switch(switch) and client.account(account) is some(logged) {
        refusals.check_same_day(logged, switch)
      }

      client.add(account, fact)
    }
  }
}

fn Log.add_client(edit self, row: Row) {
  id = clients.parse_id(row.client)
    else fail refusal("a client's id is up to 100 letters, digits and hyphens, such as lee-ann")

  if @clients.get(id) is some(other) { fail refusal("the id {id} belongs to {other.name}") }
  @clients[id] = Client(id, name_in("client's name", row.what).text)
}

fn Log.add_departure(edit self, row: Row) {
  year = periods.parse_year(row.period) else fail refusal("\"{row.period}\" isn't a year")
  edit client = @clients[@client(row.client).id]
  if client.last_year is some(last) { fail refusal("{client.id}'s last year is already {last}") }
  client.last_year = year
}

// Returns what the row says, and of which account, or none if it isn't about an account.
pub fn fact_in(firm: Rules, one: Numbered) -> (Name, Fact)? {
  Numbered { number, row, .. } = one

  fact: Fact = match try entry_of(row) {
    :client | :departure => return none
    :arrival => :arrival(Arrival {
      ..arrival_in(firm, row),
      unassigned_row: if is_unassigned(row) { number } else { none },
    })
    :event => :event(event_in(firm, row, number))
    :waiver => :waiver(waiver_in(firm, row))
    :switch => :switch(switch_in(firm, row, number))
  }

  (account_of(row) else fail not_a_name("account"), fact)
}

// Whether the log has this row's fact under the client's account whose name has this key.
spec fn is_under(firm: Rules, one: Numbered, id: Text, key: Text) -> Bool {
  not one.row.is_undone() and any fact: Fact { says(firm, one, :fact(id, key, fact)) }
}

// Returns the rows of one of a client's accounts, each with `to` as its account.
pub fn renamed_rows(firm: Rules, all: [Numbered], id: Text, from: Name, to: Str) -> List<Numbered> {
  // It has every row of the account, and none of another account or client, or that's undone.
  claim if succeeds {
    every row: Numbered {
      result.has(row) == any one in all {
        is_under(firm, one, id, from.key)
          and row == Numbered { ..one, row: Row { ..one.row, account: to } }
      }
    }
  }

  var found = List<Numbered>()
  for one in all {
    if one.row.is_undone() or clients.parse_id(one.row.client) != id { continue }
    if fact_in(firm, one) is some((name, _)) and name.key == from.key {
      found.push(one.with_account(to))
    }
  }

  found
}

// A renamed row says just what it did, and only of the new account. A paper then counts as
// assigned.
pub proof fn a_renamed_row_keeps_its_fact(firm: Rules, one: Numbered, to: Str) {
  require not to.is_empty()

  claim if Name.of(to) is some(name) and fact_in(firm, one) returns some((_, fact)) {
    fact_in(firm, one.with_account(to)) returns some((new_name, new_fact))
      and new_name == name
      and if fact is :arrival(paper) {
        new_fact == :arrival(Arrival { ..paper, unassigned_row: none })
      } else {
        new_fact == fact
      }
  }
}

pub fn arrival_in(firm: Rules, row: Row) -> Arrival {
  Arrival {
    kind: kind_in(firm, row.what),
    issuer: name_in("issuer", row.issuer),
    period: periods.parse(row.period) else fail not_a_period(row.period),
  }
}

fn event_in(firm: Rules, row: Row, number: Size) -> Event {
  what = firm.event(row.what) else {
    known = firm.events.map((_, one) => one.name).join(", ")
    fail refusal("rules.txt has no event \"{row.what}\". It has {known}")
  }

  Event { what, day: day_in(row.period), row: number }
}

fn switch_in(firm: Rules, row: Row, number: Size) -> Switch {
  kind = kind_in(firm, row.what)
  from = name_in("old issuer", row.note)
  to = name_in("new issuer", row.issuer)
  if kind.cadence is :once {
    fail refusal("{kind.name} comes only once, so it can't be switched")
  }

  if from.key == to.key {
    fail refusal("the old and the new issuer are both {to.text}")
  }

  Switch { kind, from, to, day: day_in(row.period), row: number }
}

fn waiver_in(firm: Rules, row: Row) -> Waiver {
  Waiver {
    kind: kind_in(firm, row.what),
    issuer: if row.issuer.is_empty() { none } else { name_in("issuer", row.issuer) },
    period: periods.parse_open_ended(row.period) else fail not_a_period(row.period),
    reason: name_in("reason", row.note).text,
  }
}

pub fn Log.client(self, typed: Str) -> read Client {
  if clients.parse_id(typed) is some(id) and @clients.get(id) is some(client) { return client }
  fail no_client(typed)
}

pub fn no_client(typed: Str) -> Refusal { refusal("no client has the id \"{typed}\"") }

// Whether this is a client's id, or was until they were undone.
pub fn Log.has_used(self, id: Str) -> Bool { @clients.has(id) or @undone_ids.has(id) }

fn kind_in(firm: Rules, typed: Str) -> Kind {
  firm.kind(typed) else {
    known = firm.kinds.map((_, one) => one.name).join(", ")
    fail refusal("rules.txt has no paper \"{typed}\". It has {known}")
  }
}

fn day_in(typed: Str) -> Day {
  periods.parse_day(typed) else fail refusal("\"{typed}\" isn't a date such as 2026-03-15")
}

pub fn name_in(column: Str, typed: Str) -> Name { Name.of(typed) else fail not_a_name(column) }

fn not_a_name(column: Str) -> Refusal {
  refusal("the {column} is blank, or has a control character")
}

fn not_a_period(typed: Str) -> Refusal {
  refusal("\"{typed}\" isn't a period such as 2026, 2026-Q1, 2026-03 or 2026-03-15..2026-04-14")
}

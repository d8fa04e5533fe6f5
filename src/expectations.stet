// Which papers an account calls for in a year.
import ./accounts { Account, Arrival, Event }
import ./days { Day, Span, covers }
import ./names { Name }
import ./rules { Implication, Kind }

// Why a kind of paper is expected. If there are several reasons, this is the first that applies.
pub type Reason = supplied | event(Event) | implied_by(Kind)

// If there's no issuer, none is known yet, and a paper from any will do.
pub data Expected { kind: Kind, issuer: Name?, reason: Reason, needed: List<Span> }

// Whether one paper for `period` is the one for `year`. A fiscal year counts where it ends.
pub fn counts_for(period: Span, year: Span) -> Bool {
  claim result == (year.has(period.last) or (period.has(year.first) and period.has(year.last)))

  period.last >= year.first and (period.last <= year.last or period.first <= year.first)
}

// Whether this arrival shows that its paper is to be expected in `year`.
pub fn carries_into(arrival: Arrival, year: Span) -> Bool {
  // A recurring paper from any earlier year carries over, and nothing carries back.
  claim if arrival.kind.cadence is not :once and arrival.period.last < year.first { result }
  claim if arrival.period.first > year.last { not result }

  match arrival.kind.cadence {
    :once => counts_for(arrival.period, year)
    :yearly => arrival.period.last < year.first or counts_for(arrival.period, year)
    :day_for_day => arrival.period.first <= year.last
  }
}

// Whether an event on `day` that needs `kind` calls for it in `year`.
fn calls_for(day: Day, kind: Kind, year: Span) -> Bool {
  claim result == if kind.cadence is :once { year.has(day) } else { day <= year.last }

  day <= year.last and (day >= year.first or kind.cadence is not :once)
}

pub fn expected(account: Account, implications: [Implication], year: Span) -> List<Expected> {
  unclosed = account.unclosed_days(year)
  opening = account.opening_day()

  // Days before the opening aren't needed, except for kinds that the log shows were due before it.
  // Otherwise an opening under a name that's already in use would hide the older account's gaps.
  older = if opening is some(day) {
    kinds_due(logged_before(account, day), implications, year)
  } else {
    Map()
  }

  var found = List<Expected>()
  for kind, reason in kinds_due(account, implications, year) {
    needed = if opening is some(day) and not older.has(kind) {
      days.starting(unclosed, day)
    } else {
      copy unclosed
    }

    if needed.is_empty() { continue }

    issuers = issuers_of(account, kind, year)
    if issuers.is_empty() { found.push(Expected { kind, issuer: none, reason, needed }) }
    for _, issuer in issuers { found.push(Expected { kind, issuer, reason, needed }) }
  }

  found
}

fn logged_before(account: Account, day: Day) -> Account {
  Account {
    name: account.name,
    arrivals: account.arrivals.filter(arrival => arrival.period.last < day),
    events: account.events.filter(event => event.day < day),
  }
}

// Returns the kinds that papers, events and rules call for, whether or not the account is open.
fn kinds_due(account: Account, implications: [Implication], year: Span) -> Map<Kind, Reason> {
  var kinds = Map<Kind, Reason>()
  for arrival in account.arrivals {
    if carries_into(arrival, year) { kinds[arrival.kind] = :supplied }
  }

  for event in account.events {
    for kind in event.what.needs {
      if calls_for(event.day, kind, year) and not kinds.has(kind) { kinds[kind] = :event(event) }
    }
  }

  // Each pass adds a kind, so this ends even if the rules form a cycle.
  loop {
    rule = implications.first_where(one => kinds.has(one.premise) and not kinds.has(one.conclusion))
      else return kinds

    kinds[rule.conclusion] = :implied_by(rule.premise)
  }
}

// Returns each issuer by its key, as it was first spelled.
fn issuers_of(account: Account, kind: Kind, year: Span) -> Map<Text, Name> {
  var issuers = Map<Text, Name>()
  for arrival in account.arrivals {
    if arrival.kind == kind
        and carries_into(arrival, year)
        and not issuers.has(arrival.issuer.key) {
      issuers[arrival.issuer.key] = arrival.issuer
    }
  }

  issuers
}

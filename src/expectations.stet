// Which papers an account calls for in a year.
import ./accounts { Account, Arrival }
import ./days { Span, covers }
import ./names { Name }
import ./rules { Kind }

// If there's no issuer, none is known yet, and a paper from any will do.
pub data Expected { kind: Kind, issuer: Name?, needed: List<Span> }

// Whether one paper for `period` is the one for `year`. A fiscal year counts where it ends.
pub fn counts_for(period: Span, year: Span) -> Bool {
  claim result == (year.has(period.last) or (period.has(year.first) and period.has(year.last)))

  period.last >= year.first and (period.last <= year.last or period.first <= year.first)
}

// Whether this arrival shows that its paper is to be expected in `year`.
pub fn carries_into(arrival: Arrival, year: Span) -> Bool {
  // A recurring paper from any earlier year carries over, and nothing carries back.
  claim if arrival.kind.cadence is not :once and arrival.period.last < year.first { result }
  claim if arrival.period.first > year.last { not result }

  match arrival.kind.cadence {
    :once => counts_for(arrival.period, year)
    :yearly => arrival.period.last < year.first or counts_for(arrival.period, year)
    :day_for_day => arrival.period.first <= year.last
  }
}

pub fn expected(account: Account, year: Span) -> List<Expected> {
  needed = account.unclosed_days(year)
  if needed.is_empty() { return [] }

  var kinds = Set<Kind>()
  for arrival in account.arrivals {
    if carries_into(arrival, year) { _ = kinds.add(arrival.kind) }
  }

  var found = List<Expected>()
  for kind in kinds {
    for _, issuer in issuers_of(account, kind, year) {
      found.push(Expected { kind, issuer, needed })
    }
  }

  found
}

// Returns each issuer by its key, as it was first spelled.
fn issuers_of(account: Account, kind: Kind, year: Span) -> Map<Text, Name> {
  var issuers = Map<Text, Name>()
  for arrival in account.arrivals {
    if arrival.kind == kind
        and carries_into(arrival, year)
        and not issuers.has(arrival.issuer.key) {
      issuers[arrival.issuer.key] = arrival.issuer
    }
  }

  issuers
}

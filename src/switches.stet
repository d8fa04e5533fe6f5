// Follows one kind of an account's papers from one issuer to the next.
import ./accounts { Account, Switch }
import ./days { Day, Span }
import ./names { Name }
import ./rules { Kind }

// Returns the days of `year` that switches take from this issuer, and perhaps some earlier ones.
pub fn days_taken(account: Account, kind: Kind, issuer: Name, year: Span) -> List<Span> {
  var taken = List<Span>()
  for switch in account.switches {
    if switch.stops(kind, issuer) {
      last = day_before_restart(account, switch, year.last)
      if switch.day <= last { taken.push(Span { first: switch.day, last }) }
    }

    if switch.starts(kind, issuer) and year.first < switch.day and is_debut(account, switch) {
      taken.push(Span { first: year.first, last: switch.day - 1 })
    }
  }

  taken
}

// Returns `limit` if no switch has gone back to the old issuer by then.
fn day_before_restart(account: Account, stop: Switch, limit: Day) -> Int {
  var last: Int = limit
  for switch in account.switches {
    if switch.starts(stop.kind, stop.from) and stop.day <= switch.day <= last {
      last = switch.day - 1
    }
  }

  last
}

// Whether no earlier switch or paper shows that the account already had the new issuer.
fn is_debut(account: Account, start: Switch) -> Bool {
  Switch { kind, to, day, .. } = start
  not account.switches.any(
    one => (one.stops(kind, to) and one.day <= day) or (one.starts(kind, to) and one.day < day)
  )
    and not account.arrivals.any(
      one => one.kind == kind and one.issuer.key == to.key and one.period.last < day
    )
}

// Whether the switch calls for this issuer's paper in `year`, even if they have never sent one.
pub fn calls_on(switch: Switch, kind: Kind, issuer: Name, year: Span) -> Bool {
  (switch.stops(kind, issuer) and year.has(switch.day - 1))
    or (switch.starts(kind, issuer) and switch.day <= year.last)
}

// Whether the switch calls on either of its issuers in `year`.
pub fn bears_on(switch: Switch, year: Span) -> Bool { switch.day - 1 <= year.last }

// Returns the day of the earliest switch that calls on this issuer in `year`.
pub fn first_call(account: Account, kind: Kind, issuer: Name, year: Span) -> Day? {
  account.switches.filter(one => calls_on(one, kind, issuer, year)).map(one => one.day).min()
}

// Whether the two would have an issuer both start and stop on one day.
fn is_same_day_clash(a: Switch, b: Switch) -> Bool {
  a.day == b.day and (a.starts(b.kind, b.from) or a.stops(b.kind, b.to))
}

// Returns the lowest in row of the switches that clash with this one on its own day.
pub fn first_same_day_clash(account: Account, switch: Switch) -> Switch? {
  account.switches.filter(other => is_same_day_clash(other, switch)).min_by(other => other.row)
}

// Whether the two would stop one issuer on different days, with no switch back to it between.
fn is_double_stop(account: Account, a: Switch, b: Switch) -> Bool {
  a.stops(b.kind, b.from)
    and a.day != b.day
    and not account.switches.any(
      one => one.starts(b.kind, b.from) and min(a.day, b.day) < one.day < max(a.day, b.day)
    )
}

// Returns the lowest in row of the switches that would stop this one's old issuer a second time.
pub fn first_double_stop(account: Account, switch: Switch) -> Switch? {
  account.switches
    .filter(other => is_double_stop(account, other, switch))
    .min_by(other => other.row)
}

// Returns each issuer that the account's papers and other switches name for this switch's kind.
pub fn known_issuers(account: Account, switch: Switch) -> Map<Text, Name> {
  var known = Map<Text, Name>()
  for arrival in account.arrivals {
    if arrival.kind == switch.kind { _ = known.get_or_insert(arrival.issuer.key, arrival.issuer) }
  }

  for other in account.switches {
    if other.kind != switch.kind or other.row == switch.row { continue }
    for issuer in [other.from, other.to] { _ = known.get_or_insert(issuer.key, issuer) }
  }

  known
}

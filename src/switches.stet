// Follows one kind of an account's papers from one issuer to the next.
import ./accounts { Account, Switch }
import ./days { Day, Span, covers }
import ./names { Name }
import ./rules { Kind }

// An issuer loses the days from a switch that stops it, until one that starts it again.
spec fn is_stopped_by(account: Account, stop: Switch, day: Int) -> Bool {
  stop.day <= day and every start in account.switches {
    not (start.kind == stop.kind and start.to.key == stop.from.key and stop.day <= start.day <= day)
  }
}

// Whether no earlier switch or paper shows that the account already had the new issuer.
spec fn is_first_sign(account: Account, start: Switch) -> Bool {
  (every other in account.switches {
    if other.kind == start.kind {
      (other.from.key != start.to.key or other.day > start.day)
        and (other.to.key != start.to.key or other.day >= start.day)
    }
  })
    and every paper in account.arrivals {
      if paper.kind == start.kind and paper.issuer.key == start.to.key {
        paper.period.last >= start.day
      }
    }
}

// Whether a switch takes this day from the issuer whose name has this key.
pub spec fn is_taken(account: Account, kind: Kind, key: Str, day: Int) -> Bool {
  opaque
  any switch in account.switches {
    switch.kind == kind
      and ((switch.from.key == key and is_stopped_by(account, switch, day))
        or (switch.to.key == key and day < switch.day and is_first_sign(account, switch)))
  }
}

// Returns the days of `year` that switches take from this issuer, and perhaps some of other years.
pub fn days_taken(account: Account, kind: Kind, issuer: Name, year: Span) -> List<Span> {
  claim every day: Int {
    if year.has(day) {
      covers(result, day) == is_taken(account, kind, issuer.key, day)
    }
  }

  var taken = List<Span>()
  for switch in account.switches {
    if switch.stops(kind, issuer) {
      last = day_before_restart(account, switch, year.last)
      if switch.day <= last { taken.push(Span { first: switch.day, last }) }
    }

    if switch.starts(kind, issuer) and year.first < switch.day and is_debut(account, switch) {
      taken.push(Span { first: year.first, last: switch.day - 1 })
    }
  }

  taken
}

// Returns `limit` if no switch has gone back to the old issuer by then.
fn day_before_restart(account: Account, stop: Switch, limit: Day) -> Int {
  claim result <= limit
  claim every day: Int {
    if day <= limit {
      is_stopped_by(account, stop, day) == (stop.day <= day <= result)
    }
  }

  var last: Int = limit
  for switch in account.switches {
    if switch.starts(stop.kind, stop.from) and stop.day <= switch.day <= last {
      last = switch.day - 1
    }
  }

  last
}

fn is_debut(account: Account, start: Switch) -> Bool {
  claim result == is_first_sign(account, start)

  Switch { kind, to, day, .. } = start
  not account.switches.any(
    one => (one.stops(kind, to) and one.day <= day) or (one.starts(kind, to) and one.day < day)
  )
    and not account.arrivals.any(
      one => one.kind == kind and one.issuer.key == to.key and one.period.last < day
    )
}

// Whether the switch calls for this issuer's paper in `year`, even if they have never sent one.
pub fn calls_on(switch: Switch, kind: Kind, issuer: Name, year: Span) -> Bool {
  spec ends_old = switch.from.key == issuer.key and year.first < switch.day <= year.last + 1
  spec has_begun_new = switch.to.key == issuer.key and switch.day <= year.last
  claim result == (switch.kind == kind and (ends_old or has_begun_new))

  (switch.stops(kind, issuer) and year.has(switch.day - 1))
    or (switch.starts(kind, issuer) and switch.day <= year.last)
}

// Whether the switch calls on either of its issuers in `year`.
pub fn bears_on(switch: Switch, year: Span) -> Bool {
  claim result
    == (calls_on(switch, switch.kind, switch.from, year)
      or calls_on(switch, switch.kind, switch.to, year))

  switch.day - 1 <= year.last
}

// Returns the day of the earliest switch that calls on this issuer in `year`.
pub fn first_call(account: Account, kind: Kind, issuer: Name, year: Span) -> Day? {
  claim if result is some(day) {
    any one in account.switches { calls_on(one, kind, issuer, year) and one.day == day }
  }

  claim every one in account.switches {
    if calls_on(one, kind, issuer, year) { result is some(day) and day <= one.day }
  }

  account.switches.filter(one => calls_on(one, kind, issuer, year)).map(one => one.day).min()
}

// In a year that a switch bears on, each day belongs to an issuer that some switch calls on.
pub proof fn some_issuer_has_the_day(account: Account, switch: Switch, year: Span, day: Int) {
  require account.switches.has(switch), bears_on(switch, year), year.has(day)

  spec kind = switch.kind
  claim any one in account.switches {
    (calls_on(one, kind, one.from, year) and not is_taken(account, kind, one.from.key, day))
      or (calls_on(one, kind, one.to, year) and not is_taken(account, kind, one.to.key, day))
  }

  // It's the new issuer of the latest switch by then, or else the old issuer of the first.
  all = account.switches.filter(one => one.kind == kind)
  if all.filter(one => one.day <= day).max_by(one => one.day) is some(latest) {
    prove calls_on(latest, kind, latest.to, year)
      and not is_taken(account, kind, latest.to.key, day)
  } else if all.min_by(one => one.day) is some(first) {
    prove calls_on(first, kind, first.from, year)
      and not is_taken(account, kind, first.from.key, day)
  }
}

// In any other year, an issuer has all of the days or none.
pub proof fn only_a_switch_divides_a_year(
  account: Account,
  kind: Kind,
  year: Span,
  a: Int,
  b: Int,
) {
  require year.has(a), year.has(b)
  require every switch in account.switches { not (switch.kind == kind and bears_on(switch, year)) }

  claim every key: Text {
    is_taken(account, kind, key, a) == is_taken(account, kind, key, b)
  }
}

// A switch takes no day from an issuer that it doesn't name, or for another kind of paper.
pub proof fn other_issuers_keep_every_day(account: Account, kind: Kind, issuer: Name, day: Int) {
  require every switch in account.switches { not switch.names(kind, issuer) }

  claim not is_taken(account, kind, issuer.key, day)
}

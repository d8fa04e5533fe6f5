// Which papers an account calls for in a year. The top of days.stet says how unclosed, open,
// required and needed days differ.
import ./accounts { Account, Arrival, Event, Switch }
import ./days { Day, Span, covers }
import ./names { Name }
import ./rules { Implication, Kind }
import ./switches { bears_on, calls_on, is_taken }

// Why a paper is expected. If there are several reasons, this is the first that applies. Events and
// rules are never the reason for one issuer's paper, since they name none.
pub type Reason = supplied | event(Event) | switch(Day) | implied_by(Kind)

// If there's no issuer, none is known yet, and a paper from any will do. Otherwise `needed` is that
// issuer's share of the required days.
pub data Expected { kind: Kind, issuer: Name?, reason: Reason, needed: List<Span> }

// Whether one paper for `period` is the one for `year`. A fiscal year counts where it ends.
pub fn counts_for(period: Span, year: Span) -> Bool {
  claim result == (year.has(period.last) or (period.has(year.first) and period.has(year.last)))

  period.last >= year.first and (period.last <= year.last or period.first <= year.first)
}

// Whether this arrival shows that its paper is to be expected in `year`.
pub fn carries_into(arrival: Arrival, year: Span) -> Bool {
  // A recurring paper from any earlier year carries over, and nothing carries back.
  claim if arrival.kind.cadence is not :once and arrival.period.last < year.first { result }
  claim if arrival.period.first > year.last { not result }

  // A paper for the year itself is on its checklist, as is a statement with any day in it.
  claim if counts_for(arrival.period, year) { result }
  claim if arrival.kind.cadence is :day_for_day and arrival.period.first <= year.last { result }

  // A paper that comes once stays off every other year's, and a fiscal year's waits until it ends.
  claim if arrival.kind.cadence is :once and not counts_for(arrival.period, year) { not result }
  claim if arrival.kind.cadence is :yearly and arrival.period.last > year.last {
    result == counts_for(arrival.period, year)
  }

  match arrival.kind.cadence {
    :once => counts_for(arrival.period, year)
    :yearly => arrival.period.last < year.first or counts_for(arrival.period, year)
    :day_for_day => arrival.period.first <= year.last
  }
}

// Whether an event on `day` that needs `kind` calls for it in `year`.
fn calls_for(day: Day, kind: Kind, year: Span) -> Bool {
  claim result == if kind.cadence is :once { year.has(day) } else { day <= year.last }

  day <= year.last and (day >= year.first or kind.cadence is not :once)
}

// Whether this day is neither closed nor before the account's first opening.
pub spec fn is_open_on(account: Account, day: Int) -> Bool {
  not account.is_closed_on(day)
    and (account.opening_day() is none or (account.opening_day() is some(first) and first <= day))
}

spec fn predates_opening(arrival: Arrival, account: Account) -> Bool {
  account.opening_day() is some(opened) and arrival.period.last < opened
}

pub spec fn lists(papers: [Expected], kind: Kind) -> Bool {
  any paper in papers { paper.kind == kind }
}

pub spec fn lists_issuer(papers: [Expected], kind: Kind, issuer: Name) -> Bool {
  any paper in papers { paper.kind == kind and paper.issuer?.key == issuer.key }
}

// Whether this day of this kind of paper is needed from someone.
pub spec fn lists_day(papers: [Expected], kind: Kind, day: Int) -> Bool {
  any paper in papers { paper.kind == kind and covers(paper.needed, day) }
}

// Whether no switch takes this day from the paper's issuer.
pub spec fn is_in_share(paper: Expected, account: Account, day: Int) -> Bool {
  not (paper.issuer is some(issuer) and is_taken(account, paper.kind, issuer.key, day))
}

// Whether the issuer has sent this kind of paper, or a switch calls on it.
spec fn is_due_from(issuer: Name, kind: Kind, account: Account, year: Span) -> Bool {
  (any arrival in account.arrivals {
    arrival.kind == kind and carries_into(arrival, year) and arrival.issuer == issuer
  })
    or any switch in account.switches {
      (switch.from == issuer or switch.to == issuer) and calls_on(switch, kind, issuer, year)
    }
}

// Whether `kinds` has all that the account's papers, events and switches call for, and all that
// those imply.
pub spec fn has_all_due(
  kinds: [Kind],
  account: Account,
  implications: [Implication],
  year: Span,
) -> Bool {
  (every arrival in account.arrivals {
    if carries_into(arrival, year) { kinds.has(arrival.kind) }
  })
    and (every event in account.events {
      every kind in event.what.needs {
        if calls_for(event.day, kind, year) { kinds.has(kind) }
      }
    })
    and (every switch in account.switches {
      if bears_on(switch, year) { kinds.has(switch.kind) }
    })
    and every rule in implications {
      if kinds.has(rule.premise) { kinds.has(rule.conclusion) }
    }
}

// Whether the log or the rules bear out this reason for expecting `kind`.
spec fn is_true_reason(
  reason: Reason,
  kind: Kind,
  account: Account,
  implications: [Implication],
  year: Span,
) -> Bool {
  match reason {
    :supplied => any arrival in account.arrivals {
      arrival.kind == kind and carries_into(arrival, year)
    }
    :switch(day) => any switch in account.switches {
      switch.kind == kind and switch.day == day and bears_on(switch, year)
    }
    :event(event) =>
      account.events.has(event) and event.what.needs.has(kind) and calls_for(event.day, kind, year)
    :implied_by(premise) => any rule in implications {
      rule.premise == premise and rule.conclusion == kind
    }
  }
}

// Whether the paper names an issuer that it's due from, or names none because no such issuer has
// any of its days.
spec fn has_true_issuer(paper: Expected, account: Account, year: Span) -> Bool {
  if paper.issuer is some(issuer) { return is_due_from(issuer, paper.kind, account, year) }

  every issuer: Name {
    every day: Int {
      if is_due_from(issuer, paper.kind, account, year) and covers(paper.needed, day) {
        is_taken(account, paper.kind, issuer.key, day)
      }
    }
  }
}

// Whether two lines are for one kind from one issuer, or one of them is for that kind from anyone.
spec fn overlap(a: Expected, b: Expected) -> Bool {
  a.kind == b.kind and (a.issuer is none or b.issuer is none or a.issuer?.key == b.issuer?.key)
}

spec fn has_no_repeats(papers: [Expected]) -> Bool {
  every later in 0..papers.size {
    every earlier in 0..later { not overlap(papers[earlier], papers[later]) }
  }
}

// Whether this day is needed from someone, and each issuer that's due and has the day is listed.
spec fn is_shared_out(
  papers: [Expected],
  kind: Kind,
  day: Int,
  account: Account,
  year: Span,
) -> Bool {
  lists_day(papers, kind, day) and every issuer: Name {
    if is_due_from(issuer, kind, account, year) and not is_taken(account, kind, issuer.key, day) {
      lists_issuer(papers, kind, issuer)
    }
  }
}

spec fn is_required(
  kind: Kind,
  day: Int,
  unclosed: [Span],
  opening: Day?,
  older: Map<Kind, Reason>,
) -> Bool {
  covers(unclosed, day) and (older.has(kind) or not (opening is some(opened) and day < opened))
}

pub fn expected(account: Account, implications: [Implication], year: Span) -> List<Expected> {
  // Nothing is expected for a year, or a day, in which the account is closed.
  claim every paper in result {
    paper.needed.size > 0 and every day: Int {
      if covers(paper.needed, day) { year.has(day) and not account.is_closed_on(day) }
    }
  }

  // No issuer is asked for a day that a switch took from it, or so for a year that has no other.
  claim every paper in result {
    every day: Int {
      if covers(paper.needed, day) { is_in_share(paper, account, day) }
    }
  }

  // Every day on which it's open is needed from someone, and from each issuer whose day it is.
  claim every paper in result {
    every day: Int {
      if year.has(day) and is_open_on(account, day) {
        lists_day(result, paper.kind, day)
          and (covers(paper.needed, day) or not is_in_share(paper, account, day))
      }
    }
  }

  // Each issuer that has sent a paper, or that a switch calls on, is listed if it has an open day.
  claim every kind: Kind {
    every issuer: Name {
      every day: Int {
        if is_due_from(issuer, kind, account, year)
            and year.has(day)
            and is_open_on(account, day)
            and not is_taken(account, kind, issuer.key, day) {
          lists_issuer(result, kind, issuer)
        }
      }
    }
  }

  // If it's open at all in the year, no kind that the log or a rule calls for is left out.
  spec is_open = any day: Int { year.has(day) and is_open_on(account, day) }
  claim every arrival in account.arrivals {
    if is_open and carries_into(arrival, year) { lists(result, arrival.kind) }
  }

  claim every switch in account.switches {
    if is_open and bears_on(switch, year) { lists(result, switch.kind) }
  }

  claim every event in account.events {
    every kind in event.what.needs {
      if is_open and calls_for(event.day, kind, year) { lists(result, kind) }
    }
  }

  claim every rule in implications {
    if is_open and lists(result, rule.premise) { lists(result, rule.conclusion) }
  }

  // An opening that's logged later never drops a paper that was already coming, or any of its days.
  claim every arrival in account.arrivals {
    if carries_into(arrival, year) and predates_opening(arrival, account) {
      every day: Int {
        if year.has(day) and not account.is_closed_on(day) {
          lists_day(result, arrival.kind, day)
            and (lists_issuer(result, arrival.kind, arrival.issuer)
              or is_taken(account, arrival.kind, arrival.issuer.key, day))
            and every paper in result {
              if paper.kind == arrival.kind and is_in_share(paper, account, day) {
                covers(paper.needed, day)
              }
            }
        }
      }
    }
  }

  // A day before the opening is needed only for a kind that's due from what is dated before it.
  claim if account.opening_day() is some(opened) {
    every paper in result {
      every day: Int {
        if day < opened and covers(paper.needed, day) {
          every kinds: List<Kind> {
            if has_all_due(kinds, logged_before(account, opened), implications, year) {
              kinds.has(paper.kind)
            }
          }
        }
      }
    }
  }

  // No other kind is listed: each is in every list that has all that's due, even the shortest. So
  // rules that form a cycle can't call for each other's papers out of nothing.
  claim every kinds: List<Kind> {
    if has_all_due(kinds, account, implications, year) {
      every paper in result { kinds.has(paper.kind) }
    }
  }

  // No paper is listed twice, under an issuer that it isn't due from, or for a reason that's made
  // up.
  claim has_no_repeats(result)
  claim every paper in result { has_true_issuer(paper, account, year) }
  claim every paper in result {
    is_true_reason(paper.reason, paper.kind, account, implications, year)
  }

  unclosed = account.unclosed_days(year)
  opening = account.opening_day()

  // Days before the opening aren't required, except for kinds that the log shows were due before
  // it. Otherwise an opening under a name that's already in use would hide the older account's
  // gaps.
  older = if opening is some(day) {
    kinds_due(logged_before(account, day), implications, year)
  } else {
    Map()
  }

  prove every arrival in account.arrivals {
    if carries_into(arrival, year) and predates_opening(arrival, account) {
      older.has(arrival.kind)
    }
  }

  due = kinds_due(account, implications, year)
  var found = List<Expected>()
  for kind, reason in due {
    invariant every paper in found { due.has(paper.kind) }
    invariant every paper in found { not _rest.has(paper.kind) }
    invariant has_no_repeats(found)
    invariant every paper in found { has_true_issuer(paper, account, year) }
    invariant every paper in found {
      is_true_reason(paper.reason, paper.kind, account, implications, year)
    }

    invariant every done, _ in due {
      if is_open and not _rest.has(done) { lists(found, done) }
    }

    invariant every paper in found {
      paper.needed.size > 0 and every day: Int {
        covers(paper.needed, day)
          == (is_required(paper.kind, day, unclosed, opening, older)
            and is_in_share(paper, account, day))
      }
    }

    invariant every done, _ in due {
      every day: Int {
        if not _rest.has(done) and is_required(done, day, unclosed, opening, older) {
          is_shared_out(found, done, day, account, year)
        }
      }
    }

    required = if opening is some(day) and not older.has(kind) {
      days.starting(unclosed, day)
    } else {
      copy unclosed
    }

    prove every day: Int {
      covers(required, day) == is_required(kind, day, unclosed, opening, older)
    }

    if required.is_empty() { continue }
    papers =
      for_each_issuer(account, Expected { kind, issuer: none, reason, needed: required }, year)
    spec before = found
    found.append(papers)

    // These two steps spare the prover a long search.
    prove found[before.size].kind == kind
    prove every done: Kind {
      if lists(before, done) { lists(found, done) }
    }
  }

  found
}

// Returns `paper` once for each issuer that has a share of its days, or as it is if none has.
fn for_each_issuer(account: Account, paper: Expected, year: Span) -> List<Expected> {
  require paper.issuer is none
  proved require paper.needed.size > 0
  proved require every day: Int {
    if covers(paper.needed, day) { year.has(day) }
  }

  claim result.size > 0 and has_no_repeats(result)
  claim every one in result {
    one.kind == paper.kind and one.needed.size > 0 and every day: Int {
      covers(one.needed, day) == (covers(paper.needed, day) and is_in_share(one, account, day))
    }
  }

  claim every one in result { has_true_issuer(one, account, year) }
  claim every one in result {
    one == paper or is_true_reason(one.reason, one.kind, account, [], year)
  }

  claim every day: Int {
    if covers(paper.needed, day) { is_shared_out(result, paper.kind, day, account, year) }
  }

  issuers = issuers_due(account, paper.kind, year)
  var found = List<Expected>()
  for at, (issuer, reason) in issuers {
    invariant has_no_repeats(found)
    invariant every one in found {
      any done in issuers[..at] { one.issuer == done.0 and one.reason == done.1 }
    }

    invariant every done in issuers[..at] {
      every day: Int {
        if covers(paper.needed, day) and not is_taken(account, paper.kind, done.0.key, day) {
          lists_issuer(found, paper.kind, done.0)
        }
      }
    }

    needed = days.gaps(paper.needed, switches.days_taken(account, paper.kind, issuer, year))
    if not needed.is_empty() {
      found.push(Expected { kind: paper.kind, issuer, reason, needed })
    }
  }

  if found.is_empty() { return [copy paper] }

  prove every day: Int {
    if covers(paper.needed, day) { lists_day(found, paper.kind, day) }
  } by {
    if account.switches.first_where(one => one.kind == paper.kind and bears_on(one, year))
        is some(switch) {
      if year.has(day) { switches.some_issuer_has_the_day(account, switch, year, day) }
    } else if year.has(day) {
      prove covers(found[0].needed, found[0].needed[0].first)
      switches.only_a_switch_divides_a_year(
        account,
        paper.kind,
        year,
        day,
        found[0].needed[0].first,
      )
    }
  }

  found
}

// Returns the issuers that have sent this kind, and then those that only a switch calls on.
fn issuers_due(account: Account, kind: Kind, year: Span) -> List<(Name, Reason)> {
  claim every one in result {
    is_due_from(one.0, kind, account, year) and is_true_reason(one.1, kind, account, [], year)
  }

  claim every issuer: Name {
    if is_due_from(issuer, kind, account, year) { is_among(result, issuer) }
  }

  claim every later in 0..result.size {
    every earlier in 0..later { result[earlier].0.key != result[later].0.key }
  }

  var found = List<(Name, Reason)>()
  for arrival in account.arrivals {
    if arrival.kind != kind or not carries_into(arrival, year) { continue }
    if not is_among(found, arrival.issuer) { found.push((arrival.issuer, :supplied)) }
  }

  for switch in account.switches {
    for issuer in [switch.from, switch.to] {
      if not calls_on(switch, kind, issuer, year) or is_among(found, issuer) { continue }
      day = switches.first_call(account, kind, issuer, year) else panic("this switch calls on it")
      found.push((issuer, :switch(day)))
    }
  }

  found
}

fn is_among(found: [(Name, Reason)], issuer: Name) -> Bool {
  found.any(((name, _)) => name.key == issuer.key)
}

fn logged_before(account: Account, day: Day) -> Account {
  claim every arrival: Arrival {
    result.arrivals.has(arrival) == (account.arrivals.has(arrival) and arrival.period.last < day)
  }

  claim every event: Event {
    result.events.has(event) == (account.events.has(event) and event.day < day)
  }

  claim every switch: Switch {
    result.switches.has(switch) == (account.switches.has(switch) and switch.day < day)
  }

  Account {
    name: account.name,
    arrivals: account.arrivals.filter(arrival => arrival.period.last < day),
    events: account.events.filter(event => event.day < day),
    switches: account.switches.filter(switch => switch.day < day),
  }
}

// Returns the kinds that the log and the rules call for, whether or not the account is open.
fn kinds_due(account: Account, implications: [Implication], year: Span) -> Map<Kind, Reason> {
  claim every arrival in account.arrivals {
    if carries_into(arrival, year) { result.has(arrival.kind) }
  }

  claim every event in account.events {
    every kind in event.what.needs {
      if calls_for(event.day, kind, year) { result.has(kind) }
    }
  }

  claim every switch in account.switches {
    if bears_on(switch, year) { result.has(switch.kind) }
  }

  claim every rule in implications {
    if result.has(rule.premise) { result.has(rule.conclusion) }
  }

  claim every kind, reason in result { is_true_reason(reason, kind, account, implications, year) }
  claim every enough: List<Kind> {
    if has_all_due(enough, account, implications, year) {
      every kind, _ in result { enough.has(kind) }
    }
  }

  var kinds = Map<Kind, Reason>()
  for arrival in account.arrivals {
    if carries_into(arrival, year) { kinds[arrival.kind] = :supplied }
  }

  for event in account.events {
    for kind in event.what.needs {
      if calls_for(event.day, kind, year) and not kinds.has(kind) { kinds[kind] = :event(event) }
    }
  }

  for switch in account.switches {
    if bears_on(switch, year) and not kinds.has(switch.kind) {
      kinds[switch.kind] = :switch(switch.day)
    }
  }

  // Each pass adds a kind, so this ends even if the rules form a cycle.
  loop {
    rule = implications.first_where(one => kinds.has(one.premise) and not kinds.has(one.conclusion))
      else return kinds

    kinds[rule.conclusion] = :implied_by(rule.premise)
  }
}

// The year of a closing still has an open day, so `expected` leaves nothing out of it. That goes
// for each closing but one of an account that's closed already.
pub proof fn the_final_year_is_open(account: Account, closing: Event) {
  require account.events.has(closing), closing.what.effect is :closes
  require every earlier in account.events {
    if earlier.what.effect is :closes and earlier.day < closing.day {
      any opening in account.events {
        opening.what.effect is :opens and earlier.day < opening.day <= closing.day
      }
    }
  }

  claim if account.opening_day() returns _ { is_open_on(account, closing.day) }
}

// A client is never chased for an account that they closed in an earlier year, and hadn't reopened
// by the end of this one.
pub proof fn later_years_expect_nothing(
  account: Account,
  closing: Event,
  implications: [Implication],
  year: Span,
) {
  require account.events.has(closing), closing.what.effect is :closes, closing.day < year.first
  require every event in account.events {
    if event.what.effect is :opens { event.day <= closing.day or event.day > year.last }
  }

  claim expected(account, implications, year).is_empty()

  if expected(account, implications, year) returns papers and papers.size > 0 {
    prove covers(papers[0].needed, papers[0].needed[0].first)
  }
}

// Whatever else is logged, a recurring paper from an earlier year is listed until its account
// closes, and under its own issuer until a switch takes the days from it.
pub proof fn a_recurring_paper_never_drops_off(
  account: Account,
  arrival: Arrival,
  implications: [Implication],
  year: Span,
  day: Day,
) {
  require account.arrivals.has(arrival), arrival.kind.cadence is not :once
  require arrival.period.last < year.first, year.has(day), not account.is_closed_on(day)

  claim lists_day(expected(account, implications, year), arrival.kind, day)
  claim is_taken(account, arrival.kind, arrival.issuer.key, day)
    or lists_issuer(expected(account, implications, year), arrival.kind, arrival.issuer)
}

// Whatever arrives late or reopens, a client is never chased for an issuer that they left before
// this year, and hadn't gone back to by the end of it.
pub proof fn an_old_issuer_is_never_asked_again(
  account: Account,
  stop: Switch,
  implications: [Implication],
  year: Span,
) {
  require account.switches.has(stop), stop.day <= year.first
  require every switch in account.switches {
    if switch.starts(stop.kind, stop.from) { switch.day < stop.day or switch.day > year.last }
  }

  claim not lists_issuer(expected(account, implications, year), stop.kind, stop.from)

  if expected(account, implications, year) returns papers {
    prove every paper in papers { covers(paper.needed, paper.needed[0].first) }
  }
}

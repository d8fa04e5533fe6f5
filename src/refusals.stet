// Refuses a new row, or a join of two accounts, that doesn't fit what's already logged. A row whose
// own cells make no sense is refused in the module log.
import time { Date }
import ./accounts { Account, Event, Fact, Switch, Waiver }
import ./clashes
import ./clients { Client }
import ./names { Name }
import ./periods { year_of }
import ./relevance
import ./rules { Effect, Rules }

// Why a command changed nothing, in words for the person who ran it.
pub data Refusal { message: Text }

pub fn refusal(take message: Text) -> Refusal { Refusal { message } }

// `fact` has to be in `account` already. Rows that are added by hand skip these checks.
pub fn check_new_fact(client: Client, firm: Rules, account: Account, fact: Fact) {
  match fact {
    :arrival(_) => {}
    :event(event) => check_event(account, event)
    :switch(switch) => check_switch(client, account, switch)
    :waiver(waiver) => check_waiver(client, firm, account, waiver)
  }
}

fn check_event(account: Account, event: Event) {
  if clashes.first_with(account, event) is some(other) { fail event_clash(account, event, other) }

  before = Account { ..account, events: account.events.filter(one => one != event) }
  check_switch_days(before, account)
}

fn check_switch(client: Client, account: Account, switch: Switch) {
  Switch { kind, from, to, day, .. } = switch
  name = account.name.text
  if account.was_just_started() { fail no_account(client, name) }
  if not account.is_unclosed_on(day) {
    fail refusal("{name} is closed on {Date.from_day_number(day)}")
  }

  known = known_issuers(account, switch)
  if not known.has(from.key) and known.any((key, _) => key != to.key) {
    listed = known.map((_, issuer) => issuer.text).join("; ")
    fail refusal("{name} has had no {kind.name} from {from.text}. Its issuers are: {listed}")
  }

  check_double_stop(account, account.switches, switch)
}

pub fn no_account(client: Client, typed: Str) -> Refusal {
  refusal("{client.id} has no account \"{typed}\"")
}

// Returns each issuer that the account's papers and other switches name for this switch's kind.
fn known_issuers(account: Account, switch: Switch) -> Map<Text, Name> {
  var known = Map<Text, Name>()
  for arrival in account.arrivals {
    if arrival.kind == switch.kind { _ = known.get_or_insert(arrival.issuer.key, arrival.issuer) }
  }

  for other in account.switches {
    if other.kind != switch.kind or other.row == switch.row { continue }
    for issuer in [other.from, other.to] { _ = known.get_or_insert(issuer.key, issuer) }
  }

  known
}

fn check_waiver(client: Client, firm: Rules, account: Account, waiver: Waiver) {
  if relevance.waives_anything(account, firm, waiver) { return }
  year = year_of(waiver.period.first)
  fail refusal("no such paper is expected then. See `papers checklist {client.id} {year}`")
}

// Refuses to join two accounts if a row of one would clash with a row of the other. Neither could
// have been logged under one name, and no command can part them afterward.
pub fn check_join(moved: Account, target: Account) {
  if clashes.first_between(moved, target) is some((event, other)) {
    fail cannot_move(event.row, target, event_clash(target, event, other))
  }

  joined = target.joined_with(moved)
  for switch in moved.switches {
    {
      check_same_day(target, switch)
      check_double_stop(joined, target.switches, switch)
    } catch e {
      fail cannot_move(switch.row, target, e)
    }
  }

  check_switch_days(moved, joined)
  check_switch_days(target, joined)
}

fn cannot_move(row: Size, target: Account, reason: Refusal) -> Refusal {
  refusal("row {row} can't move to {target.name.text}: {reason.message}")
}

// Nothing is expected on a closed day, so a switch that's left on one would be ignored.
fn check_switch_days(before: Account, after: Account) {
  switch = clashes.first_closed_switch(before, after) else return
  fail refusal(
    "{after.name.text} would be closed on {Date.from_day_number(switch.day)}, the day of the "
      + "switch in row {switch.row}, so log the reopening first or undo the row that's wrong"
  )
}

// The log makes this check as it reads each switch, so even a row that's added by hand gets it.
pub fn check_same_day(account: Account, switch: Switch) {
  other = clashes.first_same_day_clash(account, switch) else return
  issuer = if other.starts(switch.kind, switch.from) { switch.from } else { switch.to }
  fail clash("row {other.row}", issuer, "both start and stop on one day")
}

fn check_double_stop(account: Account, others: [Switch], switch: Switch) {
  other = clashes.first_double_stop(account, others, switch) else return
  fail clash(
    "row {other.row}, switch on {Date.from_day_number(other.day)}",
    switch.from,
    "stop twice, so log the switch back first or undo that row",
  )
}

// `event` has to clash with `logged`.
fn event_clash(account: Account, event: Event, logged: Event) -> Refusal {
  effect = if event.what.effect is :closes { logged.what.effect } else { event.what.effect }
  clash(
    "row {logged.row}, {logged.what.name} on {Date.from_day_number(logged.day)}",
    account.name,
    consequence(effect),
  )
}

// What the account would do if a closing clashed with an event that has this effect, and the cure.
table consequence(effect: Effect) -> Str {
  :closes => "close when it's already closed, so log the reopening first or undo that row"
  :keeps  => "have an event in a year when it's closed, so log the reopening first or undo that row"
  :opens  => "open and close on one day, so date them a day apart"
}

fn clash(other_row: Str, subject: Name, would: Str) -> Refusal {
  refusal("that clashes with {other_row}. {subject.text} would {would}")
}

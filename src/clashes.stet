// Finds the events and switches that contradict each other, so that one of the two would be
// ignored. The module refusals says what's done about them.
import ./accounts { Account, Event, Switch }
import ./days { Span }
import ./periods { days_of, year_of }

// Every clash of events is between a closing and one other of the account's events.
spec fn is_clash(account: Account, closing: Event, other: Event) -> Bool {
  year = days_of(year_of(other.day))
  match other.what.effect {
    :closes => account.is_closed_by(closing, other.day)
    :keeps => every day in year.first..=year.last { account.is_closed_by(closing, day) }
    :opens => closing.what.effect is :closes and closing.day == other.day
  }
}

spec fn has_clash(account: Account, closing: Event, other: Event) -> Bool {
  account.events.has(closing) and account.events.has(other) and is_clash(account, closing, other)
}

// Whether `closing` is a closing that leaves `other` with no effect.
fn overrides(account: Account, closing: Event, other: Event) -> Bool {
  claim result == is_clash(account, closing, other)

  if closing.what.effect is not :closes { return false }
  match other.what.effect {
    :closes => account.stays_closed(closing, Span { first: other.day, last: other.day })
    :keeps => account.stays_closed(closing, days_of(year_of(other.day)))
    :opens => closing.day == other.day
  }
}

// Returns the event with the lowest row of those that clash with `event`.
pub fn first_with(account: Account, event: Event) -> Event? {
  claim if result is some(first) {
    account.events.has(first)
      and (is_clash(account, first, event) or is_clash(account, event, first))
  }

  claim every other in account.events {
    if is_clash(account, other, event) or is_clash(account, event, other) {
      result is some(first) and first.row <= other.row
    }
  }

  account.events
    .filter(other => overrides(account, other, event) or overrides(account, event, other))
    .min_by(other => other.row)
}

// Returns an event of each account, if the two would clash once the accounts were joined.
pub fn first_between(moved: Account, target: Account) -> (Event, Event)? {
  spec both = target.joined_with(moved)

  // Two accounts that pass have no clash together that neither had by itself.
  claim if result is none {
    every closing: Event {
      every other: Event {
        if has_clash(both, closing, other) {
          has_clash(moved, closing, other) or has_clash(target, closing, other)
        }
      }
    }
  }

  claim if result is some((event, other)) {
    moved.events.has(event)
      and target.events.has(other)
      and (is_clash(both, event, other) or is_clash(both, other, event))
  }

  joined = target.joined_with(moved)

  // More events can only end a closing sooner.
  prove every closing: Event {
    every other: Event {
      if is_clash(joined, closing, other) {
        is_clash(moved, closing, other) and is_clash(target, closing, other)
      }
    }
  }

  for at, event in moved.events {
    invariant every done in moved.events[..at] {
      every other in target.events {
        not is_clash(joined, other, done) and not is_clash(joined, done, other)
      }
    }

    for other in target.events {
      if overrides(joined, other, event) or overrides(joined, event, other) {
        return (event, other)
      }
    }
  }

  none
}

// Returns the first of an account's switches whose day is unclosed `before` a change and
// closed `after`.
pub fn first_closed_switch(before: Account, after: Account) -> Switch? {
  claim if result is some(switch) {
    before.switches.has(switch)
      and after.is_closed_on(switch.day)
      and not before.is_closed_on(switch.day)
  }

  claim if result is none {
    every switch in before.switches {
      if after.is_closed_on(switch.day) { before.is_closed_on(switch.day) }
    }
  }

  before.switches.first_where(
    one => before.is_unclosed_on(one.day) and not after.is_unclosed_on(one.day)
  )
}

// An event that `first_with` passes adds no clash to its account, even between two older events.
pub proof fn a_passed_event_adds_no_clash(before: Account, after: Account, event: Event) {
  require every one: Event {
    after.events.has(one) == (before.events.has(one) or one == event)
  }

  claim if first_with(after, event) is none {
    every closing: Event {
      every other: Event {
        if has_clash(after, closing, other) { has_clash(before, closing, other) }
      }
    }
  }
}

// Without a clash, no event is lost in a closed year, and no opening is over by the next day.
pub proof fn only_a_clash_hides_an_event(account: Account, event: Event) {
  require account.events.has(event)
  require every closing in account.events { not is_clash(account, closing, event) }

  claim any day: Int {
    days_of(year_of(event.day)).has(day) and not account.is_closed_on(day)
  }

  claim if event.what.effect is :opens { not account.is_closed_on(event.day + 1) }

  // The open day is the event's own, the year's first, or that of a reopening.
  year = days_of(year_of(event.day))
  prove every opening in account.events {
    if opening.what.effect is :opens { not account.is_closed_on(opening.day) }
  }

  prove not account.is_closed_on(event.day)
    or not account.is_closed_on(year.first)
    or any opening in account.events { opening.what.effect is :opens and year.has(opening.day) }
}

// Whether the two would have an issuer both start and stop on one day.
fn is_same_day_clash(a: Switch, b: Switch) -> Bool {
  a.day == b.day and (a.starts(b.kind, b.from) or a.stops(b.kind, b.to))
}

// Returns the lowest in row of the switches that clash with this one on its own day.
pub fn first_same_day_clash(account: Account, switch: Switch) -> Switch? {
  account.switches.filter(other => is_same_day_clash(other, switch)).min_by(other => other.row)
}

// Whether the two would stop one issuer on different days, with no switch back to it between.
fn is_double_stop(account: Account, a: Switch, b: Switch) -> Bool {
  a.stops(b.kind, b.from)
    and a.day != b.day
    and not account.switches.any(
      one => one.starts(b.kind, b.from) and min(a.day, b.day) < one.day < max(a.day, b.day)
    )
}

// Returns the lowest in row of `others` that would stop this switch's old issuer a second time.
pub fn first_double_stop(account: Account, others: [Switch], switch: Switch) -> Switch? {
  others.filter(other => is_double_stop(account, other, switch)).min_by(other => other.row)
}

// An account is whatever a set of papers is about, such as a job, a bank account or a rental.
import ./days { Day, Span, covers }
import ./names { Name }
import ./rules { EventType, Kind }

pub data Arrival {
  kind: Kind,
  issuer: Name,
  period: Span,
  unassigned_row: Size? = none,  // Its row in the log, if that names no account.
}

pub data Event { what: EventType, day: Day, row: Size }

// A waiver with no issuer applies to them all.
pub data Waiver { kind: Kind, issuer: Name?, period: Span, reason: Text }

// From `day` on, this kind of paper comes from one issuer in place of another.
pub data Switch { kind: Kind, from: Name, to: Name, day: Day, row: Size }

pub fn Switch.stops(self, kind: Kind, issuer: Name) -> Bool {
  @kind == kind and @from.key == issuer.key
}

pub fn Switch.starts(self, kind: Kind, issuer: Name) -> Bool {
  @kind == kind and @to.key == issuer.key
}

pub fn Switch.names(self, kind: Kind, issuer: Name) -> Bool {
  @stops(kind, issuer) or @starts(kind, issuer)
}

pub type Fact = arrival(Arrival) | event(Event) | waiver(Waiver) | switch(Switch)

// These lists are in the order of the log, which needn't be the order of their dates.
pub data Account {
  name: Name,
  arrivals: List<Arrival> = [],
  events: List<Event> = [],
  waivers: List<Waiver> = [],
  switches: List<Switch> = [],
}

pub spec fn Account.has(self, fact: Fact) -> Bool {
  match fact {
    :arrival(arrival) => @arrivals.has(arrival)
    :event(event) => @events.has(event)
    :waiver(waiver) => @waivers.has(waiver)
    :switch(switch) => @switches.has(switch)
  }
}

pub fn Account.add(edit self, take fact: Fact) {
  claim @name == old @name
  claim every other: Fact { @has(other) == ((old self).has(other) or other == old fact) }

  match take fact {
    :arrival(arrival) => @arrivals.push(arrival)
    :event(event) => @events.push(event)
    :waiver(waiver) => @waivers.push(waiver)
    :switch(switch) => @switches.push(switch)
  }
}

// Returns this account as it would be with the other's rows too, which it lists after its own.
pub fn Account.joined_with(self, other: Account) -> Account {
  claim every fact: Fact { result.has(fact) == (@has(fact) or other.has(fact)) }

  Account {
    name: @name,
    arrivals: @arrivals + other.arrivals,
    events: @events + other.events,
    waivers: @waivers + other.waivers,
    switches: @switches + other.switches,
  }
}

// Returns the papers that are here only because this account has their issuer's name.
pub fn Account.unassigned_papers(self) -> List<Arrival> {
  claim every paper: Arrival {
    result.has(paper) == (@arrivals.has(paper) and paper.unassigned_row is not none)
  }

  @arrivals.filter(paper => paper.unassigned_row is not none)
}

// Whether the fact that was added last started this account, and so is its only one.
pub fn Account.was_just_started(self) -> Bool {
  @arrivals.size + @events.size + @waivers.size + @switches.size == 1
}

// A closing is in force from the next day, until an opening that's dated after it.
pub spec fn Account.is_closed_by(self, closing: Event, day: Int) -> Bool {
  closing.what.effect is :closes and closing.day < day and every opening in @events {
    not (opening.what.effect is :opens and closing.day < opening.day <= day)
  }
}

pub spec fn Account.is_closed_on(self, day: Int) -> Bool {
  any event in @events { @is_closed_by(event, day) }
}

// Returns the days of `year` on which the account isn't closed.
pub fn Account.unclosed_days(self, year: Span) -> List<Span> {
  claim every day: Int {
    covers(result, day) == (year.has(day) and not @is_closed_on(day))
  }

  var left: List<Span> = [year]
  for event in @events {
    if event.what.effect is not :closes { continue }
    last = @day_before_reopening(event.day, year.last)
    if event.day < last {
      left = days.without(left, Span { first: event.day + 1, last })
    }
  }

  left
}

pub fn Account.is_unclosed_on(self, day: Day) -> Bool {
  claim result == not @is_closed_on(day)

  span = Span { first: day, last: day }
  days.overlap(@unclosed_days(span), span)
}

// Whether this closing is in force on every day of `span`.
pub fn Account.stays_closed(self, closing: Event, span: Span) -> Bool {
  require closing.what.effect is :closes
  claim result == every day in span.first..=span.last { @is_closed_by(closing, day) }

  closing.day < span.first and @day_before_reopening(closing.day, span.last) == span.last
}

// Returns `limit` if the account hasn't reopened by then.
fn Account.day_before_reopening(self, closed: Day, limit: Day) -> Day {
  claim result <= limit
  claim every event in @events {
    not (event.what.effect is :opens and closed < event.day <= result)
  }

  claim result == limit or any event in @events {
    event.what.effect is :opens and closed < event.day and event.day == result + 1
  }

  var last = limit
  for event in @events {
    if event.what.effect is :opens and closed < event.day <= last { last = event.day - 1 }
  }

  last
}

spec fn Account.opens_only_after(self, day: Int) -> Bool {
  every event in @events {
    if event.what.effect is :opens { event.day > day }
  }
}

// Returns the day of the first opening, unless a closing shows that the account is older.
pub fn Account.opening_day(self) -> Day? {
  claim if result is some(day) {
    any event in @events { event.what.effect is :opens and event.day == day }
  }

  claim if result is some(day) {
    every event in @events { event.what.effect is :keeps or day <= event.day }
  }

  // There's none only if no opening is logged, or some closing comes before them all.
  claim (result is none) == every opening in @events {
    if opening.what.effect is :opens {
      any closing in @events {
        closing.what.effect is :closes and @opens_only_after(closing.day)
      }
    }
  }

  first = try @events.filter(event => event.what.effect is :opens).map(event => event.day).min()
  is_older = @events.any(event => event.what.effect is :closes and event.day < first)
  if is_older { none } else { first }
}

// Sets what's expected against what has been received or waived.
import ./accounts { Account, Arrival, Switch, Waiver }
import ./days { Span, covers }
import ./expectations { Expected, counts_for }
import ./rules { Implication }

// A day-for-day paper that isn't complete has `gaps`, and any other is `missing`. Both hold the
// needed days that nothing covers.
pub type Status = received | waived | missing(List<Span>) | gaps(List<Span>)

pub data Item { account: Text, paper: Expected, status: Status }

pub fn Item.is_owed(self) -> Bool { @status is :missing(_) | :gaps(_) }

// Whether less would be owed if this item's account had `arrival`.
pub fn Item.is_helped_by(self, arrival: Arrival, year: Span) -> Bool {
  claim if result { @is_owed() }

  period = arrival.period
  is_arrival_of(arrival, @paper) and match @status {
    :received | :waived => false
    :missing(left) => counts_for(period, year) or days.are_within(left, period)
    :gaps(left) => days.overlap(left, period)
  }
}

pub fn is_arrival_of(arrival: Arrival, paper: Expected) -> Bool {
  claim result
    == (arrival.kind == paper.kind
      and (paper.issuer is none or paper.issuer?.key == arrival.issuer.key))

  if arrival.kind != paper.kind { return false }
  issuer = paper.issuer else return true
  issuer.key == arrival.issuer.key
}

pub fn is_waiver_of(waiver: Waiver, paper: Expected) -> Bool {
  claim result
    == (waiver.kind == paper.kind
      and (waiver.issuer is none or waiver.issuer?.key == paper.issuer?.key))

  if waiver.kind != paper.kind { return false }
  issuer = waiver.issuer else return true
  paper.issuer is some(wanted) and wanted.key == issuer.key
}

// Whether this day of a paper has been received or waived.
pub spec fn has_day(account: Account, paper: Expected, day: Int) -> Bool {
  (any arrival in account.arrivals { is_arrival_of(arrival, paper) and arrival.period.has(day) })
    or any waiver in account.waivers { is_waiver_of(waiver, paper) and waiver.period.has(day) }
}

// Whether the paper has been received or waived, and day for day if its kind requires that.
pub spec fn is_settled(account: Account, paper: Expected, year: Span) -> Bool {
  has_every_day = every day: Int {
    if covers(paper.needed, day) { has_day(account, paper, day) }
  }

  if paper.kind.cadence is :day_for_day { return has_every_day }

  has_every_day
    or (any arrival in account.arrivals {
      is_arrival_of(arrival, paper) and counts_for(arrival.period, year)
    })
    or any waiver in account.waivers {
      is_waiver_of(waiver, paper) and counts_for(waiver.period, year)
    }
}

// Whether `arrival` would settle a paper that the account lacks, or cover a day that it lacks.
spec fn would_supply(arrival: Arrival, account: Account, paper: Expected, year: Span) -> Bool {
  if not is_arrival_of(arrival, paper) or is_settled(account, paper, year) { return false }
  if paper.kind.cadence is :day_for_day {
    return any day: Int {
      covers(paper.needed, day) and not has_day(account, paper, day) and arrival.period.has(day)
    }
  }

  counts_for(arrival.period, year) or every day: Int {
    if covers(paper.needed, day) { has_day(account, paper, day) or arrival.period.has(day) }
  }
}

pub spec fn could_use(
  account: Account,
  arrival: Arrival,
  implications: [Implication],
  year: Span,
) -> Bool {
  opaque
  any paper in expectations.expected(account, implications, year) {
    would_supply(arrival, account, paper, year)
  }
}

fn status_of(account: Account, paper: Expected, year: Span) -> Status {
  claim (result is :received | :waived) == is_settled(account, paper, year)
  claim if result is :missing(_) { paper.kind.cadence is not :day_for_day }
  claim if result is :gaps(_) { paper.kind.cadence is :day_for_day }
  claim if result is :missing(asked) | :gaps(asked) {
    every day: Int {
      covers(asked, day) == (covers(paper.needed, day) and not has_day(account, paper, day))
    }
  }

  received = account.arrivals.filter(one => is_arrival_of(one, paper)).map(one => one.period)
  waived = account.waivers.filter(one => is_waiver_of(one, paper)).map(one => one.period)

  unreceived = days.gaps(paper.needed, received)
  if unreceived.is_empty() { return :received }
  left = days.gaps(unreceived, waived)
  prove if not left.is_empty() { covers(left, left[0].first) }
  if paper.kind.cadence is :day_for_day {
    return if left.is_empty() { :waived } else { :gaps(left) }
  }

  if received.any(period => counts_for(period, year)) { return :received }
  if left.is_empty() or waived.any(period => counts_for(period, year)) {
    :waived
  } else {
    :missing(left)
  }
}

pub fn items_of(account: Account, implications: [Implication], year: Span) -> List<Item> {
  // Each expected paper is listed, and is owed unless it's settled.
  claim result.map(item => item.paper) == expectations.expected(account, implications, year)
  claim every item in result { item.is_owed() == not is_settled(account, item.paper, year) }

  // Whatever its kind, a paper isn't asked for if we have or have waived every day that it's for.
  claim every item in result {
    if item.is_owed() {
      any day: Int {
        covers(item.paper.needed, day) and not has_day(account, item.paper, day)
      }
    }
  }

  claim every item in result {
    item.account == account.name.text
      and (item.status is :gaps(_)) == (item.is_owed() and item.paper.kind.cadence is :day_for_day)
  }

  // The days that are asked for are exactly those that we need and don't have.
  claim every item in result {
    if item.status is :gaps(asked) {
      every day: Int {
        covers(asked, day)
          == (covers(item.paper.needed, day) and not has_day(account, item.paper, day))
      }
    }
  }

  // Another paper would help exactly when it would supply something that the account lacks.
  claim every arrival: Arrival {
    (any item in result { item.is_helped_by(arrival, year) })
      == could_use(account, arrival, implications, year)
  }

  expectations.expected(account, implications, year).map(paper => Item {
    account: account.name.text,
    paper,
    status: status_of(account, paper, year),
  })
}

pub fn checklist(all: [Account], implications: [Implication], year: Span) -> List<Item> {
  claim every account in all {
    every item in items_of(account, implications, year) { result.has(item) }
  }

  claim every item in result {
    any account in all { items_of(account, implications, year).has(item) }
  }

  // Each account's items are there once, and together.
  claim result == all.flat_map(account => items_of(account, implications, year))

  var items = List<Item>()
  for account in all { items.append(items_of(account, implications, year)) }
  items
}

// Returns the items to ask the client for.
pub fn owed(items: [Item]) -> List<Item> {
  claim every item in items { result.has(item) == item.is_owed() }
  claim every item in result { items.has(item) }
  claim every item in result { result.count_of(item) == items.count_of(item) }

  items.filter(item => item.is_owed())
}

pub type Standing = ready | waiting | nothing_expected | to_check

pub fn standing(items: [Item], rows_in_doubt: [Size]) -> Standing {
  spec owes = any item in items { item.is_owed() }

  claim (result is :ready) == (items.size > 0 and not owes)
  claim (result is :waiting) == (owes and rows_in_doubt.is_empty())
  claim (result is :to_check) == (owes and not rows_in_doubt.is_empty())

  if items.is_empty() { return :nothing_expected }
  if not items.any(item => item.is_owed()) { return :ready }
  if rows_in_doubt.is_empty() { :waiting } else { :to_check }
}

// Nobody starts on a return and then finds that an expected paper or day is missing.
pub proof fn a_ready_file_lacks_nothing(
  all: [Account],
  implications: [Implication],
  year: Span,
  account: Account,
  rows_in_doubt: [Size],
) {
  require all.has(account)
  claim if items_of(account, implications, year) returns _
      and standing(checklist(all, implications, year), rows_in_doubt) is :ready {
    every paper in expectations.expected(account, implications, year) {
      is_settled(account, paper, year)
    }
  }
}

// After a switch, the old issuer's paper is never enough, as long as the new one has an open day.
pub proof fn a_ready_file_has_the_new_issuers_paper(
  account: Account,
  implications: [Implication],
  year: Span,
  switch: Switch,
  day: Int,
) {
  require account.switches.has(switch), switch.day <= day
  require year.has(day), expectations.is_open_on(account, day)
  require every other in account.switches {
    not (other.stops(switch.kind, switch.to) and switch.day <= other.day <= day)
  }

  claim if standing(items_of(account, implications, year), []) is :ready {
    any paper in expectations.expected(account, implications, year) {
      paper.kind == switch.kind
        and paper.issuer?.key == switch.to.key
        and covers(paper.needed, day)
        and is_settled(account, paper, year)
    }
  }
}

// A letter is never held for the sake of the account that a paper is already under.
pub proof fn an_account_lacks_none_of_its_own_papers(
  account: Account,
  arrival: Arrival,
  implications: [Implication],
  year: Span,
) {
  require account.arrivals.has(arrival)
  claim if expectations.expected(account, implications, year) returns _ {
    not could_use(account, arrival, implications, year)
  }
}

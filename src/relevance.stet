// Says whether a paper or a waiver is of use to an account, and which of its papers are extra.
import ./accounts { Account, Arrival, Waiver }
import ./checklists { Item, is_arrival_of, is_waiver_of }
import ./days { Span, covers }
import ./expectations { Expected, counts_for, expected }
import ./names { Name }
import ./periods { Year, days_of, year_of }
import ./rules { Kind, Rules }

// How well a period has to fit an expected paper. The two differ only for a day-for-day paper.
pub type Fit =
  | enough_to_ask   // Any day of the year is enough to ask staff whose the paper is.
  | enough_to_pick  // It takes a needed day to pick the account for them, or to accept a waiver.

// Whether the paper fits one on the account's checklist, in any year.
pub fn expects(account: Account, firm: Rules, arrival: Arrival, fit: Fit) -> Bool {
  claim result == any year: Year {
    any paper in expected(account, firm.implications, days_of(year)) {
      is_arrival_of(arrival, paper) and fits(arrival.period, paper, days_of(year), fit)
    }
  }

  fits_in_any_year(account, firm, arrival.period, fit, paper => is_arrival_of(arrival, paper))
}

pub fn waives_anything(account: Account, firm: Rules, waiver: Waiver) -> Bool {
  claim result == any year: Year {
    any paper in expected(account, firm.implications, days_of(year)) {
      is_waiver_of(waiver, paper)
        and if waiver.kind.cadence is :day_for_day {
          needs_a_day_of(paper, waiver.period)
        } else {
          fits(waiver.period, paper, days_of(year), :enough_to_pick)
        }
    }
  }

  fits_in_any_year(
    account,
    firm,
    waiver.period,
    :enough_to_pick,
    paper => is_waiver_of(waiver, paper),
  )
}

// Whether a paper or a waiver for `period` goes with this year's `paper`.
fn fits(period: Span, paper: Expected, year: Span, fit: Fit) -> Bool {
  claim result
    == if paper.kind.cadence is :day_for_day {
      (any day in year.first..=year.last { period.has(day) })
        and (fit is :enough_to_ask or needs_a_day_of(paper, period))
    } else {
      counts_for(period, year) or every day: Int {
        if covers(paper.needed, day) { period.has(day) }
      }
    }

  if paper.kind.cadence is not :day_for_day {
    return counts_for(period, year) or days.are_within(paper.needed, period)
  }

  is_in_year = period.first <= year.last and period.last >= year.first
  is_in_year and (fit is :enough_to_ask or days.overlap(paper.needed, period))
}

pub spec fn needs_a_day_of(paper: Expected, period: Span) -> Bool {
  any day: Int { covers(paper.needed, day) and period.has(day) }
}

// Whether `period` fits some paper that the account expects, and that `matches`.
fn fits_in_any_year(
  account: Account,
  firm: Rules,
  period: Span,
  fit: Fit,
  matches: pure fn(Expected) -> Bool,
) -> Bool {
  claim result == any year: Year {
    fits_in_year(account, firm, period, days_of(year), fit, matches)
  }

  for year in year_of(period.first)..=year_of(period.last) {
    if fits_in_year(account, firm, period, days_of(year), fit, matches) { return true }
  }

  false
}

fn fits_in_year(
  account: Account,
  firm: Rules,
  period: Span,
  year: Span,
  fit: Fit,
  matches: pure fn(Expected) -> Bool,
) -> Bool {
  claim result == any paper in expected(account, firm.implications, year) {
    matches(paper) and fits(period, paper, year, fit)
  }

  claim if result { period.first <= year.last and period.last >= year.first }

  papers = expected(account, firm.implications, year)
  prove every paper in papers { covers(paper.needed, paper.needed[0].first) }
  papers.any(paper => matches(paper) and fits(period, paper, year, fit))
}

// Nothing is expected of a closed account, or of an issuer that a switch has left with no days. But
// whoever prepares the return should know what came, so such a paper is shown as extra.
pub data Extra { kind: Kind, issuer: Name, cause: Cause }
pub type Cause = account_closed | issuer_switched

// `items` is the account's checklist for `year`.
pub fn extras(account: Account, items: [Item], year: Span) -> List<Extra> {
  is_closed_all_year = account.unclosed_days(year).is_empty()
  var found = List<Extra>()
  for arrival in account.arrivals {
    if not is_shown_in(arrival, year) { continue }
    cause: Cause = if is_closed_all_year or is_for_closed_days(arrival, account) {
      :account_closed
    } else if is_switched_out(arrival, items) {
      :issuer_switched
    } else {
      continue
    }

    found.push(Extra { kind: arrival.kind, issuer: arrival.issuer, cause })
  }

  found
}

// A statement is shown only in the year in which it starts, since the last one may run on.
fn is_shown_in(arrival: Arrival, year: Span) -> Bool {
  if arrival.kind.cadence is :day_for_day { return year.has(arrival.period.first) }
  counts_for(arrival.period, year)
}

// Whether this is a statement, and the account is closed on all of its days.
fn is_for_closed_days(arrival: Arrival, account: Account) -> Bool {
  arrival.kind.cadence is :day_for_day and account.unclosed_days(arrival.period).is_empty()
}

// Whether this kind of paper is expected, but only from other issuers.
fn is_switched_out(arrival: Arrival, items: [Item]) -> Bool {
  items.any(item => item.paper.kind == arrival.kind)
    and not items.any(item => is_arrival_of(arrival, item.paper))
}

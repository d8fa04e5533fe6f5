// A paper that names no account is under its issuer's name. It's in doubt for a year if it would
// supply something that another of the client's accounts lacks, since it may really be that one's.
import ./accounts { Account, Arrival }
import ./checklists { Item }
import ./clients { Client }
import ./days { Span }
import ./names { Name }
import ./periods { Year, days_of, year_of }
import ./rules { Implication, Rules }

// Whether this row is a paper that names no account, and that some account could use. That's never
// the issuer's namesake, which has it already.
pub spec fn is_in_doubt(client: Client, row: Size, firm: Rules, year: Span) -> Bool {
  opaque
  any account in client.accounts {
    any arrival in account.arrivals {
      arrival.unassigned_row == row and client.could_use(arrival, firm, year)
    }
  }
}

// Returns the client's rows that are in doubt for a year in which they owe these items.
pub fn in_year(client: Client, owed: [Item], year: Span) -> List<Size> {
  claim result.is_sorted()
  claim every row: Size {
    result.has(row) == any account in client.accounts {
      any arrival in account.arrivals {
        arrival.unassigned_row == row and any item in owed { item.is_helped_by(arrival, year) }
      }
    }
  }

  client.accounts.flat_map(account => rows_that_help(account.arrivals, owed, year)).sorted()
}

// Returns the rows of `moved` that are in doubt, in any year, for an account that isn't named `to`.
// A rename would name their account for good, so nobody would be asked about them again.
pub fn hidden_by_rename(client: Client, firm: Rules, moved: Account, to: Name) -> List<Size> {
  claim every row: Size {
    result.has(row) == any year: Year {
      is_in_doubt_elsewhere(client, row, moved.unassigned_papers(), to, firm, year)
    }
  }

  papers = moved.unassigned_papers()
  years = years_of(papers)
  var found = Set<Size>()
  for year in years {
    invariant every row: Size {
      found.has(row) == any done in years {
        not _rest.has(done) and is_in_doubt_elsewhere(client, row, papers, to, firm, done)
      }
    }

    if client.has_left_by(year) { continue }
    span = days_of(year)
    spec before = found
    for at, account in client.accounts {
      invariant every row: Size {
        found.has(row)
          == (before.has(row) or any done in client.accounts[..at] {
            done.name.key != to.key and could_use_row(done, papers, row, firm.implications, span)
          })
      }

      if account.name.key == to.key { continue }
      items = checklists.items_of(account, firm.implications, span)
      found.extend(rows_that_help(papers, items, span))
    }
  }

  found.keys().sorted()
}

// Whether this row is one of `papers`, and is in doubt for an account that isn't named `except`.
spec fn is_in_doubt_elsewhere(
  client: Client,
  row: Size,
  papers: [Arrival],
  except: Name,
  firm: Rules,
  year: Year,
) -> Bool {
  opaque
  not client.has_left_by(year) and any account in client.accounts {
    account.name.key != except.key
      and could_use_row(account, papers, row, firm.implications, days_of(year))
  }
}

// Whether the account could use the one of `arrivals` that's in this row and names no account.
spec fn could_use_row(
  account: Account,
  arrivals: [Arrival],
  row: Size,
  implications: [Implication],
  year: Span,
) -> Bool {
  opaque

  claim if result {
    any arrival in arrivals {
      arrival.period.first <= year.last and arrival.period.last >= year.first
    }
  }

  any arrival in arrivals {
    arrival.unassigned_row == row and checklists.could_use(account, arrival, implications, year)
  }
}

// Returns the rows of the papers that name no account, and would help with one of these items.
fn rows_that_help(arrivals: [Arrival], items: [Item], year: Span) -> List<Size> {
  claim every row: Size {
    result.has(row) == any arrival in arrivals {
      arrival.unassigned_row == row and any item in items { item.is_helped_by(arrival, year) }
    }
  }

  var found = List<Size>()
  for arrival in arrivals {
    row = arrival.unassigned_row else continue
    if items.any(item => item.is_helped_by(arrival, year)) { found.push(row) }
  }

  found
}

// Returns each year that has a day of one of these papers.
fn years_of(papers: [Arrival]) -> Set<Year> {
  claim every paper in papers {
    every year: Year {
      if year_of(paper.period.first) <= year <= year_of(paper.period.last) { result.has(year) }
    }
  }

  var found = Set<Year>()
  for paper in papers {
    for year in year_of(paper.period.first)..=year_of(paper.period.last) { found.add(year) }
  }

  found
}

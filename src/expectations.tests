import ./accounts { Event }
import ./helpers { arrival, event, kind, name, period, sample_rules }

fn account(take arrivals: List<Arrival>, take events: List<Event> = []) -> Account {
  Account { name: name("Elm St"), arrivals, events }
}

fn papers(history: Account, year: Str) -> List<Text> {
  expected(history, sample_rules().implications, period(year))
    .map(one => "{one.kind.name} from {one.issuer?.text else "anyone"}")
}

fn needed(history: Account, year: Str) -> List<List<Span>> {
  expected(history, [], period(year)).map(one => copy one.needed)
}

test "a recurring paper carries over, even past a year in which it never came" {
  history = account([arrival("W-2", "Acme", "2023"), arrival("W-2", "ACME", "2024")])
  expect papers(history, each("2023", "2025", "2026", "9999")) == ["W-2 from Acme"]
  expect papers(history, "2022").is_empty()
}

test "a paper that comes once doesn't carry over" {
  history = account([arrival("1099-S", "Title Co", "2025-06-30")])
  expect papers(history, "2025") == ["1099-S from Title Co"]
  expect papers(history, "2026").is_empty()
}

test "each issuer's paper is expected" {
  history = account([arrival("K-1", "Oak LP", "2025"), arrival("K-1", "Ash LP", "2025")])
  expect papers(history, "2026") == ["K-1 from Oak LP", "K-1 from Ash LP"]
}

test "a fiscal year counts where it ends, but a statement counts in each year that it touches" {
  span = "2025-07..2026-06"
  history = account([arrival("K-1", "Oak LP", span), arrival("bank-statement", "Chase", span)])
  expect papers(history, "2025") == ["bank-statement from Chase"]
  expect papers(history, "2026") == ["K-1 from Oak LP", "bank-statement from Chase"]
}

test "a closed account is expected for its final year, and a late paper doesn't reopen it" {
  history = account(
    [
      arrival("bank-statement", "Chase", "2025"),
      arrival("bank-statement", "Chase", "2026-12-15..2027-01-14"),
    ],
    [event("closed-account", "2026-12-20")],
  )

  expect needed(history, "2026") == [[period("2026..2026-12-20")]]
  expect papers(history, each("2027", "2028")).is_empty()
}

test "a new job calls for its W-2 from that year on, and from a named issuer once one is known" {
  var history = account([], [event("new-job", "2026-03-01")])
  expect papers(history, "2025").is_empty()
  expect papers(history, each("2026", "2027")) == ["W-2 from anyone"]

  history.arrivals.push(arrival("W-2", "ADP", "2026"))
  expect papers(history, each("2026", "2027")) == ["W-2 from ADP"]
}

test "a sold rental calls for the papers of the sale, and all that they imply, in that year alone" {
  history = account([arrival("1098", "Chase", "2025")], [event("sold-rental", "2026-06-30")])
  expect papers(history, "2025") == ["1098 from Chase", "property-tax from anyone"]
  expect papers(history, "2026").map(paper => paper.trim_suffix(" from anyone")).join(" ")
    == "1098 from Chase sale-statement rent-statement property-tax insurance 1099-S"
  expect papers(history, "2027").is_empty()
}

test "rules chain in any order, and may form a cycle" {
  chain = [("K-1", "W-2"), ("1098", "K-1"), ("W-2", "1098"), ("1099-R", "1099-B")].map(
    ((a, b)) => Implication { premise: kind(a), conclusion: kind(b) }
  )

  found = expected(account([arrival("1098", "Chase", "2025")]), chain, period("2026"))
  expect found.map(one => copy one.reason)
    == [:supplied, :implied_by(kind("1098")), :implied_by(kind("K-1"))]
}

test "statements are needed from the day that the account opened" {
  history =
    account([arrival("bank-statement", "Chase", "2026-03")], [event("opened-bank", "2026-03-15")])
  expect needed(history, "2026") == [[period("2026-03-15..2026")]]
  expect needed(history, "2027") == [[period("2027")]]
}

test "an opening doesn't excuse the days of a paper that was already coming" {
  history =
    account([arrival("bank-statement", "Chase", "2025")], [event("opened-bank", "2026-06-01")])
  expect needed(history, "2026") == [[period("2026")]]
}

test "a home that's let partway through a year needs rent statements only from then" {
  history = account([arrival("1098", "Chase", "2025")], [event("bought-rental", "2026-06-01")])
  expect needed(history, "2026").last() == [period("2026-06..2026")]
}

test "only a statement that ends before the opening day shows that the account is older" {
  (last_day, first_needed) = each(("2026-03-14", "2026-01-01"), ("2026-03-15", "2026-03-15"))
  history = account(
    [arrival("bank-statement", "Chase", "2026-03..{last_day}")],
    [event("opened-bank", "2026-03-15")],
  )
  expect needed(history, "2026") == [[period("{first_needed}..2026")]]
}

test "an account that closes again after reopening is expected for that year too, and no later" {
  history = account(
    [arrival("bank-statement", "Chase", "2022")],
    [
      event("closed-account", "2026-03-31"),
      event("closed-account", "2023-06-30"),
      event("opened-bank", "2025-09-01"),
    ],
  )

  expect needed(history, "2023") == [[period("2023-01..2023-06")]]
  expect needed(history, "2025") == [[period("2025-09..2025")]]
  expect needed(history, "2026") == [[period("2026-Q1")]]
  expect papers(history, each("2024", "2027")).is_empty()
}

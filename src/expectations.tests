import ./accounts { Event }
import ./helpers { arrival, event, kind, name, period, sample_rules, switch }

fn account(take arrivals: List<Arrival>, take events: List<Event> = []) -> Account {
  Account { name: name("Elm St"), arrivals, events }
}

fn papers(history: Account, year: Str) -> List<Text> {
  expected(history, sample_rules().implications, period(year))
    .map(one => "{one.kind.name} from {one.issuer?.text else "anyone"}")
}

fn needed(history: Account, year: Str) -> List<List<Span>> {
  expected(history, [], period(year)).map(one => copy one.needed)
}

test "a recurring paper carries over, even past a year in which it never came" {
  history = account([arrival("W-2", "Acme", "2023"), arrival("W-2", "ACME", "2024")])
  expect papers(history, each("2023", "2025", "2026", "9999")) == ["W-2 from Acme"]
  expect papers(history, "2022").is_empty()
}

test "a paper that comes once doesn't carry over" {
  history = account([arrival("1099-S", "Title Co", "2025-06-30")])
  expect papers(history, "2025") == ["1099-S from Title Co"]
  expect papers(history, "2026").is_empty()
}

test "each issuer's paper is expected" {
  history = account([arrival("K-1", "Oak LP", "2025"), arrival("K-1", "Ash LP", "2025")])
  expect papers(history, "2026") == ["K-1 from Oak LP", "K-1 from Ash LP"]
}

test "a fiscal year counts where it ends, but a statement counts in each year that it touches" {
  span = "2025-07..2026-06"
  history = account([arrival("K-1", "Oak LP", span), arrival("bank-statement", "Chase", span)])
  expect papers(history, "2025") == ["bank-statement from Chase"]
  expect papers(history, "2026") == ["K-1 from Oak LP", "bank-statement from Chase"]
}

test "a closed account is expected for its final year, and a late paper doesn't reopen it" {
  history = account(
    [
      arrival("bank-statement", "Chase", "2025"),
      arrival("bank-statement", "Chase", "2026-12-15..2027-01-14"),
    ],
    [event("closed-account", "2026-12-20")],
  )

  expect needed(history, "2026") == [[period("2026..2026-12-20")]]
  expect papers(history, each("2027", "2028")).is_empty()
}

test "a new job calls for its W-2 from that year on, and from a named issuer once one is known" {
  var history = account([], [event("new-job", "2026-03-01")])
  expect papers(history, "2025").is_empty()
  expect papers(history, each("2026", "2027")) == ["W-2 from anyone"]

  history.arrivals.push(arrival("W-2", "ADP", "2026"))
  expect papers(history, each("2026", "2027")) == ["W-2 from ADP"]
}

test "a sold rental calls for the papers of the sale, and all that they imply, in that year alone" {
  history = account([arrival("1098", "Chase", "2025")], [event("sold-rental", "2026-06-30")])
  expect papers(history, "2025") == ["1098 from Chase", "property-tax from anyone"]
  expect papers(history, "2026").map(paper => paper.trim_suffix(" from anyone")).join(" ")
    == "1098 from Chase sale-statement rent-statement property-tax insurance 1099-S"
  expect papers(history, "2027").is_empty()
}

test "rules chain in any order, and may form a cycle" {
  chain = [("K-1", "W-2"), ("1098", "K-1"), ("W-2", "1098"), ("1099-R", "1099-B")].map(
    ((a, b)) => Implication { premise: kind(a), conclusion: kind(b) }
  )

  found = expected(account([arrival("1098", "Chase", "2025")]), chain, period("2026"))
  expect found.map(one => copy one.reason)
    == [:supplied, :implied_by(kind("1098")), :implied_by(kind("K-1"))]
}

test "statements are needed from the day that the account opened" {
  history =
    account([arrival("bank-statement", "Chase", "2026-03")], [event("opened-bank", "2026-03-15")])
  expect needed(history, "2026") == [[period("2026-03-15..2026")]]
  expect needed(history, "2027") == [[period("2027")]]
}

test "an opening doesn't excuse the days of a paper that was already coming" {
  history =
    account([arrival("bank-statement", "Chase", "2025")], [event("opened-bank", "2026-06-01")])
  expect needed(history, "2026") == [[period("2026")]]
}

test "a home that's let partway through a year needs rent statements only from then" {
  history = account([arrival("1098", "Chase", "2025")], [event("bought-rental", "2026-06-01")])
  expect needed(history, "2026").last() == [period("2026-06..2026")]
}

test "only a statement that ends before the opening day shows that the account is older" {
  (last_day, first_needed) = each(("2026-03-14", "2026-01-01"), ("2026-03-15", "2026-03-15"))
  history = account(
    [arrival("bank-statement", "Chase", "2026-03..{last_day}")],
    [event("opened-bank", "2026-03-15")],
  )
  expect needed(history, "2026") == [[period("{first_needed}..2026")]]
}

test "an account that closes again after reopening is expected for that year too, and no later" {
  history = account(
    [arrival("bank-statement", "Chase", "2022")],
    [
      event("closed-account", "2026-03-31"),
      event("closed-account", "2023-06-30"),
      event("opened-bank", "2025-09-01"),
    ],
  )

  expect needed(history, "2023") == [[period("2023-01..2023-06")]]
  expect needed(history, "2025") == [[period("2025-09..2025")]]
  expect needed(history, "2026") == [[period("2026-Q1")]]
  expect papers(history, each("2024", "2027")).is_empty()
}

fn switched(take history: Account, take changes: List<Switch>) -> Account {
  history.switches = changes
  history
}

// Returns each line's issuer and days.
fn shares(history: Account, year: Str) -> List<(Text, List<Span>)> {
  expected(history, [], period(year))
    .map(one => (copy one.issuer?.text else "anyone", copy one.needed))
}

test "a switch divides its year, and calls for both issuers though neither has sent anything" {
  history = switched(account([]), [switch("1098", "Wells", "Rocket", "2026-05-10")])
  expect papers(history, "2025").is_empty()
  expect papers(history, "2026")
    == ["1098 from Wells", "1098 from Rocket", "property-tax from anyone"]
  expect shares(history, "2026")
    == [("Wells", [period("2026..2026-05-09")]), ("Rocket", [period("2026-05-10..2026")])]
  expect papers(history, each("2027", "9999")) == ["1098 from Rocket", "property-tax from anyone"]
}

test "a switch on January 1 leaves each issuer a year of its own" {
  history = switched(account([]), [switch("1098", "Wells", "Rocket", "2026-01-01")])
  expect papers(history, "2025") == ["1098 from Wells", "property-tax from anyone"]
  expect papers(history, "2026") == ["1098 from Rocket", "property-tax from anyone"]
}

test "a switch on the first or the last day that can be written is followed" {
  first = switched(account([]), [switch("K-1", "Oak", "Ash", "0001-01-01")])
  expect papers(first, each("0001", "2026")) == ["K-1 from Ash"]

  last = switched(account([]), [switch("K-1", "Oak", "Ash", "9999-12-31")])
  expect shares(last, "9999")
    == [("Oak", [period("9999..9999-12-30")]), ("Ash", [period("9999-12-31")])]
}

test "no late paper or reopening brings the old issuer back, and other issuers are unaffected" {
  history = switched(
    account(
      [arrival("K-1", "Oak", "2027"), arrival("K-1", "Elm", "2025")],
      [event("closed-account", "2026-08-01"), event("new-job", "2027-03-01")],
    ),
    [switch("K-1", "Oak", "Ash", "2026-05-10")],
  )

  expect papers(history, "2027") == ["K-1 from Elm", "K-1 from Ash", "W-2 from anyone"]
  expect shares(history, "2026")[0] == ("Elm", [period("2026..2026-08-01")])
}

test "the new issuer has the earlier days only if a paper of theirs ended before the switch" {
  (last_day, first_needed) = each(("2026-06-30", "2026-01-01"), ("2026-07-01", "2026-07-01"))
  history = switched(account([arrival("rent-statement", "Ash", "2026-06..{last_day}")]), [
    switch("rent-statement", "Oak", "Ash", "2026-07-01"),
  ])

  expect shares(history, "2026")
    == [("Ash", [period("{first_needed}..2026")]), ("Oak", [period("2026-01..2026-06")])]
}

test "any issuer will do in a year that leaves none" {
  history = switched(account([arrival("rent-statement", "Ash", "2025-12..2026-07")]), [
    switch("rent-statement", "Oak", "Ash", "2026-07-01"),
  ])

  expect shares(history, "2025") == [("anyone", [period("2025")])]
}

test "days before the opening are needed from the old issuer only if the switch is before it too" {
  bought = account([], [event("new-job", "2026-03-01")])
  expect shares(switched(bought, [switch("W-2", "Oak", "Ash", "2026-03-01")]), "2026")
    == [("Ash", [period("2026-03..2026")])]
  expect shares(switched(bought, [switch("W-2", "Oak", "Ash", "2026-02-01")]), "2026")
    == [("Oak", [period("2026-01")]), ("Ash", [period("2026-02..2026")])]
}

test "issuers that have sent nothing follow in the log's order, with their earliest switch" {
  history = switched(account([arrival("K-1", "Yew", "2025")], []), [
    switch("K-1", "Elm", "Ash", "2026-09-01"),
    switch("K-1", "Oak", "Elm", "2026-03-01"),
    switch("K-1", "Ash", "Yew", "2026-11-01"),
  ])

  expect expected(history, [], period("2026")).map(one => (copy one.issuer, copy one.reason)) == [
    (name("Yew"), :supplied),
    (name("Elm"), :switch(period("2026-03").first)),
    (name("Ash"), :switch(period("2026-09").first)),
    (name("Oak"), :switch(period("2026-03").first)),
  ]
}

import ./accounts { Event }
import ./helpers { arrival, event, period }

fn account(take arrivals: List<Arrival>, take events: List<Event> = []) -> Account {
  Account { name: "Elm St", arrivals, events }
}

fn papers(history: Account, year: Str) -> List<Text> {
  expected(history, period(year))
    .map(one => "{one.kind.name} from {one.issuer?.text else "anyone"}")
}

test "a recurring paper carries over, even past a year in which it never came" {
  history = account([arrival("W-2", "Acme", "2023"), arrival("W-2", "ACME", "2024")])
  expect papers(history, each("2023", "2025", "2026", "9999")) == ["W-2 from Acme"]
  expect papers(history, "2022").is_empty()
}

test "a paper that comes once doesn't carry over" {
  history = account([arrival("1099-S", "Title Co", "2025-06-30")])
  expect papers(history, "2025") == ["1099-S from Title Co"]
  expect papers(history, "2026").is_empty()
}

test "each issuer's paper is expected" {
  history = account([arrival("K-1", "Oak LP", "2025"), arrival("K-1", "Ash LP", "2025")])
  expect papers(history, "2026") == ["K-1 from Oak LP", "K-1 from Ash LP"]
}

test "a fiscal year counts where it ends, but a statement counts in each year that it touches" {
  span = "2025-07..2026-06"
  history = account([arrival("K-1", "Oak LP", span), arrival("bank-statement", "Chase", span)])
  expect papers(history, "2025") == ["bank-statement from Chase"]
  expect papers(history, "2026") == ["K-1 from Oak LP", "bank-statement from Chase"]
}

test "a closed account is expected for its final year, and a late paper doesn't reopen it" {
  history = account(
    [
      arrival("bank-statement", "Chase", "2025"),
      arrival("bank-statement", "Chase", "2026-12-15..2027-01-14"),
    ],
    [event("closed-account", "2026-12-20")],
  )

  expect expected(history, period("2026")).map(one => copy one.needed)
    == [[period("2026..2026-12-20")]]
  expect papers(history, each("2027", "2028")).is_empty()
}

import ./helpers { arrival, event, name, period, switch, waiver }

fn statuses(account: Account, year: Str) -> List<Status> {
  items_of(account, [], period(year)).map(item => copy item.status)
}

fn account_with(take arrivals: List<Arrival>) -> Account {
  Account { name: name("Main"), arrivals }
}

test "a paper settles only its own year, kind and issuer" {
  var account = account_with([arrival("K-1", "Oak", "2025"), arrival("K-1", "Ash", "2025")])
  account.arrivals.push(arrival("K-1", "OAK", "2026"))
  account.arrivals.push(arrival("1099-INT", "Ash", "2026"))
  account.arrivals.push(arrival("K-1", "Ash", "2027"))
  expect statuses(account, "2026") == [:received, :missing([period("2026")]), :received]
}

test "a leap day that no statement covers is a gap" {
  var account = account_with([
    arrival("bank-statement", "Chase", "2024-03..2025-01-14"),
    arrival("bank-statement", "Chase", "2023-12-15..2024-02-28"),
  ])

  expect statuses(account, "2024") == [:gaps([period("2024-02-29")])]
  account.arrivals.push(arrival("bank-statement", "Chase", "2024-02"))
  expect statuses(account, "2024") == [:received]
}

test "a waiver covers just its own days" {
  var account = account_with([arrival("bank-statement", "Chase", "2026-Q1")])
  account.waivers.push(waiver("bank-statement", none, "2026-Q2..2026-11"))
  expect statuses(account, "2026") == [:gaps([period("2026-12")])]

  account.waivers.push(waiver("bank-statement", "Chase", "2026-12"))
  expect statuses(account, "2026") == [:waived]
  expect statuses(account, "2027") == [:gaps([period("2027")])]
}

test "a waiver carries over only if its period does, and may name one issuer" {
  var account = account_with([arrival("K-1", "Oak", "2025"), arrival("K-1", "Ash", "2025")])
  account.waivers = [waiver("K-1", "Oak", "2026"), waiver("K-1", "Ash", "2027..")]
  expect statuses(account, "2026") == [:waived, :missing([period("2026")])]
  later = each("2027", "2040")
  expect statuses(account, later) == [:missing([period(later)]), :waived]
}

test "a file is ready once all of its accounts are settled, but not when nothing is expected" {
  var all: List<Account> = [
    account_with([arrival("1099-INT", "Chase", "2026")]),
    Account { name: name("Acme"), events: [event("new-job", "2026-03-01")] },
  ]

  expect standing(checklist(all, [], period("2025")), []) == :nothing_expected
  expect standing(checklist(all, [], period("2026")), []) == :waiting
  all[1].arrivals.push(arrival("W-2", "Acme", "2026"))
  expect standing(checklist(all, [], period("2026")), []) == :ready
}

test "a yearly paper that covers its issuer's share settles it, and not the other issuer's" {
  var account = account_with([arrival("insurance", "Geico", "2026-07..2027-06")])
  account.switches = [switch("insurance", "Allstate", "Geico", "2026-07-01")]
  expect statuses(account, "2026") == [:missing([period("2026-01..2026-06")]), :received]

  account.waivers = [waiver("insurance", "Allstate", "2026")]
  expect statuses(account, "2026") == [:waived, :received]
}

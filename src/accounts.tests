import ./helpers { event, name, period }

fn with_events(take events: List<Event>) -> Account { Account { name: name("Acme"), events } }

test "an account is open on its closing day, and not after" {
  account = with_events([event("left-job", "2025-12-31")])
  expect account.unclosed_days(period("2025")) == [period("2025")]
  expect account.unclosed_days(period(each("2026", "2027", "9999"))).is_empty()

  new_year = with_events([event("left-job", "2026-01-01")])
  expect new_year.unclosed_days(period("2026")) == [period("2026-01-01")]
}

test "a later opening reopens it, whichever was logged first" {
  var events: List<Event> = [event("left-job", "2026-03-31"), event("new-job", "2026-09-01")]
  if each(false, true) { events.reverse() }

  account = with_events(events)
  expect account.unclosed_days(period("2026")) == [period("2026-Q1"), period("2026-09..2026")]
  expect account.opening_day() is none
}

test "an account that opens and closes on one day ends up closed" {
  account = with_events([event("left-job", "2026-05-04"), event("new-job", "2026-05-04")])
  expect account.opening_day() == period("2026-05-04").first
  expect account.unclosed_days(period("2027")).is_empty()
}

test "a second closing doesn't put off the first" {
  account = with_events([event("left-job", "2026-02-01"), event("left-job", "2025-06-30")])
  expect account.unclosed_days(period("2026")).is_empty()
}

fn ends(period: Span?) -> Text {
  span = period else return "refused"
  "{Date.from_day_number(span.first)} {Date.from_day_number(span.last)}"
}

test "a period is a year, a quarter, a month, a day or a range of them" {
  expect ends(parse("2026")) == "2026-01-01 2026-12-31"
  expect ends(parse("2026-Q1")) == "2026-01-01 2026-03-31"
  expect ends(parse("2026-q2")) == "2026-04-01 2026-06-30"
  expect ends(parse("2026-Q3")) == "2026-07-01 2026-09-30"
  expect ends(parse("2026-Q4")) == "2026-10-01 2026-12-31"
  expect ends(parse("2024-02")) == "2024-02-01 2024-02-29"
  expect ends(parse("2026-03-15")) == "2026-03-15 2026-03-15"
  expect ends(parse("2025-12-15..2026-02")) == "2025-12-15 2026-02-28"
}

test "anything else is refused" {
  text = each(
    "",
    "26",
    "+026",
    "2026-13",
    "2026-02-29",
    "2026-Q5",
    "2026-",
    "3/1/2026",
    "Mar-26",
    "..2026",
    "2026-03..2026-02",
    "2025..2026..2027",
    "2025..2026..",
  )

  expect parse(text) is none
  expect parse_open_ended(text) is none
}

test "a period may have no end only where that's asked for" {
  expect parse("2026..") is none
  expect ends(parse_open_ended("2026-07..")) == "2026-07-01 9999-12-31"
  expect ends(parse_open_ended("2026-07")) == "2026-07-01 2026-07-31"
}

test "every day is in its own year and no other" (day: Day, year: Year) {
  expect days_of(year_of(day)).has(day)
  expect days_of(year).has(day) == (year == year_of(day))
}

test "a span is described to the day" {
  expect parse("2026-03..2026-04-15").map(describe) == "March 1 to April 15, 2026"
  expect parse("2024-02-29").map(describe) == "February 29, 2024"
}

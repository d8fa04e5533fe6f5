// Periods as staff type them, and as clients read them.
import time { Date, YearMonth }
import ./days { Day, Span }

// Tax years are calendar years.
pub type Year = time.Year

pub fn year_of(day: Day) -> Year { Date.from_day_number(day).year }

pub fn days_of(year: Year) -> Span {
  claim every day: Day { result.has(day) == (year_of(day) == year) }
  claim every day: Day { (day < result.first) == (year_of(day) < year) }

  months(year, 1, 12)
}

fn months(year: Year, first: time.Month, last: time.Month) -> Span {
  Span {
    first: YearMonth { year, month: first }.first_day().day_number(),
    last: YearMonth { year, month: last }.last_day().day_number(),
  }
}

// Takes exactly four digits, so that 26 isn't read as a year in the first century.
pub fn parse_year(text: Str) -> Year? {
  if text.size != 4 { return none }
  Year.of(try text.parse_digits(10))
}

pub fn parse_day(text: Str) -> Day? { (try Date.parse(text)).day_number() }

// Reads a year, a quarter, a month or a day: 2026, 2026-Q1, 2026-03 or 2026-03-15.
fn parse_unit(text: Str) -> Span? {
  if parse_day(text) is some(day) { return Span { first: day, last: day } }
  if YearMonth.parse(text) is some(month) { return months(month.year, month.month, month.month) }

  (digits, rest) = text.cut('-')
  year = try parse_year(digits)
  quarter = rest else return days_of(year)
  match quarter {
    "Q1" | "q1" => months(year, 1, 3)
    "Q2" | "q2" => months(year, 4, 6)
    "Q3" | "q3" => months(year, 7, 9)
    "Q4" | "q4" => months(year, 10, 12)
    else => none
  }
}

// Reads one unit, or two with .. between them. Returns none if the period ends before it starts.
pub fn parse(text: Str) -> Span? {
  (start, end) = text.cut_text("..")
  first = (try parse_unit(start)).first
  last = (try parse_unit(end else start)).last
  if first <= last { Span { first, last } } else { none }
}

// Like `parse`, but also takes a period with no end, such as "2026..".
pub fn parse_open_ended(text: Str) -> Span? {
  start = text.strip_suffix("..") else return parse(text)
  Span { first: (try parse_unit(start)).first, last: days_of(9999).last }
}

// Describes a span that lies within one year, as in "March 1 to April 15, 2026".
pub fn describe(span: Span) -> Text {
  require year_of(span.first) == year_of(span.last)

  end = "{month_and_day(span.last)}, {year_of(span.last)}"
  if span.first == span.last { end } else { "{month_and_day(span.first)} to {end}" }
}

fn month_and_day(day: Day) -> Text {
  date = Date.from_day_number(day)
  "{time.month_names[date.month - 1]} {date.day}"
}

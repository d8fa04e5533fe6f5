// A slow model of the checklists, which works a day at a time from the rules in README.md and
// NOTES.md. It calls none of the program's code.
import time { Date }

// The rules include a chain and a cycle.
pub const firm = """
  paper wage yearly wage
  paper loan yearly loan
  paper rent day-for-day rent
  paper deed once deed
  event start opens rent deed
  event stop closes
  event sell closes deed
  event hire keeps wage
  rule loan implies rent
  rule deed implies loan
  rule rent implies loan
  """

pub type Paper = wage | loan | rent | deed
pub type Change = start | stop | sell | hire
pub type Issuer = ash | oak

// These are close together, so that periods often touch, overlap or miss by a day.
pub table When | text: Str {
  a            | "2023-01-01"
  b            | "2023-12-31"
  c            | "2024-01-01"
  d            | "2024-02-28"
  e            | "2024-02-29"
  f            | "2024-03-01"
  g            | "2024-12-31"
  h            | "2025-01-01"
  i            | "2025-12-31"
}

pub data Period { a: When, b: When }

pub type Step =
  | arrival(Paper, Issuer, Period)
  | event(Change, When)
  | waiver(Paper, Issuer?, Period)

fn When.date(self) -> Date { Date.parse(@text) else panic("that's a date") }
fn Period.first(self) -> Date { min(@a.date(), @b.date()) }
fn Period.last(self) -> Date { max(@a.date(), @b.date()) }
fn Period.has(self, day: Date) -> Bool { @first() <= day <= @last() }
pub fn Period.cell(self) -> Text { "{@first()}..{@last()}" }

fn dates_of(year: Int) -> List<Date> {
  first = Date.of(year, 1, 1) else panic("that's a date")
  first.through(Date.of(year, 12, 31) else panic("that's a date"))
}

fn Period.is_for(self, year: Int) -> Bool {
  @last().year == year or dates_of(year).all(day => @has(day))
}

fn shows_expected(paper: Paper, period: Period, year: Int) -> Bool {
  match paper {
    :deed => period.is_for(year)
    :rent => period.first().year <= year
    :wage | :loan => any earlier in 2023..=year { period.is_for(earlier) }
  }
}

fn is_due(steps: [Step], paper: Paper, year: Int) -> Bool {
  causes: List<Paper> = if paper is :loan | :rent { [:loan, :rent, :deed] } else { [paper] }
  causes.any(cause => steps.any(step => match step {
    :arrival(what, _, period) => what == cause and shows_expected(what, period, year)
    :event(change, when) => match cause {
      :deed => change is :start | :sell and when.date().year == year
      :rent => change is :start and when.date().year <= year
      :wage => change is :hire and when.date().year <= year
      :loan => false
    }
    :waiver(_, _, _) => false
  }))
}

fn needed_days(steps: [Step], paper: Paper, year: Int) -> List<Date> {
  var openings = List<Date>(), closings = List<Date>()
  for step in steps {
    if step is :event(:start, when) { openings.push(when.date()) }
    if step is :event(:stop | :sell, when) { closings.push(when.date()) }
  }

  var is_open = true
  if openings.min() is some(opened) and closings.all(day => day >= opened) {
    is_open = is_due(
      steps.filter(step => match step {
        :arrival(_, _, period) => period.last() < opened
        :event(_, when) => when.date() < opened
        :waiver(_, _, _) => false
      }),
      paper,
      year,
    )
  }

  var found = List<Date>()
  for day in When.a.date().through(When.i.date()) {
    if openings.has(day) { is_open = true }
    if is_open and day.year == year { found.push(day) }
    if closings.has(day) { is_open = false }
  }

  found
}

// Returns a line for each expected paper or day, and whether it's settled.
pub fn checklist(steps: [Step], year: Int) -> List<(Text, Bool)> {
  var found = List<(Text, Bool)>()
  for paper in Paper.all {
    if not is_due(steps, paper, year) { continue }
    needed = needed_days(steps, paper, year)
    var issuers = List<Issuer?>()
    for step in steps {
      if step is :arrival(what, issuer, period)
          and what == paper
          and shows_expected(what, period, year) {
        _ = issuers.push_unique(issuer)
      }
    }

    if issuers.is_empty() { issuers.push(none) }
    for issuer in issuers {
      held = steps.filter_map(step => match step {
        :arrival(what, from, period) if what == paper and (issuer is none or issuer == from) =>
          some(period)
        :waiver(what, from, period) if what == paper and (from is none or issuer == from) =>
          some(period)
        else => none
      })

      title = if issuer is some(from) { "{paper.name} from {from.name}" } else { "{paper.name}" }
      if paper is :rent {
        for day in needed {
          found.push(("{title} {day}", held.any(period => period.has(day))))
        }
      } else if not needed.is_empty() {
        found.push((title, held.any(period => period.is_for(year))))
      }
    }
  }

  found
}

// Reads a letter as its client would, and returns a line for each paper or day that it asks for.
pub fn asked_in(text: Str) -> List<Text> {
  var found = List<Text>(), account = "", title = ""
  for line in text.lines() {
    if line.strip_prefix("  - ") is some(item) {
      title = item.trim_suffix(", covering:").cut_text(" [").0
      if not item.ends_with(":") { found.push("{account}: {title}") }
    } else if line.starts_with("      ") {
      (ends, some(year)) = line.trim().cut_text(", ") else panic("a span has a year")
      (first, last) = ends.cut_text(" to ")
      for day in date_in(first, year).through(date_in(last else first, year)) {
        found.push("{account}: {title} {day}")
      }
    } else {
      account = line
    }
  }

  found.sorted()
}

fn date_in(words: Str, year: Str) -> Date {
  (month, some(day)) = words.cut(' ') else panic("a date has a month and a day")
  index = time.month_names.find(month) else panic("that's a month")
  Date.parse("{year}-{(index + 1).zero_pad(2)}-{day.pad_start(2, '0')}") else panic("that's a date")
}

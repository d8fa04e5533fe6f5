// A slow model of the checklists, which works a day at a time from the rules in README.md and
// NOTES.md. It calls none of the program's code.
import time { Date }

// The rules include a chain and a cycle.
pub const firm = """
  paper wage yearly wage
  paper loan yearly loan
  paper rent day-for-day rent
  paper deed once deed
  event start opens rent deed
  event stop closes
  event sell closes deed
  event hire keeps wage
  rule loan implies rent
  rule deed implies loan
  rule rent implies loan
  """

pub type Paper = wage | loan | rent | deed
pub type Change = start | stop | sell | hire
pub type Issuer = ash | oak | elm
pub type Who = ann | bo

// Both clients have an account called home, and one account is named after an issuer.
pub table Place | who: Who | account: Str {
  ann_home      | :ann     | "home"
  ann_shop      | :ann     | "shop"
  ann_ash       | :ann     | "ash"
  bo_home       | :bo      | "home"
}

pub type Spelling = lower | upper | padded

pub fn Spelling.write(self, name: Str) -> Text {
  match self {
    :lower => name
    :upper => name.upper_ascii()
    :padded => " {name}  "
  }
}

// No date is in 2026, so it's like every later year.
pub type TestYear = Int where 2023 <= it <= 2026

// These are close together, so that periods often touch, overlap or miss by a day.
pub table When | text: Str {
  a            | "2023-01-01"
  b            | "2023-12-31"
  c            | "2024-01-01"
  d            | "2024-02-28"
  e            | "2024-02-29"
  f            | "2024-03-01"
  g            | "2024-12-31"
  h            | "2025-01-01"
  i            | "2025-12-31"
}

pub data Period { a: When, b: When }

// A waiver's period, which may run on for good.
pub data Term { period: Period, has_end: Bool = true }

pub data Switch { paper: Paper, from: Issuer, to: Issuer, when: When }

pub type Step =
  | arrival(Paper, Issuer, Period)
  | event(Change, When)
  | waiver(Paper, Issuer?, Term)
  | switch(Switch)

// Returns the same step for this kind of paper.
pub fn Step.about(self, paper: Paper) -> Step {
  match self {
    :arrival(_, issuer, period) => :arrival(paper, issuer, period)
    :event(_, _) => self
    :waiver(_, issuer, term) => :waiver(paper, issuer, term)
    :switch(one) => :switch(Switch { ..one, paper })
  }
}

pub fn When.date(self) -> Date { Date.parse(@text) else panic("that's a date") }
fn Period.first(self) -> Date { min(@a.date(), @b.date()) }
fn Period.last(self) -> Date { max(@a.date(), @b.date()) }
fn Period.has(self, day: Date) -> Bool { @first() <= day <= @last() }
pub fn Period.cell(self) -> Text { "{@first()}..{@last()}" }

fn dates_of(year: Int) -> List<Date> {
  first = Date.of(year, 1, 1) else panic("that's a date")
  first.through(Date.of(year, 12, 31) else panic("that's a date"))
}

fn Period.is_for(self, year: Int) -> Bool {
  @last().year == year or dates_of(year).all(day => @has(day))
}

fn Term.has(self, day: Date) -> Bool {
  if @has_end { @period.has(day) } else { @period.first() <= day }
}

fn Term.is_for(self, year: Int) -> Bool {
  if @has_end { @period.is_for(year) } else { dates_of(year).all(day => @has(day)) }
}

pub fn Term.cell(self) -> Text {
  if @has_end { @period.cell() } else { "{@period.first()}.." }
}

fn shows_expected(paper: Paper, period: Period, year: Int) -> Bool {
  match paper {
    :deed => period.is_for(year)
    :rent => period.first().year <= year
    :wage | :loan => any earlier in 2023..=year { period.is_for(earlier) }
  }
}

fn switches_of(steps: [Step], paper: Paper) -> List<Switch> {
  steps.filter_map(step => if step is :switch(one) and one.paper == paper { one } else { none })
}

// Returns the issuers that a switch expects in `year` even if they've sent nothing, the old first.
fn Switch.calls_on(self, year: Int) -> List<Issuer> {
  var found = List<Issuer>()
  if Date.from_day_number(@when.date().day_number() - 1).year == year { found.push(@from) }
  if @when.date().year <= year { found.push(@to) }
  found
}

// Returns those of the days that are this issuer's, by playing the switches that name it in order.
fn share_of(steps: [Step], paper: Paper, issuer: Issuer, days: [Date]) -> List<Date> {
  turns = switches_of(steps, paper)
    .filter(one => one.from == issuer or one.to == issuer)
    .map(one => (one.when.date(), one.to == issuer))
    .sorted_by(turn => turn.0)

  (first_day, is_new) = turns.first() else return copy days
  has_days_before = not is_new
    or steps.any(
      step => step is :arrival(what, from, period)
        and what == paper
        and from == issuer
        and period.last() < first_day
    )

  days.filter(day => {
    var is_theirs = has_days_before
    for (date, starts) in turns {
      if date <= day { is_theirs = starts }
    }

    is_theirs
  })
}

fn is_due(steps: [Step], paper: Paper, year: Int) -> Bool {
  causes: List<Paper> = if paper is :loan | :rent { [:loan, :rent, :deed] } else { [paper] }
  causes.any(cause => steps.any(step => match step {
    :arrival(what, _, period) => what == cause and shows_expected(what, period, year)
    :event(change, when) => match cause {
      :deed => change is :start | :sell and when.date().year == year
      :rent => change is :start and when.date().year <= year
      :wage => change is :hire and when.date().year <= year
      :loan => false
    }
    :waiver(_, _, _) => false
    :switch(one) => one.paper == cause and not one.calls_on(year).is_empty()
  }))
}

fn required_days(steps: [Step], paper: Paper, year: Int) -> List<Date> {
  var openings = List<Date>(), closings = List<Date>()
  for step in steps {
    if step is :event(:start, when) { openings.push(when.date()) }
    if step is :event(:stop | :sell, when) { closings.push(when.date()) }
  }

  var is_open = true
  if openings.min() is some(opened) and closings.all(day => day >= opened) {
    is_open = is_due(
      steps.filter(step => match step {
        :arrival(_, _, period) => period.last() < opened
        :event(_, when) => when.date() < opened
        :waiver(_, _, _) => false
        :switch(one) => one.when.date() < opened
      }),
      paper,
      year,
    )
  }

  var found = List<Date>()
  for day in When.a.date().through(Date.of(year, 12, 31) else panic("that's a date")) {
    if openings.has(day) { is_open = true }
    if is_open and day.year == year { found.push(day) }
    if closings.has(day) { is_open = false }
  }

  found
}

// An expected paper. `missing` has a line for it, or for each of its days, that's still owed.
data Wanted {
  paper: Paper,
  issuer: Issuer?,
  needed: List<Date>,
  held: List<Term>,
  is_received: Bool,
  missing: List<Text>,
}

fn checklist(steps: [Step], year: Int) -> List<Wanted> {
  var found = List<Wanted>()
  for paper in Paper.all {
    if not is_due(steps, paper, year) { continue }
    required = required_days(steps, paper, year)
    if required.is_empty() { continue }

    var issuers = List<Issuer?>()
    for step in steps {
      if step is :arrival(what, issuer, period)
          and what == paper
          and shows_expected(what, period, year) {
        _ = issuers.push_unique(issuer)
      }
    }

    for one in switches_of(steps, paper) {
      for issuer in one.calls_on(year) { _ = issuers.push_unique(issuer) }
    }

    issuers.retain(
      one => one is some(issuer) and not share_of(steps, paper, issuer, required).is_empty()
    )
    if issuers.is_empty() { issuers.push(none) }
    for issuer in issuers {
      needed = if issuer is some(from) {
        share_of(steps, paper, from, required)
      } else {
        copy required
      }

      var received = List<Term>(), waived = List<Term>()
      for step in steps {
        match step {
          :arrival(what, from, period) if what == paper and (issuer is none or issuer == from) =>
            received.push(Term { period })
          :waiver(what, from, term) if what == paper and (from is none or issuer == from) =>
            waived.push(term)
          else => {}
        }
      }

      title = if issuer is some(from) { "{paper.name} from {from.name}" } else { "{paper.name}" }
      found.push(Wanted {
        paper,
        issuer,
        needed,
        held: received + waived,
        is_received: lacking(paper, needed, received, year).is_empty(),
        missing: lacking(paper, needed, received + waived, year).map(part => "{title}{part}"),
      })
    }
  }

  found
}

// `logged` has an account's steps by row, here and below.
fn events_of(logged: Map<Int, Step>) -> Map<Int, (Change, When)> {
  var events = Map<Int, (Change, When)>()
  for row, step in logged {
    if step is :event(change, when) { events[row] = (change, when) }
  }

  events
}

// Whether the account is closed on each of these days.
fn is_closed_on(logged: Map<Int, Step>, days: [Date]) -> Bool {
  events = events_of(logged)
  days.all(day => not closings_in_force(events, day).is_empty())
}

// Returns the kind and the issuer of each of the year's papers that's extra, and the reason.
fn extra_papers(logged: Map<Int, Step>, year: Int) -> List<Text> {
  steps = logged.values()
  wanted = checklist(steps, year)
  is_closed = is_closed_on(logged, dates_of(year))
  var found = List<Text>()
  for step in steps {
    :arrival(paper, issuer, period) = step else continue
    if not (if paper is :rent { period.first().year == year } else { period.is_for(year) }) {
      continue
    }

    required = required_days(steps, paper, year)
    if is_closed
        or (paper is :rent and is_closed_on(logged, period.first().through(period.last()))) {
      found.push("{paper.name} {issuer.name} closed")
    } else if not required.is_empty()
        and share_of(steps, paper, issuer, required).is_empty()
        and not wanted.any(one => one.paper == paper and one.issuer is none) {
      found.push("{paper.name} {issuer.name} switched")
    }
  }

  found
}

// Returns each needed day that isn't held, or for a paper that isn't day for day, one empty text.
fn lacking(paper: Paper, needed: [Date], held: [Term], year: Int) -> List<Text> {
  gaps = needed.filter(day => not held.any(term => term.has(day)))
  if paper is :rent { return gaps.map(day => " {day}") }
  if gaps.is_empty() or held.any(term => term.is_for(year)) { [] } else { [""] }
}

// Whether a paper or a waiver for this term would be of any use for this year's paper.
fn Wanted.can_use(self, term: Term, year: Int) -> Bool {
  if @paper is :rent { return @needed.any(day => term.has(day)) }
  lacking(@paper, @needed, [term], year).is_empty()
}

// The same, except that any statement from the year will do. That's enough for staff to be asked.
fn Wanted.could_match(self, term: Term, year: Int) -> Bool {
  if @paper is :rent { dates_of(year).any(day => term.has(day)) } else { @can_use(term, year) }
}

// Whether this step is a paper that would leave less to ask for.
fn Wanted.is_helped_by(self, step: Step, year: Int) -> Bool {
  :arrival(paper, issuer, period) = step else return false
  paper == @paper
    and (@issuer is none or @issuer == issuer)
    and lacking(paper, @needed, @held + [Term { period }], year).size < @missing.size
}

// All that's logged, and hasn't been undone.
pub data Books {
  steps: Map<Int, (Place, Step)> = Map(),  // By row.
  unassigned: List<Int> = [],              // The rows of the papers that name no account.
  last_years: Map<Who, Int> = Map(),
}

pub fn Books.add(edit self, row: Int, place: Place, step: Step, is_unassigned: Bool = false) {
  @steps[row] = (place, step)
  if is_unassigned { @unassigned.push(row) }
}

// Returns the account's steps, by row.
pub fn Books.rows_of(self, place: Place) -> Map<Int, Step> {
  var logged = Map<Int, Step>()
  for row, (home, step) in @steps {
    if home == place { logged[row] = step }
  }

  logged
}

fn Books.steps_of(self, place: Place) -> List<Step> { @rows_of(place).values() }

pub fn Books.expects_nothing_after(self, place: Place, year: Int) -> Bool {
  every later in year + 1..=2026 { checklist(@steps_of(place), later).is_empty() }
}

// Whether an event has its effect: the papers that it calls for are on its year's checklist, and
// the account is open on the day of a closing, or the day after an opening.
pub fn Books.heeds(self, place: Place, change: Change, when: When) -> Bool {
  steps = @steps_of(place)
  day = when.date()
  match change {
    :start => {
      next = Date.from_day_number(day.day_number() + 1)
      checklist(steps, next.year).any(wanted => wanted.paper is :rent and wanted.needed.has(next))
    }
    :stop => required_days(steps, :rent, day.year).has(day)
    :sell =>
      checklist(steps, day.year).any(wanted => wanted.paper is :deed and wanted.needed.has(day))
    :hire => checklist(steps, day.year).any(wanted => wanted.paper is :wage)
  }
}

fn Books.rows_in_doubt(self, who: Who, year: Int, except: Place? = none) -> List<Int> {
  var found = List<Int>()
  for place in Place.all.filter(one => one.who == who and one != except) {
    for wanted in checklist(@steps_of(place), year) {
      for row in @unassigned {
        (namesake, step) = @steps[row]
        if namesake.who == who and namesake != place and wanted.is_helped_by(step, year) {
          _ = found.push_unique(row)
        }
      }
    }
  }

  found.sorted()
}

// Returns the rows that a rename would move while they're in doubt for some other account than
// `to`.
pub fn Books.doubts_moved(self, from: Place, to: Place) -> List<Int> {
  last_year = @last_years.get(from.who) else 2026
  var found = Set<Int>()
  for year in 2023..=last_year { found.extend(@rows_in_doubt(from.who, year, except: to)) }
  found.keys().filter(row => @steps[row].0 == from).sorted()
}

// What the program wrote about one client, and the list of all the files.
pub data Output { letter: Text?, checklist: Text, status: Text }

pub fn Books.expect_agreement(self, who: Who, year: Int, output: Output) {
  has_left = @last_years.get(who) is some(last) and year > last
  var missing = List<Text>(), lines = List<Text>(), extras = List<Text>()
  for place in Place.all.filter(one => one.who == who and not has_left) {
    for wanted in checklist(@steps_of(place), year) {
      missing.append(wanted.missing.map(line => "{place.account}: {line}"))
      word = if wanted.is_received {
        "received"
      } else if wanted.missing.is_empty() {
        "waived"
      } else {
        "missing"
      }

      lines.push("{word} {place.account} {wanted.paper.name} {wanted.issuer?.name else "(any)"}")
    }

    extras.append(extra_papers(@rows_of(place), year).map(line => "extra {place.account} {line}"))
  }

  owed = lines.count(line => line.starts_with("missing")).with_noun("item", "items")
  doubts = @rows_in_doubt(who, year).map(row => "{row}")
  rows = if doubts is [only] { "row {only}" } else { "rows {doubts.join(", ")}" }
  (heading, detail, summary) = if has_left {
    ("unlisted", "", "no longer a client")
  } else if not doubts.is_empty() {
    ("To check", rows, "to check, {rows}")
  } else if lines.is_empty() {
    ("Nothing expected", "", "nothing is expected")
  } else if missing.is_empty() {
    ("Ready to start", "", "ready to start")
  } else {
    ("Waiting", owed, "waiting for {owed}")
  }

  expect (output.letter is none) == (missing.is_empty() or not doubts.is_empty())
  if output.letter is some(text) {
    expect text.contains("{year}\n\nDear {who.name.upper_ascii()},\n")
    expect asked_in(text) == missing.sorted()
  }

  expect output.checklist.starts_with("{who.name.upper_ascii()} ({who.name}), {year}: {summary}\n")
  expect items_in(output.checklist) == (lines + extras).sorted()
  expect listings_in(output.status, who) == if has_left { [] } else { ["{heading} {detail}"] }
}

// Returns the status, account, kind and issuer of each line of a checklist, and for an extra paper
// the last word of its note.
fn items_in(text: Str) -> List<Text> {
  text.lower_ascii()
    .lines()[1..]
    .filter(line => not line.starts_with("  status "))
    .map(line => {
      words = line.words().list()
      start = words.first_items(4).join(" ")
      if words[0] == "extra" { "{start} {words[words.size - 1]}" } else { start }
    })
    .sorted()
}

// Returns the heading that each of the client's lines is under, and the count or the rows on it.
fn listings_in(status: Str, who: Who) -> List<Text> {
  var found = List<Text>(), heading = ""
  for line in status.lines() {
    if not line.starts_with(" ") { heading = line.cut_text(" (").0 }
    words = line.words().list()
    if words[0] == who.name { found.push("{heading} {words[2..].join(" ")}") }
  }

  found
}

// Reads a letter as its client would, and returns a line for each paper or day that it asks for.
fn asked_in(text: Str) -> List<Text> {
  var found = List<Text>(), account = "", title = ""
  for line in text.lines() {
    if line.strip_prefix("  - ") is some(item) {
      title = item.trim_suffix(", covering:").cut_text(" [").0.lower_ascii()
      if not item.ends_with(":") { found.push("{account}: {title}") }
    } else if line.starts_with("      ") {
      (ends, some(year)) = line.trim().cut_text(", ") else panic("a span has a year")
      (first, last) = ends.cut_text(" to ")
      for day in date_in(first, year).through(date_in(last else first, year)) {
        found.push("{account}: {title} {day}")
      }
    } else {
      account = line.lower_ascii()
    }
  }

  found.sorted()
}

fn date_in(words: Str, year: Str) -> Date {
  (month, some(day)) = words.cut(' ') else panic("a date has a month and a day")
  index = time.month_names.find(month) else panic("that's a month")
  Date.parse("{year}-{(index + 1).zero_pad(2)}-{day.pad_start(2, '0')}") else panic("that's a date")
}

fn Books.has_had(self, place: Place, paper: Paper, issuer: Issuer) -> Bool {
  @steps_of(place).any(step => step is :arrival(what, from, _) and what == paper and from == issuer)
    or switches_of(@steps_of(place), paper).any(one => one.from == issuer or one.to == issuer)
}

// Returns each line of the account's checklists that's for this kind and issuer, with its year.
fn Books.lines_for(self, place: Place, paper: Paper, issuer: Issuer) -> List<(Wanted, Int)> {
  var found = List<(Wanted, Int)>()
  for year in 2023..=2025 {
    for wanted in checklist(@steps_of(place), year) {
      if wanted.paper == paper and (wanted.issuer is none or wanted.issuer == issuer) {
        found.push((wanted, year))
      }
    }
  }

  found
}

fn Books.expects(self, place: Place, paper: Paper, issuer: Issuer, period: Period) -> Bool {
  @lines_for(place, paper, issuer).any(((one, year)) => one.could_match(Term { period }, year))
}

// Whether this step is a paper that may well belong to `place`.
fn Books.could_own(self, place: Place, step: Step) -> Bool {
  :arrival(paper, issuer, period) = step else return false
  @has_had(place, paper, issuer) or @expects(place, paper, issuer, period)
}

// Returns the rows of the papers with no account that staff are asked about, when they log this
// step in `place`.
pub fn Books.rows_queried(self, place: Place, step: Step) -> List<Int> {
  if step is :waiver(_, _, _) { return [] }
  var after = copy self
  after.add(Int.max_value(), place, step)
  @unassigned.filter(row => {
    (namesake, paper) = @steps[row]
    namesake != place and namesake.who == place.who and after.could_own(place, paper)
  })
}

// Returns the account for a paper that's received without one, or none if staff have to be asked.
// `namesake` is the account that's named after the issuer.
pub fn Books.account_for(
  self,
  namesake: Place,
  paper: Paper,
  issuer: Issuer,
  period: Period,
) -> Place? {
  places = Place.all.filter(place => place.who == namesake.who)
  have_had = places.filter(place => @has_had(place, paper, issuer))
  expecting = places.filter(place => @expects(place, paper, issuer, period))

  if (have_had + expecting).all(place => place == namesake) { return namesake }
  [only] = have_had else return none
  can_use = @lines_for(only, paper, issuer).any(((one, year)) => one.can_use(Term { period }, year))
  if expecting == [only] and can_use { only } else { none }
}

// Whether a waiver is of use for some paper that's expected, in any year.
pub fn Books.accepts_waiver(self, place: Place, paper: Paper, issuer: Issuer?, term: Term) -> Bool {
  any year in 2023..=2026 {
    checklist(@steps_of(place), year).any(
      wanted => wanted.paper == paper
        and (issuer is none or wanted.issuer == issuer)
        and wanted.can_use(term, year)
    )
  }
}

// Returns the closings that keep the account closed on `day`, by playing its events in date order.
fn closings_in_force(events: Map<Int, (Change, When)>, day: Date) -> List<Int> {
  var rows = List<Int>()
  for today in When.all.filter(when => when.date() <= day) {
    if events.values().has((:start, today)) { rows.clear() }
    for row, (change, when) in events {
      if change is :stop | :sell and when == today and today.date() < day { rows.push(row) }
    }
  }

  rows
}

// Returns the rows of each two of an account's events that clash, with the lower first.
fn clashes(events: Map<Int, (Change, When)>) -> List<(Int, Int)> {
  var found = List<(Int, Int)>()
  for row, (change, when) in events {
    others = match change {
      :stop | :sell => closings_in_force(events, when.date())
      :hire => {
        year = dates_of(when.date().year)
        at_end = closings_in_force(events, year[year.size - 1])
        closings_in_force(events, year[0]).filter(other => at_end.has(other))
      }
      :start =>
        events.keys().filter(other => events[other].0 is :stop | :sell and events[other].1 == when)
    }

    for other in others { found.push((min(row, other), max(row, other))) }
  }

  found.sorted()
}

// Returns the lowest row in any clash that adding `event` to these would make.
fn new_clash(events: Map<Int, (Change, When)>, event: (Change, When)) -> Int? {
  var after = copy events
  after[Int.max_value()] = event
  before = clashes(events)
  (try clashes(after).first_where(pair => not before.has(pair))).0
}

// Returns the rows of each two of an account's events or switches that clash, with the lower first.
fn clashing_rows(logged: Map<Int, Step>) -> List<(Int, Int)> {
  var found = List<(Int, Int)>()
  for row, step in logged {
    :switch(one) = step else continue
    all = switches_of(logged.values(), one.paper)
    for other_row, other_step in logged {
      :switch(other) = other_step else continue
      if other.paper != one.paper { continue }
      between = Period { a: other.when, b: one.when }
      is_clash = if other.when == one.when {
        other.to == one.from
      } else {
        other.from == one.from
          and not all.any(
            back => back.to == one.from and between.first() < back.when.date() < between.last()
          )
      }

      if is_clash { found.push((min(row, other_row), max(row, other_row))) }
    }
  }

  found + clashes(events_of(logged))
}

// Whether the steps of two accounts would have a clash as one account that neither has by itself.
pub fn join_makes_clash(a: Map<Int, Step>, b: Map<Int, Step>) -> Bool {
  var joined = copy a
  for row, step in b { joined[row] = step }
  before = clashing_rows(a) + clashing_rows(b)
  clashing_rows(joined).any(pair => not before.has(pair))
}

// Returns the rows of an account's switches that are dated on a day when it's closed.
pub fn closed_switches(logged: Map<Int, Step>) -> List<Int> {
  logged.keys()
    .filter(row => logged[row] is :switch(one) and is_closed_on(logged, [one.when.date()]))
}

// Returns part of the message for putting `added` in the account that has `logged`, if that would
// leave a switch on a closed day that wasn't on one.
pub fn why_switch_is_lost(logged: Map<Int, Step>, added: Map<Int, Step>) -> Text? {
  var joined = copy added
  for row, step in logged { joined[row] = step }
  before = closed_switches(logged) + closed_switches(added)
  row = try closed_switches(joined).first_where(one => not before.has(one))
  :switch(switch) = joined[row] else panic("that's a switch")
  "closed on {switch.when.text}, the day of the switch in row {row},"
}

// Returns part of the message for a switch that's bad even if it's added by hand.
pub fn why_bad(logged: Map<Int, Step>, switch: Switch) -> Text? {
  if switch.paper is :deed { return "comes only once" }
  if switch.from == switch.to { return "are both" }
  for row, step in logged {
    :switch(other) = step else continue
    if other.paper != switch.paper or other.when != switch.when { continue }
    if [other.from, switch.from].any(issuer => [other.to, switch.to].has(issuer)) {
      return "clashes with row {row}. "
    }
  }

  none
}

// Returns part of the message that this step has to be refused with, if it's an event or a switch
// that doesn't fit its account.
pub fn why_refused(logged: Map<Int, Step>, step: Step) -> Text? {
  match step {
    :event(change, when) => if new_clash(events_of(logged), (change, when)) is some(row) {
      "that clashes with row {row},"
    } else {
      why_switch_is_lost(logged, Map.of_pairs([(Int.max_value(), copy step)]))
    }
    :switch(switch) => why_switch_is_refused(logged, switch)
    :arrival(_, _, _) | :waiver(_, _, _) => none
  }
}

fn why_switch_is_refused(logged: Map<Int, Step>, switch: Switch) -> Text? {
  if why_bad(logged, switch) is some(reason) { return reason }
  if logged.is_empty() { return "has no account" }

  var named = Set<Issuer>()
  for _, step in logged {
    match step {
      :arrival(paper, issuer, _) if paper == switch.paper => named.add(issuer)
      :switch(other) if other.paper == switch.paper => named.extend([other.from, other.to])
      else => {}
    }
  }

  if is_closed_on(logged, [switch.when.date()]) { return "is closed on" }
  if named.any(issuer => issuer != switch.to) and not named.has(switch.from) {
    return "Its issuers are"
  }

  all = switches_of(logged.values(), switch.paper)
  for row, step in logged {
    :switch(other) = step else continue
    if other.paper != switch.paper or other.from != switch.from or other.when == switch.when {
      continue
    }

    between = Period { a: other.when, b: switch.when }
    if not all.any(one => one.to == switch.from and between.has(one.when.date())) {
      return "clashes with row {row},"
    }
  }

  none
}

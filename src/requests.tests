// Compares each client's request, checklist and standing with the model's, for logs that are
// written by hand.
import ./model { Books, Output, Paper, Period, Place, Spelling, Step, TestYear, Who, firm }
import ./reports
import ./rows
import ./rules

// How a row is written. An arrival's account may be left blank if it's named after the issuer.
data Style { spelling: Spelling = :lower, omits_account: Bool = false, is_undone: Bool = false }

fn is_blank(place: Place, step: Step, style: Style) -> Bool {
  style.omits_account and step is :arrival(_, issuer, _) and place.account == issuer.name
}

fn row_for(place: Place, step: Step, style: Style) -> Text {
  cells: List<Text> = match step {
    :arrival(paper, issuer, period) => [
      "arrival",
      paper.name,
      if is_blank(place, step, style) { "" } else { place.account },
      issuer.name,
      period.cell(),
      "",
    ]
    :event(change, when) => ["event", change.name, place.account, "", when.text, ""]
    :waiver(paper, issuer, term) => [
      "waiver",
      paper.name,
      place.account,
      issuer?.name else "",
      term.cell(),
      "ok",
    ]
    :switch(one) => [
      "switch",
      one.paper.name,
      place.account,
      one.to.name,
      one.when.text,
      one.from.name,
    ]
  }

  line_of(place.who, cells, style)
}

fn line_of(who: Who, take cells: List<Text>, style: Style) -> Text {
  if style.is_undone { cells[0] = "undone {cells[0]}" }
  cells.insert(0, who.name)
  "{cells.map(cell => style.spelling.write(cell)).join(",")}\n"
}

fn load(lines: Str) -> Log {
  Log(
    rules.parse(firm),
    rows.parse("{rows.empty_file()}{lines}ann,client,ANN,,,,\nbo,client,BO,,,,\n"),
  )
}

// A log that's being written by hand, and what it says.
type Draft { lines: Text = "", books: Books = Books {}, logged: Map<Place, Map<Int, Step>> = Map() }

// A switch that the model calls a bad row has to stop the log from loading, and is left out.
fn Draft.add(edit self, place: Place, step: Step, style: Style = Style {}) {
  line = row_for(place, step, style)
  number = @lines.count("\n") + 2
  edit logged = @logged.get_or_insert(place, Map())
  if not style.is_undone
      and step is :switch(switch)
      and model.why_bad(logged, switch) is some(reason) {
    _ = load(@lines + line) catch rows.BadRow(e) {
      expect e.number == number and e.message.contains(reason)
      return
    }

    panic("a bad switch was read")
  }

  @lines.add(line)
  if style.is_undone { return }
  logged[number] = step
  @books.steps.push((place, step))
  if is_blank(place, step, style) { @books.unassigned[number] = (place, step) }
}

fn Draft.expect_agreement(self, year: Year) {
  book = load(@lines)
  written = letters(book, year)
  for who in Who.all {
    @books.expect_agreement(who, year, Output {
      letter: written.get(who.name),
      checklist: reports.checklist(book.client(who.name), book.rules, year),
      status: reports.status(book, year),
    })
  }
}

fn plain_log_agrees(steps: [(Place, Step)], year: Year) {
  var draft = Draft {}
  for (place, step) in steps { draft.add(place, step) }
  draft.expect_agreement(year)
}

test "one account's request matches the model" (steps: List<Step>, year: TestYear) {
  set_time_limit(120s)
  plain_log_agrees(steps.map(step => (Place.ann_home, step)), year)
}

test "so does one whose rows are all about one paper, so that its switches meet" (
  steps: List<Step>,
  is_yearly: Bool,
) {
  set_time_limit(120s)
  paper = if is_yearly { Paper.loan } else { Paper.rent }
  plain_log_agrees(steps.map(step => (Place.ann_home, step.about(paper))), each(2023..=2026))
}

test "clients and accounts don't affect each other" (history: List<(Place, Step)>, year: TestYear) {
  set_time_limit(120s)
  plain_log_agrees(history, year)
}

test "nor do spellings, blank accounts, undone rows or another client's leaving" (
  history: List<(Place, Step, Style)>,
  departure: (Who, TestYear, Style),
  year: TestYear,
) {
  set_time_limit(120s)
  (who, last_year, style) = departure
  var draft = Draft { lines: line_of(who, ["departure", "", "", "", "{last_year}", ""], style) }
  if not style.is_undone { draft.books.last_years[who] = last_year }

  for (place, step, how) in history { draft.add(place, step, how) }
  draft.expect_agreement(year)
}

test "a letter is held exactly when a paper with no account would answer some of it" (
  steps: List<Step>,
  unassigned: List<(Paper, Period)>,
  year: TestYear,
) {
  set_time_limit(120s)
  var draft = Draft {}
  for (paper, period) in unassigned {
    draft.add(:ann_ash, :arrival(paper, :ash, period), Style { omits_account: true })
  }

  // Bo lacks the same papers, but Ann's can't be his.
  for place in [Place.ann_home, Place.bo_home] {
    for step in steps { draft.add(place, step) }
  }

  draft.expect_agreement(year)
}

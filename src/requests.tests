// Compares each client's request, checklist and standing with the model's, for logs that are
// written by hand.
import ./model { Books, Output, Paper, Period, Place, Spelling, Step, TestYear, Who, firm }
import ./reports
import ./rows
import ./rules

// How a row is written. An arrival's account may be left blank if it's named after the issuer.
data Style { spelling: Spelling = :lower, omits_account: Bool = false, is_undone: Bool = false }

fn is_blank(place: Place, step: Step, style: Style) -> Bool {
  style.omits_account and step is :arrival(_, issuer, _) and place.account == issuer.name
}

fn row_for(place: Place, step: Step, style: Style) -> Text {
  cells: List<Text> = match step {
    :arrival(paper, issuer, period) => [
      "arrival",
      paper.name,
      if is_blank(place, step, style) { "" } else { place.account },
      issuer.name,
      period.cell(),
      "",
    ]
    :event(change, when) => ["event", change.name, place.account, "", when.text, ""]
    :waiver(paper, issuer, term) => [
      "waiver",
      paper.name,
      place.account,
      issuer?.name else "",
      term.cell(),
      "ok",
    ]
  }

  line_of(place.who, cells, style)
}

fn line_of(who: Who, take cells: List<Text>, style: Style) -> Text {
  if style.is_undone { cells[0] = "undone {cells[0]}" }
  cells.insert(0, who.name)
  "{cells.map(cell => style.spelling.write(cell)).join(",")}\n"
}

fn agrees_with_model(lines: Str, books: Books, year: Year) {
  book = Log(
    rules.parse(firm),
    rows.parse("{rows.empty_file()}{lines}ann,client,ANN,,,,\nbo,client,BO,,,,\n"),
  )

  written = letters(book, year)
  for who in Who.all {
    books.expect_agreement(who, year, Output {
      letter: written.get(who.name),
      checklist: reports.checklist(book.client(who.name), book.rules, year),
      status: reports.status(book, year),
    })
  }
}

fn plain_log_agrees(take steps: List<(Place, Step)>, year: Year) {
  lines = steps.map(((place, step)) => row_for(place, step, Style {})).join("")
  agrees_with_model(lines, Books { steps }, year)
}

test "one account's request matches the model" (steps: List<Step>, year: TestYear) {
  set_time_limit(120s)
  plain_log_agrees(steps.map(step => (Place.ann_home, step)), year)
}

test "clients and accounts don't affect each other" (history: List<(Place, Step)>, year: TestYear) {
  set_time_limit(120s)
  plain_log_agrees(history, year)
}

test "nor do spellings, blank accounts, undone rows or another client's leaving" (
  history: List<(Place, Step, Style)>,
  departure: (Who, TestYear, Style),
  year: TestYear,
) {
  set_time_limit(120s)
  (who, last_year, style) = departure
  var books = Books {}, lines = line_of(who, ["departure", "", "", "", "{last_year}", ""], style)
  if not style.is_undone { books.last_years[who] = last_year }

  for (place, step, how) in history {
    lines.add(row_for(place, step, how))
    if how.is_undone { continue }
    books.steps.push((place, step))
    if is_blank(place, step, how) { books.unassigned[lines.count("\n") + 1] = (place, step) }
  }

  agrees_with_model(lines, books, year)
}

test "a letter is held exactly when a paper with no account would answer some of it" (
  steps: List<Step>,
  unassigned: List<(Paper, Period)>,
  year: TestYear,
) {
  set_time_limit(120s)
  var books = Books {}, lines = ""
  for at, (paper, period) in unassigned {
    step = Step.arrival(paper, :ash, period)
    lines.add(row_for(:ann_ash, step, Style { omits_account: true }))
    books.steps.push((:ann_ash, step))
    books.unassigned[at + 2] = (:ann_ash, step)
  }

  // Bo lacks the same papers, but Ann's can't be his.
  for place in [Place.ann_home, Place.bo_home] {
    for step in steps {
      lines.add(row_for(place, step, Style {}))
      books.steps.push((place, step))
    }
  }

  agrees_with_model(lines, books, year)
}

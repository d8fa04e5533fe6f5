// Compares each client's request, checklist and standing with the model's, for logs that are
// written by hand.
import ./drafts { Draft, Style, firm, line_of, row_for }
import ./model { Output, Paper, Period, Place, Step, TestYear, Who }
import ./reports
import ./rows { Row }

// These logs add their clients last, since rows can be in any order.
fn without_clients() -> Draft { Draft { text: rows.empty_file() } }

fn load(text: Str) -> Log {
  Log(firm, rows.parse("{text}ann,client,ANN,,,,\nbo,client,BO,,,,\n"))
}

// A switch that the model calls a bad row has to stop the log from loading, and is left out.
fn write_unless_bad(edit draft: Draft, place: Place, step: Step, style: Style = Style {}) {
  if not style.is_undone
      and step is :switch(switch)
      and model.why_bad(draft.books.rows_of(place), switch) is some(reason) {
    _ = load(draft.text + line_of(row_for(place, step), style)) catch rows.BadRow(e) {
      expect e.number == draft.next_row() and e.message.contains(reason)
      return
    }

    panic("a bad switch was read")
  }

  draft.write(place, step, style)
}

fn expect_agreement(draft: Draft, year: Year) {
  book = load(draft.text)
  written = letters(book, year)
  for who in Who.all {
    draft.books.expect_agreement(who, year, Output {
      letter: written.get(who.name),
      checklist: reports.checklist(book.client(who.name), book.rules, year),
      status: reports.status(book, year),
    })
  }
}

fn plain_log_agrees(steps: [(Place, Step)], year: Year) {
  var draft = without_clients()
  for (place, step) in steps { write_unless_bad(edit draft, place, step) }
  expect_agreement(draft, year)
}

test "one account's request matches the model" (steps: List<Step>, year: TestYear) {
  set_time_limit(120s)
  plain_log_agrees(steps.map(step => (Place.ann_home, step)), year)
}

test "a request matches the model when all rows are about one paper, so that its switches meet" (
  steps: List<Step>,
  is_yearly: Bool,
) {
  set_time_limit(120s)
  paper = if is_yearly { Paper.loan } else { Paper.rent }
  plain_log_agrees(steps.map(step => (Place.ann_home, step.about(paper))), each(2023..=2026))
}

test "clients and accounts don't affect each other" (history: List<(Place, Step)>, year: TestYear) {
  set_time_limit(120s)
  plain_log_agrees(history, year)
}

test "a request matches the model with other spellings, blank accounts, undone rows and a departure" (
  history: List<(Place, Step, Style)>,
  departure: (Who, TestYear, Style),
  year: TestYear,
) {
  set_time_limit(120s)
  (who, last_year, style) = departure
  var draft = without_clients()
  draft.text.add(
    line_of(Row { client: who.name, entry: "departure", period: "{last_year}" }, style)
  )
  if not style.is_undone { draft.books.last_years[who] = last_year }

  for (place, step, how) in history { write_unless_bad(edit draft, place, step, how) }
  expect_agreement(draft, year)
}

test "a letter is held exactly when a paper with no account would answer some of it" (
  steps: List<Step>,
  unassigned: List<(Paper, Period)>,
  year: TestYear,
) {
  set_time_limit(120s)
  var draft = without_clients()
  for (paper, period) in unassigned {
    draft.write(:ann_ash, :arrival(paper, :ash, period), Style { omits_account: true })
  }

  // Bo lacks the same papers, but Ann's can't be his.
  for place in [Place.ann_home, Place.bo_home] {
    for step in steps { write_unless_bad(edit draft, place, step) }
  }

  expect_agreement(draft, year)
}

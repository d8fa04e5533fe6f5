// Writes the model's steps into a log, for the generated tests that call the program's functions.
import ./entries
import ./model { Books, Place, Spelling, Step }
import ./refusals { Refusal }
import ./rows { Row }
import ./rules { Rules }

pub const firm: Rules = rules.parse(model.firm)

pub fn row_for(place: Place, step: Step) -> Row {
  row = Row { client: place.who.name, entry: "", account: place.account }
  match step {
    :arrival(paper, issuer, period) => Row {
      ..row,
      entry: "arrival",
      what: paper.name,
      issuer: issuer.name,
      period: period.cell(),
    }
    :event(change, when) => Row { ..row, entry: "event", what: change.name, period: when.text }
    :waiver(paper, issuer, term) => Row {
      ..row,
      entry: "waiver",
      what: paper.name,
      issuer: issuer?.name else "",
      period: term.cell(),
      note: "ok",
    }
    :switch(one) => Row {
      ..row,
      entry: "switch",
      what: one.paper.name,
      issuer: one.to.name,
      period: one.when.text,
      note: one.from.name,
    }
  }
}

// How a row is written by hand. A paper's account can be left out if it's named after the issuer.
pub data Style { spelling: Spelling = :lower, omits_account: Bool = false, is_undone: Bool = false }

fn Style.leaves_blank(self, row: Row) -> Bool {
  @omits_account and row.entry == "arrival" and row.account == row.issuer
}

pub fn line_of(row: Row, style: Style = Style {}) -> Text {
  entry = if style.is_undone { "undone {row.entry}" } else { copy row.entry }
  account = if style.leaves_blank(row) { "" } else { copy row.account }
  cells = [row.client, entry, row.what, account, row.issuer, row.period, row.note]
  "{cells.map(cell => style.spelling.write(cell)).join(",")}\n"
}

// A log that's being written, and the model's record of what it says. It starts with the client
// ann.
pub data Draft { text: Text = "{rows.empty_file()}ann,client,ANN,,,,\n", books: Books = Books {} }

pub fn Draft.next_row(self) -> Int { @text.count("\n") + 1 }

// Adds the step by hand, with no checks.
pub fn Draft.write(edit self, place: Place, step: Step, style: Style = Style {}) {
  row = row_for(place, step)
  if not style.is_undone {
    @books.add(@next_row(), place, step, style.leaves_blank(row))
  }

  @text.add(line_of(row, style))
}

// Adds the step as its command would, and returns what that prints. Unless it's refused, the log
// has to gain just its row, or nothing if it has that already.
pub fn Draft.enter(edit self, place: Place, step: Step) -> Text {
  row = row_for(place, step)
  added = entries.add(firm, @text, row)
  if not @text.contains(line_of(row)) { @write(place, step) }
  expect added.text == @text
  added.message
}

// Returns the message for a step that its command has to refuse.
pub fn Draft.refusal_of(self, place: Place, step: Step) -> Text {
  _ = entries.add(firm, @text, row_for(place, step)) catch Refusal(e) { return e.message }
  panic("the row was accepted")
}

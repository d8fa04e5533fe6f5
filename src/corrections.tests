import ./drafts { Draft, Style, line_of, row_for }
import ./helpers { sample_rules }
import ./log { Log }
import ./model
import ./rows { Row }

table Line      | text: Str {
  client        | "lee,client,Ann,,,,"
  nameless      | "lee,client,,,,,"
  paper         | "lee,arrival,W-2,,Acme,2025,"
  departure     | "lee,departure,,,,2025,"
  bad_period    | "lee,arrival,W-2,,Acme,Mar-26,"
  no_entry      | "lee,,W-2,,Acme,2025,"
  unknown_entry | "lee,paper,W-2,,Acme,2025,"
  stranger      | "bo,arrival,W-2,,Acme,2025,"
}

test "undoing each row that's complained of always mends the log" (lines: List<Line>) {
  firm = sample_rules()
  var text = "{rows.empty_file()}{Line.client.text}\n"
  for line in lines { text.add("{line.text}\n") }

  for _ in 0..=lines.size {
    _ = Log(firm, rows.parse(text)) catch rows.BadRow(e) {
      text = undo(text, if lines[e.number - 3] is :stranger { "bo" } else { "lee" }, e.number).text
      continue
    }

    return
  }

  panic("a row is still complained of after it was undone")
}

table Cell  | text: Str       | value: Str {
  empty     | ""              | ""
  id        | "lee"           | "lee"
  name      | "Ann Lee"       | "Ann Lee"
  entry     | "arrival"       | "arrival"
  year      | "2025"          | "2025"
  comma     | "\"Acme, Inc\"" | "Acme, Inc"
  two_lines | "\"a\nb\""      | "a\nb"
}

// A line that someone typed. It's a good row, if there is one, and then these cells.
data Typed { starts_well: Bool, cells: List<Cell> }

test "any cells at all can be listed by position and undone, in either order of the columns" (
  lines: List<Typed>,
  is_reversed: Bool,
) {
  firm = sample_rules()
  order = if is_reversed { [6, 5, 4, 3, 2, 1, 0] } else { [0, 1, 2, 3, 4, 5, 6] }
  var text = ""
  for line in [rows.empty_file().trim(), Line.client.text] {
    text.add("{order.map(at => line.split(',').list()[at]).join(",")}\n")
  }

  var bad = Map<Int, Row>()
  for at, line in lines {
    good = if line.starts_well {
      order.map(i => copy Line.paper.text.split(',').list()[i])
    } else {
      []
    }

    text.add("{(good + line.cells.map(cell => copy cell.text)).join(",")}\n")
    values = good + line.cells.map(cell => copy cell.value)
    if values.all(value => value.is_empty()) or (line.starts_well and line.cells.is_empty()) {
      continue
    }

    [client, entry, what, account, issuer, period, note] =
      order.map(i => copy (values.get(i) else "")) else panic("there are seven columns")
    bad[at + 3] = Row { client, entry, what, account, issuer, period, note }
  }

  // None of these is ever skipped, and each stops nothing once it's undone.
  for number, row in bad {
    expect Log(firm, rows.parse(text)) fails rows.BadRow { number, .. }
    expect rows_of(text, row.client).any(one => one.number == number and one.row == row)
    before = copy text
    text = undo(text, row.client, number).text
    expect letters_of(text.replace("undone ", "")) == letters_of(before.replace("undone ", ""))
  }

  _ = Log(firm, rows.parse(text))
}

// Marking a short row may add commas and quotes.
fn letters_of(text: Str) -> Text { text.replace(",", "").replace("\"", "") }

// A row of Ann's, in an account that's named after an issuer. A paper with no account is under its
// own issuer's name, and any other row with none is under "home".
data Filed {
  step: model.Step,
  account: model.Issuer?,
  spelling: model.Spelling,
  is_undone: Bool,
  is_picked: Bool,
}

fn Filed.is_blank(self) -> Bool { @account is none and @step is :arrival(_, _, _) }

fn Filed.place(self) -> Text {
  if @account is some(named) { return named.name }
  if @step is :arrival(_, issuer, _) { issuer.name } else { "home" }
}

fn Filed.line(self) -> Text {
  row = Row { ..row_for(:ann_home, @step), account: if @is_blank() { "" } else { @place() } }
  line_of(row, Style { spelling: @spelling, is_undone: @is_undone })
}

test "assign never parts papers from an event, a waiver or a switch without listing what's left" (
  filed: List<Filed>,
  to: model.Issuer,
) {
  var text = Draft {}.text
  var moved = Map<Int, Filed>(), staying = Map<Int, Filed>()
  for at, one in filed {
    text.add(one.line())
    if one.is_undone { continue }
    if one.is_picked and one.is_blank() { moved[at + 3] = one } else { staying[at + 3] = one }
  }

  assigned = assign(text, "ann", to.name, moved.keys().reversed())
  all = rows.parse(assigned.text)
  var expected = "Assigned to {to.name}:\n", seen = Set.of([copy to.name])
  expected.add(reports.history(all.filter(one => moved.has(one.number))))
  for _, paper in moved {
    if seen.has(paper.place()) { continue }
    seen.add(paper.place())
    left = staying.keys().filter(number => staying[number].place() == paper.place())
    if left.all(number => staying[number].step is :arrival(_, _, _)) { continue }

    from = copy paper.spelling.write(paper.place()).trim()
    expected.add("Still under {from}:\n{reports.history(all.filter(one => left.has(one.number)))}")
    expected.add("If all of these belong to {to.name} too, ")
    expected.add("run `papers rename ann \"{from}\" \"{to.name}\"`.\n")
  }

  expect assigned.message == expected
}

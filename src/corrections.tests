import ./helpers { sample_rules }
import ./log { Log }
import ./rows { Row }

table Line      | text: Str {
  client        | "lee,client,Ann,,,,"
  nameless      | "lee,client,,,,,"
  paper         | "lee,arrival,W-2,,Acme,2025,"
  departure     | "lee,departure,,,,2025,"
  bad_period    | "lee,arrival,W-2,,Acme,Mar-26,"
  no_entry      | "lee,,W-2,,Acme,2025,"
  unknown_entry | "lee,paper,W-2,,Acme,2025,"
  stranger      | "bo,arrival,W-2,,Acme,2025,"
}

test "undoing each row that's complained of always mends the log" (lines: List<Line>) {
  firm = sample_rules()
  var text = "{rows.empty_file()}{Line.client.text}\n"
  for line in lines { text.add("{line.text}\n") }

  for _ in 0..=lines.size {
    _ = Log(firm, rows.parse(text)) catch rows.BadRow(e) {
      text = undo(text, if lines[e.number - 3] is :stranger { "bo" } else { "lee" }, e.number).text
      continue
    }

    return
  }

  panic("a row is still complained of after it was undone")
}

table Cell  | text: Str       | value: Str {
  empty     | ""              | ""
  id        | "lee"           | "lee"
  name      | "Ann Lee"       | "Ann Lee"
  entry     | "arrival"       | "arrival"
  year      | "2025"          | "2025"
  comma     | "\"Acme, Inc\"" | "Acme, Inc"
  two_lines | "\"a\nb\""      | "a\nb"
}

// A line that someone typed. It's a good row, if there is one, and then these cells.
data Typed { starts_well: Bool, cells: List<Cell> }

test "any cells at all can be listed by position and undone, in either order of the columns" (
  lines: List<Typed>,
  is_reversed: Bool,
) {
  firm = sample_rules()
  order = if is_reversed { [6, 5, 4, 3, 2, 1, 0] } else { [0, 1, 2, 3, 4, 5, 6] }
  var text = ""
  for line in [rows.empty_file().trim(), Line.client.text] {
    text.add("{order.map(at => line.split(',').list()[at]).join(",")}\n")
  }

  var bad = Map<Int, Row>()
  for at, line in lines {
    good = if line.starts_well {
      order.map(i => copy Line.paper.text.split(',').list()[i])
    } else {
      []
    }

    text.add("{(good + line.cells.map(cell => copy cell.text)).join(",")}\n")
    values = good + line.cells.map(cell => copy cell.value)
    if values.all(value => value.is_empty()) or (line.starts_well and line.cells.is_empty()) {
      continue
    }

    [client, entry, what, account, issuer, period, note] =
      order.map(i => copy (values.get(i) else "")) else panic("there are seven columns")
    bad[at + 3] = Row { client, entry, what, account, issuer, period, note }
  }

  // None of these is ever skipped, and each stops nothing once it's undone.
  for number, row in bad {
    expect Log(firm, rows.parse(text)) fails rows.BadRow { number, .. }
    expect rows_of(text, row.client).any(one => one.number == number and one.row == row)
    before = copy text
    text = undo(text, row.client, number).text
    expect letters_of(text.replace("undone ", "")) == letters_of(before.replace("undone ", ""))
  }

  _ = Log(firm, rows.parse(text))
}

// Marking a short row may add commas and quotes.
fn letters_of(text: Str) -> Text { text.replace(",", "").replace("\"", "") }

// The log as a CSV file. Its cells are only text here, and the log module gives them meaning.
import csv

pub data Row {
  client: Text,
  entry: Text,
  what: Text = "",
  account: Text = "",
  issuer: Text = "",
  period: Text = "",
  note: Text = "",
}

Row is csv.Csv { is_saved = true }

// An undone row stays in the file, as a record and so that no other row's number changes.
const undone_word = "undone"

pub fn Row.is_undone(self) -> Bool { @entry.cut(' ').0.equals_no_case_ascii(undone_word) }

// Rows are numbered as in a spreadsheet, where the header is row 1.
pub data Numbered {
  number: Size,
  row: Row,
  is_ragged: Bool = false,  // Whether it has more or fewer cells than the header.
}

pub fn Numbered.with_account(self, account: Str) -> Numbered {
  Numbered { ..self, row: Row { ..@row, account } }
}

// Returns "row 4" or "rows 4, 6".
pub fn describe(numbers: [Size]) -> Text {
  noun = if numbers.size == 1 { "row" } else { "rows" }
  "{noun} {numbers.map(number => "{number}").join(", ")}"
}

pub data BadRow { number: Int, message: Text }

// The log's new text, and what to tell the person who changed it.
pub data Outcome { text: Text, message: Text }

pub fn empty_file() -> Text { "{csv.column_names<Row>().join(",")}\n" }

pub fn parse(text: Str) -> List<Numbered> {
  decode(text, ragged: Set()) catch csv.ParseError { kind: :wrong_cell_count, .. } {
    (fitted, ragged) = fit_to_header(text)
    decode(fitted, ragged)
  }
}

fn decode(text: Str, ragged: Set<Size>) -> List<Numbered> {
  var reader = open(text), found = List<Numbered>()
  while reader.next() {
    is_ragged = ragged.has(reader.row_number)
    if is_blank(reader.row) and not is_ragged { continue }
    row = reader.decode<Row>(csv.RecordOptions { trim_cells: true, unescape_formulas: true })
    found.push(Numbered { number: reader.row_number, row, is_ragged })
  }

  found
}

// Returns a copy to read, in which each row is cut or padded to the header's width, and the numbers
// of the rows that didn't fit and weren't blank.
fn fit_to_header(text: Str) -> (Text, Set<Size>) {
  width = open(text).names.size
  var reader = csv.reader(text, ','), ragged = Set<Size>(), changes = List<csv.Change>()
  while reader.next() {
    if reader.row.size == width { continue }
    number = reader.row_number
    if not is_blank(reader.row) { ragged.add(number) }
    var cells = copy reader.row.first_items(width)
    cells.grow_to(width, "")
    changes.append([:insert(number, cells), :remove(number)])
  }

  (csv.with_changes(text, csv.Writer.for_programs(','), changes), ragged)
}

fn is_blank(cells: [Text]) -> Bool { cells.all(cell => cell.is_blank()) }

// Returns the number of the file's last row, without keeping any of them.
pub fn last_number(text: Str) -> Size {
  var reader = csv.reader(text, ','), last = reader.row_number
  while reader.next() { last = reader.row_number }
  last
}

// Returns the file with one more row. The rest stays as it was, byte for byte.
pub fn with_row(text: Str, row: Row) -> Text {
  cells = open(text).names.map(column => row.cell(column))
  csv.with_changes(text, csv.Writer.for_people(','), [:append(cells)])
}

pub fn with_undone(text: Str, target: Numbered) -> Text {
  with_cells(text, [target.number], "entry", "{undone_word} {target.row.entry}")
}

// Returns the file with `value` in this column of each of these rows.
pub fn with_cells(text: Str, numbers: [Size], column: Str, value: Str) -> Text {
  at = open(text).names.find(column) else panic("open checks the columns")
  changes = numbers.map(number => csv.Change.set(number, at, value))
  csv.with_changes(text, csv.Writer.for_people(','), changes)
}

fn Row.cell(self, column: Str) -> Text {
  match column {
    "client" => @client
    "entry" => @entry
    "what" => @what
    "account" => @account
    "issuer" => @issuer
    "period" => @period
    "note" => @note
    else => ""
  }
}

// Staff may reorder the columns, or add their own.
fn open(text: Str) -> csv.Reader {
  var reader = csv.named_reader(text, ',')
  reader.rename_columns(name => name.trim().lower_ascii())
  for name in csv.column_names<Row>() {
    if not reader.names.has(name) {
      fail BadRow { number: 1, message: "there's no column {name}" }
    }
  }

  reader
}

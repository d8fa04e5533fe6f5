// Checks that each change to the log writes just its own cells, however the file is laid out.
import unicode
import ./corrections { assign, undo }
import ./entries { add }
import ./helpers { sample_rules }
import ./names
import ./refusals
import ./renaming { rename }
import ./reports
import ./rows { Numbered, Row }

// The ways in which a spreadsheet or an editor may have saved the log.
data Layout { has_mark: Bool, has_crlf: Bool, ends_line: Bool, filler: List<Filler> }

table Filler  | line: Str {
  empty_line  | ""
  empty_cells | ",,,,,,,"
  two_lines   | "lee,arrival,W-2,,Acme,2024,\"sent twice,\nsee \"\"old\"\" file\",mine"
  padded      | " LEE , Arrival ,W-2,, Acme ,2025,,'=1"
  undone      | "lee,undone arrival,W-2,,Acme,Mar-26,,"
}

fn Layout.text(self) -> Text {
  var lines: List<Str> = [
    "client,entry,what,account,issuer,period,note,ours", "lee,client,Ann,,,,,",
  ]
  lines.extend(@filler.map(one => one.line))
  lines.push("lee,arrival,W-2,,Acme,2026,,x")
  end = if @has_crlf { "\r\n" } else { "\n" }
  "{if @has_mark { "\u{feff}" } else { "" }}{lines.join(end)}{if @ends_line { end } else { "" }}"
}

test "an entry adds its row in full, and leaves the rest of the file as it was" (
  layout: Layout,
  remark: Text,
) {
  text = layout.text()
  note = "The client says that none was ever issued: {names.Name.of(remark)?.text else "-"}"
  row = Row {
    client: "lee",
    entry: "waiver",
    what: "W-2",
    account: "Acme",
    issuer: "Acme",
    period: "2027..",
    note,
  }

  added = add(sample_rules(), text, row)

  number = layout.filler.size + 4
  expect added.message.starts_with("Logged in row {number}.\n")
  expect added.text.starts_with(text)
  expect rows.parse(added.text) == rows.parse(text) + [Numbered { number, row }]
}

test "assigning a paper fills its account's cell, and changes nothing else" (
  layout: Layout,
  remark: Text,
) {
  text = layout.text()
  account = names.Name.of(remark)?.text else "=Home"
  var all = rows.parse(text)
  at = all.size - 1
  assigned = assign(text, "lee", account, [all[at].number]).text

  all[at].row.account = account
  expect rows.parse(assigned) == all
  expect assigned.trim_end().ends_with(",Acme,2026,,x")
}

fn renames_acme(layout: Layout, to: Str) {
  text = layout.text()
  account = unicode.trim(to)
  if account.is_empty() or account.chars.any(c => c.is_unsafe_to_print()) {
    expect rename(sample_rules(), text, "lee", "acme", to) fails refusals.Refusal { .. }
    return
  }

  renamed = rename(sample_rules(), text, "lee", "acme", to)
  var all = rows.parse(text)
  for edit one in all {
    if one.row.entry is "arrival" | "Arrival" { one.row.account = account }
  }

  after = rows.parse(renamed.text)
  expect after == all
  expect renamed.text.trim_end().ends_with(",Acme,2026,,x")
  expect renamed.message
    == "Renamed to {account}:\n{reports.history(after.filter(one => one.row.account == account))}"
}

test "a rename writes its account's cells as they'll be read, and changes nothing else" (
  layout: Layout,
  to: Text,
) {
  renames_acme(layout, to)
}

test "a rename to a name that a spreadsheet would run or split reads back as it was typed" (
  layout: Layout,
) {
  renames_acme(layout, each("=1+1", "'=1", "-x", "'", "\"a\", b", "a;=b", "007", " \u{a0}+1  2 "))
}

test "an undo marks one row, and changes nothing else" (layout: Layout, choice: u8) {
  text = layout.text()
  var all = rows.parse(text)
  at = 1 + choice % (all.size - 1)
  undone = undo(text, "lee", all[at].number).text

  if not all[at].row.is_undone() { all[at].row.entry = "undone {all[at].row.entry}" }
  expect rows.parse(undone) == all
  expect undone.replace("undone ", "").replace(" ", "")
    == text.replace("undone ", "").replace(" ", "")
}

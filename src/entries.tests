import ./helpers { sample_rules }
import ./model
import ./names
import ./rules

fn reads_back(name: Str) {
  row = Row { client: "lee", entry: "client", what: name }
  added = add(sample_rules(), rows.empty_file(), row) catch log.Refusal(_) { return }
  expect rows.parse(added.text).map(one => copy one.row) == [trimmed(row)]
}

test "any name that's accepted reads back as it was typed" (name: Text) { reads_back(name) }

test "so does one that a spreadsheet would run or split" {
  reads_back(each("=1+1", "'=1", "''@a", "-x", "'", "\"a\", b", "a;=b", "a\nb", " \u{a0}+1 "))
}

// The ways in which a spreadsheet or an editor may have saved the log.
data Layout { has_mark: Bool, has_crlf: Bool, ends_line: Bool, filler: List<Filler> }

table Filler  | line: Str {
  empty_line  | ""
  empty_cells | ",,,,,,,"
  two_lines   | "lee,arrival,W-2,,Acme,2024,\"sent twice,\nsee \"\"old\"\" file\",mine"
  padded      | " LEE , Arrival ,W-2,, Acme ,2025,,'=1"
  undone      | "lee,undone arrival,W-2,,Acme,Mar-26,,"
}

fn Layout.text(self) -> Text {
  var lines: List<Str> = [
    "client,entry,what,account,issuer,period,note,ours", "lee,client,Ann,,,,,",
  ]
  lines.extend(@filler.map(one => one.line))
  lines.push("lee,arrival,W-2,,Acme,2026,,x")
  end = if @has_crlf { "\r\n" } else { "\n" }
  "{if @has_mark { "\u{feff}" } else { "" }}{lines.join(end)}{if @ends_line { end } else { "" }}"
}

test "an entry adds its row in full, and leaves the rest of the file as it was" (
  layout: Layout,
  remark: Text,
) {
  text = layout.text()
  note = "The client says that none was ever issued: {names.Name.of(remark)?.text else "-"}"
  row = Row {
    client: "lee",
    entry: "waiver",
    what: "W-2",
    account: "Acme",
    issuer: "Acme",
    period: "2027..",
    note,
  }

  added = add(sample_rules(), text, row)

  number = layout.filler.size + 4
  expect added.message.starts_with("Logged in row {number}.\n")
  expect added.text.starts_with(text)
  expect rows.parse(added.text) == rows.parse(text) + [Numbered { number, row }]
}

test "assigning a paper fills its account's cell, and changes nothing else" (
  layout: Layout,
  remark: Text,
) {
  text = layout.text()
  account = names.Name.of(remark)?.text else "=Home"
  var all = rows.parse(text)
  at = all.size - 1
  assigned = assign(text, "lee", account, [all[at].number]).text

  all[at].row.account = account
  expect rows.parse(assigned) == all
  expect assigned.trim_end().ends_with(",Acme,2026,,x")
}

test "an undo marks one row, and changes nothing else" (layout: Layout, choice: u8) {
  text = layout.text()
  var all = rows.parse(text)
  at = 1 + choice % (all.size - 1)
  undone = undo(text, "lee", all[at].number).text

  if not all[at].row.is_undone() { all[at].row.entry = "undone {all[at].row.entry}" }
  expect rows.parse(undone) == all
  expect undone.replace("undone ", "").replace(" ", "")
    == text.replace("undone ", "").replace(" ", "")
}

table Line      | text: Str {
  client        | "lee,client,Ann,,,,"
  nameless      | "lee,client,,,,,"
  paper         | "lee,arrival,W-2,,Acme,2025,"
  departure     | "lee,departure,,,,2025,"
  bad_period    | "lee,arrival,W-2,,Acme,Mar-26,"
  no_entry      | "lee,,W-2,,Acme,2025,"
  unknown_entry | "lee,paper,W-2,,Acme,2025,"
  stranger      | "bo,arrival,W-2,,Acme,2025,"
}

test "undoing each row that's complained of always mends the log" (lines: List<Line>) {
  firm = sample_rules()
  var text = "{rows.empty_file()}{Line.client.text}\n"
  for line in lines { text.add("{line.text}\n") }

  for _ in 0..=lines.size {
    _ = Log(firm, rows.parse(text)) catch rows.BadRow(e) {
      text = undo(text, if lines[e.number - 3] is :stranger { "bo" } else { "lee" }, e.number).text
      continue
    }

    return
  }

  panic("a row is still complained of after it was undone")
}

fn home_row(step: model.Step) -> Row? {
  row = Row { client: "ann", entry: "event", account: "home" }
  match step {
    :arrival(paper, issuer, period) => Row {
      ..row,
      entry: "arrival",
      what: paper.name,
      issuer: issuer.name,
      period: period.cell(),
    }
    :event(change, when) => Row { ..row, what: change.name, period: when.text }
    :waiver(_, _, _) => none
  }
}

test "an entry is queried exactly when its account could own a paper that was logged without one" (
  paper: model.Paper,
  period: model.Period,
  steps: List<model.Step>,
) {
  set_time_limit(120s)
  firm = rules.parse(model.firm)
  var text =
    "{rows.empty_file()}ann,client,ANN,,,,\nann,arrival,{paper.name},,ash,{period.cell()},\n"
  var books = model.Books {}
  for step in steps {
    row = home_row(step) else continue
    books.steps.push((:ann_home, step))
    if books.could_own(:ann_home, :arrival(paper, :ash, period)) {
      expect add(firm, text, row) fails log.Refusal { .. }
      _ = books.steps.pop()
    } else {
      text = add(firm, text, row).text
    }
  }
}

test "staff are told that nothing carries over only if nothing does" (
  events: List<(model.Change, model.When)>,
) {
  set_time_limit(120s)
  firm = rules.parse(model.firm)
  var text = "{rows.empty_file()}ann,client,ANN,,,,\n", books = model.Books {}
  for (change, when) in events {
    step = model.Step.event(change, when)
    books.steps.push((:ann_home, step))
    added = add(firm, text, home_row(step) else panic("an event has a row"))
    text = added.text
    if added.message.contains("none of its papers will carry over") {
      expect books.expects_nothing_after(:ann_home, when.date().year)
    }
  }
}

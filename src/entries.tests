import ./helpers { sample_rules }

fn reads_back(name: Str) {
  row = Row { client: "lee", entry: "client", what: name }
  added = add(sample_rules(), rows.empty_file(), row) catch refusals.Refusal(_) { return }
  expect rows.parse(added.text).map(one => copy one.row) == [trimmed(row)]
}

test "any name that's accepted reads back as it was typed" (name: Text) { reads_back(name) }

test "a name that a spreadsheet would run or split reads back as it was typed" {
  reads_back(each("=1+1", "'=1", "''@a", "-x", "'", "\"a\", b", "a;=b", "a\nb", " \u{a0}+1 "))
}

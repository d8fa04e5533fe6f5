import ./corrections { assign }
import ./helpers { sample_rules }
import ./model
import ./renaming { rename }
import ./reports
import ./rules

fn reads_back(name: Str) {
  row = Row { client: "lee", entry: "client", what: name }
  added = add(sample_rules(), rows.empty_file(), row) catch refusals.Refusal(_) { return }
  expect rows.parse(added.text).map(one => copy one.row) == [trimmed(row)]
}

test "any name that's accepted reads back as it was typed" (name: Text) { reads_back(name) }

test "a name that a spreadsheet would run or split reads back as it was typed" {
  reads_back(each("=1+1", "'=1", "''@a", "-x", "'", "\"a\", b", "a;=b", "a\nb", " \u{a0}+1 "))
}

fn home_row(step: model.Step) -> Row? {
  row = Row { client: "ann", entry: "event", account: "home" }
  match step {
    :arrival(paper, issuer, period) => Row {
      ..row,
      entry: "arrival",
      what: paper.name,
      issuer: issuer.name,
      period: period.cell(),
    }
    :event(change, when) => Row { ..row, what: change.name, period: when.text }
    :waiver(_, _, _) => none
    :switch(one) => Row {
      ..row,
      entry: "switch",
      what: one.paper.name,
      issuer: one.to.name,
      period: one.when.text,
      note: one.from.name,
    }
  }
}

fn event_row(change: model.Change, when: model.When) -> Row {
  home_row(:event(change, when)) else panic("an event has a row")
}

fn refusal_of(firm: Rules, text: Str, row: Row) -> Text {
  _ = add(firm, text, row) catch refusals.Refusal(e) { return e.message }
  panic("the row was accepted")
}

test "an entry is queried exactly when its account could own a paper that was logged without one" (
  paper: model.Paper,
  period: model.Period,
  steps: List<model.Step>,
) {
  set_time_limit(120s)
  firm = rules.parse(model.firm)
  var text =
    "{rows.empty_file()}ann,client,ANN,,,,\nann,arrival,{paper.name},,ash,{period.cell()},\n"
  var books = model.Books {}, events = Map<Int, (model.Change, model.When)>()
  var logged = Map<Int, model.Step>()
  for step in steps {
    row = home_row(step) else continue
    if step is :switch(switch) and model.why_refused(logged, switch) is some(reason) {
      expect refusal_of(firm, text, row).contains(reason)
      continue
    }

    if step is :event(change, when) and model.new_clash(events, (change, when)) is not none {
      expect refusal_of(firm, text, row).starts_with("that clashes")
      continue
    }

    if step is :event(change, when)
        and model.why_event_loses_switch(logged, change, when) is some(reason) {
      expect refusal_of(firm, text, row).contains(reason)
      continue
    }

    books.steps.push((:ann_home, step))
    if books.could_own(:ann_home, :arrival(paper, :ash, period)) {
      expect refusal_of(firm, text, row).starts_with("which account")
      _ = books.steps.pop()
    } else {
      text = add(firm, text, row).text
      _ = logged.get_or_insert(rows.last_number(text), step)
      if step is :event(change, when) { events[events.size] = (change, when) }
    }
  }
}

test "staff are told that nothing carries over only if nothing does" (
  events: List<(model.Change, model.When)>,
) {
  set_time_limit(120s)
  firm = rules.parse(model.firm)
  var text = "{rows.empty_file()}ann,client,ANN,,,,\n", books = model.Books {}
  for (change, when) in events {
    books.steps.push((:ann_home, :event(change, when)))
    row = event_row(change, when)
    added = add(firm, text, row) catch refusals.Refusal(e) {
      // It can still be added by hand.
      expect e.message.starts_with("that clashes")
      text = rows.with_row(text, row)
      continue
    }

    text = added.text
    if added.message.contains("none of its papers will carry over") {
      expect books.expects_nothing_after(:ann_home, when.date().year)
    }
  }
}

test "no event that's accepted is ignored, whatever is accepted after it" (
  events: List<(model.Change, model.When)>,
) {
  set_time_limit(120s)
  firm = rules.parse(model.firm)
  var text = "{rows.empty_file()}ann,client,ANN,,,,\n", books = model.Books {}
  for (change, when) in events {
    added = add(firm, text, event_row(change, when)) catch refusals.Refusal(_) { continue }
    text = added.text
    books.steps.push((:ann_home, :event(change, when)))
  }

  for (place, step) in books.steps {
    expect step is :event(change, when) and books.heeds(place, change, when)
  }
}

test "an event is refused exactly when it makes a new clash, whatever clashes the log has" (
  by_hand: List<(model.Change, model.When)>,
  event: (model.Change, model.When),
) {
  set_time_limit(120s)
  firm = rules.parse(model.firm)
  var text = "{rows.empty_file()}ann,client,ANN,,,,\n"
  var events = Map<Int, (model.Change, model.When)>()
  for at, (change, when) in by_hand {
    text = rows.with_row(text, event_row(change, when))
    events[at + 3] = (change, when)
  }

  row = event_row(event.0, event.1)
  if by_hand.has(event) {
    expect add(firm, text, row).text == text
  } else if model.new_clash(events, event) is some(other) {
    expect refusal_of(firm, text, row).starts_with("that clashes with row {other},")
  } else {
    expect add(firm, text, row).text == rows.with_row(text, row)
  }
}

test "a switch is refused exactly when the model says, whatever the order of its account's dates" (
  steps: List<model.Step>,
  switches: List<model.Switch>,
) {
  set_time_limit(120s)
  firm = rules.parse(model.firm)
  var text = "{rows.empty_file()}ann,client,ANN,,,,\n", logged = Map<Int, model.Step>()
  for drawn in steps + switches.map(one => model.Step.switch(one)) {
    step = drawn.about(:rent)
    row = home_row(step) else continue
    if logged.values().has(step) { continue }
    if step is :switch(switch) {
      if model.why_refused(logged, switch) is some(reason) {
        expect refusal_of(firm, text, row).contains(reason)
        continue
      }

      expect add(firm, text, row).text == rows.with_row(text, row)
    }

    text = rows.with_row(text, row)
    logged[rows.last_number(text)] = step
  }
}

test "a join is refused exactly when the model says, and is otherwise as if it were typed" (
  steps: List<(Bool, model.Step)>,
) {
  set_time_limit(120s)
  firm = rules.parse(model.firm)
  var text = "{rows.empty_file()}ann,client,ANN,,,,\n", as_if_typed = copy text
  var moved = Map<Int, model.Step>(), staying = Map<Int, model.Step>()
  for (is_slip, drawn) in steps {
    step = drawn.about(:rent)
    row = home_row(step) else continue
    edit logged = if is_slip { moved } else { staying }
    if step is :switch(switch) and model.why_bad(logged, switch) is not none { continue }
    text = rows.with_row(text, Row { ..row, account: if is_slip { "hom" } else { "home" } })
    as_if_typed = rows.with_row(as_if_typed, row)
    logged[rows.last_number(text)] = step

    // Each length of the log is tried, since a long one nearly always has a clash.
    renamed = rename(firm, text, "ann", "hom", "home") catch refusals.Refusal(e) {
      expect if moved.is_empty() {
        e.message == "ann has no account \"hom\""
      } else if model.join_makes_clash(moved, staying) {
        e.message.contains("can't move to home")
      } else {
        model.why_switch_is_lost(staying, moved) is some(reason) and e.message.contains(reason)
      }

      continue
    }

    expect not moved.is_empty() and not model.join_makes_clash(moved, staying)
    expect model.why_switch_is_lost(staying, moved) is none
    expect renamed.text == as_if_typed
    _ = Log(firm, rows.parse(renamed.text))
  }
}

test "no switch that's accepted ends up on a closed day, whatever is accepted after it" (
  steps: List<model.Step>,
) {
  set_time_limit(120s)
  firm = rules.parse(model.firm)
  var text = "{rows.empty_file()}ann,client,ANN,,,,\nann,arrival,wage,home,ash,2023,\n"
  var logged = Map<Int, model.Step>()
  for step in steps {
    row = home_row(step) else continue
    text = add(firm, text, row).text catch refusals.Refusal(_) { continue }
    _ = logged.get_or_insert(rows.last_number(text), step)
    expect model.closed_switches(logged).is_empty()
  }
}

test "a rename is refused exactly when it would settle a doubt that's about another account" (
  papers: List<(model.Paper, model.Period)>,
  steps: List<(Bool, model.Step)>,
) {
  set_time_limit(120s)
  firm = rules.parse(model.firm)
  var text = "{rows.empty_file()}ann,client,ANN,,,,\n", books = model.Books {}
  for (paper, period) in papers {
    text.add("ann,arrival,{paper.name},,ash,{period.cell()},\n")
    step: model.Step = :arrival(paper, :ash, period)
    books.steps.push((:ann_ash, step))
    books.unassigned[rows.last_number(text)] = (:ann_ash, step)
  }

  if papers.is_empty() { return }
  for (is_home, step) in steps {
    if step is :switch(_) { continue }
    place: model.Place = if is_home { :ann_home } else { :ann_shop }
    row = home_row(step) else continue
    text = rows.with_row(text, Row { ..row, account: place.account })
    books.steps.push((place, step))
  }

  for to in model.Place.all.filter(place => place.who is :ann) {
    doubts = books.doubts_moved(:ann_ash, to)
    _ = rename(firm, text, "ann", "ash", to.account) catch refusals.Refusal(e) {
      expect not doubts.is_empty()
        and e.message.contains(" {rows.describe(doubts.map(row => Size(row)))}. ")
      continue
    }

    expect doubts.is_empty()
  }
}

// A row of Ann's, in an account that's named after an issuer. A paper with no account is under its
// own issuer's name, and any other row with none is under "home".
data Filed {
  step: model.Step,
  account: model.Issuer?,
  spelling: model.Spelling,
  is_undone: Bool,
  is_picked: Bool,
}

fn Filed.is_blank(self) -> Bool { @account is none and @step is :arrival(_, _, _) }

fn Filed.place(self) -> Text {
  if @account is some(named) { return named.name }
  if @step is :arrival(_, issuer, _) { issuer.name } else { "home" }
}

fn Filed.row(self) -> Row {
  var row = home_row(@step)
    else Row { client: "ann", entry: "waiver", what: "rent", period: "2024", note: "ok" }
  row.account = if @is_blank() { "" } else { @spelling.write(@place()) }
  row.issuer = @spelling.write(row.issuer)
  if @is_undone { row.entry = "undone {row.entry}" }
  row
}

test "assign never parts papers from an event, a waiver or a switch without listing what's left" (
  filed: List<Filed>,
  to: model.Issuer,
) {
  var text = "{rows.empty_file()}ann,client,ANN,,,,\n"
  var moved = Map<Int, Filed>(), staying = Map<Int, Filed>()
  for at, one in filed {
    text = rows.with_row(text, one.row())
    if one.is_undone { continue }
    if one.is_picked and one.is_blank() { moved[at + 3] = one } else { staying[at + 3] = one }
  }

  assigned = assign(text, "ann", to.name, moved.keys().reversed())
  all = rows.parse(assigned.text)
  var expected = "Assigned to {to.name}:\n", seen = Set.of([copy to.name])
  expected.add(reports.history(all.filter(one => moved.has(one.number))))
  for _, paper in moved {
    if seen.has(paper.place()) { continue }
    seen.add(paper.place())
    left = staying.keys().filter(number => staying[number].place() == paper.place())
    if left.all(number => staying[number].step is :arrival(_, _, _)) { continue }

    from = copy paper.row().issuer.trim()
    expected.add("Still under {from}:\n{reports.history(all.filter(one => left.has(one.number)))}")
    expected.add("If all of these belong to {to.name} too, ")
    expected.add("run `papers rename ann \"{from}\" \"{to.name}\"`.\n")
  }

  expect assigned.message == expected
}

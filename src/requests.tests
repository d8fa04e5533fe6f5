// Compares each client's request and standing with the model's.
import ./model { Step, asked_in, firm }
import ./reports
import ./rows
import ./rules

type Place = ann_home | ann_shop | bo_home

fn row_for(place: Place, step: Step) -> Text {
  client = place.name.cut('_').0
  match step {
    :arrival(paper, issuer, period) =>
      "{client},arrival,{paper.name},{place.name},{issuer.name},{period.cell()},\n"
    :event(change, when) => "{client},event,{change.name},{place.name},,{when.text},\n"
    :waiver(paper, issuer, period) =>
      "{client},waiver,{paper.name},{place.name},{issuer?.name else ""},{period.cell()},ok\n"
  }
}

fn agrees_with_model(history: [(Place, Step)], year: Year) {
  lines = history.map(((place, step)) => row_for(place, step)).join("")
  book = Log(
    rules.parse(firm),
    rows.parse("{rows.empty_file()}{lines}ann,client,Ann,,,,\nbo,client,Bo,,,,\n"),
  )
  written = letters(book, year)
  ready = reports.status(book, year).cut_text("Waiting").0.cut_text("Nothing").0

  for client in ["ann", "bo"] {
    var missing = List<Text>(), expects_any = false
    for place in Place.all.filter(one => one.name.starts_with(client)) {
      for (line, is_settled) in model.checklist(
        history.filter(one => one.0 == place).map(one => one.1),
        year,
      ) {
        expects_any = true
        if not is_settled { missing.push("{place.name}: {line}") }
      }
    }

    expect written.has(client) == not missing.is_empty()
    if written.get(client) is some(text) { expect asked_in(text) == missing.sorted() }
    expect ready.contains("  {client} ") == (expects_any and missing.is_empty())
  }
}

type TestYear = Int where 2023 <= it <= 2025

test "one account's request matches the model" (steps: List<Step>, year: TestYear) {
  set_time_limit(120s)
  agrees_with_model(steps.map(step => (Place.ann_home, step)), year)
}

test "clients and accounts don't affect each other" (history: List<(Place, Step)>, year: TestYear) {
  set_time_limit(120s)
  agrees_with_model(history, year)
}

// These tests run the real main on a simulated machine, and check what holds for several commands.
// Each command's own tests are in the folder commands.
import server/scenarios {
  CommandResult, check_all_or_nothing, check_concurrent, power_loss, read_file, read_file_bytes,
  remove_file, run_command, write_file,
}
import ./commands { header, last_year, papers, refusal }
import ./model
import ./rules
import ./seasons

// These imply less than the sample rules do, which keeps a test's checklists short.
const plain_rules = """
  firm Your accountants
  paper W-2 yearly Form W-2 (wages)
  paper 1098 yearly Form 1098 (mortgage interest)
  paper property-tax yearly Property tax bill
  paper insurance yearly Insurance bill
  paper bank-statement day-for-day Bank statements
  paper rent-statement day-for-day Rent statements
  paper sale-statement once Closing statement for the sale
  event opened opens
  event closed closes
  event new-job opens W-2
  rule 1098 implies property-tax
  """

pub table Firm | rules: Str {
  sample       | rules.starter
  plain        | plain_rules
}

// Runs the scene in a folder that has the firm's rules, the client al in row 2, and then these
// rows.
pub fn with_log(firm: Firm, lines: Str, scene: fn()) {
  log = "{header}al,client,Al Ames,,,,\n{lines}"
  scenarios.run(main, autostart: false, files: [("rules.txt", firm.rules), ("log.csv", log)], scene)
}

test "init writes the sample rules, and never replaces the firm's own" with scenarios {
  scenarios.run(main, autostart: false, () => {
    expect run_command("-f firm init")
      == CommandResult { stdout: "Ready. Edit rules.txt to suit the firm.\n" }
    expect read_file("firm/rules.txt") == rules.starter

    write_file("firm/rules.txt", "firm Ours")
    expect run_command("-f firm init").exit_code == 0
    expect read_file("firm/rules.txt") == "firm Ours"
  })
}

test "each entry adds one row, and only once" with scenarios {
  with_log(:sample, "", () => {
    expect papers("add-client Ortiz 'Ortiz, Bo'") == "Logged in row 3.\n"
    _ = papers("event al new-job Acme 2026-03-01")
    _ = papers("receive al 1098 =Chase 2026 -a 'Elm St'")
    _ = papers("waive al W-2 Acme 2026 -r 'never started'")
    expect papers("event al new-job ' Acme' 2026-03-01") == "That's already logged, in row 4.\n"
    expect read_file("log.csv") == header + """
      al,client,Al Ames,,,,
      ortiz,client,"Ortiz, Bo",,,,
      al,event,new-job,Acme,,2026-03-01,
      "al","arrival","1098","Elm St","'=Chase","2026",""
      al,waiver,W-2,Acme,,2026,never started

      """
  })
}

test "a mistake in an entry or a file is refused, and changes nothing" with scenarios {
  with_log(:sample, "", () => {
    expect refusal("receive ali W-2 Acme 2026") == "no client has the id \"ali\""
    expect refusal("add-client al 'Al Bell'") == "the id al belongs to Al Ames"

    write_file("log.csv", "{header}\nbo,arrival,W-2,,Acme,2026,\n")
    expect refusal("add-client cy Cy") == "log.csv, row 3: no client has the id \"bo\""
    write_file("log.csv", "{header}bo,client\n")
    expect refusal("add-client cy Cy")
      == "log.csv, row 2: it has a different number of cells than the header"
    write_file("log.csv", "{header}bo,client,\"Bo,,,,\n")
    expect refusal("undo bo 2") == "log.csv: a quote isn't closed, on line 2"
    write_file("rules.txt", "rule a implies b")
    expect refusal("add-client cy Cy") == "rules.txt, line 1: no line above declares the paper a"

    expect run_command("receive al").exit_code == 2
    expect run_command("-f elsewhere add-client cy Cy").exit_code == 3
  })
}

test "a row is added to a spreadsheet's file in that file's own layout" with scenarios {
  with_log(:sample, "", () => {
    saved = "\u{feff}Note,Mine,Period,Issuer,Account,What,Entry,Client,,\r\n,x,,,,Al,client,al,,"
    write_file("log.csv", saved)
    _ = papers("add-client bo Bo")
    expect read_file("log.csv") == "{saved}\r\n,,,,,Bo,client,bo,,"
  })
}

table Writer | arguments: Str {
  client     | "add-client bo Bo"
  arrival    | "receive al W-2 Acme 2026"
  event      | "event al left-job Acme 2026-05-01"
  switch     | "switch al W-2 Acme Acme ADP 2026-06-01"
  assign     | "assign al Globex 3"
  rename     | "rename al Acme Initech"
  undo       | "undo al 3"
  letters    | "requests 2026"
}

test "two commands at once act as if one ran after the other" (first: Writer, second: Writer)
    with scenarios {
  with_log(:sample, last_year, () => check_concurrent(first.arguments, second.arguments))
}

test "whatever fails, the log is the old one or the new one" with scenarios {
  with_log(
    :sample,
    last_year,
    () => check_all_or_nothing(
      each(
        "receive al W-2 Acme 2026",
        "switch al W-2 Acme Acme ADP 2026-06-01",
        "assign al Globex 3",
        "undo al 3",
      )
    ),
  )
}

test "a power cut loses no entry or letter that a command has reported" with scenarios {
  with_log(:sample, "{last_year}bo,client,Bo,,,,\n", () => {
    _ = papers("requests 2026")
    _ = papers("receive al W-2 Acme 2026")
    _ = papers("event bo new-job Acme 2026-03-01")
    _ = papers("requests 2026")
    log = read_file("log.csv")
    letter = read_file("requests/2026/bo.request.txt") else panic("Bo owes a W-2")

    power_loss()
    expect read_file("log.csv") == log
    expect read_file("requests/2026/bo.request.txt") == letter
    expect read_file("requests/2026/al.request.txt") is none
  })
}

test "a log that's gone, or isn't UTF-8, is never replaced" with scenarios {
  with_log(:sample, "", () => {
    latin_1 = concat([header, "al,client,Ren", [0xe9], "e,,,,\n"])
    write_file("log.csv", latin_1)
    expect run_command("receive al W-2 Acme 2026").exit_code == 3
    expect read_file_bytes("log.csv") == latin_1

    remove_file("log.csv")
    expect run_command("add-client bo Bo").exit_code == 3
    expect read_file("log.csv") is none
  })
}

test "whatever staff type, the letters and lists match the model" (
  actions: List<(seasons.Action, model.Spelling)>,
  year: model.TestYear,
) with scenarios {
  set_time_limit(120s)
  scenarios.run(
    main,
    autostart: false,
    files: [("rules.txt", model.firm), ("log.csv", seasons.first_log)],
    () => seasons.play(actions, year),
  )
}

test "advice quotes a name so that bash leaves it alone" with scenarios {
  (name, word) = each(
    ("Ca$h Mart", `'Ca$h Mart'`),
    (`Joe "JJ" Diner`, `'Joe "JJ" Diner'`),
    ("Yahoo!", "'Yahoo!'"),
    ("A`B", "'A`B'"),
    (`A\B`, `'A\B'`),
    ("Joe's $5", `'Joe'\''s $5'`),
    ("Joe's & Co", `"Joe's & Co"`),
  )

  with_log(:plain, "al,arrival,W-2,,ADP,2026,\n", () => {
    event = "event al new-job {word} 2026-03-01"
    expect refusal(event).contains("Run `papers assign al {word} 3` or ")
    expect papers("assign al {word} 3").starts_with("Assigned to {name}:\n")
    _ = papers(event)
    expect refusal("receive al W-2 ADP 2025")
      == "which account is this W-2 for? Add --account {word} or --account \"ADP\""
  })
}

test "advice keeps a name that starts with a dash from being read as an option" with scenarios {
  with_log(:plain, "al,arrival,W-2,,ADP,2026,\n", () => {
    event = "event al new-job -- -Old- 2026-03-01"
    expect refusal(event)
      .contains("Run `papers assign al -- \"-Old-\" 3` or `papers assign al \"ADP\" 3`")
    _ = papers("assign al -- -Old- 3")
    _ = papers(event)
    expect refusal("receive al W-2 ADP 2025").ends_with(`Add --account="-Old-" or --account "ADP"`)
  })
}

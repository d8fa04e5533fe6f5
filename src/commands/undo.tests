// Tests of `papers undo`, and of `papers history`, which gives the rows to undo.
import server/scenarios { read_file, write_file }
import ../commands { header, last_year, papers, refusal }
import ../main { with_log }

test "an undone row no longer counts, but stays in the history" with scenarios {
  with_log(:sample, "{last_year}\nal,arrival,W-2,,Acme,2026,\nbo,client,Bo,,,,\n", () => {
    expect papers("undo al 5") == """
      Undid this row:
        ROW  ENTRY    WHAT  ACCOUNT  ISSUER  PERIOD  NOTE
        5    arrival  W-2            Acme    2026

      """

    expect papers("undo al 5") == "Row 5 is already undone.\n"
    expect papers("checklist al 2026").starts_with("Al Ames (al), 2026: waiting for 1 item\n")
    expect papers("history al").lines() == [
      "  ROW  ENTRY           WHAT     ACCOUNT  ISSUER  PERIOD  NOTE",
      "  2    client          Al Ames",
      "  3    arrival         W-2               Acme    2025",
      "  5    undone arrival  W-2               Acme    2026",
    ]

    expect refusal("undo al 6") == "row 6 isn't one of al's"
    expect refusal("undo al 2")
      == "without row 2, row 3 would be wrong: no client has the id \"al\""
    expect refusal("history cy") == "no client has the id \"cy\""
  })
}

// Bad rows

test "a row that stops the log from being read can be undone" with scenarios {
  with_log(:sample, "al,arrival,W-2,,Acme,Mar-26,\n", () => {
    expect refusal("status 2026").starts_with("log.csv, row 3: \"Mar-26\" isn't a period")
    _ = papers("undo al 3")
    _ = papers("status 2026")
  })
}

test "several bad rows can be undone one at a time, even one with no entry" with scenarios {
  with_log(:sample, "al,arrival,W-2,,Acme,Mar-26,\nal,,W-2,,Acme,2026,\n", () => {
    _ = papers("undo al 3")
    _ = papers("undo al 4")
    _ = papers("status 2026")
  })
}

test "a row with too many or too few cells is a bad row, which can be listed and undone"
    with scenarios {
  with_log(:plain, "al,arrival,W-2,,Acme, Inc,2025,\nal,arrival,W-2,Globex,Globex,2025\n", () => {
    expect refusal("status 2026")
      == "log.csv, row 3: it has a different number of cells than the header"
    expect papers("history al").lines()[2..] == [
      "  3    arrival  W-2               Acme    Inc     2025",
      "  4    arrival  W-2      Globex   Globex  2025",
    ]

    expect papers("undo al 3") == """
      Undid this row:
        ROW  ENTRY    WHAT  ACCOUNT  ISSUER  PERIOD  NOTE
        3    arrival  W-2            Acme    Inc     2025

      """

    expect refusal("receive al W-2 Acme 2026").starts_with("log.csv, row 4: it has a different ")
    _ = papers("undo al 4")
    expect papers("receive al W-2 Acme 2026").starts_with("Logged in row 5.\n")
    expect read_file("log.csv") == header + """
      al,client,Al Ames,,,,
      al,undone arrival,W-2,,Acme, Inc,2025,
      al,undone arrival,W-2,Globex,Globex,2025
      al,arrival,W-2,,Acme,2026,

      """
  })
}

test "a row whose client isn't an id can be listed and undone as it's spelled" with scenarios {
  client = each("Ann Lee", "")
  with_log(:plain, "{client},client,Ann,,,,\n{client},arrival,W-2,,Acme,2025,\n", () => {
    expect papers("history '{client}'").lines().size == 3
    expect refusal("undo al 4") == "row 4 isn't one of al's"
    expect refusal("undo 'Ann Li' 4") == "no client has the id \"Ann Li\""
    _ = papers("undo '{client}' 3")
    _ = papers("undo '{client}' 4")

    // That was never a client, so this isn't their letter.
    _ = papers("requests 2026")
    path = "requests/2026/{client.lower_ascii()}.request.txt"
    write_file(path, "our own")
    _ = papers("requests 2026")
    expect read_file(path) == "our own"
  })
}

// Tests of `papers requests`.
import sim
import server/scenarios { check_all_or_nothing, read_file, run_command, write_file }
import ../commands { last_year, papers, season }
import ../main { with_log }

test "a request asks for just what's missing, to the day" with scenarios {
  with_log(:sample, season, () => {
    expect papers("requests 2026") == "Wrote 1 request in requests/2026.\n{papers("status 2026")}"
    expect read_file(each("requests/2026/ortiz.request.txt", "requests/2026/cy.request.txt"))
      is none
    expect read_file("requests/2026/al.request.txt") == """
      Subject: Papers we still need for 2026

      Dear Al Ames,

      To start on your 2026 return, we still need the following.

      12 Elm St
        - Form 1098 (mortgage interest) from Chase
        - Rent statements from Keystone, covering:
            January 1 to January 31, 2026
            March 1 to June 30, 2026
        - Property tax bill
        - Form 1099-S (proceeds of the sale)

      Globex
        - Form W-2 (wages) [new job, January 5, 2026]

      There's no need to send anything else again. If one of these no longer applies,
      or something has changed that we haven't heard about, please let us know.

      Thank you,
      Your accountants

      """
  })
}

test "a letter is held until staff say whose a paper in doubt is" with scenarios {
  logged = """
    al,event,sold-home,12 Elm St,,2026-06-30,
    al,arrival,sale-statement,,First Title,2026-06-30,
    bo,client,Bo Bell,,,,
    bo,arrival,W-2,,Acme,2025,
    cy,client,Cy Cole,,,,
    cy,arrival,W-2,,Acme,2026,

    """

  with_log(:sample, logged, () => {
    _ = papers("requests 2026")
    write_file("requests/2026/al.request.txt", "An old letter.\n")
    expect papers("requests 2026") == """
      Wrote 1 request in requests/2026.
      Ready to start (1):
        cy  Cy Cole
      Waiting (1):
        bo  Bo Bell  1 item
      To check (1):
        al  Al Ames  row 4
      Name each row's account with `papers assign`.

      """

    expect read_file("requests/2026/al.request.txt") is none
    expect read_file("requests/2026/bo.request.txt") is not none
    expect papers("checklist al 2026") == """
      Al Ames (al), 2026: to check, row 4
        STATUS    ACCOUNT      PAPER           ISSUER       NOTE
        MISSING   12 Elm St    sale-statement  (any)        sold-home on 2026-06-30
        MISSING   12 Elm St    1099-S          (any)        implied by sale-statement
        received  First Title  sale-statement  First Title
        MISSING   First Title  1099-S          (any)        implied by sale-statement

      """

    expect papers("assign al '12 Elm St' 4") == """
      Assigned to 12 Elm St:
        ROW  ENTRY    WHAT            ACCOUNT    ISSUER       PERIOD      NOTE
        4    arrival  sale-statement  12 Elm St  First Title  2026-06-30

      """

    expect papers("requests 2026") == """
      Wrote 2 requests in requests/2026.
      Ready to start (1):
        cy  Cy Cole
      Waiting (2):
        al  Al Ames  1 item
        bo  Bo Bell  1 item

      """

    letter = read_file("requests/2026/al.request.txt") else panic("Al owes a 1099-S")
    expect letter.lines().filter(line => line.starts_with("  - "))
      == ["  - Form 1099-S (proceeds of the sale)"]
  })
}

test "a request that's out of date is removed, and other files are left alone" with scenarios {
  with_log(:sample, last_year, () => {
    _ = papers("requests 2026")
    _ = papers("requests 2027")
    write_file("requests/2026/al.txt", "my own copy")
    _ = papers("receive al W-2 Acme 2026")

    expect papers("requests 2026")
      .starts_with("Wrote 0 requests in requests/2026.\nReady to start (1)")
    expect read_file("requests/2026/al.request.txt") is none
    expect read_file("requests/2026/al.txt") == "my own copy"
    expect read_file("requests/2027/al.request.txt") is not none
  })
}

test "a copy of a request is left alone, but not the request of a client who's been undone"
    with scenarios {
  with_log(:sample, last_year, () => {
    _ = papers("requests 2026")
    copy_path = "requests/2026/{each("al-sent", "Copy of al")}.request.txt"
    write_file(copy_path, "what we sent in January")
    _ = papers("undo al 3")
    _ = papers("undo al 2")

    _ = papers("requests 2026")
    expect read_file(copy_path) == "what we sent in January"
    expect read_file("requests/2026/al.request.txt") is none
  })
}

test "requests that were cut short are finished by running the command again" with scenarios {
  with_log(:sample, season, () => check_all_or_nothing("requests 2027", reads: ["status 2027"]))
}

test "a slow run of requests doesn't bring back a letter that a later run has dropped"
    with scenarios {
  with_log(:sample, last_year, () => {
    operation = each(1..=40)
    (slow, later) = sim.pause_at_file_operation(
      operation,
      2s,
      () => run_command("requests 2026"),
      _ => {
        _ = papers("receive al W-2 Acme 2026")
        papers("requests 2026")
      },
    )

    expect slow.exit_code == 0
    if operation == 40 { expect later is none }  // So no operation was left out.
    expect (read_file("requests/2026/al.request.txt") is none) == (later is not none)
  })
}

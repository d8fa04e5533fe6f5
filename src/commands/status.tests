// Tests of `papers status`.
import server/scenarios
import ../commands { papers, season }
import ../main { with_log }

test "status lists the files that are ready to start" with scenarios {
  with_log(:sample, season, () => {
    expect papers("status 2026") == """
      Ready to start (1):
        ortiz  Bo Ortiz
      Waiting (1):
        al  Al Ames  5 items
      Nothing expected (1):
        cy  Cy Young

      """

    expect papers("status 2027").starts_with("No file is ready to start.\nWaiting (2):\n")
  })
}

test "status lists the files under a heading in the order of their ids" with scenarios {
  with_log(:sample, "ab,client,Zed Abel,,,,\n", () => {
    expect papers("status 2026").ends_with("Nothing expected (2):\n  ab  Zed Abel\n  al  Al Ames\n")
  })
}

test "files to check come last, with their rows in order, and only for the years in doubt"
    with scenarios {
  logged = """
    al,arrival,W-2,,Acme,2025,
    al,event,new-job,Globex,,2026-05-01,
    al,event,new-job,Initech,,2026-06-01,
    bo,client,Bo,,,,
    al,departure,,,,2026,
    al,arrival,W-2,,Acme,2027,
    al,arrival,W-2,,ADP,2026,
    al,arrival,W-2,,Acme,2026,

    """

  with_log(:sample, logged, () => {
    expect papers("status 2026") == """
      No file is ready to start.
      Nothing expected (1):
        bo  Bo
      To check (1):
        al  Al Ames  rows 9, 10
      Name each row's account with `papers assign`.

      """

    expect papers("status {each(2025, 2027)}").ends_with("Nothing expected (1):\n  bo  Bo\n")
  })
}

test "a statement is in doubt only if it has a day that's missing" with scenarios {
  logged = """
    al,event,opened-bank,Savings,,2026-02-01,
    al,arrival,bank-statement,Savings,Chase,2026-02..2026-06,
    al,arrival,bank-statement,,Chase,2026-Q1,
    al,arrival,bank-statement,,Chase,2026-04..2026-07-01,
    al,arrival,bank-statement,,Ally,2026,
    al,arrival,bank-statement,,Chase,2026-Q4,
    al,undone arrival,bank-statement,,Chase,2026-08,
    bo,client,Bo Bell,,,,
    bo,arrival,W-2,,Acme,2025,
    bo,event,new-job,Globex,,2026-05-01,
    bo,arrival,W-2,Acme,Acme,2026,

    """

  with_log(:sample, logged, () => {
    expect papers("status 2026") == """
      No file is ready to start.
      Waiting (1):
        bo  Bo Bell  1 item
      To check (1):
        al  Al Ames  rows 6, 8
      Name each row's account with `papers assign`.

      """

    _ = papers("assign al Chase 6")
    expect papers("checklist al 2026").starts_with("Al Ames (al), 2026: to check, row 8\n")

    // A new account would lack the first quarter, which row 5 has.
    (account, summary) = each(
      ("Chase", "waiting for 2 items"),
      ("Savings", "waiting for 2 items"),
      ("Checking", "to check, row 5"),
    )

    _ = papers("assign al {account} 8")
    expect papers("checklist al 2026").starts_with("Al Ames (al), 2026: {summary}\n")
  })
}

// Tests of `papers receive`.
import server/scenarios
import ../commands { closed_in_march, last_row, last_year, papers, refusal, season }
import ../main { with_log }

test "an entry shows where its account now stands" with scenarios {
  with_log(:sample, last_year, () => {
    expect papers("receive al bank-statement Acmee 2025-12-15..2026-01-14") == """
      Logged in row 4.
      Acmee is a new account. The others are: Acme
      For 2025:
        STATUS   ACCOUNT  PAPER           ISSUER  NOTE
        MISSING  Acmee    bank-statement  Acmee   January 1 to December 14, 2025
      For 2026:
        STATUS   ACCOUNT  PAPER           ISSUER  NOTE
        MISSING  Acmee    bank-statement  Acmee   January 15 to December 31, 2026

      """

    expect papers("receive al bank-statement Acmee 2025-12-15..2026-01-14")
      == "That's already logged, in row 4.\n"

    expect papers("event al left-job Acme 2026-03-31") == """
      Logged in row 5.
      For 2026:
        STATUS   ACCOUNT  PAPER  ISSUER  NOTE
        MISSING  Acme     W-2    Acme    supplied in an earlier year
      The whole account is closed, so none of its papers will carry over.

      """

    expect papers("receive al bank-statement Acme 2026..2027-01-14") == """
      Logged in row 6.
      For 2026:
        STATUS    ACCOUNT  PAPER           ISSUER  NOTE
        MISSING   Acme     W-2             Acme    supplied in an earlier year
        received  Acme     bank-statement  Acme
      For 2027, this account expects nothing.

      """
  })
}

test "a statement from after a closing is extra, even in the closing's year" with scenarios {
  with_log(:plain, closed_in_march, () => {
    expect papers("receive al bank-statement Chase 2026-09 --account Checking") == """
      Logged in row 5.
      For 2026:
        STATUS    ACCOUNT   PAPER           ISSUER  NOTE
        received  Checking  bank-statement  Chase
        extra     Checking  bank-statement  Chase   the account is closed

      """

    _ = papers("receive al bank-statement Chase 2026-12..2027-01 --account Checking")
    expect papers("checklist al 2026").count("extra") == 2
    expect papers("checklist al 2027") == "Al Ames (al), 2027: nothing is expected\n"
  })
}

test "a 1099-S settles the year that it's logged for, so its January date won't do" with scenarios {
  (period, status) =
    each(("2027-01-31", "MISSING  Home     1099-S"), ("2026", "received  Home     1099-S"))
  with_log(:sample, "al,event,sold-home,Home,,2026-12-15,\n", () => {
    _ = papers("receive al 1099-S 'Title Co' {period} -a Home")
    expect papers("checklist al 2026").contains(status)
  })
}

// Choosing the account

test "a paper goes to the account that its issuer sent it for before" with scenarios {
  with_log(:sample, season, () => {
    _ = papers("receive al 1098 chase 2026")
    expect last_row() == "al,arrival,1098,12 Elm St,chase,2026,"
    expect papers("receive al 1098 chase 2026").starts_with("That's already logged")

    _ = papers("receive al W-2 Globex 2026")
    expect last_row() == "al,arrival,W-2,,Globex,2026,"
    _ = papers("receive al 1099-INT Chase 2026")
    expect last_row() == "al,arrival,1099-INT,,Chase,2026,"
  })
}

test "a paper from either issuer of a switch goes to its account, if it's expected there"
    with scenarios {
  with_log(:sample, "al,switch,1098,Home,Rocket,2026-05-10,Wells\n", () => {
    issuer = each("Wells", "Rocket")
    year = if issuer == "Wells" { 2027 } else { 2025 }
    expect refusal("receive al 1098 {issuer} {year}")
      == "which account is this 1098 for? Add --account \"Home\" or --account \"{issuer}\""

    _ = papers("receive al 1098 {issuer} 2026")
    expect last_row() == "al,arrival,1098,Home,{issuer},2026,"
    _ = papers("receive al 1099-INT {issuer} 2026")
    expect last_row() == "al,arrival,1099-INT,,{issuer},2026,"
  })
}

test "a statement goes unasked only to an account that needs one of its days" with scenarios {
  with_log(:plain, closed_in_march, () => {
    expect refusal("receive al bank-statement Chase {each("2026-09", "2026-04-01", "2027-01")}")
      == `which account is this bank-statement for? Add --account "Checking" or --account "Chase"`

    _ = papers("receive al bank-statement Chase 2026-03-31..2026-09")
    expect last_row() == "al,arrival,bank-statement,Checking,Chase,2026-03-31..2026-09,"
  })
}

test "after a switch, a statement or a waiver needs one of its own issuer's days" with scenarios {
  switched = """
    al,arrival,bank-statement,Checking,Chase,2025,
    al,switch,bank-statement,Checking,Ally,2026-07-01,Chase

    """

  with_log(:plain, switched, () => {
    (issuer, period) = each(("Chase", "2026-07"), ("Ally", "2026-06"))
    expect refusal("receive al bank-statement {issuer} {period}").starts_with("which account")
    expect refusal("waive al bank-statement Checking {period} -i {issuer} -r none")
      .starts_with("no such paper")
    _ = papers("waive al bank-statement Checking {period} -r none")
  })
}

test "staff are asked when a paper could be for more than one account" with scenarios {
  with_log(:sample, season, () => {
    expect refusal("receive al property-tax County 2026")
      == `which account is this property-tax for? Add --account "12 Elm St" or --account "County"`

    _ = papers("event al refinanced 'Oak Ave' 2026-02-01")
    question = `which account is this 1098 for? Add --account "12 Elm St" or --account "Oak Ave" or --account "Chase"`
    expect refusal("receive al 1098 Chase 2026") == question
    _ = papers("receive al 1098 Chase 2026 -a 'Oak Ave'")
    expect refusal("receive al 1098 Chase 2027") == question
  })
}

test "an account that's named after the issuer doesn't take a paper that another awaits too"
    with scenarios {
  with_log(:sample, "al,arrival,bank-statement,,Chase,2025,\n", () => {
    _ = papers("event al opened-bank Savings 2026-02-01")
    expect refusal("receive al bank-statement Chase 2026-02")
      == `which account is this bank-statement for? Add --account "Chase" or --account "Savings"`
  })
}

test "a closed account doesn't take a paper that an open one is waiting for" with scenarios {
  moved = """
    al,arrival,bank-statement,,Chase,2025,
    al,event,closed-account,Chase,,2025-12-31,
    al,event,opened-bank,Savings,,2026-02-01,

    """

  with_log(:sample, moved, () => {
    expect refusal("receive al bank-statement Chase 2026-02")
      == `which account is this bank-statement for? Add --account "Chase" or --account "Savings"`

    _ = papers("receive al bank-statement Chase 2025-12")
    expect last_row() == "al,arrival,bank-statement,,Chase,2025-12,"
  })
}

test "an account that had the paper for an earlier sale doesn't take one that another awaits"
    with scenarios {
  sales = "al,arrival,sale-statement,,Title Co,2023,\nal,event,sold-home,Elm St,,2026-05-01,\n"
  with_log(:sample, sales, () => {
    expect refusal("receive al sale-statement 'Title Co' 2026-05-01")
      == `which account is this sale-statement for? Add --account "Title Co" or --account "Elm St"`
  })
}

test "a paper doesn't go unasked to an account that had one before, but expects no more"
    with scenarios {
  sold = """
    al,event,sold-home,Elm St,,2023-05-01,
    al,arrival,sale-statement,Elm St,Chase,2023-05-01,
    al,arrival,1098,Elm St,Chase,2023,

    """

  with_log(:sample, sold, () => {
    kind = each("sale-statement", "1098")
    expect refusal("receive al {kind} Chase 2026")
      == "which account is this {kind} for? Add --account \"Elm St\" or --account \"Chase\""
  })
}

test "a paper for several years isn't filed past an account that awaits it in any one"
    with scenarios {
  let_for_a_year = """
    al,event,bought-rental,Elm St,,2026-01-10,
    al,event,sold-rental,Elm St,,2026-11-30,

    """

  with_log(:sample, let_for_a_year, () => {
    (kind, period) = each(
      ("insurance", "2026..2027"),
      ("insurance", "2026-01-10..2027-01-09"),
      ("rent-statement", "2025-12..2027-01"),
    )

    expect refusal("receive al {kind} Oak {period}")
      == "which account is this {kind} for? Add --account \"Elm St\" or --account \"Oak\""
  })
}

test "staff are asked if another account expects statements on other days of the year"
    with scenarios {
  with_log(:sample, "al,event,opened-bank,Savings,,2026-06-01,\n", () => {
    expect refusal("receive al bank-statement Chase 2026-02")
      == `which account is this bank-statement for? Add --account "Savings" or --account "Chase"`
  })
}

test "a paper that runs past its account's final year isn't misfiled or hidden" with scenarios {
  with_log(:sample, "al,event,sold-rental,Elm St,,2026-12-20,\n", () => {
    expect refusal("receive al rent-statement Keystone 2026-12-15..2027-01-14")
      == `which account is this rent-statement for? Add --account "Elm St" or --account "Keystone"`

    _ = papers("receive al rent-statement Keystone 2026-12-15..2027-01-14 -a 'Elm St'")
    _ = papers("receive al K-1 Oak 2026-07..2027-06 -a 'Elm St'")
    expect papers("checklist al 2027") == """
      Al Ames (al), 2027: nothing is expected
        STATUS  ACCOUNT  PAPER  ISSUER  NOTE
        extra   Elm St   K-1    Oak     the account is closed

      """
  })
}

test "a paper is refused while it gives its account a use for an earlier one with no account"
    with scenarios {
  (first, second) = each(
    ("property-tax County 2026", "1098 Chase 2026"),
    ("1099-INT Chase 2025", "1099-INT Chase 2026 -a Savings"),
  )

  with_log(:sample, "", () => {
    _ = papers("receive al {first}")
    expect refusal("receive al {second}").contains(" in row 3 for? Run `papers assign al ")
  })
}

test "a paper that went to its usual account too soon is moved by logging it again" with scenarios {
  with_log(:sample, "al,arrival,W-2,Acme,ADP,2025,\n", () => {
    _ = papers("receive al W-2 ADP 2026")
    expect papers("event al new-job Globex 2026-03-01").contains("MISSING  Globex")
    expect papers("requests 2026").starts_with("Wrote 1 request ")

    _ = papers("undo al 4")
    expect papers("receive al W-2 ADP 2026 -a Globex").contains("received  Globex")
  })
}

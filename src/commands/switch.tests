// Tests of `papers switch`.
import server/scenarios { check_concurrent, read_file }
import ../commands { last_row, papers, refusal }
import ../main { with_log }

const mortgage = """
  al,arrival,1098,Home,Wells,2025,
  al,arrival,property-tax,Home,County,2025,
  al,arrival,1098,Home,Wells,2026,
  al,arrival,property-tax,Home,County,2026,

  """

test "after a refinancing, a file waits for the new lender's paper" with scenarios {
  with_log(:plain, mortgage, () => {
    expect papers("switch al 1098 Home Wells Rocket 2026-05-10") == """
      Logged in row 7.
      For 2026:
        STATUS    ACCOUNT  PAPER         ISSUER  NOTE
        received  Home     1098          Wells
        MISSING   Home     1098          Rocket  switch on 2026-05-10
        received  Home     property-tax  County

      """

    expect last_row() == "al,switch,1098,Home,Rocket,2026-05-10,Wells"
    expect papers("status 2026").starts_with("No file is ready")
    expect papers("receive al 1098 Rocket 2026") == """
      Logged in row 8.
      For 2026:
        STATUS    ACCOUNT  PAPER         ISSUER  NOTE
        received  Home     1098          Wells
        received  Home     1098          Rocket
        received  Home     property-tax  County

      """

    expect papers("status 2026").starts_with("Ready to start")
  })
}

test "a refinancing calls for both lenders' papers in its year, and then only the new one's"
    with scenarios {
  with_log(:sample, "", () => {
    _ = papers("receive al 1098 Wells 2025 --account Home")
    _ = papers("event al refinanced Home 2026-05-10")
    expect papers("switch al 1098 Home Wells Rocket 2026-05-10") == """
      Logged in row 5.
      For 2026:
        STATUS   ACCOUNT  PAPER                ISSUER  NOTE
        MISSING  Home     1098                 Wells   supplied in an earlier year
        MISSING  Home     1098                 Rocket  switch on 2026-05-10
        MISSING  Home     refinance-statement  (any)   refinanced on 2026-05-10
        MISSING  Home     property-tax         (any)   implied by 1098

      """

    expect papers("receive al 1098 Rocket 2026").contains("received  Home     1098")
    expect not papers("checklist al 2027").contains("Wells")
  })
}

test "a switch is repeated, listed and undone like any row" with scenarios {
  with_log(:plain, mortgage, () => {
    before = papers("checklist al 2027")
    _ = papers("switch al 1098 Home Wells Rocket 2026-05-10")
    expect papers("switch AL 1098 Home ' Wells' Rocket 2026-05-10")
      == "That's already logged, in row 7.\n"
    expect papers("history al")
      .ends_with("7    switch   1098          Home     Rocket  2026-05-10  Wells\n")
    expect papers("checklist al 2027") != before

    _ = papers("undo al 7")
    expect papers("checklist al 2027") == before
  })
}

test "each issuer is asked for just its own days, whatever the order of the rows" with scenarios {
  history = """
    al,switch,rent-statement,Flat,OldMgr,2026-09-01,NewMgr
    al,arrival,rent-statement,Flat,OldMgr,2025,
    al,arrival,rent-statement,Flat,OldMgr,2026-01..2026-02,
    al,arrival,rent-statement,Flat,OldMgr,2026-03-15..2026-04-14,
    al,arrival,rent-statement,Flat,NewMgr,2026-05..2026-07,
    al,switch,rent-statement,Flat,NewMgr,2026-04-01,OLDMGR
    al,undone switch,rent-statement,Flat,Third,2026-10-01,OldMgr
    al,waiver,rent-statement,Flat,,2026-08-16..2026-09-15,vacant
    al,event,closed,Flat,,2026-11-15,

    """

  with_log(:plain, history, () => {
    expect papers("checklist al 2026") == """
      Al Ames (al), 2026: waiting for 2 items
        STATUS   ACCOUNT  PAPER           ISSUER  NOTE
        MISSING  Flat     rent-statement  OldMgr  March 1 to March 14, 2026; September 16 to November 15, 2026
        MISSING  Flat     rent-statement  NewMgr  April 1 to April 30, 2026; August 1 to August 15, 2026

      """
  })
}

test "a file is ready once each issuer's share is in, and a paper in doubt still holds a letter"
    with scenarios {
  history = """
    al,arrival,insurance,Home,Allstate,2025,
    al,switch,insurance,Home,Geico,2026-01-01,Allstate
    al,arrival,insurance,Home,Geico,2026,
    bo,client,Bo Bell,,,,
    bo,arrival,rent-statement,Flats,OldMgr,2025-01..2026-06,
    bo,arrival,rent-statement,Flats,NewMgr,2025,
    bo,switch,rent-statement,Flats,NewMgr,2026-07-01,OldMgr
    bo,arrival,rent-statement,Flats,NewMgr,2026-07..2026-12,
    cy,client,Cy Cole,,,,
    cy,event,opened,Home,,2026-03-01,
    cy,switch,1098,Home,Rocket,2026-05-01,Wells
    di,client,Di Dunn,,,,
    di,arrival,insurance,Home,Allstate,2026,
    di,switch,insurance,Home,Geico,2026-07-01,Allstate
    di,arrival,insurance,,Geico,2026,
    ed,client,Ed Ely,,,,
    ed,arrival,rent-statement,Flat,OldMgr,2025-01..2026-06,
    ed,switch,rent-statement,Flat,NewMgr,2026-07-01,OldMgr
    ed,arrival,rent-statement,Flat,NewMgr,2026-07..2026-12,

    """

  with_log(:plain, history, () => {
    expect papers("requests 2026") == """
      Wrote 2 requests in requests/2026.
      Ready to start (2):
        al  Al Ames
        ed  Ed Ely
      Waiting (2):
        bo  Bo Bell  1 item
        cy  Cy Cole  3 items
      To check (1):
        di  Di Dunn  row 17
      Name each row's account with `papers assign`.

      """

    expect read_file("requests/2026/cy.request.txt") is some(letter) and letter.contains("""
      Home
        - Form 1098 (mortgage interest) from Wells
        - Form 1098 (mortgage interest) from Rocket
        - Property tax bill

      """)
  })
}

// Refusals

test "a switch needs a recurring paper, two issuers and an account that's open" with scenarios {
  with_log(:plain, "{mortgage}al,event,closed,Home,,2026-08-20,\n", () => {
    expect refusal("switch al sale-statement Home Oak Ash 2026-05-10")
      == "sale-statement comes only once, so it can't be switched"
    expect refusal("switch al 1098 Home Wells wells 2026-05-10")
      == "the old and the new issuer are both wells"
    expect refusal("switch al 1098 Hom Wells Rocket 2026-05-10") == "al has no account \"Hom\""
    expect refusal("switch al 1098 Home Wells Rocket 2026-08-21") == "Home is closed on 2026-08-21"
    _ = papers("switch al 1098 Home Wells Rocket 2026-08-20")
  })
}

test "an old issuer that the account has never had is refused, if it has had another"
    with scenarios {
  with_log(:plain, mortgage, () => {
    expect refusal("switch al 1098 Home Wels Rocket 2026-05-10")
      == "Home has had no 1098 from Wels. Its issuers are: Wells"

    _ = papers("switch al 1098 Home Chase Wells 2025-03-01")
    expect refusal("switch al 1098 Home Wels Rocket 2026-05-10")
      == "Home has had no 1098 from Wels. Its issuers are: Wells; Chase"
    _ = papers("switch al insurance Home Allstate Geico 2026-05-10")
  })
}

const refinanced = """
  al,arrival,1098,Home,Wells,2025,
  al,switch,1098,Home,Rocket,2026-05-10,Wells

  """

test "an issuer can't stop twice with no switch back between, whichever is logged second"
    with scenarios {
  with_log(:plain, refinanced, () => {
    expect refusal("switch al 1098 Home Wells Chase {each("2026-02-01", "2026-09-01")}")
      == "that clashes with row 4, switch on 2026-05-10. "
        + "Wells would stop twice, so log the switch back first or undo that row"

    _ = papers("switch al 1098 Home Wells Chase 2026-05-10")
    expect refusal("switch al 1098 Home Wells Chase 2026-09-01").contains("row 4,")
    _ = papers("switch al 1098 Home Rocket Wells 2026-07-01")
    _ = papers("switch al 1098 Home Wells Chase 2026-09-01")
  })
}

test "an issuer can't both start and stop on one day" with scenarios {
  with_log(:plain, refinanced, () => {
    expect refusal("switch al 1098 Home Rocket Chase 2026-05-10")
      == "that clashes with row 4. Rocket would both start and stop on one day"
    expect refusal("switch al 1098 Home Chase Wells 2026-05-10")
      == "that clashes with row 4. Wells would both start and stop on one day"
  })
}

test "a switch asks about an earlier paper with no account, unless it's refused anyway"
    with scenarios {
  history = """
    al,arrival,1098,Home,Wells,2025,
    al,arrival,1098,,Rocket,2026,

    """

  with_log(:plain, history, () => {
    expect refusal("switch al 1098 Home Wels Rocket 2026-05-10").starts_with("Home has had no ")
    expect refusal("switch al 1098 Home Wells Rocket 2026-05-10")
      == "which account is the 1098 from Rocket in row 4 for? "
        + "Run `papers assign al \"Home\" 4` or `papers assign al \"Rocket\" 4`, and then log this again"

    _ = papers("assign al Rocket 4")
    expect papers("switch al 1098 Home Wells Rocket 2026-05-10")
      .starts_with("Logged in row 5.\nFor 2026:")
  })
}

test "of two clashing switches that are logged at once, only one gets in" with scenarios {
  with_log(
    :plain,
    mortgage,
    () => check_concurrent(
      "switch al 1098 Home Wells Rocket 2026-05-10",
      "switch al 1098 Home Wells Chase 2026-02-01",
    ),
  )
}

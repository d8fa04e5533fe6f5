// Tests of `papers checklist`.
import server/scenarios { run_command }
import ../commands { papers, season }
import ../main { with_log }

test "a checklist shows each item, and why it's expected" with scenarios {
  with_log(:sample, season, () => {
    expect papers("checklist al 2026") == """
      Al Ames (al), 2026: waiting for 5 items
        STATUS    ACCOUNT    PAPER           ISSUER    NOTE
        extra     Acme       W-2             Acme      the account is closed
        MISSING   12 Elm St  1098            Chase     supplied in an earlier year
        MISSING   12 Elm St  rent-statement  Keystone  January 1 to January 31, 2026; March 1 to June 30, 2026
        received  12 Elm St  sale-statement  Title Co
        MISSING   12 Elm St  property-tax    (any)     implied by 1098
        waived    12 Elm St  insurance       (any)     paid from escrow
        MISSING   12 Elm St  1099-S          (any)     implied by sale-statement
        MISSING   Globex     W-2             (any)     new-job on 2026-01-05

      """

    expect papers("checklist al 2027").starts_with("Al Ames (al), 2027: waiting for 1 item\n")
    expect papers("checklist cy 2026") == "Cy Young (cy), 2026: nothing is expected\n"
    expect run_command("checklist al 26").exit_code == 2
  })
}

test "a checklist gives only this year's reasons, and every paper for a closed account"
    with scenarios {
  history = """
    al,arrival,K-1,,Oak,2024,
    al,waiver,K-1,Oak,,2025,lost
    al,waiver,K-1,Oak,,2026,no income
    al,event,closed-account,Chase,,2025-06-30,
    al,arrival,1099-INT,,Chase,2026,
    al,arrival,bank-statement,,Chase,2026-01,

    """

  with_log(:sample, history, () => {
    expect papers("checklist al 2026") == """
      Al Ames (al), 2026: ready to start
        STATUS  ACCOUNT  PAPER           ISSUER  NOTE
        waived  Oak      K-1             Oak     no income
        extra   Chase    1099-INT        Chase   the account is closed
        extra   Chase    bank-statement  Chase   the account is closed

      """
  })
}

test "a paper from an issuer that was switched is extra, and covers for nobody" with scenarios {
  history = """
    al,arrival,1098,Home,Wells,2025,
    al,arrival,1098,Home,Rocket,2026,
    al,arrival,property-tax,Home,County,2025,
    al,switch,1098,Home,Rocket,2026-05-10,Wells
    al,arrival,1098,Home,Wells,2027,

    """

  with_log(:plain, history, () => {
    expect papers("checklist al 2027") == """
      Al Ames (al), 2027: waiting for 2 items
        STATUS   ACCOUNT  PAPER         ISSUER  NOTE
        MISSING  Home     1098          Rocket  supplied in an earlier year
        MISSING  Home     property-tax  County  supplied in an earlier year
        extra    Home     1098          Wells   the issuer was switched

      """

    _ = papers("event al closed Home 2026-12-31")
    expect papers("checklist al 2027").ends_with("Wells   the account is closed\n")
  })
}

test "a paper isn't extra if it's of use, or if the account hadn't opened" with scenarios {
  history = """
    al,arrival,rent-statement,Flat,NewMgr,2025-12..2026-07,
    al,switch,rent-statement,Flat,NewMgr,2026-07-01,OldMgr
    al,event,opened,Shop,,2026-01-01,
    al,arrival,rent-statement,Shop,NewMgr,2025-12..2026-07,
    al,switch,rent-statement,Shop,NewMgr,2026-07-01,OldMgr

    """

  with_log(:plain, history, () => {
    expect papers("checklist al 2025") == """
      Al Ames (al), 2025: waiting for 1 item
        STATUS   ACCOUNT  PAPER           ISSUER  NOTE
        MISSING  Flat     rent-statement  (any)   January 1 to November 30, 2025

      """
  })
}

test "a yearly paper that ends in a later year is in doubt only if it has all the days that are left"
    with scenarios {
  (start, summary) = each(("2026-07-01", "to check, row 5"), ("2026-07-02", "waiting for 4 items"))
  logged = """
    al,event,bought-rental,Elm St,,2026-07-01,
    al,arrival,insurance,,Oak,2027,
    al,arrival,insurance,,Oak,{start}..2027-06,

    """

  with_log(:sample, logged, () => {
    expect papers("checklist al 2026").starts_with("Al Ames (al), 2026: {summary}\n")
  })
}

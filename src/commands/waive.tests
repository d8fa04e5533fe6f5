// Tests of `papers waive`.
import server/scenarios
import ../commands { closed_in_march, last_year, papers, refusal }
import ../main { with_log }

test "a waiver that matches nothing is refused" with scenarios {
  with_log(:sample, last_year, () => {
    slip = each("W-2 Acmee 2026", "K-1 Acme 2026", "W-2 Acme 2026 -i ADP")
    expect refusal("waive al {slip} -r lost")
      == "no such paper is expected then. See `papers checklist al 2026`"
  })
}

test "a waiver is accepted exactly when its period waives something" with scenarios {
  with_log(:sample, "al,event,sold-home,Elm St,,2026-05-01,\n", () => {
    if each(true, false) {
      expect refusal("waive al 1099-S 'Elm St' 2026-05-01.. -r none").starts_with("no such paper")
    } else {
      _ = papers("waive al 1099-S 'Elm St' 2025..2027 -r none")
      expect papers("checklist al 2026").starts_with("Al Ames (al), 2026: waiting for 1 item\n")
    }
  })
}

test "a waiver of days that aren't required is refused" with scenarios {
  with_log(:plain, closed_in_march, () => {
    period = each("2026-09", "2026-04..")
    expect refusal("waive al bank-statement Checking {period} --reason 'no activity'")
      == "no such paper is expected then. See `papers checklist al 2026`"

    _ = papers("waive al bank-statement Checking 2026-03-31.. --reason 'no activity'")
  })
}

test "a waiver of the old issuer's last days leaves the new issuer's owed" with scenarios {
  switched = """
    al,arrival,bank-statement,Checking,Chase,2025..2026-02,
    al,switch,bank-statement,Checking,Ally,2026-07-01,Chase

    """

  with_log(:plain, switched, () => {
    expect papers(
      "waive al bank-statement Checking 2026-03..2026-06 --issuer Chase --reason 'no activity'"
    ) == """
      Logged in row 5.
      For 2026:
        STATUS   ACCOUNT   PAPER           ISSUER  NOTE
        waived   Checking  bank-statement  Chase   no activity
        MISSING  Checking  bank-statement  Ally    July 1 to December 31, 2026

      """
  })
}

test "a paper or a waiver that runs from the account's opening settles its first year"
    with scenarios {
  bought = """
    al,event,bought-rental,Elm St,,2026-03-01,
    al,arrival,purchase-statement,Elm St,Title Co,2026-03-01,
    al,arrival,rent-statement,Elm St,Keystone,2026-03..2026-12,

    """

  with_log(:sample, bought, () => {
    _ = papers("receive al insurance Oak 2026-03..2027-02 -a 'Elm St'")
    _ = papers("waive al property-tax 'Elm St' 2026-03.. -r 'paid from escrow'")
    expect papers("requests 2026").starts_with("Wrote 0 requests in requests/2026.\nReady to start")
  })
}

test "when an issuer changes with no switch, both are expected until they're waived"
    with scenarios {
  merged = """
    al,arrival,bank-statement,Savings,Oak,2026-01..2026-06,
    al,arrival,bank-statement,Savings,Ash,2026-07..2027,

    """

  with_log(:sample, merged, () => {
    expect papers("status 2026").ends_with("2 items\n")
    _ = papers("waive al bank-statement Savings 2026-07.. -i Oak -r merged")
    _ = papers("waive al bank-statement Savings 2026-01..2026-06 -i Ash -r merged")
    expect papers("status {each(2026, 2027)}").starts_with("Ready to start")
  })
}

test "a waiver with no end or no issuer also covers what's logged later" with scenarios {
  (waiver, year, status) = each(
    ("2026.. -i Wells", 2027, "waived   Home     1098          Wells"),
    ("2026 -i Wells", 2027, "MISSING  Home     1098          Wells"),
    ("2026", 2026, "waived   Home     1098          Rocket"),
    ("2026 -i Wells", 2026, "MISSING  Home     1098          Rocket"),
  )

  with_log(:plain, "al,arrival,1098,Home,Wells,2025,\n", () => {
    _ = papers("waive al 1098 Home {waiver} -r none")
    _ = papers("switch al 1098 Home Wells Rocket {year}-05-10")
    expect papers("checklist al {year}").contains(status)
  })
}

// Tests of `papers event`.
import server/scenarios { check_concurrent }
import ../commands { last_year, papers, refusal }
import ../main { with_log }

test "a closing isn't called final if the account opens again" with scenarios {
  with_log(:sample, "al,event,new-job,Acme,,2026-09-01,\n", () => {
    expect not papers("event al left-job Acme 2026-03-31").contains("none of its papers")
  })
}

test "a closing before a reopening shows the days on either side" with scenarios {
  logged = """
    al,arrival,bank-statement,Checking,Chase,2025,
    al,event,opened,Checking,,2026-09-01,

    """

  with_log(:plain, logged, () => {
    expect papers("event al closed Checking 2026-03-31") == """
      Logged in row 5.
      For 2026:
        STATUS   ACCOUNT   PAPER           ISSUER  NOTE
        MISSING  Checking  bank-statement  Chase   January 1 to March 31, 2026; September 1 to December 31, 2026
      The whole account is closed until the later opening that's logged for it.

      """
  })
}

test "an entry for a year after the client left shows nothing as owed" with scenarios {
  with_log(:sample, "{last_year}al,departure,,,,2025,\n", () => {
    expect papers("event al refinanced Acme 2026-03-31")
      == "Logged in row 5.\nFor 2026, this account expects nothing.\n"
  })
}

test "a sale closes a new home too, unless that has its own account" with scenarios {
  (account, is_expected) = each(("Home", false), ("Flat", true))
  with_log(:sample, "al,arrival,1098,Home,Wells,2025,\n", () => {
    _ = papers("event al bought-home {account} 2026-04-15")
    _ = papers("event al sold-home Home 2026-05-01")
    expect papers("checklist al 2027").contains("property-tax") == is_expected
  })
}

test "two refinancings in a year call for one closing statement" with scenarios {
  with_log(:sample, "al,event,refinanced,Home,,2026-02-01,\n", () => {
    expect papers("event al refinanced Home 2026-10-01").count("refinance-statement") == 1
  })
}

// Clashes

test "a second closing is refused until the reopening is logged" with scenarios {
  with_log(:sample, "al,arrival,W-2,,Acme,2024,\nal,event,left-job,Acme,,2024-08-31,\n", () => {
    closing = "event al left-job Acme 2026-08-31"
    expect refusal(closing)
      == "that clashes with row 4, left-job on 2024-08-31. Acme would close when it's already closed, so log the reopening first or undo that row"

    _ = papers(each("event al new-job Acme 2026-06-01", "undo al 4"))
    expect papers(closing).contains("MISSING  Acme     W-2")
  })
}

test "an event in a closed year is refused, whichever is logged second" with scenarios {
  sale = "event al sold-home Home 2024-05-01"
  loan = "event al refinanced Home 2026-03-01"
  (first, second, other) =
    each((sale, loan, "sold-home on 2024-05-01"), (loan, sale, "refinanced on 2026-03-01"))

  with_log(:sample, "", () => {
    _ = papers(first)
    expect refusal(second)
      == "that clashes with row 3, {other}. Home would have an event in a year when it's closed, so log the reopening first or undo that row"
  })
}

test "an opening and a closing on one day are refused, whichever is logged second" with scenarios {
  (first, second) = each(("closed-account", "opened-bank"), ("opened-bank", "closed-account"))
  with_log(
    :sample,
    "al,arrival,bank-statement,,Chase,2025,\nal,event,{first},Chase,,2026-03-31,\n",
    () => {
      expect refusal("event al {second} Chase 2026-03-31")
        == "that clashes with row 4, {first} on 2026-03-31. Chase would open and close on one day, so date them a day apart"

      _ = papers("event al {second} Chase 2026-04-01")
    },
  )
}

test "a log that has a clash still takes entries that make no new one" with scenarios {
  logged = """
    al,event,left-job,Acme,,2023-08-31,
    al,event,left-job,Acme,,2024-08-31,
    al,event,new-job,Acme,,2026-06-01,
    al,arrival,W-2,,Acme,2026,

    """

  with_log(:sample, logged, () => {
    expect papers("event al left-job Acme 2026-08-31") == """
      Logged in row 7.
      For 2026:
        STATUS    ACCOUNT  PAPER  ISSUER  NOTE
        received  Acme     W-2    Acme
      The whole account is closed, so none of its papers will carry over.

      """

    expect papers("event al left-job Acme 2024-08-31") == "That's already logged, in row 4.\n"
    expect papers("checklist al 2024") == "Al Ames (al), 2024: nothing is expected\n"
  })
}

test "of several clashes, the one with the lowest row is named" with scenarios {
  logged = """
    al,event,left-job,Globex,,2023-01-31,
    al,undone event,left-job,Acme,,2023-01-31,
    al,event,left-job,Acme,,2027-08-31,
    al,event,left-job,Acme,,2024-08-31,

    """

  with_log(:sample, logged, () => {
    expect refusal("event al left-job ACME 2026-08-31").starts_with("that clashes with row 5,")
  })
}

test "of two clashing events that are logged at once, only one gets in" with scenarios {
  with_log(:sample, "", () => {
    check_concurrent("event al left-job Acme 2024-08-31", "event al left-job Acme 2026-08-31")
    expect papers("history al").count("left-job") == 1
  })
}

const mortgage_only = """
  al,arrival,1098,Home,Wells,2023,
  al,arrival,1098,Home,Wells,2024,
  al,arrival,1098,Home,Wells,2025,

  """

test "a closing is refused if it would leave a switch on a closed day" with scenarios {
  with_log(:plain, "{mortgage_only}al,switch,1098,Home,Rocket,2026-05-10,Wells\n", () => {
    expect refusal("event al closed Home {each("2024-06-01", "2026-05-09")}")
      == "Home would be closed on 2026-05-10, the day of the switch in row 6, "
        + "so log the reopening first or undo the row that's wrong"
    _ = papers("event al closed Home 2026-05-10")
  })
}

test "of a switch and an earlier closing that are logged at once, only one gets in" with scenarios {
  with_log(:plain, mortgage_only, () => {
    check_concurrent(
      "switch al 1098 Home Wells Rocket 2026-05-10",
      "event al closed Home 2024-06-01",
    )
    expect papers("history al").lines().size == 6
  })
}

// Earlier papers with no account

test "a paper that's logged before the event that calls for it isn't requested again"
    with scenarios {
  with_log(:sample, "", () => {
    _ = papers("receive al sale-statement 'Title Co' 2026-05-01")
    sale = "event al sold-home 'Elm St' 2026-05-01"
    expect refusal(sale)
      == "which account is the sale-statement from Title Co in row 3 for? Run `papers assign al \"Elm St\" 3` or `papers assign al \"Title Co\" 3`, and then log this again"

    _ = papers("assign al 'Elm St' 3")
    _ = papers(sale)
    _ = papers("receive al 1099-S 'Title Co' 2026 -a 'Elm St'")
    expect papers("requests 2026").starts_with("Wrote 0 requests in requests/2026.\nReady to start")
  })
}

test "one answer does for all of an issuer's statements, and isn't asked for again" with scenarios {
  statements = """
    al,arrival,bank-statement,,Chase,2026-Q1,
    al,arrival,bank-statement,,Chase,2026-Q2,
    al,arrival,bank-statement,,Ally,2026,
    al,arrival,bank-statement,,Chase,2025,

    """

  with_log(:sample, statements, () => {
    opening = "event al opened-bank Citi 2026-02-01"
    expect refusal(opening)
      .contains("from Chase in rows 3, 4 for? Run `papers assign al \"Citi\" 3 4`")
    _ = papers("assign al Chase 3 4")
    expect refusal(opening).contains("from Ally in row 5 for?")
    _ = papers("assign al Ally 5")
    _ = papers(opening)
    _ = papers("event al closed-account Citi 2026-11-30")
  })
}

test "a closing is refused for a switch's day before it asks about an earlier paper"
    with scenarios {
  logged = """
    al,arrival,1098,Home,Wells,2025,
    al,switch,1098,Home,Rocket,2026-05-10,Wells
    al,arrival,1098,,Wells,2026,

    """

  with_log(:plain, logged, () => {
    expect refusal("event al closed Home 2026-05-09")
      .contains("closed on 2026-05-10, the day of the switch in row 4")
    expect refusal("event al closed Home 2026-05-10").starts_with("which account")
  })
}

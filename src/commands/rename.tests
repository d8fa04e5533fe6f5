// Tests of `papers rename`.
import server/scenarios { check_all_or_nothing, check_concurrent, read_file }
import ../commands { last_year, papers, refusal }
import ../main { with_log }

const misspelled = """
  bo,client,Bo Bell,,,,
  al,arrival,1098,12 Elm St,Wells,2025,
  al,arrival,property-tax,12 Elm St,County,2025,
  al,arrival,1098,12 Elm Street,Wells,2026,
  bo,arrival,1098,12 Elm Street,Wells,2026,
  al,undone arrival,insurance,12 Elm Street,Geico,2026,
  al,waiver,property-tax,12 ELM STREET,,2026,paid by the lender

  """

test "a misspelled account is joined to the one that was meant" with scenarios {
  with_log(:plain, misspelled, () => {
    expect papers("rename al '12 elm street' '12 Elm St'") == """
      Renamed to 12 Elm St:
        ROW  ENTRY    WHAT          ACCOUNT    ISSUER  PERIOD  NOTE
        6    arrival  1098          12 Elm St  Wells   2026
        9    waiver   property-tax  12 Elm St          2026    paid by the lender

      """

    expect papers("history al").lines() == [
      "  ROW  ENTRY           WHAT          ACCOUNT        ISSUER  PERIOD  NOTE",
      "  2    client          Al Ames",
      "  4    arrival         1098          12 Elm St      Wells   2025",
      "  5    arrival         property-tax  12 Elm St      County  2025",
      "  6    arrival         1098          12 Elm St      Wells   2026",
      "  8    undone arrival  insurance     12 Elm Street  Geico   2026",
      "  9    waiver          property-tax  12 Elm St              2026    paid by the lender",
    ]

    expect papers("history bo").contains("12 Elm Street")
    expect papers("status 2026")
      == "Ready to start (1):\n  al  Al Ames\nWaiting (1):\n  bo  Bo Bell  1 item\n"
  })
}

test "a paper under a misspelled account counts once that's renamed" with scenarios {
  with_log(:sample, "", () => {
    _ = papers("receive al 1098 Wells 2025 --account '12 Elm St'")
    _ = papers("receive al 1098 Wells 2026 --account '12 Elm Street'")
    expect papers("rename al '12 Elm Street' '12 Elm St'") == """
      Renamed to 12 Elm St:
        ROW  ENTRY    WHAT  ACCOUNT    ISSUER  PERIOD  NOTE
        4    arrival  1098  12 Elm St  Wells   2026

      """

    expect papers("checklist al 2026").contains("received  12 Elm St  1098")
  })
}

test "two accounts that are joined are shown as their first row spells it" with scenarios {
  (from, to, heading) = each(
    ("12 Elm Street", "12 ELM ST", "12 Elm St"),
    ("12 Elm St", "12 ELM STREET", "12 ELM STREET"),
  )
  with_log(:plain, misspelled, () => {
    expect papers("rename al '{from}' '{to}'").starts_with("Renamed to {to}:\n")
    _ = papers("requests 2027")
    expect read_file("requests/2027/al.request.txt") is some(letter)
      and letter.contains("\n\n{heading}\n")
      and letter.count("\n\n12 ") == 1
  })
}

test "a rename takes the papers that are under their issuer's name, and renames no issuer"
    with scenarios {
  logged = """
    al,arrival,bank-statement,,Chase,2025,
    al,arrival,1098,Home,Chase,2025,
    al,switch,bank-statement,chase,Ally,2026-04-01,Chase
    al,event,closed,Chase,,2026-08-31,

    """

  with_log(:plain, logged, () => {
    expect papers("rename al Chase ' Joint checking '") == """
      Renamed to Joint checking:
        ROW  ENTRY    WHAT            ACCOUNT         ISSUER  PERIOD      NOTE
        3    arrival  bank-statement  Joint checking  Chase   2025
        5    switch   bank-statement  Joint checking  Ally    2026-04-01  Chase
        6    event    closed          Joint checking          2026-08-31

      """

    expect papers("receive al bank-statement Chase 2026-Q1") == """
      Logged in row 7.
      For 2026:
        STATUS    ACCOUNT         PAPER           ISSUER  NOTE
        received  Joint checking  bank-statement  Chase
        MISSING   Joint checking  bank-statement  Ally    April 1 to August 31, 2026

      """
  })
}

test "a rename needs one of the client's accounts and a name, which may only respell it"
    with scenarios {
  logged = """
    bo,client,Bo Bell,,,,
    al,arrival,W-2,acme  corp,Acme,2025,
    al,undone arrival,insurance,Oak St,Geico,2025,
    bo,arrival,insurance,Oak St,Geico,2025,
    al,departure,,Acme Corp,,2030,

    """

  with_log(:plain, logged, () => {
    expect refusal("rename cy 'Acme Corp' Acme") == "no client has the id \"cy\""
    for from in ["Oak St", "Acme", ""] {
      expect refusal("rename AL '{from}' '14 Oak St'") == "al has no account \"{from}\""
    }

    for to in ["", " ", "\u{a0}", "a\tb", "a\nb", "a\u{1b}[2J"] {
      expect refusal("rename al 'Acme Corp' '{to}'")
        == "the new name is blank, or has a control character"
    }

    for _ in 0..2 {
      expect papers("rename al 'Acme Corp' 'Acme Corp'") == """
        Renamed to Acme Corp:
          ROW  ENTRY    WHAT  ACCOUNT    ISSUER  PERIOD  NOTE
          4    arrival  W-2   Acme Corp  Acme    2025

        """
    }
  })
}

test "a log with a bad row isn't renamed, whoever's row it is" with scenarios {
  with_log(:plain, "{misspelled}bo,arrival,W-2,,Acme,Mar-26,\n", () => {
    expect refusal("rename al '12 Elm Street' Home").starts_with("log.csv, row 10: ")
  })
}

test "whatever fails, all of an account's rows are renamed or none is" with scenarios {
  with_log(:plain, misspelled, () => check_all_or_nothing("rename al '12 Elm Street' '12 Elm St'"))
}

test "two accounts under one name are parted by renaming it, and logging the smaller again"
    with scenarios {
  logged = """
    al,arrival,1098,Chase,Chase,2024,
    al,arrival,1098,Chase,Chase,2025,
    al,event,closed-account,Chase,,2025-06-30,

    """

  with_log(:sample, logged, () => {
    _ = papers("rename al Chase Home")
    _ = papers("undo al 5")
    _ = papers("event al closed-account Chase 2025-06-30")
    expect papers("checklist al 2026").contains("MISSING  Home     1098")
  })
}

test "a rename doesn't mend a misspelled issuer, but logging the paper again does" with scenarios {
  with_log(:sample, "{last_year}al,arrival,W-2,,Acmee,2026,\n", () => {
    _ = papers("rename al Acmee Acme")
    expect papers("status 2026").starts_with("No file is ready")

    _ = papers("undo al 4")
    _ = papers("receive al W-2 Acme 2026")
    expect papers("status 2026").starts_with("Ready to start")
  })
}

test "a closing under a misspelled account closes nothing until it's renamed" with scenarios {
  with_log(:sample, "al,arrival,bank-statement,,Chase,2025,\n", () => {
    _ = papers("event al closed-account 'Chase Bank' 2026-03-31")
    expect papers("checklist al 2027").contains("MISSING  Chase")

    _ = papers("rename al 'Chase Bank' Chase")
    expect papers("checklist al 2027") == "Al Ames (al), 2027: nothing is expected\n"
  })
}

// Joins that would make a clash

test "two accounts aren't joined while their events would clash" with scenarios {
  logged = """
    al,arrival,W-2,Acme,Acme,2023,
    al,event,closed,Acme,,2024-08-31,
    al,arrival,W-2,Acme Corp,Acme,2025,
    al,event,closed,Acme Corp,,2026-08-31,

    """

  with_log(:plain, logged, () => {
    expect refusal("rename al 'Acme Corp' acme")
      == "row 6 can't move to Acme: that clashes with row 4, closed on 2024-08-31. Acme would "
        + "close when it's already closed, so log the reopening first or undo that row"
    expect refusal("rename al Acme 'Acme Corp'")
      .starts_with("row 4 can't move to Acme Corp: that clashes with row 6,")

    _ = papers(
      each("event al opened Acme 2025-01-01", "event al opened 'Acme Corp' 2025-01-01", "undo al 4")
    )
    _ = papers("rename al 'Acme Corp' Acme")
    expect papers("checklist al 2026").contains("MISSING  Acme     W-2")
  })
}

test "two accounts aren't joined while their switches would clash" with scenarios {
  logged = """
    al,switch,1098,Home,Rocket,2026-05-10,Wells
    al,switch,1098,House,Chase,2026-05-10,Rocket
    al,switch,1098,Hom,Chase,2026-08-01,Wells

    """

  with_log(:plain, logged, () => {
    expect refusal("rename al House Home")
      == "row 4 can't move to Home: that clashes with row 3. "
        + "Rocket would both start and stop on one day"
    expect refusal("rename al Hom Home")
      == "row 5 can't move to Home: that clashes with row 3, switch on 2026-05-10. "
        + "Wells would stop twice, so log the switch back first or undo that row"

    _ = papers("switch al 1098 Home Rocket Wells 2026-07-01")
    _ = papers("rename al Hom Home")
  })
}

test "two accounts aren't joined if one is closed on the day of the other's switch" with scenarios {
  logged = """
    al,arrival,1098,Home,Wells,2024,
    al,event,closed,Home,,2024-06-01,
    al,arrival,1098,House,Wells,2025,
    al,switch,1098,House,Rocket,2026-05-10,Wells
    al,arrival,W-2,Acme,Acme,2026,
    al,arrival,property-tax,House,County,2025,

    """

  with_log(:plain, logged, () => {
    (from, to) = each(("House", "Home"), ("Home", "House"))
    expect refusal("rename al {from} {to}")
      == "{to} would be closed on 2026-05-10, the day of the switch in row 6, "
        + "so log the reopening first or undo the row that's wrong"

    _ = papers("event al opened {each(from, to)} 2026-01-01")
    _ = papers("rename al {from} {to}")
    expect papers("checklist al 2026").count("1098") == 2
  })
}

test "a clash that an account has already doesn't stop a rename" with scenarios {
  logged = """
    al,event,closed,Home,,2027-01-31,
    al,event,closed,Home,,2028-01-31,
    al,switch,1098,Home,Rocket,2026-05-10,Wells
    al,switch,1098,Home,Chase,2026-08-01,Wells
    al,event,opened,House,,2020-01-01,

    """

  with_log(:plain, logged, () => {
    _ = papers("rename al {each("Home HOME", "Home Flat", "Home House", "House Home")}")
  })
}

test "a switch that's on a closed day already stops no event or rename" with scenarios {
  logged = """
    al,event,closed,Home,,2024-06-01,
    al,switch,1098,Home,Rocket,2026-05-10,Wells
    al,arrival,1098,House,Wells,2023,

    """

  with_log(:plain, logged, () => {
    _ = papers(
      each("event al opened Home 2027-01-01", "rename al Home House", "rename al House Home")
    )
  })
}

test "a rename and an event at once never leave a clash" with scenarios {
  with_log(
    :plain,
    "al,event,closed,Home,,2024-01-31,\nal,event,opened,House,,2020-01-01,\n",
    () => {
      check_concurrent("rename al Home House", "event al closed House 2026-01-31")
    },
  )
}

// Papers in doubt

test "a rename ends the doubt about a paper that it joins to the account that lacked it"
    with scenarios {
  logged = """
    al,arrival,W-2,Job,Acme,2025,
    al,arrival,W-2,,Acme,2026,
    al,arrival,insurance,Car,Geico,2025,

    """

  with_log(:plain, logged, () => {
    expect papers("checklist al 2026").starts_with("Al Ames (al), 2026: to check, row 4\n")
    if each(true, false) {
      _ = papers("rename al Acme Job")
    } else {
      _ = papers("rename al Job Acme")
    }

    expect papers("checklist al 2026").starts_with("Al Ames (al), 2026: waiting for 1 item\n")
  })
}

const doubtful_1098 = """
  al,arrival,1098,Home,Chase,2025,
  al,arrival,1098,,Chase,2026,
  al,arrival,bank-statement,,Chase,2026,
  al,arrival,property-tax,Home,County,2026,

  """

test "a rename is refused while it would move a paper that another account may own" with scenarios {
  with_log(:plain, doubtful_1098, () => {
    rename = "rename al Chase {each("Checking", "CHASE")}"
    expect refusal(rename)
      == "another account could own what's in row 4. First name each row's account with `papers assign`"

    _ = papers("assign al {each("Home", "Chase")} 4")
    _ = papers(rename)
  })
}

test "a paper that only the new account lacks can move there" with scenarios {
  with_log(:plain, doubtful_1098, () => {
    _ = papers("rename al Chase HOME")
    expect papers("status 2026").starts_with("Ready to start")
  })
}

test "a rename gives each row that's in doubt once, for any year that the client hasn't left by"
    with scenarios {
  logged = """
    al,arrival,bank-statement,,Chase,2030-12..2032-01,
    al,arrival,1098,,Chase,2021,
    al,arrival,1098,,Chase,2019,
    al,arrival,1098,Home,Chase,2020,
    al,arrival,1098,Flat,Chase,2020,
    al,arrival,bank-statement,Savings,Chase,2030,

    """

  with_log(:plain, logged, () => {
    expect refusal("rename al Chase Home").contains(" rows 3, 4. ")
    expect refusal("rename al Chase Savings").contains(" row 4. ")
    _ = papers("end-client al 2030")
    expect refusal("rename al Chase Home").contains(" row 4. ")
  })
}

test "a rename is refused for a clash before it's refused for a doubt" with scenarios {
  logged = """
    al,switch,1098,Home,Rocket,2026-05-10,Wells
    al,switch,1098,Chase,Ally,2026-08-01,Wells
    al,arrival,W-2,Job,Chase,2025,
    al,arrival,W-2,,Chase,2026,

    """

  with_log(:plain, logged, () => {
    expect refusal("rename al Chase Home")
      .starts_with("row 4 can't move to Home: that clashes with row 3")
    _ = papers("undo al 4")
    expect refusal("rename al Chase Home").starts_with("another account could own what's in row 6.")
  })
}

// Tests of `papers assign`.
import server/scenarios
import ../commands { papers, refusal }
import ../main { with_log }

test "papers that were logged without an account can be given one, and no other row can"
    with scenarios {
  logged = """
    al,arrival,1098,,Chase,2025,
    al,arrival,property-tax,,County,2025,
    al,arrival,1099-INT,,Chase,2025,
    al,undone arrival,K-1,,Oak,2025,
    bo,client,Bo,,,,

    """

  with_log(:sample, logged, () => {
    expect refusal("assign al Home 3 2") == "row 2 isn't a paper with no account"
    expect refusal("assign al Home 6") == "row 6 isn't a paper with no account"
    expect refusal("assign bo Home 3") == "row 3 isn't one of bo's"
    expect refusal("assign al ' ' 3") == "the account is blank, or has a control character"

    for _ in 0..2 {
      expect papers("assign al ' Home' 4 3 4") == """
        Assigned to Home:
          ROW  ENTRY    WHAT          ACCOUNT  ISSUER  PERIOD  NOTE
          3    arrival  1098          Home     Chase   2025
          4    arrival  property-tax  Home     County  2025

        """
    }

    expect refusal("assign al Shop 3") == "row 3 isn't a paper with no account"
    expect papers("checklist al 2025").starts_with("Al Ames (al), 2025: ready to start\n")
  })
}

test "a closing ends every paper under its name, but not one that's assigned elsewhere"
    with scenarios {
  with_log(
    :sample,
    "al,arrival,1098,,Chase,2025,\nal,event,closed-account,Chase,,2025-06-30,\n",
    () => {
      expect papers("checklist al 2026") == "Al Ames (al), 2026: nothing is expected\n"
      _ = papers("assign al Home 3")
      expect papers("checklist al 2026").contains("MISSING  Home     1098")
    },
  )
}

test "assign shows the closing and the waiver that it leaves behind" with scenarios {
  logged = """
    al,arrival,bank-statement,,Chase,2025,
    al,event,closed,Chase,,2026-03-31,
    al,undone waiver,bank-statement,Chase,,2026-02,a slip
    al,waiver,bank-statement,chase,,2026-03,no activity
    al,arrival,1098,Home,Chase,2025,

    """

  with_log(:plain, logged, () => {
    assigned = """
      Assigned to Checking:
        ROW  ENTRY    WHAT            ACCOUNT   ISSUER  PERIOD  NOTE
        3    arrival  bank-statement  Checking  Chase   2025

      """

    expect papers("assign {each("al", "AL")} Checking 3") == assigned + """
      Still under Chase:
        ROW  ENTRY   WHAT            ACCOUNT  ISSUER  PERIOD      NOTE
        4    event   closed          Chase            2026-03-31
        6    waiver  bank-statement  chase            2026-03     no activity
      If all of these belong to Checking too, run `papers rename al "Chase" "Checking"`.

      """

    expect papers("assign al Checking 3") == assigned
    _ = papers(`rename al "Chase" "Checking"`)
    expect not papers("checklist al 2027").contains("Checking")
  })
}

test "assign shows an event that it leaves behind, even one that the rules lack" with scenarios {
  with_log(
    :plain,
    "al,arrival,W-2,,Ca$h Mart,2025,\nal,event,quit,Ca$h Mart,,2026-03-31,\n",
    () => {
      expect papers("assign al Job 3") == """
        Assigned to Job:
          ROW  ENTRY    WHAT  ACCOUNT  ISSUER     PERIOD  NOTE
          3    arrival  W-2   Job      Ca$h Mart  2025
        Still under Ca$h Mart:
          ROW  ENTRY  WHAT  ACCOUNT    ISSUER  PERIOD      NOTE
          4    event  quit  Ca$h Mart          2026-03-31
        If all of these belong to Job too, run `papers rename al 'Ca$h Mart' "Job"`.

        """
    },
  )
}

test "assign lists what's left in each account, in the order of the rows, even if some are bad"
    with scenarios {
  logged = """
    al,arrival,1098,,WELLS,2025,
    al,arrival,W-2,,Ca$h Mart,Mar-26,
    al,arrival,1098,,Wells,2024,
    al,arrival,W-2,,,2025,
    al,event,quit,Ca$h Mart,,2026-03-31,
    al,switch,1098,Wells,Rocket,2026-05-10,Wells
    al,arrival,1098,,wells,2023,
    al,departure,,Wells,,2030,

    """

  with_log(:plain, logged, () => {
    expect papers("assign al Home 6 5 4 3").lines()[6..] == [
      "Still under WELLS:",
      "  ROW  ENTRY    WHAT  ACCOUNT  ISSUER  PERIOD      NOTE",
      "  8    switch   1098  Wells    Rocket  2026-05-10  Wells",
      "  9    arrival  1098           wells   2023",
      "If all of these belong to Home too, run `papers rename al \"WELLS\" \"Home\"`.",
      "Still under Ca$h Mart:",
      "  ROW  ENTRY  WHAT  ACCOUNT    ISSUER  PERIOD      NOTE",
      "  7    event  quit  Ca$h Mart          2026-03-31",
      "If all of these belong to Home too, run `papers rename al 'Ca$h Mart' \"Home\"`.",
    ]
  })
}

test "a row with too few cells doesn't stop assign, and one with only empty cells stops nothing"
    with scenarios {
  with_log(:plain, "al,arrival,W-2,,Acme,2025,\n,,\n \nal\n,,,,,,,,,\n", () => {
    expect papers("assign al Job 3").starts_with("Assigned to Job:\n")
    expect refusal("status 2026").starts_with("log.csv, row 6: ")
    _ = papers("undo al 6")
    _ = papers("status 2026")
  })
}

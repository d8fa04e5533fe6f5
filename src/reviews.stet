// Works out where a client's file stands in a year, for the letters and the reports.
import ./checklists { Item, Standing }
import ./clients { Client }
import ./doubts { is_in_doubt }
import ./expectations
import ./periods { Year, days_of }
import ./rules { Rules }

pub data Review { standing: Standing, owed: List<Item>, rows_in_doubt: List<Size> }

pub fn review(client: Client, firm: Rules, year: Year) -> Review {
  spec span = days_of(year)
  spec is_client = not client.has_left_by(year)
  spec has_doubt = any row: Size { is_in_doubt(client, row, firm, span) }
  spec expects_any = any account in client.accounts {
    not expectations.expected(account, firm.implications, span).is_empty()
  }

  spec lacks_any = any account in client.accounts {
    any paper in expectations.expected(account, firm.implications, span) {
      not checklists.is_settled(account, paper, span)
    }
  }

  claim (result.standing is :ready) == (is_client and expects_any and not lacks_any)
  claim (result.standing is :waiting) == (is_client and lacks_any and not has_doubt)
  claim (result.standing is :to_check) == (is_client and has_doubt)
  claim result.owed == checklists.owed(client.checklist(firm, year))
  claim every row: Size {
    result.rows_in_doubt.has(row) == (is_client and is_in_doubt(client, row, firm, span))
  }

  items = client.checklist(firm, year)
  owed = checklists.owed(items)
  rows_in_doubt = doubts.in_year(client, owed, days_of(year))
  prove every row: Size {
    rows_in_doubt.has(row) == (is_client and is_in_doubt(client, row, firm, span))
  }

  prove rows_in_doubt.is_empty() or is_in_doubt(client, rows_in_doubt[0], firm, span)
  Review { standing: checklists.standing(items, rows_in_doubt), owed, rows_in_doubt }
}

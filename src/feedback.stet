// Shows staff what a new row did, so that they notice a slip while the paper is still in hand.
import ./accounts { Account, Fact, Waiver }
import ./checklists
import ./clients { Client }
import ./expectations
import ./log { Log, refusal }
import ./periods { Year, year_of }
import ./reports
import ./rows { Numbered }
import ./rules { Rules }

// `added` has to be in `book` already. Refuses a waiver that matches nothing.
pub fn describe(book: Log, added: Numbered) -> Text {
  (name, fact) = log.fact_in(book.rules, added) else return ""
  client = book.client(added.row.client)
  at = client.accounts.find_where(one => one.name.key == name.key)
    else panic("the row is in the log")
  account = client.accounts[at]

  if fact is :waiver(waiver) and not waives_anything(waiver, account, book.rules) {
    fail refusal(
      "no such paper is expected then. See `papers checklist {client.id} {year_of(waiver.period.first)}`"
    )
  }

  var text = new_account_note(client, account)
  for year in years_to_show(fact) {
    items = if client.has_left_by(year) {
      ""
    } else {
      reports.table_of(client.accounts[at..at + 1], book.rules, year)
    }

    text.add(
      if items.is_empty() {
        "For {year}, this account expects nothing.\n"
      } else {
        "For {year}:\n{items}"
      }
    )
  }

  if fact is :event(event) and event.what.effect is :closes {
    reopens = account.events.any(one => one.what.effect is :opens and one.day > event.day)
    text.add(
      if reopens {
        "The whole account is closed until the later opening that's logged for it.\n"
      } else {
        "The whole account is closed, so none of its papers will carry over.\n"
      }
    )
  }

  text
}

fn waives_anything(waiver: Waiver, account: Account, firm: Rules) -> Bool {
  claim result == any year: Year {
    any paper in expectations.expected(account, firm.implications, periods.days_of(year)) {
      checklists.is_waiver_of(waiver, paper)
        and if waiver.kind.cadence is :day_for_day {
          checklists.needs_a_day_of(paper, waiver.period)
        } else {
          checklists.is_good_for(waiver.period, paper, periods.days_of(year))
        }
    }
  }

  checklists.is_wanted(
    account,
    firm.implications,
    waiver.period,
    paper => checklists.is_waiver_of(waiver, paper)
      and checklists.has_needed_day(waiver.period, paper),
  )
}

// A misspelled name starts a new account, so this shows the names that may have been meant.
fn new_account_note(client: Client, account: Account) -> Text {
  is_new = account.row_count() == 1
  others = client.accounts.filter(one => one.name.key != account.name.key).map(one => one.name.text)
  if not is_new or others.is_empty() { return "" }
  "{account.name.text} is a new account. The others are: {others.join("; ")}\n"
}

fn years_to_show(fact: Fact) -> List<Year> {
  match fact {
    :event(event) => [year_of(event.day)]
    :switch(switch) => [year_of(switch.day)]
    :waiver(waiver) => [year_of(waiver.period.first)]
    :arrival(arrival) => arrival.end_years()
  }
}

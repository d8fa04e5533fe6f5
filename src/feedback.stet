// Shows staff what a new row did, so that they notice a slip while the paper is still in hand.
import ./accounts { Account, Fact }
import ./clients { Client }
import ./periods { Year, year_of }
import ./reports
import ./rules { Rules }

// `fact` has to be in `account` already.
pub fn describe(client: Client, firm: Rules, account: Account, fact: Fact) -> Text {
  var text = new_account_note(client, account)
  for year in years_to_show(fact) {
    items = if client.has_left_by(year) { "" } else { reports.account_table(account, firm, year) }
    text.add(
      if items.is_empty() {
        "For {year}, this account expects nothing.\n"
      } else {
        "For {year}:\n{items}"
      }
    )
  }

  if fact is :event(event) and event.what.effect is :closes {
    reopens = account.events.any(one => one.what.effect is :opens and one.day > event.day)
    text.add(
      if reopens {
        "The whole account is closed until the later opening that's logged for it.\n"
      } else {
        "The whole account is closed, so none of its papers will carry over.\n"
      }
    )
  }

  text
}

// A misspelled name starts a new account, so this shows the names that may have been meant.
fn new_account_note(client: Client, account: Account) -> Text {
  others = client.accounts.filter(one => one.name.key != account.name.key).map(one => one.name.text)
  if not account.was_just_started() or others.is_empty() { return "" }
  "{account.name.text} is a new account. The others are: {others.join("; ")}\n"
}

fn years_to_show(fact: Fact) -> List<Year> {
  match fact {
    :event(event) => [year_of(event.day)]
    :switch(switch) => [year_of(switch.day)]
    :waiver(waiver) => [year_of(waiver.period.first)]
    // A paper counts for the year in which it ends, and a statement for the one it starts in too.
    :arrival(paper) => {
      first = year_of(paper.period.first)
      last = year_of(paper.period.last)
      if paper.kind.cadence is :day_for_day and first != last { [first, last] } else { [last] }
    }
  }
}

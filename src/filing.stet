// Finds the account for a paper when staff don't name one. A paper that's filed under the wrong
// account would be requested again, so this asks when it can't tell.
import ./accounts { Account, Arrival }
import ./advice
import ./checklists { is_arrival_of }
import ./clients { Client }
import ./expectations
import ./names { Name }
import ./periods { Year, days_of }
import ./refusals { refusal }
import ./relevance { expects }
import ./rows
import ./rules { Rules }

pub fn account_for(client: Client, firm: Rules, arrival: Arrival) -> Name {
  // No account is passed over that expects this paper, or has had it before.
  claim if succeeds {
    every account in client.accounts {
      if account.name.key != result.key {
        not is_usual(account, arrival) and not expects(account, firm, arrival, :enough_to_ask)
      }
    }
  }

  // It goes to the issuer's namesake, or else to an account that has had it before and needs it.
  claim if succeeds {
    result == arrival.issuer or any account in client.accounts {
      account.name == result
        and is_usual(account, arrival)
        and expects(account, firm, arrival, :enough_to_pick)
    }
  }

  // A statement is never guessed into an account that needs none of its days from that issuer.
  claim if succeeds and arrival.kind.cadence is :day_for_day {
    result == arrival.issuer or any account in client.accounts {
      account.name == result and any year: Year {
        any paper in expectations.expected(account, firm.implications, days_of(year)) {
          is_arrival_of(arrival, paper) and relevance.needs_a_day_of(paper, arrival.period)
        }
      }
    }
  }

  // Staff are only asked for a reason: an account under another name has had the paper or
  // expects it, and that account hasn't had it, doesn't need it or isn't the only candidate.
  claim if fails {
    any account in client.accounts {
      account.name.key != arrival.issuer.key
        and if is_usual(account, arrival) and expects(account, firm, arrival, :enough_to_pick) {
          any other in client.accounts {
            other.name.key != account.name.key
              and (is_usual(other, arrival) or expects(other, firm, arrival, :enough_to_ask))
          }
        } else {
          is_usual(account, arrival) or expects(account, firm, arrival, :enough_to_ask)
        }
    }
  }

  Arrival { kind, issuer, .. } = arrival
  candidates = client.accounts.filter(account => must_ask_about(account, firm, arrival))
  if candidates.all(account => account.name.key == issuer.key) { return issuer }
  if candidates is [only] and can_pick(only, firm, arrival) { return only.name }

  var choices = candidates.map(account => account.name)
  if not choices.any(name => name.key == issuer.key) { choices.push(issuer) }
  options = choices.map(advice.account_option).join(" or ")
  fail refusal("which account is this {kind.name} for? Add {options}")
}

// Asks the same question of papers that went to their issuer's name before this account had a use
// for them. It asks about the earliest, along with the others of that kind from that issuer.
pub fn check_earlier_papers(client: Client, firm: Rules, account: Account) {
  var queried = Map<Size, Arrival>()
  for other in client.accounts {
    if other.name.key == account.name.key { continue }
    for paper in other.arrivals {
      row = paper.unassigned_row else continue
      if must_ask_about(account, firm, paper) { queried[row] = paper }
    }
  }

  first = queried[queried.keys().min() else return]
  numbers = queried.filter_map(
    (row, paper) => if paper.kind == first.kind and paper.issuer.key == first.issuer.key {
      row
    } else {
      none
    }
  )

  place = rows.describe(numbers)
  operands = numbers.map(number => "{number}").join(" ")
  answers = [account.name, first.issuer].map(
    name => "`papers assign {client.id} {advice.operands([name])} {operands}`"
  )

  fail refusal(
    "which account is the {first.kind.name} from {first.issuer.text} in {place} for? "
      + "Run {answers.join(" or ")}, and then log this again"
  )
}

// Whether the paper may belong to the account, which is then never passed over without a question.
fn must_ask_about(account: Account, firm: Rules, arrival: Arrival) -> Bool {
  is_usual(account, arrival) or expects(account, firm, arrival, :enough_to_ask)
}

// Whether the paper can go to the account with no question, if no other account may own it.
fn can_pick(account: Account, firm: Rules, arrival: Arrival) -> Bool {
  is_usual(account, arrival) and expects(account, firm, arrival, :enough_to_pick)
}

// Whether the account has had this kind of paper from this issuer, or a switch says that it has.
fn is_usual(account: Account, arrival: Arrival) -> Bool {
  claim result
    == ((any one in account.arrivals {
      one.kind == arrival.kind and one.issuer.key == arrival.issuer.key
    })
      or any one in account.switches {
        one.kind == arrival.kind
          and (one.from.key == arrival.issuer.key or one.to.key == arrival.issuer.key)
      })

  Arrival { kind, issuer, .. } = arrival
  account.arrivals.any(one => one.kind == kind and one.issuer.key == issuer.key)
    or account.switches.any(one => one.names(kind, issuer))
}

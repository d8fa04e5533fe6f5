// Finds the account for a paper when staff don't name one. A paper that's filed under the wrong
// account would be requested again, so this asks when it can't tell.
import ./accounts { Account, Arrival }
import ./clients { Client }
import ./days { Span }
import ./expectations
import ./log { refusal }
import ./names { Name }
import ./periods
import ./rules { Kind, Rules }

pub fn account_for(client: Client, firm: Rules, arrival: Arrival) -> Name {
  Arrival { kind, issuer, .. } = arrival
  var usual = List<Name>(), awaiting = List<Name>()
  for account in client.accounts {
    if account.arrivals.any(one => one.kind == kind and one.issuer.key == issuer.key) {
      usual.push(account.name)
    } else if arrival.end_years()
        .any(year => awaits_any_issuer(account, firm, kind, periods.days_of(year))) {
      awaiting.push(account.name)
    }
  }

  var choices = usual + awaiting
  has_namesake = choices.any(name => name.key == issuer.key)
  if choices.is_empty() or (has_namesake and usual.all(name => name.key == issuer.key)) {
    return issuer
  }

  if usual.size == 1 and awaiting.is_empty() { return usual[0] }

  if not has_namesake { choices.push(issuer) }
  options = choices.map(name => "--account \"{name.text}\"").join(" or ")
  fail refusal("which account is this {kind.name} for? Add {options}")
}

fn awaits_any_issuer(account: Account, firm: Rules, kind: Kind, year: Span) -> Bool {
  expectations.expected(account, firm.implications, year)
    .any(paper => paper.kind == kind and paper.issuer is none)
}

// Follows one kind of an account's papers from one issuer to the next.
import ./accounts { Account, Switch }

// Whether the two would have an issuer both start and stop on one day.
fn is_same_day_clash(a: Switch, b: Switch) -> Bool {
  a.day == b.day and (a.starts(b.kind, b.from) or a.stops(b.kind, b.to))
}

// Returns the lowest in row of the switches that clash with this one on its own day.
pub fn first_same_day_clash(account: Account, switch: Switch) -> Switch? {
  account.switches.filter(other => is_same_day_clash(other, switch)).min_by(other => other.row)
}

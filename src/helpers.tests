// Builds accounts for tests, from the words that staff would type.
import ./accounts { Arrival, Event, Switch, Waiver }
import ./days { Span }
import ./names { Name }
import ./periods
import ./rules { Kind, Rules }

pub fn sample_rules() -> Rules {
  rules.parse(rules.starter) catch _ { panic("the starter parses") }
}

pub fn period(text: Str) -> Span { periods.parse_open_ended(text) else panic("not a period") }
pub fn name(text: Str) -> Name { Name.of(text) else panic("not a name") }
pub fn kind(text: Str) -> Kind { sample_rules().kind(text) else panic("not a kind") }

pub fn event(what: Str, day: Str, row: Size = 2) -> Event {
  Event { what: sample_rules().event(what) else panic("not an event"), day: period(day).first, row }
}

pub fn arrival(what: Str, issuer: Str, covered: Str) -> Arrival {
  Arrival { kind: kind(what), issuer: name(issuer), period: period(covered) }
}

pub fn waiver(what: Str, issuer: Str?, covered: Str) -> Waiver {
  Waiver { kind: kind(what), issuer: issuer.map(name), period: period(covered), reason: "agreed" }
}

pub fn switch(what: Str, from: Str, to: Str, day: Str, row: Size = 2) -> Switch {
  Switch { kind: kind(what), from: name(from), to: name(to), day: period(day).first, row }
}

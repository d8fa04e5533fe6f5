// Runs of days, and the gaps that they leave.
//
// The code has four words for an account's days, and they all differ:
// - A day is *unclosed* if no closing is in force, even if it's before the first opening.
// - It's *open* if it's unclosed, and isn't before `Account.opening_day`.
// - It's *required* for a kind of paper that's expected if it's open. An unclosed day before the
//   opening is too, if that kind was due from something that's dated before the opening.
// - It's *needed* for one line of a checklist if it's required, and no switch takes it from that
//   line's issuer. Without switches, the needed days are the required ones.
import time

pub type Day = time.DayNumber

// A run of days, including both of its ends.
pub data Span { first: Day, last: Day } where first <= last

pub fn Span.has(self, day: Int) -> Bool { @first <= day <= @last }

pub spec fn covers(spans: [Span], day: Int) -> Bool {
  any span in spans { span.first <= day <= span.last }
}

// Whether some day of `spans` is in `period`.
pub fn overlap(spans: [Span], period: Span) -> Bool {
  claim result == any day: Int { covers(spans, day) and period.has(day) }

  prove every span in spans {
    if span.last >= period.first { covers(spans, max(span.first, period.first)) }
  }

  spans.any(span => span.first <= period.last and span.last >= period.first)
}

// Whether every day of `spans` is in `period`.
pub fn are_within(spans: [Span], period: Span) -> Bool {
  claim result == every day: Int {
    if covers(spans, day) { period.has(day) }
  }

  prove every span in spans { covers(spans, span.first) and covers(spans, span.last) }
  spans.all(span => period.has(span.first) and period.has(span.last))
}

// Returns the days of `spans` that aren't in `hole`, in the same order.
pub fn without(spans: [Span], hole: Span) -> List<Span> {
  claim every day: Int {
    covers(result, day) == (covers(spans, day) and not hole.has(day))
  }

  var left = List<Span>()
  for span in spans {
    if span.first < hole.first {
      left.push(Span { first: span.first, last: min(span.last, hole.first - 1) })
    }

    if span.last > hole.last {
      left.push(Span { first: max(span.first, hole.last + 1), last: span.last })
    }
  }

  left
}

// Returns the days of `needed` that aren't in `covered`, which may overlap and be in any order.
pub fn gaps(needed: [Span], covered: [Span]) -> List<Span> {
  claim every day: Int {
    covers(result, day) == (covers(needed, day) and not covers(covered, day))
  }

  var left = copy needed
  for span in covered { left = without(left, span) }

  left
}

// Returns the days of `spans` from `start` on.
pub fn starting(spans: [Span], start: Day) -> List<Span> {
  claim every day: Int { covers(result, day) == (covers(spans, day) and day >= start) }

  spans
    .filter(span => span.last >= start)
    .map(span => Span { first: max(span.first, start), last: span.last })
}

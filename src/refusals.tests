import ./drafts { Draft }
import ./model { Change, Period, Step, When }

test "an event is refused exactly when it makes a new clash, whatever clashes the log has" (
  by_hand: List<(Change, When)>,
  event: (Change, When),
) {
  set_time_limit(120s)
  var draft = Draft {}
  for (change, when) in by_hand { draft.write(:ann_home, :event(change, when)) }

  step: Step = :event(event.0, event.1)
  if not by_hand.has(event)
      and model.why_refused(draft.books.rows_of(:ann_home), step) is some(reason) {
    expect draft.refusal_of(:ann_home, step).starts_with(reason)
  } else {
    _ = draft.enter(:ann_home, step)
  }
}

test "no event that's accepted is ignored, whatever is accepted after it" (
  events: List<(Change, When)>,
) {
  set_time_limit(120s)
  var draft = Draft {}
  for (change, when) in events {
    _ = draft.enter(:ann_home, :event(change, when)) catch Refusal(_) { continue }
  }

  for _, (place, step) in draft.books.steps {
    expect step is :event(change, when) and draft.books.heeds(place, change, when)
  }
}

test "a switch is refused exactly when the model says, whatever the order of its account's dates" (
  steps: List<Step>,
  switches: List<model.Switch>,
) {
  set_time_limit(120s)
  var draft = Draft {}
  for drawn in steps + switches.map(one => Step.switch(one)) {
    step = drawn.about(:rent)
    logged = draft.books.rows_of(:ann_home)
    if logged.values().has(step) { continue }

    if step is not :switch(_) {
      draft.write(:ann_home, step)
    } else if model.why_refused(logged, step) is some(reason) {
      expect draft.refusal_of(:ann_home, step).contains(reason)
    } else {
      _ = draft.enter(:ann_home, step)
    }
  }
}

test "no switch that's accepted ends up on a closed day, whatever is accepted after it" (
  steps: List<Step>,
) {
  set_time_limit(120s)
  var draft = Draft {}
  draft.write(:ann_home, :arrival(:wage, :ash, Period { a: :a, b: :b }))
  for step in steps {
    _ = draft.enter(:ann_home, step) catch Refusal(_) { continue }
    expect model.closed_switches(draft.books.rows_of(:ann_home)).is_empty()
  }
}

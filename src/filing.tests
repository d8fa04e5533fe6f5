import ./drafts { Draft, Style }
import ./model { Paper, Period, Step }

test "an entry is queried exactly when its account could own a paper that was logged without one" (
  paper: Paper,
  period: Period,
  steps: List<Step>,
) {
  set_time_limit(120s)
  var draft = Draft {}
  draft.write(:ann_ash, :arrival(paper, :ash, period), Style { omits_account: true })
  for step in steps {
    // The generated seasons try waivers, which are refused for reasons of their own.
    if step is :waiver(_, _, _) { continue }

    if model.why_refused(draft.books.rows_of(:ann_home), step) is some(reason) {
      expect draft.refusal_of(:ann_home, step).contains(reason)
    } else if draft.books.rows_queried(:ann_home, step).is_empty() {
      _ = draft.enter(:ann_home, step)
    } else {
      expect draft.refusal_of(:ann_home, step).starts_with("which account")
    }
  }
}

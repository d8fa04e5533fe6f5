import ./drafts { Draft, Style, firm }
import ./model { Paper, Period, Place, Step }
import ./refusals { Refusal }

test "a join is refused exactly when the model says, and is otherwise as if it were typed" (
  steps: List<(Bool, Step)>,
) {
  set_time_limit(120s)
  var draft = Draft {}, as_if_typed = Draft {}
  for (is_slip, drawn) in steps {
    step = drawn.about(:rent)
    place: Place = if is_slip { :ann_shop } else { :ann_home }
    if step is :switch(switch) and model.why_bad(draft.books.rows_of(place), switch) is not none {
      continue
    }

    draft.write(place, step)
    as_if_typed.write(:ann_home, step)
    moved = draft.books.rows_of(:ann_shop)
    staying = draft.books.rows_of(:ann_home)

    // Each length of the log is tried, since a long one nearly always has a clash.
    renamed = rename(firm, draft.text, "ann", "shop", "home") catch Refusal(e) {
      expect if moved.is_empty() {
        e.message == "ann has no account \"shop\""
      } else if model.join_makes_clash(moved, staying) {
        e.message.contains("can't move to home")
      } else {
        model.why_switch_is_lost(staying, moved) is some(reason) and e.message.contains(reason)
      }

      continue
    }

    expect not moved.is_empty() and not model.join_makes_clash(moved, staying)
    expect model.why_switch_is_lost(staying, moved) is none
    expect renamed.text == as_if_typed.text
    _ = Log(firm, rows.parse(renamed.text))
  }
}

test "a rename is refused exactly when it would settle a doubt that's about another account" (
  papers: List<(Paper, Period)>,
  steps: List<(Bool, Step)>,
) {
  set_time_limit(120s)
  if papers.is_empty() { return }

  var draft = Draft {}
  for (paper, period) in papers {
    draft.write(:ann_ash, :arrival(paper, :ash, period), Style { omits_account: true })
  }

  for (is_home, step) in steps {
    if step is not :switch(_) {
      draft.write(if is_home { :ann_home } else { :ann_shop }, step)
    }
  }

  for to in Place.all.filter(place => place.who is :ann) {
    in_doubt = draft.books.doubts_moved(:ann_ash, to)
    _ = rename(firm, draft.text, "ann", "ash", to.account) catch Refusal(e) {
      expect not in_doubt.is_empty()
        and e.message.contains(" {rows.describe(in_doubt.map(row => Size(row)))}. ")
      continue
    }

    expect in_doubt.is_empty()
  }
}

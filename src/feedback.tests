import ./drafts { Draft }
import ./model { Change, When }
import ./refusals { Refusal }

test "staff are told that nothing carries over only if nothing does" (
  events: List<(Change, When)>,
) {
  set_time_limit(120s)
  var draft = Draft {}
  for (change, when) in events {
    message = draft.enter(:ann_home, :event(change, when)) catch Refusal(e) {
      // It can still be added by hand.
      expect e.message.starts_with("that clashes")
      draft.write(:ann_home, :event(change, when))
      continue
    }

    if message.contains("none of its papers will carry over") {
      expect draft.books.expects_nothing_after(:ann_home, when.date().year)
    }
  }
}

fn span(first: Day, last: Day) -> Span { Span { first, last } }

test "one missing day is a gap, and statements that touch leave none" {
  expect gaps([span(1, 30)], [span(16, 30), span(1, 14)]) == [span(15, 15)]
  expect gaps([span(1, 30)], [span(16, 30), span(1, 15)]).is_empty()
}

test "statements may overlap, repeat and run past the days that are needed" {
  covered = [span(-5, 3), span(10, 20), span(12, 14), span(10, 20), span(29, 40)]
  expect gaps([span(1, 30)], covered) == [span(4, 9), span(21, 28)]
}

type NearDay = Int where 0 <= it <= 20

test "gaps are in order, and each is as long as it can be" (ends: List<(NearDay, NearDay)>) {
  found = gaps([span(2, 18)], ends.map(((a, b)) => span(min(a, b), max(a, b))))
  for at in 1..found.size { expect found[at - 1].last + 1 < found[at].first }
}

fn span(top_mm: Depth, bottom_mm: Depth) -> Interval { Interval { top_mm, bottom_mm } }

fn cut(top_mm: Depth, bottom_mm: Depth, fraction: Fraction, researcher_id: Int = 1) -> Cut {
  Cut { researcher_id, interval: span(top_mm, bottom_mm), fraction }
}

test "exactly half may be taken, and no more" {
  expect over_limit([], [cut(0, 10, 0.5)]).is_empty()
  expect over_limit([cut(0, 10, 0.1), cut(0, 10, 0.2)], [cut(0, 10, 0.2)]).is_empty()
  expect over_limit([cut(0, 10, 0.1), cut(0, 10, 0.2)], [cut(0, 10, 0.2001)]) == [span(0, 10)]
}

test "cuts that only touch don't overlap, but one millimetre does" {
  cuts = [cut(20, 30, 0.5), cut(0, 10, 0.5)]
  expect over_limit(cuts, [cut(10, 20, 0.5)]).is_empty()
  expect over_limit(cuts, [cut(9, 21, 0.0001)]) == [span(9, 10), span(20, 21)]
}

test "cuts only add up where they overlap each other" {
  expect over_limit([cut(0, 5, 0.25), cut(5, 10, 0.25)], [cut(0, 10, 0.25)]).is_empty()
  expect over_limit([cut(0, 6, 0.25), cut(4, 10, 0.25)], [cut(0, 10, 0.25)]) == [span(4, 6)]
}

test "a stretch isn't split where one cut takes over from another" {
  expect over_limit([cut(5, 10, 0.4), cut(0, 5, 0.3)], [cut(2, 8, 0.25)]) == [span(2, 8)]
}

test "cuts that are wanted together count against each other" {
  wanted = [cut(10, 30, 0.25), cut(0, 20, 0.25)]
  expect over_limit([], wanted).is_empty()
  expect over_limit([cut(5, 25, 0.0001)], wanted) == [span(10, 20)]
}

test "a wanted cut counts against later ones only if it fits, even where a later one is higher up" {
  expect which_fit([], []).is_empty()
  wanted = [
    cut(15, 30, 0.5),
    cut(20, 30, 0.5),
    cut(10, 21, 0.0001),
    cut(10, 20, 0.25),
    cut(10, 20, 0.25),
  ]
  expect which_fit([cut(0, 20, 0.25)], wanted) == [false, true, false, true, false]
}

test "a stretch is at its limit once half is taken" {
  expect at_limit([]).is_empty() and at_limit([cut(0, 10, 0.4999)]).is_empty()
  expect at_limit([cut(10, 20, 0.5), cut(21, 30, 0.25), cut(25, 40, 0.25), cut(0, 10, 0.5)])
    == [span(0, 20), span(25, 30)]
}

test "a stretch's holders leave out those whose cuts only touch it" {
  cuts = [
    cut(0, 10, 0.1, 1),
    cut(9, 11, 0.1, 2),
    cut(12, 13, 0.1, 2),
    cut(19, 30, 0.1, 3),
    cut(20, 30, 0.1, 4),
  ]
  expect holders(cuts, span(10, 20)) == Set.of([2, 3])
}

import ./recording { Link, Recording, Span }
import ./samples { link, span }

// Writes "(1" for the begin of the span whose id is 1, and "1)" for its end.
fn ordered(spans: [Span], links: [Link] = []) -> Text {
  marks = Order.of(Forest.of(Recording { spans, links })).marks
  words = marks.map(mark => match mark.side {
    :begin => "({spans[mark.span].id}"
    :end => "{spans[mark.span].id})"
  })

  words.join(" ")
}

test "at one instant, spans end, then come and go, and then begin" {
  expect ordered([span(3, 5, 9), span(2, 5, 5), span(1, 0, 5)]) == "(1 1) (2 2) (3 3)"
}

test "a parent surrounds a child that has the same times" {
  end = each(0, 5)
  expect ordered([span(3, 0, end, 2), span(2, 0, end, 1), span(1, 0, end)]) == "(1 (2 (3 3) 2) 1)"
}

test "zero-length children at a parent's edges stay inside it, and outside their sibling" {
  spans = [span(1, 0, 5), span(2, 0, 5, 1), span(3, 0, 0, 1), span(4, 5, 5, 1), span(5, 5, 9)]
  expect ordered(spans) == "(1 (3 3) (2 2) (4 4) 1) (5 5)"
}

test "tied siblings go causes first, and otherwise as listed" {
  spans = [span(1, 0, 0), span(2, 0, 0, 1), span(3, 0, 0, 1)]
  expect ordered(spans) == "(1 (2 2) (3 3) 1)"
  expect ordered(spans, [link(3, 2)]) == "(1 (3 3) (2 2) 1)"
}

test "an effect stays open until its cause has begun" {
  expect ordered([span(1, 0, 5), span(2, 5, 9)], [link(2, 1)]) == "(1 (2 1) 2)"
}

test "zero-length siblings that cause each other overlap" {
  spans = [span(1, 0, 9), span(2, 5, 5, 1), span(3, 5, 5, 1)]
  expect ordered(spans, [link(2, 3), link(3, 2)]) == "(1 (3 (2 3) 2) 1)"
}

test "the rules reject marks that are lost, repeated or out of order" {
  begin = Mark { span: 0, side: :begin }
  end = Mark { span: 0, side: :end }
  wrong: List<List<Mark>> = [[], [begin], [end], [end, begin], [begin, begin, end]]
  extent = Extent { begin: each(0, 1), end: each(0, 1, 2) }
  claim every marks in wrong { not extents_match_marks(marks, [extent]) }

  claim not is_in_time_order([end, begin], Forest.of(Recording { spans: [span(1, 0, 1)] }))
  in_turn = [Extent { begin: 0, end: 1 }, Extent { begin: 2, end: 3 }]
  claim not has_room_for_arrows(in_turn, [Edge { cause: 1, effect: 0 }])
}

// Worked examples of when an arrow leaves its cause and reaches its effect.

import timeline { Recording, Span }
import ../src/samples { link, named, span }
import ./support/viewer { view }

// Draws one arrow, and returns when it leaves its cause and when it reaches its effect.
fn arrow_times(spans: [Span], cause: Int, effect: Int) -> (Int, Int) {
  picture = view(timeline.to_json(Recording { spans, links: [link(cause, effect)] }))
  tail = picture.tails.values()[0]
  head = picture.heads.values()[0]
  expect tail.span == cause and head.span == effect
  (tail.time, head.time)
}

test "an arrow runs from just inside a cause's end to just inside a later effect's start" {
  expect arrow_times([span(1, 0, 3), span(2, 5, 9)], 1, 2) == (2, 6)
  expect arrow_times([span(1, 0, 5), span(2, 5, 9)], 1, 2) == (4, 6)
}

test "children with the same times as their parents don't capture an arrow" {
  spans = [span(1, 0, 3), span(2, 5, 9), span(3, 0, 3, 1), span(4, 5, 9, 2)]
  expect arrow_times(spans, 1, 2) == (3, 5)
}

test "an arrow leaves a running cause as the effect starts, or before a child that's in the way" {
  expect arrow_times([span(1, 0, 9), span(2, 5, 7), span(3, 1, 2, 1)], 1, 2) == (4, 6)
  expect arrow_times([span(1, 0, 9), span(2, 5, 7), span(3, 3, 8, 1)], 1, 2) == (2, 6)
}

test "an arrow reaches a waiting effect as the cause ends, or after a child that's in the way" {
  expect arrow_times([span(1, 2, 4), span(2, 0, 9)], 1, 2) == (3, 5)
  expect arrow_times([span(1, 2, 4), span(2, 0, 9), span(3, 3, 8, 2)], 1, 2) == (3, 8)
}

test "an arrow leaves before a child that only ends as the effect starts" {
  expect arrow_times([span(1, 0, 100), span(2, 10, 50, 1), span(3, 50, 60, 1)], 1, 3) == (9, 51)
}

test "an arrow arrives after a whole row of children that only begins as the cause ends" {
  spans: List<Span> = [span(1, 0, 100), span(2, 50, 80, 1), named(span(3, 10, 50), lane: "io")]
  expect arrow_times(spans, 3, 1) == (49, 81)
  expect arrow_times(spans + [span(4, 80, 90, 1)], 3, 1) == (49, 91)
}

test "a head moves to the microsecond before its span's end, but never onto that end" {
  (child_end, arrives) = each((98, 99), (99, 50))
  spans = [span(1, 0, 100), span(2, 50, child_end, 1), named(span(3, 10, 50), lane: "io")]
  expect arrow_times(spans, 3, 1) == (49, arrives)
}

test "an arrow's end stays at its own span's start or end, even if a child is there too" {
  spans = [span(1, 0, 40), span(2, 20, 40, 1), span(3, 50, 90), span(4, 50, 70, 3)]
  expect arrow_times(spans, 1, 3) == (40, 50)
}

test "an arrow leaves as its cause starts, if the effect starts with it or ends first" {
  expect arrow_times([span(2, 0, 9), span(1, 0, 4, 2)], 1, 2) == (1, 5)
  expect arrow_times([span(1, 3, 9), span(2, 0, 3)], 1, 2) == (3, 3)
  expect arrow_times([span(1, 3, 9), span(2, 0, 5)], 1, 2) == (4, 4)
}

test "an arrow can join a parent and its child, zero-length spans, open spans, or one span twice" {
  expect arrow_times([span(1, 0, 9), span(2, 3, 5, 1)], 1, 2) == (2, 4)
  expect arrow_times([span(1, 0, 9), span(2, 3, 5, 1)], 2, 1) == (4, 6)
  expect arrow_times([span(1, 4, 4), span(2, 4, 4)], each(1, 2), each(1, 2)) == (4, 4)
  expect arrow_times([span(1, 0, none), span(2, 4, none)], 1, 2) == (3, 4)
}

test "a link that's given twice makes two arrows, and a span may be linked to itself" {
  links = [link(1, 2), link(1, 2), link(1, 1)]
  picture = view(timeline.to_json(Recording { spans: [span(1, 0, 10), span(2, 20, 30)], links }))
  expect picture.threads_of([1, 2]) == [1, 1]
  expect picture.arrows() == ["link 1: 1@9 to 2@21", "link 2: 1@9 to 2@21", "link 3: 1@1 to 1@1"]
}

fn expect_joined_by_time(spans: [Span], cause: Int, effect: Int) {
  picture = view(timeline.to_json(Recording { spans, links: [link(cause, effect)] }))
  expect picture.span_by_time(picture.tails.values()[0]) == cause
  expect picture.span_by_time(picture.heads.values()[0]) == effect
}

test "a viewer that goes by time alone sees an arrow join a parent and its child" {
  (cause, effect) = each((1, 2), (2, 1))
  expect_joined_by_time([span(1, 0, 90), span(2, 30, 50, 1)], cause, effect)
}

test "a viewer that goes by time alone sees an arrow join spans in a row, with or without a gap" {
  expect_joined_by_time([span(1, 3779, 46704), span(2, each(46704, 46804), 46904)], 1, 2)
}

test "an effect that ends with its cause doesn't outlast it, whichever is listed first" {
  var spans: List<Span> = [span(1, 20, 50), span(2, 0, 50)]
  if each(false, true) { spans.reverse() }
  expect arrow_times(spans, 1, 2) == (21, 21)
}

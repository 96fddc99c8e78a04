// Worked examples of where spans go when a link's cause starts just as its effect begins or ends.
// tests/link_costs.tests and tests/room.tests try the same rules on generated recordings.

import timeline { Link, Recording, Span }
import ../src/samples { link, named, span }
import ./support/checks { draw_and_check, draw_spans }

test "within a lane, a link only makes its cause overlap its effect" {
  picture = draw_spans([span(4, 10, 20), span(1, 10, 20), span(3, 20, 30, 1)], [link(3, 4)])
  expect picture.threads_of([4, 1, 3]) == [1, 2, 2]
}

test "a link within a lane overlaps nothing else if its effect has a sibling or holds no track" {
  family = [span(9, 0, 99), span(4, 10, 20, 9), span(1, 10, 20, 9), span(3, 20, 30, 1)]
  expect draw_spans(family, [link(3, 4)]).bar(3).track == 2

  spans = [span(9, 0, 99), span(4, 10, 20, 9), span(1, 20, 20), span(3, 20, 30)]
  expect draw_spans(spans, [link(3, 4)]).bars.all((_, bar) => bar.track <= 2)
}

// README.md gives this as a limit: two tracks would do.
test "a lone link within a lane can take a needless track" {
  spans = [span(1, 20, 20), span(2, 20, 30, 1), span(3, 10, 20)]
  expect draw_spans(spans, [link(2, 3)]).threads_of([1, 2, 3]) == [2, 3, 1]
}

test "a link within a lane doesn't make spans that have no parent take turns" {
  expect draw_spans([span(1, 5, 9), span(2, 5, 9), span(3, 5, 5, 2)], [link(2, 3)]).bar(2).track
    == 1
}

test "a link to a parent doesn't reorder its children that begin with it in another lane" {
  spans = [span(1, 0, 9), named(span(2, 0, 5, 1), lane: "z"), named(span(3, 0, 7, 1), lane: "z")]
  expect draw_spans(spans, [link(3, 1)]).rows()
    == ["1 main | 1 main | 1", "1 main | 2 z | 2", "1 main | 3 z #2 | 3"]
}

test "a link to another lane doesn't make a span overlap the one before it" {
  start = each(0, 5)
  spans = [span(1, start, 5), named(span(2, start, 5), lane: "z"), named(span(3, 5, 9), lane: "z")]
  expect draw_spans(spans, [link(3, 1)]).rows() == ["1 main | 1 main | 1", "1 main | 2 z | 2 3"]
}

test "a link to another lane doesn't make its cause overlap a late child that ends as it starts" {
  spans = [
    named(span(1, 0, 10), lane: "ui"),
    span(2, 20, 30, 1),
    named(span(3, 30, 40, each(none, some(2))), lane: "ui"),
    named(span(4, 0, 30), lane: "io"),
  ]

  picture = draw_spans(spans, [link(3, 4)])
  expect picture.rows() == ["1 main | 1 io | 4", "1 main | 2 ui | 1 2 3"]
  expect picture.tails[1].time == 30 and picture.heads[1].time == 30
}

test "a link across lanes doesn't begin a span ahead of a zero-length child that needs a track" {
  family: List<Span> = [span(1, 5, 9), span(2, 5, 9), span(3, 5, 5, 2)]
  spans = family + [span(4, 0, 1), span(5, 5, 5, 4), named(span(6, 5, 5), lane: "z")]
  expect draw_spans(spans, [link(each(1, 5), 6)]).thread_labels.values() == ["main", "main #2", "z"]
}

test "zero-length spans go causes first across lanes too, so that each lane needs one track" {
  spans = [
    span(1, 5, 5),
    span(2, 5, 5),
    named(span(3, 5, 5), lane: "z"),
    named(span(4, 5, 5), lane: "z"),
  ]
  expect draw_spans(spans, [link(4, 1), link(2, 3)]).rows()
    == ["1 main | 1 main | 1 2", "1 main | 2 z | 4 3"]
}

test "freeing a track for one cause never pushes another out of its parent" {
  first = [span(1, 0, 9), span(2, 0, 5, 1), span(3, 0, 5, 1), span(4, 5, 9, 1)]
  second = [span(5, 0, 9), span(6, 5, 9, 5), span(7, 5, 8, 5)]
  picture = draw_spans(first[..] + second, [link(4, 3), link(7, 2)])
  expect picture.bar(2).inside == 1 and picture.bar(4).inside == 1
}

test "a cause that waits for a span's track doesn't push out that span's zero-length child" {
  spans = [
    span(1, 0, 5),
    named(span(5, 0, 5), lane: "z"),
    span(2, 5, 5, 1),
    span(3, 0, 5, 1),
    span(4, 5, 9, 1),
  ]

  expect draw_spans(spans, [link(2, 5), link(4, 3)]).bar(2).inside == 1
}

test "zero-length siblings stay in their parent if there's a link between their children" {
  spans = [span(1, 0, 9), span(2, 5, 5, 1), span(3, 5, 5, 1), span(4, 5, 5, 2), span(5, 5, 5, 3)]
  picture = draw_and_check(Recording { spans, links: [Link { cause: 5, effect: 4 }] })
  expect picture.bars.all((_, bar) => bar.inside == bar.args.parent)
}

test "a link to a longer sibling doesn't reorder zero-length ones" {
  spans = [span(1, 0, 9), span(4, 5, 9, 1), span(2, 5, 5, 1), span(3, 5, 5, 1)]
  picture = draw_and_check(Recording { spans, links: [Link { cause: 3, effect: 4 }] })
  expect picture.bars.keys() == [1, 2, 3, 4]
}

test "a link to a sibling on another track doesn't push a child out, whichever is listed first" {
  var earlier: List<Span> = [span(2, 0, 5, 1), span(3, 1, 5, 1)]
  if each(false, true) { earlier.reverse() }
  spans = earlier + [span(1, 0, 9), span(4, 5, 9, 1)]
  picture = draw_and_check(Recording { spans, links: [Link { cause: 4, effect: 3 }] })
  expect picture.bar(2).inside == 1 and picture.bar(4).inside == 1
}

test "a link from a sibling that has to take another track anyway doesn't push a child out" {
  spans = [span(1, 0, 9), span(2, 0, 5, 1), span(3, 5, 9, 1), span(4, 5, 7, 1), span(5, 0, 5)]
  links = [Link { cause: 3, effect: 5 }, Link { cause: 4, effect: 2 }]
  expect draw_and_check(Recording { spans, links }).bar(3).inside == 1
}

test "a link to a descendant that needn't end with its zero-length ancestor doesn't move it" {
  family: List<Span> = [span(1, 0, 9), span(2, 5, 5, 1), span(3, 5, 5, 1)]
  spans = family + [span(4, 5, 7, 2), span(5, 5, 5, 4)]
  picture = draw_and_check(Recording { spans, links: [Link { cause: 3, effect: 5 }] })
  expect picture.begin_of(2) < picture.begin_of(3)
}

test "a zero-length span isn't moved by a link from an early child's child, or to a later time" {
  family: List<Span> = [span(1, 0, 9), span(6, 8, 8, 1), span(2, 5, 5, 1), span(3, 5, 5, 1)]
  (start, effect) = each((3, 2), (5, 6))
  spans = family + [span(4, start, 5, 3), span(5, 5, 5, 4)]
  picture = draw_and_check(Recording { spans, links: [Link { cause: 5, effect }] })
  expect picture.begin_of(2) < picture.begin_of(3)
}

test "a child that outlasts its parent isn't taken for the one that's inside it" {
  spans = [span(1, 0, 9), span(2, 1, 12, 1), span(3, 4, 5, 1), span(4, 3, 5, 1), span(5, 5, 9, 1)]
  picture = draw_and_check(Recording { spans, links: [Link { cause: 5, effect: 3 }] })
  expect picture.bar(4).inside == 1 and picture.bar(5).inside == 1
}

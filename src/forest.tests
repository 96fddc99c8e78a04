import ./samples { link, named, span }

fn forest_of(spans: [Span], links: [Link] = [], stopped_at: Duration? = none) -> Forest {
  Forest.of(Recording { spans, links, stopped_at })
}

test "ids become indexes, even if a child is listed before its parent" {
  forest = forest_of([span(30, 2, 3, 20), span(-10, 0, 9), span(20, 1, 4, -10)], [link(20, 30)])
  expect forest.parents_in_lane == [some(2), none, some(1)]
  expect forest.depths == [2, 0, 1]
  expect forest.links == [Edge { cause: 2, effect: 0 }]
}

test "a span whose parent is in another lane has none, but keeps its own children" {
  forest = forest_of([span(1, 0, 9), named(span(2, 1, 8, 1), lane: "io"), span(3, 2, 7, 2)])
  expect forest.parents_in_lane == [none, none, some(1)] and forest.depths == [0, 0, 1]
}

test "a parent in any lane may have an arrow, unless it has a link or starts too late" {
  children = [named(span(2, 6, 7, 1), lane: "io"), span(3, 6, 7, 1), span(4, 0, 4, 1)]
  spans = [span(1, 5, 9), span(5, 0, 5, 1)][..] + children
  parent_arrows = each(false, true)
  forest = Forest.of(Recording { spans, links: [link(1, 3), link(2, 1)], parent_arrows })
  first: Size? = if parent_arrows { 0 } else { none }
  expect List.filled_by(5, child => forest.arrow_parent(child)) == [none, first, first, none, none]
}

test "an open span ends when recording stopped, or else at the latest time" {
  expect forest_of([span(1, 0, none), span(2, 1, 7)], stopped_at: 20us).times[0].end == 20us
  expect forest_of([span(1, 0, none), span(2, 1, 7)]).times[0].end == 7us
  expect forest_of([span(1, 0, none), span(2, 9, none), span(3, 1, 7)]).times[0].end == 9us
}

test "a span that ended after the stop keeps its end" {
  expect forest_of([span(1, 0, 9)], stopped_at: 5us).times[0].end == 9us
}

test "a recording that can't be drawn is refused" {
  expect forest_of([span(1, 0, 1), span(1, 2, 3)]) fails :repeated_id(1)
  expect forest_of([span(1, 5, 4)]) fails :ends_before_start(1)
  expect forest_of([span(1, 5, none)], stopped_at: 4us) fails :opens_after_stop(1)
  expect forest_of([span(1, 0, 1, 7)]) fails :unknown_parent(1, 7)
  expect forest_of([span(1, 0, 1)], [each(link(1, 7), link(7, 1))]) fails :unknown_linked_span(7)
}

test "a cycle of parents is blamed on a span that's in it" {
  expect forest_of([span(1, 0, 1, 2), span(2, 0, 1, 2)]) fails :own_ancestor(2)
  expect forest_of([span(1, 0, 1, 2), span(2, 0, 1, 3), span(3, 0, 1, 2)]) fails :own_ancestor(2)
}

test "an effect may end as its cause starts, but not before" {
  expect forest_of([span(1, 5, 9), span(2, 0, 5)], [link(1, 2)]).links.size == 1
  expect forest_of([span(1, 5, 9), span(2, 0, 4)], [link(1, 2)]) fails :effect_before_cause(Link {
    cause: 1,
    effect: 2,
  })
}

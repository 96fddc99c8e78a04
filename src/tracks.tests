import ./recording { Recording, Span }
import ./samples { named, span }

fn tracks_of(spans: [Span]) -> List<Int> {
  forest = Forest.of(Recording { spans })
  assign(Order.of(forest), forest).0.map(place => Int(place.track))
}

test "children that take turns stay with their parent" {
  expect tracks_of([span(1, 0, 9), span(2, 0, 4, 1), span(3, 4, 4, 1), span(4, 4, 9, 1)])
    == [0, 0, 0, 0]
}

test "a sibling that overlaps moves to another track, and takes its children along" {
  expect tracks_of([span(1, 0, 9), span(2, 1, 6, 1), span(3, 2, each(5, 8), 1), span(4, 3, 4, 3)])
    == [0, 0, 1, 1]
}

test "a span isn't nested in a stranger, even if it would fit" {
  expect tracks_of([span(1, 0, 9), span(2, 3, 4)]) == [0, 1]
}

test "a child that sticks out of its parent is on another track" {
  expect tracks_of([span(1, 2, 5), span(2, 3, 9, 1)]) == [0, 1]
  expect tracks_of([span(1, 2, 5), span(2, 0, 3, 1)]) == [1, 0]
}

test "a child that starts after its parent ended takes the parent's track, if that's idle" {
  spans: List<Span> = [span(1, 0, 2), span(2, 1, 3), span(3, 5, 9, 2)]
  expect tracks_of(spans + [span(4, 6, 9), span(5, 7, 9)]) == [0, 1, 1, 0, 2]
  expect tracks_of(spans + [span(4, 4, 9), span(5, 4, 9)]) == [0, 1, 2, 0, 1]
}

test "the lowest idle track is reused, from the instant that it's free" {
  expect tracks_of([span(1, 0, 9), span(2, 1, 5), span(3, 2, 4), span(4, 5, 6)]) == [0, 1, 2, 1]
}

fn in_lane(lane: Str, given: Span) -> Span { named(given, lane: lane) }

test "a lane's tracks are together, and it reuses only its own" {
  first = [in_lane("a", span(1, 0, 4)), in_lane("b", span(2, 1, 2)), in_lane("a", span(3, 3, 5))]
  later = [in_lane("b", span(4, 6, 9)), in_lane("b", span(5, 7, 9)), in_lane("a", span(6, 8, 9))]
  expect tracks_of(first[..] + later) == [0, 2, 1, 2, 3, 0]
}

test "a child in another lane never takes its parent's track, even an idle one" {
  start = each(1, 6)
  expect tracks_of([span(1, 0, 5), in_lane("io", span(2, start, start + 1, 1))]) == [0, 1]
}

test "a child in another lane takes no room from a sibling, even where they tie" {
  (start, end) = each((1, 6), (2, 2), (2, 6), (0, 2))
  expect tracks_of([span(1, 0, 9), in_lane("z", span(2, start, end, 1)), span(3, 2, 6, 1)])
    == [0, 1, 0]
}

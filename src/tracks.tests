import ./forest { Forest }
import ./recording { Recording, Span }
import ./samples { span }

fn tracks_of(spans: [Span]) -> List<Int> {
  forest = Forest.of(Recording { spans })
  assign(Order.of(forest), forest.parents).map(place => Int(place.track))
}

test "children that take turns stay with their parent" {
  expect tracks_of([span(1, 0, 9), span(2, 0, 4, 1), span(3, 4, 4, 1), span(4, 4, 9, 1)])
    == [0, 0, 0, 0]
}

test "a sibling that overlaps moves to another track, and takes its children along" {
  expect tracks_of([span(1, 0, 9), span(2, 1, 6, 1), span(3, 2, each(5, 8), 1), span(4, 3, 4, 3)])
    == [0, 0, 1, 1]
}

test "a span isn't nested in a stranger, even if it would fit" {
  expect tracks_of([span(1, 0, 9), span(2, 3, 4)]) == [0, 1]
}

test "a child that sticks out of its parent is on another track" {
  expect tracks_of([span(1, 2, 5), span(2, 3, 9, 1)]) == [0, 1]
  expect tracks_of([span(1, 2, 5), span(2, 0, 3, 1)]) == [1, 0]
}

test "a child that starts after its parent ended takes the parent's track, if that's idle" {
  spans: List<Span> = [span(1, 0, 2), span(2, 1, 3), span(3, 5, 9, 2)]
  expect tracks_of(spans + [span(4, 6, 9), span(5, 7, 9)]) == [0, 1, 1, 0, 2]
  expect tracks_of(spans + [span(4, 4, 9), span(5, 4, 9)]) == [0, 1, 2, 0, 1]
}

test "the lowest idle track is reused, from the instant that it's free" {
  expect tracks_of([span(1, 0, 9), span(2, 1, 5), span(3, 2, 4), span(4, 5, 6)]) == [0, 1, 2, 1]
}

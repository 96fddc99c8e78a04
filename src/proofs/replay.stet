part of sorting

// The earlier stages reason about positions among the marks. This shows that sorting by slot
// replays those marks one by one, so that a viewer's stacks are the ones that the stages had in
// mind.

// Whether each span of a stack is directly inside the one before, and the last is innermost.
spec fn is_stack(stack: [Size], track: Int, passed: Int, order: Order, places: [Place]) -> Bool {
  is_top(
    if stack.size == 0 { none } else { stack[stack.size - 1] },
    track,
    passed,
    order.extents,
    places,
  )
    and every depth, span in stack {
      span < places.size
        and places[span].inside == if depth == 0 { none } else { some(stack[depth - 1]) }
    }
}

proof fn viewer_keeps_step(
  track: Int,
  at: Int,
  events: [Event],
  order: Order,
  places: [Place],
  forest: Forest,
) {
  require replays_marks(events, order, places, forest),
    is_stacked(order.extents, places, order.marks.size)
  require 0 <= at <= events.size
  decreases at
  claim is_stack(open_spans(track, events, at), track, marks_passed(events, at), order, places)

  if at > 0 {
    viewer_keeps_step(track, at - 1, events, order, places, forest)
  }
}

proof fn stack_is_whole(
  span: Size,
  at: Int,
  events: [Event],
  order: Order,
  places: [Place],
  forest: Forest,
) {
  require replays_marks(events, order, places, forest),
    is_stacked(order.extents, places, order.marks.size)
  require 0 <= at <= events.size, span < places.size
  decreases at
  claim if is_open(order.extents[span], marks_passed(events, at)) {
    open_spans(places[span].track, events, at).has(span)
  }

  if at > 0 {
    stack_is_whole(span, at - 1, events, order, places, forest)
    viewer_keeps_step(places[span].track, at - 1, events, order, places, forest)
  }
}

proof fn children_stay(events: [Event], order: Order, places: [Place], forest: Forest) {
  require replays_marks(events, order, places, forest),
    is_stacked(order.extents, places, order.marks.size)
  require surrounds_children(order.extents, forest)
  require keeps_children(order.extents, forest.parents_in_lane, places, order.marks.size)
  claim every at, event in events {
    if event.kind is :begin(child)
        and child < places.size
        and forest.parents_in_lane[child] is some(parent)
        and is_within(child, parent, forest) {
      stays_unless_blocked(parent, places[parent].track, events, at)
    }
  } by {
    if event.kind is :begin(child)
        and child < places.size
        and forest.parents_in_lane[child] is some(parent) {
      stack_is_whole(parent, at, events, order, places, forest)
      viewer_keeps_step(places[parent].track, at, events, order, places, forest)
    }
  }
}

proof fn replay_is_stacked(events: [Event], order: Order, places: [Place], forest: Forest) {
  require are_tracks_settled(order, places, forest), replays_marks(events, order, places, forest)
  claim every at, event in events {
    top = innermost(event.track, events, at)
    is_in_place(event, top, forest)
      and if event.kind is :begin(span) { span < places.size and places[span].inside == top }
  } by {
    viewer_keeps_step(event.track, at, events, order, places, forest)
  }
}

// A child that fits is inside its parent as it starts, or else a sibling is.
proof fn start_is_taken(child: Size, parent: Size, order: Order, places: [Place], forest: Forest) {
  require are_tracks_settled(order, places, forest), is_within(child, parent, forest)
  claim is_taken(forest.times[child].start.micros(), parent, places, forest)

  passed = order.extents[child].begin
  prove every other, extent in order.extents {
    if places[other].track == places[parent].track
        and is_open(extent, passed)
        and order.extents[parent].begin < extent.begin {
      is_taken(forest.times[child].start.micros(), parent, places, forest)
    }
  } by {
    open_span_takes(other, parent, passed, order, places, forest)
  }
}

proof fn open_span_takes(
  inner: Int,
  outer: Size,
  passed: Int,
  order: Order,
  places: [Place],
  forest: Forest,
) {
  require are_tracks_settled(order, places, forest), 0 <= inner < places.size, outer < places.size
  require places[outer].track == places[inner].track
  require is_open(order.extents[outer], passed), is_open(order.extents[inner], passed)
  require order.extents[outer].begin < order.extents[inner].begin
  decreases order.extents[inner].begin
  claim is_taken(time_of(order.marks[passed], forest).micros(), outer, places, forest)

  if places[inner].inside is some(middle) and middle != outer {
    open_span_takes(middle, outer, passed, order, places, forest)
  }
}

part of layout

// The earlier stages reason about positions among the marks. This shows that sorting by slot
// replays those marks one by one, so that a viewer's stacks are the ones that the stages had in
// mind.

// How many marks have passed just before a slot, and just after it.
spec fn marks_before(slot: Int) -> Int { slot / 2 }
spec fn marks_after(slot: Int) -> Int { (slot + 1) / 2 }

spec fn is_mark(
  event: Event,
  position: Int,
  order: Order,
  places: [Place],
  forest: Forest,
) -> Bool {
  0 <= position < order.marks.size
    and order.marks[position].span < places.size
    and event.slot == position * 2 + 1
    and event.time == time_of(order.marks[position], forest)
    and event.track == places[order.marks[position].span].track
    and match event.kind {
      :begin(span) => order.marks[position].side is :begin and order.marks[position].span == span
      :end(span) => order.marks[position].side is :end and order.marks[position].span == span
      :tail(_) | :head(_) | :parent_tail(_) | :parent_head(_) => false
    }
}

spec fn is_arrow_end(
  event: Event,
  span: Size,
  order: Order,
  places: [Place],
  forest: Forest,
) -> Bool {
  direction: Direction = if event.kind is :tail(_) | :parent_tail(_) { :earlier } else { :later }
  event.slot >= 0
    and event.slot % 2 == 0
    and is_between_marks(event.time, marks_before(event.slot), order, forest)
    and is_innermost(span, marks_before(event.slot), order.extents, places)
    and event.track == places[span].track
    and avoids_children(event.time, direction, span, places, forest)
}

// Of one event, wherever it's listed: whether its time and track are right for its slot.
spec fn fits_its_slot(event: Event, order: Order, places: [Place], forest: Forest) -> Bool {
  match event.kind {
    :begin(_) | :end(_) => is_mark(event, marks_before(event.slot), order, places, forest)
    :tail(link) => link < forest.links.size
      and is_arrow_end(event, forest.links[link].cause, order, places, forest)
    :head(link) => link < forest.links.size
      and is_arrow_end(event, forest.links[link].effect, order, places, forest)
    :parent_tail(child) => forest.arrow_parent(child) is some(parent)
      and is_arrow_end(event, parent, order, places, forest)
    :parent_head(child) =>
      forest.arrow_parent(child) is not none and is_arrow_end(event, child, order, places, forest)
  }
}

spec fn are_routes(routes: [Arrow], order: Order, places: [Place], forest: Forest) -> Bool {
  routes.size == forest.links.size and every index, link in forest.links {
    is_attached(routes[index], link, order, places, forest)
      and routes[index].tail.key() <= routes[index].head.key()
  }
}

// Whether these are the marks' events in order, and then a tail and a head for each link so far.
// Any parent arrows' events are after them all.
spec fn is_gathered(
  events: [Event],
  routes: [Arrow],
  order: Order,
  places: [Place],
  forest: Forest,
) -> Bool {
  every at, event in events {
    fits_its_slot(event, order, places, forest) and match event.kind {
      :begin(_) | :end(_) => at < order.marks.size and event.slot == at * 2 + 1
      :tail(link) => at == order.marks.size + 2 * link
        and link < routes.size
        and (event.slot, event.time) == routes[link].tail.key()
      :head(link) => at == order.marks.size + 2 * link + 1
        and link < routes.size
        and (event.slot, event.time) == routes[link].head.key()
      :parent_tail(_) | :parent_head(_) => at >= order.marks.size + 2 * routes.size
    }
  }
}

// Of sorted events: whether they go by slot, and pass each mark exactly once. Delays don't keep
// this.
spec fn replays_marks(events: [Event], order: Order, places: [Place], forest: Forest) -> Bool {
  (every event in events { fits_its_slot(event, order, places, forest) })
    and (every j, later in events {
      every i in 0..j { events[i].slot <= later.slot }
    })
    and every at, event in events { marks_before(event.slot) == marks_passed(events, at) }
}

spec fn marks_passed(events: [Event], at: Int) -> Int {
  if 0 < at <= events.size { marks_after(events[at - 1].slot) } else { 0 }
}

proof fn sorting_replays_marks(
  events: [Event],
  unsorted: [Event],
  crowded: Set<Duration>,
  routes: [Arrow],
  order: Order,
  places: [Place],
  forest: Forest,
) {
  require are_routes(routes, order, places, forest)
  require unsorted.size >= order.marks.size, is_gathered(unsorted, routes, order, places, forest)
  require keeps_ties(events, unsorted, (a, b) => sort_key(a, crowded) < sort_key(b, crowded))
  require every j, later in events {
    every i in 0..j { sort_key(events[i], crowded) <= sort_key(later, crowded) }
  }

  claim replays_marks(events, order, places, forest) and has_tails_first(events)

  prove every event in events { fits_its_slot(event, order, places, forest) }

  // If the sorted events skipped a mark, its event would have no place among them.
  prove every at, event in events { marks_before(event.slot) == marks_passed(events, at) } by {
    passed = marks_passed(events, at)
    if passed < marks_before(event.slot) { prove events.has(unsorted[passed]) }
  }
}

// Whether each span of a stack is directly inside the one before, and the last is innermost.
spec fn is_stack(stack: [Size], track: Int, passed: Int, order: Order, places: [Place]) -> Bool {
  is_top(
    if stack.size == 0 { none } else { stack[stack.size - 1] },
    track,
    passed,
    order.extents,
    places,
  )
    and every depth, span in stack {
      span < places.size
        and places[span].inside == if depth == 0 { none } else { some(stack[depth - 1]) }
    }
}

proof fn viewer_keeps_step(
  track: Int,
  at: Int,
  events: [Event],
  order: Order,
  places: [Place],
  forest: Forest,
) {
  require replays_marks(events, order, places, forest),
    is_stacked(order.extents, places, order.marks.size)
  require 0 <= at <= events.size
  decreases at
  claim is_stack(open_spans(track, events, at), track, marks_passed(events, at), order, places)

  if at > 0 {
    viewer_keeps_step(track, at - 1, events, order, places, forest)
  }
}

proof fn stack_is_whole(
  span: Size,
  at: Int,
  events: [Event],
  order: Order,
  places: [Place],
  forest: Forest,
) {
  require replays_marks(events, order, places, forest),
    is_stacked(order.extents, places, order.marks.size)
  require 0 <= at <= events.size, span < places.size
  decreases at
  claim if is_open(order.extents[span], marks_passed(events, at)) {
    open_spans(places[span].track, events, at).has(span)
  }

  if at > 0 {
    stack_is_whole(span, at - 1, events, order, places, forest)
    viewer_keeps_step(places[span].track, at - 1, events, order, places, forest)
  }
}

proof fn children_stay(events: [Event], order: Order, places: [Place], forest: Forest) {
  require replays_marks(events, order, places, forest),
    is_stacked(order.extents, places, order.marks.size)
  require surrounds_children(order.extents, forest)
  require keeps_children(order.extents, forest.parents_in_lane, places, order.marks.size)
  claim every at, event in events {
    if event.kind is :begin(child)
        and child < places.size
        and forest.parents_in_lane[child] is some(parent)
        and is_within(child, parent, forest) {
      stays_unless_blocked(parent, places[parent].track, events, at)
    }
  } by {
    if event.kind is :begin(child)
        and child < places.size
        and forest.parents_in_lane[child] is some(parent) {
      stack_is_whole(parent, at, events, order, places, forest)
      viewer_keeps_step(places[parent].track, at, events, order, places, forest)
    }
  }
}

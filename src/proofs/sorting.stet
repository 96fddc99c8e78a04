part of sorting

// Whether these are the links, and then the strays.
pub spec fn are_edges(edges: [Edge], order: Order, places: [Place], forest: Forest) -> Bool {
  links = forest.links
  order.extents.size == places.size == forest.times.size
    and links.size <= edges.size
    and (every j, edge in edges {
      runs_forward(edge, forest.times)
        and if j < links.size {
          edge == links[j]
        } else {
          stray_edge(edge.effect, order, places, forest) == edge
            and every i in links.size..j { edges[i].effect < edge.effect }
        }
    })
    and every child in 0..places.size {
      stray_edge(child, order, places, forest) is none
        or has_stray(child, edges, edges.size, forest)
    }
}

spec fn has_stray(child: Size, edges: [Edge], done: Int, forest: Forest) -> Bool {
  any index, edge in edges { forest.links.size <= index < done and edge.effect == child }
}

pub spec fn are_routes(
  routes: [Arrow],
  edges: [Edge],
  order: Order,
  places: [Place],
  forest: Forest,
) -> Bool {
  routes.size == edges.size
    and every index, edge in edges { is_attached(routes[index], edge, order, places, forest) }
}

// Whether these are all the events that are due, and are fit to sort.
pub spec fn are_gathered(events: [Event], order: Order, places: [Place], forest: Forest) -> Bool {
  are_fit_to_sort(events, order, places, forest) and has_due_kinds(events, order, places, forest)
}

// Whether each event fits its slot and is there once, and each head is listed after its tail.
spec fn are_fit_to_sort(events: [Event], order: Order, places: [Place], forest: Forest) -> Bool {
  has_no_repeats(events)
    and lists_tails_first(events)
    and (every event in events { fits_its_slot(event, order, places, forest) })
    and every tail in events {
      every head in events {
        if head_for(tail.kind) == head.kind { is_forward(tail, head, order, forest) }
      }
    }
}

pub spec fn lists_tails_first(events: [Event]) -> Bool {
  every j, later in events {
    every i in 0..j { head_for(later.kind) != events[i].kind }
  }
}

// Whether these are the same events, each once, and with each head still listed after its tail.
pub spec fn is_relisting(events: [Event], original: [Event]) -> Bool {
  has_no_repeats(events)
    and lists_tails_first(events)
    and every event: Event { events.has(event) == original.has(event) }
}

// Whether a head doesn't sort before its tail, unless it's of a child that ends early.
spec fn is_forward(tail: Event, head: Event, order: Order, forest: Forest) -> Bool {
  (tail.slot, tail.time) <= (head.slot, head.time)
    or (tail.kind is :parent_tail(child)
      and tail.time == head.time
      and ends_early(child, order, forest))
}

spec fn has_due_kinds(events: [Event], order: Order, places: [Place], forest: Forest) -> Bool {
  order.extents.size == places.size == forest.times.size and every kind: Kind {
    has_kind(events, kind) == match kind {
      :begin(span) | :end(span) => span < places.size
      :tail(link) | :head(link) => link < forest.links.size
      :parent_tail(child) | :parent_head(child) =>
        child < places.size and stray_edge(child, order, places, forest) is not none
    }
  }
}

// Whether these are the events of all the spans, and of the first few edges.
spec fn has_kinds_so_far(events: [Event], edges: [Edge], done: Int, forest: Forest) -> Bool {
  every kind: Kind {
    has_kind(events, kind) == match kind {
      :begin(span) | :end(span) => span < forest.times.size
      :tail(link) | :head(link) => link < min(done, forest.links.size)
      :parent_tail(child) | :parent_head(child) => has_stray(child, edges, done, forest)
    }
  }
}

proof fn marks_have_both_kinds(events: [Event], order: Order, places: [Place], forest: Forest) {
  require events.size == order.marks.size, order.extents.size == forest.times.size
  require every position, event in events { is_mark(event, position, order, places, forest) }
  claim every span: Size {
    if span < forest.times.size {
      has_kind(events, :begin(span)) and has_kind(events, :end(span))
    }
  }
}

pub proof fn sorting_keeps_places(
  events: [Event],
  gathered: [Event],
  order: Order,
  places: [Place],
  forest: Forest,
) {
  require are_tracks_settled(order, places, forest), are_gathered(gathered, order, places, forest)
  require keeps_ties(events, gathered, is_before)
  require every j, later in events {
    every i in 0..j { not is_before(later, events[i]) }
  }

  claim reads_as_placed(events, order, places, forest)
    and are_early_heads_tied(events, order, forest)

  prove has_no_repeats(events) and has_due_kinds(events, order, places, forest)
  prove has_tails_first(events) and are_early_heads_tied(events, order, forest)
  prove every event in events { fits_its_slot(event, order, places, forest) }

  sorted_events_replay(events, order, places, forest)
  prove is_stacked_as_placed(events, places, forest) by {
    replay_is_stacked(events, order, places, forest)
  }

  due_kinds_count_once(events, order, places, forest)
  children_stay(events, order, places, forest)
  prove every child, times in forest.times {
    if forest.parents_in_lane[child] is some(parent) and is_within(child, parent, forest) {
      is_taken(times.start.micros(), parent, places, forest)
    }
  } by {
    if forest.parents_in_lane[child] is some(parent) and is_within(child, parent, forest) {
      start_is_taken(child, parent, order, places, forest)
    }
  }
}

proof fn due_kinds_count_once(events: [Event], order: Order, places: [Place], forest: Forest) {
  require has_no_repeats(events), has_due_kinds(events, order, places, forest)
  claim has_each_once(events, order, places, forest)

  prove every link in 0..forest.links.size { has_one_arrow(link, events) } by {
    prove has_kind(events, :tail(link)) and has_kind(events, :head(link))
  }

  prove every span in 0..places.size { appears_once(span, events) } by {
    prove has_kind(events, :begin(span)) and has_kind(events, :end(span))
  }

  prove every child in 0..places.size { has_at_most_one_parent_arrow(child, events) } by {
    prove has_kind(events, :parent_tail(child)) == has_kind(events, :parent_head(child))
  }
}

proof fn sorted_events_replay(events: [Event], order: Order, places: [Place], forest: Forest) {
  require has_no_repeats(events), has_due_kinds(events, order, places, forest)
  require every j, later in events {
    fits_its_slot(later, order, places, forest) and every i in 0..j { events[i].slot <= later.slot }
  }

  claim replays_marks(events, order, places, forest)

  // If the sorted events skipped a mark, its event would have no place among them.
  prove every at, event in events { marks_before(event.slot) == marks_passed(events, at) } by {
    passed = marks_passed(events, at)
    if passed < marks_before(event.slot) {
      span = order.marks[passed].span
      prove has_kind(events, :begin(span)) and has_kind(events, :end(span))
    }
  }
}

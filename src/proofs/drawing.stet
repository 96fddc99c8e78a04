part of layout

// What `lay_out` claims has to hold once the events are sorted, and again if tracks are then
// delayed.

// Of the stages before any event is made: whether the order and the places are as those claim.
spec fn are_tracks_settled(order: Order, places: [Place], forest: Forest) -> Bool {
  order.extents.size == places.size == forest.times.size
    and is_in_time_order(order.marks, forest)
    and has_room_for_arrows(order.extents, forest.links)
    and surrounds_children(order.extents, forest)
    and is_stacked(order.extents, places, order.marks.size)
    and keeps_children(order.extents, forest.parents_in_lane, places, order.marks.size)
    and every span, place in places {
      place.inside is none or place.inside == forest.parents_in_lane[span]
    }
}

// Whether a parent arrow's head is only before its tail if its child ends early, at the same
// instant.
spec fn are_early_heads_tied(events: [Event], order: Order, forest: Forest) -> Bool {
  every j, later in events {
    every i in 0..j {
      if later.kind is :parent_tail(child) and events[i].kind == :parent_head(child) {
        events[i].time == later.time and ends_early(child, order, forest)
      }
    }
  }
}

// Whether these are all the spans' and links' events, before they're sorted.
spec fn are_plain_events(
  events: [Event],
  routes: [Arrow],
  order: Order,
  places: [Place],
  forest: Forest,
) -> Bool {
  are_routes(routes, order, places, forest)
    and events.size == order.marks.size + 2 * routes.size
    and is_gathered(events, routes, order, places, forest)
    and (every span in 0..forest.times.size { appears_once(span, events) })
    and every link in 0..forest.links.size { has_one_arrow(link, events) }
}

// Whether these are a tail for each stray, and then a head for each.
spec fn are_parent_events(events: [Event], order: Order, places: [Place], forest: Forest) -> Bool {
  order.extents.size == places.size == forest.times.size
    and has_no_repeats(events)
    and has_parent_tails_first(events)
    and (every event in events {
      event.kind is :parent_tail(_) | :parent_head(_)
        and fits_its_slot(event, order, places, forest)
    })
    and (every child in 0..places.size {
      is_due = stray_edge(child, order, places, forest) is not none
      has_kind(events, :parent_tail(child)) == is_due
        and has_kind(events, :parent_head(child)) == is_due
    })
    and every tail in events {
      every head in events {
        if tail.kind is :parent_tail(child) and head.kind == :parent_head(child) {
          (tail.slot, tail.time) <= (head.slot, head.time)
            or (tail.time == head.time and ends_early(child, order, forest))
        }
      }
    }
}

proof fn routes_make_parent_events(
  tails: [Event],
  heads: [Event],
  strays: [Edge],
  routes: [Arrow],
  order: Order,
  places: [Place],
  forest: Forest,
) {
  require are_strays(strays, order, places, forest)
  require tails.size == heads.size == routes.size == strays.size
  require every index, edge in strays {
    is_attached(routes[index], edge, order, places, forest)
      and tails[index]
        == arrow_event(:parent_tail(edge.effect), places[edge.cause].track, routes[index].tail)
      and heads[index]
        == arrow_event(:parent_head(edge.effect), places[edge.effect].track, routes[index].head)
  }

  claim are_parent_events(tails + heads, order, places, forest)
}

// Of sorted or delayed events: whether a viewer finds each span and arrow where it was placed.
// That's all that `lay_out` claims of them, except that parent arrows have their tails first.
spec fn reads_as_placed(events: [Event], order: Order, places: [Place], forest: Forest) -> Bool {
  order.extents.size == places.size == forest.times.size
    and has_each_once(events, order, places, forest)
    and has_tails_first(events)
    and (every event in events { fits_its_slot(event, order, places, forest) })
    and (every j, later in events {
      every i in 0..j { events[i].time <= later.time }
    })
    and is_stacked_as_placed(events, places, forest)
    and keeps_children_in(events, places, forest)
}

spec fn has_each_once(events: [Event], order: Order, places: [Place], forest: Forest) -> Bool {
  order.extents.size == places.size == forest.times.size
    and (every link in 0..forest.links.size { has_one_arrow(link, events) })
    and every span in 0..forest.times.size {
      appears_once(span, events)
        and has_at_most_one_parent_arrow(span, events)
        and if has_parent_arrow(span, events) {
          stray_edge(span, order, places, forest) is not none
        } else {
          stray_edge(span, order, places, forest) is none or ends_early(span, order, forest)
        }
    }
}

spec fn is_stacked_as_placed(events: [Event], places: [Place], forest: Forest) -> Bool {
  every at, event in events {
    top = innermost(event.track, events, at)
    is_in_place(event, top, forest)
      and if event.kind is :begin(span) { span < places.size and places[span].inside == top }
  }
}

spec fn keeps_children_in(events: [Event], places: [Place], forest: Forest) -> Bool {
  places.size == forest.times.size and every at, event in events {
    if event.kind is :begin(child)
        and child < places.size
        and forest.parents_in_lane[child] is some(parent)
        and is_within(child, parent, forest) {
      is_taken(forest.times[child].start.micros(), parent, places, forest)
        and (stays_unless_blocked(parent, places[parent].track, events, at)
          or may_need_delays(forest.times[child].start, forest))
    }
  }
}

proof fn sorting_keeps_places(
  events: [Event],
  plain: [Event],
  added: [Event],
  crowded: Set<Duration>,
  routes: [Arrow],
  order: Order,
  places: [Place],
  forest: Forest,
) {
  require are_tracks_settled(order, places, forest),
    are_plain_events(plain, routes, order, places, forest)
  require are_parent_events(added, order, places, forest)
  require keeps_ties(events, plain + added, (a, b) => sort_key(a, crowded) < sort_key(b, crowded))
  require every j, later in events {
    every i in 0..j { sort_key(events[i], crowded) <= sort_key(later, crowded) }
  }

  claim reads_as_placed(events, order, places, forest)
    and are_early_heads_tied(events, order, forest)

  sorting_replays_marks(events, plain + added, crowded, routes, order, places, forest)
  prove is_stacked_as_placed(events, places, forest) by {
    replay_is_stacked(events, order, places, forest)
  }

  prove has_each_once(events, order, places, forest) by {
    sorting_keeps_counts(events, plain, added, order, places, forest)
  }

  children_stay(events, order, places, forest)
  prove every child, times in forest.times {
    if forest.parents_in_lane[child] is some(parent) and is_within(child, parent, forest) {
      is_taken(times.start.micros(), parent, places, forest)
    }
  } by {
    if forest.parents_in_lane[child] is some(parent) and is_within(child, parent, forest) {
      start_is_taken(child, parent, order, places, forest)
    }
  }
}

proof fn sorting_keeps_counts(
  events: [Event],
  plain: [Event],
  added: [Event],
  order: Order,
  places: [Place],
  forest: Forest,
) {
  require every event in plain { event.kind is not :parent_tail(_) | :parent_head(_) }
  require every span in 0..forest.times.size { appears_once(span, plain) }
  require every link in 0..forest.links.size { has_one_arrow(link, plain) }
  require are_parent_events(added, order, places, forest), is_permutation(events, plain + added)
  claim has_each_once(events, order, places, forest)

  kinds_count_once(added)
  prove every kind: Kind {
    events.count(event => event.kind == kind)
      == if kind is :parent_tail(_) | :parent_head(_) {
        Int(has_kind(added, kind))
      } else {
        plain.count(event => event.kind == kind)
      }
  }
}

proof fn replay_is_stacked(events: [Event], order: Order, places: [Place], forest: Forest) {
  require are_tracks_settled(order, places, forest), replays_marks(events, order, places, forest)
  claim every at, event in events {
    top = innermost(event.track, events, at)
    is_in_place(event, top, forest)
      and if event.kind is :begin(span) { span < places.size and places[span].inside == top }
  } by {
    viewer_keeps_step(event.track, at, events, order, places, forest)
  }
}

proof fn nothing_repeats(events: [Event], order: Order, places: [Place], forest: Forest) {
  require reads_as_placed(events, order, places, forest)
  claim every j, later in events {
    every i in 0..j { events[i].kind != later.kind }
  } by {
    if events[i].kind == later.kind {
      repeat_counts_twice(events, i, j, later.kind)
      prove fits_its_slot(later, order, places, forest)
      match later.kind {
        :begin(span) | :end(span) => prove appears_once(span, events)
        :tail(link) | :head(link) => prove has_one_arrow(link, events)
        :parent_tail(child) | :parent_head(child) => prove has_at_most_one_parent_arrow(child, events)
      }
    }
  }
}

proof fn repeat_counts_twice(events: [Event], i: Int, j: Int, kind: Kind) {
  require 0 <= i < j < events.size, events[i].kind == kind, events[j].kind == kind
  claim events.count(event => event.kind == kind) >= 2
}

proof fn kinds_count_once(events: [Event]) {
  require has_no_repeats(events)
  claim every kind: Kind {
    events.count(event => event.kind == kind) == Int(has_kind(events, kind))
  }
}

spec fn are_parent_tracks(tracks: [Size?], places: [Place], forest: Forest) -> Bool {
  tracks.size == places.size == forest.times.size
    and every child, parent in forest.parents_in_lane {
      tracks[child] == (if parent is some(span) { some(places[span].track) } else { none })
        or (tracks[child] is none and may_need_delays(forest.times[child].start, forest))
    }
}

proof fn tangles_are_tied(
  plan: Plan,
  events: [Event],
  parent_tracks: [Size?],
  order: Order,
  places: [Place],
  forest: Forest,
) {
  require are_tracks_settled(order, places, forest), are_early_heads_tied(events, order, forest)
  require is_plan(plan, events, parent_tracks)
  claim every child in plan.tangled { ends_as_parent_starts(child, forest) }
}

proof fn delays_keep_places(
  delayed: [Event],
  events: [Event],
  parent_tracks: [Size?],
  order: Order,
  places: [Place],
  forest: Forest,
) {
  require reads_as_placed(events, order, places, forest),
    are_early_heads_tied(events, order, forest)
  require are_delayed(delayed, events, parent_tracks), has_no_repeats(events)
  require are_parent_tracks(parent_tracks, places, forest)
  claim reads_as_placed(delayed, order, places, forest)

  prove has_each_once(delayed, order, places, forest) by {
    kinds_count_once(events)
    kinds_count_once(delayed)
    prove every kind: Kind {
      has_kind(delayed, kind) == (has_kind(events, kind) and not is_left_out(kind, delayed, events))
    }

    prove every child in 0..places.size { has_at_most_one_parent_arrow(child, delayed) } by {
      prove has_at_most_one_parent_arrow(child, events)
      prove has_kind(events, :parent_tail(child)) == has_kind(events, :parent_head(child))
      prove has_kind(delayed, :parent_tail(child)) == has_kind(delayed, :parent_head(child))
    }
  }
}

proof fn viewer_finds_same_children(
  events: [Event],
  order: Order,
  places: [Place],
  forest: Forest,
) {
  require reads_as_placed(events, order, places, forest)
  claim arrows_avoid_children(events)
  claim every span: Size {
    every micros: Int {
      has_child_at(micros, span, events) == is_taken(micros, span, places, forest)
    }
  }

  prove every event in events { is_on_time(event, forest.times) }
  prove every span: Size {
    every micros: Int {
      has_child_at(micros, span, events) == is_taken(micros, span, places, forest)
    }
  }
}

// A child that fits is inside its parent as it starts, or else a sibling is.
proof fn start_is_taken(child: Size, parent: Size, order: Order, places: [Place], forest: Forest) {
  require are_tracks_settled(order, places, forest), is_within(child, parent, forest)
  claim is_taken(forest.times[child].start.micros(), parent, places, forest)

  passed = order.extents[child].begin
  prove every other, extent in order.extents {
    if places[other].track == places[parent].track
        and is_open(extent, passed)
        and order.extents[parent].begin < extent.begin {
      is_taken(forest.times[child].start.micros(), parent, places, forest)
    }
  } by {
    open_span_takes(other, parent, passed, order, places, forest)
  }
}

proof fn open_span_takes(
  inner: Int,
  outer: Size,
  passed: Int,
  order: Order,
  places: [Place],
  forest: Forest,
) {
  require are_tracks_settled(order, places, forest), 0 <= inner < places.size, outer < places.size
  require places[outer].track == places[inner].track
  require is_open(order.extents[outer], passed), is_open(order.extents[inner], passed)
  require order.extents[outer].begin < order.extents[inner].begin
  decreases order.extents[inner].begin
  claim is_taken(time_of(order.marks[passed], forest).micros(), outer, places, forest)

  if places[inner].inside is some(middle) and middle != outer {
    open_span_takes(middle, outer, passed, order, places, forest)
  }
}

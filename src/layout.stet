// Lays out a recording as the events that a viewer reads, in the order that it has to read them.

part proofs/replay, proofs/drawing

import ./arrows { Arrow, avoids_children, is_attached, is_between_marks }
import ./delays { Plan, are_delayed, is_left_out, is_plan }
import ./events { Event, Kind }
import ./forest { Edge, Forest, Interval }
import ./lanes { Directory }
import ./meaning { Home }
import ./occurrences {
  appears_once, has_at_most_one_parent_arrow, has_kind, has_no_repeats, has_one_arrow,
  has_parent_arrow, has_parent_tails_first, has_tails_first,
}
import ./order { Order, has_room_for_arrows, is_in_time_order, surrounds_children }
import ./points { Direction, Point, mark_slot }
import ./strays { are_strays, ends_early, find_strays, is_backward, stray_edge }
import ./surfaces { is_taken }
import ./rules { arrows_avoid_children }
import ./marks { time_of }
import ./tracks { Place, is_innermost, is_open, is_stacked, is_top, keeps_children }
import ./viewing { has_child_at, innermost, open_spans, stays_unless_blocked }

// `track_lanes` has each track's lane, and `directory` has that lane's names.
pub data Layout { events: List<Event>, track_lanes: List<Size>, directory: Directory }

pub fn lay_out(forest: Forest) -> Layout {
  // Every span appears once, and at its own times.
  claim every span in 0..forest.times.size { appears_once(span, result.events) }
  claim every event in result.events { is_on_time(event, forest.times) }

  // Every span is on a track of its own lane.
  claim identical(result.directory, forest.directory)
  claim every lane in result.track_lanes { lane < forest.directory.lane_count() }
  claim every event in result.events {
    event.track < result.track_lanes.size
      and if event.kind is :begin(span) {
        forest.lanes.get(span) == result.track_lanes[event.track]
      }
  }

  // Every link has one arrow, whose tail comes before its head.
  claim every link in 0..forest.links.size { has_one_arrow(link, result.events) }
  claim has_tails_first(result.events)
  claim arrows_avoid_children(result.events)

  claim every j, later in result.events {
    every i in 0..j { result.events[i].time <= later.time }
  }

  claim every at, event in result.events {
    is_in_place(event, innermost(event.track, result.events, at), forest)
  }

  // A child whose times fit is inside its parent, unless another span is there at that time. The
  // other is already there in the order written, too, wherever no track may have to wait.
  claim every at, event in result.events {
    every other in result.events {
      if event.kind is :begin(child)
          and other.kind is :begin(parent)
          and is_within(child, parent, forest) {
        has_child_at(event.time.micros(), parent, result.events)
          and (stays_unless_blocked(parent, other.track, result.events, at)
            or may_need_delays(event.time, forest))
      }
    }
  }

  // A child has at most one parent arrow, and has it if it's due.
  claim every child in 0..forest.times.size { has_at_most_one_parent_arrow(child, result.events) }
  claim has_parent_tails_first(result.events)
  claim every at, event in result.events {
    if event.kind is :begin(child) {
      has_due_arrow(child, innermost(event.track, result.events, at), result.events, forest)
    }
  }

  order = Order.of(forest)
  (places, track_lanes) = tracks.assign(order, forest)
  strays = find_strays(order, places, forest)
  spec (given_order, given_places) = (order, places)
  events = if strays.any(edge => is_backward(edge, order)) {
    delayed_events(strays, order, places, track_lanes.size, forest)
  } else {
    sorted_events(strays, Set(), order, places, forest)
  }

  proof viewer_finds_same_children(events, given_order, given_places, forest)
  Layout { events, track_lanes, directory: forest.directory }
}

// Returns all the events, sorted. A parent arrow's head may be before its tail, if the two share an
// instant. At the `crowded` instants, arrows leave as early and arrive as late as they can.
fn sorted_events(
  strays: [Edge],
  crowded: Set<Duration>,
  take order: Order,
  take places: List<Place>,
  forest: Forest,
) -> List<Event> {
  proved require are_tracks_settled(order, places, forest),
    are_strays(strays, order, places, forest)
  claim reads_as_placed(result, order, places, forest)
    and are_early_heads_tied(result, order, forest)

  routes = arrows.route(forest.links, crowded, forest, order, places)
  var events = span_events(order, places, forest)
  add_arrows(edit events, routes, places, forest, proof_only(order))
  added = parent_events(strays, crowded, order, places, forest)

  // The sort takes the most memory, so all that it doesn't need is freed first.
  spec (plain, extra) = (events, added)
  spec (given_routes, given_order, given_places) = (routes, order, places)
  _ = (take routes, take order, take places)
  events.append(added)

  // The sort is stable, so a tail stays ahead of a head that shares its slot and its time.
  events.sort_with((a, b) => sort_key(a, crowded) < sort_key(b, crowded))
  proof sorting_keeps_places(
    events, plain, extra, crowded, given_routes, given_order, given_places, forest,
  )
  events
}

// At a crowded instant a link's head goes last in its slot, so that it never holds up a tail.
fn sort_key(event: Event, crowded: Set<Duration>) -> (Int, Duration, Bool) {
  (event.slot, event.time, event.kind is :head(_) and crowded.has(event.time))
}

// Returns the events with every tail before its head. Most instants only need a track to wait.
// Where that would cost an arrow, the instant is tried again with all the room that it has.
fn delayed_events(
  strays: [Edge],
  take order: Order,
  take places: List<Place>,
  track_count: Size,
  forest: Forest,
) -> List<Event> {
  proved require are_tracks_settled(order, places, forest),
    are_strays(strays, order, places, forest)
  proved require every place in places { place.track < track_count }
  claim reads_as_placed(result, order, places, forest) and has_parent_tails_first(result)

  spec (given_order, given_places) = (order, places)
  var parent_tracks = find_parent_tracks(Set(), places, forest)
  var events = sorted_events(strays, Set(), order, places, forest)
  proof nothing_repeats(events, order, places, forest)
  var plan = delays.plan(events, parent_tracks, track_count)

  if not plan.tangled.is_empty() {
    proof tangles_are_tied(plan, events, parent_tracks, order, places, forest)
    crowded = tangled_instants(plan.tangled, forest)
    _ = (take events, take plan)
    parent_tracks = find_parent_tracks(crowded, places, forest)
    events = sorted_events(strays, crowded, order, places, forest)
    proof nothing_repeats(events, given_order, given_places, forest)
    plan = delays.plan(events, parent_tracks, track_count)
  }

  delayed = delays.put_tails_first(events, plan, proof_only(parent_tracks))
  proof delays_keep_places(delayed, events, parent_tracks, given_order, given_places, forest)
  delayed
}

fn tangled_instants(children: Set<Size>, forest: Forest) -> Set<Duration> {
  proved require every child in children { ends_as_parent_starts(child, forest) }
  claim every time in result { may_need_delays(time, forest) }

  var instants = Set<Duration>()
  for child in children { _ = instants.add(forest.times[child].end) }
  instants
}

// The track on which each child's begin keeps its turn. It has none at a `crowded` instant, since
// no viewer shows that order, and keeping it could cost an arrow.
fn find_parent_tracks(crowded: Set<Duration>, places: [Place], forest: Forest) -> List<Size?> {
  proved require places.size == forest.times.size
  proved require every time in crowded { may_need_delays(time, forest) }
  claim are_parent_tracks(result, places, forest)

  List.filled_by(places.size, child => {
    parent = try forest.parents_in_lane[child]
    if crowded.has(forest.times[child].start) { none } else { places[parent].track }
  })
}

fn add_arrows(
  edit events: List<Event>,
  routes: [Arrow],
  places: [Place],
  forest: Forest,
  order: ProofOnly<Order>,
) {
  proved require are_routes(routes, order, places, forest)
  proved require events.size == order.marks.size, is_gathered(events, routes, order, places, forest)
  proved require every span in 0..forest.times.size { appears_once(span, events) }
  claim are_plain_events(events, routes, order, places, forest)

  for index, arrow in routes {
    invariant events.size == order.marks.size + 2 * index
      and is_gathered(events, routes, order, places, forest)
    invariant every span in 0..forest.times.size { appears_once(span, events) }
    invariant every link in 0..forest.links.size {
      events.count(event => event.kind == :tail(link)) == Int(link < index)
        and events.count(event => event.kind == :head(link)) == Int(link < index)
    }

    link = forest.links[index]
    events.push(arrow_event(:tail(index), places[link.cause].track, arrow.tail))
    events.push(arrow_event(:head(index), places[link.effect].track, arrow.head))
  }
}

// These come once the order and the tracks are settled, so unlike links they can't move a span.
fn parent_events(
  strays: [Edge],
  crowded: Set<Duration>,
  order: Order,
  places: [Place],
  forest: Forest,
) -> List<Event> {
  proved require are_tracks_settled(order, places, forest),
    are_strays(strays, order, places, forest)
  claim are_parent_events(result, order, places, forest)

  if strays.is_empty() { return [] }

  routes = arrows.route(strays, crowded, forest, order, places)
  tails = List.filled_by(strays.size, index => {
    Edge { cause, effect } = strays[index]
    arrow_event(:parent_tail(effect), places[cause].track, routes[index].tail)
  })

  heads = List.filled_by(strays.size, index => {
    child = strays[index].effect
    arrow_event(:parent_head(child), places[child].track, routes[index].head)
  })

  proof routes_make_parent_events(tails, heads, strays, routes, order, places, forest)

  // The heads go last, so that one which has to wait doesn't hold up a tail in its slot.
  tails + heads
}

// Returns an event for each mark.
fn span_events(order: Order, places: [Place], forest: Forest) -> List<Event> {
  proved require order.extents.size == places.size == forest.times.size
  claim every span in 0..order.extents.size { appears_once(span, result) }
  claim result.size == order.marks.size
  claim every position, event in result { is_mark(event, position, order, places, forest) }

  var events = List<Event>()
  for position, mark in order.marks {
    invariant every span, extent in order.extents {
      events.count(event => event.kind == :begin(span)) == Int(extent.begin < position)
        and events.count(event => event.kind == :end(span)) == Int(extent.end < position)
    }

    events.push(Event {
      kind: if mark.side is :begin { :begin(mark.span) } else { :end(mark.span) },
      track: places[mark.span].track,
      time: mark.time(forest.times),
      slot: mark_slot(position),
    })
  }

  events
}

fn arrow_event(kind: Kind, track: Size, point: Point) -> Event {
  Event { kind, track, time: point.time, slot: point.slot() }
}

// The names that each track is written with.
pub spec fn Layout.homes(self) -> [Home] { @track_lanes.map(lane => @directory.home(lane)) }

spec fn is_on_time(event: Event, times: [Interval]) -> Bool {
  match event.kind {
    :begin(span) => times.get(span)?.start == event.time
    :end(span) => times.get(span)?.end == event.time
    :tail(_) | :head(_) | :parent_tail(_) | :parent_head(_) => true
  }
}

// Whether a child that begins inside `top` has a parent arrow if it must, and only if it may.
spec fn has_due_arrow(child: Size, top: Size?, events: [Event], forest: Forest) -> Bool {
  if top is none and forest.arrow_parent(child) is some(parent) {
    has_parent_arrow(child, events) or forest.times[child].end == forest.times[parent].start
  } else {
    not has_parent_arrow(child, events)
  }
}

spec fn may_need_delays(time: Duration, forest: Forest) -> Bool {
  any child, times in forest.times { times.end == time and ends_as_parent_starts(child, forest) }
}

spec fn ends_as_parent_starts(child: Size, forest: Forest) -> Bool {
  child < forest.times.size
    and forest.arrow_parent(child) is some(parent)
    and forest.times[child].end == forest.times[parent].start
}

// Whether an event does what it's meant to, given the span that's innermost on its track.
spec fn is_in_place(event: Event, top: Size?, forest: Forest) -> Bool {
  match event.kind {
    :begin(span) =>
      span < forest.parents_in_lane.size and (top is none or top == forest.parents_in_lane[span])
    :end(span) => top == span
    :tail(link) => link < forest.links.size and top == forest.links[link].cause
    :head(link) => link < forest.links.size and top == forest.links[link].effect
    :parent_tail(child) => top is not none and top == forest.arrow_parent(child)
    :parent_head(child) => top == child and forest.arrow_parent(child) is not none
  }
}

spec fn is_within(child: Size, parent: Size, forest: Forest) -> Bool {
  child < forest.times.size
    and forest.parents_in_lane[child] == parent
    and forest.times[parent].start <= forest.times[child].start
    and forest.times[child].end <= forest.times[parent].end
}

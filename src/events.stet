// Lays out a recording as the events that a viewer reads, in the order that it has to read them.

part proofs/events

import ./arrows { Arrow, Point, is_attached, is_between_marks, mark_slot }
import ./delays
import ./forest { Edge, Forest, Interval }
import ./lanes { Directory }
import ./meaning { Home }
import ./order { Order, is_in_time_order, surrounds_children }
import ./ties { time_of }
import ./tracks { Place, is_innermost, is_open, is_stacked, is_top, keeps_children }
import ./viewing { innermost, open_spans, stays_unless_blocked }

pub type Kind =
  | begin(span: Size)
  | end(span: Size)
  | tail(link: Size)
  | head(link: Size)
  | parent_tail(child: Size)
  | parent_head(child: Size)

// Events are sorted by slot, and within a slot by time.
pub data Event { kind: Kind, track: Size, time: Duration, slot: Int }

// `track_lanes` has each track's lane, and `directory` has that lane's names.
pub data Layout { events: List<Event>, track_lanes: List<Size>, directory: Directory }

pub fn lay_out(forest: Forest) -> Layout {
  // Every span appears once, and at its own times.
  claim every span in 0..forest.times.size { appears_once(span, result.events) }
  claim every event in result.events { is_on_time(event, forest.times) }

  // Every span is on a track of its own lane.
  claim identical(result.directory, forest.directory)
  claim every lane in result.track_lanes { lane < forest.directory.lane_count() }
  claim every event in result.events {
    event.track < result.track_lanes.size
      and if event.kind is :begin(span) {
        forest.lanes.get(span) == result.track_lanes[event.track]
      }
  }

  // Every link has one arrow, whose tail comes before its head.
  claim every link in 0..forest.links.size { has_one_arrow(link, result.events) }
  claim has_tails_first(result.events)

  claim every j, later in result.events {
    every i in 0..j { result.events[i].time <= later.time }
  }

  claim every at, event in result.events {
    is_in_place(event, innermost(event.track, result.events, at), forest)
  }

  // A child whose times fit is inside its parent, unless another span is already.
  claim every at, event in result.events {
    every other in result.events {
      if event.kind is :begin(child)
          and other.kind is :begin(parent)
          and is_within(child, parent, forest) {
        stays_unless_blocked(parent, other.track, result.events, at)
      }
    }
  }

  order = Order.of(forest)
  (places, track_lanes) = tracks.assign(order, forest)
  routes = arrows.route(forest.links, forest, order, places)

  var events = span_events(order, places, forest)
  add_arrows(edit events, routes, places, forest, proof_only(order))
  strays = find_strays(order, places, forest)
  if not strays.is_empty() {
    add_parent_arrows(edit events, strays, order, places, forest)
  }

  // The sort is stable, so a tail stays ahead of a head that shares its slot and its time.
  spec unsorted = events
  events.sort_by(event => (event.slot, event.time))
  proof sorting_makes_layout(events, unsorted, routes, order, places, forest)
  prove every at, event in events {
    is_in_place(event, innermost(event.track, events, at), forest)
  } by {
    event_is_in_place(at, events, order, places, forest)
  }

  proof children_stay(events, order, places, forest)

  if strays.any(edge => is_backward(edge, order)) {
    parent_tracks = forest.parents.map(parent => parent.map(span => places[span].track))
    events = delays.put_tails_first(events, parent_tracks, track_lanes.size)
  }

  Layout { events, track_lanes, directory: forest.directory }
}

fn add_arrows(
  edit events: List<Event>,
  routes: [Arrow],
  places: [Place],
  forest: Forest,
  order: ProofOnly<Order>,
) {
  proved require are_routes(routes, order, places, forest)
  proved require events.size == order.marks.size, is_gathered(events, routes, order, places, forest)
  proved require every span in 0..forest.times.size { appears_once(span, events) }
  claim events.size == order.marks.size + 2 * routes.size
    and is_gathered(events, routes, order, places, forest)
  claim every span in 0..forest.times.size { appears_once(span, events) }
  claim every link in 0..forest.links.size { has_one_arrow(link, events) }

  for index, arrow in routes {
    invariant events.size == order.marks.size + 2 * index
      and is_gathered(events, routes, order, places, forest)
    invariant every span in 0..forest.times.size { appears_once(span, events) }
    invariant every link in 0..forest.links.size {
      events.count(event => event.kind == :tail(link)) == Int(link < index)
        and events.count(event => event.kind == :head(link)) == Int(link < index)
    }

    link = forest.links[index]
    events.push(arrow_event(:tail(index), places[link.cause].track, arrow.tail))
    events.push(arrow_event(:head(index), places[link.effect].track, arrow.head))
  }
}

// These come once the order and the tracks are settled, so unlike links they can't move a span.
fn add_parent_arrows(
  edit events: List<Event>,
  strays: [Edge],
  order: Order,
  places: [Place],
  forest: Forest,
) {
  routes = arrows.route(strays, forest, order, places)
  for index, edge in strays {
    events.push(
      arrow_event(:parent_tail(edge.effect), places[edge.cause].track, routes[index].tail)
    )
  }

  // The heads go last, so that one which has to wait doesn't hold up a tail in its slot.
  for index, edge in strays {
    events.push(
      arrow_event(:parent_head(edge.effect), places[edge.effect].track, routes[index].head)
    )
  }
}

// Returns an edge from its parent to each child that's to have a parent arrow.
fn find_strays(order: Order, places: [Place], forest: Forest) -> List<Edge> {
  var edges = List<Edge>()
  for child, place in places {
    parent = forest.arrow_parent(child) else continue
    edge = Edge { cause: parent, effect: child }

    // A parent that follows its child on one track can never be open with it.
    follows = is_backward(edge, order) and places[parent].track == place.track
    if place.inside is none and not follows { edges.push(edge) }
  }

  edges
}

fn is_backward(edge: Edge, order: Order) -> Bool {
  order.extents[edge.effect].end < order.extents[edge.cause].begin
}

// Returns an event for each mark.
fn span_events(order: Order, places: [Place], forest: Forest) -> List<Event> {
  proved require order.extents.size == places.size == forest.times.size
  claim every span in 0..order.extents.size { appears_once(span, result) }
  claim result.size == order.marks.size
  claim every position, event in result { is_mark(event, position, order, places, forest) }

  var events = List<Event>()
  for position, mark in order.marks {
    invariant every span, extent in order.extents {
      events.count(event => event.kind == :begin(span)) == Int(extent.begin < position)
        and events.count(event => event.kind == :end(span)) == Int(extent.end < position)
    }

    events.push(Event {
      kind: if mark.side is :begin { :begin(mark.span) } else { :end(mark.span) },
      track: places[mark.span].track,
      time: mark.time(forest.times),
      slot: mark_slot(position),
    })
  }

  events
}

fn arrow_event(kind: Kind, track: Size, point: Point) -> Event {
  Event { kind, track, time: point.time, slot: point.slot() }
}

// The names that each track is written with.
pub spec fn Layout.homes(self) -> [Home] { @track_lanes.map(lane => @directory.home(lane)) }

pub spec fn appears_once(span: Size, events: [Event]) -> Bool {
  events.count(event => event.kind == :begin(span)) == 1
    and events.count(event => event.kind == :end(span)) == 1
}

spec fn is_on_time(event: Event, times: [Interval]) -> Bool {
  match event.kind {
    :begin(span) => times.get(span)?.start == event.time
    :end(span) => times.get(span)?.end == event.time
    :tail(_) | :head(_) | :parent_tail(_) | :parent_head(_) => true
  }
}

pub spec fn has_one_arrow(link: Size, events: [Event]) -> Bool {
  events.count(event => event.kind == :tail(link)) == 1
    and events.count(event => event.kind == :head(link)) == 1
}

pub spec fn has_tails_first(events: [Event]) -> Bool {
  every j, later in events {
    every i in 0..j {
      not (later.kind is :tail(link) and events[i].kind == :head(link))
    }
  }
}

// Whether an event does what it's meant to, given the span that's innermost on its track.
spec fn is_in_place(event: Event, top: Size?, forest: Forest) -> Bool {
  match event.kind {
    :begin(span) => span < forest.parents.size and (top is none or top == forest.parents[span])
    :end(span) => top == span
    :tail(link) => link < forest.links.size and top == forest.links[link].cause
    :head(link) => link < forest.links.size and top == forest.links[link].effect
    :parent_tail(child) => top is not none and top == forest.arrow_parent(child)
    :parent_head(child) => top == child
  }
}

spec fn is_within(child: Size, parent: Size, forest: Forest) -> Bool {
  child < forest.times.size
    and forest.parents[child] == parent
    and forest.times[parent].start <= forest.times[child].start
    and forest.times[child].end <= forest.times[parent].end
}

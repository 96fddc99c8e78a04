// Makes the events of a recording's spans and arrows, and sorts them by slot and then by time.
//
// The sort is stable, so the order in which events are gathered settles their ties. That keeps a
// tail ahead of a head that shares its slot and its time.

part proofs/sorting, proofs/replay

import ./arrows { Arrow, is_attached }
import ./events { Event, Kind, head_for }
import ./forest { Edge, Forest, runs_forward }
import ./marks { time_of }
import ./occurrences {
  appears_once, has_at_most_one_parent_arrow, has_kind, has_no_repeats, has_one_arrow,
  has_tails_first,
}
import ./order { Order, surrounds_children }
import ./points { Point, mark_slot }
import ./proofs/placement {
  are_early_heads_tied, are_tracks_settled, fits_its_slot, has_each_once, is_in_place, is_mark,
  is_stacked_as_placed, is_within, marks_before, marks_passed, reads_as_placed, replays_marks,
}
import ./strays { are_strays, ends_early, stray_edge }
import ./surfaces { is_taken }
import ./tracks { Place, is_open, is_stacked, is_top, keeps_children }
import ./viewing { innermost, open_spans, stays_unless_blocked }

// Returns all the events, sorted. A parent arrow's head may be before its tail, if the two share an
// instant.
pub fn sorted_events(
  strays: [Edge],
  take order: Order,
  take places: List<Place>,
  forest: Forest,
) -> List<Event> {
  proved require are_tracks_settled(order, places, forest),
    are_strays(strays, order, places, forest)
  claim reads_as_placed(result, order, places, forest)
    and are_early_heads_tied(result, order, forest)

  edges = forest.links + strays
  routes = arrows.route(edges, order, places, forest)
  var events = gather(edges, routes, order, places, forest)

  // The sort takes the most memory, so all that it doesn't need is freed first.
  spec (gathered, given_order, given_places) = (events, order, places)
  _ = (take edges, take routes, take order, take places)
  events.sort_with(is_before)
  proof sorting_keeps_places(events, gathered, given_order, given_places, forest)
  events
}

pub fn is_before(a: Event, b: Event) -> Bool { (a.slot, a.time) < (b.slot, b.time) }

// Returns all the events, unsorted. `edges` has the links and then the strays, and `routes` has an
// arrow for each.
pub fn gather(
  edges: [Edge],
  routes: [Arrow],
  order: Order,
  places: [Place],
  forest: Forest,
) -> List<Event> {
  proved require are_tracks_settled(order, places, forest), are_edges(edges, order, places, forest)
  proved require are_routes(routes, edges, order, places, forest)
  claim are_gathered(result, order, places, forest)

  var events = span_events(order, places, forest)
  proof marks_have_both_kinds(events, order, places, forest)
  for index, edge in edges {
    invariant are_fit_to_sort(events, order, places, forest)
    invariant has_kinds_so_far(events, edges, index, forest)

    (tail, head) = kinds_of(index, edge, forest)
    events.push(arrow_event(tail, places[edge.cause].track, routes[index].tail))
    events.push(arrow_event(head, places[edge.effect].track, routes[index].head))
  }

  if edges.size > forest.links.size { put_parent_heads_last(edit events) }
  events
}

// A parent arrow's head may have to wait, and then it mustn't hold up a tail in its slot.
fn put_parent_heads_last(edit events: List<Event>) {
  proved require has_no_repeats(events), lists_tails_first(events)
  claim is_relisting(events, old events)

  heads = events.filter(event => event.kind is :parent_head(_))
  events.retain(event => event.kind is not :parent_head(_))
  events.append(heads)
}

// The kinds of the tail and the head of the edge at an index.
fn kinds_of(index: Size, edge: Edge, forest: Forest) -> (Kind, Kind) {
  if index < forest.links.size {
    (:tail(index), :head(index))
  } else {
    (:parent_tail(edge.effect), :parent_head(edge.effect))
  }
}

// Returns an event for each mark.
fn span_events(order: Order, places: [Place], forest: Forest) -> List<Event> {
  proved require order.extents.size == places.size == forest.times.size
  claim result.size == order.marks.size
  claim every position, event in result { is_mark(event, position, order, places, forest) }

  List.filled_by(order.marks.size, position => {
    mark = order.marks[position]
    Event {
      kind: if mark.side is :begin { :begin(mark.span) } else { :end(mark.span) },
      track: places[mark.span].track,
      time: mark.time(forest.times),
      slot: mark_slot(position),
    }
  })
}

fn arrow_event(kind: Kind, track: Size, point: Point) -> Event {
  Event { kind, track, time: point.time, slot: point.slot() }
}

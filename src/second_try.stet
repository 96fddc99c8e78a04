// Finishes the events of a recording in which some parent arrow's head comes before its tail.
//
// Most such instants only need a track to wait, which src/delays.stet sees to. Where that would
// leave an arrow out, the instant gets a second try, which differs in three ways:
// - Its arrows leave as early in it as they can, and arrive as late.
// - Its links' heads go last in their slots, so that they never hold up a tail.
// - A child that begins then gives up its turn on its parent's track, since no viewer shows that
//   order.
//
// Every other instant is written as it was at first. An instant that's tried again needn't be a
// tangle. It's only one if it still loses an arrow.

part proofs/second_try

import ./arrows { Arrow, arrow_between, joined_is_attached, joins }
import ./delays { Plan, are_delayed, is_left_out, is_plan }
import ./events { Event, Kind }
import ./forest { Edge, Forest }
import ./occurrences {
  has_at_most_one_parent_arrow, has_kind, has_no_repeats, has_parent_tails_first,
}
import ./order { Order }
import ./proofs/placement {
  are_early_heads_tied, are_tracks_settled, ends_as_parent_starts, has_each_once, kinds_count_once,
  may_need_delays, nothing_repeats, reads_as_placed,
}
import ./sorting {
  are_edges, are_routes, gather, is_before, is_relisting, lists_tails_first, sorted_events,
  sorting_keeps_places,
}
import ./strays { are_strays }
import ./surfaces { Surface, Surfaces }
import ./tracks { Place }

// Returns the events with every tail before its head.
pub fn delayed_events(
  strays: [Edge],
  take order: Order,
  take places: List<Place>,
  track_count: Size,
  forest: Forest,
) -> List<Event> {
  proved require are_tracks_settled(order, places, forest),
    are_strays(strays, order, places, forest)
  proved require every place in places { place.track < track_count }
  claim reads_as_placed(result, order, places, forest) and has_parent_tails_first(result)

  spec (given_order, given_places) = (order, places)
  var parent_tracks = find_parent_tracks(places, forest)
  var events = sorted_events(strays, order, places, forest)
  proof nothing_repeats(events, order, places, forest)
  var plan = delays.plan(events, parent_tracks, track_count)

  if not plan.blocked.is_empty() {
    proof blocked_are_tied(plan, events, parent_tracks, order, places, forest)
    retried = instants_to_retry(plan.blocked, forest)
    _ = (take events, take plan)
    give_up_turns(edit parent_tracks, retried, places, forest)
    events = retried_events(retried, strays, order, places, forest)
    proof nothing_repeats(events, given_order, given_places, forest)
    plan = delays.plan(events, parent_tracks, track_count)
  }

  delayed = delays.put_tails_first(events, plan, proof_only(parent_tracks))
  proof delays_keep_places(delayed, events, parent_tracks, given_order, given_places, forest)
  delayed
}

// For each child, its parent's track, on which its begin keeps its turn.
fn find_parent_tracks(places: [Place], forest: Forest) -> List<Size?> {
  proved require places.size == forest.times.size
  claim are_parent_tracks(result, places, forest)

  forest.parents_in_lane.map(parent => places[try parent].track)
}

fn instants_to_retry(blocked: Set<Size>, forest: Forest) -> Set<Duration> {
  proved require every child in blocked { ends_as_parent_starts(child, forest) }
  claim every time in result { may_need_delays(time, forest) }

  var instants = Set<Duration>()
  for child in blocked { _ = instants.add(forest.times[child].end) }
  instants
}

fn give_up_turns(
  edit parent_tracks: List<Size?>,
  retried: Set<Duration>,
  places: [Place],
  forest: Forest,
) {
  proved require are_parent_tracks(parent_tracks, places, forest)
  proved require every time in retried { may_need_delays(time, forest) }
  claim are_parent_tracks(parent_tracks, places, forest)

  for child, times in forest.times {
    if parent_tracks[child] is not none and retried.has(times.start) { parent_tracks[child] = none }
  }
}

// The events as `sorted_events` has them, but with all the room there is at the retried instants.
fn retried_events(
  retried: Set<Duration>,
  strays: [Edge],
  take order: Order,
  take places: List<Place>,
  forest: Forest,
) -> List<Event> {
  proved require are_tracks_settled(order, places, forest),
    are_strays(strays, order, places, forest)
  claim reads_as_placed(result, order, places, forest)
    and are_early_heads_tied(result, order, forest)

  edges = forest.links + strays
  routes = retried_routes(retried, edges, order, places, forest)
  var events = gather(edges, routes, order, places, forest)
  spec (given_order, given_places) = (order, places)
  _ = (take edges, take routes, take order, take places)

  put_link_heads_last(edit events, retried)
  spec gathered = events
  events.sort_with(is_before)
  proof sorting_keeps_places(events, gathered, given_order, given_places, forest)
  events
}

// Returns an arrow for each edge, which is stretched if it lies within a retried instant.
fn retried_routes(
  retried: Set<Duration>,
  edges: [Edge],
  order: Order,
  places: [Place],
  forest: Forest,
) -> List<Arrow> {
  proved require are_tracks_settled(order, places, forest), are_edges(edges, order, places, forest)
  claim are_routes(result, edges, order, places, forest)

  surfaces = Surfaces.of(order, places, forest)
  edges.map(edge => {
    (cause, effect) = (surfaces.get(edge.cause), surfaces.get(edge.effect))
    var arrow = arrow_between(cause, effect)
    if arrow.tail.time == arrow.head.time and retried.has(arrow.tail.time) {
      arrow = stretched(arrow, cause, effect)
    }

    proof joined_is_attached(arrow, edge, surfaces, order, places, forest)
    arrow
  })
}

// The same arrow, with its tail as early in its instant as it can be and its head as late. It then
// holds its two tracks up the least.
fn stretched(arrow: Arrow, cause: Surface, effect: Surface) -> Arrow {
  proved require joins(arrow, cause, effect)
  claim joins(result, cause, effect)

  Arrow {
    tail: cause.through_instant(arrow.tail, :earlier),
    head: effect.through_instant(arrow.head, :later),
  }
}

fn put_link_heads_last(edit events: List<Event>, retried: Set<Duration>) {
  proved require has_no_repeats(events), lists_tails_first(events)
  claim is_relisting(events, old events)

  heads = events.filter(event => is_retried_head(event, retried))
  events.retain(event => not is_retried_head(event, retried))
  events.append(heads)
}

fn is_retried_head(event: Event, retried: Set<Duration>) -> Bool {
  event.kind is :head(_) and retried.has(event.time)
}

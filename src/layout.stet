// Lays out a recording as the events that a viewer reads, in the order that it has to read them.

part proofs/layout

import ./events { Event }
import ./forest { Forest, Interval }
import ./lanes { Directory }
import ./meaning { Home }
import ./occurrences {
  appears_once, has_at_most_one_parent_arrow, has_one_arrow, has_parent_arrow,
  has_parent_tails_first, has_tails_first,
}
import ./order { Order }
import ./proofs/placement { is_in_place, is_within, may_need_delays, reads_as_placed }
import ./rules { arrows_avoid_children }
import ./second_try { delayed_events }
import ./sorting { sorted_events }
import ./strays { find_strays, is_backward }
import ./surfaces { is_taken }
import ./tracks { Place }
import ./viewing { has_child_at, innermost, stays_unless_blocked }

// `track_lanes` has each track's lane, and `directory` has that lane's names.
pub data Layout { events: List<Event>, track_lanes: List<Size>, directory: Directory }

pub fn lay_out(forest: Forest) -> Layout {
  // Every span appears once, and at its own times.
  claim every span in 0..forest.times.size { appears_once(span, result.events) }
  claim every event in result.events { is_on_time(event, forest.times) }

  // Every span is on a track of its own lane.
  claim identical(result.directory, forest.directory)
  claim every lane in result.track_lanes { lane < forest.directory.lane_count() }
  claim every event in result.events {
    event.track < result.track_lanes.size
      and if event.kind is :begin(span) {
        forest.lanes.get(span) == result.track_lanes[event.track]
      }
  }

  // Every link has one arrow, whose tail comes before its head.
  claim every link in 0..forest.links.size { has_one_arrow(link, result.events) }
  claim has_tails_first(result.events)
  claim arrows_avoid_children(result.events)

  claim every j, later in result.events {
    every i in 0..j { result.events[i].time <= later.time }
  }

  claim every at, event in result.events {
    is_in_place(event, innermost(event.track, result.events, at), forest)
  }

  // A child whose times fit is inside its parent, unless another span is there at that time. The
  // other is already there in the order written, too, wherever no track may have to wait.
  claim every at, event in result.events {
    every other in result.events {
      if event.kind is :begin(child)
          and other.kind is :begin(parent)
          and is_within(child, parent, forest) {
        has_child_at(event.time.micros(), parent, result.events)
          and (stays_unless_blocked(parent, other.track, result.events, at)
            or may_need_delays(event.time, forest))
      }
    }
  }

  // A child has at most one parent arrow, and has it if it's due.
  claim every child in 0..forest.times.size { has_at_most_one_parent_arrow(child, result.events) }
  claim has_parent_tails_first(result.events)
  claim every at, event in result.events {
    if event.kind is :begin(child) {
      has_due_arrow(child, innermost(event.track, result.events, at), result.events, forest)
    }
  }

  order = Order.of(forest)
  (places, track_lanes) = tracks.assign(order, forest)
  strays = find_strays(order, places, forest)
  spec (given_order, given_places) = (order, places)
  events = if strays.any(edge => is_backward(edge, order)) {
    delayed_events(strays, order, places, track_lanes.size, forest)
  } else {
    sorted_events(strays, order, places, forest)
  }

  proof viewer_finds_same_children(events, given_order, given_places, forest)
  Layout { events, track_lanes, directory: forest.directory }
}

// The names that each track is written with.
pub spec fn Layout.homes(self) -> [Home] { @track_lanes.map(lane => @directory.home(lane)) }

spec fn is_on_time(event: Event, times: [Interval]) -> Bool {
  match event.kind {
    :begin(span) => times.get(span)?.start == event.time
    :end(span) => times.get(span)?.end == event.time
    :tail(_) | :head(_) | :parent_tail(_) | :parent_head(_) => true
  }
}

// Whether a child that begins inside `top` has a parent arrow if it must, and only if it may.
spec fn has_due_arrow(child: Size, top: Size?, events: [Event], forest: Forest) -> Bool {
  if top is none and forest.arrow_parent(child) is some(parent) {
    has_parent_arrow(child, events) or forest.times[child].end == forest.times[parent].start
  } else {
    not has_parent_arrow(child, events)
  }
}

// What's known of a recording at each step from its tracks to its finished events. Only claims use
// this. In the order that they come to hold:
// - `are_tracks_settled` is of the order and the places, before there's any event.
// - `fits_its_slot` is of one event, wherever it's listed.
// - `replays_marks` is of all the events once they're sorted, and ends if a track is delayed.
// - `reads_as_placed` is of what a viewer makes of them. It follows from the last, and survives
//   delays.

import ../arrows { avoids_children, is_between_marks }
import ../events { Event, Kind }
import ../forest { Forest }
import ../marks { time_of }
import ../occurrences {
  appears_once, has_at_most_one_parent_arrow, has_kind, has_no_repeats, has_one_arrow,
  has_parent_arrow, has_tails_first,
}
import ../order { Order, has_room_for_arrows, is_in_time_order, surrounds_children }
import ../points { Direction }
import ../strays { ends_early, stray_edge }
import ../surfaces { is_taken }
import ../tracks { Place, is_innermost, is_stacked, keeps_children }
import ../viewing { innermost, stays_unless_blocked }

// Whether the order and the places are as those claim.
pub spec fn are_tracks_settled(order: Order, places: [Place], forest: Forest) -> Bool {
  order.extents.size == places.size == forest.times.size
    and is_in_time_order(order.marks, forest)
    and has_room_for_arrows(order.extents, forest.links)
    and surrounds_children(order.extents, forest)
    and is_stacked(order.extents, places, order.marks.size)
    and keeps_children(order.extents, forest.parents_in_lane, places, order.marks.size)
    and every span, place in places {
      place.inside is none or place.inside == forest.parents_in_lane[span]
    }
}

// Whether an event's time and track are right for its slot.
pub spec fn fits_its_slot(event: Event, order: Order, places: [Place], forest: Forest) -> Bool {
  match event.kind {
    :begin(_) | :end(_) => is_mark(event, marks_before(event.slot), order, places, forest)
    :tail(link) => link < forest.links.size
      and is_arrow_end(event, forest.links[link].cause, order, places, forest)
    :head(link) => link < forest.links.size
      and is_arrow_end(event, forest.links[link].effect, order, places, forest)
    :parent_tail(child) => forest.arrow_parent(child) is some(parent)
      and is_arrow_end(event, parent, order, places, forest)
    :parent_head(child) =>
      forest.arrow_parent(child) is not none and is_arrow_end(event, child, order, places, forest)
  }
}

pub spec fn is_mark(
  event: Event,
  position: Int,
  order: Order,
  places: [Place],
  forest: Forest,
) -> Bool {
  0 <= position < order.marks.size
    and order.marks[position].span < places.size
    and event.slot == position * 2 + 1
    and event.time == time_of(order.marks[position], forest)
    and event.track == places[order.marks[position].span].track
    and match event.kind {
      :begin(span) => order.marks[position].side is :begin and order.marks[position].span == span
      :end(span) => order.marks[position].side is :end and order.marks[position].span == span
      :tail(_) | :head(_) | :parent_tail(_) | :parent_head(_) => false
    }
}

spec fn is_arrow_end(
  event: Event,
  span: Size,
  order: Order,
  places: [Place],
  forest: Forest,
) -> Bool {
  direction: Direction = if event.kind is :tail(_) | :parent_tail(_) { :earlier } else { :later }
  event.slot >= 0
    and event.slot % 2 == 0
    and is_between_marks(event.time, marks_before(event.slot), order, forest)
    and is_innermost(span, marks_before(event.slot), order.extents, places)
    and event.track == places[span].track
    and avoids_children(event.time, direction, span, places, forest)
}

// Whether the events are sorted by slot, and pass each mark exactly once.
pub spec fn replays_marks(events: [Event], order: Order, places: [Place], forest: Forest) -> Bool {
  (every event in events { fits_its_slot(event, order, places, forest) })
    and (every j, later in events {
      every i in 0..j { events[i].slot <= later.slot }
    })
    and every at, event in events { marks_before(event.slot) == marks_passed(events, at) }
}

pub spec fn marks_passed(events: [Event], at: Int) -> Int {
  if 0 < at <= events.size { marks_after(events[at - 1].slot) } else { 0 }
}

// How many marks have passed just before a slot, and just after it.
pub spec fn marks_before(slot: Int) -> Int { slot / 2 }

spec fn marks_after(slot: Int) -> Int { (slot + 1) / 2 }

// Whether a viewer finds each span and arrow where it was placed.
// That's all that `lay_out` claims of them, except that parent arrows have their tails first.
pub spec fn reads_as_placed(
  events: [Event],
  order: Order,
  places: [Place],
  forest: Forest,
) -> Bool {
  order.extents.size == places.size == forest.times.size
    and has_each_once(events, order, places, forest)
    and has_tails_first(events)
    and (every event in events { fits_its_slot(event, order, places, forest) })
    and (every j, later in events {
      every i in 0..j { events[i].time <= later.time }
    })
    and is_stacked_as_placed(events, places, forest)
    and keeps_children_in(events, places, forest)
}

pub spec fn has_each_once(events: [Event], order: Order, places: [Place], forest: Forest) -> Bool {
  order.extents.size == places.size == forest.times.size
    and (every link in 0..forest.links.size { has_one_arrow(link, events) })
    and every span in 0..forest.times.size {
      appears_once(span, events)
        and has_at_most_one_parent_arrow(span, events)
        and if has_parent_arrow(span, events) {
          stray_edge(span, order, places, forest) is not none
        } else {
          stray_edge(span, order, places, forest) is none or ends_early(span, order, forest)
        }
    }
}

pub spec fn is_stacked_as_placed(events: [Event], places: [Place], forest: Forest) -> Bool {
  every at, event in events {
    top = innermost(event.track, events, at)
    is_in_place(event, top, forest)
      and if event.kind is :begin(span) { span < places.size and places[span].inside == top }
  }
}

pub spec fn keeps_children_in(events: [Event], places: [Place], forest: Forest) -> Bool {
  places.size == forest.times.size and every at, event in events {
    if event.kind is :begin(child)
        and child < places.size
        and forest.parents_in_lane[child] is some(parent)
        and is_within(child, parent, forest) {
      is_taken(forest.times[child].start.micros(), parent, places, forest)
        and (stays_unless_blocked(parent, places[parent].track, events, at)
          or may_need_delays(forest.times[child].start, forest))
    }
  }
}

// Whether an event does what it's meant to, given the span that's innermost on its track.
pub spec fn is_in_place(event: Event, top: Size?, forest: Forest) -> Bool {
  match event.kind {
    :begin(span) =>
      span < forest.parents_in_lane.size and (top is none or top == forest.parents_in_lane[span])
    :end(span) => top == span
    :tail(link) => link < forest.links.size and top == forest.links[link].cause
    :head(link) => link < forest.links.size and top == forest.links[link].effect
    :parent_tail(child) => top is not none and top == forest.arrow_parent(child)
    :parent_head(child) => top == child and forest.arrow_parent(child) is not none
  }
}

pub spec fn is_within(child: Size, parent: Size, forest: Forest) -> Bool {
  child < forest.times.size
    and forest.parents_in_lane[child] == parent
    and forest.times[parent].start <= forest.times[child].start
    and forest.times[child].end <= forest.times[parent].end
}

pub spec fn may_need_delays(time: Duration, forest: Forest) -> Bool {
  any child, times in forest.times { times.end == time and ends_as_parent_starts(child, forest) }
}

pub spec fn ends_as_parent_starts(child: Size, forest: Forest) -> Bool {
  child < forest.times.size
    and forest.arrow_parent(child) is some(parent)
    and forest.times[child].end == forest.times[parent].start
}

// Whether a parent arrow's head is only before its tail if its child ends early, at the same
// instant.
pub spec fn are_early_heads_tied(events: [Event], order: Order, forest: Forest) -> Bool {
  every j, later in events {
    every i in 0..j {
      if later.kind is :parent_tail(child) and events[i].kind == :parent_head(child) {
        events[i].time == later.time and ends_early(child, order, forest)
      }
    }
  }
}

pub proof fn nothing_repeats(events: [Event], order: Order, places: [Place], forest: Forest) {
  require reads_as_placed(events, order, places, forest)
  claim every j, later in events {
    every i in 0..j { events[i].kind != later.kind }
  } by {
    if events[i].kind == later.kind {
      repeat_counts_twice(events, i, j, later.kind)
      prove fits_its_slot(later, order, places, forest)
      match later.kind {
        :begin(span) | :end(span) => prove appears_once(span, events)
        :tail(link) | :head(link) => prove has_one_arrow(link, events)
        :parent_tail(child) | :parent_head(child) => prove has_at_most_one_parent_arrow(child, events)
      }
    }
  }
}

proof fn repeat_counts_twice(events: [Event], i: Int, j: Int, kind: Kind) {
  require 0 <= i < j < events.size, events[i].kind == kind, events[j].kind == kind
  claim events.count(event => event.kind == kind) >= 2
}

pub proof fn kinds_count_once(events: [Event]) {
  require has_no_repeats(events)
  claim every kind: Kind {
    events.count(event => event.kind == kind) == Int(has_kind(events, kind))
  }
}

// The rules in NOTES.md, as they're claimed of the events that get written for a recording. They
// use the caller's own ids and times, and nothing that the layout works out. `homes` has the names
// of each track's process and lane.

import ./events { Event }
import ./meaning { Home, has_link, home_of, is_drawn_end }
import ./occurrences {
  appears_once, has_at_most_one_parent_arrow, has_one_arrow, has_parent_arrow,
  has_parent_tails_first, has_tails_first,
}
import ./recording { Recording, Span }
import ./viewing { has_child_at, innermost, stays_unless_blocked }

pub spec fn ends_close_the_innermost(events: [Event]) -> Bool {
  every at, event in events {
    if event.kind is :end(span) { innermost(event.track, events, at) == span }
  }
}

pub spec fn spans_keep_their_times(events: [Event], recording: Recording) -> Bool {
  spans = recording.spans
  (every span in 0..spans.size { appears_once(span, events) }) and every event in events {
    match event.kind {
      :begin(span) => span < spans.size and event.time == spans[span].start
      :end(span) => span < spans.size and is_drawn_end(event.time, spans[span], recording)
      :tail(_) | :head(_) | :parent_tail(_) | :parent_head(_) => true
    }
  }
}

pub spec fn arrows_join_their_spans(events: [Event], recording: Recording) -> Bool {
  links = recording.links
  (every link in 0..links.size { has_one_arrow(link, events) })
    and has_tails_first(events)
    and every at, event in events {
      top = id_of(innermost(event.track, events, at), recording.spans)
      match event.kind {
        :tail(link) => link < links.size and top == links[link].cause
        :head(link) => link < links.size and top == links[link].effect
        :begin(_) | :end(_) | :parent_tail(_) | :parent_head(_) => true
      }
    }
}

// No child has two, and each leaves the child's parent and then reaches the child.
pub spec fn parent_arrows_join_their_spans(events: [Event], spans: [Span]) -> Bool {
  (every child in 0..spans.size { has_at_most_one_parent_arrow(child, events) })
    and has_parent_tails_first(events)
    and every at, event in events {
      top = innermost(event.track, events, at)
      match event.kind {
        :parent_tail(child) =>
          child < spans.size and id_of(top, spans) is some(id) and spans[child].parent == id
        :parent_head(child) => child < spans.size and top == child
        :begin(_) | :end(_) | :tail(_) | :head(_) => true
      }
    }
}

// An arrow's end only shares its microsecond with a child inside its span if it's at that span's
// start or end, or if children take every earlier one, for a tail, or every later one, for a head.
pub spec fn arrows_avoid_children(events: [Event]) -> Bool {
  every at, event in events {
    every first in events {
      every last in events {
        if event.kind is not :begin(_) | :end(_)
            and innermost(event.track, events, at) is some(span)
            and first.kind == :begin(span)
            and last.kind == :end(span)
            and first.time < event.time < last.time
            and has_child_at(event.time.micros(), span, events) {
          is_tail = event.kind is :tail(_) | :parent_tail(_)
          (from, to) = if is_tail { (first.time, event.time) } else { (event.time, last.time) }
          every micros in from.micros() + 1..to.micros() { has_child_at(micros, span, events) }
        }
      }
    }
  }
}

pub spec fn only_strays_have_parent_arrows(events: [Event], recording: Recording) -> Bool {
  every at, event in events {
    if event.kind is :begin(child) and has_parent_arrow(child, events) {
      recording.parent_arrows and is_stray(child, at, events, recording)
    }
  }
}

// This leaves out a child that ends as its parent starts, or earlier.
pub spec fn strays_have_parent_arrows(events: [Event], recording: Recording) -> Bool {
  every at, event in events {
    every parent in recording.spans {
      if recording.parent_arrows
          and event.kind is :begin(child)
          and is_stray(child, at, events, recording)
          and recording.spans[child].parent == parent.id
          and (any last in events { last.kind == :end(child) and parent.start < last.time }) {
        has_parent_arrow(child, events)
      }
    }
  }
}

// Whether a child that begins at an event isn't inside its parent, and has no link from it.
spec fn is_stray(child: Size, at: Int, events: [Event], recording: Recording) -> Bool {
  0 <= at < events.size
    and child < recording.spans.size
    and recording.spans[child].parent is some(parent)
    and id_of(innermost(events[at].track, events, at), recording.spans) != parent
    and not has_link(recording, parent, recording.spans[child].id)
}

pub spec fn only_parents_enclose(events: [Event], spans: [Span]) -> Bool {
  every at, event in events {
    if event.kind is :begin(span) and innermost(event.track, events, at) is some(outer) {
      span < spans.size and outer < spans.size and spans[span].parent == spans[outer].id
    }
  }
}

// A child that fits is inside its parent, unless a sibling is there at the time that it starts.
// That sibling is open in the order written too, unless tracks may have changed places for an
// arrow.
pub spec fn children_stay_when_they_fit(
  events: [Event],
  homes: [Home],
  recording: Recording,
) -> Bool {
  spans = recording.spans
  every at, event in events {
    every other in events {
      if event.kind is :begin(child)
          and other.kind is :begin(parent)
          and child < spans.size
          and parent < spans.size
          and spans[child].parent == spans[parent].id
          and homes.get(event.track) == homes.get(other.track)
          and other.time <= event.time
          and ends_no_later(child, parent, events) {
        has_child_at(event.time.micros(), parent, events)
          and (stays_unless_blocked(parent, other.track, events, at)
            or (recording.parent_arrows and child_ends_as_parent_starts(event.time, recording)))
      }
    }
  }
}

pub spec fn time_runs_forward(events: [Event]) -> Bool {
  every at in 1..events.size { events[at - 1].time <= events[at].time }
}

// Parents are held to this too, so it fixes each span's names from the top down. A track has only
// one home, so it can't hold spans of two lanes.
pub spec fn spans_are_in_their_lanes(events: [Event], homes: [Home], spans: [Span]) -> Bool {
  every event in events {
    event.track < homes.size
      and if event.kind is :begin(span) {
        span < spans.size
          and (spans[span].parent is not none or homes[event.track] == home_of(spans[span], none))
          and every other in events {
            if other.kind is :begin(parent)
                and parent < spans.size
                and spans[span].parent == spans[parent].id {
              other.track < homes.size
                and homes[event.track] == home_of(spans[span], homes[other.track])
            }
          }
      }
  }
}

spec fn child_ends_as_parent_starts(time: Duration, recording: Recording) -> Bool {
  any child in recording.spans {
    is_drawn_end(time, child, recording)
      and any parent in recording.spans { child.parent == parent.id and parent.start == time }
  }
}

spec fn ends_no_later(first: Size, second: Size, events: [Event]) -> Bool {
  any a in events {
    a.kind == :end(first) and any b in events { b.kind == :end(second) and a.time <= b.time }
  }
}

spec fn id_of(span: Size?, spans: [Span]) -> Int? {
  if span is some(index) and index < spans.size { spans[index].id } else { none }
}

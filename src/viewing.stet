// What a viewer makes of a sequence of events. Only claims use this.
//
// It reads them in order, with a stack for each track. It doesn't look at which span an end names,
// and an arrow's event names none. Each applies to the top of its track's stack.

import ./events { Event }

// The spans that are open on a track just before an event, outermost first.
pub spec fn open_spans(track: Int, events: [Event], at: Int) -> [Size] {
  decreases max(at, 0)

  if at <= 0 or at > events.size { return [] }
  open = open_spans(track, events, at - 1)
  if events[at - 1].track != track { return open }
  match events[at - 1].kind {
    :begin(span) => open + [span]
    :end(_) => open[..max(open.size - 1, 0)]
    :tail(_) | :head(_) | :parent_tail(_) | :parent_head(_) => open
  }
}

pub spec fn innermost(track: Int, events: [Event], at: Int) -> Size? {
  open = open_spans(track, events, at)
  if open.size == 0 { none } else { open[open.size - 1] }
}

// Whether a parent is open on its track at an event, and has that event directly inside it unless
// another span is already there.
pub spec fn stays_unless_blocked(parent: Size, track: Int, events: [Event], at: Int) -> Bool {
  0 <= at < events.size
    and open_spans(track, events, at).has(parent)
    and (events[at].track == track or innermost(track, events, at) != parent)
}

// Whether a child that's drawn inside a span begins, ends or is running at a microsecond.
pub spec fn has_child_at(micros: Int, span: Size, events: [Event]) -> Bool {
  any at, first in events {
    first.kind is :begin(child)
      and innermost(first.track, events, at) == span
      and first.time.micros() <= micros
      and any last in events { last.kind == :end(child) and micros <= last.time.micros() }
  }
}

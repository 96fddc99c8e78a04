// Makes room for a parent arrow whose child ends just before its parent begins, at the same
// instant.
//
// A link would get its room before tracks are chosen, and so might move a span. Here the child's
// track waits instead, until the arrow has left the parent. No track's own events change order, so
// a viewer draws the same spans, and attaches the other arrows as it would have.

import ./events { Event, Kind }
import ./ties { Wait, levels_of }

// Returns the events with each head after its tail. A parent arrow is left out if its tail in turn
// has to wait for its head. `parent_tracks` has an item for each span.
pub fn put_tails_first(events: [Event], parent_tracks: [Size?], track_count: Size) -> List<Event> {
  tails = find_tails(events)
  levels = levels_of(events.size, find_waits(events, tails, parent_tracks, track_count))

  var tangled = Set<Size>()
  for at, event in events {
    if event.kind is :parent_head(child)
        and tails.get(event.kind) is some(tail)
        and at < tail
        and levels[at] == levels[tail] {
      tangled.add(child)
    }
  }

  var sources: List<Size> = List.filled_by(events.size, at => at)
  sources.retain(at => not is_among(events[at].kind, tangled))
  sources.sort_by(at => (events[at].time, levels[at], at))
  sources.map(at => events[at])
}

// For each kind of head, the position of its tail.
fn find_tails(events: [Event]) -> Map<Kind, Size> {
  var tails = Map<Kind, Size>()
  for at, event in events {
    if event.kind is :tail(link) { tails[:head(link)] = at }
    if event.kind is :parent_tail(child) { tails[:parent_head(child)] = at }
  }

  tails
}

// An event waits for the one before it on its track, and a head for its tail. A child's begin has a
// turn on its parent's track too, so that it's never seen to pass up a free place there.
fn find_waits(
  events: [Event],
  tails: Map<Kind, Size>,
  parent_tracks: [Size?],
  track_count: Size,
) -> List<Wait> {
  var waits = List<Wait>(), latest: List<Size?> = List.filled(track_count, none)
  for at, event in events {
    if tails.get(event.kind) is some(tail) { waits.push((at, tail)) }
    take_turn(edit waits, edit latest, event.track, at)
    if event.kind is :begin(span) and parent_tracks[span] is some(track) and track != event.track {
      take_turn(edit waits, edit latest, track, at)
    }
  }

  waits
}

fn take_turn(edit waits: List<Wait>, edit latest: List<Size?>, track: Size, at: Size) {
  if replace(edit latest[track], at) is some(previous) { waits.push((at, previous)) }
}

fn is_among(kind: Kind, children: Set<Size>) -> Bool {
  match kind {
    :parent_tail(child) | :parent_head(child) => children.has(child)
    :begin(_) | :end(_) | :tail(_) | :head(_) => false
  }
}

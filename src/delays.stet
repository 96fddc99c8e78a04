// Makes room for a parent arrow whose child ends just before its parent begins, at the same
// instant.
//
// A link would get its room before tracks are chosen, and so might move a span. Here the child's
// track waits instead, until the arrow has left the parent. No track's own events change order, so
// a viewer draws the same spans, and attaches the other arrows as it would have.

part proofs/delays

import ./events { Event, Kind, head_for }
import ./occurrences { has_kind, has_no_repeats, has_parent_tails_first, has_tails_first }
import ./viewing { open_spans }
import ./wait_graph { Wait, levels_of }

// `levels` has an item for each event. `blocked` has the children whose parent arrows can't be
// drawn with the events as they are, because the tail in turn has to wait for the head.
pub data Plan { levels: List<Int>, blocked: Set<Size> }

// Works out which events have to wait. `parent_tracks` has an item for each span.
pub fn plan(events: [Event], parent_tracks: [Size?], track_count: Size) -> Plan {
  proved require are_in_range(events, parent_tracks, track_count), has_no_repeats(events)
  claim is_plan(result, events, parent_tracks)

  tails = find_tails(events)
  levels = find_levels(events, tails, parent_tracks, track_count)
  blocked = find_blocked(events, tails, levels)
  Plan { levels, blocked }
}

// Returns the events with each head after its tail, and without the blocked arrows.
pub fn put_tails_first(
  events: [Event],
  plan: Plan,
  parent_tracks: ProofOnly<List<Size?>>,
) -> List<Event> {
  proved require is_plan(plan, events, parent_tracks), can_be_delayed(events)
  claim are_delayed(result, events, parent_tracks)

  sources = in_order(events, plan.levels, plan.blocked)
  delayed = sources.map(at => events[at])
  proof sorting_delays(delayed, sources, events, plan.levels, plan.blocked, parent_tracks)
  delayed
}

// For each kind of head, the position of its tail.
fn find_tails(events: [Event]) -> Map<Kind, Size> {
  proved require has_no_repeats(events)
  claim are_tails(result, events, events.size)

  var tails = Map<Kind, Size>()
  for at, event in events {
    invariant are_tails(tails, events, at)

    if head_for(event.kind) is some(head) { tails[head] = at }
  }

  tails
}

// Returns a level for each event, which is no lower than those of the events that it waits for. So
// levels never fall along a track, and sorting by them keeps each track's order.
fn find_levels(
  events: [Event],
  tails: Map<Kind, Size>,
  parent_tracks: [Size?],
  track_count: Size,
) -> List<Int> {
  proved require are_in_range(events, parent_tracks, track_count),
    are_tails(tails, events, events.size)
  claim are_levels(result, events, parent_tracks)

  levels_of(events.size, find_waits(events, tails, parent_tracks, track_count))
}

// An event waits for the one before it on its track, and a head for its tail. A child's begin has a
// turn on its parent's track too, so that it's never seen to pass up a free place there.
fn find_waits(
  events: [Event],
  tails: Map<Kind, Size>,
  parent_tracks: [Size?],
  track_count: Size,
) -> List<Wait> {
  proved require are_in_range(events, parent_tracks, track_count),
    are_tails(tails, events, events.size)
  claim are_waits(result, events, parent_tracks, events.size)
  claim every at, event in events {
    if tails.get(event.kind) is some(tail) { result.has((at, tail)) }
  }

  var waits = List<Wait>(), latest: List<Size?> = List.filled(track_count, none)
  for at, event in events {
    invariant latest.size == track_count
      and every track, turn in latest { turn == last_turn(track, at, events, parent_tracks) }

    if tails.get(event.kind) is some(tail) { waits.push((at, tail)) }
    take_turn(edit waits, edit latest, event.track, at)
    if event.kind is :begin(span) and parent_tracks[span] is some(track) and track != event.track {
      take_turn(edit waits, edit latest, track, at)
    }
  }

  waits
}

fn take_turn(edit waits: List<Wait>, edit latest: List<Size?>, track: Size, at: Size) {
  proved require track < latest.size

  if replace(edit latest[track], at) is some(previous) { waits.push((at, previous)) }
}

// The children whose arrows' heads are before their tails, and on a cycle with them.
fn find_blocked(events: [Event], tails: Map<Kind, Size>, levels: [Int]) -> Set<Size> {
  proved require are_tails(tails, events, events.size), levels.size == events.size
  claim are_blocked(result, events, levels, events.size)

  var blocked = Set<Size>()
  for at, event in events {
    invariant are_blocked(blocked, events, levels, at)

    if event.kind is :parent_head(child)
        and tails.get(event.kind) is some(tail)
        and at < tail
        and levels[at] == levels[tail] {
      blocked.add(child)
    }
  }

  blocked
}

// Returns the positions of the events that are kept, in their new order.
fn in_order(events: [Event], levels: [Int], blocked: Set<Size>) -> List<Size> {
  proved require levels.size == events.size
  claim are_sources(result, events, levels, blocked)

  var sources = List<Size>()
  for at, event in events {
    invariant every j, source in sources {
      source < at and every i in 0..j { sources[i] < source }
    }

    if not is_among(event.kind, blocked) { sources.push(at) }
  }

  sources.sort_by_int(at => levels[at])
  sources.sort_by_int(at => events[at].time.micros())
  sources
}

fn is_among(kind: Kind, children: Set<Size>) -> Bool {
  match kind {
    :parent_tail(child) | :parent_head(child) => children.has(child)
    :begin(_) | :end(_) | :tail(_) | :head(_) => false
  }
}

pub spec fn is_plan(plan: Plan, events: [Event], parent_tracks: [Size?]) -> Bool {
  are_levels(plan.levels, events, parent_tracks)
    and are_blocked(plan.blocked, events, plan.levels, events.size)
}

// Whether the events are in time order, and the only heads that are early are parent arrows',
// within an instant.
pub spec fn can_be_delayed(events: [Event]) -> Bool {
  has_no_repeats(events) and has_tails_first(events) and every j, later in events {
    every i in 0..j {
      events[i].time <= later.time
        and if head_for(later.kind) == events[i].kind { events[i].time == later.time }
    }
  }
}

// Whether each event finds the same spans open as it did, and all that's lost is parent arrows
// whose heads were early.
pub spec fn are_delayed(delayed: [Event], events: [Event], parent_tracks: [Size?]) -> Bool {
  has_no_repeats(delayed)
    and has_tails_first(delayed)
    and has_parent_tails_first(delayed)
    and (every j, later in delayed {
      every i in 0..j { delayed[i].time <= later.time }
    })
    and (every at, event in delayed {
      any source, original in events {
        original == event and every track: Size {
          if has_turn(event, track, parent_tracks) {
            open_spans(track, delayed, at) == open_spans(track, events, source)
          }
        }
      }
    })
    and every event in events {
      has_kind(delayed, event.kind) or is_left_out(event.kind, delayed, events)
    }
}

pub spec fn is_left_out(kind: Kind, delayed: [Event], events: [Event]) -> Bool {
  kind is :parent_tail(child) | :parent_head(child)
    and not has_kind(delayed, :parent_tail(child))
    and not has_kind(delayed, :parent_head(child))
    and any j, tail in events {
      tail.kind == :parent_tail(child) and any i in 0..j { events[i].kind == :parent_head(child) }
    }
}

pub spec fn has_turn(event: Event, track: Int, parent_tracks: [Size?]) -> Bool {
  event.track == track
    or (event.kind is :begin(span)
      and span < parent_tracks.size
      and parent_tracks[span] is some(other)
      and other == track)
}

// A rule that accepted anything would be proved too, so these try each one on events that break it.

import ./events { Kind }
import ./samples { link, named, span }

// Each event is a kind, a track and a time.
fn sequence(rows: [(Kind, Size, Int)]) -> List<Event> {
  rows.map(((kind, track, time)) => Event { kind, track, time: time * 1us, slot: 0 })
}

fn family() -> Recording {
  Recording { spans: [span(10, 0, none), span(20, 1, 2, 10)], links: [link(10, 20)] }
}

// Homes for two tracks. The first is the default one.
fn homes(process: Str = "main", lane: Str = "main") -> List<Home> {
  [Home { process: "main", lane: "main" }, Home { process, lane }]
}

fn good() -> List<Event> {
  sequence([
    (:begin(0), 0, 0),
    (:tail(0), 0, 1),
    (:begin(1), 0, 1),
    (:head(0), 0, 1),
    (:end(1), 0, 2),
    (:end(0), 0, 2),
  ])
}

fn swapped(a: Size, b: Size) -> List<Event> {
  var events = good()
  events.swap(a, b)
  events
}

test "a good sequence keeps every rule" {
  claim ends_close_the_innermost(good()) and time_runs_forward(good())
  claim spans_keep_their_times(good(), family()) and arrows_join_their_spans(good(), family())
  claim only_parents_enclose(good(), family().spans)
  claim children_stay_when_they_fit(good(), homes(), family())
  claim spans_are_in_their_lanes(good(), homes(), family().spans)
}

test "events that are out of order break the rules" {
  claim not ends_close_the_innermost(swapped(4, 5))
  claim not arrows_join_their_spans(swapped(1, 2), family())
  claim not arrows_join_their_spans(swapped(3, 4), family())
  claim not only_parents_enclose(swapped(0, 2), family().spans)
  claim not time_runs_forward(swapped(3, 4))
}

test "an event that's lost, repeated or late breaks the rules" {
  at = each(0..6)
  var lost = good(), repeated = good()
  repeated.insert(at, lost.remove(at))
  claim every events in [lost, repeated] {
    not (spans_keep_their_times(events, family()) and arrows_join_their_spans(events, family()))
  }

  var late = good()
  late[5].time = 3us
  claim not spans_keep_their_times(late, family())
}

// A span from 0 to 9, with a child from `start` to `end`, and one end of an arrow at the child's
// end.
fn with_arrow_end(kind: Kind, start: Int, end: Int) -> List<Event> {
  sequence([
    (:begin(0), 0, 0),
    (:begin(1), 0, start),
    (:end(1), 0, end),
    (kind, 0, end),
    (:end(0), 0, 9),
  ])
}

test "an arrow's end at a child's microsecond breaks the rules, unless it has nowhere to go" {
  claim not arrows_avoid_children(with_arrow_end(:tail(0), 2, 8))
  claim not arrows_avoid_children(with_arrow_end(:parent_head(0), 1, 7))
  claim arrows_avoid_children(with_arrow_end(:parent_tail(0), 1, 7))
  claim arrows_avoid_children(with_arrow_end(:head(0), 2, 8))
  claim arrows_avoid_children(with_arrow_end(:tail(0), 2, 9))
}

// The child is on the second track.
fn moved() -> List<Event> {
  var events = good()
  for at in 2..=4 { events[at].track = 1 }
  events
}

test "a child that moves away for no reason breaks the rules" {
  claim ends_close_the_innermost(moved())
  claim not children_stay_when_they_fit(moved(), homes(), family())
  claim not children_stay_when_they_fit(moved(), homes(), unlinked_family())
}

test "a child on a track of the wrong process or lane breaks the rules" {
  claim not spans_are_in_their_lanes(moved(), homes(process: "db"), family().spans)
  claim not spans_are_in_their_lanes(moved(), homes(lane: "io"), family().spans)

  spans = [span(10, 0, none), named(span(20, 1, 2, 10), lane: "io")]
  claim not spans_are_in_their_lanes(good(), homes(lane: "io"), spans)
  claim spans_are_in_their_lanes(moved(), homes(lane: "io"), spans)
  claim children_stay_when_they_fit(moved(), homes(lane: "io"), Recording { spans })
}

// The family's events, with a parent arrow in place of the link's.
fn with_parent_arrow(take events: List<Event>) -> List<Event> {
  for edit event in events {
    if event.kind is :tail(_) { event.kind = :parent_tail(1) }
    if event.kind is :head(_) { event.kind = :parent_head(1) }
  }

  events
}

fn unlinked_family() -> Recording { Recording { spans: family().spans, parent_arrows: true } }

test "a child that has moved may have a parent arrow" {
  events = with_parent_arrow(moved())
  claim parent_arrows_join_their_spans(events, family().spans)
  claim only_strays_have_parent_arrows(events, unlinked_family())
  claim strays_have_parent_arrows(events, unlinked_family())
}

test "a parent arrow breaks the rules if it isn't called for, or is missing" {
  events = with_parent_arrow(moved())
  claim not only_strays_have_parent_arrows(with_parent_arrow(good()), unlinked_family())
  claim not only_strays_have_parent_arrows(events, Recording { spans: family().spans })
  claim not only_strays_have_parent_arrows(events, Recording { ..family(), parent_arrows: true })
  claim not strays_have_parent_arrows(moved(), unlinked_family())
}

test "a parent arrow breaks the rules if it's repeated, incomplete, backward or on the wrong span" {
  events = with_parent_arrow(moved())
  var twice = copy events, headless = copy events, backward = copy events
  twice.insert(3, events[3])
  twice.insert(1, events[1])
  _ = headless.remove(3)
  backward.insert(3, backward.remove(1))

  // Each of these has one end on the other end's span.
  var from_child = copy events, to_parent = copy events
  from_child.swap(1, 2)
  from_child[2].track = 1
  to_parent[3].track = 0
  claim every broken in [twice, headless, backward, from_child, to_parent] {
    not parent_arrows_join_their_spans(broken, family().spans)
  }
}

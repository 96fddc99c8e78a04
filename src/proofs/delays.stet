part of delays

spec fn are_in_range(events: [Event], parent_tracks: [Size?], track_count: Int) -> Bool {
  (every event in events {
    event.track < track_count and if event.kind is :begin(span) { span < parent_tracks.size }
  })
    and every parent_track in parent_tracks {
      if parent_track is some(track) { track < track_count }
    }
}

spec fn are_tails(tails: Map<Kind, Size>, events: [Event], done: Int) -> Bool {
  done <= events.size
    and (every at in 0..done {
      if head_for(events[at].kind) is some(head) { tails.get(head) == at }
    })
    and every head: Kind {
      if tails.get(head) is some(at) { at < done and head_for(events[at].kind) == head }
    }
}

// The latest event before another that has a turn on a track.
spec fn last_turn(track: Int, at: Int, events: [Event], parent_tracks: [Size?]) -> Int? {
  decreases max(at, 0)
  claim if result is some(turn) {
    0 <= turn < at and turn < events.size and has_turn(events[turn], track, parent_tracks)
  }

  claim if at <= events.size {
    every i in 0..at {
      if has_turn(events[i], track, parent_tracks) { result is some(turn) and i <= turn }
    }
  }

  if at <= 0 or at > events.size { return none }
  if has_turn(events[at - 1], track, parent_tracks) { return at - 1 }
  last_turn(track, at - 1, events, parent_tracks)
}

spec fn are_waits(waits: [Wait], events: [Event], parent_tracks: [Size?], done: Int) -> Bool {
  done <= events.size
    and (every wait in waits { 0 <= wait.0 < events.size and 0 <= wait.1 < events.size })
    and every at in 0..done {
      every track: Size {
        if has_turn(events[at], track, parent_tracks)
            and last_turn(track, at, events, parent_tracks) is some(previous) {
          any wait in waits { wait.0 == at and wait.1 == previous }
        }
      }
    }
}

spec fn are_levels(levels: [Int], events: [Event], parent_tracks: [Size?]) -> Bool {
  levels.size == events.size and every j, later in events {
    every i, other in events {
      (if head_for(other.kind) == later.kind { levels[i] <= levels[j] }) and every track: Size {
        if i < j
            and has_turn(other, track, parent_tracks)
            and has_turn(later, track, parent_tracks) {
          levels[i] <= levels[j]
        }
      }
    }
  }
}

spec fn are_blocked(blocked: Set<Size>, events: [Event], levels: [Int], done: Int) -> Bool {
  done <= events.size == levels.size and every child: Size {
    blocked.has(child) == any i in 0..done {
      events[i].kind == :parent_head(child) and any j in i + 1..events.size {
        events[j].kind == :parent_tail(child) and levels[i] == levels[j]
      }
    }
  }
}

spec fn are_sources(sources: [Size], events: [Event], levels: [Int], blocked: Set<Size>) -> Bool {
  levels.size == events.size
    and (every at in sources { at < events.size })
    and (every at, event in events { sources.has(at) == not is_among(event.kind, blocked) })
    and every j, b in sources {
      every a in sources[..j] {
        (events[a].time, levels[a], a) < (events[b].time, levels[b], b)
      }
    }
}

// Whether every begin and end is kept, and events that have a turn on one track keep their order.
spec fn keeps_turns(
  delayed: [Event],
  sources: [Size],
  events: [Event],
  parent_tracks: [Size?],
) -> Bool {
  delayed.size == sources.size
    and (every at, source in sources { source < events.size and delayed[at] == events[source] })
    and (every source, event in events {
      if event.kind is :begin(_) | :end(_) { sources.has(source) }
    })
    and every j, later in delayed {
      every i in 0..j {
        every track: Size {
          if has_turn(delayed[i], track, parent_tracks) and has_turn(later, track, parent_tracks) {
            sources[i] < sources[j]
          }
        }
      }
    }
}

// Two points in the two orders find the same spans open, if the same begins and ends are before
// them.
proof fn stacks_agree(
  track: Size,
  at: Int,
  source: Int,
  delayed: [Event],
  sources: [Size],
  events: [Event],
  parent_tracks: [Size?],
) {
  require keeps_turns(delayed, sources, events, parent_tracks)
  require 0 <= at <= delayed.size, 0 <= source <= events.size
  require every i, event in delayed {
    if is_mark_on(track, event) { (i < at) == (sources[i] < source) }
  }

  decreases at + source
  claim open_spans(track, delayed, at) == open_spans(track, events, source)

  if at > 0 and not is_mark_on(track, delayed[at - 1]) {
    stacks_agree(track, at - 1, source, delayed, sources, events, parent_tracks)
  } else if source > 0 and not is_mark_on(track, events[source - 1]) {
    stacks_agree(track, at, source - 1, delayed, sources, events, parent_tracks)
  } else if at > 0 or source > 0 {
    stacks_agree(track, at - 1, source - 1, delayed, sources, events, parent_tracks)
  }
}

spec fn is_mark_on(track: Size, event: Event) -> Bool {
  event.track == track and event.kind is :begin(_) | :end(_)
}

proof fn sorting_delays(
  delayed: [Event],
  sources: [Size],
  events: [Event],
  levels: [Int],
  blocked: Set<Size>,
  parent_tracks: [Size?],
) {
  require can_be_delayed(events), are_levels(levels, events, parent_tracks)
  require are_blocked(blocked, events, levels, events.size),
    are_sources(sources, events, levels, blocked)
  require delayed.size == sources.size,
    every at, source in sources { delayed[at] == events[source] }
  claim are_delayed(delayed, events, parent_tracks)

  prove keeps_turns(delayed, sources, events, parent_tracks)
  prove every at, event in delayed {
    every track: Size {
      if has_turn(event, track, parent_tracks) {
        open_spans(track, delayed, at) == open_spans(track, events, sources[at])
      }
    }
  } by {
    stacks_agree(track, at, sources[at], delayed, sources, events, parent_tracks)
  }
}

// Keeps a link from costing a lane a track.
//
// That's only at stake where an effect ends at the instant that its cause starts. The cause has to
// begin first, so the link pulls that begin forward, ahead of ends that would have freed a track
// for it. There are three remedies:
// - For a link within a lane, `held_open` finds the spans that can't end before the cause begins.
//   The preferred order ends those last, so the lane's other ends are over before the pull. A wait
//   wouldn't do here, since siblings end in turn.
// - For a link between lanes, `outermost_turns` has the spans with no parent in the cause's lane
//   take turns, as siblings always do. The cause then pulls those ahead of it along.
// - For either kind, a track may also be held by a span that doesn't take turns with the cause,
//   such as a late child or one that lost its place. `Queues` finds that span as the order is made,
//   and the cause waits for its end if no other wait is the worse for it.
//
// They don't cover tangled links. Nor do they cover every link within a lane: one may still cost a
// track if a tied sibling is listed ahead of its cause, or if its cause's parent has no length.

import ../forest { Forest }
import ../marks { Mark, has_every_mark }
import ../wait_graph { Wait }
import ./room { Room }
import ./waits { add_if_tied, is_tied }

// The lanes and instants at which a cause has to begin before an effect in another lane can end.
pub type Pulls = Set<(Size, Duration)>

// For each span, whether it can't end until a cause in its own lane has begun. That goes for an
// effect that ends as its cause starts, and for the ancestors that share its end.
pub fn held_open(forest: Forest) -> List<Bool> {
  claim result.size == forest.times.size

  var is_held = List.filled(forest.times.size, false)
  for link in forest.links {
    if forest.lanes[link.cause] != forest.lanes[link.effect] { continue }

    time = forest.times[link.cause].start
    var next: Size? = link.effect
    while next is some(span) and forest.times[span].end == time and not is_held[span] {
      decreases is_held.count(held => not held)

      is_held[span] = true
      next = forest.parents_in_lane[span]
    }
  }

  is_held
}

pub fn pulls_across_lanes(forest: Forest) -> Pulls {
  var pulls = Set<(Size, Duration)>()
  for link in forest.links {
    (lane, start) = (forest.lanes[link.cause], forest.times[link.cause].start)
    if lane != forest.lanes[link.effect] and start == forest.times[link.effect].end {
      pulls.add((lane, start))
    }
  }

  pulls
}

// Keeps the marks of a lane's outermost spans in their preferred order, wherever it's pulled.
pub fn outermost_turns(forest: Forest, preferred: [Mark], pulls: Pulls) -> List<Wait> {
  proved require has_every_mark(preferred, forest)
  claim every wait in result { is_tied(wait, forest) }

  if pulls.is_empty() { return [] }

  var waits = List<Wait>(), latest: List<Mark?> = List.filled(forest.directory.lane_count(), none)
  for mark in preferred {
    if forest.parents_in_lane[mark.span] is none
        and is_pulled(mark, pulls, forest)
        and replace(edit latest[forest.lanes[mark.span]], mark) is some(previous) {
      add_if_tied(edit waits, forest, previous, mark)
    }
  }

  waits
}

fn is_pulled(mark: Mark, pulls: Pulls, forest: Forest) -> Bool {
  proved require mark.span < forest.times.size

  pulls.has((forest.lanes[mark.span], mark.time(forest.times)))
}

// A lane's spans, in the order that they'd prefer to end. The first few are out of the way.
data Queue { spans: List<Size> = [], passed: Size = 0 }

// `ahead` has, for each span, how many of its lane's spans would prefer to end before it begins.
pub type Queues { lanes: List<Queue>, ahead: List<Size>, pulls: Pulls }
  claim every queue in @lanes {
    every span in queue.spans { span < @ahead.size }
  }

pub fn Queues.new(forest: Forest, preferred: [Mark], take pulls: Pulls) -> Queues {
  proved require every mark in preferred { mark.span < forest.times.size }
  claim result.is_for(forest)

  var lanes = List.filled(forest.directory.lane_count(), Queue {})
  var ahead: List<Size> = List.filled(forest.times.size, 0)
  for mark in preferred {
    edit queue = lanes[forest.lanes[mark.span]]
    match mark.side {
      :begin => ahead[mark.span] = queue.spans.size
      :end => queue.spans.push(mark.span)
    }
  }

  Queues { lanes, ahead, pulls }
}

// The end that a begin should wait for to reuse a track, if a link may have pulled it forward.
// `due` is the mark whose turn it is in the preferred order. If that's an end, only a link can have
// led from it to a span that needs a track. A span that's inside its parent has no track of its
// own, so it neither waits nor is waited for.
pub fn Queues.wait_for_free_track(
  edit self,
  mark: Mark,
  due: Mark,
  room: Room,
  forest: Forest,
) -> Mark? {
  proved require @is_for(forest), mark.span < forest.times.size == room.span_count()
  claim @is_for(forest) and if result is some(other) { other.span < forest.times.size }

  if mark.side is :end { return none }
  if due.side is :begin and not is_pulled(mark, @pulls, forest) { return none }
  if not room.needs_track(mark.span, forest) { return none }

  edit queue = @lanes[forest.lanes[mark.span]]
  while queue.passed < @ahead[mark.span] and queue.spans.get(queue.passed) is some(span) {
    decreases queue.spans.size - queue.passed

    if room.needs_track(span, forest) { return Mark { span, side: :end } }
    queue.passed += 1
  }

  none
}

pub spec fn Queues.is_for(self, forest: Forest) -> Bool {
  @lanes.size == forest.directory.lane_count() and @ahead.size == forest.times.size
}

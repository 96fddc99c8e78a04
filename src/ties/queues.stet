// Keeps a link from costing a lane a track. A link may pull a begin forward, ahead of ends that
// would have freed a track for it, so this says which of those it should wait for.

import ../forest { Forest }
import ../marks { Mark }
import ./room { Room }

// A lane's spans, in the order that they'd prefer to end. The first few are out of the way.
data Queue { spans: List<Size> = [], passed: Size = 0 }

// `ahead` has, for each span, how many of its lane's spans would prefer to end before it begins.
pub type Queues { lanes: List<Queue>, ahead: List<Size> }
  claim every queue in @lanes {
    every span in queue.spans { span < @ahead.size }
  }

pub fn Queues.new(forest: Forest, preferred: [Mark]) -> Queues {
  proved require every mark in preferred { mark.span < forest.times.size }
  claim result.is_for(forest)

  var lanes = List.filled(forest.directory.lane_count(), Queue {})
  var ahead: List<Size> = List.filled(forest.times.size, 0)
  for mark in preferred {
    edit queue = lanes[forest.lanes[mark.span]]
    match mark.side {
      :begin => ahead[mark.span] = queue.spans.size
      :end => queue.spans.push(mark.span)
    }
  }

  Queues { lanes, ahead }
}

// The end that should come before a mark. A span that's inside its parent has no track of its own,
// so it neither waits nor is waited for.
pub fn Queues.awaited_by(edit self, mark: Mark, room: Room, forest: Forest) -> Mark? {
  proved require @is_for(forest), mark.span < forest.times.size == room.span_count()
  claim @is_for(forest) and if result is some(other) { other.span < forest.times.size }

  if mark.side is :end or not room.needs_track(mark.span, forest) { return none }
  edit queue = @lanes[forest.lanes[mark.span]]
  while queue.passed < @ahead[mark.span] and queue.spans.get(queue.passed) is some(span) {
    decreases queue.spans.size - queue.passed

    if room.needs_track(span, forest) { return Mark { span, side: :end } }
    queue.passed += 1
  }

  none
}

pub spec fn Queues.is_for(self, forest: Forest) -> Bool {
  @lanes.size == forest.directory.lane_count() and @ahead.size == forest.times.size
}

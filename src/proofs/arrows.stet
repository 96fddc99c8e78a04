part of arrows

// Whether a viewer would draw this arrow from an edge's cause to its effect, if its tail is first.
pub spec fn is_attached(
  arrow: Arrow,
  edge: Edge,
  order: Order,
  places: [Place],
  forest: Forest,
) -> Bool {
  is_innermost(edge.cause, arrow.tail.passed, order.extents, places)
    and is_innermost(edge.effect, arrow.head.passed, order.extents, places)
    and is_between_marks(arrow.tail.time, arrow.tail.passed, order, forest)
    and is_between_marks(arrow.head.time, arrow.head.passed, order, forest)
    and avoids_children(arrow.tail.time, :earlier, edge.cause, places, forest)
    and avoids_children(arrow.head.time, :later, edge.effect, places, forest)
    and if order.extents[edge.cause].begin < order.extents[edge.effect].end {
      arrow.tail.key() <= arrow.head.key()
    } else {
      arrow.tail.time == arrow.head.time
    }
}

// Whether an arrow's end is at a time that no child takes, or is at its span's start or end, or has
// only children beyond it.
pub spec fn avoids_children(
  time: Duration,
  direction: Direction,
  span: Size,
  places: [Place],
  forest: Forest,
) -> Bool {
  times = forest.times.get(span) else return false
  if times.start < time < times.end and is_taken(time.micros(), span, places, forest) {
    every micros: Int {
      if is_beyond(micros, time, direction, times.start, times.end) {
        is_taken(micros, span, places, forest)
      }
    }
  } else {
    true
  }
}

// Whether a time is no earlier than the last mark that has passed, and no later than the next.
pub spec fn is_between_marks(time: Duration, passed: Int, order: Order, forest: Forest) -> Bool {
  0 < passed < order.marks.size
    and time_of(order.marks[passed - 1], forest) <= time <= time_of(order.marks[passed], forest)
}

// Whether an arrow's ends are on two surfaces and clear of their children, with the tail first if
// the two spans are ever open in that order.
pub spec fn joins(arrow: Arrow, cause: Surface, effect: Surface) -> Bool {
  cause.has(arrow.tail)
    and effect.has(arrow.head)
    and cause.is_clear(arrow.tail.time, :earlier)
    and effect.is_clear(arrow.head.time, :later)
    and if cause.extent.begin < effect.extent.end {
      arrow.tail.key() <= arrow.head.key()
    } else {
      arrow.tail.time == arrow.head.time
    }
}

pub proof fn joined_is_attached(
  arrow: Arrow,
  edge: Edge,
  surfaces: Surfaces,
  order: Order,
  places: [Place],
  forest: Forest,
) {
  require surfaces.are_for(order, places, forest), max(edge.cause, edge.effect) < places.size
  require joins(arrow, surfaces.get(edge.cause), surfaces.get(edge.effect))
  claim is_attached(arrow, edge, order, places, forest)

  exposed_is_innermost(edge.cause, arrow.tail.passed, surfaces, order, places, forest)
  exposed_is_innermost(edge.effect, arrow.head.passed, surfaces, order, places, forest)
  covered_is_taken(edge.cause, surfaces, order, places, forest)
  covered_is_taken(edge.effect, surfaces, order, places, forest)
}

// Chooses where each arrow's two events go among the marks, and at what times.
//
// An arrow's event doesn't name its span. A viewer attaches it to whichever span is innermost on
// its track, so it has to come while its own span is open and no child is covering it. Some viewers
// judge that by the order of events and others by time alone, so it suits both where it can.

import ./forest { Edge, Forest, Interval, runs_forward }
import ./order { Extent, Order, is_in_time_order }
import ./rows { are_apart, is_in_row, is_taken, row_at, rows_of }
import ./marks { time_of }
import ./tracks { Place, is_innermost, is_open, is_stacked }

// Just before or just after the mark at a position.
data Anchor { position: Size, is_after: Bool }

pub type Direction = earlier | later

// One end of an arrow, which comes once this many marks have passed.
pub data Point { passed: Size, time: Duration }
pub data Arrow { tail: Point, head: Point }

// Returns an arrow for each link. If an effect has ended by the time that its cause begins, the
// head is before the tail, and the caller has to put that right. An arrow that lies within one of
// the `crowded` instants is stretched.
pub fn route(
  links: [Edge],
  crowded: Set<Duration>,
  forest: Forest,
  order: Order,
  places: [Place],
) -> List<Arrow> {
  proved require is_stacked(order.extents, places, order.marks.size)
  proved require order.extents.size == forest.times.size, is_in_time_order(order.marks, forest)
  proved require every link in links { runs_forward(link, forest.times) }
  claim result.size == links.size
  claim every index, link in links { is_attached(result[index], link, order, places, forest) }

  covers = find_covers(order, places)
  prove every span, extent in order.extents {
    every passed: Size {
      if is_exposed(passed, extent, covers[span]) {
        is_innermost(span, passed, order.extents, places)
      }
    }
  } by {
    exposed_is_innermost(order, places, covers, span, passed)
  }

  clock = order.marks.map(mark => mark.time(forest.times))
  rows = rows_of(order, places, forest)
  links.map(link => {
    (cause, effect) = (order.extents[link.cause], order.extents[link.effect])
    arrow = if cause.begin < effect.end {
      Arrow { tail, head } = route_link(link, order.extents, covers, clock)
      Arrow {
        tail: past_row(tail, :earlier, cause, covers[link.cause], rows[link.cause], clock),
        head: past_row(head, :later, effect, covers[link.effect], rows[link.effect], clock),
      }
    } else {
      // They only share an instant, and these places leave the least to put right.
      Arrow { tail: after(cause.begin).point(clock), head: before(effect.end).point(clock) }
    }

    if arrow.tail.time != arrow.head.time or not crowded.has(arrow.tail.time) { return arrow }
    Arrow {
      tail: stretched(arrow.tail, :earlier, cause, covers[link.cause], clock),
      head: stretched(arrow.head, :later, effect, covers[link.effect], clock),
    }
  })
}

// For each span, the extents of those that are directly inside it, in order.
fn find_covers(order: Order, places: [Place]) -> List<List<Extent>> {
  proved require is_stacked(order.extents, places, order.marks.size)
  claim lists_covers(result, order.extents, places, order.marks.size)
  claim every outer, list in result {
    every cover in list {
      any child, place in places { place.inside == outer and cover == order.extents[child] }
    }
  }

  var covers = List.filled(places.size, List<Extent>())
  for position, mark in order.marks {
    invariant lists_covers(covers, order.extents, places, position)
    invariant every outer, list in covers {
      every cover in list {
        cover.end < position
          and places[order.marks[cover.end].span].inside == outer
          and cover == order.extents[order.marks[cover.end].span]
      }
    }

    if mark.side is :end and places[mark.span].inside is some(outer) {
      covers[outer].push(order.extents[mark.span])
    }
  }

  covers
}

// `clock` has the time of each mark.
fn route_link(link: Edge, extents: [Extent], covers: [List<Extent>], clock: [Duration]) -> Arrow {
  proved require can_route(link, extents, covers, clock)
  claim is_exposed(result.tail.passed, extents[link.cause], covers[link.cause])
  claim is_exposed(result.head.passed, extents[link.effect], covers[link.effect])
  claim is_timely(result.tail, clock) and is_timely(result.head, clock)
  claim result.tail.key() <= result.head.key()

  (from, to) = choose_anchors(link, extents, covers, clock)
  head = clear_of(to, extents[link.effect], covers[link.effect], clock) else to.point(clock)
  if clear_of(from, extents[link.cause], covers[link.cause], clock) is some(tail)
      and tail.key() <= head.key() {
    return Arrow { tail, head }
  }

  Arrow { tail: from.point(clock), head }
}

// Returns the tail's anchor, and then the head's. It chooses by times and not by positions, which
// depend on how tied spans were listed.
fn choose_anchors(
  link: Edge,
  extents: [Extent],
  covers: [List<Extent>],
  clock: [Duration],
) -> (Anchor, Anchor) {
  proved require can_route(link, extents, covers, clock)
  claim is_exposed(result.0.marks_passed(), extents[link.cause], covers[link.cause])
  claim is_exposed(result.1.marks_passed(), extents[link.effect], covers[link.effect])
  claim result.0.position <= result.1.position and result.1.is_after

  cause = extents[link.cause]
  effect = extents[link.effect]

  // The cause set the effect going, so the arrow points at where the effect begins.
  if clock[cause.begin] < clock[effect.begin] {
    return (latest_exposed(covers[link.cause], min(cause.end, effect.begin)), after(effect.begin))
  }

  // The effect was already running, as when it waits for the cause's result.
  if clock[effect.begin] < clock[cause.begin] and clock[cause.end] < clock[effect.end] {
    return (before(cause.end), earliest_exposed(covers[link.effect], cause.end))
  }

  // They start together, or the effect doesn't outlast the cause.
  (after(cause.begin), earliest_exposed(covers[link.effect], max(cause.begin, effect.begin)))
}

// The point a microsecond from an anchor's mark, if a span has that time to itself. At the mark's
// own time, a viewer that goes by time alone may take a child or a neighbor, or miss the span.
fn clear_of(anchor: Anchor, extent: Extent, covers: [Extent], clock: [Duration]) -> Point? {
  proved require anchor.position < clock.size, extent.end < clock.size
  proved require is_rising(clock), are_in_turn(covers, extent)
  claim if result is some(point) {
    is_exposed(point.passed, extent, covers)
      and is_timely(point, clock)
      and (not anchor.is_after or clock[anchor.position] < point.time)
  }

  own_point(
    clock[anchor.position] + if anchor.is_after { 1us } else { -1us },
    extent,
    covers,
    clock,
  )
}

// Moves a point that shares its microsecond with a child to the nearest one, in a direction, that
// its span has to itself. It stays if there's none, or if it's at that span's start or end.
fn past_row(
  point: Point,
  direction: Direction,
  extent: Extent,
  covers: [Extent],
  rows: [Interval],
  clock: [Duration],
) -> Point {
  proved require extent.end < clock.size, is_rising(clock), are_in_turn(covers, extent)
  proved require are_apart(rows), is_exposed(point.passed, extent, covers), is_timely(point, clock)
  proved require every cover in covers {
    every micros: Int {
      if clock[cover.begin].micros() <= micros <= clock[cover.end].micros() {
        is_in_row(micros, rows)
      }
    }
  }

  claim is_exposed(result.passed, extent, covers) and is_timely(result, clock)
  claim if direction is :earlier {
    result.key() <= point.key()
  } else {
    point.key() <= result.key()
  }

  claim if clock[extent.begin] < result.time < clock[extent.end]
      and is_in_row(result.time.micros(), rows) {
    every micros: Int {
      if is_beyond(micros, result.time, direction, clock[extent.begin], clock[extent.end]) {
        is_in_row(micros, rows)
      }
    }
  }

  if point.time == clock[extent.begin] or point.time == clock[extent.end] { return point }
  row = row_at(point.time, rows) else return point
  time = if direction is :earlier { row.start - 1us } else { row.end + 1us }
  own_point(time, extent, covers, clock) else point
}

// Moves a point as far through its own instant as it can go and still attach to its span. A tail
// that leaves first and a head that arrives last hold their tracks up the least.
fn stretched(
  point: Point,
  direction: Direction,
  extent: Extent,
  covers: [Extent],
  clock: [Duration],
) -> Point {
  proved require extent.end < clock.size, is_rising(clock), are_in_turn(covers, extent)
  proved require is_exposed(point.passed, extent, covers), is_timely(point, clock)
  claim is_exposed(result.passed, extent, covers) and is_timely(result, clock)
  claim result.time == point.time
  claim if direction is :earlier {
    result.passed <= point.passed
  } else {
    point.passed <= result.passed
  }

  time = point.time
  anchor = match direction {
    :earlier =>
      earliest_exposed(covers, max(clock.partition_point(other => other < time) - 1, extent.begin))
    :later => latest_exposed(covers, min(clock.partition_point(other => other <= time), extent.end))
  }

  Point { passed: anchor.marks_passed(), time }
}

// The point at a time, if a span has that time to itself.
fn own_point(time: Duration, extent: Extent, covers: [Extent], clock: [Duration]) -> Point? {
  proved require extent.end < clock.size, is_rising(clock), are_in_turn(covers, extent)
  claim if result is some(point) {
    point.time == time
      and clock[extent.begin] < time < clock[extent.end]
      and is_exposed(point.passed, extent, covers)
      and is_timely(point, clock)
  }

  claim if result is none and clock[extent.begin] < time < clock[extent.end] {
    any cover in covers { clock[cover.begin] <= time <= clock[cover.end] }
  }

  if not (clock[extent.begin] < time < clock[extent.end]) { return none }

  passed = clock.partition_point(other => other < time)
  if next_to_end(covers, passed) is some(cover) and clock[cover.begin] <= time { return none }
  Point { passed, time }
}

// The point before a mark, or before the child that covers that point.
fn latest_exposed(covers: [Extent], position: Size) -> Anchor {
  before(cover_at(covers, before(position))?.begin else position)
}

// The point after a mark, or after the child that covers that point.
fn earliest_exposed(covers: [Extent], position: Size) -> Anchor {
  after(cover_at(covers, after(position))?.end else position)
}

fn cover_at(covers: [Extent], anchor: Anchor) -> Extent? {
  passed = anchor.marks_passed()
  cover = try next_to_end(covers, passed)
  if cover.begin < passed { cover } else { none }
}

fn next_to_end(covers: [Extent], passed: Int) -> Extent? {
  covers.get(covers.partition_point(extent => extent.end < passed))
}

// Marks have the odd slots in the output, and arrows share the even ones between them.
pub fn mark_slot(position: Size) -> Int { position * 2 + 1 }
pub fn Point.slot(self) -> Int { @passed * 2 }

// The order in which points are written.
pub fn Point.key(self) -> (Int, Duration) { (@slot(), @time) }

// The point at the same time as the anchor's mark.
fn Anchor.point(self, clock: [Duration]) -> Point {
  proved require @position < clock.size

  Point { passed: @marks_passed(), time: clock[@position] }
}

fn Anchor.marks_passed(self) -> Int { @position + Int(@is_after) }
fn before(position: Size) -> Anchor { Anchor { position, is_after: false } }
fn after(position: Size) -> Anchor { Anchor { position, is_after: true } }

// Whether a viewer would draw this arrow from the link's cause to its effect, if its tail is first.
pub spec fn is_attached(
  arrow: Arrow,
  link: Edge,
  order: Order,
  places: [Place],
  forest: Forest,
) -> Bool {
  is_innermost(link.cause, arrow.tail.passed, order.extents, places)
    and is_innermost(link.effect, arrow.head.passed, order.extents, places)
    and is_between_marks(arrow.tail.time, arrow.tail.passed, order, forest)
    and is_between_marks(arrow.head.time, arrow.head.passed, order, forest)
    and avoids_children(arrow.tail.time, :earlier, link.cause, places, forest)
    and avoids_children(arrow.head.time, :later, link.effect, places, forest)
    and if order.extents[link.cause].begin < order.extents[link.effect].end {
      arrow.tail.key() <= arrow.head.key()
    } else {
      arrow.tail.time == arrow.head.time
    }
}

// Whether an arrow's end is at a time that no child takes, or is at its span's start or end, or has
// only children beyond it.
pub spec fn avoids_children(
  time: Duration,
  direction: Direction,
  span: Size,
  places: [Place],
  forest: Forest,
) -> Bool {
  times = forest.times.get(span) else return false
  if times.start < time < times.end and is_taken(time.micros(), span, places, forest) {
    every micros: Int {
      if is_beyond(micros, time, direction, times.start, times.end) {
        is_taken(micros, span, places, forest)
      }
    }
  } else {
    true
  }
}

// Whether a microsecond is between a time and its span's start or end, whichever is that way.
spec fn is_beyond(
  micros: Int,
  time: Duration,
  direction: Direction,
  start: Duration,
  end: Duration,
) -> Bool {
  match direction {
    :earlier => start.micros() < micros < time.micros()
    :later => time.micros() < micros < end.micros()
  }
}

// Whether a time is no earlier than the last mark that has passed, and no later than the next.
pub spec fn is_between_marks(time: Duration, passed: Int, order: Order, forest: Forest) -> Bool {
  0 < passed < order.marks.size
    and time_of(order.marks[passed - 1], forest) <= time <= time_of(order.marks[passed], forest)
}

spec fn can_route(
  link: Edge,
  extents: [Extent],
  covers: [List<Extent>],
  clock: [Duration],
) -> Bool {
  max(link.cause, link.effect) < extents.size == covers.size
    and extents[link.cause].begin < extents[link.effect].end
    and is_rising(clock)
    and every span, extent in extents {
      extent.end < clock.size and are_in_turn(covers[span], extent)
    }
}

spec fn is_timely(point: Point, clock: [Duration]) -> Bool {
  0 < point.passed < clock.size and clock[point.passed - 1] <= point.time <= clock[point.passed]
}

spec fn is_rising(clock: [Duration]) -> Bool {
  every j, later in clock {
    every i in 0..j { clock[i] <= later }
  }
}

// Whether a span is open at a point, and none of its covers is.
spec fn is_exposed(passed: Int, extent: Extent, covers: [Extent]) -> Bool {
  is_open(extent, passed) and every cover in covers { not is_open(cover, passed) }
}

// Whether the covers lie within an extent, one after another.
spec fn are_in_turn(covers: [Extent], extent: Extent) -> Bool {
  extent.begin < extent.end and every j, cover in covers {
    extent.begin < cover.begin < cover.end < extent.end
      and every i in 0..j { covers[i].end < cover.begin }
  }
}

// Whether each span that has ended is among the covers of the one that it's directly inside.
spec fn lists_covers(
  covers: [List<Extent>],
  extents: [Extent],
  places: [Place],
  passed: Int,
) -> Bool {
  covers.size == extents.size == places.size
    and (every span, extent in extents { are_in_turn(covers[span], extent) })
    and every span, extent in extents {
      if extent.end < passed and places[span].inside is some(outer) {
        outer < covers.size and covers[outer].has(extent)
      }
    }
}

// A span that's open anywhere inside another is under one of that other's covers.
proof fn is_covered(
  order: Order,
  places: [Place],
  covers: [List<Extent>],
  outer: Int,
  inner: Int,
  passed: Int,
) {
  require is_stacked(order.extents, places, order.marks.size)
  require lists_covers(covers, order.extents, places, order.marks.size)
  require 0 <= outer < places.size,
    0 <= inner < places.size,
    places[outer].track == places[inner].track
  require is_open(order.extents[outer], passed), is_open(order.extents[inner], passed)
  require order.extents[outer].begin < order.extents[inner].begin
  decreases order.extents[inner].begin
  claim any cover in covers[outer] { is_open(cover, passed) }

  if places[inner].inside is some(middle) and middle != outer {
    is_covered(order, places, covers, outer, middle, passed)
  }
}

proof fn exposed_is_innermost(
  order: Order,
  places: [Place],
  covers: [List<Extent>],
  span: Int,
  passed: Int,
) {
  require is_stacked(order.extents, places, order.marks.size)
  require lists_covers(covers, order.extents, places, order.marks.size)
  require 0 <= span < places.size, is_exposed(passed, order.extents[span], covers[span])
  claim is_innermost(span, passed, order.extents, places)

  prove every other, extent in order.extents {
    if places[other].track == places[span].track
        and is_open(extent, passed)
        and order.extents[span].begin < extent.begin {
      false
    }
  } by {
    is_covered(order, places, covers, span, other, passed)
  }
}

// Finds the points at which an arrow can attach to a span. That's its surface: wherever it's open,
// and no child that's drawn inside it is covering it.

part proofs/surfaces

import ./forest { Forest, Interval }
import ./marks { time_of }
import ./order { Extent, Order, is_in_time_order }
import ./points { Anchor, Direction, Point, after, before }
import ./tracks { Place, is_innermost, is_open, is_stacked }

// A child that's drawn directly inside a span. Children with no free microsecond between them make
// a row, and `row_start` lets an arrow's end get past any number of them in one search.
data Cover { extent: Extent, row_start: Duration }

// `covers` has a list for each span, and `clock` has the time of each mark.
pub type Surfaces { extents: [Extent], covers: List<List<Cover>>, clock: List<Duration> }
  claim @extents.size == @covers.size and is_rising(@clock)
  claim every span, extent in @extents { are_covers(@covers[span], extent, @clock) }

// One span's part of that.
pub type Surface { pub readonly extent: Extent, covers: [Cover], pub readonly clock: [Duration] }
  claim is_rising(@clock) and are_covers(@covers, @extent, @clock)

pub fn Surfaces.of(order: Order, places: [Place], forest: Forest) -> Surfaces {
  from order
  proved require is_stacked(order.extents, places, order.marks.size)
  proved require order.extents.size == forest.times.size, is_in_time_order(order.marks, forest)
  claim result.are_for(order, places, forest)

  clock = order.marks.map(mark => mark.time(forest.times))
  covers = find_covers(order, places, clock)
  Surfaces { extents: order.extents, covers, clock }
}

pub fn Surfaces.get(self, span: Size) -> Surface {
  proved require span < @extents.size

  Surface { extent: @extents[span], covers: @covers[span], clock: @clock }
}

// Returns each span's covers, in order.
fn find_covers(order: Order, places: [Place], clock: [Duration]) -> List<List<Cover>> {
  proved require is_stacked(order.extents, places, order.marks.size)
  proved require clock.size == order.marks.size, is_rising(clock)
  claim lists_covers(result, order.extents, places, order.marks.size)
  claim lists_only_covers(result, order.extents, places)
  claim every span, extent in order.extents { are_covers(result[span], extent, clock) }

  var covers = List.filled(places.size, List<Cover>())
  for position, mark in order.marks {
    // Each child is listed as it ends.
    invariant lists_covers(covers, order.extents, places, position)
    invariant every span, extent in order.extents { are_covers(covers[span], extent, clock) }
    invariant every outer, list in covers {
      every cover in list {
        cover.extent.end < position
          and places[order.marks[cover.extent.end].span].inside == outer
          and cover.extent == order.extents[order.marks[cover.extent.end].span]
      }
    }

    if mark.side is :end and places[mark.span].inside is some(outer) {
      add_cover(edit covers[outer], order.extents[mark.span], clock)
    }
  }

  covers
}

fn add_cover(edit covers: List<Cover>, child: Extent, clock: [Duration]) {
  proved require child.begin < child.end < clock.size, is_rising(clock)
  proved require are_in_rows(covers, clock),
    every j, cover in covers {
      cover.extent.end < child.begin
        and every i in 0..j { covers[i].extent.end < cover.extent.begin }
    }

  claim covers.size == old covers.size + 1 and covers[covers.size - 1].extent == child
  claim every at, cover in old covers { covers[at] == cover }
  claim are_in_rows(covers, clock)

  var row_start = clock[child.begin]
  if covers.last() is some(last) and row_start <= clock[last.extent.end] + 1us {
    row_start = last.row_start
  }

  covers.push(Cover { extent: child, row_start })
}

pub fn Surface.start(self) -> Duration { @clock[@extent.begin] }
pub fn Surface.end(self) -> Duration { @clock[@extent.end] }

// Just before a mark, or before the child that covers that point.
pub fn Surface.latest_before(self, position: Size) -> Anchor {
  claim result.position <= position and not result.is_after
  claim if @extent.begin < position <= @extent.end { @is_exposed(result.marks_passed()) }

  before(@cover_at(before(position))?.begin else position)
}

// Just after a mark, or after the child that covers that point.
pub fn Surface.earliest_after(self, position: Size) -> Anchor {
  claim position <= result.position and result.is_after
  claim if @extent.begin <= position < @extent.end { @is_exposed(result.marks_passed()) }

  after(@cover_at(after(position))?.end else position)
}

// The point at the same time as an anchor's mark.
pub fn Surface.point_at(self, anchor: Anchor) -> Point {
  proved require @is_exposed(anchor.marks_passed())

  Point { passed: anchor.marks_passed(), time: @clock[anchor.position] }
}

// The point a microsecond from an anchor's mark, if the span has that time to itself. At the mark's
// own time, a viewer that goes by time alone may take a child or a neighbor, or miss the span.
pub fn Surface.point_beside(self, anchor: Anchor) -> Point? {
  proved require anchor.position < @clock.size
  claim if result is some(point) {
    @has(point) and (not anchor.is_after or @clock[anchor.position] < point.time)
  }

  @own_point(@clock[anchor.position] + if anchor.is_after { 1us } else { -1us })
}

// Moves a point that shares its microsecond with a child to the nearest one, in a direction, that
// the span has to itself. It stays if there's none, or if it's at the span's start or end.
pub fn Surface.past_children(self, point: Point, direction: Direction) -> Point {
  proved require @has(point)
  claim @has(result) and @is_clear(result.time, direction)
  claim if direction is :earlier {
    result.key() <= point.key()
  } else {
    point.key() <= result.key()
  }

  if point.time == @start() or point.time == @end() { return point }
  row = @row_at(point.time) else return point
  @own_point(if direction is :earlier { row.start - 1us } else { row.end + 1us }) else point
}

// Moves a point as far through its own instant as it can go and still attach to the span.
pub fn Surface.through_instant(self, point: Point, direction: Direction) -> Point {
  proved require @has(point)
  claim @has(result) and result.time == point.time
  claim if direction is :earlier {
    result.passed <= point.passed
  } else {
    point.passed <= result.passed
  }

  time = point.time
  anchor = match direction {
    :earlier =>
      @earliest_after(max(@clock.partition_point(other => other < time) - 1, @extent.begin))
    :later => @latest_before(min(@clock.partition_point(other => other <= time), @extent.end))
  }

  Point { passed: anchor.marks_passed(), time }
}

// The point at a time, if the span has that time to itself.
fn Surface.own_point(self, time: Duration) -> Point? {
  claim (result is not none) == (@start() < time < @end() and not @is_covered_at(time.micros()))
  claim if result is some(point) { point.time == time and @has(point) }

  if not (@start() < time < @end()) { return none }

  passed = @clock.partition_point(other => other < time)
  if @next_to_end(passed) is some(child) and @clock[child.begin] <= time { return none }
  Point { passed, time }
}

// The times of the row of children that takes a time, if one does.
fn Surface.row_at(self, time: Duration) -> Interval? {
  claim (result is not none) == @is_covered_at(time.micros())
  claim if result is some(row) {
    row.start <= time <= row.end
      and (every micros: Int {
        if is_during(micros, row) { @is_covered_at(micros) }
      })
      and not @is_covered_at(row.start.micros() - 1)
      and not @is_covered_at(row.end.micros() + 1)
  }

  // Of the children whose rows have started, the last one ends its row.
  last = try @covers.get(@covers.partition_point(cover => cover.row_start <= time) - 1)
  end = @clock[last.extent.end]
  if time <= end { Interval { start: last.row_start, end } } else { none }
}

fn Surface.cover_at(self, anchor: Anchor) -> Extent? {
  passed = anchor.marks_passed()
  child = try @next_to_end(passed)
  if child.begin < passed { child } else { none }
}

fn Surface.next_to_end(self, passed: Int) -> Extent? {
  @covers.get(@covers.partition_point(cover => cover.extent.end < passed))?.extent
}

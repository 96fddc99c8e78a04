part of surfaces

// Whether the span is open at a point, and none of its covers is.
pub spec fn Surface.is_exposed(self, passed: Int) -> Bool {
  is_open(@extent, passed) and every cover in @covers { not is_open(cover.extent, passed) }
}

// Whether the span is exposed at a point, and the point's time is between the marks around it.
pub spec fn Surface.has(self, point: Point) -> Bool {
  @is_exposed(point.passed) and @clock[point.passed - 1] <= point.time <= @clock[point.passed]
}

pub spec fn Surface.is_covered_at(self, micros: Int) -> Bool {
  has_cover_at(micros, @covers, @clock)
}

// Whether no cover takes a time, or it's the span's start or end, or has only covers beyond it.
pub spec fn Surface.is_clear(self, time: Duration, direction: Direction) -> Bool {
  if @start() < time < @end() and @is_covered_at(time.micros()) {
    every micros: Int {
      if is_beyond(micros, time, direction, @start(), @end()) { @is_covered_at(micros) }
    }
  } else {
    true
  }
}

pub spec fn Surfaces.are_for(self, order: Order, places: [Place], forest: Forest) -> Bool {
  @extents == order.extents
    and order.extents.size == forest.times.size
    and @clock.size == order.marks.size
    and (every position, mark in order.marks { @clock[position] == time_of(mark, forest) })
    and is_stacked(order.extents, places, order.marks.size)
    and lists_covers(@covers, order.extents, places, order.marks.size)
    and lists_only_covers(@covers, order.extents, places)
}

spec fn has_cover_at(micros: Int, covers: [Cover], clock: [Duration]) -> Bool {
  any cover in covers {
    cover.extent.begin < cover.extent.end < clock.size
      and clock[cover.extent.begin].micros() <= micros <= clock[cover.extent.end].micros()
  }
}

spec fn is_rising(clock: [Duration]) -> Bool {
  every j, later in clock {
    every i in 0..j { clock[i] <= later }
  }
}

spec fn are_covers(covers: [Cover], extent: Extent, clock: [Duration]) -> Bool {
  extent.end < clock.size and are_in_turn(covers, extent) and are_in_rows(covers, clock)
}

// Whether the covers lie within an extent, one after another.
spec fn are_in_turn(covers: [Cover], extent: Extent) -> Bool {
  extent.begin < extent.end and every j, cover in covers {
    extent.begin < cover.extent.begin < cover.extent.end < extent.end
      and every i in 0..j { covers[i].extent.end < cover.extent.begin }
  }
}

// Whether covers take every microsecond of a row, and there's a free one between it and the next.
spec fn are_in_rows(covers: [Cover], clock: [Duration]) -> Bool {
  (every cover in covers { cover.extent.begin < cover.extent.end < clock.size })
    and every j, cover in covers {
      cover.row_start <= clock[cover.extent.begin]
        and (every micros: Int {
          if cover.row_start.micros() <= micros <= clock[cover.extent.end].micros() {
            has_cover_at(micros, covers, clock)
          }
        })
        and every i in 0..j {
          covers[i].row_start == cover.row_start
            or clock[covers[i].extent.end].micros() + 1 < cover.row_start.micros()
        }
    }
}

// Whether each span that has ended is among the covers of the one that it's directly inside.
spec fn lists_covers(
  covers: [List<Cover>],
  extents: [Extent],
  places: [Place],
  passed: Int,
) -> Bool {
  covers.size == extents.size == places.size and every span, extent in extents {
    if extent.end < passed and places[span].inside is some(outer) {
      outer < covers.size and any cover in covers[outer] { cover.extent == extent }
    }
  }
}

spec fn lists_only_covers(covers: [List<Cover>], extents: [Extent], places: [Place]) -> Bool {
  extents.size == places.size and every outer, list in covers {
    every cover in list {
      any child, place in places { place.inside == outer and cover.extent == extents[child] }
    }
  }
}

// Whether a child that's drawn inside a span begins, ends or is running at a microsecond.
pub spec fn is_taken(micros: Int, span: Int, places: [Place], forest: Forest) -> Bool {
  places.size == forest.times.size and any child, place in places {
    place.inside is some(outer) and outer == span and is_during(micros, forest.times[child])
  }
}

spec fn is_during(micros: Int, times: Interval) -> Bool {
  times.start.micros() <= micros <= times.end.micros()
}

// Whether a microsecond is between a time and its span's start or end, whichever is that way.
pub spec fn is_beyond(
  micros: Int,
  time: Duration,
  direction: Direction,
  start: Duration,
  end: Duration,
) -> Bool {
  match direction {
    :earlier => start.micros() < micros < time.micros()
    :later => time.micros() < micros < end.micros()
  }
}

// A span that's open anywhere inside another is under one of that other's covers.
proof fn is_under_cover(
  order: Order,
  places: [Place],
  covers: [List<Cover>],
  outer: Int,
  inner: Int,
  passed: Int,
) {
  require is_stacked(order.extents, places, order.marks.size)
  require lists_covers(covers, order.extents, places, order.marks.size)
  require 0 <= outer < places.size,
    0 <= inner < places.size,
    places[outer].track == places[inner].track
  require is_open(order.extents[outer], passed), is_open(order.extents[inner], passed)
  require order.extents[outer].begin < order.extents[inner].begin
  decreases order.extents[inner].begin
  claim any cover in covers[outer] { is_open(cover.extent, passed) }

  if places[inner].inside is some(middle) and middle != outer {
    is_under_cover(order, places, covers, outer, middle, passed)
  }
}

pub proof fn exposed_is_innermost(
  span: Size,
  passed: Int,
  surfaces: Surfaces,
  order: Order,
  places: [Place],
  forest: Forest,
) {
  require surfaces.are_for(order, places, forest), span < places.size
  require surfaces.get(span).is_exposed(passed)
  claim is_innermost(span, passed, order.extents, places)

  prove every other, extent in order.extents {
    if places[other].track == places[span].track
        and is_open(extent, passed)
        and order.extents[span].begin < extent.begin {
      false
    }
  } by {
    is_under_cover(order, places, surfaces.covers, span, other, passed)
  }
}

pub proof fn covered_is_taken(
  span: Size,
  surfaces: Surfaces,
  order: Order,
  places: [Place],
  forest: Forest,
) {
  require surfaces.are_for(order, places, forest), span < places.size
  claim every micros: Int {
    surfaces.get(span).is_covered_at(micros) == is_taken(micros, span, places, forest)
  }
}

// Chooses where each arrow's two events go among the marks.
//
// An arrow's event doesn't name its span. A viewer attaches it to whichever span is innermost on
// its track, so it has to come while its own span is open and no child is covering it.

import ./forest { Edge, Forest, Interval }
import ./order { Extent, Order, has_room_for_arrows }
import ./tracks { Place, is_innermost, is_open, is_stacked }

// A point just before or just after the mark at a position, and at the same time as that mark.
pub data Anchor { position: Size, is_after: Bool }
pub data Arrow { tail: Anchor, head: Anchor }

// Returns an arrow for each link.
pub fn route(forest: Forest, order: Order, places: [Place]) -> List<Arrow> {
  proved require is_stacked(order.extents, places, order.marks.size)
  proved require order.extents.size == forest.times.size
  proved require has_room_for_arrows(order.extents, forest.links)
  claim result.size == forest.links.size
  claim every index, link in forest.links {
    is_attached(result[index], link, order.extents, places)
  }

  covers = find_covers(order, places)
  prove every span, extent in order.extents {
    every anchor: Anchor {
      if is_exposed(anchor, extent, covers[span]) {
        is_innermost(span, anchor.marks_passed(), order.extents, places)
      }
    }
  } by {
    exposed_is_innermost(order, places, covers, span, anchor)
  }

  forest.links.map(link => route_link(link, forest.times, order.extents, covers))
}

// For each span, the extents of those that are directly inside it, in order.
fn find_covers(order: Order, places: [Place]) -> List<List<Extent>> {
  proved require is_stacked(order.extents, places, order.marks.size)
  claim lists_covers(result, order.extents, places, order.marks.size)

  var covers = List.filled(places.size, List<Extent>())
  for position, mark in order.marks {
    invariant lists_covers(covers, order.extents, places, position)
    invariant every outer, list in covers {
      every cover in list {
        cover.end < position
          and places[order.marks[cover.end].span].inside == outer
          and cover == order.extents[order.marks[cover.end].span]
      }
    }

    if mark.side is :end and places[mark.span].inside is some(outer) {
      covers[outer].push(order.extents[mark.span])
    }
  }

  covers
}

fn route_link(link: Edge, times: [Interval], extents: [Extent], covers: [List<Extent>]) -> Arrow {
  proved require link.cause < extents.size, link.effect < extents.size
  proved require covers.size == times.size == extents.size
  proved require extents[link.cause].begin < extents[link.effect].end
  proved require every span, extent in extents { are_in_turn(covers[span], extent) }
  claim is_exposed(result.tail, extents[link.cause], covers[link.cause])
  claim is_exposed(result.head, extents[link.effect], covers[link.effect])
  claim result.tail.slot() <= result.head.slot()

  cause = extents[link.cause]
  effect = extents[link.effect]

  // The cause set the effect going, so the arrow points at where the effect begins.
  if cause.begin < effect.begin {
    tail = latest_exposed(covers[link.cause], min(cause.end, effect.begin))
    return Arrow { tail, head: after(effect.begin) }
  }

  // The effect was already running, as when it waits for the cause's result.
  if times[link.effect].start < times[link.cause].start and cause.end < effect.end {
    return Arrow { tail: before(cause.end), head: earliest_exposed(covers[link.effect], cause.end) }
  }

  // They start together, or the effect is over before the cause is.
  Arrow { tail: after(cause.begin), head: earliest_exposed(covers[link.effect], cause.begin) }
}

// The point before a mark, or before the child that covers that point.
fn latest_exposed(covers: [Extent], position: Size) -> Anchor {
  before(cover_at(covers, before(position))?.begin else position)
}

// The point after a mark, or after the child that covers that point.
fn earliest_exposed(covers: [Extent], position: Size) -> Anchor {
  after(cover_at(covers, after(position))?.end else position)
}

fn cover_at(covers: [Extent], anchor: Anchor) -> Extent? {
  passed = anchor.marks_passed()
  cover = try covers.get(covers.partition_point(extent => extent.end < passed))
  if cover.begin < passed { cover } else { none }
}

// Each mark has three slots in the output: its own, and one on each side for arrows.
pub fn mark_slot(position: Size) -> Int { position * 3 }

pub fn Anchor.slot(self) -> Int {
  mark_slot(@position) + if @is_after { 1 } else { -1 }
}

pub fn Anchor.marks_passed(self) -> Int { @position + Int(@is_after) }
fn before(position: Size) -> Anchor { Anchor { position, is_after: false } }
fn after(position: Size) -> Anchor { Anchor { position, is_after: true } }

// Whether a viewer would draw this arrow from the link's cause to its effect.
pub spec fn is_attached(arrow: Arrow, link: Edge, extents: [Extent], places: [Place]) -> Bool {
  is_innermost(link.cause, arrow.tail.marks_passed(), extents, places)
    and is_innermost(link.effect, arrow.head.marks_passed(), extents, places)
    and arrow.tail.slot() <= arrow.head.slot()
}

// Whether a span is open at a point, and none of its covers is.
spec fn is_exposed(anchor: Anchor, extent: Extent, covers: [Extent]) -> Bool {
  is_open(extent, anchor.marks_passed())
    and every cover in covers { not is_open(cover, anchor.marks_passed()) }
}

// Whether the covers lie within an extent, one after another.
spec fn are_in_turn(covers: [Extent], extent: Extent) -> Bool {
  extent.begin < extent.end and every j, cover in covers {
    extent.begin < cover.begin < cover.end < extent.end
      and every i in 0..j { covers[i].end < cover.begin }
  }
}

// Whether each span that has ended is among the covers of the one that it's directly inside.
spec fn lists_covers(
  covers: [List<Extent>],
  extents: [Extent],
  places: [Place],
  passed: Int,
) -> Bool {
  covers.size == extents.size == places.size
    and (every span, extent in extents { are_in_turn(covers[span], extent) })
    and every span, extent in extents {
      if extent.end < passed and places[span].inside is some(outer) {
        outer < covers.size and covers[outer].has(extent)
      }
    }
}

// A span that's open anywhere inside another is under one of that other's covers.
proof fn is_covered(
  order: Order,
  places: [Place],
  covers: [List<Extent>],
  outer: Int,
  inner: Int,
  passed: Int,
) {
  require is_stacked(order.extents, places, order.marks.size)
  require lists_covers(covers, order.extents, places, order.marks.size)
  require 0 <= outer < places.size,
    0 <= inner < places.size,
    places[outer].track == places[inner].track
  require is_open(order.extents[outer], passed), is_open(order.extents[inner], passed)
  require order.extents[outer].begin < order.extents[inner].begin
  decreases order.extents[inner].begin
  claim any cover in covers[outer] { is_open(cover, passed) }

  if places[inner].inside is some(middle) and middle != outer {
    is_covered(order, places, covers, outer, middle, passed)
  }
}

proof fn exposed_is_innermost(
  order: Order,
  places: [Place],
  covers: [List<Extent>],
  span: Int,
  anchor: Anchor,
) {
  require is_stacked(order.extents, places, order.marks.size)
  require lists_covers(covers, order.extents, places, order.marks.size)
  require 0 <= span < places.size, is_exposed(anchor, order.extents[span], covers[span])
  claim is_innermost(span, anchor.marks_passed(), order.extents, places)

  passed = anchor.marks_passed()
  prove every other, extent in order.extents {
    if places[other].track == places[span].track
        and is_open(extent, passed)
        and order.extents[span].begin < extent.begin {
      false
    }
  } by {
    is_covered(order, places, covers, span, other, passed)
  }
}

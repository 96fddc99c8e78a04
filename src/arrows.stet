// Chooses where each arrow's two events go among the marks.
//
// An arrow's event doesn't name its span. A viewer attaches it to whichever span is innermost on
// its track, so it has to come while its own span is open and no child is covering it.

import ./forest { Edge, Forest, Interval }
import ./order { Extent, Order }
import ./tracks { Place }

// A point just before or just after the mark at a position, and at the same time as that mark.
pub data Anchor { position: Size, is_after: Bool }
pub data Arrow { tail: Anchor, head: Anchor }

// Returns an arrow for each link.
pub fn route(forest: Forest, order: Order, places: [Place]) -> List<Arrow> {
  covers = find_covers(order, places)
  forest.links.map(link => route_link(link, forest.times, order.extents, covers))
}

// For each span, the extents of those that are directly inside it, in order.
fn find_covers(order: Order, places: [Place]) -> List<List<Extent>> {
  var covers = List.filled(places.size, List<Extent>())
  for mark in order.marks {
    if mark.side is :end and places[mark.span].inside is some(outer) {
      covers[outer].push(order.extents[mark.span])
    }
  }

  covers
}

fn route_link(link: Edge, times: [Interval], extents: [Extent], covers: [List<Extent>]) -> Arrow {
  cause = extents[link.cause]
  effect = extents[link.effect]

  // The cause set the effect going, so the arrow points at where the effect begins.
  if cause.begin < effect.begin {
    tail = latest_exposed(covers[link.cause], min(cause.end, effect.begin))
    return Arrow { tail, head: after(effect.begin) }
  }

  // The effect was already running, as when it waits for the cause's result.
  if times[link.effect].start < times[link.cause].start and cause.end < effect.end {
    return Arrow { tail: before(cause.end), head: earliest_exposed(covers[link.effect], cause.end) }
  }

  // They start together, or the effect is over before the cause is.
  Arrow { tail: after(cause.begin), head: earliest_exposed(covers[link.effect], cause.begin) }
}

// The point before a mark, or before the child that covers that point.
fn latest_exposed(covers: [Extent], position: Size) -> Anchor {
  before(cover_at(covers, before(position))?.begin else position)
}

// The point after a mark, or after the child that covers that point.
fn earliest_exposed(covers: [Extent], position: Size) -> Anchor {
  after(cover_at(covers, after(position))?.end else position)
}

fn cover_at(covers: [Extent], anchor: Anchor) -> Extent? {
  passed = anchor.marks_passed()
  cover = try covers.get(covers.partition_point(extent => extent.end < passed))
  if cover.begin < passed { cover } else { none }
}

fn Anchor.marks_passed(self) -> Int { @position + Int(@is_after) }
fn before(position: Size) -> Anchor { Anchor { position, is_after: false } }
fn after(position: Size) -> Anchor { Anchor { position, is_after: true } }

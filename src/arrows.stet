// Chooses where each arrow's two events go among the marks, and at what times. An arrow follows an
// edge, from its cause to its effect. That may be a link, or lead from a parent to its child.
//
// An arrow's event doesn't name its span. A viewer attaches it to whichever span is innermost on
// its track, so it has to come while its own span is open and no child is covering it. Some viewers
// judge that by the order of events and others by time alone, so it suits both where it can.

part proofs/arrows

import ./forest { Edge, Forest, runs_forward }
import ./marks { time_of }
import ./order { Order, is_in_time_order }
import ./points { Anchor, Direction, Point, after, before }
import ./surfaces { Surface, Surfaces, covered_is_taken, exposed_is_innermost, is_beyond, is_taken }
import ./tracks { Place, is_innermost, is_stacked }

pub data Arrow { tail: Point, head: Point }

// Returns an arrow for each edge.
pub fn route(edges: [Edge], order: Order, places: [Place], forest: Forest) -> List<Arrow> {
  proved require is_stacked(order.extents, places, order.marks.size)
  proved require order.extents.size == forest.times.size, is_in_time_order(order.marks, forest)
  proved require every edge in edges { runs_forward(edge, forest.times) }
  claim result.size == edges.size
  claim every index, edge in edges { is_attached(result[index], edge, order, places, forest) }

  surfaces = Surfaces.of(order, places, forest)
  edges.map(edge => {
    arrow = arrow_between(surfaces.get(edge.cause), surfaces.get(edge.effect))
    proof joined_is_attached(arrow, edge, surfaces, order, places, forest)
    arrow
  })
}

// If the effect has ended by the time that its cause begins, the head is before the tail, and the
// caller has to put that right.
pub fn arrow_between(cause: Surface, effect: Surface) -> Arrow {
  proved require cause.clock == effect.clock, cause.start() <= effect.end()
  claim joins(result, cause, effect)

  if effect.extent.end <= cause.extent.begin {
    // They only share an instant, and these places leave the least to put right.
    tail = cause.point_at(after(cause.extent.begin))
    return Arrow { tail, head: effect.point_at(before(effect.extent.end)) }
  }

  Arrow { tail, head } = beside_anchors(cause, effect)
  Arrow { tail: cause.past_children(tail, :earlier), head: effect.past_children(head, :later) }
}

// Puts each end a microsecond from its anchor where it can, so long as the tail stays first.
fn beside_anchors(cause: Surface, effect: Surface) -> Arrow {
  proved require cause.clock == effect.clock, cause.extent.begin < effect.extent.end
  claim cause.has(result.tail) and effect.has(result.head)
  claim result.tail.key() <= result.head.key()

  (from, to) = choose_anchors(cause, effect)
  head = effect.point_beside(to) else effect.point_at(to)
  if cause.point_beside(from) is some(tail) and tail.key() <= head.key() {
    return Arrow { tail, head }
  }

  Arrow { tail: cause.point_at(from), head }
}

// Returns the tail's anchor, and then the head's. It chooses by times and not by positions, which
// depend on how tied spans were listed.
fn choose_anchors(cause: Surface, effect: Surface) -> (Anchor, Anchor) {
  proved require cause.clock == effect.clock, cause.extent.begin < effect.extent.end
  claim cause.is_exposed(result.0.marks_passed()) and effect.is_exposed(result.1.marks_passed())
  claim result.0.position <= result.1.position and result.1.is_after

  (from, to) = (cause.extent, effect.extent)

  // The cause set the effect going, so the arrow points at where the effect begins.
  if cause.start() < effect.start() {
    return (cause.latest_before(min(from.end, to.begin)), after(to.begin))
  }

  // The effect was already running, as when it waits for the cause's result.
  if effect.start() < cause.start() and cause.end() < effect.end() {
    return (before(from.end), effect.earliest_after(from.end))
  }

  // They start together, or the effect doesn't outlast the cause.
  (after(from.begin), effect.earliest_after(max(from.begin, to.begin)))
}

// Finds the strays, which are the children that are due a parent arrow because they aren't drawn
// inside their parents. It waits until the order and the tracks are settled, so unlike a link, a
// parent arrow can't move a span.

import ./forest { Edge, Forest }
import ./order { Order }
import ./tracks { Place }

// Returns an edge from its parent to each child that's to have a parent arrow.
pub fn find_strays(order: Order, places: [Place], forest: Forest) -> List<Edge> {
  proved require order.extents.size == places.size == forest.times.size
  claim are_strays(result, order, places, forest)

  var edges = List<Edge>()
  for child in 0..places.size {
    invariant every edge in edges {
      edge.effect < child and stray_edge(edge.effect, order, places, forest) == edge
    }

    invariant every j, edge in edges {
      every i in 0..j { edges[i].effect < edge.effect }
    }

    if stray_edge(child, order, places, forest) is some(edge) { edges.push(edge) }
  }

  edges
}

pub fn stray_edge(child: Size, order: Order, places: [Place], forest: Forest) -> Edge? {
  proved require child < places.size, order.extents.size == places.size == forest.times.size

  edge = Edge { cause: try forest.arrow_parent(child), effect: child }

  // A parent that follows its child on one track can never be open with it.
  follows = is_backward(edge, order) and places[edge.cause].track == places[child].track
  if places[child].inside is none and not follows { edge } else { none }
}

// Whether an edge's effect has ended before its cause begins, in the order of the marks.
pub fn is_backward(edge: Edge, order: Order) -> Bool {
  proved require max(edge.cause, edge.effect) < order.extents.size

  order.extents[edge.effect].end < order.extents[edge.cause].begin
}

pub spec fn are_strays(strays: [Edge], order: Order, places: [Place], forest: Forest) -> Bool {
  order.extents.size == places.size == forest.times.size
    and (every j, edge in strays {
      edge.effect < places.size
        and stray_edge(edge.effect, order, places, forest) == edge
        and every i in 0..j { strays[i].effect < edge.effect }
    })
    and every child in 0..places.size {
      if stray_edge(child, order, places, forest) is some(edge) { strays.has(edge) }
    }
}

// Whether a child ends before the parent that its arrow is to leave has begun.
pub spec fn ends_early(child: Size, order: Order, forest: Forest) -> Bool {
  order.extents.size == forest.times.size
    and forest.arrow_parent(child) is some(parent)
    and order.extents[child].end < order.extents[parent].begin
}

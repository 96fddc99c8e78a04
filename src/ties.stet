// Sorts marks by time, and chooses an order for those that share one.
//
// Each mark has a preferred place, and may have to wait for other marks of the same instant. A
// depth-first search takes the marks in their preferred order, and puts what each waits for first.

import graph { Graph }
import ./forest { Forest }
import ./order { Mark }

// Two marks, as nodes of a graph. The first has to come after the second.
type Wait = (Int, Int)

pub fn sorted_marks(forest: Forest) -> List<Mark> {
  preferred = preferred_order(forest)
  required = required_waits(forest)

  // Siblings take turns if they can. Where that would deadlock, as when two zero-length spans
  // cause each other, they overlap instead.
  var turns = sibling_turns(forest, preferred)
  cycles = graph_of(preferred.size, turns + required).strongly_connected_components()
  turns.retain(((later, earlier)) => cycles.labels[later] != cycles.labels[earlier])

  // allow(slow-guard): it runs once, and takes less time than the search.
  graph_of(preferred.size, turns + required).postorder(preferred.map(to_node)).map(from_node)
}

// At each instant, ends come first so that their tracks can be reused. Zero-length spans are next,
// before a longer span can take their place.
fn preferred_order(forest: Forest) -> List<Mark> {
  var spans = causes_first(forest)
  spans.sort_by_int(span => forest.depths[span])
  lasting = spans.filter(span => not forest.times[span].is_instant())
  instant = spans.filter(span => forest.times[span].is_instant())

  var marks = lasting.map(end)
  marks.append(instant.flat_map(span => [begin(span), end(span)]))
  marks.append(lasting.map(begin))
  marks.sort_by_int(mark => mark.time(forest.times).micros())
  marks
}

// The spans as they're listed, except that a cause moves ahead of a sibling that it ties with.
fn causes_first(forest: Forest) -> List<Size> {
  var causes = List<(Int, Int)>()
  for link in forest.links {
    are_siblings = forest.parents[link.cause] == forest.parents[link.effect]
    if are_siblings and forest.times[link.cause].start == forest.times[link.effect].start {
      causes.push((link.effect, link.cause))
    }
  }

  spans: List<Int> = List.filled_by(forest.times.size, span => span)
  graph_of(spans.size, causes).postorder(spans).map(span => Size(span))
}

// These can always be met: a begin waits only for an ancestor's begin, and the only ends that an
// end waits for are its descendants'.
fn required_waits(forest: Forest) -> List<Wait> {
  var waits = List<Wait>()
  for span in 0..forest.times.size { add_if_tied(edit waits, forest, begin(span), end(span)) }

  for child, maybe_parent in forest.parents {
    parent = maybe_parent else continue
    add_if_tied(edit waits, forest, begin(parent), begin(child))
    add_if_tied(edit waits, forest, end(child), end(parent))
  }

  // An arrow has to start inside its cause before it can finish inside its effect.
  for link in forest.links {
    add_if_tied(edit waits, forest, begin(link.cause), end(link.effect))
  }

  waits
}

// Keeps the marks of a span's children in their preferred order, even if one is pulled forward.
fn sibling_turns(forest: Forest, preferred: [Mark]) -> List<Wait> {
  var waits = List<Wait>()
  var latest_under: List<Mark?> = List.filled(forest.times.size, none)
  for mark in preferred {
    parent = forest.parents[mark.span] else continue
    if latest_under[parent] is some(previous) { add_if_tied(edit waits, forest, previous, mark) }
    latest_under[parent] = mark
  }

  waits
}

fn add_if_tied(edit waits: List<Wait>, forest: Forest, earlier: Mark, later: Mark) {
  if earlier.time(forest.times) == later.time(forest.times) {
    waits.push((to_node(later), to_node(earlier)))
  }
}

fn graph_of(node_count: Size, edges: [(Int, Int)]) -> Graph {
  Graph.from_edges(node_count, edges) else panic("a graph holds at most 2^30 marks or waits")
}

fn begin(span: Size) -> Mark { Mark { span, side: :begin } }
fn end(span: Size) -> Mark { Mark { span, side: :end } }

fn to_node(mark: Mark) -> Int {
  mark.span * 2 + if mark.side is :begin { 0 } else { 1 }
}

fn from_node(node: u32) -> Mark {
  if node % 2 == 0 { begin(node / 2) } else { end(node / 2) }
}

// The order that marks would have if none had to wait for another.

import ../forest { Edge, Forest }
import ../marks { Mark, begin, end, has_every_mark, time_of }
import ../wait_graph { graph_of }
import ./branches { Reach }
import ./link_costs { held_open }

// At each instant, ends come first so that their tracks can be reused, and the last of them are
// those that wait for a cause. Zero-length spans are next, before a longer span can take their
// place.
pub fn preferred_order(forest: Forest) -> List<Mark> {
  claim has_every_mark(result, forest)
  claim every j, later in result {
    every i in 0..j { time_of(result[i], forest) <= time_of(later, forest) }
  }

  var spans = causes_first(forest)
  spans.sort_by_int(span => forest.depths[span])
  lasting = spans.filter(span => not forest.times[span].is_instant())
  instant = spans.filter(span => forest.times[span].is_instant())

  spec pairs = instant.flat_map(span => [begin(span), end(span)])
  is_held = held_open(forest)
  var ending = copy lasting
  ending.sort_by_int(span => Int(is_held[span]))
  var marks = ending.map(end)
  marks.append(instant.flat_map(span => [begin(span), end(span)]))
  marks.append(lasting.map(begin))
  prove every span in 0..forest.times.size { marks.has(begin(span)) and marks.has(end(span)) } by {
    prove spans.has(span)
    if forest.times[span].is_instant() {
      prove instant.has(span)
      prove pairs.has(begin(span)) and pairs.has(end(span))
    } else {
      prove lasting.has(span) and ending.has(span)
      prove ending.map(end).has(end(span)) and lasting.map(begin).has(begin(span))
    }
  }

  marks.sort_by_int(mark => mark.time(forest.times).micros())
  marks
}

// The spans as they're listed, except that a cause moves ahead of a sibling that it ties with.
fn causes_first(forest: Forest) -> List<Size> {
  claim every span in result { span < forest.times.size }
  claim every span in 0..forest.times.size { result.has(span) }

  (jumps, reaches) = (branches.jumps_of(forest), branches.reaches_of(forest))
  var causes = List<(Int, Int)>()
  for link in forest.links {
    if tied_siblings(link, jumps, reaches, forest) is some((cause, effect)) {
      causes.push((effect, cause))
    }
  }

  spans: List<Int> = List.filled_by(forest.times.size, span => span)
  graph_of(spans.size, causes).postorder(spans).map(span => Size(span))
}

// The two siblings that a link puts in order, if they begin at the same instant and phase.
fn tied_siblings(link: Edge, jumps: [Size], reaches: [Reach], forest: Forest) -> (Size, Size)? {
  proved require branches.are_jumps(jumps, forest)
  proved require max(link.cause, link.effect) < jumps.size == reaches.size
  claim if result is some((first, second)) { max(first, second) < jumps.size }

  (cause, effect) = (forest.times[link.cause], forest.times[link.effect])
  if forest.parents_in_lane[link.cause] == forest.parents_in_lane[link.effect] {
    are_tied = cause.start == effect.start and cause.is_instant() == effect.is_instant()

    // In different lanes, spans that have some length don't compete for a track.
    are_apart = not cause.is_instant() and forest.lanes[link.cause] != forest.lanes[link.effect]
    return if are_tied and not are_apart { (link.cause, link.effect) } else { none }
  }

  // Zero-length siblings can only take turns if the one around the cause goes first.
  if cause.start != effect.end { return none }
  (first, second) = branches.siblings_above(link.cause, link.effect, jumps, forest)
  surround_link = reaches[link.cause].begin <= forest.depths[first]
    and reaches[link.effect].end <= forest.depths[second]
  are_instants = forest.times[first].is_instant() and forest.times[second].is_instant()
  if surround_link and are_instants { (first, second) } else { none }
}

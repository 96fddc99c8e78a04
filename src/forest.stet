// Checks a recording, and reduces it to what layout needs. From here on, a span is known by its
// index in the recording, and not by its id.

import graph { Graph }
import ./recording { Link, Problem, Recording, Span }

pub data Interval { start: Duration, end: Duration } where start <= end

pub fn Interval.is_instant(self) -> Bool { @start == @end }

// A link between two indexes.
pub data Edge { cause: Size, effect: Size }

// The first three lists have an item for each span.
pub data Forest {
  times: List<Interval>,
  parents: List<Size?>,
  depths: List<Int>,
  links: List<Edge>,
}

pub fn Forest.of(recording: Recording) -> Forest fails Problem {
  claim if succeeds { has_given_times(result.times, recording) }

  indexes = index_by_id(recording.spans)
  times = intervals(recording)
  parents = recording.spans.map(span => find_parent(span, indexes))
  links = recording.links.map(link => resolve(link, indexes, times))
  depths = count_ancestors(parents) catch cycle {
    fail :own_ancestor(recording.spans[cycle.nodes[0]].id)
  }

  Forest { times, parents, depths, links }
}

fn index_by_id(spans: [Span]) -> Map<Int, Size> fails Problem {
  var indexes = Map<Int, Size>()
  for index, span in spans {
    if indexes.has(span.id) { fail :repeated_id(span.id) }
    indexes[span.id] = index
  }

  indexes
}

fn intervals(recording: Recording) -> List<Interval> fails Problem {
  latest = recording.spans.map(span => span.end else span.start).max() else return []
  stop = recording.stopped_at else latest
  recording.spans.map(span => interval(span, stop))
}

fn interval(span: Span, stop: Duration) -> Interval fails Problem {
  end = span.end else stop
  if span.start <= end { return Interval { start: span.start, end } }
  if span.end is none { fail :opens_after_stop(span.id) }
  fail :ends_before_start(span.id)
}

fn find_parent(span: Span, indexes: Map<Int, Size>) -> Size? fails Problem {
  parent = try span.parent
  index = indexes.get(parent) else fail :unknown_parent(span.id, parent)
  index
}

fn resolve(link: Link, indexes: Map<Int, Size>, times: [Interval]) -> Edge fails Problem {
  cause = indexes.get(link.cause) else fail :unknown_linked_span(link.cause)
  effect = indexes.get(link.effect) else fail :unknown_linked_span(link.effect)

  // Its arrow would have to finish before it started, and a viewer would drop it.
  if times[effect].end < times[cause].start { fail :effect_before_cause(link) }
  Edge { cause, effect }
}

fn count_ancestors(parents: [Size?]) -> List<Int> fails graph.Cycle {
  ancestry = Graph.of(parents, (edit edges, parent) => if parent is some(p) { edges.add(p) })
  var depths = List.filled(parents.size, 0)
  for span in ancestry.reverse_toposort() {
    if parents[span] is some(parent) { depths[span] = depths[parent] + 1 }
  }

  depths
}

spec fn has_given_times(times: [Interval], recording: Recording) -> Bool {
  times.size == recording.spans.size and every index, span in recording.spans {
    times[index].start == span.start
      and if (span.end else recording.stopped_at) is some(end) { times[index].end == end }
  }
}

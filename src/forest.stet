// Checks a recording, and reduces it to what layout needs. From here on, a span is known by its
// index in the recording, and not by its id.

part proofs/forest

import ./ancestry { ancestor, are_depths, count_ancestors }
import ./lanes { Directory, are_given_lanes, find_lanes }
import ./meaning { ancestor_id, has_link, has_problem, home_of, is_drawn_end }
import ./recording { Link, Problem, Recording, Span }

pub data Interval { start: Duration, end: Duration } where start <= end

pub fn Interval.is_instant(self) -> Bool { @start == @end }

// A link between two indexes.
pub data Edge { cause: Size, effect: Size }

// The first four lists have an item for each span. `parents_in_lane` has none for a span whose
// parent is in another lane, so it has no part in that parent's track, or in the order of its
// siblings there. `depths` counts only those parents too.
pub type Forest {
  pub readonly times: List<Interval>,
  pub readonly parents_in_lane: List<Size?>,
  pub readonly depths: List<Int>,
  pub readonly lanes: List<Size>,
  pub readonly links: List<Edge>,
  pub readonly directory: Directory,
  // This is empty unless the recording asks for parent arrows.
  arrow_parents: List<Size?>,
}
  claim @times.size == @parents_in_lane.size == @lanes.size
    and are_depths(@depths, @parents_in_lane)
  claim every lane in @lanes { lane < @directory.lane_count() }
  claim every span, lane in @lanes {
    if @parents_in_lane[span] is some(parent) { @lanes[parent] == lane }
  }
  claim every link in @links { runs_forward(link, @times) }
  claim every child, parent in @arrow_parents {
    if parent is some(cause) { runs_forward(Edge { cause, effect: child }, @times) }
  }

pub fn Forest.of(recording: Recording) -> Forest fails Problem {
  claim if succeeds { result.stands_for(recording) }

  // A recording is refused exactly when it has a problem, and for one that it has.
  claim if fails problem { has_problem(recording, problem) }
  claim if succeeds {
    every problem: Problem { not has_problem(recording, problem) }
  }

  indexes = index_by_id(recording.spans)
  times = intervals(recording)
  var parents = find_parents(recording, indexes)
  links = resolve_links(recording, indexes, times)
  var depths = count_ancestors(parents) catch cycle {
    fail :own_ancestor(recording.spans[cycle.span].id)
  }

  (lanes, directory) = find_lanes(recording.spans, parents, depths)
  prove every problem: Problem { not has_problem(recording, problem) } by {
    has_no_problem(times, parents, depths, links, recording, problem)
  }

  arrow_parents = if recording.parent_arrows {
    find_arrow_parents(parents, links, times)
  } else {
    []
  }

  if directory.lane_count() > 1 { cut_between_lanes(edit parents, edit depths, lanes) }
  Forest { times, parents_in_lane: parents, depths, lanes, links, directory, arrow_parents }
}

// The parent, in any lane, that's to have an arrow to a child if the child isn't drawn inside it.
pub fn Forest.arrow_parent(self, child: Size) -> Size? {
  if child < @arrow_parents.size { @arrow_parents[child] } else { none }
}

// Each span's parent, unless a link already leads from it, or the arrow would run back in time.
fn find_arrow_parents(parents: [Size?], links: [Edge], times: [Interval]) -> List<Size?> {
  proved require parents.size == times.size, every link in links { link.effect < times.size }
  proved require every parent in parents {
    if parent is some(index) { index < times.size }
  }

  claim are_arrow_parents(result, parents, links, times)

  var found = copy parents
  for child, maybe_parent in parents {
    if maybe_parent is some(parent) and times[child].end < times[parent].start {
      found[child] = none
    }
  }

  for link in links {
    if parents[link.effect] == link.cause { found[link.effect] = none }
  }

  found
}

fn cut_between_lanes(edit parents: List<Size?>, edit depths: List<Int>, lanes: [Size]) {
  proved require are_depths(depths, parents), lanes.size == parents.size
  claim are_depths(depths, parents) and parents.size == lanes.size
  claim every span, lane in lanes {
    parents[span]
      == if (old parents)[span] is some(parent) and lanes[parent] == lane {
        some(parent)
      } else {
        none
      }
  }

  for span, lane in lanes {
    if parents[span] is some(parent) and lanes[parent] != lane { parents[span] = none }
  }

  depths = count_ancestors(parents) catch cycle {
    proof has_no_cycle(cycle.span, parents, depths)
    never
  }
}

fn index_by_id(spans: [Span]) -> Map<Int, Size> fails Problem {
  claim if succeeds { is_index(result, spans) and has_unique_ids(spans) }
  claim if fails problem {
    problem is :repeated_id(id) and any j, span in spans {
      span.id == id and any i in 0..j { spans[i].id == id }
    }
  }

  var indexes = Map<Int, Size>()
  for index, span in spans {
    invariant every id: Int {
      if indexes.get(id) is some(i) { i < index and spans[i].id == id }
    }

    if indexes.has(span.id) { fail :repeated_id(span.id) }
    indexes[span.id] = index
  }

  indexes
}

fn intervals(recording: Recording) -> List<Interval> fails Problem {
  claim if succeeds { has_given_times(result, recording) }
  claim if fails problem { has_problem(recording, problem) }

  latest = recording.spans.map(span => span.end else span.start).max() else return []
  stop = recording.stopped_at else latest
  recording.spans.map(span => interval(span, stop))
}

fn interval(span: Span, stop: Duration) -> Interval fails Problem {
  end = span.end else stop
  if span.start <= end { return Interval { start: span.start, end } }
  if span.end is none { fail :opens_after_stop(span.id) }
  fail :ends_before_start(span.id)
}

fn find_parents(recording: Recording, indexes: Map<Int, Size>) -> List<Size?> fails Problem {
  proved require is_index(indexes, recording.spans)
  claim if succeeds { has_given_parents(result, recording.spans) }
  claim if fails problem { has_problem(recording, problem) }

  recording.spans.map(span => find_parent(span, indexes))
}

fn find_parent(span: Span, indexes: Map<Int, Size>) -> Size? fails Problem {
  parent = try span.parent
  index = indexes.get(parent) else fail :unknown_parent(span.id, parent)
  index
}

fn resolve_links(recording: Recording, indexes: Map<Int, Size>, times: [Interval]) -> List<Edge>
    fails Problem {
  proved require is_index(indexes, recording.spans), has_given_times(times, recording)
  claim if succeeds {
    has_given_links(result, recording) and every link in result { runs_forward(link, times) }
  }

  claim if fails problem { has_problem(recording, problem) }

  recording.links.map(link => resolve(link, indexes, times))
}

fn resolve(link: Link, indexes: Map<Int, Size>, times: [Interval]) -> Edge fails Problem {
  proved require every id: Int {
    if indexes.get(id) is some(index) { index < times.size }
  }

  cause = indexes.get(link.cause) else fail :unknown_linked_span(link.cause)
  effect = indexes.get(link.effect) else fail :unknown_linked_span(link.effect)

  // Its arrow would have to finish before it started, and a viewer would drop it.
  if times[effect].end < times[cause].start { fail :effect_before_cause(link) }
  Edge { cause, effect }
}

// Whether the forest has a recording's spans and links, in the order that they're listed.
pub spec fn Forest.stands_for(self, recording: Recording) -> Bool {
  has_unique_ids(recording.spans)
    and has_given_times(@times, recording)
    and has_given_homes(@lanes, @directory, recording.spans)
    and has_parents_in_lanes(@parents_in_lane, @lanes, recording.spans)
    and has_given_links(@links, recording)
    and has_arrow_parents(self, recording)
}

spec fn has_arrow_parents(forest: Forest, recording: Recording) -> Bool {
  every child, span in recording.spans {
    every parent, other in recording.spans {
      (forest.arrow_parent(child) == parent)
        == (recording.parent_arrows
          and span.parent == other.id
          and not has_link(recording, other.id, span.id)
          and runs_forward(Edge { cause: parent, effect: child }, forest.times))
    }
  }
}

spec fn are_arrow_parents(
  found: [Size?],
  parents: [Size?],
  links: [Edge],
  times: [Interval],
) -> Bool {
  found.size == parents.size and every child, parent in parents {
    is_due = parent is some(cause)
      and runs_forward(Edge { cause, effect: child }, times)
      and not links.has(Edge { cause, effect: child })
    found[child] == if is_due { parent } else { none }
  }
}

spec fn has_unique_ids(spans: [Span]) -> Bool {
  every j, span in spans {
    every i in 0..j { spans[i].id != span.id }
  }
}

spec fn has_given_times(times: [Interval], recording: Recording) -> Bool {
  times.size == recording.spans.size and every index, span in recording.spans {
    times[index].start == span.start and is_drawn_end(times[index].end, span, recording)
  }
}

spec fn has_given_parents(parents: [Size?], spans: [Span]) -> Bool {
  parents.size == spans.size and every index, span in spans {
    if parents[index] is some(parent) {
      parent < spans.size and span.parent == spans[parent].id
    } else {
      span.parent is none
    }
  }
}

spec fn has_given_homes(lanes: [Size], directory: Directory, spans: [Span]) -> Bool {
  lanes.size == spans.size and every index, span in spans {
    home = directory.home(lanes[index])
    (span.parent is not none or home == home_of(span, none)) and every parent, other in spans {
      if span.parent == other.id { home == home_of(span, directory.home(lanes[parent])) }
    }
  }
}

// Whether each span has the parent that it was given if they share a lane, and otherwise none.
spec fn has_parents_in_lanes(parents: [Size?], lanes: [Size], spans: [Span]) -> Bool {
  parents.size == lanes.size == spans.size and every index, span in spans {
    every parent, other in spans {
      (parents[index] == parent) == (span.parent == other.id and lanes[index] == lanes[parent])
    }
  }
}

spec fn has_given_links(links: [Edge], recording: Recording) -> Bool {
  links.size == recording.links.size and every index, link in links {
    link.cause < recording.spans.size
      and link.effect < recording.spans.size
      and recording.spans[link.cause].id == recording.links[index].cause
      and recording.spans[link.effect].id == recording.links[index].effect
  }
}

pub spec fn runs_forward(link: Edge, times: [Interval]) -> Bool {
  link.cause < times.size
    and link.effect < times.size
    and times[link.cause].start <= times[link.effect].end
}

part of forest

spec fn is_index(indexes: Map<Int, Size>, spans: [Span]) -> Bool {
  (every index, span in spans { indexes.get(span.id) == index }) and every id: Int {
    if indexes.get(id) is some(i) { i < spans.size and spans[i].id == id }
  }
}

// Climbing by ids and by indexes reaches the same span.
proof fn ancestors_agree(span: Int, generations: Int, parents: [Size?], spans: [Span]) {
  require has_unique_ids(spans), has_given_parents(parents, spans), 0 <= span < spans.size
  decreases max(generations, 0)
  claim if ancestor(span, generations, parents) is some(above) {
    0 <= above < spans.size and ancestor_id(spans[span].id, generations, spans) == spans[above].id
  } else {
    ancestor_id(spans[span].id, generations, spans) is none
  }

  if generations > 0 { ancestors_agree(span, generations - 1, parents, spans) }
}

// Whether each parent is one less deep than its child. That stays true if some children lose
// theirs.
spec fn are_shallower(parents: [Size?], depths: [Int]) -> Bool {
  depths.size == parents.size and every span, depth in depths {
    if parents[span] is some(parent) { parent < depths.size and depth == depths[parent] + 1 }
  }
}

proof fn ancestors_are_shallower(span: Int, generations: Int, parents: [Size?], depths: [Int]) {
  require are_shallower(parents, depths), 0 <= span < parents.size, generations >= 0
  decreases generations
  claim if ancestor(span, generations, parents) is some(above) {
    0 <= above < parents.size and depths[above] + generations == depths[span]
  }

  if generations > 0 {
    ancestors_are_shallower(span, generations - 1, parents, depths)
  }
}

proof fn has_no_cycle(span: Int, parents: [Size?], depths: [Int]) {
  require are_shallower(parents, depths), 0 <= span < parents.size
  claim every generations in 1..=parents.size { ancestor(span, generations, parents) != span } by {
    ancestors_are_shallower(span, generations, parents, depths)
  }
}

proof fn has_no_problem(
  times: [Interval],
  parents: [Size?],
  depths: [Int],
  links: [Edge],
  recording: Recording,
  problem: Problem,
) {
  require has_unique_ids(recording.spans), has_given_times(times, recording)
  require has_given_parents(parents, recording.spans), are_depths(depths, parents)
  require has_given_links(links, recording), every link in links { runs_forward(link, times) }
  require every span in recording.spans { span.process != "" and span.lane != "" }
  claim not has_problem(recording, problem)

  spans = recording.spans
  if problem is :own_ancestor(id) {
    prove every generations in 1..=spans.size { ancestor_id(id, generations, spans) != id } by {
      if spans.find_where(span => span.id == id) is some(span) {
        ancestors_agree(span, generations, parents, spans)
        ancestors_are_shallower(span, generations, parents, depths)
      }
    }
  }
}

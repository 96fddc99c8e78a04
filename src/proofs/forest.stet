part of forest

spec fn is_index(indexes: Map<Int, Size>, spans: [Span]) -> Bool {
  (every index, span in spans { indexes.get(span.id) == index }) and every id: Int {
    if indexes.get(id) is some(i) { i < spans.size and spans[i].id == id }
  }
}

// Climbing by ids and by indexes reaches the same span.
proof fn ancestors_agree(span: Int, generations: Int, parents: [Size?], spans: [Span]) {
  require has_unique_ids(spans), has_given_parents(parents, spans), 0 <= span < spans.size
  decreases max(generations, 0)
  claim if ancestor(span, generations, parents) is some(above) {
    0 <= above < spans.size and ancestor_id(spans[span].id, generations, spans) == spans[above].id
  } else {
    ancestor_id(spans[span].id, generations, spans) is none
  }

  if generations > 0 { ancestors_agree(span, generations - 1, parents, spans) }
}

proof fn ancestors_are_shallower(span: Int, generations: Int, forest: Forest) {
  require 0 <= span < forest.parents.size, generations >= 0
  decreases generations
  claim if ancestor(span, generations, forest.parents) is some(above) {
    0 <= above < forest.parents.size and forest.depths[above] + generations == forest.depths[span]
  }

  if generations > 0 { ancestors_are_shallower(span, generations - 1, forest) }
}

proof fn has_no_problem(forest: Forest, recording: Recording, problem: Problem) {
  require forest.stands_for(recording)
  claim not has_problem(recording, problem)

  spans = recording.spans
  if problem is :own_ancestor(id) {
    prove every generations in 1..=spans.size { ancestor_id(id, generations, spans) != id } by {
      if spans.find_where(span => span.id == id) is some(span) {
        ancestors_agree(span, generations, forest.parents, spans)
        ancestors_are_shallower(span, generations, forest)
      }
    }
  }
}

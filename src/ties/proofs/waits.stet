part of waits

pub spec fn is_tied(wait: Wait, forest: Forest) -> Bool {
  0 <= wait.0 < forest.times.size * 2
    and 0 <= wait.1 < forest.times.size * 2
    and time_of(mark_at(wait.0), forest) == time_of(mark_at(wait.1), forest)
}

pub spec fn are_required(waits: [Wait], forest: Forest) -> Bool {
  every wait in waits {
    is_tied(wait, forest) and must_wait(mark_at(wait.0), mark_at(wait.1), forest)
  }
}

spec fn has_if_tied(waits: [Wait], forest: Forest, earlier: Mark, later: Mark) -> Bool {
  time_of(earlier, forest) != time_of(later, forest)
    or waits.has((to_node(later), to_node(earlier)))
}

// Whether the waits of the first few spans, children and links are all there.
pub spec fn has_waits(
  waits: [Wait],
  forest: Forest,
  spans: Int,
  children: Int,
  links: Int,
) -> Bool {
  (every span, _ in forest.times {
    if span < spans { has_if_tied(waits, forest, begin(span), end(span)) }
  })
    and (every child, maybe_parent in forest.parents_in_lane {
      if child < children and maybe_parent is some(parent) {
        has_if_tied(waits, forest, begin(parent), begin(child))
          and has_if_tied(waits, forest, end(child), end(parent))
      }
    })
    and every index, link in forest.links {
      if index < links {
        has_if_tied(waits, forest, begin(link.cause), end(link.effect))
      }
    }
}

pub proof fn is_listed(later: Mark, earlier: Mark, waits: [Wait], forest: Forest) {
  require has_waits(waits, forest, forest.times.size, forest.times.size, forest.links.size)
  require must_wait(later, earlier, forest)
  claim waits.has((to_node(later), to_node(earlier)))
}

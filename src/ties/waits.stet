// Lists which marks wait for which others of the same instant, as far as that can be told before
// any is put in order.

part proofs/waits

import ../forest { Forest }
import ../marks { Mark, begin, end, has_every_mark, mark_at, time_of, to_node }
import ../wait_graph { Wait }

// These can always be met: a begin waits only for an ancestor's begin, and the only ends that an
// end waits for are its descendants'.
pub fn required_waits(forest: Forest) -> List<Wait> {
  claim are_required(result, forest)
  claim has_waits(result, forest, forest.times.size, forest.times.size, forest.links.size)

  var waits = List<Wait>()
  for span in 0..forest.times.size {
    invariant are_required(waits, forest) and has_waits(waits, forest, span, 0, 0)

    add_if_tied(edit waits, forest, begin(span), end(span))
  }

  for child, maybe_parent in forest.parents_in_lane {
    invariant are_required(waits, forest) and has_waits(waits, forest, forest.times.size, child, 0)

    parent = maybe_parent else continue
    add_if_tied(edit waits, forest, begin(parent), begin(child))
    add_if_tied(edit waits, forest, end(child), end(parent))
  }

  // An arrow has to start inside its cause before it can finish inside its effect.
  for link in forest.links {
    add_if_tied(edit waits, forest, begin(link.cause), end(link.effect))
  }

  waits
}

// Keeps the marks of a span's children in their preferred order, even if one is pulled forward.
pub fn sibling_turns(forest: Forest, preferred: [Mark]) -> List<Wait> {
  proved require has_every_mark(preferred, forest)
  claim every wait in result { is_tied(wait, forest) }

  var waits = List<Wait>(), latest: List<Mark?> = List.filled(forest.times.size, none)
  for mark in preferred {
    parent = forest.parents_in_lane[mark.span] else continue
    if replace(edit latest[parent], mark) is some(previous) {
      add_if_tied(edit waits, forest, previous, mark)
    }
  }

  waits
}

pub fn add_if_tied(edit waits: List<Wait>, forest: Forest, earlier: Mark, later: Mark) {
  proved require earlier.span < forest.times.size, later.span < forest.times.size

  if earlier.time(forest.times) == later.time(forest.times) {
    waits.push((to_node(later), to_node(earlier)))
  }
}

// Whether one mark has to come after another: an end after its own begin and its causes' begins,
// and a parent's marks around its child's, where their times allow.
pub spec fn must_wait(later: Mark, earlier: Mark, forest: Forest) -> Bool {
  later.span < forest.times.size
    and earlier.span < forest.times.size
    and time_of(later, forest) == time_of(earlier, forest)
    and match (earlier.side, later.side) {
      (:begin, :begin) => forest.parents_in_lane[later.span] == earlier.span
      (:end, :end) => forest.parents_in_lane[earlier.span] == later.span
      (:begin, :end) => earlier.span == later.span
        or any link in forest.links { link.cause == earlier.span and link.effect == later.span }
      (:end, :begin) => false
    }
}

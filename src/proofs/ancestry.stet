part of ancestry

spec fn are_counted(visits: [Visit], depths: [Int], parents: [Size?]) -> Bool {
  visits.size == depths.size == parents.size and every span, depth in depths {
    0 <= depth <= visits.count(visit => visit == :counted)
      and if visits[span] == :counted {
        if parents[span] is some(parent) {
          parent < depths.size and visits[parent] == :counted and depth == depths[parent] + 1
        } else {
          depth == 0
        }
      }
  }
}

// Whether the path has just the spans that are marked as on it, each once and followed by its
// parent.
spec fn is_path(path: [Size], visits: [Visit], parents: [Size?]) -> Bool {
  visits.size == parents.size
    and path.size == visits.count(visit => visit == :on_path)
    and (every j, span in path {
      span < visits.size and visits[span] == :on_path and every i in 0..j { path[i] != span }
    })
    and (every i in 1..path.size { parents[path[i - 1]] == path[i] })
    and every span, visit in visits {
      if visit == :on_path { path.has(span) }
    }
}

proof fn path_closes(path: [Size], visits: [Visit], parents: [Size?], span: Size) {
  require is_path(path, visits, parents), path.has(span), parents[path[path.size - 1]] == span
  claim is_own_ancestor(span, parents)

  if path.find(span) is some(at) {
    path_climbs(path, visits, parents, at, path.size - 1)
    prove ancestor(span, path.size - at, parents) == span
  }
}

proof fn path_climbs(path: [Size], visits: [Visit], parents: [Size?], from: Int, to: Int) {
  require is_path(path, visits, parents), 0 <= from <= to < path.size
  decreases to
  claim ancestor(path[from], to - from, parents) == path[to]

  if from < to { path_climbs(path, visits, parents, from, to - 1) }
}

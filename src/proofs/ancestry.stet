part of ancestry

spec fn are_counted(statuses: [Status], depths: [Int], parents: [Size?]) -> Bool {
  statuses.size == depths.size == parents.size and every span, depth in depths {
    0 <= depth <= statuses.count(status => status == :counted)
      and if statuses[span] == :counted {
        if parents[span] is some(parent) {
          parent < depths.size and statuses[parent] == :counted and depth == depths[parent] + 1
        } else {
          depth == 0
        }
      }
  }
}

// Whether the path has just the spans that are marked as on it, each once and followed by its
// parent.
spec fn is_path(path: [Size], statuses: [Status], parents: [Size?]) -> Bool {
  statuses.size == parents.size
    and path.size == statuses.count(status => status == :on_path)
    and (every j, span in path {
      span < statuses.size and statuses[span] == :on_path and every i in 0..j { path[i] != span }
    })
    and (every i in 1..path.size { parents[path[i - 1]] == path[i] })
    and every span, status in statuses {
      if status == :on_path { path.has(span) }
    }
}

proof fn path_closes(path: [Size], statuses: [Status], parents: [Size?], span: Size) {
  require is_path(path, statuses, parents), path.has(span), parents[path[path.size - 1]] == span
  claim is_own_ancestor(span, parents)

  if path.find(span) is some(at) {
    path_climbs(path, statuses, parents, at, path.size - 1)
    prove ancestor(span, path.size - at, parents) == span
  }
}

proof fn path_climbs(path: [Size], statuses: [Status], parents: [Size?], from: Int, to: Int) {
  require is_path(path, statuses, parents), 0 <= from <= to < path.size
  decreases to
  claim ancestor(path[from], to - from, parents) == path[to]

  if from < to { path_climbs(path, statuses, parents, from, to - 1) }
}

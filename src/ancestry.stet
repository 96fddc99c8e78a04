// Counts each span's ancestors, or finds a span that's among its own.

part proofs/ancestry

pub data Cycle { span: Size }

type Status = unseen | on_path | counted

pub fn count_ancestors(parents: [Size?]) -> List<Int> fails Cycle {
  proved require are_in_range(parents)
  claim if succeeds { are_depths(result, parents) }
  claim if fails Cycle { span } { is_own_ancestor(span, parents) }

  var depths = List.filled(parents.size, 0), statuses = List.filled(parents.size, Status.unseen)
  var path = List<Size>()
  for start in 0..parents.size {
    invariant path.is_empty() and depths.size == statuses.size == parents.size

    // Between climbs, every span that has been reached has its depth.
    invariant every span, status in statuses {
      status != :on_path and (span >= start or status == :counted)
    }

    invariant are_counted(statuses, depths, parents)

    var next: Size? = start
    while next is some(span) and statuses[span] != :counted {
      invariant statuses.size == parents.size and is_path(path, statuses, parents)
      invariant next == if path.last() is some(last) { parents[last] } else { some(start) }
      invariant every i in 0..start { statuses[i] == :counted }
      invariant path.is_empty() or path[0] == start
      invariant are_counted(statuses, depths, parents)
      decreases statuses.count(status => status == :unseen)

      if statuses[span] == :on_path {
        proof path_closes(path, statuses, parents, span)
        fail Cycle { span }
      }

      statuses[span] = :on_path
      path.push(span)
      next = parents[span]
    }

    while path.pop() is some(span) {
      invariant depths.size == statuses.size == parents.size and is_path(path, statuses, parents)
      invariant if path.last() is some(last) and parents[last] is some(parent) {
        statuses[parent] == :counted
      }

      invariant every i in 0..start { statuses[i] == :counted }
      invariant statuses[start] == :counted or (path.size > 0 and path[0] == start)
      invariant are_counted(statuses, depths, parents)

      depths[span] = if parents[span] is some(parent) { depths[parent] + 1 } else { 0 }
      statuses[span] = :counted
    }
  }

  depths
}

pub fn parents_first(depths: [Int]) -> List<Size> {
  claim is_by_depth(result, depths)

  var spans: List<Size> = List.filled_by(depths.size, span => span)
  spans.sort_by_int(span => depths[span])
  spans
}

// Whether these are all the spans, with none after a deeper one.
pub spec fn is_by_depth(spans: [Size], depths: [Int]) -> Bool {
  (every span in spans { span < depths.size })
    and (every span in 0..depths.size { spans.has(span) })
    and every j, later in spans {
      every i in 0..j { depths[spans[i]] <= depths[later] }
    }
}

pub spec fn are_in_range(parents: [Size?]) -> Bool {
  every maybe_parent in parents {
    if maybe_parent is some(parent) { parent < parents.size }
  }
}

pub spec fn are_depths(depths: [Int], parents: [Size?]) -> Bool {
  depths.size == parents.size and every span, depth in depths {
    depth >= 0
      and if parents[span] is some(parent) {
        parent < depths.size and depth == depths[parent] + 1
      } else {
        depth == 0
      }
  }
}

// The span that's this many generations above another.
pub spec fn ancestor(span: Int, generations: Int, parents: [Size?]) -> Int? {
  if generations <= 0 { return span }
  below = try ancestor(span, generations - 1, parents)
  if 0 <= below < parents.size and parents[below] is some(parent) { Int(parent) } else { none }
}

pub spec fn is_own_ancestor(span: Int, parents: [Size?]) -> Bool {
  0 <= span < parents.size
    and any generations in 1..=parents.size { ancestor(span, generations, parents) == span }
}

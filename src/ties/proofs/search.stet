part of search

spec fn is_progress(order: [u32], is_done: [Bool], graph: Graph, ranks: [Rank]) -> Bool {
  is_done.size == graph.node_count == ranks.size
    and is_in_order(order, graph, ranks)
    and (every node in 0..graph.node_count {
      if is_done[node] { order.has(u32(node)) }
    })
    and every node in order {
      is_done[node] and every to: u32 {
        if graph.has_edge(node, to) { to < is_done.size and is_done[to] }
      }
    }
}

spec fn is_descent(
  path: [Visit],
  time: Duration,
  is_done: [Bool],
  graph: Graph,
  ranks: [Rank],
) -> Bool {
  is_done.size == graph.node_count == ranks.size
    and (every visit in path {
      visit.node < ranks.size and not is_done[visit.node] and ranks[visit.node].time == time
    })
    and (every j, visit in path {
      every i in 0..j { is_below(ranks[visit.node], ranks[path[i].node]) }
    })
    and every visit in path {
      every k, to in graph.successors(visit.node) {
        if k < visit.edges_done { to < is_done.size and is_done[to] }
      }
    }
}

// The height at the end of the path, as one number that's never negative.
spec fn height_left(path: [Visit], ranks: [Rank]) -> Int {
  visit = path.last() else return 0
  rank = ranks.get(visit.node) else return 0
  (a, b, c) = rank.height
  (a + (1 << 63)) * (1 << 128) + (b + (1 << 63)) * (1 << 64) + c + (1 << 63)
}

pub spec fn edges_left(path: [Visit], graph: Graph) -> Int {
  visit = path.last() else return 0
  max(graph.targets.size - visit.edges_done, 0)
}

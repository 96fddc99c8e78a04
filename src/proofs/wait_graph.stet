part of wait_graph

spec fn is_spreading(level: Int, pending: [u32], graph: Graph, levels: [Int]) -> Bool {
  levels.size == graph.node_count
    and (every given in levels { given <= level or given == unreached })
    and (every node in pending { node < levels.size and levels[node] == level })
    and every from in 0..graph.node_count {
      pending.has(u32(from)) or leads_no_higher(from, graph, levels)
    }
}

spec fn nodes_left(pending: [u32], levels: [Int]) -> Int {
  pending.size + levels.count(level => level == unreached)
}

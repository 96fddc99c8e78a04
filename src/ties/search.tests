type Node = Int where 0 <= it < 7

fn graph_of(edges: [(Node, Node)]) -> Graph {
  Graph.from_edges(7, edges.map(((from, to)) => (Int(from), Int(to)))) else panic("nodes fit")
}

test "a search gives the graph package's order" (edges: List<(Node, Node)>, first: List<Node>) {
  graph = graph_of(edges.filter(((from, to)) => to < from))
  starts = first.map(node => Int(node)) + List.filled_by(7, node => 6 - node)
  ranks: ProofOnly<List<Rank>> =
    proof_only(range_list(0, 7).map(node => Rank { time: 0s, height: (node, 0, 0) }))
  var search = Search { is_done: List.filled(7, false) }
  for start in starts { search.finish(u32(start), graph, ranks) }
  expect search.order == graph.postorder(starts)
}

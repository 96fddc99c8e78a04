type Node = Int where 0 <= it < 7

fn small_graph(edges: [(Node, Node)]) -> Graph {
  graph_of(7, edges.map(((from, to)) => (Int(from), Int(to))))
}

test "nodes share a level exactly when each reaches the other" (edges: List<(Node, Node)>) {
  graph = small_graph(edges)
  found = levels(graph)
  for a in 0..7 {
    for b in 0..7 {
      expect (found[a] == found[b]) == (graph.reached([a])[b] and graph.reached([b])[a])
    }
  }
}

test "levels keep the nodes' order where edges only lead back" (edges: List<(Node, Node)>) {
  expect levels(small_graph(edges.filter(((from, to)) => to < from))).is_sorted()
}

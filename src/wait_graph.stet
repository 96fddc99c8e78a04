// Makes a graph of what has to wait for what, and finds where those waits form cycles. Its nodes
// may be marks or events.

part proofs/wait_graph

import graph { Graph }

const unreached = Int.max_value()

// Two marks or events, as nodes of a graph. The first has to come after the second.
pub type Wait = (Int, Int)

pub fn graph_of(node_count: Size, edges: [(Int, Int)]) -> Graph {
  proved require every edge in edges { 0 <= edge.0 < node_count and 0 <= edge.1 < node_count }

  if max(node_count, edges.size) > 1 << 30 { panic("a graph holds at most 2^30 nodes or waits") }
  Graph.from_edges(node_count, edges) else never
}

// Returns a level for each node, which is no lower than those of the nodes that it waits for.
pub fn levels_of(node_count: Size, waits: [Wait]) -> List<Int> {
  proved require every wait in waits { 0 <= wait.0 < node_count and 0 <= wait.1 < node_count }
  claim result.size == node_count
  claim every wait in waits { result[wait.1] <= result[wait.0] }

  levels(graph_of(node_count, waits))
}

// Numbers the strongly connected components, by Kosaraju's algorithm. Nodes have the same level if
// they're on a cycle together, which is only tested. So is that levels rise with the nodes'
// numbers, except where an edge leads to a higher number. The graph package has such a search, but
// its claims say too little to prove that ties always come out in a valid order.
fn levels(graph: Graph) -> List<Int> {
  proved require every from in 0..graph.node_count {
    every to: u32 {
      if graph.has_edge(from, to) { to < graph.node_count }
    }
  }

  claim result.size == graph.node_count
  claim every from in 0..graph.node_count { leads_no_higher(from, graph, result) }

  nodes: List<Int> = List.filled_by(graph.node_count, node => graph.node_count - 1 - node)
  starts = graph.reversed().postorder(nodes).reversed()

  var levels = List.filled(graph.node_count, unreached), pending = List<u32>()
  for level, start in starts {
    invariant levels.size == graph.node_count and pending.is_empty()
    invariant every given in levels { given < level or given == unreached }
    invariant every from in 0..graph.node_count { leads_no_higher(from, graph, levels) }

    if levels[start] != unreached { continue }
    levels[start] = level
    pending.push(start)
    while pending.pop() is some(from) {
      invariant is_spreading(level, pending, graph, levels)
      decreases nodes_left(pending, levels)

      spec left = nodes_left(pending, levels)
      for at, to in graph.successors(from) {
        invariant is_spreading(level, pending + [from], graph, levels)
        invariant every i in 0..at { levels[graph.successors(from)[i]] <= level }
        invariant nodes_left(pending, levels) == left

        if levels[to] == unreached {
          levels[to] = level
          pending.push(to)
        }
      }
    }
  }

  levels
}

spec fn leads_no_higher(from: Int, graph: Graph, levels: [Int]) -> Bool {
  0 <= from < levels.size and every to: u32 {
    if to < levels.size and graph.has_edge(from, to) { levels[to] <= levels[from] }
  }
}

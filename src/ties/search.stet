// Puts a graph's nodes after those that they lead to. The graph package has such a search, but its
// claims say too little to prove that ties always come out in a valid order.

part proofs/search

import graph { Graph }

// A proof's reason that a graph has no cycle: each edge leads to a lower height at the same time.
pub data Rank { time: Duration, height: (Int, Int, Int) }

pub data Visit { node: u32, edges_done: Size }

// A depth-first search, whose caller chooses each start after seeing the order so far.
pub data Search { order: List<u32> = [], is_done: List<Bool>, path: List<Visit> = [] }

// Adds a node to the order, after all those that it leads to, unless it's there already.
pub fn Search.finish(edit self, start: u32, graph: Graph, ranks: ProofOnly<List<Rank>>) {
  proved require is_ranked(graph, ranks), start < ranks.size
  proved require @has_reached(ranks[start].time, graph, ranks)
  claim @has_reached(ranks[start].time, graph, ranks) and @is_done[start]
  claim @order.size >= old @order.size
  claim every node, was_done in old @is_done { not was_done or @is_done[node] }

  if not @is_done[start] { @path.push(Visit { node: start, edges_done: 0 }) }
  while @path.last() is some(Visit { node, edges_done }) {
    invariant @is_done[start] or (@path.size > 0 and @path[0].node == start)
    invariant is_descent(@path, ranks[start].time, @is_done, graph, ranks)
    decreases (
      @is_done.count(done => not done),
      height_left(@path, ranks),
      edges_left(@path, graph),
    )

    if graph.successors(node).get(edges_done) is some(next) {
      if @is_done[next] {
        @path[@path.size - 1].edges_done += 1
      } else {
        @path.push(Visit { node: next, edges_done: 0 })
      }
    } else {
      _ = @path.pop()
      @is_done[node] = true
      @order.push(node)
    }
  }
}

// Whether the order is valid so far, and has no node that's later than this time.
pub spec fn Search.has_reached(self, time: Duration, graph: Graph, ranks: [Rank]) -> Bool {
  @path.is_empty()
    and is_progress(@order, @is_done, graph, ranks)
    and every earlier in @order { ranks[earlier].time <= time }
}

pub spec fn is_ranked(graph: Graph, ranks: [Rank]) -> Bool {
  ranks.size == graph.node_count and every from, rank in ranks {
    every to: u32 {
      if graph.has_edge(from, to) { to < ranks.size and is_below(ranks[to], rank) }
    }
  }
}

pub spec fn is_below(a: Rank, b: Rank) -> Bool { a.time == b.time and a.height < b.height }

// Whether no node comes twice, after a later one, or before one that it leads to.
pub spec fn is_in_order(nodes: [u32], graph: Graph, ranks: [Rank]) -> Bool {
  (every node in nodes { node < ranks.size }) and every j, node in nodes {
    every i in 0..j {
      nodes[i] != node
        and ranks[nodes[i]].time <= ranks[node].time
        and not graph.has_edge(nodes[i], node)
    }
  }
}
